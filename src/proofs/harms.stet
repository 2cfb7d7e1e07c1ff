// Shows that what meaning.stet says rules out the harms in harms.stet.

part of form

spec fn has_path(found: [Finding], at: Int) -> Bool {
  any finding in found { finding is :path(entry, _) and entry == at }
}

proof fn described_inputs_are_placed(shape: Shape, part: Part, input: Input) {
  require part.depth >= 0 and part.inputs.has(input)
  require description.is_described(shape, input.steps[min(part.depth, input.steps.size)..])
  claim has_path(findings(shape, part), input.at)

  match shape {
    :single(kind, _) => {
      prove has_path(part.placed(input, part.refusal(input, kind)), input.at)
    }
    :record(fields) | :optional_record(fields) =>
      described_fields_are_placed(fields, part, none, input)
    :list(row, rules) => {
      split = part.counted_rows(row, rules)
      if split.find_where(inside => inside.has(input)) is some(i) {
        if i < rules.max_rows {
          described_inputs_are_placed(row, part.row(row, rules, i), input)
          rows_have_their_findings(row, rules, part, part.kept_count(row, rules), i)
        } else {
          prove has_path(part.left_out(split[rules.max_rows..]), input.at)
        }
      } else {
        prove part.row_number(input) is none and not part.is_next_value(input, row) by {
          no_row_is_lost(part, row, input)
        }

        prove has_path(part.list_misfit(input, row), input.at)
      }
    }
  }
}

proof fn described_fields_are_placed(
  fields: [Field],
  part: Part,
  deleted_by: DeleteMark?,
  input: Input,
) {
  require part.depth >= 0 and part.inputs.has(input)
  require description.is_field(fields, input.steps[min(part.depth, input.steps.size)..])
  claim has_path(record_findings(fields, part, deleted_by), input.at)

  if part.step(input) is some(step) {
    rest = input.steps[part.depth + 1..]
    prove every i in 0..fields.size {
      if fields[i].name == step and description.is_described(fields[i].shape, rest) {
        has_path(findings(fields[i].shape, part.field(fields[i].name)), input.at)
      }
    } by {
      described_inputs_are_placed(fields[i].shape, part.field(fields[i].name), input)
    }
  }
}

proof fn no_row_is_lost(part: Part, row: Shape, input: Input) {
  require part.inputs.has(input)
  claim if part.row_number(input) is not none or part.is_next_value(input, row) {
    any inside in part.row_inputs(row) { inside.has(input) }
  }
}

proof fn rows_have_their_findings(row: Shape, rules: ListRules, part: Part, count: Int, i: Int) {
  require 0 <= i < count
  claim every finding in row_findings(row, rules, part.row(row, rules, i)) {
    rows_findings(row, rules, part, count).has(finding)
  }

  decreases count

  if i < count - 1 { rows_have_their_findings(row, rules, part, count - 1, i) }
}

proof fn findings_come_from_rows(
  row: Shape,
  rules: ListRules,
  part: Part,
  count: Int,
  finding: Finding,
) {
  claim if rows_findings(row, rules, part, count).has(finding) {
    any i in 0..count {
      row_findings(row, rules, part.row(row, rules, i)).has(finding)
    }
  }

  decreases max(count, 0)

  if count > 0 {
    findings_come_from_rows(row, rules, part, count - 1, finding)
  }
}

proof fn only_inputs_are_placed(shape: Shape, part: Part, at: Int, path: [u8]) {
  require findings(shape, part).has(:path(at, path))
  claim any input in part.inputs { input.at == at }

  match shape {
    :single(_, _) => {}
    :optional_record(_) if all_blank(part.inputs) => {}
    :record(fields) | :optional_record(fields) =>
      only_fields_are_placed(fields, part, none, at, path)
    :list(row, rules) => {
      split = part.counted_rows(row, rules)
      if split.size > rules.max_rows {
        only_inputs_are_left_out(part, split[rules.max_rows..], at, path)
      }

      count = part.kept_count(row, rules)
      findings_come_from_rows(row, rules, part, count, :path(at, path))
      prove every i in 0..count {
        if row_findings(row, rules, part.row(row, rules, i)).has(:path(at, path)) {
          any input in part.inputs { input.at == at }
        }
      } by {
        only_inputs_are_placed(row, part.row(row, rules, i), at, path)
      }
    }
  }
}

proof fn only_inputs_are_left_out(part: Part, extra_rows: [[Input]], at: Int, path: [u8]) {
  require every inputs in extra_rows {
    every input in inputs { part.inputs.has(input) }
  }

  claim if part.left_out(extra_rows).has(:path(at, path)) {
    any input in part.inputs { input.at == at }
  }
}

proof fn only_fields_are_placed(
  fields: [Field],
  part: Part,
  deleted_by: DeleteMark?,
  at: Int,
  path: [u8],
) {
  require record_findings(fields, part, deleted_by).has(:path(at, path))
  claim any input in part.inputs { input.at == at }

  prove every i in 0..fields.size {
    if findings(fields[i].shape, part.field(fields[i].name)).has(:path(at, path)) {
      any input in part.inputs { input.at == at }
    }
  } by {
    only_inputs_are_placed(fields[i].shape, part.field(fields[i].name), at, path)
  }
}

spec fn has_no_errors(found: [Finding]) -> Bool {
  every finding in found { finding is :path(_, _) }
}

// Whether nothing is wrong with a part, and `input` is the only one of its entry.
spec fn is_faultless(found: [Finding], part: Part, input: Input) -> Bool {
  has_no_errors(found)
    and no_clashes(part.inputs)
    and every other in part.inputs { other.at != input.at or other == input }
}

proof fn values_are_kept(input: Input, path: [u8], value: Value, shape: Shape, part: Part) {
  require is_value_of(value, shape, part) and is_faultless(findings(shape, part), part, input)
  require findings(shape, part).has(:path(input.at, path))
  claim is_kept(input, path, value, shape, part.path)

  match (shape, value) {
    (:single(kind, is_required), _) => single_is_kept(input, path, kind, is_required, part)
    (:record(fields) | :optional_record(fields), :record(members)) =>
      members_are_kept(input, path, members, fields, part, none)
    (:list(row, rules), :list(items)) => {
      prove part.counted_rows(row, rules).size <= rules.max_rows
      prove every other in part.inputs { part.list_misfit(other, row).size == 0 }
      findings_come_from_rows(row, rules, part, items.size, :path(input.at, path))
      prove every i in 0..items.size {
        if row_findings(row, rules, part.row(row, rules, i)).has(:path(input.at, path)) {
          is_kept(input, path, items[i], row, bracketed(part.path, signed_decimal(i)))
        }
      } by {
        rows_have_their_findings(row, rules, part, items.size, i)
        values_are_kept(input, path, items[i], row, part.row(row, rules, i))
      }
    }
    else => {}
  }
}

proof fn members_are_kept(
  input: Input,
  path: [u8],
  members: [Member],
  fields: [Field],
  part: Part,
  deleted_by: DeleteMark?,
) {
  require are_members_of(members, fields, part)
  require is_faultless(record_findings(fields, part, deleted_by), part, input)
  require record_findings(fields, part, deleted_by).has(:path(input.at, path))
  claim is_kept_in(input, path, members, fields, part.path, deleted_by)

  prove every i in 0..fields.size {
    if findings(fields[i].shape, part.field(fields[i].name)).has(:path(input.at, path)) {
      is_kept(input, path, members[i].value, fields[i].shape, part.field(fields[i].name).path)
    }
  } by {
    values_are_kept(input, path, members[i].value, fields[i].shape, part.field(fields[i].name))
  }
}

proof fn single_is_kept(input: Input, path: [u8], kind: Kind, is_required: Bool, part: Part) {
  require is_faultless(single_findings(kind, is_required, part), part, input)
  require single_findings(kind, is_required, part).has(:path(input.at, path))
  claim is_kept(input, path, part.single_value(kind), :single(kind, is_required), part.path)

  prove every other in part.inputs { part.refusal(other, kind) is none }

  prove part.inputs.has(input) and path == part.path
}

proof fn good_parts_have_no_errors(shape: Shape, part: Part) {
  require is_good(shape, part) and no_clashes(part.inputs)
  claim has_no_errors(findings(shape, part))

  match shape {
    :single(kind, is_required) => {
      prove if is_required { is_filled(part.single_value(kind)) }
    }
    :optional_record(_) if all_blank(part.inputs) => {}
    :record(fields) | :optional_record(fields) => good_records_have_no_errors(fields, part, none)
    :list(row, rules) => {
      count = part.kept_count(row, rules)
      prove every i in 0..count {
        has_no_errors(row_findings(row, rules, part.row(row, rules, i)))
      } by {
        good_parts_have_no_errors(row, part.row(row, rules, i))
      }

      prove every finding in rows_findings(row, rules, part, count) { finding is :path(_, _) } by {
        findings_come_from_rows(row, rules, part, count, finding)
      }
    }
  }
}

proof fn good_records_have_no_errors(fields: [Field], part: Part, deleted_by: DeleteMark?) {
  require is_good_record(fields, part, deleted_by) and no_clashes(part.inputs)
  claim has_no_errors(record_findings(fields, part, deleted_by))

  prove every field in fields { has_no_errors(findings(field.shape, part.field(field.name))) } by {
    good_parts_have_no_errors(field.shape, part.field(field.name))
  }
}
