// Shows that what meaning.stet says rules out the harms in harms.stet.

part of form

proof fn described_inputs_are_placed(shape: Shape, part: Part, input: Input) {
  require part.depth >= 0 and part.inputs.has(input)
  require description.is_described(shape, input.steps[min(part.depth, input.steps.size)..])
  claim has_path(findings(shape, part), input.at)

  match shape {
    :single(kind, _, _) => {
      prove has_path(part.placed(input, part.refusal(input, kind)), input.at)
    }
    :record(fields) | :optional_record(fields) =>
      described_fields_are_placed(fields, part, none, input)
    :list(row, rules) => {
      split = part.counted_rows(row, rules)
      if split.find_where(inside => inside.has(input)) is some(i) {
        if i < rules.max_rows {
          inner = part.row(row, rules, i)
          described_inputs_are_placed(row, inner, input)
          if row is :record(fields) {
            described_fields_are_placed(fields, inner, rules.mark, input)
          }

          prove has_path(row_findings(row, rules, inner), input.at)
          rows_have_their_findings(row, rules, part, part.kept_count(row, rules), i)
        } else {
          prove has_path(left_out(split[rules.max_rows..], part.name, part.path), input.at)
        }
      } else if part.row_inputs(row).first_where(inside => inside.has(input)) is some(inside) {
        prove rules.skips_blank and all_blank(inside)
        prove has_path(unread(inside, part.path), input.at)
        prove has_path(skipped(part.row_inputs(row), part.path), input.at)
      } else {
        prove part.row_number(input) is none and not part.is_next_value(input, row) by {
          no_row_is_lost(part, row, input)
        }

        prove has_path(part.list_misfit(input, row), input.at)
      }
    }
  }
}

proof fn described_fields_are_placed(
  fields: [Field],
  part: Part,
  deleted_by: DeleteMark?,
  input: Input,
) {
  require part.depth >= 0 and part.inputs.has(input)
  require description.is_field(fields, input.steps[min(part.depth, input.steps.size)..])
  claim has_path(record_findings(fields, part, deleted_by), input.at)

  if part.step(input) is some(step) {
    rest = input.steps[part.depth + 1..]
    prove every i in 0..fields.size {
      if fields[i].name == step and description.is_described(fields[i].shape, rest) {
        has_path(field_findings(fields[i], part, deleted_by), input.at)
      }
    } by {
      described_inputs_are_placed(fields[i].shape, part.field(fields[i].name), input)
    }
  }
}

proof fn no_row_is_lost(part: Part, row: Shape, input: Input) {
  require part.inputs.has(input)
  claim if part.row_number(input) is not none or part.is_next_value(input, row) {
    any inside in part.row_inputs(row) { inside.has(input) }
  }
}

proof fn rows_have_their_findings(row: Shape, rules: ListRules, part: Part, count: Int, i: Int) {
  require 0 <= i < count
  claim every finding in row_findings(row, rules, part.row(row, rules, i)) {
    rows_findings(row, rules, part, count).has(finding)
  }

  decreases count

  if i < count - 1 { rows_have_their_findings(row, rules, part, count - 1, i) }
}

proof fn findings_come_from_rows(
  row: Shape,
  rules: ListRules,
  part: Part,
  count: Int,
  finding: Finding,
) {
  claim if rows_findings(row, rules, part, count).has(finding) {
    any i in 0..count {
      row_findings(row, rules, part.row(row, rules, i)).has(finding)
    }
  }

  decreases max(count, 0)

  if count > 0 {
    findings_come_from_rows(row, rules, part, count - 1, finding)
  }
}

// Whether a part has the entry at `at`, and `path` leads into it.
spec fn is_placed_in(part: Part, at: Int, path: [u8]) -> Bool {
  part.path.is_prefix_of(path) and any input in part.inputs { input.at == at }
}

proof fn only_inputs_are_placed(shape: Shape, part: Part, at: Int, path: [u8]) {
  require findings(shape, part).has(:path(at, path))
  claim is_placed_in(part, at, path)

  match shape {
    :single(_, _, _) => {}
    :optional_record(_) if all_blank(part.inputs) => {}
    :record(fields) | :optional_record(fields) =>
      only_fields_are_placed(fields, part, none, at, path)
    :list(row, rules) => {
      only_blanks_are_skipped(part, part.row_inputs(row), at, path)
      prove if part.inputs.flat_map(input => part.list_misfit(input, row)).has(:path(at, path)) {
        is_placed_in(part, at, path)
      }

      split = part.counted_rows(row, rules)
      if split.size > rules.max_rows {
        only_inputs_are_left_out(part, split[rules.max_rows..], at, path)
      }

      count = part.kept_count(row, rules)
      findings_come_from_rows(row, rules, part, count, :path(at, path))
      prove every i in 0..count {
        if row_findings(row, rules, part.row(row, rules, i)).has(:path(at, path)) {
          is_placed_in(part, at, path)
        }
      } by {
        inner = part.row(row, rules, i)
        if row is :record(fields) and is_marked(row, rules, inner.inputs, inner.depth) {
          only_fields_are_placed(fields, inner, rules.mark, at, path)
        } else {
          only_inputs_are_placed(row, inner, at, path)
        }
      }

      prove if rows_findings(row, rules, part, count).has(:path(at, path)) {
        is_placed_in(part, at, path)
      }
    }
  }
}

proof fn only_blanks_are_skipped(part: Part, sent_rows: [[Input]], at: Int, path: [u8]) {
  require every inputs in sent_rows {
    every input in inputs { part.inputs.has(input) }
  }

  claim if skipped(sent_rows, part.path).has(:path(at, path)) {
    path == part.path and any input in part.inputs { input.at == at and input.blankness is :blank }
  }
}

proof fn only_inputs_are_left_out(part: Part, extra_rows: [[Input]], at: Int, path: [u8]) {
  require every inputs in extra_rows {
    every input in inputs { part.inputs.has(input) }
  }

  claim if left_out(extra_rows, part.name, part.path).has(:path(at, path)) {
    is_placed_in(part, at, path)
  }
}

proof fn only_fields_are_placed(
  fields: [Field],
  part: Part,
  deleted_by: DeleteMark?,
  at: Int,
  path: [u8],
) {
  require record_findings(fields, part, deleted_by).has(:path(at, path))
  claim is_placed_in(part, at, path)

  prove every i in 0..fields.size {
    if field_findings(fields[i], part, deleted_by).has(:path(at, path)) {
      is_placed_in(part, at, path)
    }
  } by {
    only_inputs_are_placed(fields[i].shape, part.field(fields[i].name), at, path)
  }
}

spec fn has_no_errors(found: [Finding]) -> Bool {
  every finding in found { finding is :path(_, _) }
}

// Whether nothing is wrong with a part, and `input` is the only one of its entry.
spec fn is_faultless(found: [Finding], part: Part, input: Input) -> Bool {
  has_no_errors(found)
    and no_clashes(part.inputs)
    and every other in part.inputs { other.at != input.at or other == input }
}

proof fn values_are_kept(input: Input, path: [u8], value: Value, shape: Shape, part: Part) {
  require is_value_of(value, shape, part) and is_faultless(findings(shape, part), part, input)
  require findings(shape, part).has(:path(input.at, path))
  claim is_kept(input, path, value, shape, part.path)

  match (shape, value) {
    (:single(kind, is_required, default), _) =>
      single_is_kept(input, path, kind, is_required, default, part)
    (:record(fields) | :optional_record(fields), :record(members)) =>
      members_are_kept(input, path, members, fields, part, none)
    (:list(row, rules), :list(items)) => {
      prove part.counted_rows(row, rules).size <= rules.max_rows
      prove every other in part.inputs { part.list_misfit(other, row).size == 0 }
      only_blanks_are_skipped(part, part.row_inputs(row), input.at, path)
      findings_come_from_rows(row, rules, part, items.size, :path(input.at, path))
      prove every i in 0..items.size {
        if row_findings(row, rules, part.row(row, rules, i)).has(:path(input.at, path)) {
          is_kept_in_row(input, path, items[i], row, rules, bracketed(part.path, signed_decimal(i)))
        }
      } by {
        rows_have_their_findings(row, rules, part, items.size, i)
        inner = part.row(row, rules, i)
        prove is_faultless(row_findings(row, rules, inner), inner, input)
        prove is_item_of(items[i], row, rules, inner)
        if items[i] is :deletion(members) and row is :record(fields) {
          members_are_kept(input, path, members, fields, inner, rules.mark)
        } else {
          values_are_kept(input, path, items[i], row, inner)
        }
      }
    }
    else => {}
  }
}

proof fn members_are_kept(
  input: Input,
  path: [u8],
  members: [Member],
  fields: [Field],
  part: Part,
  deleted_by: DeleteMark?,
) {
  require are_members_of(members, fields, part)
  require is_faultless(record_findings(fields, part, deleted_by), part, input)
  require record_findings(fields, part, deleted_by).has(:path(input.at, path))
  claim is_kept_in(input, path, members, fields, part.path, deleted_by)

  prove every i in 0..fields.size {
    if field_findings(fields[i], part, deleted_by).has(:path(input.at, path)) {
      inner = part.field(fields[i].name).path
      if records.is_excused(fields[i], deleted_by) {
        inner.is_prefix_of(path)
      } else {
        is_kept(input, path, members[i].value, fields[i].shape, inner)
      }
    }
  } by {
    if records.is_excused(fields[i], deleted_by) {
      only_inputs_are_placed(fields[i].shape, part.field(fields[i].name), input.at, path)
    } else {
      values_are_kept(input, path, members[i].value, fields[i].shape, part.field(fields[i].name))
    }
  }
}

proof fn single_is_kept(
  input: Input,
  path: [u8],
  kind: Kind,
  is_required: Bool,
  default: DefaultText,
  part: Part,
) {
  require is_faultless(single_findings(kind, is_required, default, part), part, input)
  require single_findings(kind, is_required, default, part).has(:path(input.at, path))
  claim is_kept(
    input,
    path,
    part.single_value(kind, default),
    :single(kind, is_required, default),
    part.path,
  )

  prove every other in part.inputs { part.refusal(other, kind) is none }

  prove part.inputs.has(input) and path == part.path
}

proof fn good_parts_have_no_errors(shape: Shape, part: Part) {
  require is_good(shape, part) and no_clashes(part.inputs)
  claim has_no_errors(findings(shape, part))

  match shape {
    :single(kind, is_required, default) => {
      prove if is_required { is_filled(part.single_value(kind, default)) }
    }
    :optional_record(_) if all_blank(part.inputs) => {}
    :record(fields) | :optional_record(fields) => good_records_have_no_errors(fields, part, none)
    :list(row, rules) => {
      count = part.kept_count(row, rules)
      prove every i in 0..count {
        has_no_errors(row_findings(row, rules, part.row(row, rules, i)))
      } by {
        inner = part.row(row, rules, i)
        if row is :record(fields) and is_marked(row, rules, inner.inputs, inner.depth) {
          good_records_have_no_errors(fields, inner, rules.mark)
        } else {
          good_parts_have_no_errors(row, inner)
        }
      }

      prove every finding in rows_findings(row, rules, part, count) { finding is :path(_, _) } by {
        findings_come_from_rows(row, rules, part, count, finding)
      }
    }
  }
}

proof fn good_records_have_no_errors(fields: [Field], part: Part, deleted_by: DeleteMark?) {
  require is_good_record(fields, part, deleted_by) and no_clashes(part.inputs)
  claim has_no_errors(record_findings(fields, part, deleted_by))

  prove every field in fields { has_no_errors(field_findings(field, part, deleted_by)) } by {
    if records.is_excused(field, deleted_by) {
      limits_are_not_reported(field.shape, part.field(field.name))
    } else {
      good_parts_have_no_errors(field.shape, part.field(field.name))
    }
  }
}

spec fn is_over_limit(finding: Finding) -> Bool {
  finding is :error(_, :too_many_rows) | :absent(_, _, :too_many_rows)
}

spec fn reports_no_limit(found: [Finding]) -> Bool {
  every finding in found { not is_over_limit(finding) }
}

proof fn limits_are_not_reported(shape: Shape, part: Part) {
  require is_within_limits(shape, part)
  claim reports_no_limit(findings(shape, part))

  match shape {
    :single(kind, _, _) => {
      prove every input in part.inputs { part.refusal(input, kind) is not some(:too_many_rows) }
    }
    :optional_record(_) if all_blank(part.inputs) => {}
    :record(fields) | :optional_record(fields) => field_limits_are_not_reported(fields, part, none)
    :list(row, rules) => {
      count = part.kept_count(row, rules)
      prove every i in 0..count {
        reports_no_limit(row_findings(row, rules, part.row(row, rules, i)))
      } by {
        inner = part.row(row, rules, i)
        limits_are_not_reported(row, inner)
        if row is :record(fields) { field_limits_are_not_reported(fields, inner, rules.mark) }
      }

      prove every finding in rows_findings(row, rules, part, count) {
        not is_over_limit(finding)
      } by {
        findings_come_from_rows(row, rules, part, count, finding)
      }
    }
  }
}

proof fn field_limits_are_not_reported(fields: [Field], part: Part, deleted_by: DeleteMark?) {
  require every field in fields { is_within_limits(field.shape, part.field(field.name)) }
  claim reports_no_limit(record_findings(fields, part, deleted_by))

  prove every field in fields { reports_no_limit(field_findings(field, part, deleted_by)) } by {
    limits_are_not_reported(field.shape, part.field(field.name))
  }
}

spec fn Part.rest(self, input: Input) -> [Str] { input.steps[@depth.clamp(0, input.steps.size)..] }

// Whether an input that's blank, and is for a box that starts checked, checks that box or has a
// copy in the part that does.
spec fn is_rightly_blank(shape: Shape, part: Part, input: Input) -> Bool {
  if input.blankness is :blank
      and names.named_single(shape, part.rest(input)) is some(:single(kind, _, default))
      and defaults.is_checked_by_default(kind, default) {
    values.means_checked(input.content) or any other in part.inputs {
      values.means_checked(other.content)
        and names.are_copies(shape, part.rest(input), part.rest(other))
    }
  } else {
    true
  }
}

spec fn are_rightly_blank(shape: Shape, part: Part) -> Bool {
  part.depth >= 0 and every input in part.inputs { is_rightly_blank(shape, part, input) }
}

proof fn copies_are_described(shape: Shape, a: [Str], b: [Str]) {
  claim if names.are_copies(shape, a, b) { description.is_described(shape, b) }
  decreases a.size

  if a.size > 0 and b.size > 0 and shape.inside(a[0]) is some(inner) {
    copies_are_described(inner, a[1..], b[1..])
  }
}

proof fn blank_boxes_are_checked(fields: [Field], entries: [Entry], steps: [List<Str>]) {
  require steps.size == entries.size <= Size.max_items() and fields.size <= Size.max_items()

  spec sent = sent_inputs(fields, entries, steps)
  spec whole = whole_form(fields, sent)
  claim are_rightly_blank(:record(fields), whole)

  prove every at in 0..sent.size { is_rightly_blank(:record(fields), whole, sent[at]) } by {
    prove every other in 0..sent.size {
      if names.are_copies(:record(fields), steps[at], steps[other]) {
        whole.inputs.has(sent[other])
      }
    } by {
      copies_are_described(:record(fields), steps[at], steps[other])
    }

    prove every input in sent { whole.rest(input) == input.steps }
    prove if blanks.has_checked_copy(:record(fields), entries, steps, steps[at]) {
      any other in whole.inputs {
        values.means_checked(other.content)
          and names.are_copies(:record(fields), steps[at], other.steps)
      }
    }
  }
}

proof fn copies_share_a_field(shape: Shape, part: Part, field: Field) {
  require shape is :record(_) | :optional_record(_), shape.inside(field.name) == field.shape
  require are_rightly_blank(shape, part)
  claim are_rightly_blank(field.shape, part.field(field.name))

  inner = part.field(field.name)
  prove every input in inner.inputs { is_rightly_blank(field.shape, inner, input) } by {
    prove is_rightly_blank(shape, part, input)
    prove part.rest(input)[1..] == inner.rest(input)
    prove every other in part.inputs {
      if names.are_copies(shape, part.rest(input), part.rest(other)) {
        inner.inputs.has(other)
          and names.are_copies(field.shape, inner.rest(input), inner.rest(other))
      }
    }
  }
}

proof fn copies_share_a_row(row: Shape, rules: ListRules, part: Part, inputs: [Input]) {
  require are_rightly_blank(:list(row, rules), part), part.row_inputs(row).has(inputs)

  spec inner = Part { ..part, inputs, depth: part.depth + 1 }
  claim are_rightly_blank(row, inner)

  prove every input in inputs { is_rightly_blank(row, inner, input) } by {
    prove is_rightly_blank(:list(row, rules), part, input)
    prove part.is_in_row(input, row)
    prove names.named_single(:list(row, rules), part.rest(input))
      == names.named_single(row, inner.rest(input))
    prove every other in part.inputs {
      if names.are_copies(:list(row, rules), part.rest(input), part.rest(other)) {
        inputs.has(other) and names.are_copies(row, inner.rest(input), inner.rest(other))
      }
    }
  }
}

proof fn opt_outs_are_kept(shape: Shape, part: Part) {
  require are_rightly_blank(shape, part)
  claim keeps_opt_outs(shape, part)

  match shape {
    :single(kind, _, _) => {}
    :record(fields) | :optional_record(fields) => {
      prove every field in fields {
        if shape.inside(field.name) == field.shape {
          keeps_opt_outs(field.shape, part.field(field.name))
        }
      } by {
        copies_share_a_field(shape, part, field)
        opt_outs_are_kept(field.shape, part.field(field.name))
      }
    }
    :list(row, rules) => {
      prove every inputs in part.row_inputs(row) {
        keeps_opt_outs(row, Part { ..part, inputs, depth: part.depth + 1 })
      } by {
        copies_share_a_row(row, rules, part, inputs)
        opt_outs_are_kept(row, Part { ..part, inputs, depth: part.depth + 1 })
      }
    }
  }
}
