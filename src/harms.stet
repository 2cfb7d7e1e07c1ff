// Says what must never happen to someone who fills in a form. It's a second opinion on
// meaning.stet, which follows the walk and so could share a mistake with it.

part of form

// An entry has a path just if it's described, and in a form with no errors, its value is there
// unless it's blank. So no row is left out for a limit without an error, and no row or group is
// left out as blank with anything in it. A deletion is never accepted with a key that wasn't read.
pub proof fn no_value_is_lost(fields: [Field], entries: List<Entry>, at: Int) {
  require 0 <= at < entries.size

  spec sent = sent_inputs(fields, entries, entries.map(entry => names.split_steps(entry.name)))
  claim if decode(fields, entries) returns form {
    (form.paths[at] is not none) == description.is_field(fields, sent[at].steps)
      and if form.errors.is_empty() and form.paths[at] is some(path) {
        is_kept_in(sent[at], path, form.record, fields, [], none)
      }
  }

  if decode(fields, entries) returns form {
    whole = whole_form(fields, sent)
    if description.is_field(fields, sent[at].steps) {
      described_fields_are_placed(fields, whole, none, sent[at])
    }

    if form.paths[at] is some(path) {
      only_fields_are_placed(fields, whole, none, at, path)
      if form.errors.is_empty() {
        members_are_kept(sent[at], path, form.record, fields, whole, none)
      }
    }
  }
}

// Whether the value that `path` leads to is the one that `input` was read as, or the default in
// place of its white space. `here` is the path of `value` itself.
spec fn is_kept(input: Input, path: [u8], value: Value, shape: Shape, here: [u8]) -> Bool {
  match shape {
    :single(kind, _, default) => here == path
      and content_problem(input, kind) is none
      and (value == reading(input, kind)
        or kind is :checkbox and value is :checkbox(true)
        or values.has_only_white_space(input.content) and default_value(kind, default) == value)
    :record(fields) =>
      value is :record(members) and is_kept_in(input, path, members, fields, here, none)
    :optional_record(fields) => input.blankness is :blank and here == path
      or value is :record(members) and is_kept_in(input, path, members, fields, here, none)
    :list(row, rules) => value is :list(items)
      and (rules.skips_blank and input.blankness is :blank and here == path
        or any i in 0..items.size {
          is_kept_in_row(input, path, items[i], row, rules, bracketed(here, signed_decimal(i)))
        })
  }
}

spec fn is_kept_in_row(
  input: Input,
  path: [u8],
  item: Value,
  row: Shape,
  rules: ListRules,
  here: [u8],
) -> Bool {
  if item is :deletion(members) and row is :record(fields) {
    is_kept_in(input, path, members, fields, here, rules.mark)
  } else {
    is_kept(input, path, item, row, here)
  }
}

// In a deletion, only the key has to be readable. Any other path just has to lead into its field.
spec fn is_kept_in(
  input: Input,
  path: [u8],
  members: [Member],
  fields: [Field],
  here: [u8],
  deleted_by: DeleteMark?,
) -> Bool {
  members.size == fields.size and any i in 0..fields.size {
    name = fields[i].name.bytes
    inner = if here.size == 0 { name } else { bracketed(here, name) }
    if records.is_excused(fields[i], deleted_by) {
      inner.is_prefix_of(path)
    } else {
      is_kept(input, path, members[i].value, fields[i].shape, inner)
    }
  }
}

spec fn default_value(kind: Kind, default: Str) -> Value? {
  if default.size > 0 and values.meant_by_text(kind, default) returns value { value } else { none }
}

// If anything was typed for a value, or one of its entries is refused, it has the value and the
// errors that it would with no default.
pub proof fn defaults_leave_typing_alone(kind: Kind, is_required: Bool, default: Str, part: Part) {
  require part.is_refused(kind)
    or any input in part.inputs { not values.has_only_white_space(input.content) }
  claim part.single_value(kind, default) == part.single_value(kind, "")
  claim single_findings(kind, is_required, default, part)
    == single_findings(kind, is_required, "", part)
}

// Nobody agrees to anything without saying so. `decode` claims that this is the value of each box.
pub proof fn only_a_word_checks_a_box(kind: Kind, default: Str, part: Part) {
  claim if part.single_value(kind, default) is :checkbox(true) {
    any input in part.inputs { values.means_checked(input.content) }
  }
}

// If a box starts checked, was sent and reads as unchecked, none of its entries is blank. `decode`
// claims that only what's all blank is left out as blank, so each row and group around it stays.
pub proof fn no_opt_out_is_blank(fields: [Field], entries: List<Entry>) {
  spec sent = sent_inputs(fields, entries, entries.map(entry => names.split_steps(entry.name)))
  claim keeps_opt_outs(:record(fields), whole_form(fields, sent))

  blank_boxes_are_checked(fields, entries, entries.map(entry => names.split_steps(entry.name)))
  opt_outs_are_kept(:record(fields), whole_form(fields, sent))
}

// This looks at every box that was sent, even in a row that's skipped or past its list's limit. It
// passes over a second field of the same name, which `description.parse` refuses.
spec fn keeps_opt_outs(shape: Shape, part: Part) -> Bool {
  match shape {
    :single(kind, _, default) => if default_value(kind, default) is some(:checkbox(true))
        and part.sent_value(kind) is :checkbox(false) {
      every input in part.inputs { input.blankness is not :blank }
    } else {
      true
    }
    :record(fields) | :optional_record(fields) => every field in fields {
      shape.inside(field.name) != field.shape or keeps_opt_outs(field.shape, part.field(field.name))
    }
    :list(row, _) => every inputs in part.row_inputs(row) {
      keeps_opt_outs(row, Part { ..part, inputs, depth: part.depth + 1 })
    }
  }
}

// An entry that's blank for being its default could have been read, and would have had that value,
// or is a text with the same lines.
pub proof fn only_defaults_count_as_blank(
  kind: Kind,
  default: DefaultText,
  content: Content,
  at: Size,
) {
  claim if defaults.is_default(kind, default, content)
      and default_value(kind, default) is some(preset) {
    values.meant_value(kind, content, at) returns value
      and (value == preset
        or kind is :text
          and content is :text(bytes)
          and defaults.with_line_feeds(bytes) == defaults.with_line_feeds(default))
  }
}

// A form that's filled in properly is never refused.
pub proof fn good_forms_are_accepted(fields: [Field], entries: List<Entry>) {
  spec sent = sent_inputs(fields, entries, entries.map(entry => names.split_steps(entry.name)))
  claim if decode(fields, entries) returns form {
    if no_clashes(sent) and is_good_record(fields, whole_form(fields, sent), none) {
      form.errors.is_empty()
    }
  }

  if no_clashes(sent) and is_good_record(fields, whole_form(fields, sent), none) {
    good_records_have_no_errors(fields, whole_form(fields, sent), none)
    prove clash_findings(sent).size == 0
  }
}

// Whether each input names a single value and has that type, all that's required is there, and no
// list was sent too many rows. A skipped row or a blank optional record needs nothing.
spec fn is_good(shape: Shape, part: Part) -> Bool {
  match shape {
    :single(kind, is_required, default) => (part.inputs.size <= 1 or kind is :checkbox)
      and (every input in part.inputs {
        part.step(input) is none and content_problem(input, kind) is none
      })
      and (not is_required
        or any input in part.inputs { is_filled(reading(input, kind)) }
        or part.is_left_empty(kind)
          and default_value(kind, default) is some(value)
          and is_filled(value))
    :record(fields) => is_good_record(fields, part, none)
    :optional_record(fields) => all_blank(part.inputs) or is_good_record(fields, part, none)
    :list(row, rules) => (not rules.is_required or any inputs in part.counted_rows(row, rules) {
      not is_marked(row, rules, inputs, part.depth + 1)
    })
      and part.counted_rows(row, rules).size <= rules.max_rows
      and (every input in part.inputs { part.is_in_row(input, row) })
      and every i in 0..part.counted_rows(row, rules).size {
        is_good_row(row, rules, part.row(row, rules, i))
      }
  }
}

spec fn is_good_row(row: Shape, rules: ListRules, part: Part) -> Bool {
  if row is :record(fields) and is_marked(row, rules, part.inputs, part.depth) {
    is_good_record(fields, part, rules.mark)
  } else {
    is_good(row, part)
  }
}

// A deletion only needs a good key, and to be within its limits.
spec fn is_good_record(fields: [Field], part: Part, deleted_by: DeleteMark?) -> Bool {
  (every input in part.inputs { part.step(input) is not none }) and every field in fields {
    if records.is_excused(field, deleted_by) {
      is_within_limits(field.shape, part.field(field.name))
    } else {
      is_good(field.shape, part.field(field.name))
    }
  }
}

spec fn is_within_limits(shape: Shape, part: Part) -> Bool {
  match shape {
    :single(_, _, _) => true
    :optional_record(_) if all_blank(part.inputs) => true
    :record(fields) | :optional_record(fields) => every field in fields {
      is_within_limits(field.shape, part.field(field.name))
    }
    :list(row, rules) => part.counted_rows(row, rules).size <= rules.max_rows
      and every i in 0..part.counted_rows(row, rules).size {
        is_within_limits(row, part.row(row, rules, i))
      }
  }
}

// A name with a stray bracket matches no field, and can't spoil another entry by clashing with it.
pub proof fn stray_names_are_ignored(fields: [Field], stray: Str, other: Str) {
  spec (steps, other_steps) = (names.split_steps(stray), names.split_steps(other))
  claim if not names.are_plain(steps) {
    not description.is_field(fields, steps)
      and not names.is_inside(Shape.record(fields), steps, other_steps)
      and not names.is_inside(Shape.record(fields), other_steps, steps)
  }
}
