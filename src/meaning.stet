// Says what a form's entries mean, for the claims on `decode`. It's slow and plain, and never runs.

part of form

// The inputs that were sent for one part of the description, which is `depth` steps down.
// `name` is how the page spelled it, and `path` is where it is in the record.
spec data Part { inputs: [Input], depth: Int, name: [u8], path: [u8] }

// Returns an input for each entry, whether it's described or not.
spec fn sent_inputs(fields: [Field], entries: [Entry], steps: [List<Str>]) -> [Input] {
  require steps.size == entries.size <= Size.max_items() and fields.size <= Size.max_items()

  range_list(0, entries.size).map(at => Input {
    at,
    content: entries[at].content,
    steps: steps[at],
    is_clashing: names.clashes(:record(fields), steps, at),
    blankness: blanks.meant_blankness(
      :record(fields),
      entries,
      steps,
      at,
      names.clashes(:record(fields), steps, at),
    ),
  })
}

// An entry that isn't described is in no part, so it can't give a value or make a row.
spec fn whole_form(fields: [Field], sent: [Input]) -> Part {
  inputs = sent.filter(input => description.is_field(fields, input.steps))
  Part { inputs, depth: 0, name: [], path: [] }
}

// Returns the input's next step, if it has one.
spec fn Part.step(self, input: Input) -> Str? { input.steps.get(@depth) }

spec fn Part.field(self, name: Str) -> Part {
  Part {
    inputs: @inputs.filter(input => @step(input) == name),
    depth: @depth + 1,
    name: if @path.size == 0 { name.bytes } else { bracketed(@name, name) },
    path: if @path.size == 0 { name.bytes } else { bracketed(@path, name) },
  }
}

// A row is named as its first input spelled it.
spec fn Part.row(self, row: Shape, rules: ListRules, position: Int) -> Part {
  inputs = @counted_rows(row, rules).get(position) else []
  steps = inputs.first()?.steps else []
  Part {
    inputs,
    depth: @depth + 1,
    name: names.spelled(steps[..(@depth + 1).clamp(0, steps.size)]),
    path: bracketed(@path, signed_decimal(position)),
  }
}

spec fn bracketed(outer: [u8], step: [u8]) -> [u8] { outer + ['['] + step + [']'] }

spec fn Part.row_number(self, input: Input) -> Int? { rows.number_in(try @step(input)) }

// Whether an input is a list's next single value, as `tags` and `tags[]` are.
spec fn Part.is_next_value(self, input: Input, row: Shape) -> Bool {
  row is :single(_, _, _)
    and (input.steps.size <= @depth or input.steps.size == @depth + 1 and @step(input) == "")
}

spec fn Part.is_in_row(self, input: Input, row: Shape) -> Bool {
  @row_number(input) is not none or @is_next_value(input, row)
}

// A list is sent a row for each different number, smallest first, and then one for each value that
// has no number.
spec fn Part.row_inputs(self, row: Shape) -> [[Input]] {
  claim result.size <= @inputs.size by { no_input_makes_two_rows(self, @inputs, row) }
  claim every inside in result {
    inside.size > 0 and every input in inside { @inputs.has(input) }
  }

  numbers = rows.ascending(@inputs.filter_map(input => @row_number(input)))
  numbers.map(number => @inputs.filter(input => @row_number(input) == number))
    + @inputs.filter(input => @is_next_value(input, row)).map(input => [input])
}

spec fn all_blank(inputs: [Input]) -> Bool {
  every input in inputs { input.blankness is :blank }
}

// Returns the rows that aren't skipped. Only these have a position, and count toward the limit.
spec fn Part.counted_rows(self, row: Shape, rules: ListRules) -> [[Input]] {
  claim result.size <= @inputs.size
  claim every inside in result {
    inside.size > 0 and every input in inside { @inputs.has(input) }
  }

  sent_rows = @row_inputs(row)
  if rules.skips_blank { sent_rows.filter(inputs => not all_blank(inputs)) } else { sent_rows }
}

spec fn Part.kept_count(self, row: Shape, rules: ListRules) -> Int {
  min(@counted_rows(row, rules).size, rules.max_rows)
}

// Whether a value is the one that a part's inputs give, all the way down.
spec fn is_value_of(value: Value, shape: Shape, part: Part) -> Bool {
  match shape {
    :single(kind, _, default) => value == part.single_value(kind, default)
    :record(fields) => value is :record(members) and are_members_of(members, fields, part)
    :optional_record(fields) => if all_blank(part.inputs) {
      value is :empty
    } else {
      value is :record(members) and are_members_of(members, fields, part)
    }
    :list(row, rules) => value is :list(items) and are_items_of(items, row, rules, part)
  }
}

spec fn are_members_of(members: [Member], fields: [Field], part: Part) -> Bool {
  members.size == fields.size and every i in 0..fields.size {
    is_value_of(members[i].value, fields[i].shape, part.field(fields[i].name))
  }
}

spec fn are_items_of(items: [Value], row: Shape, rules: ListRules, part: Part) -> Bool {
  items.size == part.kept_count(row, rules)
    and every i in 0..items.size { is_item_of(items[i], row, rules, part.row(row, rules, i)) }
}

// A deletion holds the row, read as usual.
spec fn is_item_of(item: Value, row: Shape, rules: ListRules, part: Part) -> Bool {
  if row is :record(fields) and is_marked(row, rules, part.inputs, part.depth) {
    item is :deletion(members) and are_members_of(members, fields, part)
  } else {
    is_value_of(item, row, part)
  }
}

// Whether the inputs of a row give its own mark the value true.
spec fn is_marked(row: Shape, rules: ListRules, inputs: [Input], depth: Int) -> Bool {
  opaque

  part = Part { inputs, depth, name: [], path: [] }
  row is :record(_)
    and rules.mark is some(mark)
    and part.field(mark.name).sent_value(:checkbox) is :checkbox(true)
}

spec fn Part.single_value(self, kind: Kind, default: Str) -> Value {
  if default.size > 0
      and @is_left_empty(kind)
      and values.meant_by_text(kind, default) returns value {
    value
  } else {
    @sent_value(kind)
  }
}

// Whether a value has no error, and nothing but white space. A checkbox is never empty, but
// unchecked.
spec fn Part.is_left_empty(self, kind: Kind) -> Bool {
  not @is_refused(kind)
    and kind is not :checkbox
    and every input in @inputs { values.has_only_white_space(input.content) }
}

spec fn Part.sent_value(self, kind: Kind) -> Value {
  if @is_refused(kind) { :empty } else { last_filled(@inputs, kind) }
}

// Only a checkbox can have several inputs that are all accepted, and then a checked one wins.
spec fn last_filled(inputs: [Input], kind: Kind) -> Value {
  filled = inputs.map(input => reading(input, kind)).filter(value => is_filled(value))
  filled.last() else if kind is :checkbox { :checkbox(false) } else { :empty }
}

spec fn is_filled(value: Value) -> Bool { value is not (:empty | :checkbox(false)) }

spec fn Part.is_refused(self, kind: Kind) -> Bool {
  any input in @inputs { @refusal(input, kind) is not none }
}

// Returns why an input can't be a single value, if it can't.
spec fn Part.refusal(self, input: Input, kind: Kind) -> Problem? {
  if input.is_clashing { return :clash }
  if @step(input) is not none { return :not_single }
  if @inputs.size > 1 and kind is not :checkbox { return :repeated }
  content_problem(input, kind)
}

spec fn content_problem(input: Input, kind: Kind) -> Problem? {
  if values.meant_value(kind, input.content, input.at) fails problem { problem } else { none }
}

spec fn reading(input: Input, kind: Kind) -> Value {
  if values.meant_value(kind, input.content, input.at) returns value { value } else { :empty }
}

// What a form reports beside its record. `at` is the position of an entry.
spec type Finding =
  | path(at: Int, path: [u8])
  | error(at: Int, problem: Problem)
  | absent(name: [u8], path: [u8], problem: Problem)

// A clash is found for any entry, and the rest only for those that are described.
spec fn form_findings(fields: [Field], sent: [Input]) -> [Finding] {
  clash_findings(sent) + record_findings(fields, whole_form(fields, sent), none)
}

spec fn clash_findings(sent: [Input]) -> [Finding] {
  sent.filter(input => input.is_clashing).map(input => :error(input.at, :clash))
}

spec fn findings(shape: Shape, part: Part) -> [Finding] {
  match shape {
    :single(kind, is_required, default) => single_findings(kind, is_required, default, part)
    :record(fields) => record_findings(fields, part, none)
    :optional_record(fields) => if all_blank(part.inputs) {
      unread(part.inputs, part.path)
    } else {
      record_findings(fields, part, none)
    }
    :list(row, rules) => list_findings(row, rules, part)
  }
}

spec fn record_findings(fields: [Field], part: Part, deleted_by: DeleteMark?) -> [Finding] {
  part.inputs.flat_map(input => part.record_misfit(input))
    + fields.flat_map(field => field_findings(field, part, deleted_by))
}

spec fn field_findings(field: Field, part: Part, deleted_by: DeleteMark?) -> [Finding] {
  found = findings(field.shape, part.field(field.name))
  if records.is_excused(field, deleted_by) { excused(found) } else { found }
}

// What remains in a deletion, at any depth, beside its clashes and the errors of its key.
spec fn excused(found: [Finding]) -> [Finding] {
  found.filter(
    finding => finding is :path(_, _) | :error(_, :too_many_rows) | :absent(_, _, :too_many_rows)
  )
}

spec fn list_findings(row: Shape, rules: ListRules, part: Part) -> [Finding] {
  sent_rows = part.counted_rows(row, rules)
  part.inputs.flat_map(input => part.list_misfit(input, row))
    + (if rules.skips_blank { skipped(part.row_inputs(row), part.path) } else { [] })
    + (if rules.is_required and part.is_unfilled(row, rules) { [part.absent()] } else { [] })
    + (if sent_rows.size > rules.max_rows {
      left_out(sent_rows[rules.max_rows..], part.name, part.path)
    } else {
      []
    })
    + rows_findings(row, rules, part, part.kept_count(row, rules))
}

// Whether all of a list's inputs are in skipped rows or deletions. A row that's past the limit is
// never a deletion.
spec fn Part.is_unfilled(self, row: Shape, rules: ListRules) -> Bool {
  (every input in @inputs { @is_in_row(input, row) })
    and @counted_rows(row, rules).size <= rules.max_rows
    and every inputs in @counted_rows(row, rules) { is_marked(row, rules, inputs, @depth + 1) }
}

// A skipped row has no errors, and its inputs have the list's path.
spec fn skipped(sent_rows: [[Input]], path: [u8]) -> [Finding] {
  sent_rows.flat_map(inputs => if all_blank(inputs) { unread(inputs, path) } else { [] })
}

// The rows that are past a list's limit give it one error, and their inputs only have its path.
spec fn left_out(extra_rows: [[Input]], name: [u8], path: [u8]) -> [Finding] {
  [Finding.absent(name, path, :too_many_rows)] + extra_rows.flat_map(inputs => unread(inputs, path))
}

spec fn unread(inputs: [Input], path: [u8]) -> [Finding] {
  inputs.map(input => Finding.path(input.at, path))
}

// Returns the findings of a list's first `count` rows.
spec fn rows_findings(row: Shape, rules: ListRules, part: Part, count: Int) -> [Finding] {
  if count <= 0 { return [] }
  rows_findings(row, rules, part, count - 1)
    + row_findings(row, rules, part.row(row, rules, count - 1))
}

spec fn row_findings(row: Shape, rules: ListRules, part: Part) -> [Finding] {
  if row is :record(fields) and is_marked(row, rules, part.inputs, part.depth) {
    record_findings(fields, part, rules.mark)
  } else {
    findings(row, part)
  }
}

// A required value that's unfilled is the fault of its last input, or else it's absent.
spec fn single_findings(kind: Kind, is_required: Bool, default: Str, part: Part) -> [Finding] {
  each_input = part.inputs.flat_map(input => part.placed(input, part.refusal(input, kind)))
  if not is_required or part.is_refused(kind) or is_filled(part.single_value(kind, default)) {
    return each_input
  }

  each_input
    + [if part.inputs.last() is some(last) { :error(last.at, :required) } else { part.absent() }]
}

spec fn Part.record_misfit(self, input: Input) -> [Finding] {
  if @step(input) is none { @placed(input, :not_a_group) } else { [] }
}

spec fn Part.list_misfit(self, input: Input, row: Shape) -> [Finding] {
  if @is_in_row(input, row) { return [] }
  @placed(input, if @step(input) is none { :not_a_group } else { :not_a_row })
}

// An input that stops at this part has its path. If it's in a clash, it has no other error.
spec fn Part.placed(self, input: Input, problem: Problem?) -> [Finding] {
  [Finding.path(input.at, @path)]
    + if problem is some(why) and not input.is_clashing {
      [Finding.error(input.at, why)]
    } else {
      []
    }
}

spec fn Part.absent(self) -> Finding { :absent(@name, @path, :required) }

// Whether `paths` and `errors` have what was found and nothing else, in any order.
spec fn is_reported(found: [Finding], paths: [Text?], errors: [InputError]) -> Bool {
  is_permutation(errors.map(error => as_finding(error)), errors_in(found))
    and has_paths(found, paths)
}

spec fn errors_in(found: [Finding]) -> [Finding] {
  found.filter(finding => finding is not :path(_, _))
}

spec fn has_paths(found: [Finding], paths: [Text?]) -> Bool {
  every at in 0..paths.size { paths[at]?.bytes == path_of(found, at) }
}

// Returns the path that was found for an entry.
spec fn path_of(found: [Finding], at: Int) -> [u8]? {
  claim if result is some(path) { found.has(:path(at, path)) } else { not has_path(found, at) }

  last = try found.last()
  if last is :path(entry, path) and entry == at {
    path
  } else {
    path_of(found[..found.size - 1], at)
  }
}

spec fn has_path(found: [Finding], at: Int) -> Bool {
  any finding in found { finding is :path(entry, _) and entry == at }
}

spec fn as_finding(error: InputError) -> Finding {
  match error.input {
    :entry(at) => :error(at, error.problem)
    :absent(place) => :absent(place.name.bytes, place.path.bytes, error.problem)
  }
}
