// Says what a form's entries mean, for the claims on `decode`. It's slow and plain, and never runs.

part of form

// The inputs that were sent for one part of the description, which is `depth` steps down.
spec data Part { inputs: [Input], depth: Int }

// Returns an input for each entry, whether it's described or not.
spec fn sent_inputs(fields: [Field], entries: [Entry], steps: [List<Str>]) -> [Input] {
  require steps.size == entries.size <= Size.max_items() and fields.size <= Size.max_items()

  range_list(0, entries.size).map(at => Input {
    at,
    content: entries[at].content,
    steps: steps[at],
    is_clashing: names.clashes(:record(fields), steps, at),
  })
}

// An entry that isn't described is in no part, so it can't give a value or make a row.
spec fn whole_form(fields: [Field], sent: [Input]) -> Part {
  Part { inputs: sent.filter(input => description.is_field(fields, input.steps)), depth: 0 }
}

// Returns the input's next step, if it has one.
spec fn Part.step(self, input: Input) -> Str? { input.steps.get(@depth) }

spec fn Part.field(self, name: Str) -> Part {
  Part { inputs: @inputs.filter(input => @step(input) == name), depth: @depth + 1 }
}

spec fn Part.row(self, row: Shape, position: Int) -> Part {
  Part { inputs: @row_inputs(row).get(position) else [], depth: @depth + 1 }
}

spec fn Part.row_number(self, input: Input) -> Int? { rows.number_in(try @step(input)) }

// Whether an input is a list's next single value, as `tags` and `tags[]` are.
spec fn Part.is_next_value(self, input: Input, row: Shape) -> Bool {
  row is :single(_, _)
    and (input.steps.size <= @depth or input.steps.size == @depth + 1 and @step(input) == "")
}

// A list has a row for each different number, smallest first, and then one for each value that has
// no number.
spec fn Part.row_inputs(self, row: Shape) -> [[Input]] {
  claim result.size <= @inputs.size by { no_input_makes_two_rows(self, @inputs, row) }
  claim every inside in result {
    inside.size > 0 and every input in inside { @inputs.has(input) }
  }

  numbers = rows.ascending(@inputs.filter_map(input => @row_number(input)))
  numbers.map(number => @inputs.filter(input => @row_number(input) == number))
    + @inputs.filter(input => @is_next_value(input, row)).map(input => [input])
}

// Whether a value is the one that a part's inputs give, all the way down.
spec fn is_value_of(value: Value, shape: Shape, part: Part) -> Bool {
  match shape {
    :single(kind, _) => value == part.single_value(kind)
    :record(fields) => value is :record(members) and are_members_of(members, fields, part)
    :list(row, _) => value is :list(items) and are_items_of(items, row, part)
  }
}

spec fn are_members_of(members: [Member], fields: [Field], part: Part) -> Bool {
  members.size == fields.size and every i in 0..fields.size {
    is_value_of(members[i].value, fields[i].shape, part.field(fields[i].name))
  }
}

spec fn are_items_of(items: [Value], row: Shape, part: Part) -> Bool {
  items.size == part.row_inputs(row).size
    and every i in 0..items.size { is_value_of(items[i], row, part.row(row, i)) }
}

// Only a checkbox can have several inputs that are all accepted, and then a checked one wins.
spec fn Part.single_value(self, kind: Kind) -> Value {
  if any input in @inputs { @refusal(input, kind) is not none } { return :empty }
  filled = @inputs.map(input => reading(input, kind)).filter(value => not value.is_blank())
  filled.last() else if kind is :checkbox { :checkbox(false) } else { :empty }
}

// Returns why an input can't be a single value, if it can't.
spec fn Part.refusal(self, input: Input, kind: Kind) -> Problem? {
  if input.is_clashing { return :clash }
  if @step(input) is not none { return :not_single }
  if @inputs.size > 1 and kind is not :checkbox { return :repeated }
  if values.read_value(kind, input.content, input.at) fails problem { problem } else { none }
}

spec fn reading(input: Input, kind: Kind) -> Value {
  if values.read_value(kind, input.content, input.at) returns value { value } else { :empty }
}
