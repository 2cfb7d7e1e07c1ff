// Says what a form's entries mean, for the claims on `decode`. It's slow and plain, and never runs.

part of form

// The inputs that were sent for one part of the description, which is `depth` steps down.
spec data Part { inputs: [Input], depth: Int }

// Returns the input's next step, if it has one.
spec fn Part.step(self, input: Input) -> Str? { input.steps.get(@depth) }

spec fn Part.row_number(self, input: Input) -> Int? { rows.number_in(try @step(input)) }

// Whether an input is a list's next single value, as `tags` and `tags[]` are.
spec fn Part.is_next_value(self, input: Input, row: Shape) -> Bool {
  row is :single(_, _)
    and (input.steps.size <= @depth or input.steps.size == @depth + 1 and @step(input) == "")
}

// A list has a row for each different number, smallest first, and then one for each value that has
// no number.
spec fn Part.row_inputs(self, row: Shape) -> [[Input]] {
  claim result.size <= @inputs.size by { no_input_makes_two_rows(self, @inputs, row) }
  claim every inside in result {
    inside.size > 0 and every input in inside { @inputs.has(input) }
  }

  numbers = rows.ascending(@inputs.filter_map(input => @row_number(input)))
  numbers.map(number => @inputs.filter(input => @row_number(input) == number))
    + @inputs.filter(input => @is_next_value(input, row)).map(input => [input])
}
