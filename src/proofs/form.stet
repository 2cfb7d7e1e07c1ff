// Shows that the walk does what meaning.stet says.

part of form

proof fn picking_is_filtering(inputs: [Input], positions: [Int], is_wanted: fn(Input) -> Bool) {
  require positions.strictly_sorted((a, b) => a < b)
  require every at in positions { 0 <= at < inputs.size and is_wanted(inputs[at]) }
  require every at in 0..inputs.size { not is_wanted(inputs[at]) or positions.has(at) }
  claim positions.map(at => inputs[at]) == inputs.filter(is_wanted)
  decreases inputs.size

  if inputs.size > 0 {
    last = inputs.size - 1
    earlier = if is_wanted(inputs[last]) { positions[..positions.size - 1] } else { positions }
    picking_is_filtering(inputs[..last], earlier, is_wanted)
  }
}

proof fn groups_are_rows(part: Part, numbered: [Input], steps: [Str], groups: [List<Int>]) {
  require numbered == part.inputs.filter(input => part.row_number(input) is not none)
  require steps.size == numbered.size and rows.is_grouped(steps, groups)
  require every at in 0..steps.size { part.row_number(numbered[at]) == rows.value(steps[at]) }

  spec numbers = rows.ascending(part.inputs.filter_map(input => part.row_number(input)))
  claim groups.size == numbers.size
  claim every i in 0..groups.size {
    groups[i].map(at => numbered[at])
      == part.inputs.filter(input => part.row_number(input) == numbers[i])
  }

  firsts = groups.map(group => rows.value(steps[group[0]]))
  prove every number in firsts { numbers.has(number) }
  prove every number in numbers { numbered.any(input => part.row_number(input) == number) }
  prove every at in 0..steps.size { firsts.has(rows.value(steps[at])) }
  prove every number in numbers { firsts.has(number) }
  same_members_sorted(firsts, numbers, (a, b) => a < b)
  prove every i in 0..groups.size {
    groups[i].map(at => numbered[at])
      == part.inputs.filter(input => part.row_number(input) == numbers[i])
  } by {
    number = numbers[i]
    picking_is_filtering(numbered, groups[i], input => part.row_number(input) == number)
    filters_merge(part, part.inputs, number)
  }
}

proof fn filters_merge(part: Part, inputs: [Input], number: Int) {
  spec numbered = inputs.filter(input => part.row_number(input) is not none)
  claim numbered.filter(input => part.row_number(input) == number)
    == inputs.filter(input => part.row_number(input) == number)

  decreases inputs.size

  if inputs.size > 0 { filters_merge(part, inputs[..inputs.size - 1], number) }
}

proof fn no_input_makes_two_rows(part: Part, inputs: [Input], row: Shape) {
  claim inputs.filter_map(input => part.row_number(input)).size
      + inputs.filter(input => part.is_next_value(input, row)).size
    <= inputs.size
  decreases inputs.size

  if inputs.size > 0 {
    no_input_makes_two_rows(part, inputs[..inputs.size - 1], row)
  }
}

proof fn excusing_keeps_paths(before: [Finding], found: [Finding], at: Int) {
  claim path_of(before + excused(found), at) == path_of(before + found, at)
  decreases found.size

  if found.last() is some(last) {
    earlier = found[..found.size - 1]
    excusing_keeps_paths(before, earlier, at)
  }
}

proof fn filters_swap(found: [Finding]) {
  claim errors_in(excused(found)) == excused(errors_in(found))
  decreases found.size

  if found.size > 0 { filters_swap(found[..found.size - 1]) }
}

proof fn retaining_is_excusing(errors: [InputError]) {
  claim errors.filter(error => error.problem is :too_many_rows).map(error => as_finding(error))
    == excused(errors.map(error => as_finding(error)))
  decreases errors.size

  if errors.size > 0 { retaining_is_excusing(errors[..errors.size - 1]) }
}

proof fn excusing_keeps_limits(
  errors: [InputError],
  first: Int,
  before: [Finding],
  found: [Finding],
) {
  require errors.map(error => as_finding(error)) == errors_in(before + found)
  require first == errors_in(before).size and first <= errors.size

  spec kept = errors[..first] + errors[first..].filter(error => error.problem is :too_many_rows)
  claim kept.map(error => as_finding(error)) == errors_in(before + excused(found))

  retaining_is_excusing(errors[first..])
  filters_swap(found)
}

proof fn row_has_its_mark(item: Value, row: Shape, rules: ListRules, part: Part) {
  require is_item_of(item, row, rules, part)
  claim if row is :record(fields) and item is :record(members) | :deletion(members) {
    records.is_marked_as(item is :deletion(_), members, fields, rules.mark)
  }

  if rules.mark is some(mark) {
    unnamed = Part { inputs: part.inputs, depth: part.depth, name: [], path: [] }
    prove part.field(mark.name).sent_value(:checkbox)
      == unnamed.field(mark.name).sent_value(:checkbox)
  }
}
