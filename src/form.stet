// Builds the record from a submission's entries. It follows the description and not the names, so
// whoever sends the form can't choose the record's fields or its depth.

part meaning, proofs/form

import ./body { Content, Entry }
import ./description { Field, Kind, Shape }
import ./names
import ./rows
import ./values { Member, Problem, Value, fits, is_complete, members_complete, members_fit }

pub data Form {
  record: List<Member>,
  entries: List<Entry>,
  // For each entry, its name once rows are numbered from 0, or none if it isn't described.
  paths: List<Text?>,
  // In the order of their entries, and then those for inputs that weren't sent.
  errors: List<InputError>,
}

pub data InputError { input: Source, problem: Problem }

// The position of an entry, or the place of an input that wasn't sent.
pub type Source = entry(Size) | absent(Place)

// Where a value is. `name` has the row numbers that were sent, and `path` has them counted from 0.
pub data Place { name: Text, path: Text }

// A described entry. The walk passes a `depth` beside it, which is how many steps have been taken.
data Input { at: Size, content: read Content, steps: [Str], is_clashing: Bool }

// What the walk notes about the entries, beside the value that it returns.
data Walk { paths: List<Text?>, errors: List<InputError> }

pub fn decode(fields: [Field], take entries: List<Entry>) -> Form {
  spec sent_steps = (old entries).map(entry => names.split_steps(entry.name))
  spec sent = sent_inputs(fields, old entries, sent_steps)
  spec whole = whole_form(fields, sent)

  // Each value is read from the entry that names it, and a list's rows are in numeric order.
  claim are_members_of(result.record, fields, whole)

  // The record has the described fields and no others, and each value has its described type.
  claim members_fit(result.record, fields)

  // A form with no errors lacks nothing that's required.
  claim if result.errors.is_empty() { members_complete(result.record, fields) }

  // Every input in a clash has that error.
  claim every at in 0..(old entries).size {
    if names.clashes(:record(fields), sent_steps, at) { has_clash(result.errors, at) }
  }

  claim result.entries == old entries

  steps = entries.map(entry => names.split_steps(entry.name))
  is_clashing = names.find_clashes(:record(fields), steps)

  var walk = Walk { paths: List.filled(entries.size, none), errors: [] }, inputs = List<Input>()
  for at, entry in entries {
    invariant every done in 0..at {
      if is_clashing[done] { has_clash(walk.errors, done) }
    }

    invariant inputs == whole_form(fields, sent[..at]).inputs
    invariant walk.errors.size > 0 or no_clashes(inputs)

    if is_clashing[at] {
      walk.errors.push(InputError { input: :entry(at), problem: :clash })
    }

    if description.has_field(fields, steps[at]) {
      inputs.push(Input {
        at,
        content: entry.content,
        steps: steps[at],
        is_clashing: is_clashing[at],
      })
    }
  }

  record = walk.members(fields, inputs, 0, Place { name: "", path: "" })
  Walk { paths, errors } = take walk
  in_order = errors.sorted_by(error => if error.input is :entry(at) { at } else { entries.size })
  Form { record, entries, paths, errors: in_order }
}

spec fn has_clash(errors: [InputError], at: Int) -> Bool {
  any error in errors {
    error.problem is :clash and error.input is :entry(found) and found == at
  }
}

spec fn no_clashes(inputs: [Input]) -> Bool {
  every input in inputs { not input.is_clashing }
}

// Whether a part of the walk found nothing wrong with its inputs.
spec fn is_clean(before: Walk, after: Walk, inputs: [Input]) -> Bool {
  after.errors.size == before.errors.size and no_clashes(inputs)
}

fn Walk.value(edit self, shape: Shape, inputs: [Input], depth: Size, place: Place) -> Value {
  claim (old @errors).is_prefix_of(@errors) and fits(result, shape)
  claim if is_clean(old self, self, inputs) { is_complete(result, shape) }
  claim is_value_of(result, shape, Part { inputs, depth })

  match shape {
    :single(kind, is_required) => @single(kind, is_required, inputs, depth, place)
    :record(fields) => :record(@members(fields, inputs, depth, place))
    :list(row, is_required) => :list(@items(row, is_required, inputs, depth, place))
  }
}

// A record is built even if none of its inputs were sent, since it may hold only checkboxes.
fn Walk.members(
  edit self,
  fields: [Field],
  inputs: [Input],
  depth: Size,
  place: Place,
) -> List<Member> {
  claim (old @errors).is_prefix_of(@errors) and members_fit(result, fields)
  claim if is_clean(old self, self, inputs) { members_complete(result, fields) }
  spec part = Part { inputs, depth }
  claim are_members_of(result, fields, part)

  for input in inputs {
    if input.steps.size <= depth { @reject(input, place, :not_a_group) }
  }

  var members = List<Member>()
  for done, field in fields {
    invariant (old @errors).is_prefix_of(@errors) and members_fit(members, fields[..done])
    invariant if is_clean(old self, self, inputs) { members_complete(members, fields[..done]) }
    invariant are_members_of(members, fields[..done], part)

    inside = inputs.filter(input => input.steps.get(depth) == field.name[..])
    value = @value(field.shape, inside, depth + 1, place.field(field.name))
    members.push(Member { name: field.name, value })
  }

  members
}

fn Walk.items(
  edit self,
  row: Shape,
  is_required: Bool,
  inputs: [Input],
  depth: Size,
  place: Place,
) -> List<Value> {
  // However large its row numbers are, a list has no more rows than it has inputs.
  claim result.size <= inputs.size
  claim (old @errors).is_prefix_of(@errors) and every item in result { fits(item, row) }
  claim if is_clean(old self, self, inputs) {
    (result.size > 0 or not is_required) and every item in result { is_complete(item, row) }
  }

  spec part = Part { inputs, depth }
  claim are_items_of(result, row, part)

  if is_required and inputs.is_empty() {
    @errors.push(InputError { input: :absent(place), problem: :required })
  }

  for done, input in inputs {
    invariant (old @errors).is_prefix_of(@errors)
    invariant if is_clean(old self, self, inputs) {
      (inputs.size > 0 or not is_required)
        and (done == 0 or inputs[0].is_numbered(depth) or inputs[0].is_unnumbered(depth, row))
    }

    if input.is_numbered(depth) or input.is_unnumbered(depth, row) { continue }
    @reject(input, place, if input.steps.size <= depth { :not_a_group } else { :not_a_row })
  }

  var items = List<Value>()
  for position, inside in split_rows(inputs, depth, row) {
    invariant (old @errors).is_prefix_of(@errors) and every item in items { fits(item, row) }
    invariant if is_clean(old self, self, inputs) {
      every item in items { is_complete(item, row) }
    }

    invariant items.size == position
    invariant every i in 0..position { is_value_of(items[i], row, part.row(row, i)) }

    items.push(@value(row, inside, depth + 1, place.row(position, inside[0], depth)))
  }

  items
}

// Returns the inputs of each of a list's rows.
fn split_rows(inputs: [Input], depth: Size, row: Shape) -> List<List<Input>> {
  spec part = Part { inputs, depth }
  claim result == part.row_inputs(row)

  var numbered = List<Input>(), unnumbered = List<Input>()
  for done, input in inputs {
    invariant numbered == inputs[..done].filter(other => part.row_number(other) is not none)
    invariant unnumbered == inputs[..done].filter(other => part.is_next_value(other, row))

    if input.is_numbered(depth) {
      numbered.push(input)
    } else if input.is_unnumbered(depth, row) {
      unnumbered.push(input)
    }
  }

  steps = numbered.map(input => input.steps[depth])
  groups = rows.group(steps)
  proof groups_are_rows(part, numbered, steps, groups)
  groups.map(positions => positions.map(at => numbered[at])) + unnumbered.map(input => [input])
}

fn Input.is_numbered(self, depth: Size) -> Bool {
  @steps.get(depth) is some(step) and rows.is_row_number(step)
}

// Only a single value may go without a number, as `tags` and `tags[]` do. With a group, an
// unchecked checkbox would leave no way to tell where one row ends and the next begins.
fn Input.is_unnumbered(self, depth: Size, row: Shape) -> Bool {
  row is :single(_, _) and (@steps.size <= depth or @steps[depth..] is [""])
}

fn Walk.single(
  edit self,
  kind: Kind,
  is_required: Bool,
  inputs: [Input],
  depth: Size,
  place: Place,
) -> Value {
  claim (old @errors).is_prefix_of(@errors) and fits(result, :single(kind, is_required))
  claim if is_clean(old self, self, inputs) { is_complete(result, :single(kind, is_required)) }
  claim if kind is :checkbox and inputs.is_empty() { result is :checkbox(false) }
  spec part = Part { inputs, depth }
  claim result == part.single_value(kind)

  var value = values.blank(kind), is_rejected = false
  for done, input in inputs {
    invariant is_rejected == any other in inputs[..done] { part.refusal(other, kind) is not none }
    invariant is_rejected
      or value
        == (inputs[..done]
            .map(other => reading(other, kind))
            .filter(found => not found.is_blank())
            .last()
          else values.blank(kind))

    @paths[input.at] = place.path
    read = read_input(kind, input, depth, inputs.size) catch problem {
      @reject(input, place, problem)
      is_rejected = true
      continue
    }

    // A page may pair a checkbox with a hidden "off", before or after it.
    if not read.is_blank() { value = read }
  }

  if is_rejected { return :empty }
  if is_required and value.is_blank() {
    input: Source = if inputs.last() is some(last) { :entry(last.at) } else { :absent(place) }
    @errors.push(InputError { input, problem: :required })
  }

  value
}

// Reads one of the `count` inputs that were sent for a single value.
fn read_input(kind: Kind, input: Input, depth: Size, count: Size) -> Value fails Problem {
  if input.is_clashing { fail :clash }
  if input.steps.size > depth { fail :not_single }

  // Picking one would let a second copy override the one that a proxy or a person has checked.
  if count > 1 and kind is not :checkbox { fail :repeated }
  values.read_value(kind, input.content, input.at)
}

fn Walk.reject(edit self, input: Input, place: Place, problem: Problem) {
  @paths[input.at] = place.path

  // An input in a clash already has that error, and any other would only follow from it.
  if not input.is_clashing {
    @errors.push(InputError { input: :entry(input.at), problem })
  }
}

fn Place.field(self, name: Str) -> Place {
  if @path.is_empty() { return Place { name, path: name } }
  Place { name: "{@name}[{name}]", path: "{@path}[{name}]" }
}

// A row takes its whole name from its first input. If it built on the list's name, one outer number
// with a megabyte of leading zeros would be copied for every row inside it.
fn Place.row(self, position: Size, first: Input, depth: Size) -> Place {
  Place { name: names.join_steps(first.steps.first_items(depth + 1)), path: "{@path}[{position}]" }
}
