// Builds the record from a submission's entries. It follows the description and not the names, so
// whoever sends the form can't choose the record's fields or its depth.
//
// `stet doc src/form.stet --code` prints it without its proofs.

part meaning, harms, proofs/form, proofs/harms

import ./blanks { BlankFinder, Blankness }
import ./body { Content, Entry }
import ./defaults
import ./description { DefaultText, DeleteMark, Field, Kind, ListRules, Shape }
import ./names
import ./problems { Problem }
import ./records { Member, Value, fits, is_complete, members_complete, members_fit }
import ./rows
import ./values

pub data Form {
  record: List<Member>,
  entries: List<Entry>,
  // For each entry, its name once rows are numbered from 0, or none if it isn't described. In a row
  // that's skipped or past its list's limit, it's the list's path, and in a blank optional record,
  // it's the record's.
  paths: List<Text?>,
  // In the order of their entries, and then those that have no entry.
  errors: List<InputError>,
}

pub data InputError { input: Source, problem: Problem }

// The position of an entry, or the place of what the record lacks. That's an input that wasn't
// sent, or a list that had no room for some rows.
pub type Source = entry(Size) | absent(Place)

// Where a value is. `name` has the row numbers that were sent, and `path` has them counted from 0.
pub data Place { name: Text, path: Text }

// A described entry. The walk passes a `depth` beside it, which is how many steps have been taken.
// `blankness` is worked out once, since each row and group around it may ask.
data Input {
  at: Size,
  content: read Content,
  steps: [Str],
  is_clashing: Bool,
  blankness: Blankness,
}

// What the walk notes about the entries, beside the value that it returns. `found` lists the same
// notes in the order that they were made, so that a claim can say what each call adds.
type Walk { paths: List<Text?>, errors: List<InputError>, found: ProofOnly<[Finding]> }
  claim has_paths(@found, @paths)
  claim @errors.map(error => as_finding(error)) == errors_in(@found)

pub fn decode(fields: [Field], take entries: List<Entry>) -> Form {
  spec sent_steps = (old entries).map(entry => names.split_steps(entry.name))
  spec sent = sent_inputs(fields, old entries, sent_steps)
  spec whole = whole_form(fields, sent)

  // Each value is read from the entry that names it, and a list's rows are in numeric order.
  claim are_members_of(result.record, fields, whole)

  // Each entry has the path of what it was sent for, and the errors are exactly those that are due.
  claim result.paths.size == sent.size
  claim is_reported(form_findings(fields, sent), result.paths, result.errors)

  // The record has the described fields and no others, and each value has its described type. No
  // list has more rows than its limit, and a row is a deletion just if its mark is true.
  claim members_fit(result.record, fields)

  // A form with no errors lacks nothing that's required, apart from in its deletions.
  claim if result.errors.is_empty() { members_complete(result.record, fields, none) }

  // Every input in a clash has that error.
  claim every at in 0..(old entries).size {
    if names.clashes(:record(fields), sent_steps, at) { has_clash(result.errors, at) }
  }

  claim result.entries == old entries

  steps = entries.map(entry => names.split_steps(entry.name))
  (inputs, clashes) = classify(fields, entries, steps)
  var walk = Walk.new(entries.size, clashes)
  record = walk.members(fields, inputs, 0, Place { name: "", path: "" })
  Walk { paths, errors, .. } = take walk
  spec as_found = errors
  in_order = in_entry_order(errors, entries.size)
  proof permutation_map(in_order, as_found, error => as_finding(error))
  Form { record, entries, paths, errors: in_order }
}

// Returns an input for each described entry, and an error for each entry that's in a clash. The
// walk couldn't add those errors, since it doesn't read every entry.
fn classify(
  fields: [Field],
  entries: [Entry],
  steps: [List<Str>],
) -> (List<Input>, List<InputError>) {
  require steps.size == entries.size

  spec sent = sent_inputs(fields, entries, steps)
  claim result.0 == whole_form(fields, sent).inputs
  claim result.1.map(error => as_finding(error)) == clash_findings(sent)
  claim every at in 0..sent.size {
    if sent[at].is_clashing { has_clash(result.1, at) }
  }

  form = Shape.record(fields)
  is_clashing = names.find_clashes(form, steps)
  finder = BlankFinder(form, entries, steps)
  var inputs = List<Input>(), clashes = List<InputError>()
  for at, entry in entries {
    invariant inputs == whole_form(fields, sent[..at]).inputs
    invariant clashes.map(error => as_finding(error)) == clash_findings(sent[..at])
    invariant every done in 0..at {
      if is_clashing[done] { has_clash(clashes, done) }
    }

    if is_clashing[at] {
      clashes.push(InputError { input: :entry(at), problem: :clash })
    }

    if not description.has_field(fields, steps[at]) { continue }
    inputs.push(Input {
      at,
      content: entry.content,
      steps: steps[at],
      is_clashing: is_clashing[at],
      blankness: finder.blankness(at, is_clashing[at]),
    })
  }

  (inputs, clashes)
}

// The sort is stable, so the errors that have no entry stay in the order that they were found.
fn in_entry_order(take errors: List<InputError>, entry_count: Size) -> List<InputError> {
  claim is_permutation(result, old errors)

  errors.sort_by_int(error => if error.input is :entry(at) { at } else { entry_count })
  errors
}

// Starts a walk that has only the errors for clashes, and no paths yet.
fn Walk.new(entry_count: Size, take clashes: List<InputError>) -> Walk {
  claim result.paths.size == entry_count and result.errors == old clashes
  claim result.found == (old clashes).map(error => as_finding(error))

  spec found = clashes.map(error => as_finding(error))
  Walk { paths: List.filled(entry_count, none), errors: clashes, found: proof_only(found) }
}

spec fn has_clash(errors: [InputError], at: Int) -> Bool {
  any error in errors {
    error.problem is :clash and error.input is :entry(found) and found == at
  }
}

spec fn part_at(inputs: [Input], depth: Int, place: Place) -> Part {
  Part { inputs, depth, name: place.name.bytes, path: place.path.bytes }
}

spec fn no_clashes(inputs: [Input]) -> Bool {
  every input in inputs { not input.is_clashing }
}

// Whether a part of the walk found nothing wrong with its inputs.
spec fn is_clean(before: Walk, after: Walk, inputs: [Input]) -> Bool {
  after.errors.size == before.errors.size and no_clashes(inputs)
}

fn Walk.value(edit self, shape: Shape, inputs: [Input], depth: Size, place: Place) -> Value {
  claim (old @errors).is_prefix_of(@errors) and fits(result, shape)
  claim if is_clean(old self, self, inputs) { is_complete(result, shape) }
  spec part = part_at(inputs, depth, place)
  claim is_value_of(result, shape, part)
  claim @found == old @found + findings(shape, part)

  match shape {
    :single(kind, is_required, default) => @single(kind, is_required, default, inputs, depth, place)
    :optional_record(_) if is_blank(inputs) => {
      @set_paths(inputs, place)
      :empty
    }
    :record(fields) | :optional_record(fields) => :record(@members(fields, inputs, depth, place))
    :list(row, rules) => :list(@items(row, rules, inputs, depth, place))
  }
}

// A record is built even if none of its inputs were sent, since it may hold only checkboxes.
// `deleted_by` is the list's mark, if the record is a row that it has made a deletion.
fn Walk.members(
  edit self,
  fields: [Field],
  inputs: [Input],
  depth: Size,
  place: Place,
  deleted_by: DeleteMark? = none,
) -> List<Member> {
  claim (old @errors).is_prefix_of(@errors) and members_fit(result, fields)
  claim if is_clean(old self, self, inputs) { members_complete(result, fields, deleted_by) }
  spec part = part_at(inputs, depth, place)
  claim are_members_of(result, fields, part)
  claim @found == old @found + record_findings(fields, part, deleted_by)

  for done, input in inputs {
    invariant @found == old @found + inputs[..done].flat_map(other => part.record_misfit(other))

    if input.steps.size <= depth { @reject(input, place, :not_a_group) }
  }

  spec misfits = @found
  var members = List<Member>()
  for done, field in fields {
    invariant (old @errors).is_prefix_of(@errors) and members_fit(members, fields[..done])
    invariant if is_clean(old self, self, inputs) {
      members_complete(members, fields[..done], deleted_by)
    }

    invariant are_members_of(members, fields[..done], part)
    invariant @found
      == misfits + fields[..done].flat_map(other => field_findings(other, part, deleted_by))

    inside = inputs.filter(input => input.steps.get(depth) == field.name[..])
    spec before = @found
    first_error = @errors.size
    value = @value(field.shape, inside, depth + 1, place.field(field.name))
    if deleted_by is some(mark) and mark.key != field.name {
      @excuse(first_error, proof_only(before))
    }

    members.push(Member { name: field.name, value })
  }

  members
}

// Drops the errors from `first_error` on, apart from those for too many rows. Clashes stay too,
// since they were all added before the walk began. `before` is `found` as it was at that point.
fn Walk.excuse(edit self, first_error: Size, before: ProofOnly<[Finding]>) {
  proved require before.is_prefix_of(@found) and first_error <= @errors.size
  proved require first_error == errors_in(before).size
  claim (old @errors)[..first_error].is_prefix_of(@errors)
  claim @found == before + excused((old @found)[before.size..])

  spec found = @found[before.size..]
  prove every at in 0..@paths.size {
    path_of(before + excused(found), at) == path_of(@found, at)
  } by {
    excusing_keeps_paths(before, found, at)
  }

  proof excusing_keeps_limits(@errors, first_error, before, found)

  var errors = @errors.split_off(first_error)
  errors.retain(error => error.problem is :too_many_rows)
  @errors.append(errors)
  @found = proof_only(before + excused(found))
}

fn Walk.items(
  edit self,
  row: Shape,
  rules: ListRules,
  inputs: [Input],
  depth: Size,
  place: Place,
) -> List<Value> {
  // However large its row numbers are, a list has no more rows than it has inputs.
  claim result.size <= inputs.size and result.size <= rules.max_rows
  claim (old @errors).is_prefix_of(@errors)
    and every item in result { records.row_fits(item, row, rules.mark) }
  claim if is_clean(old self, self, inputs) {
    (not rules.is_required or any item in result { item is not :deletion(_) })
      and every item in result { records.is_complete_row(item, row, rules.mark) }
  }

  spec part = part_at(inputs, depth, place)
  claim are_items_of(result, row, rules, part)
  claim @found == old @found + list_findings(row, rules, part)

  var has_misfit = false
  for done, input in inputs {
    invariant @found == old @found + inputs[..done].flat_map(other => part.list_misfit(other, row))
    invariant (old @errors).is_prefix_of(@errors)
    invariant has_misfit == any other in inputs[..done] { not part.is_in_row(other, row) }
    invariant if is_clean(old self, self, inputs) { not has_misfit }

    if input.is_numbered(depth) or input.is_unnumbered(depth, row) { continue }
    has_misfit = true
    @reject(input, place, if input.steps.size <= depth { :not_a_group } else { :not_a_row })
  }

  var sent_rows = split_rows(inputs, depth, row, proof_only(part))
  if rules.skips_blank { @skip_blank(edit sent_rows, place) }
  if sent_rows.size > rules.max_rows {
    @leave_out(sent_rows[rules.max_rows..], place)
  } else if rules.is_required and not has_misfit {
    has_row = sent_rows.any(inside => not is_deletion(row, rules, inside, depth + 1))
    if not has_row { @add_error(:absent(place), :required) }
  }

  spec before_rows = @found
  var items = List<Value>()
  for position, inside in sent_rows[..min(sent_rows.size, rules.max_rows)] {
    invariant (old @errors).is_prefix_of(@errors)
      and every item in items { records.row_fits(item, row, rules.mark) }
    invariant if is_clean(old self, self, inputs) {
      every item in items { records.is_complete_row(item, row, rules.mark) }
    }

    invariant items.size == position
    invariant @found == before_rows + rows_findings(row, rules, part, position)
    invariant every i in 0..position { is_item_of(items[i], row, rules, part.row(row, rules, i)) }

    // So the row that satisfied a required list is an ordinary one in the record.
    invariant every i in 0..position {
      items[i] is not :deletion(_) or is_marked(row, rules, sent_rows[i], depth + 1)
    }

    items.push(@item(row, rules, inside, depth + 1, place.row(position, inside[0], depth)))
  }

  items
}

fn Walk.item(
  edit self,
  row: Shape,
  rules: ListRules,
  inputs: [Input],
  depth: Size,
  place: Place,
) -> Value {
  claim (old @errors).is_prefix_of(@errors) and records.row_fits(result, row, rules.mark)
  claim if is_clean(old self, self, inputs) { records.is_complete_row(result, row, rules.mark) }
  spec part = part_at(inputs, depth, place)
  claim is_item_of(result, row, rules, part)
  claim @found == old @found + row_findings(row, rules, part)

  item: Value = if row is :record(fields) and is_deletion(row, rules, inputs, depth) {
    :deletion(@members(fields, inputs, depth, place, rules.mark))
  } else {
    @value(row, inputs, depth, place)
  }

  proof row_has_its_mark(item, row, rules, part)
  item
}

// Whether a row's mark reads as true. One with an error doesn't.
fn is_deletion(row: Shape, rules: ListRules, inputs: [Input], depth: Size) -> Bool {
  claim result == is_marked(row, rules, inputs, depth)

  mark = rules.mark else return false
  sent = inputs.filter(input => input.steps.get(depth) == mark.name[..])
  value = read_single(:checkbox, sent, depth + 1, (_, problem) => {
    if problem is some(why) { fail why }
  }) catch _ {
    return false
  }

  value is some(:checkbox(true)) and row is :record(_)
}

fn Walk.skip_blank(edit self, edit sent_rows: List<List<Input>>, list: Place) {
  claim @errors == old @errors
  claim sent_rows == (old sent_rows).filter(inputs => not all_blank(inputs))
  claim @found == old @found + skipped(old sent_rows, list.path)

  for inputs in sent_rows {
    if is_blank(inputs) { @set_paths(inputs, list) }
  }

  sent_rows.retain(inputs => not is_blank(inputs))
}

// Whether a row or a group is blank.
fn is_blank(inputs: [Input]) -> Bool { inputs.all(input => input.blankness is :blank) }

// The rows that are past a list's limit aren't read, so they cost no more than their inputs do.
fn Walk.leave_out(edit self, extra_rows: [List<Input>], list: Place) {
  claim (old @errors).is_prefix_of(@errors) and @errors.size == (old @errors).size + 1
  claim @found == old @found + left_out(extra_rows, list.name, list.path)

  @add_error(:absent(list), :too_many_rows)

  spec before = @found
  for done, inputs in extra_rows {
    invariant @found == before + extra_rows[..done].flat_map(others => unread(others, list.path))

    @set_paths(inputs, list)
  }
}

// Returns the inputs of each of a list's rows. `part` is the list as meaning.stet has it, so that
// the claim can say which rows those are.
fn split_rows(
  inputs: [Input],
  depth: Size,
  row: Shape,
  part: ProofOnly<Part>,
) -> List<List<Input>> {
  proved require part.inputs == inputs and part.depth == depth
  claim result == part.row_inputs(row)

  var numbered = List<Input>(), unnumbered = List<Input>()
  for done, input in inputs {
    invariant numbered == inputs[..done].filter(other => part.row_number(other) is not none)
    invariant unnumbered == inputs[..done].filter(other => part.is_next_value(other, row))

    if input.is_numbered(depth) {
      numbered.push(input)
    } else if input.is_unnumbered(depth, row) {
      unnumbered.push(input)
    }
  }

  steps = numbered.map(input => input.steps[depth])
  groups = rows.group(steps)
  proof groups_are_rows(part, numbered, steps, groups)
  groups.map(positions => positions.map(at => numbered[at])) + unnumbered.map(input => [input])
}

fn Input.is_numbered(self, depth: Size) -> Bool {
  @steps.get(depth) is some(step) and rows.is_row_number(step)
}

// Only a single value may go without a number, as `tags` and `tags[]` do. With a group, an
// unchecked checkbox would leave no way to tell where one row ends and the next begins.
fn Input.is_unnumbered(self, depth: Size, row: Shape) -> Bool {
  row is :single(_, _, _) and (@steps.size <= depth or @steps[depth..] is [""])
}

fn Walk.single(
  edit self,
  kind: Kind,
  is_required: Bool,
  default: DefaultText,
  inputs: [Input],
  depth: Size,
  place: Place,
) -> Value {
  claim (old @errors).is_prefix_of(@errors) and fits(result, :single(kind, is_required, default))
  claim if is_clean(old self, self, inputs) {
    is_complete(result, :single(kind, is_required, default))
  }

  spec part = part_at(inputs, depth, place)
  claim result == part.single_value(kind, default)
  claim @found == old @found + single_findings(kind, is_required, default, part)

  var value = read_single(kind, inputs, depth, (done, problem) => {
    invariant @found
      == old @found
        + inputs[..done].flat_map(other => part.placed(other, part.refusal(other, kind)))

    input = inputs[done]
    if problem is some(why) { @reject(input, place, why) } else { @set_path(input, place) }
  }) else return :empty

  if takes_default(kind, default, inputs) {
    value = values.read_text(kind, default) catch _ { panic("the default was checked by parse") }
  }

  if is_required and not value.is_filled() {
    input: Source = if inputs.last() is some(last) { :entry(last.at) } else { :absent(place) }
    @add_error(input, :required)
  }

  value
}

// For a checkbox that a person unchecks, a browser sends nothing, or only the hidden input beside
// it. So a default mustn't check it.
fn takes_default(kind: Kind, default: DefaultText, inputs: [Input]) -> Bool {
  not default.is_empty()
    and kind is not :checkbox
    and inputs.all(input => values.is_white_space(input.content))
}

// Reads a single value from all that was sent for it, and returns none if any of that is refused.
// `report` is given each input's index, with its problem if it has one, and may fail to stop early.
fn read_single<E>(
  kind: Kind,
  inputs: [Input],
  depth: Size,
  report: fn(Int, Problem?) fails E,
) -> Value? fails E {
  spec part = Part { inputs, depth, name: [], path: [] }
  var value = values.unfilled(kind), is_refused = false
  for done, input in inputs {
    invariant is_refused == any other in inputs[..done] { part.refusal(other, kind) is not none }
    invariant is_refused or value == last_filled(inputs[..done], kind)

    read = read_input(kind, input, depth, inputs.size) catch problem {
      report(done, problem)
      is_refused = true
      continue
    }

    report(done, none)

    // A page may pair a checkbox with a hidden "off", before or after it.
    if read.is_filled() { value = read }
  }

  if is_refused { none } else { value }
}

// Reads one of the `count` inputs that were sent for a single value.
fn read_input(kind: Kind, input: Input, depth: Size, count: Size) -> Value fails Problem {
  if input.is_clashing { fail :clash }
  if input.steps.size > depth { fail :not_single }

  // Picking one would let a second copy override the one that a proxy or a person has checked.
  if count > 1 and kind is not :checkbox { fail :repeated }
  values.read_value(kind, input.content, input.at)
}

fn Walk.reject(edit self, input: Input, place: Place, problem: Problem) {
  @set_path(input, place)

  // An input in a clash already has that error, and any other would only follow from it.
  if not input.is_clashing { @add_error(:entry(input.at), problem) }
}

// Gives inputs that aren't read the path of the list or record that they were sent for.
fn Walk.set_paths(edit self, inputs: [Input], place: Place) {
  claim @errors == old @errors and @found == old @found + unread(inputs, place.path)

  for input in inputs { @set_path(input, place) }
}

fn Walk.set_path(edit self, input: Input, place: Place) {
  @paths[input.at] = place.path
  @found = proof_only(@found + [Finding.path(input.at, place.path.bytes)])
}

fn Walk.add_error(edit self, take input: Source, problem: Problem) {
  error = InputError { input, problem }
  @found = proof_only(@found + [as_finding(error)])
  @errors.push(error)
}

fn Place.field(self, name: Str) -> Place {
  if @path.is_empty() { return Place { name, path: name } }
  Place { name: "{@name}[{name}]", path: "{@path}[{name}]" }
}

// A row takes its whole name from its first input. If it built on the list's name, one outer number
// with a megabyte of leading zeros would be copied for every row inside it.
fn Place.row(self, position: Size, first: Input, depth: Size) -> Place {
  Place { name: names.join_steps(first.steps.first_items(depth + 1)), path: "{@path}[{position}]" }
}
