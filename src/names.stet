// Reads bracketed names, such as lines[2][quantity], and works out what they refer to.

part proofs/names

import ./description { Shape }
import ./rows

// Splits lines[2][quantity] into "lines", "2" and "quantity". A name that isn't of that form is
// left whole. No described field has a bracket in its name, so such a name never matches one.
pub fn split_steps(name: Str) -> List<Str> {
  claim result.size > 0 and spelled(result) == name
  claim result.size == 1 or are_plain(result)

  // It only leaves a name whole if no steps spell it.
  claim every steps: List<Str> {
    if steps.size > 0 and are_plain(steps) and spelled(steps) == name { result == steps }
  } by {
    splits_back(steps)
  }

  (first, after_first) = name.cut('[')
  rest = after_first else return [name]
  var steps: List<Str> = [first]
  spec pieces = rest.parts('[')
  for piece in rest.split('[') {
    invariant 0 < steps.size <= pieces.size + 1 and steps[0] == first
    invariant _rest.remaining() == pieces[steps.size - 1..]

    // Each step so far is its piece without the ].
    invariant every i in 1..steps.size { steps[i].bytes + [']'] == pieces[i - 1] }

    steps.push(piece.strip_suffix("]") else return [name])
  }

  proof joins_back(name, steps)
  if steps.any(step => step.has(']')) { [name] } else { steps }
}

pub fn join_steps(steps: [Str]) -> Text {
  claim result == spelled(steps)

  var name = ""
  for done, step in steps {
    if done > 0 { name.push('[') }
    name.add(step)
    if done > 0 { name.push(']') }
  }

  name
}

// Writes "lines", "2" and "quantity" as lines[2][quantity].
pub spec fn spelled(steps: [Str]) -> [u8] {
  last = steps.last() else return []
  if steps.size == 1 { last.bytes } else { spelled(steps[..steps.size - 1]) + ['['] + last + [']'] }
}

pub spec fn are_plain(steps: [Str]) -> Bool {
  every step in steps { not step.has('[') and not step.has(']') }
}

// Whether `inner` is in the group `outer`, as a[b] and a[b][c] are in a. Each is a name's steps,
// and `shape` is what they start from, or none if that isn't described.
pub spec fn is_inside(shape: Shape?, inner: [Str], outer: [Str]) -> Bool {
  if inner.size == 0 or outer.size == 0 { return inner.size > 0 }

  // Only a list has rows. A record may have one field named 7 and another named 007.
  (inner[0] == outer[0] or shape is some(:list(_, _)) and rows.is_same_row(inner[0], outer[0]))
    and is_inside(shape?.inside(outer[0]), inner[1..], outer[1..])
}

// Whether two names are for the same single value. Values with no row number never are.
pub spec fn are_copies(shape: Shape, a: [Str], b: [Str]) -> Bool {
  decreases a.size

  if a.size == 0 or b.size == 0 { return a.size == b.size and shape is :single(_, _, _) }
  (if shape is :list(_, _) { rows.is_same_row(a[0], b[0]) } else { a[0] == b[0] })
    and shape.inside(a[0]) is some(inner)
    and are_copies(inner, a[1..], b[1..])
}

// Whether the name at `at` is a group that holds another of the names, or is in one.
pub spec fn clashes(form: Shape, names: [List<Str>], at: Int) -> Bool {
  any other in 0..names.size {
    is_inside(form, names[other], names[at]) or is_inside(form, names[at], names[other])
  }
}

// Returns for each name whether it's part of a clash, in which one name is used as both a single
// value and a group. So `a` and `a[b]` both are, if both were sent.
pub fn find_clashes(form: Shape, names: [List<Str>]) -> List<Bool> {
  claim result.size == names.size
  claim every at in 0..names.size { result[at] == clashes(form, names, at) }

  keys = names.map(steps => name_key(form, steps))
  order = List.filled_by(keys.size, i => i).sorted_by(i => keys[i][..])
  sorted_keys = order.map(i => keys[i][..])
  is_nested = find_nested(sorted_keys)

  prove every k in 0..order.size { is_nested[k] == clashes(form, names, order[k]) } by {
    nesting_is_clashing(form, names, order, sorted_keys, k)
  }

  var is_clashing = List.filled(keys.size, false)
  for k, at in order {
    invariant every done in 0..k {
      is_clashing[order[done]] == clashes(form, names, order[done])
    }

    is_clashing[at] = is_nested[k]
  }

  is_clashing
}

// The single value that a name is for. Entries with the same name are copies of it, unless it's
// unnumbered, as `tags` and `tags[]` are. Then each is a row of its own.
pub data Single { shape: read Shape, is_unnumbered: Bool }

// Follows a name through the description, and returns none if it doesn't end at a single value.
pub fn single_at(shape: Shape, steps: [Str]) -> Single? {
  claim result?.shape == named_single(shape, steps)
  claim (result?.is_unnumbered == false) == are_copies(shape, steps, steps)

  if shape is :single(_, _, _) and steps.is_empty() {
    return Single { shape, is_unnumbered: false }
  }

  if shape is :list(row, _) and row is :single(_, _, _) and steps is [] | [""] {
    return Single { shape: row, is_unnumbered: true }
  }

  [step, ..] = steps else return none
  if shape is :list(_, _) and not rows.is_row_number(step) { return none }
  single_at(try shape.inside(step), steps[1..])
}

pub spec fn named_single(shape: Shape, steps: [Str]) -> Shape? {
  decreases steps.size

  match shape {
    :single(_, _, _) => if steps.size == 0 { shape } else { none }
    :record(_) | :optional_record(_) =>
      named_single(try shape.inside(try steps.first()), steps[1..])
    :list(row, _) => if steps.size > 0 and rows.number_in(steps[0]) is not none {
      named_single(row, steps[1..])
    } else if row is :single(_, _, _) and (steps.size == 0 or steps.size == 1 and steps[0] == "") {
      row
    } else {
      none
    }
  }
}

// No UTF-8 text has this byte. A [ wouldn't do, since a step has one if its name was left whole.
const end_of_step: u8 = 0xff

// Joins a name's steps, so that all of its spellings have one key, and a name is inside another if
// its key extends that one's.
pub fn name_key(form: Shape, steps: [Str]) -> List<u8> {
  claim result == key_of(form, steps)

  var key = List<u8>(), shape: read Shape? = form
  for done, step in steps {
    invariant key + key_of(shape, steps[done..]) == key_of(form, steps)

    prove steps[done..][1..] == steps[done + 1..]
    prove key_of(shape, steps[done..])
      == step_key(shape, step) + [end_of_step] + key_of(shape?.inside(step), steps[done + 1..])

    add_step(edit key, shape, step)
    key.push(end_of_step)
    shape = shape?.inside(step)
  }

  key
}

// Every spelling of a row's number becomes the one with a single leading zero.
fn add_step(edit key: List<u8>, shape: read Shape?, step: Str) {
  claim key == old key + step_key(shape, step)

  if shape is some(:list(_, _)) and rows.is_row_number(step) {
    key.push('0')
    key.extend(rows.without_zeros(step))
  } else {
    key.extend(step)
  }
}

// Returns for each of the sorted keys whether it extends another, or another extends it.
fn find_nested(keys: [[u8]]) -> List<Bool> {
  proved require in_order(keys)
  claim result.size == keys.size
  claim every at in 0..keys.size { result[at] == nests(keys, at) }

  // Each outermost key is followed by its repeats, and then by all those that extend it.
  var is_nested = List<Bool>()
  while is_nested.size < keys.size {
    // No key that's left is inside one that's done.
    invariant is_nested.size <= keys.size and is_boundary(keys, is_nested.size)

    // So the answers so far are final.
    invariant every at in 0..is_nested.size { is_nested[at] == nests(keys, at) }

    start = is_nested.size
    var end = start + 1
    while end < keys.size and keys[end].starts_with(keys[start]) { end += 1 }

    proof run_nests_together(keys, start, end)
    is_nested.grow_to(end, keys[end - 1].size > keys[start].size)
  }

  is_nested
}
