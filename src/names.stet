// Reads bracketed names, such as lines[2][quantity].

part proofs/names

// Splits lines[2][quantity] into "lines", "2" and "quantity". A name that isn't of that form is
// left whole. No described field has a bracket in its name, so such a name never matches one.
pub fn split_steps(name: Str) -> List<Str> {
  (first, after_first) = name.cut('[')
  rest = after_first else return [name]
  var steps: List<Str> = [first]
  for piece in rest.split('[') { steps.push(piece.strip_suffix("]") else return [name]) }
  if steps.any(step => step.has(']')) { [name] } else { steps }
}

// Whether `inner` is in the group `outer`, as a[b] and a[b][c] are in a. Each is a name's steps.
pub spec fn is_inside(inner: [Str], outer: [Str]) -> Bool {
  if inner.size == 0 or outer.size == 0 { return inner.size > 0 }
  inner[0] == outer[0] and is_inside(inner[1..], outer[1..])
}

// Whether the name at `at` is a group that holds another of the names, or is in one.
pub spec fn clashes(names: [List<Str>], at: Int) -> Bool {
  any other in 0..names.size {
    is_inside(names[other], names[at]) or is_inside(names[at], names[other])
  }
}

// Returns for each name whether it's part of a clash, in which one name is used as both a single
// value and a group. So `a` and `a[b]` both are, if both were sent.
pub fn find_clashes(names: [List<Str>]) -> List<Bool> {
  claim result.size == names.size
  claim every at in 0..names.size { result[at] == clashes(names, at) }

  keys = names.map(steps => clash_key(steps))
  order = List.filled_by(keys.size, i => i).sorted_by(i => keys[i][..])
  sorted_keys = order.map(i => keys[i][..])
  is_nested = find_nested(sorted_keys)

  prove every k in 0..order.size { is_nested[k] == clashes(names, order[k]) } by {
    nesting_is_clashing(names, order, sorted_keys, k)
  }

  var is_clashing = List.filled(keys.size, false)
  for k, at in order {
    invariant every done in 0..k { is_clashing[order[done]] == clashes(names, order[done]) }

    is_clashing[at] = is_nested[k]
  }

  is_clashing
}

// No UTF-8 text has this byte. A [ wouldn't do, since a step has one if its name was left whole.
const end_of_step: u8 = 0xff

// Joins a name's steps, so that a name is inside another if its key extends that one's.
fn clash_key(steps: [Str]) -> List<u8> {
  claim result == key_of(steps)

  var key = List<u8>()
  for done, step in steps {
    invariant key + key_of(steps[done..]) == key_of(steps)

    key.extend(step)
    key.push(end_of_step)
  }

  key
}

// Returns for each of the sorted keys whether it extends another, or another extends it.
fn find_nested(keys: [[u8]]) -> List<Bool> {
  proved require in_order(keys)
  claim result.size == keys.size
  claim every at in 0..keys.size { result[at] == nests(keys, at) }

  // Each outermost key is followed by its repeats, and then by all those that extend it.
  var is_nested = List<Bool>()
  while is_nested.size < keys.size {
    // No key that's left is inside one that's done, so the answers so far are final.
    invariant is_nested.size <= keys.size and is_boundary(keys, is_nested.size)
    invariant every at in 0..is_nested.size { is_nested[at] == nests(keys, at) }

    start = is_nested.size
    var end = start + 1
    while end < keys.size and keys[end].starts_with(keys[start]) { end += 1 }

    proof run_nests_together(keys, start, end)
    is_nested.grow_to(end, keys[end - 1].size > keys[start].size)
  }

  is_nested
}
