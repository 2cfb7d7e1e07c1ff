// Reads bracketed names, such as lines[2][quantity].

// Splits lines[2][quantity] into "lines", "2" and "quantity". A name that isn't of that form is
// left whole. No described field has a bracket in its name, so such a name never matches one.
pub fn split_steps(name: Str) -> List<Str> {
  (first, after_first) = name.cut('[')
  rest = after_first else return [name]
  var steps: List<Str> = [first]
  for piece in rest.split('[') { steps.push(piece.strip_suffix("]") else return [name]) }
  if steps.any(step => step.has(']')) { [name] } else { steps }
}

// Returns for each name whether it's part of a clash, in which one name is used as both a single
// value and a group. So `a` and `a[b]` both are, if both were sent.
pub fn find_clashes(names: [Str]) -> List<Bool> {
  // With a [ at the end of each, a name is inside another if it starts with it and is longer.
  keys = names.map(name => "{name}[")
  order = List.filled_by(keys.size, i => i).sorted_by(i => keys[i][..])

  // In that order, each outermost name is followed by its repeats, and then by all that's in it.
  var is_clashing = List.filled(keys.size, false), start = 0
  while start < order.size {
    outermost = keys[order[start]]
    var end = start + 1
    while end < order.size and keys[order[end]].starts_with(outermost) { end += 1 }
    if keys[order[end - 1]] != outermost {
      for at in start..end { is_clashing[order[at]] = true }
    }

    start = end
  }

  is_clashing
}
