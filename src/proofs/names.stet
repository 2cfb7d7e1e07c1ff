// Shows that one pass over the sorted keys finds every clash.

part of names

spec fn extends(longer: [u8], shorter: [u8]) -> Bool {
  shorter.is_prefix_of(longer) and shorter.size < longer.size
}

spec fn nests(keys: [[u8]], at: Int) -> Bool {
  any other in 0..keys.size {
    extends(keys[other], keys[at]) or extends(keys[at], keys[other])
  }
}

spec fn in_order(keys: [[u8]]) -> Bool {
  every a in 0..keys.size {
    every b in a..keys.size { not keys[b].less(keys[a]) }
  }
}

// Whether no key from `split` on starts with a key from before it.
spec fn is_boundary(keys: [[u8]], split: Int) -> Bool {
  every a in 0..min(split, keys.size) {
    every b in max(split, 0)..keys.size { not keys[a].is_prefix_of(keys[b]) }
  }
}

proof fn prefix_comes_first(a: [u8], b: [u8]) {
  claim if extends(b, a) { a.less(b) }

  if extends(b, a) { less_past(a, b, a.size) }
}

proof fn prefix_holds_between(a: [u8], b: [u8], c: [u8]) {
  require not b.less(a), not c.less(b)
  claim if a.is_prefix_of(c) { a.is_prefix_of(b) }
  decreases a.size

  if a.size > 0 and a.is_prefix_of(c) {
    prove b.size > 0 and b[0] == a[0]
    prefix_holds_between(a[1..], b[1..], c[1..])
    prove a[1..].is_prefix_of(c[1..])
  }
}

proof fn run_is_closed(keys: [[u8]], start: Int, end: Int) {
  require 0 <= start < end <= keys.size, in_order(keys), is_boundary(keys, start)
  require every at in start..end { keys[start].is_prefix_of(keys[at]) }
  require end == keys.size or not keys[start].is_prefix_of(keys[end])
  claim is_boundary(keys, end)

  prove every b in end..keys.size { not keys[start].is_prefix_of(keys[b]) } by {
    prefix_holds_between(keys[start], keys[end], keys[b])
  }

  prove every a in start..end {
    every b in end..keys.size { not keys[a].is_prefix_of(keys[b]) }
  } by {
    if keys[a].is_prefix_of(keys[b]) { prefix_on(keys[start], keys[a], keys[b]) }
  }
}

proof fn run_nests_together(keys: [[u8]], start: Int, end: Int) {
  require 0 <= start < end <= keys.size, in_order(keys)
  require is_boundary(keys, start), is_boundary(keys, end)
  require every at in start..end { keys[start].is_prefix_of(keys[at]) }
  claim every at in start..end { nests(keys, at) == (keys[end - 1].size > keys[start].size) }

  if keys[end - 1].size > keys[start].size {
    prove every at in start..end {
      extends(keys[end - 1], keys[at]) or extends(keys[at], keys[start])
    }
  } else {
    prove keys[end - 1] == keys[start]
    prove every at in start..end { keys[at] == keys[start] }
    prove every other in 0..keys.size { not extends(keys[other], keys[start]) } by {
      prefix_comes_first(keys[start], keys[other])
    }

    prove every other in 0..keys.size { not extends(keys[start], keys[other]) } by {
      prefix_comes_first(keys[other], keys[start])
    }
  }
}

proof fn inside_means_extends(inner: [u8], outer: [u8]) {
  claim is_inside(inner, outer) == extends(inner + ['['], outer + ['['])
}

proof fn nesting_is_clashing(names: [Str], order: [Int], keys: [[u8]], k: Int) {
  require 0 <= k < order.size, keys.size == order.size
  require every j in 0..order.size {
    0 <= order[j] < names.size and keys[j] == names[order[j]].bytes + ['[']
  }

  require every at in 0..names.size { order.has(at) }
  claim nests(keys, k) == clashes(names, order[k])

  prove every j in 0..order.size {
    extends(keys[j], keys[k]) == is_inside(names[order[j]], names[order[k]])
      and extends(keys[k], keys[j]) == is_inside(names[order[k]], names[order[j]])
  } by {
    inside_means_extends(names[order[j]], names[order[k]])
    inside_means_extends(names[order[k]], names[order[j]])
  }
}
