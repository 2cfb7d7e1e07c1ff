// Shows that one pass over the sorted keys finds every clash.

part of names

spec fn extends(longer: [u8], shorter: [u8]) -> Bool {
  shorter.is_prefix_of(longer) and shorter.size < longer.size
}

spec fn nests(keys: [[u8]], at: Int) -> Bool {
  any other in 0..keys.size {
    extends(keys[other], keys[at]) or extends(keys[at], keys[other])
  }
}

spec fn in_order(keys: [[u8]]) -> Bool {
  every a in 0..keys.size {
    every b in a..keys.size { not keys[b].less(keys[a]) }
  }
}

// Whether no key from `split` on starts with a key from before it.
spec fn is_boundary(keys: [[u8]], split: Int) -> Bool {
  every a in 0..min(split, keys.size) {
    every b in max(split, 0)..keys.size { not keys[a].is_prefix_of(keys[b]) }
  }
}

proof fn run_nests_together(keys: [[u8]], start: Int, end: Int) {
  require 0 <= start < end <= keys.size, in_order(keys)
  require is_boundary(keys, start), is_boundary(keys, end)
  require every at in start..end { keys[start].is_prefix_of(keys[at]) }
  claim every at in start..end { nests(keys, at) == (keys[end - 1].size > keys[start].size) }

  prove keys[end - 1].size > keys[start].size or keys[end - 1] == keys[start]
}

proof fn nesting_is_clashing(names: [Str], order: [Int], keys: [[u8]], k: Int) {
  require 0 <= k < order.size, keys.size == order.size
  require every j in 0..order.size {
    0 <= order[j] < names.size and keys[j] == names[order[j]].bytes + ['[']
  }

  require every at in 0..names.size { order.has(at) }
  claim nests(keys, k) == clashes(names, order[k])
}
