// Shows that one pass over the sorted keys finds every clash.

part of names

spec fn extends(longer: [u8], shorter: [u8]) -> Bool {
  shorter.is_prefix_of(longer) and shorter.size < longer.size
}

spec fn nests(keys: [[u8]], at: Int) -> Bool {
  any other in 0..keys.size {
    extends(keys[other], keys[at]) or extends(keys[at], keys[other])
  }
}

spec fn in_order(keys: [[u8]]) -> Bool {
  every a in 0..keys.size {
    every b in a..keys.size { not keys[b].less(keys[a]) }
  }
}

// Whether no key from `split` on starts with a key from before it.
spec fn is_boundary(keys: [[u8]], split: Int) -> Bool {
  every a in 0..min(split, keys.size) {
    every b in max(split, 0)..keys.size { not keys[a].is_prefix_of(keys[b]) }
  }
}

proof fn run_nests_together(keys: [[u8]], start: Int, end: Int) {
  require 0 <= start < end <= keys.size, in_order(keys)
  require is_boundary(keys, start), is_boundary(keys, end)
  require every at in start..end { keys[start].is_prefix_of(keys[at]) }
  claim every at in start..end { nests(keys, at) == (keys[end - 1].size > keys[start].size) }

  prove keys[end - 1].size > keys[start].size or keys[end - 1] == keys[start]
}

spec fn key_of(steps: [Str]) -> [u8] {
  if steps.size == 0 { [] } else { steps[0].bytes + [end_of_step] + key_of(steps[1..]) }
}

proof fn text_has_no_end(text: [u8]) {
  require is_utf8(text)
  claim not text.has(end_of_step)

  prove every at in 0..text.size { text[at] != end_of_step }
}

proof fn first_steps_decide(a: [u8], a_rest: [u8], b: [u8], b_rest: [u8]) {
  require not a.has(end_of_step), not b.has(end_of_step)
  claim extends(a + [end_of_step] + a_rest, b + [end_of_step] + b_rest)
    == (a == b and extends(a_rest, b_rest))

  (long, short) = (a + [end_of_step] + a_rest, b + [end_of_step] + b_rest)
  prove long[a.size] == end_of_step and short[b.size] == end_of_step
  prove if extends(long, short) { a.size == b.size }
}

proof fn extending_is_being_inside(inner: [Str], outer: [Str]) {
  claim extends(key_of(inner), key_of(outer)) == is_inside(inner, outer)
  decreases inner.size

  if inner.size > 0 and outer.size > 0 {
    text_has_no_end(inner[0])
    text_has_no_end(outer[0])
    first_steps_decide(inner[0], key_of(inner[1..]), outer[0], key_of(outer[1..]))
    extending_is_being_inside(inner[1..], outer[1..])
  }
}

proof fn nesting_is_clashing(names: [List<Str>], order: [Int], keys: [[u8]], k: Int) {
  require 0 <= k < order.size, keys.size == order.size
  require every j in 0..order.size {
    0 <= order[j] < names.size and keys[j] == key_of(names[order[j]])
  }

  require every at in 0..names.size { order.has(at) }
  claim nests(keys, k) == clashes(names, order[k])

  prove every j in 0..order.size {
    extends(keys[j], keys[k]) == is_inside(names[order[j]], names[order[k]])
      and extends(keys[k], keys[j]) == is_inside(names[order[k]], names[order[j]])
  } by {
    extending_is_being_inside(names[order[j]], names[order[k]])
    extending_is_being_inside(names[order[k]], names[order[j]])
  }
}
