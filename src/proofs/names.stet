// Shows that splitting a name undoes spelling it, and that one pass over the sorted keys finds
// every clash.

part of names

// Whether cutting `name` at each [ leaves the steps, each with its ] apart from the first.
spec fn is_cut_into(name: [u8], steps: [Str]) -> Bool {
  pieces = name.parts('[')
  pieces.size == steps.size
    and pieces[0] == steps[0].bytes
    and every i in 1..steps.size { pieces[i] == steps[i].bytes + [']'] }
}

proof fn splits_back(steps: [Str]) {
  require steps.size > 0, every step in steps { not step.has('[') }
  claim is_cut_into(spelled(steps), steps)
  decreases steps.size

  last = steps.size - 1
  if last > 0 {
    splits_back(steps[..last])
    parts_join(spelled(steps[..last]), '[', steps[last].bytes + [']'])
  }
}

proof fn joins_back(name: [u8], steps: [Str]) {
  require is_cut_into(name, steps)
  claim spelled(steps) == name and every step in steps { not step.has('[') }

  splits_back(steps)
  prove spelled(steps).parts('[') == name.parts('[')
  parts_rejoin(name, name.parts('['), ['['])
}

spec fn extends(longer: [u8], shorter: [u8]) -> Bool {
  shorter.is_prefix_of(longer) and shorter.size < longer.size
}

spec fn nests(keys: [[u8]], at: Int) -> Bool {
  any other in 0..keys.size {
    extends(keys[other], keys[at]) or extends(keys[at], keys[other])
  }
}

spec fn in_order(keys: [[u8]]) -> Bool {
  every a in 0..keys.size {
    every b in a..keys.size { not keys[b].less(keys[a]) }
  }
}

// Whether no key from `split` on starts with a key from before it.
spec fn is_boundary(keys: [[u8]], split: Int) -> Bool {
  every a in 0..min(split, keys.size) {
    every b in max(split, 0)..keys.size { not keys[a].is_prefix_of(keys[b]) }
  }
}

proof fn run_nests_together(keys: [[u8]], start: Int, end: Int) {
  require 0 <= start < end <= keys.size, in_order(keys)
  require is_boundary(keys, start), is_boundary(keys, end)
  require every at in start..end { keys[start].is_prefix_of(keys[at]) }
  claim every at in start..end { nests(keys, at) == (keys[end - 1].size > keys[start].size) }
}

pub spec fn key_of(shape: Shape?, steps: [Str]) -> [u8] {
  if steps.size == 0 { return [] }
  step_key(shape, steps[0]) + [end_of_step] + key_of(shape?.inside(steps[0]), steps[1..])
}

spec fn step_key(shape: Shape?, step: Str) -> [u8] {
  is_row = shape is some(:list(_, _)) and rows.is_row_number(step)
  if is_row { ['0'] + rows.without_zeros(step) } else { step.bytes }
}

proof fn step_keys_agree(shape: Shape?, a: Str, b: Str) {
  claim (step_key(shape, a) == step_key(shape, b))
    == (a == b or shape is some(:list(_, _)) and rows.is_same_row(a, b))
  claim not step_key(shape, a).has(end_of_step) and not step_key(shape, b).has(end_of_step)

  text_has_no_end(a)
  text_has_no_end(b)
  if rows.is_row_number(a) and rows.is_row_number(b) { rows.zeros_are_only_spelling(a, b) }
}

proof fn text_has_no_end(text: [u8]) {
  require is_utf8(text)
  claim not text.has(end_of_step)
}

proof fn first_steps_decide(a: [u8], a_rest: [u8], b: [u8], b_rest: [u8]) {
  require not a.has(end_of_step), not b.has(end_of_step)
  claim extends(a + [end_of_step] + a_rest, b + [end_of_step] + b_rest)
    == (a == b and extends(a_rest, b_rest))
  claim (a + [end_of_step] + a_rest == b + [end_of_step] + b_rest) == (a == b and a_rest == b_rest)
}

proof fn extending_is_being_inside(shape: Shape?, inner: [Str], outer: [Str]) {
  claim extends(key_of(shape, inner), key_of(shape, outer)) == is_inside(shape, inner, outer)
  decreases inner.size

  if inner.size > 0 and outer.size > 0 {
    step_keys_agree(shape, inner[0], outer[0])
    prove if step_key(shape, inner[0]) == step_key(shape, outer[0]) {
      identical(shape?.inside(inner[0]), shape?.inside(outer[0]))
    }

    first_steps_decide(
      step_key(shape, inner[0]),
      key_of(shape?.inside(inner[0]), inner[1..]),
      step_key(shape, outer[0]),
      key_of(shape?.inside(outer[0]), outer[1..]),
    )
    extending_is_being_inside(shape?.inside(outer[0]), inner[1..], outer[1..])
  }
}

pub proof fn copies_share_a_key(shape: Shape, a: [Str], b: [Str]) {
  claim are_copies(shape, a, b)
    == (are_copies(shape, b, b) and key_of(shape, a) == key_of(shape, b))
  decreases a.size

  if a.size > 0 and b.size > 0 {
    step_keys_agree(shape, a[0], b[0])

    first_steps_decide(
      step_key(shape, a[0]),
      key_of(shape.inside(a[0]), a[1..]),
      step_key(shape, b[0]),
      key_of(shape.inside(b[0]), b[1..]),
    )
    if shape.inside(b[0]) is some(inner) { copies_share_a_key(inner, a[1..], b[1..]) }
  }
}

proof fn nesting_is_clashing(form: Shape, names: [List<Str>], order: [Int], keys: [[u8]], k: Int) {
  require 0 <= k < order.size, keys.size == order.size
  require every j in 0..order.size {
    0 <= order[j] < names.size and keys[j] == key_of(form, names[order[j]])
  }

  require every at in 0..names.size { order.has(at) }
  claim nests(keys, k) == clashes(form, names, order[k])

  prove every j in 0..order.size {
    extends(keys[j], keys[k]) == is_inside(form, names[order[j]], names[order[k]])
      and extends(keys[k], keys[j]) == is_inside(form, names[order[k]], names[order[j]])
  } by {
    extending_is_being_inside(form, names[order[j]], names[order[k]])
  }
}
