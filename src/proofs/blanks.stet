// Shows that looking up a box's key finds just its checked copies, and that no box is overlooked.

part of blanks

// Whether one of the first `count` entries checks the single value that has this key.
spec fn is_checked_key(
  form: Shape,
  entries: [Entry],
  steps: [List<Str>],
  count: Int,
  key: [u8],
) -> Bool {
  any at in 0..min(count, min(entries.size, steps.size)) {
    values.means_checked(entries[at].content)
      and names.are_copies(form, steps[at], steps[at])
      and names.key_of(form, steps[at]) == key
  }
}

proof fn checked_keys_are_copies(form: Shape, entries: [Entry], steps: [List<Str>], name: [Str]) {
  claim is_checked_key(form, entries, steps, entries.size, names.key_of(form, name))
    == has_checked_copy(form, entries, steps, name)

  prove every other in steps {
    names.are_copies(form, name, other)
      == (names.are_copies(form, other, other)
        and names.key_of(form, name) == names.key_of(form, other))
  } by {
    names.copies_share_a_key(form, name, other)
  }
}

proof fn named_boxes_are_found(shape: Shape, steps: [Str]) {
  claim if names.named_single(shape, steps) is some(:single(kind, _, default))
      and defaults.is_checked_by_default(kind, default) {
    has_box_that_starts_checked(shape)
  }

  decreases steps.size

  if steps.size > 0 and shape.inside(steps[0]) is some(inner) {
    named_boxes_are_found(inner, steps[1..])
  }
}
