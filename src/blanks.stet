// Decides which entries are blank. A row or a group is blank if all of its described entries are,
// and then a list may skip it, or an optional record is left out.

part proofs/blanks

import ./body { Entry }
import ./defaults
import ./description { Shape }
import ./names
import ./values

// It's `not_asked` for every entry if the description leaves nothing out for being blank. Most
// don't, and they shouldn't pay to find out.
pub type Blankness = blank | not_blank | not_asked

// Finds the blank entries of one submission. `steps` has each entry's name, and `checked_keys` has
// the keys of the boxes that any entry checks. Only a box that starts checked needs those.
pub type BlankFinder {
  pub readonly form: read Shape,
  pub readonly entries: [Entry],
  pub readonly steps: [List<Str>],
  is_asked: Bool,
  checked_keys: Set<List<u8>>,
}
  claim @steps.size == @entries.size
  claim @is_asked == has_blank_option(@form)
  claim if @is_asked and has_box_that_starts_checked(@form) {
    every key: List<u8> {
      @checked_keys.has(key) == is_checked_key(@form, @entries, @steps, @entries.size, key)
    }
  }

pub fn BlankFinder.new(form: Shape, entries: [Entry], steps: [List<Str>]) -> BlankFinder {
  require steps.size == entries.size
  claim result.form == form and result.entries == entries and result.steps == steps

  is_asked = omits_blanks(form)
  checked_keys = if is_asked and any_box_starts_checked(form) {
    find_checked_keys(form, entries, steps)
  } else {
    Set<List<u8>>()
  }

  BlankFinder { form, entries, steps, is_asked, checked_keys }
}

// Says whether the entry at `at` is blank.
pub fn BlankFinder.blankness(self, at: Size, is_clashing: Bool) -> Blankness {
  require at < @entries.size
  claim result == meant_blankness(@form, @entries, @steps, at, is_clashing)

  if not @is_asked { return :not_asked }
  if not is_clashing and @is_as_it_started(at) { :blank } else { :not_blank }
}

// Whether an entry is for a single value, and shows no sign that a person has changed it.
fn BlankFinder.is_as_it_started(self, at: Size) -> Bool {
  (name, content) = (@steps[at], @entries[at].content)
  some(:single(kind, _, default)) = names.single_at(@form, name)?.shape else return false
  if not values.is_unfilled(kind, content) { return defaults.is_default(kind, default, content) }

  proof named_boxes_are_found(@form, name)
  proof checked_keys_are_copies(@form, @entries, @steps, name)

  // If a box starts checked, a person has unchecked it, unless another copy says otherwise.
  not defaults.starts_checked(kind, default) or @checked_keys.has(names.name_key(@form, name))
}

// Returns the key of each single value that was sent a word that checks a checkbox, apart from
// those that can't have copies.
fn find_checked_keys(form: Shape, entries: [Entry], steps: [List<Str>]) -> Set<List<u8>> {
  require steps.size == entries.size
  claim every key: List<u8> {
    result.has(key) == is_checked_key(form, entries, steps, entries.size, key)
  }

  var keys = Set<List<u8>>()
  for at, entry in entries {
    invariant every key: List<u8> {
      keys.has(key) == is_checked_key(form, entries, steps, at, key)
    }

    is_tick = values.checkbox_state(entry.content) == true
    if is_tick and names.single_at(form, steps[at])?.is_unnumbered == false {
      keys.put(names.name_key(form, steps[at]))
    }
  }

  keys
}

// Whether anything in a shape is left out if it's blank.
fn omits_blanks(shape: Shape) -> Bool {
  claim result == has_blank_option(shape)

  match shape {
    :single(_, _, _) => false
    :record(fields) => fields.any(field => omits_blanks(field.shape))
    :optional_record(_) => true
    :list(row, rules) => rules.skips_blank or omits_blanks(row)
  }
}

fn any_box_starts_checked(shape: Shape) -> Bool {
  claim result == has_box_that_starts_checked(shape)

  match shape {
    :single(kind, _, default) => defaults.starts_checked(kind, default)
    :record(fields) | :optional_record(fields) =>
      fields.any(field => any_box_starts_checked(field.shape))
    :list(row, _) => any_box_starts_checked(row)
  }
}

// The rest says the same for the claims, and never runs.

pub spec fn meant_blankness(
  form: Shape,
  entries: [Entry],
  steps: [List<Str>],
  at: Int,
  is_clashing: Bool,
) -> Blankness {
  require 0 <= at < entries.size == steps.size

  if not has_blank_option(form) { return :not_asked }
  is_blank = not is_clashing
    and names.named_single(form, steps[at]) is some(:single(kind, _, default))
    and (defaults.means_default(kind, default, entries[at].content)
      or values.means_nothing(kind, entries[at].content)
        and (not defaults.is_checked_by_default(kind, default)
          or has_checked_copy(form, entries, steps, steps[at])))
  if is_blank { :blank } else { :not_blank }
}

// Whether any of the entries checks the box that `name` is for.
pub spec fn has_checked_copy(
  form: Shape,
  entries: [Entry],
  steps: [List<Str>],
  name: [Str],
) -> Bool {
  any at in 0..min(entries.size, steps.size) {
    values.means_checked(entries[at].content) and names.are_copies(form, name, steps[at])
  }
}

spec fn has_blank_option(shape: Shape) -> Bool {
  match shape {
    :single(_, _, _) => false
    :record(fields) => any field in fields { has_blank_option(field.shape) }
    :optional_record(_) => true
    :list(row, rules) => rules.skips_blank or has_blank_option(row)
  }
}

spec fn has_box_that_starts_checked(shape: Shape) -> Bool {
  match shape {
    :single(kind, _, default) => defaults.is_checked_by_default(kind, default)
    :record(fields) | :optional_record(fields) => any field in fields {
      has_box_that_starts_checked(field.shape)
    }
    :list(row, _) => has_box_that_starts_checked(row)
  }
}
