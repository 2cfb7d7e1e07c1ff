// Turns the content of one input into a typed value.

part proofs/values

import time
import unicode
import ./body { Content }
import ./description { Kind, Places }
import ./problems { Problem }
import ./records { Amount, Value, has_kind }

// Returns the value of an input that has only white space or wasn't sent. A browser sends nothing
// for a checkbox that's unchecked.
pub fn unfilled(kind: Kind) -> Value {
  if kind is :checkbox { :checkbox(false) } else { :empty }
}

pub fn is_white_space(content: Content) -> Bool {
  claim result == has_only_white_space(content)

  :text(bytes) = content else return false
  unicode.trim(bytes.utf8() else return false).is_empty()
}

// Whether content has only white space, or a word that unchecks its checkbox.
pub fn is_unfilled(kind: Kind, content: Content) -> Bool {
  claim result == means_nothing(kind, content)

  if kind is :checkbox { checkbox_state(content) == false } else { is_white_space(content) }
}

// Returns whether content checks a checkbox or leaves it unchecked, or none if a box would refuse
// it.
pub fn checkbox_state(content: Content) -> Bool? {
  claim (result == true) == means_checked(content)
  claim (result == false) == means_nothing(:checkbox, content)

  :text(bytes) = content else return none
  value = read_text(:checkbox, try bytes.utf8()) catch _ { return none }
  value is :checkbox(true)
}

// Reads the content of the entry at position `at`.
pub fn read_value(kind: Kind, content: Content, at: Size) -> Value fails Problem {
  claim if succeeds { result is :empty or has_kind(result, kind) }
  claim if succeeds { result == meant_value(kind, content, at) }
  claim if fails problem { meant_value(kind, content, at) fails problem }

  :text(bytes) = content else {
    if kind is not :file { fail :unexpected_file }
    return :file(at)
  }

  read_text(kind, bytes.utf8() else fail :not_utf8)
}

// Reads what was typed, or a default. It's inline so that `checkbox_state` only pays for one kind.
pub inline fn read_text(kind: Kind, text: Str) -> Value fails Problem {
  claim if succeeds { result is :empty or has_kind(result, kind) }
  claim if succeeds { result == meant_by_text(kind, text) }
  claim if fails problem { meant_by_text(kind, text) fails problem }

  trimmed = unicode.trim(text)
  if trimmed.is_empty() { return unfilled(kind) }

  match kind {
    :text => :text(text)
    :integer => :integer(read_units(trimmed, 0))
    :decimal(places) => :decimal(Amount { units: read_units(trimmed, places), places })
    :date => :date(time.Date.parse(trimmed) else fail :not_a_date)
    :choice(options) => if options.has(text) { :text(text) } else { fail :not_a_choice }
    :checkbox => :checkbox(checkbox_word(trimmed.lower_ascii()) else fail :not_a_checkbox)
    :file => fail :not_a_file  // A form that isn't multipart sends only the file's name.
  }
}

table checkbox_word(word: Str) -> Bool? {
  "on" or "1" or "true" or "yes"  => true
  "off" or "0" or "false" or "no" => false
  else                            => none
}

// Reads a number such as -12.5 as a count of its smallest units. It's never rounded.
fn read_units(text: Str, places: Places) -> Int fails Problem {
  claim if succeeds { result == meant_units(text, places) }
  claim if fails problem { meant_units(text, places) fails problem }

  sign_size = if text.starts_with("-") or text.starts_with("+") { 1 } else { 0 }
  (whole, after_point) = text.bytes[sign_size..].cut('.')
  fraction = after_point else []
  if not is_digits(concat([whole, fraction])) { fail :not_a_number }

  kept = fraction.first_items(places)
  if fraction[kept.size..].any(digit => digit != '0') {
    fail if places == 0 { :not_whole } else { :too_many_places }
  }

  padding = "0".repeat(places - kept.size)
  proof padded_digits_parse(text.bytes[..sign_size], whole + kept, padding)
  concat([text.bytes[..sign_size], "0", whole, kept, padding]).to_int() else fail :out_of_range
}

pub fn is_digits(bytes: [u8]) -> Bool {
  not bytes.is_empty() and bytes.all(byte => byte.is_digit())
}

// Says what an input's content means, for the claims here and on `decode`.
pub spec fn meant_value(kind: Kind, content: Content, at: Size) -> Value fails Problem {
  claim if succeeds {
    result is :empty and kind is not :checkbox or has_kind(result, kind)
  }

  match content {
    :file(_) => if kind is :file { :file(at) } else { fail :unexpected_file }
    :text(bytes) => meant_by_text(kind, bytes.utf8() else fail :not_utf8)
  }
}

pub spec fn has_only_white_space(content: Content) -> Bool {
  content is :text(bytes) and bytes.utf8() is some(text) and unicode.trim(text).size == 0
}

pub spec fn means_nothing(kind: Kind, content: Content) -> Bool {
  content is :text(bytes) and bytes.utf8() is some(text) and {
    word = unicode.trim(text).lower_ascii()
    word == "" or kind is :checkbox and word is "off" | "0" | "false" | "no"
  }
}

pub spec fn means_checked(content: Content) -> Bool {
  content is :text(bytes)
    and bytes.utf8() is some(text)
    and unicode.trim(text).lower_ascii() is "on" | "1" | "true" | "yes"
}

pub spec fn meant_by_text(kind: Kind, text: Str) -> Value fails Problem {
  trimmed = unicode.trim(text)
  word = trimmed.lower_ascii()
  match kind {
    :checkbox if word is "on" | "1" | "true" | "yes" => :checkbox(true)
    :checkbox if word is "" | "off" | "0" | "false" | "no" => :checkbox(false)
    :checkbox => fail :not_a_checkbox
    _ if trimmed.size == 0 => :empty
    :text => :text(text)
    :integer => :integer(meant_units(trimmed, 0))
    :decimal(places) => :decimal(Amount { units: meant_units(trimmed, places), places })
    :date => :date(time.parsed_date(trimmed) else fail :not_a_date)
    :choice(options) => if options.offers(text) { :text(text) } else { fail :not_a_choice }
    :file => fail :not_a_file
  }
}

spec fn meant_units(text: [u8], places: Int) -> Int fails Problem {
  require places >= 0
  claim if succeeds { Int.min_value() <= result <= Int.max_value() }

  (whole, after_point) = (if text.first() is some('-' | '+') { text[1..] } else { text }).cut('.')
  fraction = after_point else []
  if (whole + fraction).size == 0 or any byte in whole + fraction { not '0' <= byte <= '9' } {
    fail :not_a_number
  }

  kept = min(places, fraction.size)
  if any digit in fraction[kept..] { digit != '0' } {
    fail if places == 0 { :not_whole } else { :too_many_places }
  }

  size = value_of_digits(whole + fraction[..kept], 10) * 10.power(places - kept)
  units = if text.first() == '-' { -size } else { size }
  if Int.min_value() <= units <= Int.max_value() { units } else { fail :out_of_range }
}
