// Says what a field's default is equal to, and whether it has a checkbox start checked.

import ./body { Content }
import ./description { DefaultText, Kind }
import ./values { meant_by_text, read_text }

// Whether a value is a checkbox, and its default checks it.
pub fn starts_checked(kind: Kind, default: Str) -> Bool {
  claim result == is_checked_by_default(kind, default)

  if kind is not :checkbox or default.is_empty() { return false }
  (read_text(kind, default) is :checkbox(true)) catch _ { false }
}

// Whether there's a default, and content reads as the same value, apart from how a text's line
// breaks are written.
pub fn is_default(kind: Kind, default: DefaultText, content: Content) -> Bool {
  claim result == means_default(kind, default, content)

  if default.is_empty() { return false }
  :text(bytes) = content else return false
  if bytes == default.bytes { return true }

  // A choice has only one spelling. Reading a choice or a text would search the options or copy the
  // default for each entry, even past a list's limit.
  if kind is :choice(_) { return false }
  if kind is :text {
    return has_same_lines(bytes, default) and bytes.utf8() is not none
  }

  text = bytes.utf8() else return false
  (read_text(kind, text) == read_text(kind, default)) catch _ { false }
}

// A browser sends each line break as CR LF, however the page wrote it. This stops at the first
// difference, so a long default costs a short entry nothing.
fn has_same_lines(a: [u8], b: [u8]) -> Bool {
  claim result == (with_line_feeds(a) == with_line_feeds(b))

  var rest_a = a, rest_b = b
  while not rest_a.is_empty() and not rest_b.is_empty() {
    invariant (with_line_feeds(a) == with_line_feeds(b))
      == (with_line_feeds(rest_a) == with_line_feeds(rest_b))

    (next_a, after_a) = split_first(rest_a)
    (next_b, after_b) = split_first(rest_b)
    if next_a != next_b { return false }
    (rest_a, rest_b) = (after_a, after_b)
  }

  rest_a.is_empty() and rest_b.is_empty()
}

// Returns a text's first byte and the rest. Any line break counts as one line feed.
fn split_first(text: [u8]) -> (u8, [u8]) {
  require not text.is_empty()

  if text[0] != '\r' { return (text[0], text[1..]) }
  ('\n', text.strip_prefix("\r\n") else text[1..])
}

// The rest says the same for the claims, and never runs.

pub spec fn is_checked_by_default(kind: Kind, default: Str) -> Bool {
  meant_by_text(kind, default) returns value and value is :checkbox(true)
}

pub spec fn means_default(kind: Kind, default: Str, content: Content) -> Bool {
  default.size > 0
    and content is :text(bytes)
    and bytes.utf8() is some(text)
    and (text == default
      or kind is :text and with_line_feeds(text) == with_line_feeds(default)
      or meant_by_text(kind, text) returns value
        and meant_by_text(kind, default) returns preset
        and value == preset)
}

// Returns a text with each CR LF, and each lone CR, as an LF.
pub spec fn with_line_feeds(text: [u8]) -> [u8] {
  decreases text.size

  first = text.first() else return []
  if first == '\r' and text.get(1) == '\n' { return with_line_feeds(text[1..]) }
  [if first == '\r' { '\n' } else { first }] + with_line_feeds(text[1..])
}
