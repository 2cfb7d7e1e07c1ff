// Puts a list's inputs into rows by their row numbers.

// A number is never converted or used as an index, so it can have any number of digits.
pub fn is_row_number(step: Str) -> Bool {
  not step.is_empty() and step.bytes.all(b => b.is_digit())
}

// Returns a row for each different number, smallest first. A row lists the positions in `numbers`
// that have its number.
pub fn group(numbers: [Str]) -> List<List<Int>> {
  require numbers.all(number => is_row_number(number))

  keys = numbers.map(number => sort_key(number))
  order = List.filled_by(keys.size, i => i).sorted_by(i => keys[i])
  order.chunks_by(i => keys[i]).map(row => copy row)
}

// Without leading zeros, a longer number is larger, and those of one length compare as text.
fn sort_key(number: [u8]) -> (Int, [u8]) {
  digits = number[number.skip(0, "0")..]
  (digits.size, digits)
}
