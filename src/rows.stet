// Puts a list's inputs into rows by their row numbers.

part proofs/rows

// A number is never converted or used as an index, so it can have any number of digits.
pub fn is_row_number(step: Str) -> Bool {
  not step.is_empty() and step.bytes.all(b => b.is_digit())
}

// Returns a row for each different number, smallest first. A row lists the positions in `numbers`
// that have its number.
pub fn group(numbers: [Str]) -> List<List<Int>> {
  require numbers.all(number => is_row_number(number))

  // No row is empty, so there are never more rows than inputs, however large a number is.
  claim result.size <= numbers.size
  claim every row in result {
    row.size > 0 and every at in row { 0 <= at < numbers.size }
  }

  // No input is lost.
  claim every at in 0..numbers.size {
    any row in result { row.has(at) }
  }

  // A row has one number, and the next row has a larger one.
  claim every row in result {
    every at in row { value(numbers[at]) == value(numbers[row[0]]) }
  }

  claim every i in 1..result.size {
    value(numbers[result[i - 1][0]]) < value(numbers[result[i][0]])
  }

  keys = numbers.map(number => sort_key(number))
  order = List.filled_by(keys.size, i => i).sorted_by(i => keys[i])
  rows = order.chunks_by(i => keys[i]).map(row => copy row)

  proof keys_stand_for_numbers(numbers, keys)
  proof runs_ascend(order, keys)
  prove rows == order.chunks_by(i => keys[i])
  prove every at in 0..keys.size { order.has(at) }
  rows
}

// Without leading zeros, a longer number is larger, and those of one length compare as text.
fn sort_key(number: [u8]) -> (Int, [u8]) {
  digits = without_zeros(number)
  (digits.size, digits)
}

// Drops a number's leading zeros, which leaves nothing of 0 itself.
pub fn without_zeros(number: [u8]) -> [u8] { number[number.skip(0, "0")..] }

// Whether two steps are spellings of one row number, as 7 and 007 are.
pub spec fn is_same_row(a: Str, b: Str) -> Bool {
  is_row_number(a) and is_row_number(b) and value(a) == value(b)
}

pub spec fn value(number: [u8]) -> Int { value_of_digits(number, 10) }
