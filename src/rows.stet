// Puts a list's inputs into rows by their row numbers.

part proofs/rows

import ./values

// A number is never converted or used as an index, so it can have any number of digits.
pub fn is_row_number(step: Str) -> Bool {
  claim result == (number_in(step) is not none)

  values.is_digits(step)
}

// Returns a row for each different number, smallest first. A row lists the positions in `numbers`
// that have its number.
pub fn group(numbers: [Str]) -> List<List<Int>> {
  require numbers.all(number => is_row_number(number))

  // No row is empty, so there are never more rows than inputs, however large a number is.
  claim result.size <= numbers.size
  claim is_grouped(numbers, result)

  keys = numbers.map(number => sort_key(number))
  order = List.filled_by(keys.size, i => i).sorted_by(i => keys[i])
  rows = order.chunks_by(i => keys[i]).map(row => copy row)

  prove every j in 0..order.size {
    every i in 0..j { keys[order[i]] != keys[order[j]] or order[i] < order[j] }
  }

  proof keys_stand_for_numbers(numbers, keys)
  proof runs_ascend(order, keys)
  prove rows == order.chunks_by(i => keys[i])
  prove every at in 0..keys.size { order.has(at) }
  prove every row in rows { row.strictly_sorted((a, b) => a < b) }
  prove every row in rows {
    row.size > 0 and every at in row { 0 <= at < numbers.size and keys[at] == keys[row[0]] }
  }

  prove every later in 0..rows.size {
    every earlier in 0..later { keys[rows[earlier][0]] < keys[rows[later][0]] }
  }

  rows
}

pub spec fn is_grouped(numbers: [Str], rows: [List<Int>]) -> Bool {
  // A row has one number, and its inputs are in the order that they were sent.
  has_one_number = every row in rows {
    row.size > 0 and row.strictly_sorted((a, b) => a < b) and every at in row {
      0 <= at < numbers.size and value(numbers[at]) == value(numbers[row[0]])
    }
  }

  is_none_lost = every at in 0..numbers.size {
    any row in rows { row.has(at) }
  }

  has_one_number and is_none_lost and every later in 0..rows.size {
    every earlier in 0..later {
      value(numbers[rows[earlier][0]]) < value(numbers[rows[later][0]])
    }
  }
}

// Without leading zeros, a longer number is larger, and those of one length compare as text.
fn sort_key(number: [u8]) -> (Int, [u8]) {
  digits = without_zeros(number)
  (digits.size, digits)
}

// Drops a number's leading zeros, which leaves nothing of 0 itself.
pub fn without_zeros(number: [u8]) -> [u8] { number[number.skip(0, "0")..] }

// Whether two steps are spellings of one row number, as 7 and 007 are.
pub spec fn is_same_row(a: Str, b: Str) -> Bool {
  number_in(a) is not none and number_in(a) == number_in(b)
}

pub spec fn value(number: [u8]) -> Int { value_of_digits(number, 10) }

// Returns the row number that a step spells, if it's only digits.
pub spec fn number_in(step: [u8]) -> Int? {
  if step.size > 0 and all_digits(step) { value(step) } else { none }
}

// Returns each different number once, smallest first.
pub spec fn ascending(numbers: [Int]) -> [Int] {
  claim result.strictly_sorted((a, b) => a < b) and result.size <= numbers.size
  claim every number in numbers { result.has(number) }
  claim every number in result { numbers.has(number) }

  last = numbers.last() else return []
  others = ascending(numbers[..numbers.size - 1])
  others.filter(number => number < last) + [last] + others.filter(number => number > last)
}
