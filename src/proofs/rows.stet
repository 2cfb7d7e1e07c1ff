// Shows that sort keys are in the same order as the numbers that they stand for.

part of rows

spec fn all_digits(number: [u8]) -> Bool {
  every byte in number { '0' <= byte <= '9' }
}

proof fn keys_stand_for_numbers(numbers: [Str], keys: [(Int, [u8])]) {
  require keys.size == numbers.size
  require every at in 0..keys.size {
    all_digits(numbers[at]) and keys[at] == sort_key(numbers[at])
  }

  claim every a in 0..keys.size {
    every b in 0..keys.size {
      (keys[a] != keys[b] or value(numbers[a]) == value(numbers[b]))
        and (not keys[a] < keys[b] or value(numbers[a]) < value(numbers[b]))
    }
  } by {
    keys_order(numbers[a], numbers[b])
  }
}

proof fn keys_order(a: Str, b: Str) {
  require all_digits(a), all_digits(b)
  claim if sort_key(a) == sort_key(b) { value(a) == value(b) }
  claim if sort_key(a) < sort_key(b) { value(a) < value(b) }

  (short_a, short_b) = (a.bytes[a.bytes.skip(0, "0")..], b.bytes[b.bytes.skip(0, "0")..])
  zeros_add_nothing(a, a.bytes.skip(0, "0"))
  zeros_add_nothing(b, b.bytes.skip(0, "0"))
  if short_a.size < short_b.size { longer_is_larger(short_a, short_b) }
  if short_a.size == short_b.size { text_order_is_numeric(short_a, short_b) }
}

pub proof fn zeros_are_only_spelling(a: Str, b: Str) {
  require is_row_number(a), is_row_number(b)
  claim (without_zeros(a) == without_zeros(b)) == is_same_row(a, b)

  keys_order(a, b)
  keys_order(b, a)
}

proof fn zeros_add_nothing(number: [u8], zeros: Int) {
  require 0 <= zeros <= number.size, every at in 0..zeros { number[at] == '0' }
  claim value(number[zeros..]) == value(number)
  decreases number.size

  last = number.size - 1
  if last >= 0 { zeros_add_nothing(number[..last], min(zeros, last)) }
}

proof fn longer_is_larger(a: [u8], b: [u8]) {
  require all_digits(a), all_digits(b), a.size < b.size, b[0] != '0'
  claim value(a) < value(b)
  decreases a.size

  if a.size == 0 { valued_on(b, 10, 1) } else { longer_is_larger(a[..a.size - 1], b[..b.size - 1]) }
}

proof fn text_order_is_numeric(a: [u8], b: [u8]) {
  require all_digits(a), all_digits(b), a.size == b.size
  claim if a.less(b) { value(a) < value(b) }
  decreases a.size

  last = a.size - 1
  if last >= 0 {
    text_order_is_numeric(a[..last], b[..last])
    if a[..last] == b[..last] { less_past(a, b, last) } else { less_before(a, b, last) }
  }
}

proof fn runs_ascend(order: [Int], keys: [(Int, [u8])]) {
  require every at in order { 0 <= at < keys.size }
  require every i in 1..order.size { not keys[order[i]] < keys[order[i - 1]] }
  require every j in 0..order.size {
    every i in 0..j { keys[order[i]] != keys[order[j]] or order[i] < order[j] }
  }

  spec runs = order.chunks_by(at => keys[at])
  claim every i in 0..runs.size { 0 <= runs[i][0] < keys.size }
  claim every at in order {
    any run in runs { run.has(at) }
  }

  claim every run in runs {
    every at in run { 0 <= at < keys.size and keys[at] == keys[run[0]] }
  }

  claim every run in runs { run.strictly_sorted((a, b) => a < b) }
  claim order.size == 0 or runs[0][0] == order[0]
  claim every i in 1..runs.size { keys[runs[i - 1][0]] < keys[runs[i][0]] }

  decreases order.size

  if order.size > 0 {
    end = runs[0].size
    prove runs[1..] == order[end..].chunks_by(at => keys[at])
    prove keys[order[end - 1]] == keys[order[0]]
    prove end == order.size or keys[order[0]] < keys[order[end]]
    runs_ascend(order[end..], keys)
  }
}
