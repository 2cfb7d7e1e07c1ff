// Shows that padding a number's digits with zeros scales its value.

part of values

proof fn padding_scales(digits: [u8], padding: [u8]) {
  require every byte in padding { byte == '0' }
  claim value_of_digits(digits + padding, 10)
    == value_of_digits(digits, 10) * 10.power(padding.size)
  decreases padding.size

  if padding.size > 0 {
    shorter = padding[..padding.size - 1]
    padding_scales(digits, shorter)
  }
}

proof fn leading_zero_adds_nothing(digits: [u8]) {
  claim value_of_digits(['0'] + digits, 10) == value_of_digits(digits, 10)
  decreases digits.size

  if digits.size > 0 { leading_zero_adds_nothing(digits[..digits.size - 1]) }
}

proof fn padded_digits_parse(sign: [u8], digits: [u8], padding: [u8]) {
  require sign == [] or sign == ['-'] or sign == ['+']
  require every byte in digits { '0' <= byte <= '9' }
  require every byte in padding { byte == '0' }

  spec size = value_of_digits(digits, 10) * 10.power(padding.size)
  claim parsed_int(sign + ['0'] + digits + padding) == if sign == ['-'] { -size } else { size }

  padding_scales(digits, padding)
  leading_zero_adds_nothing(digits + padding)
}
