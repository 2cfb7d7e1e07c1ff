test "rows are in numeric order, with no gaps" {
  expect group(["10", "9", "2", "10"]) == [[2], [1], [0, 3]]
  expect group([]).is_empty()
}

test "leading zeros don't make another row" {
  expect group(["007", "10", "7", "00", "0"]) == [[3, 4], [0, 2], [1]]
}

test "a huge number makes one row, and isn't confused with its neighbor" {
  expect group(["18446744073709551617", "1", "18446744073709551616"]) == [[1], [2], [0]]
}

test "a row number has only digits" {
  expect is_row_number("0") and not is_row_number(each("", "-1", "+1", "1.0", " 1", "new", "٣"))
}
