const fields = `[{"name": "age", "shape": {"single": ["integer", true, ""]}}]`
const url_encoded = "application/x-www-form-urlencoded"

test "both encodings give the same form" {
  parts = "--B\r\nContent-Disposition: form-data; name=\"age\"\r\n\r\n41\r\n--B--\r\n"
  decoded = decode(fields, url_encoded, "age=%341")
  expect decoded.record[0].value == :integer(41)
  expect decode(fields, "multipart/form-data; boundary=B", parts) == decoded
}

test "a bad description and a bad body are told apart" {
  expect check(fields) succeeds
  expect check("[1]") fails BadDescription { .. }
  expect decode("[1]", url_encoded, "") fails BadDescription { .. }
  expect decode(fields, "text/plain", "") fails BadBody.unsupported_type
}

test "a content type that isn't UTF-8 is refused" {
  expect decode(fields, [0xff], "") fails BadBody.unsupported_type
}

test "a problem has a code and a message" {
  expect problem_code(:not_whole) == "not_whole"
  expect problem_message(:not_whole) == "must be a whole number"
}
