import ./body { File }
import ./options { Options }

fn typed(kind: Kind, text: [u8]) -> Value { read_value(kind, :text(text), 0) }

fn cents(units: Int) -> Value { :decimal(Amount { units, places: 2 }) }

test "text is kept exactly as it was typed" {
  expect typed(:text, " café\r\n") == :text(" café\r\n")
  expect typed(:text, [0xe9]) fails :not_utf8
}

test "an input with only spaces is unfilled" {
  spaces = each("", " ", "\r\n\u{a0}")
  kind = each(Kind.text, :integer, :decimal(2), :date, :choice(Options(["a"])), :file)
  expect typed(kind, spaces) == :empty
  expect typed(:checkbox, spaces) == :checkbox(false)
}

test "an integer is whole and fits in 64 bits" {
  expect typed(:integer, each("7", " +7 ", "007", "7.", "7.00")) == :integer(7)
  expect typed(:integer, "-9223372036854775808") == :integer(Int.min_value())
  expect typed(:integer, "9223372036854775808") fails :out_of_range
  expect typed(:integer, "7.5") fails :not_whole
}

test "a decimal is exact" {
  expect typed(:decimal(2), each("12.5", "12.50", "12.5000")) == cents(1250)
  expect typed(:decimal(2), "-.05") == cents(-5)
  expect typed(:decimal(2), "92233720368547758.07") == cents(Int.max_value())
  expect typed(:decimal(2), "92233720368547758.08") fails :out_of_range
  expect typed(:decimal(2), "12.505") fails :too_many_places
}

test "any number of cents reads back" (units: Int) {
  size = i128(units).abs()
  text = "{if units < 0 { "-" } else { "" }}{size / 100}.{Int(size % 100).zero_pad(2)}"
  expect typed(:decimal(2), text) == cents(units)
}

test "what isn't a plain number is refused" {
  text = each("-", ".", "+.", "--1", "1.2.3", "1,5", "1 000", "1e3", "0x10", "NaN", "1.-5", "٣")
  expect typed(each(Kind.integer, :decimal(2)), text) fails :not_a_number
}

test "a date has to exist" {
  expect typed(:date, "2028-02-29") == :date(time.Date { year: 2028, month: 2, day: 29 })
  expect typed(:date, each("2027-02-29", "2027-1-5", "01/05/2027")) fails :not_a_date
}

test "a choice has to match exactly" {
  sizes = Kind.choice(Options(["small", "large"]))
  expect typed(sizes, "large") == :text("large")
  expect typed(sizes, each("Large", "large ", "huge")) fails :not_a_choice
}

test "a checkbox takes the usual words" {
  expect typed(:checkbox, each("on", "1", "True", "yes")) == :checkbox(true)
  expect typed(:checkbox, each("off", "0", "FALSE", "no")) == :checkbox(false)
  expect typed(:checkbox, "maybe") fails :not_a_checkbox
}

test "files and text can't stand in for each other" {
  upload = Content.file(File { name: "a.txt", content_type: "text/plain", bytes: "1" })
  expect read_value(:file, upload, 3) == :file(3)
  expect read_value(each(Kind.text, :integer, :checkbox), upload, 3) fails :unexpected_file
  expect typed(:file, "a.txt") fails :not_a_file
}
