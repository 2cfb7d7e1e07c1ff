test split_steps {
  "name"               => ["name"]
  "lines[2][quantity]" => ["lines", "2", "quantity"]
  "tags[]"             => ["tags", ""]
  "é[ü]"               => ["é", "ü"]
  ""                   => [""]
}

test "a name with a stray bracket is left whole" {
  name = each("a[", "a]", "a[b", "a[b]c", "a[b]c[d]", "a[b[c]]", "a[b]]", "a]b[c]", "a[b][")
  expect split_steps(name) == [name]
}

fn clashing(names: [Str]) -> List<Bool> { find_clashes(names.map(name => split_steps(name))) }

test clashing {
  ["a", "a[b]"]               => [true, true]
  ["a[b]", "a"]               => [true, true]
  ["a", "a[]"]                => [true, true]
  ["a", "a"]                  => [false, false]
  ["a", "ab", "aB[c]"]        => [false, false, false]
  ["a", "aB", "a[c]"]         => [true, false, true]
  ["a[1]", "a[10][b]"]        => [false, false]
  ["a[b][c]", "a[d]", "a[b]"] => [true, false, true]
}

test "a name with a stray bracket clashes with nothing" {
  stray = each("a[", "a[b", "a[b]c", "a[b][", "a[b][c", "a[b[c]]", "a[b]]")
  expect clashing([stray, each("a", "a[b]", "{stray}[c]")]) == [false, false]
}
