import ./description { Field }

test split_steps {
  "name"               => ["name"]
  "lines[2][quantity]" => ["lines", "2", "quantity"]
  "tags[]"             => ["tags", ""]
  "é[ü]"               => ["é", "ü"]
  ""                   => [""]
}

test "a name with a stray bracket is left whole" {
  name = each("a[", "a]", "a[b", "a[b]c", "a[b]c[d]", "a[b[c]]", "a[b]]", "a]b[c]", "a[b][")
  expect split_steps(name) == [name]
}

// Only `grid` and its rows are lists.
fn clashing(names: [Str]) -> List<Bool> {
  rules = description.ListRules { is_required: false, max_rows: 9 }
  grid = Field { name: "grid", shape: :list(:list(:record([]), rules), rules) }
  find_clashes(:record([grid]), names.map(name => split_steps(name)))
}

test clashing {
  ["a", "a[b]"]               => [true, true]
  ["a[b]", "a"]               => [true, true]
  ["a", "a[]"]                => [true, true]
  ["a", "a"]                  => [false, false]
  ["a", "ab", "aB[c]"]        => [false, false, false]
  ["a", "aB", "a[c]"]         => [true, false, true]
  ["a[1]", "a[10][b]"]        => [false, false]
  ["a[b][c]", "a[d]", "a[b]"] => [true, false, true]
}

test "a name with a stray bracket clashes with nothing" {
  stray = each("a[", "a[b", "a[b]c", "a[b][", "a[b][c", "a[b[c]]", "a[b]]")
  expect clashing([stray, each("a", "a[b]", "{stray}[c]")]) == [false, false]
}

test "a row clashes under any spelling of its number" {
  (value, group) = each(
    ("grid[7]", "grid[007][1]"),
    ("grid[00]", "grid[0][]"),
    ("grid[07][1][x]", "grid[7][01][x][y]"),
  )

  expect clashing(each([value, group], [group, value])) == [true, true]
}

test "zeros count in a step that isn't a row's number" {
  (value, group) = each(
    ("7", "007[a]"),
    ("x[7]", "x[007][a]"),
    ("grid[1][1][7]", "grid[1][1][007][a]"),
    ("grid[]", "grid[0][1]"),
    ("grid[x]", "grid[0x][1]"),
    ("grid[7]", "grid[70][1]"),
  )

  expect clashing([value, group]) == [false, false]
}

fn order() -> Shape {
  rules = description.ListRules { is_required: true, max_rows: 50 }
  line = Shape.record([Field { name: "price", shape: :single(:decimal(2), false, "") }])
  :record([
    Field { name: "customer", shape: :single(:text, true, "") },
    Field { name: "lines", shape: :list(line, rules) },
    Field { name: "tags", shape: :list(:single(:text, false, ""), rules) },
  ])
}

test "a name has a kind if it leads just to a single value" {
  form = order()
  expect single_at(form, ["customer"])?.shape == :single(:text, true, "")
  expect single_at(form, ["lines", "7", "price"])?.shape == :single(:decimal(2), false, "")
  expect single_at(form, ["customer", "first"]) is none and single_at(form, ["lines", "7"]) is none
  expect single_at(form, ["lines", each("", "new"), "price"]) is none
}

test "only a list's value can be unnumbered" {
  form = order()
  expect single_at(form, split_steps(each("tags", "tags[]")))?.is_unnumbered == true
  expect single_at(form, split_steps(each("tags[7]", "customer")))?.is_unnumbered == false
}
