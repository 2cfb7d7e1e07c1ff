const order = """
  [
    \{"name": "customer", "shape": \{"single": ["text", true, ""]}},
    \{"name": "lines", "shape": \{"list": [\{"record": [
      \{"name": "price", "shape": \{"single": [\{"decimal": 2}, false, ""]}}
    ]}, \{"is_required": true, "max_rows": 50}]}}
  ]
  """

test "a description is read from JSON" {
  line = Shape.record([Field { name: "price", shape: :single(:decimal(2), false, "") }])
  expect parse(order) == [
    Field { name: "customer", shape: :single(:text, true, "") },
    Field { name: "lines", shape: :list(line, ListRules { is_required: true, max_rows: 50 }) },
  ]
}

test "a field that no input could be named for is refused" {
  expect parse(order.replace("price", each("", "a[", "a]", "a[b]"))) fails BadDescription { .. }
}

test "two fields of one record can't share a name" {
  expect parse(order.replace("customer", "lines")) fails BadDescription { .. }
  expect parse(order.replace("customer", "price")) succeeds

  twice = `{"name": "price", "shape": {"record": []}}, {"name": "price"`
  expect parse(order.replace(`{"name": "price"`, twice)) fails BadDescription { .. }
}

test "a decimal's places have to fit in an Int" {
  expect parse(order.replace("2", each("-1", "19"))) fails BadDescription { .. }
}

test "a list's limit can be any positive Int" {
  expect parse(order.replace("50", each("1", "{Int.max_value()}"))) succeeds
  expect parse(order.replace("50", each("0", "-1"))) fails BadDescription { .. }
}

test "a description that's too deep is refused" {
  ending = `, {"is_required": true, "max_rows": 1}]}`
  shape = `{"list": [`.repeat(100_000) + `{"record": []}` + ending.repeat(100_000)
  expect parse(`[{"name": "a", "shape": ` + shape + "}]") fails BadDescription { .. }
}

test "a name is described if every record on its way has the field" {
  form = Shape.record(parse(order))
  expect form.describes(["customer"]) and form.describes(["lines", "7", "price"])
  expect form.describes(["customer", "first"]) and form.describes(["lines"])
  expect not form.describes(["price"]) and not form.describes(["lines", "7", "customer"])
}

test "a default has to be readable, so a file can't have one" {
  priced = order.replace(`false, ""`, `false, " 9.5"`)
  expect parse(priced) succeeds
  expect parse(priced.replace(`{"decimal": 2}`, `"file"`)) fails BadDescription { .. }
  expect parse(priced.replace("9.5", "")) fails BadDescription { .. }
  expect parse(priced.replace(" 9.5", "0.001")) fails BadDescription {
    why: `the default "0.001" has too many decimal places`,
  }
}
