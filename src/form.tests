fn field(name: Str, shape: Shape) -> Field { Field { name, shape } }
fn optional(kind: Kind) -> Shape { :single(kind, false) }
fn required(kind: Kind) -> Shape { :single(kind, true) }

fn submit(fields: [Field], text: Str) -> Form {
  decode(fields, body.read_entries("application/x-www-form-urlencoded", text))
}

// Writes a value in short, as in (name=Ann tags=[a b] age=_).
fn show(value: Value) -> Text {
  match value {
    :empty => "_"
    :text(text) => text
    :integer(number) => "{number}"
    :checkbox(is_checked) => "{is_checked}"
    :record(members) => "({members.map(member => "{member.name}={show(member.value)}").join(" ")})"
    :list(items) => "[{items.map(item => show(item)).join(" ")}]"
    :decimal(_) | :date(_) | :file(_) => "{value}"
  }
}

fn Form.shown(self) -> Text { show(:record(@record)) }

// Lists each error's name as it was sent, its path and its problem.
fn Form.faults(self) -> List<Text> {
  @errors.map(error => match error.input {
    :entry(at) => "{@entries[at].name} {@paths[at] else "-"} {error.problem.name}"
    :absent(place) => "{place.name} {place.path} {error.problem.name}"
  })
}

fn profile() -> List<Field> {
  [
    field("name", required(:text)),
    field("home", :record([field("city", optional(:text)), field("floor", optional(:integer))])),
    field("mail", :record([field("news", optional(:checkbox))])),
  ]
}

test "bracketed names make a record, in the description's order" {
  form = submit(profile(), "mail[news]=on&home[floor]=3&name=Ann&home[city]=Oslo")
  expect form.shown() == "(name=Ann home=(city=Oslo floor=3) mail=(news=true))"
  expect form.errors.is_empty()
}

test "a checkbox that wasn't sent is unchecked, even if nothing in its record was" {
  expect submit(profile(), "name=Ann").shown()
    == "(name=Ann home=(city=_ floor=_) mail=(news=false))"
}

test "a checkbox wins over its hidden twin, on either side" {
  fields = [field("a", optional(:checkbox))]
  expect submit(fields, each("a=0&a=1", "a=true&a=false", "a=&a=on")).shown() == "(a=true)"
  expect submit(fields, "a=0").shown() == "(a=false)"
}

test "a field that isn't described is only an entry" {
  form = submit(profile(), "is_admin=1&name=Ann&home[owner]=me&home[city=x&home[]=1")
  expect form.record == submit(profile(), "name=Ann").record and form.errors.is_empty()
  expect form.entries.size == 5 and form.paths == [none, "name", none, none, none]
}

test "a required value can't be absent, blank or unchecked" {
  expect submit(profile(), each("", "name=", "name=+")).faults() == ["name name required"]
  expect submit([field("a", required(:checkbox))], each("", "a=0")).faults() == ["a a required"]
}

test "errors come in the order of their entries, and the good values are kept" {
  form = submit(profile(), "mail[news]=maybe&home[city]=Oslo&home[floor]=top")
  expect form.shown() == "(name=_ home=(city=Oslo floor=_) mail=(news=_))"
  expect form.faults() == [
    "mail[news] mail[news] not_a_checkbox",
    "home[floor] home[floor] not_a_number",
    "name name required",
  ]
}

test "a single value can't be sent twice" {
  form = submit(profile(), "name=Ann&name=Bo")
  expect form.faults() == ["name name repeated", "name name repeated"]
  expect form.record[0].value == :empty
}

test "a name can't be both a value and a group, whichever comes first" {
  (value, group) = each(("name", "name[first]"), ("home", "home[city]"), ("x", "x[y]"))
  form = submit(profile(), each("{value}=1&{group}=2", "{group}=2&{value}=1"))
  expect form.errors.first_items(2) == [
    InputError { input: :entry(0), problem: :clash },
    InputError { input: :entry(1), problem: :clash },
  ]

  expect form.errors.size == if value == "name" { 2 } else { 3 }
  expect form.record == submit(profile(), "").record
}

test "a value and a group can't stand in for each other" {
  expect submit(profile(), "name[first]=Ann&home=Oslo").faults()
    == ["name[first] name not_single", "home home not_a_group"]
}
