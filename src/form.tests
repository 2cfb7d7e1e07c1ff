import ./options { Options }

fn field(name: Str, shape: Shape) -> Field { Field { name, shape } }
fn optional(kind: Kind, default: Str = "") -> Shape { :single(kind, false, default) }
fn required(kind: Kind, default: Str = "") -> Shape { :single(kind, true, default) }

fn list(row: Shape, is_required: Bool = false, max_rows: Int = 1000) -> Shape {
  :list(row, ListRules { is_required, max_rows })
}

fn submit(fields: [Field], text: Str) -> Form {
  decode(fields, body.read_entries("application/x-www-form-urlencoded", text))
}

// Sends a multipart body that has one file part.
fn submit_file(fields: [Field], name: Str, file_name: Str, content: Str) -> Form {
  header = "Content-Disposition: form-data; name=\"{name}\"; filename=\"{file_name}\""
  parts = "--B\r\n{header}\r\n\r\n{content}\r\n--B--\r\n"
  decode(fields, body.read_entries("multipart/form-data; boundary=B", parts))
}

// Writes a value in short, as in (name=Ann tags=[a b] age=_).
fn show(value: Value) -> Text {
  match value {
    :empty => "_"
    :text(text) => text
    :integer(number) => "{number}"
    :checkbox(is_checked) => "{is_checked}"
    :record(members) => "({members.map(member => "{member.name}={show(member.value)}").join(" ")})"
    :deletion(members) => "deleted{show(:record(members))}"
    :list(items) => "[{items.map(item => show(item)).join(" ")}]"
    :decimal(_) | :date(_) | :file(_) => "{value}"
  }
}

fn Form.shown(self) -> Text { show(:record(@record)) }

// Lists each error's name as it was sent, its path and its problem.
fn Form.faults(self) -> List<Text> {
  @errors.map(error => match error.input {
    :entry(at) => "{@entries[at].name} {@paths[at] else "-"} {error.problem.name}"
    :absent(place) => "{place.name} {place.path} {error.problem.name}"
  })
}

fn profile() -> List<Field> {
  [
    field("name", required(:text)),
    field("home", :record([field("city", optional(:text)), field("floor", optional(:integer))])),
    field("mail", :record([field("news", optional(:checkbox))])),
  ]
}

test "bracketed names make a record, in the description's order" {
  form = submit(profile(), "mail[news]=on&home[floor]=3&name=Ann&home[city]=Oslo")
  expect form.shown() == "(name=Ann home=(city=Oslo floor=3) mail=(news=true))"
  expect form.errors.is_empty()
}

test "a checkbox that wasn't sent is unchecked, even if nothing in its record was" {
  expect submit(profile(), "name=Ann").shown()
    == "(name=Ann home=(city=_ floor=_) mail=(news=false))"
}

test "a checkbox wins over its hidden twin, on either side" {
  fields = [field("a", optional(:checkbox))]
  expect submit(fields, each("a=0&a=1", "a=true&a=false", "a=&a=on")).shown() == "(a=true)"
  expect submit(fields, "a=0").shown() == "(a=false)"
}

test "a field that isn't described is only an entry" {
  form = submit(profile(), "is_admin=1&name=Ann&home[owner]=me&home[city=x&home[]=1")
  expect form.record == submit(profile(), "name=Ann").record and form.errors.is_empty()
  expect form.entries.size == 5 and form.paths == [none, "name", none, none, none]
}

test "a required value can't be absent, blank or unchecked" {
  expect submit(profile(), each("", "name=", "name=+")).faults() == ["name name required"]
  expect submit([field("a", required(:checkbox))], each("", "a=0")).faults() == ["a a required"]
}

test "errors come in the order of their entries, and the good values are kept" {
  form = submit(profile(), "mail[news]=maybe&home[city]=Oslo&home[floor]=top")
  expect form.shown() == "(name=_ home=(city=Oslo floor=_) mail=(news=_))"
  expect form.faults() == [
    "mail[news] mail[news] not_a_checkbox",
    "home[floor] home[floor] not_a_number",
    "name name required",
  ]
}

test "a single value can't be sent twice" {
  form = submit(profile(), "name=Ann&name=Bo")
  expect form.faults() == ["name name repeated", "name name repeated"]
  expect form.record[0].value == :empty
}

test "a name can't be both a value and a group, whichever comes first" {
  (value, group) = each(("name", "name[first]"), ("home", "home[city]"), ("x", "x[y]"))
  form = submit(profile(), each("{value}=1&{group}=2", "{group}=2&{value}=1"))
  expect form.errors.first_items(2) == [
    InputError { input: :entry(0), problem: :clash },
    InputError { input: :entry(1), problem: :clash },
  ]

  expect form.errors.size == if value == "name" { 2 } else { 3 }
  expect form.record == submit(profile(), "").record
}

test "a name with a stray bracket doesn't spoil the field that it starts like" {
  form = submit(profile(), "name=Ann&{each("name[b", "name[b]c", "name[")}=1")
  expect form.record == submit(profile(), "name=Ann").record and form.errors.is_empty()
}

test "a value and a group can't stand in for each other" {
  expect submit(profile(), "name[first]=Ann&home=Oslo").faults()
    == ["name[first] name not_single", "home home not_a_group"]
}

fn order() -> List<Field> {
  line = Shape.record([field("n", required(:integer)), field("gift", optional(:checkbox))])
  [field("lines", list(line, is_required: true))]
}

fn tags() -> List<Field> { [field("tags", list(optional(:text)))] }

test "rows keep their numeric order, and gaps are closed" {
  form = submit(order(), "lines[10][n]=3&lines[2][gift]=on&lines[9][n]=2&lines[2][n]=1")
  expect form.shown() == "(lines=[(n=1 gift=true) (n=2 gift=false) (n=3 gift=false)])"
  expect form.paths == ["lines[2][n]", "lines[0][gift]", "lines[1][n]", "lines[0][n]"]
}

test "a huge row number makes one row" {
  huge = each("4000000000", "9223372036854775807", "9".repeat(500))
  expect submit(order(), "lines[{huge}][n]=2&lines[5][n]=1").shown()
    == "(lines=[(n=1 gift=false) (n=2 gift=false)])"
}

test "an error has the row number that was sent, and the one after the gaps were closed" {
  expect submit(order(), "lines[3][n]=1&lines[07][gift]=on&lines[20][n]=x").faults()
    == ["lines[20][n] lines[2][n] not_a_number", "lines[07][n] lines[1][n] required"]
}

test "two spellings of a number are one row" {
  expect submit(order(), "lines[1][n]=1&lines[01][n]=2").faults()
    == ["lines[1][n] lines[0][n] repeated", "lines[01][n] lines[0][n] repeated"]
}

test "two spellings of a number can clash" {
  form = submit(order(), each("lines[7]=1&lines[007][n]=2", "lines[7][n]=1&lines[07][n][x]=2"))
  expect form.errors.map(error => error.problem) == [:clash, :clash]
  expect form.shown() == "(lines=[(n=_ gift=false)])"
}

test "fields named 7 and 007 are different fields" {
  fields = [field("7", optional(:text)), field("007", :record([field("a", optional(:text))]))]
  form = submit([field("x", :record(fields))], "x[7]=1&x[007][a]=2")
  expect form.shown() == "(x=(7=1 007=(a=2)))" and form.errors.is_empty()
}

test "a field that isn't described doesn't make a row" {
  form = submit(order(), "lines[0][price]=0&lines[1][n]=1")
  expect form.shown() == "(lines=[(n=1 gift=false)])" and form.paths == [none, "lines[0][n]"]
}

test "a required list needs a row" {
  expect submit(order(), each("", "lines[0][price]=0")).faults() == ["lines lines required"]
  expect submit(tags(), "").shown() == "(tags=[])" and submit(tags(), "").errors.is_empty()
}

test "a blank row satisfies a required list" {
  form = submit([field("tags", list(optional(:text), is_required: true))], "tags[]=")
  expect form.shown() == "(tags=[_])" and form.errors.is_empty()
}

test "a list of checkboxes closes its gaps, and a list of choices says which were checked" {
  boxes = [field("days", list(optional(:checkbox)))]
  expect submit(boxes, "days[0]=on&days[2]=on").shown() == "(days=[true true])"

  choices = [field("days", list(optional(:choice(Options(["mon", "tue", "wed"])))))]
  expect submit(choices, "days[]=mon&days[]=wed").shown() == "(days=[mon wed])"
}

test "an empty multipart file input makes no row" {
  form =
    submit_file([field("photos", list(required(:file)))], "photos[0]", file_name: "", content: "")
  expect form.shown() == "(photos=[])" and form.errors.is_empty()
}

test "a row of a group needs a number" {
  name = each("lines[][n]", "lines[-1][n]", "lines[new][n]", "lines[]")
  expect submit(order(), "{name}=1").faults() == ["{name} lines not_a_row"]
  expect submit(order(), "lines=1").faults() == ["lines lines not_a_group"]
  expect submit(order(), "lines[4]=1").faults()
    == ["lines[4] lines[0] not_a_group", "lines[4][n] lines[0][n] required"]
}

test "single values may go without numbers, and then follow the numbered ones" {
  expect submit(tags(), each("tags=b&tags=a", "tags[]=b&tags[]=a")).shown() == "(tags=[b a])"
  form = submit(tags(), "tags[]=c&tags[9]=b&tags[]=&tags[1]=a")
  expect form.shown() == "(tags=[a b c _])"
  expect form.paths == ["tags[2]", "tags[1]", "tags[3]", "tags[0]"]
}

test "a list can't be sent both with and without brackets" {
  form = submit(tags(), each("tags=a&tags[]=b", "tags[0]=b&tags=a"))
  expect form.shown() == "(tags=[_ _])" and form.errors.map(e => e.problem) == [:clash, :clash]
}

test "lists nest" {
  grid = [field("g", list(list(optional(:integer))))]
  form = submit(grid, "g[8][5]=3&g[2][]=2&g[2][7]=1&g[8][6]=x")
  expect form.shown() == "(g=[[1 2] [3 _]])"
  expect form.faults() == ["g[8][6] g[1][1] not_a_number"]
}

test "an inner row is named as its own inputs were" {
  fields = [field("a", list(:record(order())))]
  expect submit(fields, "a[001][lines][0][gift]=on&a[1][lines][1][gift]=on").faults() == [
    "a[001][lines][0][n] a[0][lines][0][n] required",
    "a[1][lines][1][n] a[0][lines][1][n] required",
  ]
}

test "a list that's over its limit has its error before those for what its kept rows lack" {
  line = Shape.record([field("n", required(:integer)), field("gift", optional(:checkbox))])
  fields = [field("a", required(:text)), field("lines", list(line, is_required: true, max_rows: 2))]
  form = submit(fields, "lines[9][n]=x&lines[8]=1&lines[3][gift]=on&lines[4][n]=x&lines[new][n]=1")
  expect form.shown() == "(a=_ lines=[(n=_ gift=true) (n=_ gift=false)])"
  expect form.paths == ["lines", "lines", "lines[0][gift]", "lines[1][n]", "lines"]
  expect form.faults() == [
    "lines[4][n] lines[1][n] not_a_number",
    "lines[new][n] lines not_a_row",
    "a a required",
    "lines lines too_many_rows",
    "lines[3][n] lines[0][n] required",
  ]
}

fn skipping(row: Shape, max_rows: Int = 1000) -> Shape {
  :list(row, ListRules { is_required: false, max_rows, skips_blank: true })
}

fn spare_lines() -> List<Field> {
  line = Shape.record([
    field("n", required(:integer)),
    field("gift", optional(:checkbox)),
    field("photo", optional(:file)),
    field("tags", list(required(:text), max_rows: 1)),
  ])

  [field("l", skipping(line))]
}

test "a row is skipped if all of it is blank, whatever its repeats and limits" {
  form = submit(
    spare_lines(),
    each(
      "l[3][n]=%C2%A0%0A",
      "l[3][n]=&l[03][n]=+",
      "l[3][gift]=+OFF&l[3][gift]=No&l[3][gift]=0&l[3][gift]=false",
      "l[3][photo]=",
      "l[3][tags]=",
      "l[3][tags][]=&l[3][tags][]=&l[3][tags][4]=",
    ),
  )

  expect form.shown() == "(l=[])" and form.errors.is_empty()
  expect form.paths.all(path => path == "l")
}

test "a row is kept if any of it isn't blank" {
  entry = each(
    "l[3][n]=0",
    "l[3][tags][]=no",
    "l[3][tags][]=&l[3][tags][]=x",
    "l[3][n]=%FF",
    "l[3][gift]=maybe",
    "l[3][n][x]=",
    "l[3][tags][new]=",
    "l[3][tags]=&l[3][tags][]=",
  )

  expect submit(spare_lines(), "l[3][photo]=&{entry}").paths[0] == "l[0][photo]"
}

test "a file isn't blank, even if it's empty" {
  form = submit_file(spare_lines(), "l[3][photo]", file_name: "a", content: "")
  expect form.faults() == ["l[3][n] l[0][n] required"]
}

test "names that aren't described still clash in a skipped row" {
  form = submit(spare_lines(), "l[0][n]=&l[0][x]=1&l[0][x][y]=2")
  expect form.shown() == "(l=[])" and form.faults() == ["l[0][x] - clash", "l[0][x][y] - clash"]
}

test "skipped rows don't count toward a limit, in a list of lists too" {
  grid = [field("g", skipping(skipping(required(:integer), max_rows: 1), max_rows: 1))]
  form = submit(grid, "g[0][]=&g[0][]=&g[1][0]=&g[1][1]=5&g[2][0]=")
  expect form.shown() == "(g=[[5]])" and form.errors.is_empty()
  expect form.paths == ["g", "g", "g[0]", "g[0][0]", "g"]
}

fn addresses() -> List<Field> {
  zone = Shape.optional_record([field("n", required(:integer)), field("far", optional(:checkbox))])
  [field("to", :optional_record([field("city", required(:text)), field("zone", zone)]))]
}

test "optional groups nest, and the outermost blank one takes the entries" {
  form = submit(addresses(), "to[zone][far]=off&to[x]=1")
  expect form.shown() == "(to=_)" and form.paths == ["to", none] and form.errors.is_empty()

  inner = submit(addresses(), "to[zone][far]=off&to[city]=Oslo")
  expect inner.shown() == "(to=(city=Oslo zone=_))" and inner.errors.is_empty()
  expect inner.paths == ["to[zone]", "to[city]"]
}

test "one tick, however deep, has an optional group checked" {
  expect submit(addresses(), "to[zone][far]=on").faults()
    == ["to[city] to[city] required", "to[zone][n] to[zone][n] required"]
}

test "the rows of an optional group clash under any spelling" {
  form = submit([field("a", :optional_record(order()))], "a[lines][7]=&a[lines][07][n]=")
  expect form.errors.map(error => error.problem) == [:clash, :clash]
}

// Each row has the mark `x`, the key `id` and these other fields.
fn deleting(others: [Field], id: Shape = optional(:integer), max_rows: Int = 1000) -> Shape {
  row = Shape.record(others + [field("id", id), field("x", optional(:checkbox))])
  mark = DeleteMark { name: "x", key: "id" }
  :list(row, ListRules { is_required: true, max_rows, mark })
}

test "a mark with an error deletes nothing" {
  spoiler = each("l[0][x]=maybe", "l[0][x][y]=1", "l[00]=1", "l[0][x]=%FF")
  expect submit([field("l", deleting([]))], "l[0][x]=1&{spoiler}").shown() == "(l=[(id=_ x=_)])"
}

test "a deletion keeps every kind of error that its key has" {
  fields = [field("l", deleting([field("n", required(:integer))], id: required(:integer)))]
  sent = "l[0][n]=1&l[0][id]=1&l[4][x]=1"
  expect submit(fields, "{sent}&l[4][id]=7").errors.is_empty()
  expect submit(fields, "{sent}&{each("", "l[4][id]=")}").faults() == ["l[4][id] l[1][id] required"]
  expect submit(fields, "{sent}&l[4][id][y]=7").faults() == ["l[4][id][y] l[1][id] not_single"]
  expect submit(fields, "{sent}&l[4][id]=7&l[4][id]=7").faults()
    == ["l[4][id] l[1][id] repeated", "l[4][id] l[1][id] repeated"]
}

test "a deletion keeps its clashes and limits, and the list's own error comes first" {
  fields = [
    field("l", deleting([field("t", list(required(:integer), max_rows: 1))], id: required(:text))),
  ]
  expect submit(fields, "l[4][x]=1&l[4][t][0]=a&l[4][t][1]=1&l[4][t][1][y]=1").faults() == [
    "l[4][t][1] l[0][t] clash",
    "l[4][t][1][y] l[0][t] clash",
    "l l required",
    "l[4][t] l[0][t] too_many_rows",
    "l[4][id] l[0][id] required",
  ]
}

test "a mark deletes only its own row, and a deletion keeps only its own key's errors" {
  fields = [field("a", deleting([field("b", deleting([]))]))]
  inner = "a[0][b][0][x]=1&a[0][b][0][id]=bad&a[1][b][0][id]=1"
  form = submit(fields, inner)
  expect form.shown().starts_with("(a=[(b=[deleted(id=_ x=true)] id=_ x=false)")
  expect form.faults() == ["a[0][b][0][id] a[0][b][0][id] not_a_number", "a[0][b] a[0][b] required"]

  both = submit(fields, "{inner}&a[0][x]=1")
  expect both.shown().starts_with("(a=[deleted(b=[deleted(id=_ x=true)] id=_ x=true)")
  expect both.errors.is_empty()
}

test "a list of deletions isn't called missing if it has another error of its own" {
  fields = [field("l", deleting([], max_rows: 1))]
  expect submit(fields, "l[0][x]=1").faults() == ["l l required"]
  expect submit(fields, "l[0][x]=1&l[1][x]=1").faults() == ["l l too_many_rows"]
  expect submit(fields, "l[0][x]=1&l[new][x]=1").faults() == ["l[new][x] l not_a_row"]
}

test "a value that's absent or only white space takes its default, which meets required" {
  form = submit([field("a", required(:text, " x"))], each("", "a", "a=+", "a=%C2%A0%0A", "b=1"))
  expect form.shown() == "(a= x)" and form.errors.is_empty()
}

test "a default changes nothing about a value that was typed, or has an error" {
  sent = each("a=0", "a=7", "a=x", "a=%FF", "a=&a=", "a=1&a=1", "a[b]=", "a=&a[b]=")
  expect submit([field("a", required(:integer, "1"))], sent)
    == submit([field("a", required(:integer))], sent)
}

test "a checkbox never takes its default" {
  fields = [field("a", optional(:checkbox, "on"))]
  expect submit(fields, each("", "a=", "a=+&a=", "a=off", "a=&a=0", "a=0&a=")).shown()
    == "(a=false)"
  expect submit(fields, "a=0&a=1").shown() == "(a=true)"
  expect submit(fields, "a=&a=maybe").shown() == "(a=_)"
}

test "a required checkbox has to be checked, whatever its default" {
  expect submit([field("a", required(:checkbox, "on"))], each("", "a=")).faults()
    == ["a a required"]
  expect submit([field("a", required(:checkbox, "off"))], "a=").faults() == ["a a required"]
}

test "a deletion takes its defaults, but not for what couldn't be read" {
  fields = [field("l", deleting([field("n", required(:integer, "1"))]))]
  expect submit(fields, "l[0][x]=1&l[1][x]=1&l[1][n]=bad").shown()
    == "(l=[deleted(n=1 id=_ x=true) deleted(n=_ id=_ x=true)])"
}

fn preset_lines() -> List<Field> {
  line = Shape.record([
    field("n", required(:integer, "1")),
    field("gift", optional(:checkbox, "on")),
    field("tags", list(optional(:text, "new"), max_rows: 1)),
  ])

  [field("l", skipping(line))]
}

test "a row is skipped if it has only its defaults, whatever its repeats and limits" {
  sent = each(
    "l[3][n]=+01.0",
    "l[3][n]=1&l[3][n]=1",
    "l[3][gift]=0&l[3][gift]=YES",
    "l[3][tags]=new&l[3][tags]=new",
  )

  form = submit(preset_lines(), sent)
  expect form.shown() == "(l=[])" and form.errors.is_empty()
  expect form.paths.all(path => path == "l")
}

test "a default's text isn't blank in a clash, in another field or in the wrong shape" {
  sent = each("l[3][n]=1&l[3][n][x]=1", "l[3][tags][]=1", "l[3][n][x]=1", "l[3][tags][x]=new")
  expect submit(preset_lines(), "l[3][gift]=on&{sent}").paths[0] == "l[0][gift]"
}

test "an opt-out is only undone by a copy of its own box" {
  other = each("l[4][gift]=on", "l[3][n]=1", "l[3][gift]x=on", "gift=on")
  expect submit(preset_lines(), "l[3][gift]=&{other}").paths[0] == "l[0][gift]"

  boxes = Shape.optional_record(["7", "007"].map(name => field(name, optional(:checkbox, "on"))))
  expect submit([field("p", boxes)], "p[7]=off&p[007]=on").shown() == "(p=(7=false 007=true))"
}

test "an opt-out keeps all that's around it, even from past a list's limit" {
  days = list(optional(:checkbox, "on"), max_rows: 1)
  fields = [field("l", skipping(:record([field("p", :optional_record([field("days", days)]))])))]
  form = submit(fields, "l[5][p][days][0]=on&l[5][p][days][1]=off")
  expect form.shown() == "(l=[(p=(days=[true]))])"
  expect form.faults() == ["l[5][p][days] l[0][p][days] too_many_rows"]
}

test "a file isn't blank, even if it holds the default" {
  form = submit_file(preset_lines(), "l[3][n]", file_name: "1", content: "1")
  expect form.faults() == ["l[3][n] l[0][n] unexpected_file"]
}
