// Compares the decoder with a slow model of one form. The model works out each entry's fate from
// the whole flat list, with no tree, sort of names or code from the library.

import ../nestform
import ../src/form { Form }
import ../src/records { Value }

const fields = `[{"name": "age", "shape": {"single": ["integer", false, ""]}},`
  + `{"name": "ids", "shape": {"list": [{"single": ["integer", false, ""]},`
  + `{"is_required": false, "max_rows": 1000}]}},`
  + `{"name": "rows", "shape": {"list": [{"record": [`
  + `{"name": "n", "shape": {"single": ["integer", true, ""]}},`
  + `{"name": "gift", "shape": {"single": ["checkbox", false, ""]}}]},`
  + `{"is_required": true, "max_rows": 1000}]}}]`

// There are only a few of each, so that entries often meet.
table Row | spelled: Str           | rank: Int {
  zero    | "0"                    | 0
  nine    | "9"                    | 1
  padded  | "009"                  | 1
  ten     | "10"                   | 2
  huge    | "99999999999999999999" | 3
}

table Typed | spelled: Str {
  blank     | ""
  zero      | "0"
  one       | "1"
  word      | "x"
}

type Name =
  | age
  | in_age
  | bare_id
  | next_id
  | id(Row)
  | row(Row)
  | n(Row)
  | gift(Row)
  | extra_in_row(Row)
  | unnumbered_n
  | extra
  | in_extra

data Sent { name: Name, typed: Typed }

fn spell(name: Name) -> Text {
  match name {
    :age => "age"
    :in_age => "age[x]"
    :bare_id => "ids"
    :next_id => "ids[]"
    :id(row) => "ids[{row.spelled}]"
    :row(row) => "rows[{row.spelled}]"
    :n(row) => "rows[{row.spelled}][n]"
    :gift(row) => "rows[{row.spelled}][gift]"
    :extra_in_row(row) => "rows[{row.spelled}][x]"
    :unnumbered_n => "rows[][n]"
    :extra => "x"
    :in_extra => "x[x]"
  }
}

fn unpadded(name: Name) -> Text { spell(name).replace(Row.padded.spelled, Row.nine.spelled) }

// Returns the different row numbers that `ids` or `rows` was sent with, smallest first.
fn ranks(all: [Sent], is_ids: Bool) -> List<Int> {
  [0, 1, 2, 3].filter(rank => all.any(sent => match sent.name {
    :id(row) => is_ids and row.rank == rank
    :row(row) | :n(row) | :gift(row) => not is_ids and row.rank == rank
    else => false
  }))
}

fn is_unnumbered_id(sent: Sent) -> Bool { sent.name is :bare_id | :next_id }

fn path(all: [Sent], at: Size) -> Text? {
  (ids, rows) = (ranks(all, true), ranks(all, false))
  match all[at].name {
    :age | :in_age => "age"
    :bare_id | :next_id => "ids[{ids.size + all[..at].count(is_unnumbered_id)}]"
    :id(row) => "ids[{ids.count(rank => rank < row.rank)}]"
    :row(row) => "rows[{rows.count(rank => rank < row.rank)}]"
    :n(row) => "rows[{rows.count(rank => rank < row.rank)}][n]"
    :gift(row) => "rows[{rows.count(rank => rank < row.rank)}][gift]"
    :unnumbered_n => "rows"
    :extra_in_row(_) | :extra | :in_extra => none
  }
}

fn positions_at(all: [Sent], wanted: Str) -> List<Int> {
  List.filled_by(all.size, at => at).filter(at => path(all, at) is some(found) and found == wanted)
}

fn problem(all: [Sent], at: Size) -> Str? {
  (sent, name) = (all[at], unpadded(all[at].name))
  others = all.map(other => unpadded(other.name))
  if others.any(other => other.starts_with("{name}[") or name.starts_with("{other}[")) {
    return "clash"
  }

  copies = positions_at(all, try path(all, at)).size
  match sent.name {
    :in_age => "not_single"
    :row(_) => "not_a_group"
    :unnumbered_n => "not_a_row"
    :gift(_) => if sent.typed is :word { "not_a_checkbox" } else { none }
    _ if copies > 1 => "repeated"
    _ if sent.typed is :word => "not_a_number"
    :n(_) if sent.typed is :blank => "required"
    else => none
  }
}

fn value_at(all: [Sent], wanted: Str) -> Text {
  positions = positions_at(all, wanted)
  if positions.any(at => problem(all, at) is not none) { return "{wanted}=" }
  if wanted.ends_with("[gift]") {
    return "{wanted}={positions.any(at => all[at].typed is :one)}"
  }

  "{wanted}={if positions.first() is some(at) { all[at].typed.spelled } else { "" }}"
}

fn expected_values(all: [Sent]) -> List<Text> {
  var lines: List<Text> = [value_at(all, "age")]
  for i in 0..ranks(all, true).size + all.count(is_unnumbered_id) {
    lines.push(value_at(all, "ids[{i}]"))
  }

  for i in 0..ranks(all, false).size {
    lines.append([value_at(all, "rows[{i}][n]"), value_at(all, "rows[{i}][gift]")])
  }

  lines
}

fn expected_errors(all: [Sent]) -> List<Text> {
  var lines = List<Text>()
  for at in 0..all.size {
    if problem(all, at) is some(code) { lines.push("entry {at} {code}") }
  }

  row_count = ranks(all, false).size
  if row_count == 0 and positions_at(all, "rows").is_empty() { lines.push("rows required") }
  for i in 0..row_count {
    if positions_at(all, "rows[{i}][n]").is_empty() { lines.push("rows[{i}][n] required") }
  }

  lines
}

fn flatten(name: Str, value: Value) -> List<Text> {
  match value {
    :record(members) => members.flat_map(member => flatten("{name}[{member.name}]", member.value))
    :list(items) => List.filled_by(items.size, i => flatten("{name}[{i}]", items[i])).join([])
    :integer(number) => ["{name}={number}"]
    :checkbox(is_checked) => ["{name}={is_checked}"]
    :empty => ["{name}="]
    else => panic("the form has no such field")
  }
}

fn submit(all: [Sent]) -> Form {
  text = all.map(sent => "{spell(sent.name)}={sent.typed.spelled}").join("&")
  nestform.decode(fields, "application/x-www-form-urlencoded", text)
}

fn expect_agreement(all: [Sent]) {
  decoded = submit(all)
  expect decoded.entries.map(entry => entry.name) == all.map(sent => spell(sent.name))
  expect decoded.paths == List.filled_by(all.size, at => path(all, at))
  expect decoded.record.flat_map(member => flatten(member.name, member.value))
    == expected_values(all)

  errors: List<Text> = decoded.errors.map(error => match error.input {
    :entry(at) => "entry {at} {error.problem.name}"
    :absent(place) => "{place.path} {error.problem.name}"
  })

  expect errors == expected_errors(all)
}

type Submission = List<Sent> where it.size <= 16

test "the decoder agrees with the model" (all: Submission) { expect_agreement(all) }

test "the decoder agrees with the model on every pair of names" {
  var names: List<Name> = [:age, :in_age, :bare_id, :next_id, :unnumbered_n, :extra, :in_extra]
  for row in Row.all {
    names.append([:id(row), :row(row), :n(row), :gift(row), :extra_in_row(row)])
  }

  for first in names {
    for second in names {
      for typed in Typed.all {
        expect_agreement([Sent { name: first, typed }, Sent { name: second, typed: :one }])
      }
    }
  }
}
