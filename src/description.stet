// Describes the fields that a form is expected to have.

import json { Json }
import unicode
import ./options { Options }
import ./values

pub data Field is Json { name: FieldName, shape: Shape }

pub type FieldName = Text
  where not it.is_empty() and not it.has('[') and not it.has(']'),
    "must be one or more characters, with no brackets"

pub type Shape =
  | single(kind: Kind, is_required: Bool, default: DefaultText)
  | record(List<Field>)
  | optional_record(List<Field>)  // It's left out if it's blank.
  | list(row: Shape, rules: ListRules)

// A default is the text that a page would send. An empty one means that there's none.
pub type DefaultText = Text
  where it.is_empty() or not unicode.trim(it).is_empty(), "a default can't be only white space"

pub data ListRules {
  is_required: Bool,
  max_rows: RowLimit,
  skips_blank: Bool = false,
  mark: DeleteMark? = none,
}

// Names the checkbox that makes a row a deletion, and the value that says which row is meant.
pub data DeleteMark { name: FieldName, key: FieldName? = none }

pub type RowLimit = Int where it > 0, "must be a positive number of rows"

// What a single value is read as.
pub type Kind = text | integer | decimal(Places) | date | choice(Options) | checkbox | file

// An Int holds 18 decimal digits.
pub type Places = Int where 0 <= it <= 18

pub data BadDescription { why: Text }

// Reads the top-level fields from JSON. The JSON reader limits how deeply they nest, and so how
// deep any recursion over them goes.
pub fn parse(text: Str) -> List<Field> {
  fields = json.decode_strict<List<Field>>(text) catch e { fail BadDescription { why: "{e}" } }
  check_fields(fields)
  fields
}

fn check_fields(fields: [Field]) {
  var seen = Set<Text>()
  for field in fields {
    if seen.has(field.name) {
      fail BadDescription { why: "two fields are named {field.name}" }
    }

    seen.add(field.name)
    check_shape(field.shape)
  }
}

fn check_shape(shape: Shape) {
  match shape {
    :single(kind, _, default) => if not default.is_empty() { check_default(kind, default) }
    :record(fields) | :optional_record(fields) => check_fields(fields)
    :list(:optional_record(_), _) => fail BadDescription { why: "a list's row can't be optional" }
    :list(row, rules) => {
      check_shape(row)
      if rules.mark is some(mark) { check_mark(row, mark) }
    }
  }
}

fn check_default(kind: Kind, default: Str) {
  _ = values.read_text(kind, default) catch problem {
    fail BadDescription { why: "the default {json.quote(default)} {problem.message}" }
  }
}

fn check_mark(row: Shape, mark: DeleteMark) {
  if row is not :record(_) or row.inside(mark.name) is not some(:single(:checkbox, false, "")) {
    fail BadDescription {
      why: "the delete mark {mark.name} must be a checkbox of the row, not required and with no default",
    }
  }

  if mark.key is some(key)
      and (key == mark.name or row.inside(key) is not some(:single(_, _, ""))) {
    fail BadDescription {
      why: "the key {key} must be another single value of the row, with no default",
    }
  }
}

// Whether each record along `steps` has the field that's named. It may still be the wrong shape,
// as `name[first]` is for a single `name`. That's a described field that was sent wrongly.
pub fn has_field(fields: [Field], steps: [Str]) -> Bool {
  claim result == is_field(fields, steps)

  [step, ..] = steps else return true
  fields.any(field => field.name == step and field.shape.describes(steps[1..]))
}

fn Shape.describes(self, steps: [Str]) -> Bool {
  claim result == is_described(self, steps)

  match self {
    :single(_, _, _) => true
    :record(fields) | :optional_record(fields) => has_field(fields, steps)
    :list(row, _) => steps.is_empty() or row.describes(steps[1..])
  }
}

pub spec fn is_field(fields: [Field], steps: [Str]) -> Bool {
  steps.size == 0 or any field in fields {
    field.name == steps[0] and is_described(field.shape, steps[1..])
  }
}

pub spec fn is_described(shape: Shape, steps: [Str]) -> Bool {
  match shape {
    :single(_, _, _) => true
    :record(fields) | :optional_record(fields) => is_field(fields, steps)
    :list(row, _) => steps.size == 0 or is_described(row, steps[1..])
  }
}

// Returns the shape of what a step leads to, which is a record's field or any row of a list.
pub fn Shape.inside(self, step: Str) -> read Shape? {
  claim match self {
    :single(_, _, _) => result is none
    :record(fields) | :optional_record(fields) => if result is some(shape) {
      any field in fields { field.name == step and field.shape == shape }
    } else {
      every field in fields { field.name != step }
    }
    :list(row, _) => result == row
  }

  match self {
    :single(_, _, _) => none
    :record(fields) | :optional_record(fields) =>
      fields.first_where(field => field.name == step)?.shape
    :list(row, _) => row
  }
}
