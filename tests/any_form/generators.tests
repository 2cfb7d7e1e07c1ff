// Draws random descriptions and entries for the model. Each `pub` function makes one kind of
// submission from a seed.

import random { Rng }
import /src/description { DeleteMark, Field, Kind, ListRules, Shape }
import /src/options { Options }
import ./model { Sent, Submission, Typed, default_text, rank, row_ranks }

// There are only a few, so that entries often meet. Two of them look like one row.
const field_names: List<Text> = ["a", "ab", "7", "007"]

fn pick<T: Copy>(edit rng: Rng, choices: [T]) -> T { choices[rng.below(choices.size)] }

fn random_record(edit rng: Rng, levels: Int) -> Shape {
  var names = copy field_names
  rng.shuffle(edit names)
  :record(names[..rng.below(3) + 1].map(name => Field {
    name,
    shape: random_shape(edit rng, levels),
  }))
}

fn random_shape(edit rng: Rng, levels: Int) -> Shape {
  is_required = rng.below(4) == 0
  kinds = [Kind.text, :integer, :decimal(2), :date, :choice(Options(["0", "1"])), :checkbox, :file]
  match rng.below(if levels > 0 { 4 } else { 1 }) {
    0 => :single(pick(edit rng, kinds), is_required, "")
    1 => random_record(edit rng, levels - 1)
    else => :list(random_shape(edit rng, levels - 1), ListRules {
      is_required,
      max_rows: Int.max_value(),
    })
  }
}

// Gives each list a limit that's small enough for a few entries to pass it.
fn with_limits(edit rng: Rng, shape: Shape) -> Shape {
  match shape {
    :single(_, _, _) => shape
    :record(fields) => :record(fields_with_limits(edit rng, fields))
    :optional_record(fields) => :optional_record(fields_with_limits(edit rng, fields))
    :list(row, rules) =>
      :list(with_limits(edit rng, row), ListRules { ..rules, max_rows: rng.below(3) + 1 })
  }
}

fn fields_with_limits(edit rng: Rng, fields: [Field]) -> List<Field> {
  fields.map(field => Field { ..field, shape: with_limits(edit rng, field.shape) })
}

// Follows the description to a single value, and makes a mistake once in every `odds` chances.
fn random_entry(edit rng: Rng, form: Shape, odds: Int) -> Sent {
  var steps = List<Text>(), shape = form
  while shape is not :single(_, _, _) {
    if not steps.is_empty() and rng.below(odds) == 0 { break }
    match copy shape {
      :record(fields) | :optional_record(fields) => {
        field = pick(edit rng, fields)
        steps.push(field.name)
        shape = field.shape
      }
      :list(row, _) => {
        is_next = row is :single(_, _, _) and rng.below(3) == 0
        steps.push(if is_next { "" } else { pick(edit rng, row_ranks).0 })
        shape = row
      }
      :single(_, _, _) => {}
    }
  }

  odd_steps: List<Text> = ["", "x", "0x", "a", "7", "007"]
  if rng.below(odds) == 0 { steps[rng.below(steps.size)] = pick(edit rng, odd_steps) }
  if rng.below(odds) == 0 { steps.push(pick(edit rng, odd_steps)) }
  stray = if rng.below(2 * odds) == 0 { pick(edit rng, ["[", "]", "[a", "[a]b"]) } else { "" }
  usual: Typed = if shape is :single(:file, _, _) { :upload } else { :good }
  Sent { steps, stray, typed: if rng.below(odds) < 2 { pick(edit rng, Typed.all) } else { usual } }
}

pub fn random_submission(seed: Int) -> Submission {
  var rng = random.new(seed)
  (form, odds) = (random_record(edit rng, 3), pick(edit rng, [4, 12, 1000]))
  Submission { form, all: List.filled_by(rng.below(13), _ => random_entry(edit rng, form, odds)) }
}

pub fn limited_submission(seed: Int) -> Submission {
  var rng = random.new(~seed)
  unlimited = random_submission(seed)
  Submission { ..unlimited, form: with_limits(edit rng, unlimited.form) }
}

// Turns each option on in about half of the places that allow it.
fn with_options(edit rng: Rng, shape: Shape) -> Shape {
  match shape {
    :single(_, _, _) | :optional_record(_) => shape
    :record(fields) => :record(fields.map(field => match with_options(edit rng, field.shape) {
      :record(inner) if rng.below(2) == 0 => Field { ..field, shape: :optional_record(inner) }
      other => Field { ..field, shape: other }
    }))
    :list(row, rules) => {
      inner = with_options(edit rng, row)
      skipping = ListRules { ..rules, skips_blank: rng.below(2) == 0 }
      if inner is :record(fields) and rng.below(3) > 0 {
        with_mark(edit rng, fields, skipping)
      } else {
        :list(inner, skipping)
      }
    }
  }
}

// Adds a mark among a row's fields, and mostly makes one of its single values the key.
fn with_mark(edit rng: Rng, fields: [Field], rules: ListRules) -> Shape {
  singles = fields.filter(field => field.shape is :single(_, _, _))
  mark = DeleteMark { name: "x", key: singles.get(rng.below(2))?.name }
  var marked = copy fields
  marked.insert(rng.below(fields.size + 1), Field {
    name: "x",
    shape: :single(:checkbox, false, ""),
  })

  :list(:record(marked), ListRules { ..rules, mark })
}

// Many of its entries are blank, so that whole rows often are. A list of groups is always among
// its fields, since a delete mark needs one.
pub fn submission_with_options(seed: Int) -> Submission {
  var rng = random.new(seed)
  rules = ListRules { is_required: rng.below(2) == 0, max_rows: Int.max_value() }
  var form = with_options(edit rng, :record([
    Field { name: "a", shape: :list(random_record(edit rng, 2), rules) },
    Field { name: "7", shape: random_shape(edit rng, 3) },
  ]))

  if rng.below(2) == 0 { form = with_limits(edit rng, form) }

  odds = pick(edit rng, [6, 20, 1000])
  all = List.filled_by(rng.below(16), _ => {
    sent = random_entry(edit rng, form, odds)
    Sent { ..sent, typed: pick(edit rng, [sent.typed, sent.typed, :blank, :blank, :off]) }
  })

  // Few of those entries are marks, so some more are ticked.
  marked = Submission { form, all }.model().targets
  ticks = List.filled_by(all.size, at => (marked[at]?.markable else []).map(row => Sent {
    steps: all[at].steps[..row.address.size] + [row.mark.name],
    stray: "",
    typed: :good,
  }))

  Submission { form, all: all + ticks.join([]).filter(_ => rng.below(4) == 0) }
}

// Gives a default to most of the single values that may have one.
fn with_defaults(edit rng: Rng, shape: Shape, mark: DeleteMark? = none) -> Shape {
  match shape {
    :single(kind, is_required, _) =>
      :single(kind, is_required, if rng.below(4) > 0 { default_text(kind) } else { "" })
    :record(fields) => :record(fields_with_defaults(edit rng, fields, mark))
    :optional_record(fields) => :optional_record(fields_with_defaults(edit rng, fields, none))
    :list(row, rules) => :list(with_defaults(edit rng, row, rules.mark), rules)
  }
}

fn fields_with_defaults(edit rng: Rng, fields: [Field], mark: DeleteMark?) -> List<Field> {
  fields.map(field => if mark?.name == field.name or mark?.key == field.name {
    field
  } else {
    Field { ..field, shape: with_defaults(edit rng, field.shape) }
  })
}

pub fn submission_with_defaults(seed: Int) -> Submission {
  var rng = random.new(~seed)
  plain = submission_with_options(seed)
  Submission {
    form: with_defaults(edit rng, plain.form),
    all: plain.all.map(sent => Sent { ..sent, is_preset: rng.below(2) == 0 }),
  }
}

// Makes each single value a checkbox, and most of those that have a default start checked.
fn with_boxes(edit rng: Rng, shape: Shape) -> Shape {
  match shape {
    :single(_, is_required, "") => :single(:checkbox, is_required, "")
    :single(_, is_required, _) =>
      :single(:checkbox, is_required, pick(edit rng, ["Yes", "Yes", "0"]))
    :record(fields) => :record(fields_with_boxes(edit rng, fields))
    :optional_record(fields) => :optional_record(fields_with_boxes(edit rng, fields))
    :list(row, rules) => :list(with_boxes(edit rng, row), rules)
  }
}

fn fields_with_boxes(edit rng: Rng, fields: [Field]) -> List<Field> {
  fields.map(field => Field { ..field, shape: with_boxes(edit rng, field.shape) })
}

// Half of its entries are sent again, checked, and often with other spellings of their numbers.
pub fn submission_with_boxes(seed: Int) -> Submission {
  var rng = random.new(seed +% 1)
  preset = submission_with_defaults(seed)
  ticks = preset.all.filter(_ => rng.below(2) == 0).map(sent => Sent {
    ..sent,
    steps: sent.steps.map(step => {
      spellings = row_ranks.filter(((_, n)) => rank(step) == n)
      if spellings.is_empty() { step } else { pick(edit rng, spellings).0 }
    }),
    typed: :good,
  })

  var all = preset.all + ticks
  rng.shuffle(edit all)
  Submission { form: with_boxes(edit rng, preset.form), all }
}
