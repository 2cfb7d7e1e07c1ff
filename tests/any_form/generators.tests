// Draws random descriptions and entries for the model. Each `pub` function makes one kind of
// submission from a seed.

import random { Rng }
import /src/description { DeleteMark, Field, Kind, ListRules, Shape }
import /src/options { Options }
import ./model { Sent, Submission, Typed, checked_default, default_text, rank, row_ranks }

// There are only a few, so that entries often meet. Two of them look like one row.
const field_names: List<Text> = ["a", "ab", "7", "007"]

fn pick<T: Copy>(edit rng: Rng, choices: [T]) -> T { choices[rng.below(choices.size)] }

fn random_record(edit rng: Rng, levels: Int) -> Shape {
  var names = copy field_names
  rng.shuffle(edit names)
  :record(names[..rng.below(3) + 1].map(name => Field {
    name,
    shape: random_shape(edit rng, levels),
  }))
}

fn random_shape(edit rng: Rng, levels: Int) -> Shape {
  is_required = rng.below(4) == 0
  kinds = [Kind.text, :integer, :decimal(2), :date, :choice(Options(["0", "1"])), :checkbox, :file]
  match rng.below(if levels > 0 { 4 } else { 1 }) {
    0 => :single(pick(edit rng, kinds), is_required, "")
    1 => random_record(edit rng, levels - 1)
    else => :list(random_shape(edit rng, levels - 1), ListRules {
      is_required,
      max_rows: Int.max_value(),
    })
  }
}

// Follows the description to a single value, and makes a mistake once in every `odds` chances.
fn random_entry(edit rng: Rng, form: Shape, odds: Int) -> Sent {
  var steps = List<Text>(), shape = form
  while shape is not :single(_, _, _) {
    if not steps.is_empty() and rng.below(odds) == 0 { break }
    match copy shape {
      :record(fields) | :optional_record(fields) => {
        field = pick(edit rng, fields)
        steps.push(field.name)
        shape = field.shape
      }
      :list(row, _) => {
        is_next = row is :single(_, _, _) and rng.below(3) == 0
        steps.push(if is_next { "" } else { pick(edit rng, row_ranks).0 })
        shape = row
      }
      :single(_, _, _) => {}
    }
  }

  odd_steps: List<Text> = ["", "x", "0x", "a", "7", "007"]
  if rng.below(odds) == 0 { steps[rng.below(steps.size)] = pick(edit rng, odd_steps) }
  if rng.below(odds) == 0 { steps.push(pick(edit rng, odd_steps)) }
  stray = if rng.below(2 * odds) == 0 { pick(edit rng, ["[", "]", "[a", "[a]b"]) } else { "" }
  usual: Typed = if shape is :single(:file, _, _) { :upload } else { :good }
  Sent { steps, stray, typed: if rng.below(odds) < 2 { pick(edit rng, Typed.all) } else { usual } }
}

pub fn random_submission(seed: Int) -> Submission {
  var rng = random.new(seed)
  (form, odds) = (random_record(edit rng, 3), pick(edit rng, [4, 12, 1000]))
  Submission { form, all: List.filled_by(rng.below(13), _ => random_entry(edit rng, form, odds)) }
}

// What a shape is to the one around it.
type Role = top | field | row | mark_or_key

// Returns a shape with `change` applied to each shape in it, innermost first.
fn change_each(
  edit rng: Rng,
  shape: Shape,
  change: fn(edit Rng, Shape, Role) -> Shape,
  role: Role = :top,
  mark: DeleteMark? = none,
) -> Shape {
  rebuilt: Shape = match shape {
    :single(_, _, _) => shape
    :list(row, rules) => :list(change_each(edit rng, row, change, :row, rules.mark), rules)
    :record(fields) | :optional_record(fields) => {
      changed = fields.map(field => {
        is_special = mark?.name == field.name or mark?.key == field.name
        inner: Role = if is_special { :mark_or_key } else { :field }
        Field { ..field, shape: change_each(edit rng, field.shape, change, inner) }
      })

      if shape is :record(_) { :record(changed) } else { :optional_record(changed) }
    }
  }

  change(edit rng, rebuilt, role)
}

// A generator that builds on another passes its seed on, so that a test can compare the same form
// with and without what it adds. It takes its own choices from another stream, or they'd repeat
// those that made the form. The boxes build on two generators, so they need a third stream.
fn second_stream(seed: Int) -> Rng { random.new(~seed) }
fn third_stream(seed: Int) -> Rng { random.new(seed +% 1) }

// Gives a list a limit that's small enough for a few entries to pass it.
fn add_limit(edit rng: Rng, shape: Shape, _role: Role) -> Shape {
  :list(row, rules) = shape else return shape
  :list(row, ListRules { ..rules, max_rows: rng.below(3) + 1 })
}

pub fn limited_submission(seed: Int) -> Submission {
  var rng = second_stream(seed)
  unlimited = random_submission(seed)
  Submission { ..unlimited, form: change_each(edit rng, unlimited.form, add_limit) }
}

// The options of a description are optional groups, skipping blank rows and delete marks. This
// turns each on in half or more of the places that allow it.
fn add_options(edit rng: Rng, shape: Shape, role: Role) -> Shape {
  match shape {
    :record(fields) if role is :field and rng.below(2) == 0 => :optional_record(fields)
    :list(row, rules) => {
      skipping = ListRules { ..rules, skips_blank: rng.below(2) == 0 }
      if row is :record(fields) and rng.below(3) > 0 {
        with_mark(edit rng, fields, skipping)
      } else {
        :list(row, skipping)
      }
    }
    else => shape
  }
}

// Adds a mark among a row's fields, and mostly makes one of its single values the key.
fn with_mark(edit rng: Rng, fields: [Field], rules: ListRules) -> Shape {
  singles = fields.filter(field => field.shape is :single(_, _, _))
  mark = DeleteMark { name: "x", key: singles.get(rng.below(2))?.name }
  var marked = copy fields
  marked.insert(rng.below(fields.size + 1), Field {
    name: "x",
    shape: :single(:checkbox, false, ""),
  })

  :list(:record(marked), ListRules { ..rules, mark })
}

// Many of its entries are blank, so that whole rows often are. A list of groups is always among
// its fields, since a delete mark needs one.
pub fn submission_with_options(seed: Int) -> Submission {
  var rng = random.new(seed)
  rules = ListRules { is_required: rng.below(2) == 0, max_rows: Int.max_value() }
  plain = Shape.record([
    Field { name: "a", shape: :list(random_record(edit rng, 2), rules) },
    Field { name: "7", shape: random_shape(edit rng, 3) },
  ])

  var form = change_each(edit rng, plain, add_options)
  if rng.below(2) == 0 { form = change_each(edit rng, form, add_limit) }

  odds = pick(edit rng, [6, 20, 1000])
  all = List.filled_by(rng.below(16), _ => {
    sent = random_entry(edit rng, form, odds)
    Sent { ..sent, typed: pick(edit rng, [sent.typed, sent.typed, :blank, :blank, :off]) }
  })

  // Few of those entries are marks, so some more are ticked.
  marked = Submission { form, all }.model().targets
  ticks = List.filled_by(all.size, at => (marked[at]?.markable else []).map(row => Sent {
    steps: all[at].steps[..row.address.size] + [row.mark.name],
    stray: "",
    typed: :good,
  }))

  Submission { form, all: all + ticks.join([]).filter(_ => rng.below(4) == 0) }
}

// Mostly gives a single value a default, if it may have one.
fn add_default(edit rng: Rng, shape: Shape, role: Role) -> Shape {
  :single(kind, is_required, _) = shape else return shape
  if role is :mark_or_key { return shape }
  :single(kind, is_required, if rng.below(4) > 0 { default_text(kind) } else { "" })
}

pub fn submission_with_defaults(seed: Int) -> Submission {
  var rng = second_stream(seed)
  plain = submission_with_options(seed)
  Submission {
    form: change_each(edit rng, plain.form, add_default),
    all: plain.all.map(sent => Sent { ..sent, is_preset: rng.below(2) == 0 }),
  }
}

// Makes a single value a checkbox, which mostly starts checked if the value had a default.
fn make_box(edit rng: Rng, shape: Shape, _role: Role) -> Shape {
  :single(_, is_required, default) = shape else return shape
  if default.is_empty() { return :single(:checkbox, is_required, "") }
  :single(:checkbox, is_required, pick(edit rng, [checked_default, checked_default, "0"]))
}

// Half of its entries are sent again, checked, and often with other spellings of their numbers.
pub fn submission_with_boxes(seed: Int) -> Submission {
  var rng = third_stream(seed)
  preset = submission_with_defaults(seed)
  ticks = preset.all.filter(_ => rng.below(2) == 0).map(sent => Sent {
    ..sent,
    steps: sent.steps.map(step => {
      spellings = row_ranks.filter(((_, n)) => rank(step) == n)
      if spellings.is_empty() { step } else { pick(edit rng, spellings).0 }
    }),
    typed: :good,
  })

  var all = preset.all + ticks
  rng.shuffle(edit all)
  Submission { form: change_each(edit rng, preset.form, make_box), all }
}
