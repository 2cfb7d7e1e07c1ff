// Compares the decoder with a slow model on random descriptions and bodies, in both encodings. The
// model is given each name's steps, and works out each entry's fate from the whole flat list. It
// shares no code with the library.

import json
import random { Rng }
import ../nestform
import ../src/body { BadBody }
import ../src/description { DeleteMark, Field, Kind, ListRules, RowLimit, Shape }
import ../src/form { Form }
import ../src/options { Options }
import ../src/problems { Problem }
import ../src/records { Value }

// There are only a few of each, so that entries often meet. Two of the names look like one row.
const field_names: List<Text> = ["a", "ab", "7", "007"]

const row_ranks: List<(Text, Int)> = [
  ("0", 0),
  ("00", 0),
  ("7", 1),
  ("007", 1),
  ("10", 2),
  ("99999999999999999999", 3),
]

type Typed = good | blank | off | word | upload

// A stray ending, such as "[b", follows the steps. A good entry that's preset has the value that
// all defaults of its kind have.
data Sent { steps: List<Text>, stray: Text, typed: Typed, is_preset: Bool = false }
data Submission { form: Shape, all: List<Sent> }

// Where a name leads. A row's step is its rank, so that every spelling of it is the same.
type Step = field(Text) | row(rank: Int, max_rows: RowLimit)

// `skippable` has the size of each start of the address that's left out if it's blank, and
// `markable` has the rows on the way whose lists have delete marks.
data Target {
  address: List<Step>,
  shape: Shape,
  misfit: Problem?,
  skippable: List<Int>,
  markable: List<MarkedRow>,
}

data MarkedRow { address: List<Step>, mark: DeleteMark }

const first_unnumbered_rank = 100

fn rank(step: Str) -> Int? { row_ranks.first_where(((spelled, _)) => spelled == step)?.1 }

fn spell(steps: [Text]) -> Text { steps[0] + steps[1..].map(step => "[{step}]").join("") }

// Follows the name at `at`, and returns none if it isn't described.
fn Submission.target(self, at: Size) -> Target? {
  var shape = @form, address = List<Step>(), misfit: Problem? = none, stopped: Shape? = none
  var skippable = List<Int>(), markable = List<MarkedRow>()
  steps = @all[at].steps
  if not @all[at].stray.is_empty() { return none }
  for i, step in steps {
    match copy shape {
      :single(_, _, _) => {
        misfit = misfit else :not_single
        break
      }
      :record(fields) | :optional_record(fields) => {
        shape = (try fields.first_where(field => field.name == step)).shape
        if misfit is none { address.push(:field(step)) }
        if misfit is none and shape is :optional_record(_) { skippable.push(address.size) }
      }
      :list(row, rules) => {
        is_next = step.is_empty() and i == steps.size - 1 and row is :single(_, _, _)
        if misfit is none and rank(step) is none and not is_next {
          (misfit, stopped) = (some(Problem.not_a_row), some(shape))
        }

        if misfit is none {
          address.push(:row(rank(step) else first_unnumbered_rank + at, rules.max_rows))
          if rules.skips_blank { skippable.push(address.size) }
          if rules.mark is some(mark) { markable.push(MarkedRow { address, mark }) }
        }

        shape = row
      }
    }
  }

  if misfit is none and copy shape is :list(:single(kind, is_required, default), rules) {
    address.push(:row(first_unnumbered_rank + at, rules.max_rows))
    if rules.skips_blank { skippable.push(address.size) }
    shape = :single(kind, is_required, default)
  }

  if misfit is none and shape is not :single(_, _, _) { misfit = :not_a_group }
  Target { address, shape: stopped else shape, misfit, skippable, markable }
}

// Returns a name's steps, with one spelling for each row of a described list.
fn plain_steps(shape: Shape, steps: [Text]) -> List<Text> {
  [step, ..] = steps else return []
  match shape {
    :list(row, _) =>
      [if rank(step) is some(n) { "row {n}" } else { step }] + plain_steps(row, steps[1..])
    :record(fields) | :optional_record(fields)
      if fields.first_where(field => field.name == step) is some(field) =>
        [step] + plain_steps(field.shape, steps[1..])
    else => steps
  }
}

// The model of one submission. Its first three lists have an item for each entry. `blanks` has the
// addresses that are left out for being blank.
data Model {
  all: List<Sent>,
  targets: List<Target?>,
  names: List<List<Text>>,
  blanks: List<List<Step>> = [],
  deletions: List<MarkedRow> = [],
}

fn Submission.model(self) -> Model {
  var model = Model {
    all: @all,
    targets: List.filled_by(@all.size, at => @target(at)),
    names: @all.map(sent => if sent.stray.is_empty() {
      plain_steps(@form, sent.steps)
    } else {
      []
    }),
  }

  targets = model.targets.filter_map(target => target)
  skippable = targets.flat_map(to => to.skippable.map(size => copy to.address[..size]))
  blanks = skippable.filter(address => model.under(address).all(at => model.is_blank(at)))
  model.blanks = blanks
  deletions = targets.flat_map(to => to.markable).filter(row => model.is_ticked(row))
  Model { ..model, deletions }
}

fn Model.is_ticked(self, row: MarkedRow) -> Bool {
  sent = @at(row.address + [Step.field(row.mark.name)])
  @unread_at(row.address) is none
    and sent.all(at => @refusal(at) is none)
    and sent.any(at => @all[at].typed is :good)
}

fn Model.is_deleted(self, address: [Step]) -> Bool { @deletions.any(row => row.address == address) }

// Whether an error is let through by every deletion that it's in.
fn Model.remains(self, address: [Step], problem: Problem) -> Bool {
  problem is :clash | :too_many_rows or @deletions.all(row => {
    is_key = row.mark.key is some(key) and address == row.address + [Step.field(key)]
    is_key or not address.starts_with(row.address)
  })
}

fn Model.is_clashing(self, at: Size) -> Bool {
  @names.any(other => is_inside(other, @names[at]) or is_inside(@names[at], other))
}

fn Model.is_blank(self, at: Size) -> Bool {
  target = @targets[at] else return false
  is_unchecked = @all[at].typed is :off and kind_of(target) is :checkbox
  is_default = target.shape is :single(kind, _, default)
    and default == default_text(kind)
    and default != ""
    and @text(at) == typed_text(:good, kind, preset_number)
  if target.misfit is not none or @is_clashing(at) { return false }
  if starts_checked(target) {
    copies = @at(target.address)
    return copies.all(other => content_problem(@all[other].typed, :checkbox) is none)
      and copies.any(other => @all[other].typed is :good)
  }

  @all[at].typed is :blank or is_unchecked or is_default
}

fn starts_checked(target: Target) -> Bool { target.shape is :single(:checkbox, _, "Yes") }

fn Model.is_skipped(self, address: [Step]) -> Bool {
  @blanks.any(blank => address.starts_with(blank))
}

fn Model.positions(self, is_wanted: fn(Target) -> Bool) -> List<Int> {
  List.filled_by(@all.size, at => at).filter(at => @targets[at] is some(to) and is_wanted(to))
}

fn Model.at(self, address: [Step]) -> List<Int> { @positions(to => to.address == address) }

fn Model.under(self, address: [Step]) -> List<Int> {
  @positions(to => to.address.starts_with(address))
}

// Returns the ranks of a list's rows, smallest first, without those that are skipped.
fn Model.rows(self, list: [Step]) -> List<Int> {
  var ranks = List<Int>()
  for at in @under(list) {
    some(:row(n, max_rows)) = @targets[at]?.address.get(list.size) else continue
    if not @is_skipped(list + [Step.row(n, max_rows)]) { ranks.push_unique(n) }
  }

  ranks.sorted()
}

// If an address isn't read, returns the outermost group that's left out around it, or list that
// skips its row or has no room for it.
fn Model.unread_at(self, address: [Step]) -> [Step]? {
  for i, step in address {
    if @is_skipped(address[..i + 1]) {
      return address[..if step is :field(_) { i + 1 } else { i }]
    }

    if step is :row(n, max_rows) and @rows(address[..i]).count(other => other < n) >= max_rows {
      return address[..i]
    }
  }

  none
}

fn Model.path(self, address: [Step]) -> Text {
  spell(List.filled_by(address.size, i => match address[i] {
    :field(name) => name
    :row(n, _) => "{@rows(address[..i]).count(other => other < n)}"
  }))
}

// Returns an address as the page spelled it, going by the first input of the innermost row.
fn Model.name(self, address: [Step]) -> Text {
  row_end = (address.find_last_where(step => step is :row(_, _)) else return @path(address)) + 1
  first = @all[@under(address[..row_end])[0]]
  spell(
    first.steps[..row_end] + address[row_end..].filter_map(step => match step {
      :field(name) => some(name)
      :row(_, _) => none
    })
  )
}

fn is_inside(inner: [Text], outer: [Text]) -> Bool {
  0 < outer.size < inner.size and inner.starts_with(outer)
}

// Returns what an entry's text is. A good one is different for each entry, so a swap would show.
fn typed_text(typed: Typed, kind: Kind, at: Size) -> Text {
  match (typed, kind) {
    (:blank, _) => " "
    (:off, _) => "off"
    (:word | :upload, _) => "word {at}"
    (:good, :text) => "line\r\n{at}"
    (:good, :checkbox) => "on"
    (:good, :date) => "{2000 + at}-01-31"
    (:good, :choice(_)) => "{at % 2}"
    (:good, _) => "{at}"
  }
}

const preset_number = 99

// Where it can be, a default is spelled differently from the entries that have its value.
table default_text(kind: Kind) -> Str {
  :text                   => "line\n99"
  :integer or :decimal(_) => "+099.0"
  :date                   => " 2099-01-31"
  :choice(_)              => "1"
  :checkbox               => "Yes"
  :file                   => ""
}

fn Model.number(self, at: Size) -> Size {
  if @all[at].is_preset { preset_number } else { at }
}

fn Model.text(self, at: Size) -> Text {
  typed_text(@all[at].typed, kind_of(@targets[at]), @number(at))
}

fn kind_of(target: Target?) -> Kind {
  if target?.shape is some(:single(kind, _, _)) { kind } else { :text }
}

table content_problem(typed: Typed, kind: Kind) -> Problem? {
  :upload       | :file                   => none
  :upload       | _                       => :unexpected_file
  :blank        | _                       => none
  _             | :file                   => :not_a_file
  :good         | _                       => none
  _             | :text                   => none
  :off          | :checkbox               => none
  :word         | :checkbox               => :not_a_checkbox
  :off or :word | :integer or :decimal(_) => :not_a_number
  :off or :word | :date                   => :not_a_date
  :off or :word | :choice(_)              => :not_a_choice
}

// Returns what's wrong with an entry, apart from being blank.
fn Model.refusal(self, at: Size) -> Problem? {
  if @is_clashing(at) { return :clash }
  target = try @targets[at]
  if @unread_at(target.address) is not none { return none }
  if target.misfit is some(problem) { return problem }
  if @at(target.address).size > 1 and kind_of(target) is not :checkbox { return :repeated }
  content_problem(@all[at].typed, kind_of(target))
}

// What a form holds: its values, and the errors for its blank inputs and its absent ones.
data Expected { values: List<Text> = [], blanks: List<Int> = [], absent: List<Text> = [] }

fn Model.expand(self, shape: Shape, address: [Step], edit expected: Expected) {
  match shape {
    :optional_record(_) if @under(address).all(at => @is_blank(at)) =>
      expected.values.push("{@path(address)}=")
    :record(fields) | :optional_record(fields) => for field in fields {
      @expand(field.shape, address + [Step.field(field.name)], edit expected)
    }
    :list(row, rules) => {
      sent = @rows(address).map(n => address + [Step.row(n, rules.max_rows)])
      kept = sent.filter(inner => @unread_at(inner) is none)
      expected.values.push("{@path(address)} has {kept.size}")
      is_unfilled = @under(address).all(at => {
        inner = (@targets[at] else return false).address.first_items(address.size + 1)
        inner.size > address.size and (@is_skipped(inner) or @is_deleted(inner))
      })

      if rules.is_required and is_unfilled and @remains(address, :required) {
        expected.absent.push(@error_at(address, :required))
      }

      if sent.size > rules.max_rows { expected.absent.push(@error_at(address, :too_many_rows)) }
      for inner in kept {
        if @is_deleted(inner) { expected.values.push("{@path(inner)} is deleted") }
        @expand(row, inner, edit expected)
      }
    }
    :single(kind, is_required, default) => {
      sent = @at(address)
      is_refused = sent.any(at => @refusal(at) is not none)
      filled = sent.first_where(at => @is_filled(at, kind))
      takes_default =
        default != "" and sent.all(at => @all[at].typed is :blank) and kind is not :checkbox
      shown = if is_refused {
        ""
      } else if takes_default {
        shown_default(kind)
      } else {
        @shown(filled, kind)
      }

      expected.values.push("{@path(address)}={shown}")
      is_missing = not is_refused and filled is none and not takes_default
      if is_required and is_missing and @remains(address, :required) {
        if sent.last() is some(at) {
          expected.blanks.push(at)
        } else {
          expected.absent.push(@error_at(address, :required))
        }
      }
    }
  }
}

fn Model.error_at(self, address: [Step], problem: Problem) -> Text {
  "{@name(address)} {@path(address)} {problem.name}"
}

fn Model.is_filled(self, at: Size, kind: Kind) -> Bool {
  if kind is :checkbox { @all[at].typed is :good } else { @all[at].typed is not :blank }
}

fn Model.shown(self, filled: Int?, kind: Kind) -> Text {
  if kind is :checkbox { return "{filled is not none}" }
  at = filled else return ""
  match kind {
    :file => "file {at}"
    :decimal(_) => "{@number(at) * 100} hundredths"
    else => @text(at)
  }
}

fn shown_default(kind: Kind) -> Text {
  match kind {
    :text => default_text(kind)
    :decimal(_) => "{preset_number * 100} hundredths"
    else => typed_text(:good, kind, preset_number)
  }
}

fn flatten(path: [Text], value: Value) -> List<Text> {
  match value {
    :record(members) => members.flat_map(member => flatten(path + [member.name], member.value))
    :list(items) => ["{spell(path)} has {items.size}"]
      + List.filled_by(items.size, i => flatten(path + ["{i}"], items[i])).join([])
    :deletion(members) => ["{spell(path)} is deleted"] + flatten(path, :record(members))
    :empty => ["{spell(path)}="]
    :text(text) => ["{spell(path)}={text}"]
    :integer(number) => ["{spell(path)}={number}"]
    :decimal(amount) => ["{spell(path)}={amount.units} hundredths"]
    :date(date) => ["{spell(path)}={date}"]
    :checkbox(is_checked) => ["{spell(path)}={is_checked}"]
    :file(at) => ["{spell(path)}=file {at}"]
  }
}

// Returns each entry's name and text, and whether it's a file.
fn Model.entries(self) -> List<(Text, Text, Bool)> {
  List.filled_by(@all.size, at => {
    sent = @all[at]
    (spell(sent.steps) + sent.stray, @text(at), sent.typed is :upload)
  })
}

fn multipart_body(entries: [(Text, Text, Bool)]) -> Text {
  parts = entries.map(((name, text, is_file)) => {
    file = if is_file { "; filename=\"f\"" } else { "" }
    "--B\r\nContent-Disposition: form-data; name=\"{name}\"{file}\r\n\r\n{text}\r\n"
  })

  parts.join("") + "--B--\r\n"
}

// Decodes the entries in each encoding that can carry them, and expects the same form from both.
fn submit(form: Shape, entries: [(Text, Text, Bool)]) -> Form? {
  :record(fields) = form else panic("a form is a record")
  described = json.encode_deep(fields)
  pairs = entries.map(((name, text, _)) => "{name.percent_encode()}={text.percent_encode()}")
  from_pairs = if entries.any(((_, _, is_file)) => is_file) {
    none
  } else {
    some(nestform.decode(described, "application/x-www-form-urlencoded", pairs.join("&")))
  }

  (parts_type, parts) = ("multipart/form-data; boundary=B", multipart_body(entries))
  if entries.any(((name, _, _)) => name.is_empty()) {
    expect nestform.decode(described, parts_type, parts) fails BadBody.malformed(_)
    return from_pairs
  }

  from_parts = nestform.decode(described, parts_type, parts)
  expect from_pairs is none or from_pairs == from_parts
  from_parts
}

fn expect_agreement(submission: Submission) -> Form? {
  model = submission.model()
  entries = model.entries()
  decoded = try submit(submission.form, entries)
  expect entries == decoded.entries.map(entry => match entry.content {
    :text(bytes) => (entry.name, bytes.utf8_lossy(), false)
    :file(file) => (entry.name, file.bytes.utf8_lossy(), true)
  })

  var expected = Expected {}, errors = List<Text>()
  model.expand(submission.form, [], edit expected)
  for at in 0..entries.size {
    address = model.targets[at]?.address else []
    if model.refusal(at) is some(problem) and model.remains(address, problem) {
      errors.push("entry {at} {problem.name}")
    }

    if expected.blanks.has(at) { errors.push("entry {at} required") }
  }

  expect decoded.paths == model.targets.map(target => target.map(to => {
    model.path(model.unread_at(to.address) else to.address)
  }))

  expect flatten([], :record(decoded.record)) == expected.values
  expect errors + expected.absent == decoded.errors.map(error => match error.input {
    :entry(at) => "entry {at} {error.problem.name}"
    :absent(place) => "{place.name} {place.path} {error.problem.name}"
  })

  decoded
}

fn pick<T: Copy>(edit rng: Rng, choices: [T]) -> T { choices[rng.below(choices.size)] }

fn random_record(edit rng: Rng, levels: Int) -> Shape {
  var names = copy field_names
  rng.shuffle(edit names)
  :record(names[..rng.below(3) + 1].map(name => Field {
    name,
    shape: random_shape(edit rng, levels),
  }))
}

fn random_shape(edit rng: Rng, levels: Int) -> Shape {
  is_required = rng.below(4) == 0
  kinds = [Kind.text, :integer, :decimal(2), :date, :choice(Options(["0", "1"])), :checkbox, :file]
  match rng.below(if levels > 0 { 4 } else { 1 }) {
    0 => :single(pick(edit rng, kinds), is_required, "")
    1 => random_record(edit rng, levels - 1)
    else => :list(random_shape(edit rng, levels - 1), ListRules {
      is_required,
      max_rows: Int.max_value(),
    })
  }
}

// Gives each list a limit that's small enough for a few entries to pass it.
fn with_limits(edit rng: Rng, shape: Shape) -> Shape {
  match shape {
    :single(_, _, _) => shape
    :record(fields) => :record(fields_with_limits(edit rng, fields))
    :optional_record(fields) => :optional_record(fields_with_limits(edit rng, fields))
    :list(row, rules) =>
      :list(with_limits(edit rng, row), ListRules { ..rules, max_rows: rng.below(3) + 1 })
  }
}

fn fields_with_limits(edit rng: Rng, fields: [Field]) -> List<Field> {
  fields.map(field => Field { ..field, shape: with_limits(edit rng, field.shape) })
}

// Follows the description to a single value, and makes a mistake once in every `odds` chances.
fn random_entry(edit rng: Rng, form: Shape, odds: Int) -> Sent {
  var steps = List<Text>(), shape = form
  while shape is not :single(_, _, _) {
    if not steps.is_empty() and rng.below(odds) == 0 { break }
    match copy shape {
      :record(fields) | :optional_record(fields) => {
        field = pick(edit rng, fields)
        steps.push(field.name)
        shape = field.shape
      }
      :list(row, _) => {
        is_next = row is :single(_, _, _) and rng.below(3) == 0
        steps.push(if is_next { "" } else { pick(edit rng, row_ranks).0 })
        shape = row
      }
      :single(_, _, _) => {}
    }
  }

  odd_steps: List<Text> = ["", "x", "0x", "a", "7", "007"]
  if rng.below(odds) == 0 { steps[rng.below(steps.size)] = pick(edit rng, odd_steps) }
  if rng.below(odds) == 0 { steps.push(pick(edit rng, odd_steps)) }
  stray = if rng.below(2 * odds) == 0 { pick(edit rng, ["[", "]", "[a", "[a]b"]) } else { "" }
  usual: Typed = if shape is :single(:file, _, _) { :upload } else { :good }
  Sent { steps, stray, typed: if rng.below(odds) < 2 { pick(edit rng, Typed.all) } else { usual } }
}

fn random_submission(seed: Int) -> Submission {
  var rng = random.new(seed)
  (form, odds) = (random_record(edit rng, 3), pick(edit rng, [4, 12, 1000]))
  Submission { form, all: List.filled_by(rng.below(13), _ => random_entry(edit rng, form, odds)) }
}

fn limited_submission(seed: Int) -> Submission {
  var rng = random.new(~seed)
  unlimited = random_submission(seed)
  Submission { ..unlimited, form: with_limits(edit rng, unlimited.form) }
}

// Turns each option on in about half of the places that allow it.
fn with_options(edit rng: Rng, shape: Shape) -> Shape {
  match shape {
    :single(_, _, _) | :optional_record(_) => shape
    :record(fields) => :record(fields.map(field => match with_options(edit rng, field.shape) {
      :record(inner) if rng.below(2) == 0 => Field { ..field, shape: :optional_record(inner) }
      other => Field { ..field, shape: other }
    }))
    :list(row, rules) => {
      inner = with_options(edit rng, row)
      skipping = ListRules { ..rules, skips_blank: rng.below(2) == 0 }
      if inner is :record(fields) and rng.below(3) > 0 {
        with_mark(edit rng, fields, skipping)
      } else {
        :list(inner, skipping)
      }
    }
  }
}

// Adds a mark among a row's fields, and mostly makes one of its single values the key.
fn with_mark(edit rng: Rng, fields: [Field], rules: ListRules) -> Shape {
  singles = fields.filter(field => field.shape is :single(_, _, _))
  mark = DeleteMark { name: "x", key: singles.get(rng.below(2))?.name }
  var marked = copy fields
  marked.insert(rng.below(fields.size + 1), Field {
    name: "x",
    shape: :single(:checkbox, false, ""),
  })

  :list(:record(marked), ListRules { ..rules, mark })
}

// Many of its entries are blank, so that whole rows often are. A list of groups is always among
// its fields, since a delete mark needs one.
fn submission_with_options(seed: Int) -> Submission {
  var rng = random.new(seed)
  rules = ListRules { is_required: rng.below(2) == 0, max_rows: Int.max_value() }
  var form = with_options(edit rng, :record([
    Field { name: "a", shape: :list(random_record(edit rng, 2), rules) },
    Field { name: "7", shape: random_shape(edit rng, 3) },
  ]))

  if rng.below(2) == 0 { form = with_limits(edit rng, form) }

  odds = pick(edit rng, [6, 20, 1000])
  all = List.filled_by(rng.below(16), _ => {
    sent = random_entry(edit rng, form, odds)
    Sent { ..sent, typed: pick(edit rng, [sent.typed, sent.typed, :blank, :blank, :off]) }
  })

  // Few of those entries are marks, so some more are ticked.
  marked = Submission { form, all }.model().targets
  ticks = List.filled_by(all.size, at => (marked[at]?.markable else []).map(row => Sent {
    steps: all[at].steps[..row.address.size] + [row.mark.name],
    stray: "",
    typed: :good,
  }))

  Submission { form, all: all + ticks.join([]).filter(_ => rng.below(4) == 0) }
}

// Gives a default to most of the single values that may have one.
fn with_defaults(edit rng: Rng, shape: Shape, mark: DeleteMark? = none) -> Shape {
  match shape {
    :single(kind, is_required, _) =>
      :single(kind, is_required, if rng.below(4) > 0 { default_text(kind) } else { "" })
    :record(fields) => :record(fields_with_defaults(edit rng, fields, mark))
    :optional_record(fields) => :optional_record(fields_with_defaults(edit rng, fields, none))
    :list(row, rules) => :list(with_defaults(edit rng, row, rules.mark), rules)
  }
}

fn fields_with_defaults(edit rng: Rng, fields: [Field], mark: DeleteMark?) -> List<Field> {
  fields.map(field => if mark?.name == field.name or mark?.key == field.name {
    field
  } else {
    Field { ..field, shape: with_defaults(edit rng, field.shape) }
  })
}

fn submission_with_defaults(seed: Int) -> Submission {
  var rng = random.new(~seed)
  plain = submission_with_options(seed)
  Submission {
    form: with_defaults(edit rng, plain.form),
    all: plain.all.map(sent => Sent { ..sent, is_preset: rng.below(2) == 0 }),
  }
}

// Makes each single value a checkbox, and most of those that have a default start checked.
fn with_boxes(edit rng: Rng, shape: Shape) -> Shape {
  match shape {
    :single(_, is_required, "") => :single(:checkbox, is_required, "")
    :single(_, is_required, _) =>
      :single(:checkbox, is_required, pick(edit rng, ["Yes", "Yes", "0"]))
    :record(fields) => :record(fields_with_boxes(edit rng, fields))
    :optional_record(fields) => :optional_record(fields_with_boxes(edit rng, fields))
    :list(row, rules) => :list(with_boxes(edit rng, row), rules)
  }
}

fn fields_with_boxes(edit rng: Rng, fields: [Field]) -> List<Field> {
  fields.map(field => Field { ..field, shape: with_boxes(edit rng, field.shape) })
}

// Half of its entries are sent again, checked, and often with other spellings of their numbers.
fn submission_with_boxes(seed: Int) -> Submission {
  var rng = random.new(seed +% 1)
  preset = submission_with_defaults(seed)
  ticks = preset.all.filter(_ => rng.below(2) == 0).map(sent => Sent {
    ..sent,
    steps: sent.steps.map(step => {
      spellings = row_ranks.filter(((_, n)) => rank(step) == n)
      if spellings.is_empty() { step } else { pick(edit rng, spellings).0 }
    }),
    typed: :good,
  })

  var all = preset.all + ticks
  rng.shuffle(edit all)
  Submission { form: with_boxes(edit rng, preset.form), all }
}

fn is_over_limit(form: Form) -> Bool { form.errors.any(error => error.problem is :too_many_rows) }

test "the decoder agrees with the model on any form" (seed: Int) {
  _ = expect_agreement(random_submission(seed))
}

test "the decoder agrees with the model on any form whose lists have limits" (seed: Int) {
  _ = expect_agreement(limited_submission(seed))
}

test "the decoder agrees with the model on any form with options" (seed: Int) {
  _ = expect_agreement(submission_with_options(seed))
}

test "the random options are met, and nest" {
  submissions = List.filled_by(1000, submission_with_options)
  for submission in submissions { _ = expect_agreement(submission) }

  models = submissions.map(submission => submission.model())
  expect models.count(model => model.blanks.size > 0) > 100
  expect models.count(model => model.blanks.any(address => address.size > 3)) > 10
  expect models.count(model => model.blanks.any(address => address.last() is some(:field(_)))) > 20
  expect models.count(model => model.deletions.size > 0) > 100
  expect models.any(model => model.deletions.any(inner => {
    inner.mark.key is not none
      and model.is_deleted(inner.address.first_items(2))
      and inner.address.size > 2
  }))
}

test "the decoder agrees with the model on any form with defaults" (seed: Int) {
  _ = expect_agreement(submission_with_defaults(seed))
}

test "the random defaults are taken, and make rows and groups blank" {
  var filled_count = 0, blanked_count = 0
  for seed in 0..1000 {
    (preset, plain) = (submission_with_defaults(seed), submission_with_options(seed))
    decoded = expect_agreement(preset) else continue
    if preset.model().blanks != plain.model().blanks {
      blanked_count += 1
    } else if submit(plain.form, preset.model().entries()) != decoded {
      filled_count += 1
    }
  }

  expect filled_count > 100 and blanked_count > 100
}

test "the decoder agrees with the model on any form of checkboxes" (seed: Int) {
  _ = expect_agreement(submission_with_boxes(seed))
}

test "the random boxes that start checked are unchecked, and are checked again by their copies" {
  var kept_count = 0, skipped_count = 0
  for seed in 0..1200 {
    submission = submission_with_boxes(seed)
    _ = expect_agreement(submission)

    model = submission.model()
    for at in model.positions(to => starts_checked(to) and to.skippable.size > 1) {
      if model.all[at].typed is not (:blank | :off) { continue }
      if model.is_blank(at) { skipped_count += 1 } else { kept_count += 1 }
    }
  }

  expect kept_count > 50 and skipped_count > 50
}

test "limits change a form just if it says that a list has too many rows" (seed: Int) {
  (limited, unlimited) = (limited_submission(seed), random_submission(seed))
  entries = unlimited.model().entries()
  decoded = submit(limited.form, entries) else return
  expect (submit(unlimited.form, entries) != decoded) == is_over_limit(decoded)
}

test "the random limits are met, and are passed by inner lists and beside clashes" {
  forms = List.filled_by(500, limited_submission).filter_map(sent => expect_agreement(sent))
  over = forms.filter(is_over_limit)
  errors = over.flat_map(form => form.errors)
  expect 100 < over.size < forms.size - 100
  expect errors.any(error => error.problem is :clash)
  expect errors.any(error => {
    error.problem is :too_many_rows and error.input is :absent(place) and place.path.contains("[1]")
  })
}

test "the random forms reach nested rows, files, good forms and each kind of error" {
  forms = List.filled_by(1000, random_submission).filter_map(sent => expect_agreement(sent))
  good = forms.filter(form => form.errors.is_empty())
  good_paths = good.flat_map(form => form.paths.filter_map(path => path))
  expect good.size > 100
  expect good_paths.any(path => path.contains("[1][1]"))
  expect good_paths.any(path => path.contains("[1][a][1]"))
  expect good.any(form => flatten([], :record(form.record)).any(line => line.contains("]=file")))

  // These forms have no limits. The other problems are about how a number or a text is written,
  // which values.tests covers.
  unseen = Problem.all.filter(problem => {
    not forms.any(form => form.errors.any(error => error.problem == problem))
  })

  expect unseen == [:too_many_rows, :not_utf8, :not_whole, :too_many_places, :out_of_range]
}
