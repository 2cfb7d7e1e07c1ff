// A slow model of the decoder, for any description. It's given each name's steps, and works out
// each entry's fate from the whole flat list. It shares no code with the library.

import /src/description { DeleteMark, Kind, RowLimit, Shape }
import /src/problems { Problem }

// Each spelling of a row number, and its place in the order. There are only a few, so that entries
// often meet.
pub const row_ranks: List<(Text, Int)> = [
  ("0", 0),
  ("00", 0),
  ("7", 1),
  ("007", 1),
  ("10", 2),
  ("99999999999999999999", 3),
]

pub type Typed = good | blank | off | word | upload

// A stray ending, such as "[b", follows the steps. A good entry that's preset has the value that
// all defaults of its kind have.
pub data Sent { steps: List<Text>, stray: Text, typed: Typed, is_preset: Bool = false }
pub data Submission { form: Shape, all: List<Sent> }

// Where a name leads. A row's step is its rank, so that every spelling of it is the same.
pub type Step = field(Text) | row(rank: Int, max_rows: RowLimit)

// `skippable` has the size of each start of the address that's left out if it's blank, and
// `markable` has the rows on the way whose lists have delete marks.
pub data Target {
  address: List<Step>,
  shape: Shape,
  misfit: Problem?,
  skippable: List<Int>,
  markable: List<MarkedRow>,
}

pub data MarkedRow { address: List<Step>, mark: DeleteMark }

const first_unnumbered_rank = 100

pub fn rank(step: Str) -> Int? { row_ranks.first_where(((spelled, _)) => spelled == step)?.1 }

pub fn spell(steps: [Text]) -> Text { steps[0] + steps[1..].map(step => "[{step}]").join("") }

// Follows the name at `at`, and returns none if it isn't described.
fn Submission.target(self, at: Size) -> Target? {
  var shape = @form, address = List<Step>(), misfit: Problem? = none, stopped: Shape? = none
  var skippable = List<Int>(), markable = List<MarkedRow>()
  steps = @all[at].steps
  if not @all[at].stray.is_empty() { return none }
  for i, step in steps {
    match copy shape {
      :single(_, _, _) => {
        misfit = misfit else :not_single
        break
      }
      :record(fields) | :optional_record(fields) => {
        shape = (try fields.first_where(field => field.name == step)).shape
        if misfit is none { address.push(:field(step)) }
        if misfit is none and shape is :optional_record(_) { skippable.push(address.size) }
      }
      :list(row, rules) => {
        is_next = step.is_empty() and i == steps.size - 1 and row is :single(_, _, _)
        if misfit is none and rank(step) is none and not is_next {
          (misfit, stopped) = (some(Problem.not_a_row), some(shape))
        }

        if misfit is none {
          address.push(:row(rank(step) else first_unnumbered_rank + at, rules.max_rows))
          if rules.skips_blank { skippable.push(address.size) }
          if rules.mark is some(mark) { markable.push(MarkedRow { address, mark }) }
        }

        shape = row
      }
    }
  }

  if misfit is none and copy shape is :list(:single(kind, is_required, default), rules) {
    address.push(:row(first_unnumbered_rank + at, rules.max_rows))
    if rules.skips_blank { skippable.push(address.size) }
    shape = :single(kind, is_required, default)
  }

  if misfit is none and shape is not :single(_, _, _) { misfit = :not_a_group }
  Target { address, shape: stopped else shape, misfit, skippable, markable }
}

// Returns a name's steps, with one spelling for each row of a described list.
fn plain_steps(shape: Shape, steps: [Text]) -> List<Text> {
  [step, ..] = steps else return []
  match shape {
    :list(row, _) =>
      [if rank(step) is some(n) { "row {n}" } else { step }] + plain_steps(row, steps[1..])
    :record(fields) | :optional_record(fields)
      if fields.first_where(field => field.name == step) is some(field) =>
        [step] + plain_steps(field.shape, steps[1..])
    else => steps
  }
}

// The model of one submission. Its first three lists have an item for each entry. `blanks` has the
// addresses that are left out for being blank.
pub data Model {
  all: List<Sent>,
  targets: List<Target?>,
  names: List<List<Text>>,
  blanks: List<List<Step>> = [],
  deletions: List<MarkedRow> = [],
}

pub fn Submission.model(self) -> Model {
  var model = Model {
    all: @all,
    targets: List.filled_by(@all.size, at => @target(at)),
    names: @all.map(sent => if sent.stray.is_empty() {
      plain_steps(@form, sent.steps)
    } else {
      []
    }),
  }

  targets = model.targets.filter_map(target => target)
  skippable = targets.flat_map(to => to.skippable.map(size => copy to.address[..size]))
  blanks = skippable.filter(address => model.under(address).all(at => model.is_blank(at)))
  model.blanks = blanks
  deletions = targets.flat_map(to => to.markable).filter(row => model.is_ticked(row))
  Model { ..model, deletions }
}

fn Model.is_ticked(self, row: MarkedRow) -> Bool {
  sent = @at(row.address + [Step.field(row.mark.name)])
  @unread_at(row.address) is none
    and sent.all(at => @refusal(at) is none)
    and sent.any(at => @all[at].typed is :good)
}

pub fn Model.is_deleted(self, address: [Step]) -> Bool {
  @deletions.any(row => row.address == address)
}

// Whether an error is let through by every deletion that it's in.
pub fn Model.remains(self, address: [Step], problem: Problem) -> Bool {
  problem is :clash | :too_many_rows or @deletions.all(row => {
    is_key = row.mark.key is some(key) and address == row.address + [Step.field(key)]
    is_key or not address.starts_with(row.address)
  })
}

fn Model.is_clashing(self, at: Size) -> Bool {
  @names.any(other => is_inside(other, @names[at]) or is_inside(@names[at], other))
}

pub fn Model.is_blank(self, at: Size) -> Bool {
  target = @targets[at] else return false
  is_unchecked = @all[at].typed is :off and kind_of(target) is :checkbox
  is_default = target.shape is :single(kind, _, default)
    and default == default_text(kind)
    and default != ""
    and @text(at) == typed_text(:good, kind, preset_number)
  if target.misfit is not none or @is_clashing(at) { return false }
  if starts_checked(target) {
    copies = @at(target.address)
    return copies.all(other => content_problem(@all[other].typed, :checkbox) is none)
      and copies.any(other => @all[other].typed is :good)
  }

  @all[at].typed is :blank or is_unchecked or is_default
}

// The model doesn't read defaults, so this is the only one that a generator may check a box with.
pub const checked_default = "Yes"

pub fn starts_checked(target: Target) -> Bool {
  target.shape is :single(:checkbox, _, default) and default == checked_default
}

fn Model.is_skipped(self, address: [Step]) -> Bool {
  @blanks.any(blank => address.starts_with(blank))
}

pub fn Model.positions(self, is_wanted: fn(Target) -> Bool) -> List<Int> {
  List.filled_by(@all.size, at => at).filter(at => @targets[at] is some(to) and is_wanted(to))
}

fn Model.at(self, address: [Step]) -> List<Int> { @positions(to => to.address == address) }

fn Model.under(self, address: [Step]) -> List<Int> {
  @positions(to => to.address.starts_with(address))
}

// Returns the ranks of a list's rows, smallest first, without those that are skipped.
fn Model.rows(self, list: [Step]) -> List<Int> {
  var ranks = List<Int>()
  for at in @under(list) {
    some(:row(n, max_rows)) = @targets[at]?.address.get(list.size) else continue
    if not @is_skipped(list + [Step.row(n, max_rows)]) { ranks.push_unique(n) }
  }

  ranks.sorted()
}

// If an address isn't read, returns the outermost group that's left out around it, or list that
// skips its row or has no room for it.
pub fn Model.unread_at(self, address: [Step]) -> [Step]? {
  for i, step in address {
    if @is_skipped(address[..i + 1]) {
      return address[..if step is :field(_) { i + 1 } else { i }]
    }

    if step is :row(n, max_rows) and @rows(address[..i]).count(other => other < n) >= max_rows {
      return address[..i]
    }
  }

  none
}

pub fn Model.path(self, address: [Step]) -> Text {
  spell(List.filled_by(address.size, i => match address[i] {
    :field(name) => name
    :row(n, _) => "{@rows(address[..i]).count(other => other < n)}"
  }))
}

// Returns an address as the page spelled it, going by the first input of the innermost row.
fn Model.name(self, address: [Step]) -> Text {
  row_end = (address.find_last_where(step => step is :row(_, _)) else return @path(address)) + 1
  first = @all[@under(address[..row_end])[0]]
  spell(
    first.steps[..row_end] + address[row_end..].filter_map(step => match step {
      :field(name) => some(name)
      :row(_, _) => none
    })
  )
}

fn is_inside(inner: [Text], outer: [Text]) -> Bool {
  0 < outer.size < inner.size and inner.starts_with(outer)
}

// Returns what an entry's text is. A good one is different for each entry, so a swap would show.
fn typed_text(typed: Typed, kind: Kind, at: Size) -> Text {
  match (typed, kind) {
    (:blank, _) => " "
    (:off, _) => "off"
    (:word | :upload, _) => "word {at}"
    (:good, :text) => "line\r\n{at}"
    (:good, :checkbox) => "on"
    (:good, :date) => "{2000 + at}-01-31"
    (:good, :choice(_)) => "{at % 2}"
    (:good, _) => "{at}"
  }
}

const preset_number = 99

// Where it can be, a default is spelled differently from the entries that have its value.
pub table default_text(kind: Kind) -> Str {
  :text                   => "line\n99"
  :integer or :decimal(_) => "+099.0"
  :date                   => " 2099-01-31"
  :choice(_)              => "1"
  :checkbox               => checked_default
  :file                   => ""
}

fn Model.number(self, at: Size) -> Size {
  if @all[at].is_preset { preset_number } else { at }
}

fn Model.text(self, at: Size) -> Text {
  typed_text(@all[at].typed, kind_of(@targets[at]), @number(at))
}

fn kind_of(target: Target?) -> Kind {
  if target?.shape is some(:single(kind, _, _)) { kind } else { :text }
}

table content_problem(typed: Typed, kind: Kind) -> Problem? {
  :upload       | :file                   => none
  :upload       | _                       => :unexpected_file
  :blank        | _                       => none
  _             | :file                   => :not_a_file
  :good         | _                       => none
  _             | :text                   => none
  :off          | :checkbox               => none
  :word         | :checkbox               => :not_a_checkbox
  :off or :word | :integer or :decimal(_) => :not_a_number
  :off or :word | :date                   => :not_a_date
  :off or :word | :choice(_)              => :not_a_choice
}

// Returns what's wrong with an entry, apart from being blank.
pub fn Model.refusal(self, at: Size) -> Problem? {
  if @is_clashing(at) { return :clash }
  target = try @targets[at]
  if @unread_at(target.address) is not none { return none }
  if target.misfit is some(problem) { return problem }
  if @at(target.address).size > 1 and kind_of(target) is not :checkbox { return :repeated }
  content_problem(@all[at].typed, kind_of(target))
}

// What a form holds: its values, and the errors for its blank inputs and its absent ones.
pub data Expected { values: List<Text> = [], blanks: List<Int> = [], absent: List<Text> = [] }

pub fn Model.expand(self, shape: Shape, address: [Step], edit expected: Expected) {
  match shape {
    :optional_record(_) if @under(address).all(at => @is_blank(at)) =>
      expected.values.push("{@path(address)}=")
    :record(fields) | :optional_record(fields) => for field in fields {
      @expand(field.shape, address + [Step.field(field.name)], edit expected)
    }
    :list(row, rules) => {
      sent = @rows(address).map(n => address + [Step.row(n, rules.max_rows)])
      kept = sent.filter(inner => @unread_at(inner) is none)
      expected.values.push("{@path(address)} has {kept.size}")
      is_unfilled = @under(address).all(at => {
        inner = (@targets[at] else return false).address.first_items(address.size + 1)
        inner.size > address.size and (@is_skipped(inner) or @is_deleted(inner))
      })

      if rules.is_required and is_unfilled and @remains(address, :required) {
        expected.absent.push(@error_at(address, :required))
      }

      if sent.size > rules.max_rows { expected.absent.push(@error_at(address, :too_many_rows)) }
      for inner in kept {
        if @is_deleted(inner) { expected.values.push("{@path(inner)} is deleted") }
        @expand(row, inner, edit expected)
      }
    }
    :single(kind, is_required, default) => {
      sent = @at(address)
      is_refused = sent.any(at => @refusal(at) is not none)
      filled = sent.first_where(at => @is_filled(at, kind))
      takes_default =
        default != "" and sent.all(at => @all[at].typed is :blank) and kind is not :checkbox
      shown = if is_refused {
        ""
      } else if takes_default {
        shown_default(kind)
      } else {
        @shown(filled, kind)
      }

      expected.values.push("{@path(address)}={shown}")
      is_missing = not is_refused and filled is none and not takes_default
      if is_required and is_missing and @remains(address, :required) {
        if sent.last() is some(at) {
          expected.blanks.push(at)
        } else {
          expected.absent.push(@error_at(address, :required))
        }
      }
    }
  }
}

fn Model.error_at(self, address: [Step], problem: Problem) -> Text {
  "{@name(address)} {@path(address)} {problem.name}"
}

fn Model.is_filled(self, at: Size, kind: Kind) -> Bool {
  if kind is :checkbox { @all[at].typed is :good } else { @all[at].typed is not :blank }
}

fn Model.shown(self, filled: Int?, kind: Kind) -> Text {
  if kind is :checkbox { return "{filled is not none}" }
  at = filled else return ""
  match kind {
    :file => "file {at}"
    :decimal(_) => "{@number(at) * 100} hundredths"
    else => @text(at)
  }
}

fn shown_default(kind: Kind) -> Text {
  match kind {
    :text => default_text(kind)
    :decimal(_) => "{preset_number * 100} hundredths"
    else => typed_text(:good, kind, preset_number)
  }
}

// Returns each entry's name and text, and whether it's a file.
pub fn Model.entries(self) -> List<(Text, Text, Bool)> {
  List.filled_by(@all.size, at => {
    sent = @all[at]
    (spell(sent.steps) + sent.stray, @text(at), sent.typed is :upload)
  })
}
