// Has the types of a decoded record, and says when one fits its description and is complete.

import time
import ./description { DeleteMark, Field, Kind, Places, Shape }

pub type Value =
  | empty  // A single value that's unfilled or has an error, or a blank optional record.
  | text(Text)
  | integer(Int)
  | decimal(Amount)
  | date(time.Date)
  | checkbox(Bool)
  | file(Size)  // The position of the entry that holds it.
  | record(List<Member>)
  | list(List<Value>)
  | deletion(List<Member>)  // A list's row whose delete mark is checked.

// An exact number. With two places, 12.50 is 1250 units.
pub data Amount { units: Int, places: Places }

pub data Member { name: Text, value: Value }

// Whether a single value would meet `required`.
pub fn Value.is_filled(self) -> Bool { self is not (:empty | :checkbox(false)) }

// Whether a value has the described shape all the way down, with no list over its limit. A single
// value or an optional record may be empty.
pub spec fn fits(value: Value, shape: Shape) -> Bool {
  match shape {
    :single(kind, _, _) => value is :empty or has_kind(value, kind)
    :record(fields) => value is :record(members) and members_fit(members, fields)
    :optional_record(fields) =>
      value is :empty or value is :record(members) and members_fit(members, fields)
    :list(row, rules) => value is :list(items)
      and items.size <= rules.max_rows
      and every item in items { row_fits(item, row, rules.mark) }
  }
}

// A row is a deletion just if its own mark is true, and then it still has the row's fields.
pub spec fn row_fits(item: Value, row: Shape, mark: DeleteMark?) -> Bool {
  :record(fields) = row else return fits(item, row)
  match item {
    :record(members) => members_fit(members, fields) and is_marked_as(false, members, fields, mark)
    :deletion(members) => mark is not none
      and members_fit(members, fields)
      and is_marked_as(true, members, fields, mark)
    else => false
  }
}

pub spec fn is_marked_as(
  is_on: Bool,
  members: [Member],
  fields: [Field],
  mark: DeleteMark?,
) -> Bool {
  members.size == fields.size and every i in 0..fields.size {
    if mark?.name == fields[i].name and fields[i].shape is :single(:checkbox, _, "") {
      (members[i].value is :checkbox(true)) == is_on
    }
  }
}

// Whether a record has the described fields, and no others.
pub spec fn members_fit(members: [Member], fields: [Field]) -> Bool {
  members.size == fields.size and every i in 0..fields.size {
    members[i].name == fields[i].name and fits(members[i].value, fields[i].shape)
  }
}

pub spec fn has_kind(value: Value, kind: Kind) -> Bool {
  match kind {
    :text => value is :text(_)
    :integer => value is :integer(_)
    :decimal(places) => value is :decimal(amount) and amount.places == places
    :date => value is :date(_)
    :choice(options) => value is :text(text) and options.offers(text)
    :checkbox => value is :checkbox(_)
    :file => value is :file(_)
  }
}

// Whether all that's required is there, and each checkbox is either checked or unchecked.
pub spec fn is_complete(value: Value, shape: Shape) -> Bool {
  match shape {
    :single(:checkbox, is_required, _) => value is :checkbox(is_on) and (is_on or not is_required)
    :single(kind, is_required, _) => has_kind(value, kind) or not is_required
    :record(fields) => value is :record(members) and members_complete(members, fields, none)
    :optional_record(fields) =>
      value is :empty or value is :record(members) and members_complete(members, fields, none)
    :list(row, rules) => value is :list(items)
      and (not rules.is_required or any item in items { item is not :deletion(_) })
      and every item in items { is_complete_row(item, row, rules.mark) }
  }
}

// A deletion only needs its key.
pub spec fn is_complete_row(item: Value, row: Shape, mark: DeleteMark?) -> Bool {
  if item is :deletion(members) and row is :record(fields) {
    members_complete(members, fields, mark)
  } else {
    is_complete(item, row)
  }
}

pub spec fn members_complete(members: [Member], fields: [Field], deleted_by: DeleteMark?) -> Bool {
  members.size == fields.size and every i in 0..fields.size {
    is_excused(fields[i], deleted_by) or is_complete(members[i].value, fields[i].shape)
  }
}

// Whether a field is in a deletion, and isn't its key. `deleted_by` is none for any other record.
pub spec fn is_excused(field: Field, deleted_by: DeleteMark?) -> Bool {
  deleted_by is some(mark) and mark.key != field.name
}
