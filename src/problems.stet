// Lists the errors that a form can have.

// What can be wrong with an input. A case's name is its code in Go, and its message is worded to be
// shown beside the input.
pub table Problem | message: Str {
  required        | "is required"
  clash           | "is used as both a single value and a group"
  not_single      | "must be a single value"
  not_a_group     | "must be a group of values"
  not_a_row       | "must have a row number"
  too_many_rows   | "has too many rows"
  repeated        | "was sent more than once"
  not_utf8        | "isn't valid text"
  not_a_number    | "must be a number"
  not_whole       | "must be a whole number"
  too_many_places | "has too many decimal places"
  out_of_range    | "is out of range"
  not_a_date      | "must be a date, as in 2027-01-31"
  not_a_choice    | "isn't one of the choices"
  not_a_checkbox  | "must be checked or unchecked"
  not_a_file      | "must be a file"
  unexpected_file | "can't be a file"
}
