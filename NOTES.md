# Notes

## Open questions
There are none.

## Rules that must always hold
1. A field that I didn't describe never reaches my record, and never makes a row.
2. Rows come in the order of their numbers, with no gaps, and a huge number makes only one row.
3. A name used as both a single value and a group is an error, whichever comes first, also past a
   list's limit.
4. In a form with no errors, every row and group that's there, outside deletions, has all of its
   required values. Each value has the type that I described.
5. Each error points at the input that caused it, even after rows were renumbered.
6. I get back every entry as it was sent, in order, also past a list's limit, so nobody has to type
   anything twice.
7. A checkbox is true only if it was sent a word that checks it. One that wasn't sent, or has only
   white space, is unchecked, whatever its default.
8. No list in my record has more rows than its limit, and rows are never left out for the limit
   without an error. Limits change nothing in a form whose lists are all within them.
9. A row or group is left out as blank only if all of it is blank, so nothing that a person filled
   in vanishes that way. It never is if a box in it starts checked, was sent, and reads as
   unchecked.
10. A row is a deletion just if its own mark reads as true.
11. A default never replaces a value that a person typed, hides an error in one, makes a row or
    brings an optional group into the record. There are two exceptions. The unchecked box of rule 9
    keeps its row or group. And an entry that reads as its default is blank even if it's repeated,
    so a row with only `qty=1&qty=1` may be skipped, and then has no `repeated`.

## Other rules
These are the rules that neither SPEC.md nor README.md gives.

### Names
- A clash is an error even if its names aren't described, as in `x=1&x[y]=2`, and even in a blank
  row or group.
- A group that's sent for a single value, or a single value for a group, is an error.
- A group that isn't optional is always in the record, so its required fields are required even if
  none of it was sent.

### Values
- A single value that's sent twice is an error on both entries, even if they agree. A checkbox may
  repeat, and is checked if any copy is and none has an error.
- A checkbox is checked by `on`, `1`, `true` or `yes`, and unchecked by `off`, `0`, `false` or `no`,
  in any case. Other words are errors. A required checkbox has to be checked.
- Numbers, dates and checkboxes may have white space around them. A choice may not.
- A number has an optional sign and a `.` for its point, with no exponent or separators. Zeros past
  its places are fine, so `7.0` is an integer. Its units have to fit in 64 bits.

### Rows
- A row number has only digits. Anything else in its place is an error, and so is `[]` in a list of
  groups or of lists. Rows with no number keep the order that they were sent in.
- `7` and `007` are the same row, so `l[7][x]` and `l[007][x]` are copies. Only a described list has
  rows, so anywhere else they're different names.
- A row exists if any of its described inputs was sent, unless it's skipped as blank.
- An entry may be blank even if it's repeated or past an inner list's limit. One that names no
  single value never is, so `lines[0][item][x]=`, `lines[0]=` and `billing[phones][new]=` keep their
  row or group, and their errors.
- An entry that makes no row, such as `lines[new][n]`, doesn't count toward its list's limit, and
  has its own error even if the list is over that limit.
- `too_many_rows` has the name, the path and the place among the errors that the list's `required`
  would have. So it follows the entries' errors, and comes before those for what its rows lack.
- A required list that has only deletions doesn't get `required` if it was also sent an entry that
  makes no row, or a row past its limit. Those have their own errors.
- A mark with an error deletes nothing, and a row past its list's limit is never a deletion.
- A deletion's values take their defaults. The errors that it keeps are in their usual order, and
  include `required` if its key is required.

### Bodies
- A value that isn't UTF-8 is an error of its input. A name that isn't UTF-8, a stray `%` in a
  URL-encoded body, broken multipart syntax or a part with an empty name fails the whole body.
- A URL-encoded body is read as UTF-8, whatever its `charset` says, and only `&` separates its
  pairs.
- A text part that says it's Latin-1 is converted to UTF-8. A part whose text is in doubt fails the
  body: it's in base64 or the like, it says it's Latin-1 but reads as UTF-8, or it or a `_charset_`
  field names another charset. Plain ASCII may still be labeled windows-1252.
- `%22`, `%0D` and `%0A` in a part's name are unescaped, since browsers write a quote or a line
  break that way. A name that parsers read differently fails the body: one that starts with `=?`, or
  has `\\`, U+FFFD, or both `\"` and `;`. Go's multipart writer sends a backslash as `\\`, and a
  quote as `\"`.
- A part whose file name is empty is a text if it has any content. Otherwise it's a file input that
  was left empty, and isn't among the entries.
- A file's name keeps any folders, such as `../`, and has U+FFFD for bytes that aren't UTF-8 and for
  each control character, including a tab and U+0080 to U+009F. But a raw NUL, CR or LF in it fails
  the body. A CR LF before a space or a tab doesn't, since it only folds the header, and is dropped.
- U+001B in a file's content type fails the body.

### Descriptions
- A description is refused if it nests deeper than the JSON reader allows, about 125 groups. So is
  one that holds itself, as a comment with a list of comments would.
- A description is refused if a field's name, a choice's option or a default isn't UTF-8.
