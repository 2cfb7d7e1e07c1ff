# Notes

## Open questions
- Should a file's content type have U+FFFD for control characters, as its name does? It can hold a
  tab, or U+0080 to U+009F, which could reach a log in the same way. The ticket only names the
  file's name, and says that every other answer stays, so I left it as it was sent.

## Rules that must always hold
1. A field that I didn't describe never reaches my record, and never makes a row.
2. Rows come in the order of their numbers, with no gaps, and a huge number makes only one row.
3. A name used as both a single value and a group is an error, whichever comes first, also past a
   list's limit.
4. In a form with no errors, every row and group that's there, outside deletions, has all of its
   required values. Each value has the type that I described.
5. Each error points at the input that caused it, even after rows were renumbered.
6. I get back every entry as it was sent, in order, also past a list's limit, so nobody has to type
   anything twice.
7. A checkbox is true only if it was sent a word that checks it. One that wasn't sent, or has only
   white space, is unchecked, whatever its default.
8. No list in my record has more rows than its limit, and rows are never left out for the limit
   without an error.
9. A form whose lists are all within their limits has the same record, entries and errors as it
   would with no limits.
10. A row or group is left out as blank only if all of it is blank, so nothing that a person filled
    in vanishes that way. It never is if a box in it starts checked, was sent, and reads as
    unchecked.
11. A row is a deletion just if its own mark reads as true.
12. A description that skips no rows, and has no optional group or delete mark, gives the answers
    that it would if those options didn't exist, as fast.
13. A default never replaces a value that a person typed, or hides an error in one, except that an
    entry that reads as its default is blank even if it's repeated. So a row with only
    `qty=1&qty=1` may be skipped, and then has no `repeated`.
14. A default never makes a row, or brings an optional group into the record, except that a box
    whose default checks it does if it was sent and reads as unchecked.
15. A description with no defaults gives the answers that it would if defaults didn't exist, as
    fast.

## Other rules
- A clash is an error even if its name isn't described, as in `x=1&x[y]=2`, and then it has no path.
  Any other field that isn't described is ignored, and stays among the entries.
- A name with a stray bracket, such as `a[b` or `a[b]c`, matches no field and clashes with nothing,
  so it's ignored.
- Every entry in a clash gets that error and no other, and gives no value.
- A group that's sent for a single value, or a single value for a group, is an error.
- A single value that's sent twice is an error on both entries, even if they agree. A checkbox may
  repeat, and is checked if any copy is, so a page can pair it with a hidden input.
- A checkbox is checked by `on`, `1`, `true` or `yes`, and unchecked by `off`, `0`, `false` or `no`,
  in any case. Other words are errors. A required checkbox has to be checked.
- An input with only white space is blank. Numbers, dates and checkboxes may have it around them,
  text keeps it, and a choice has to match exactly.
- The values in a deletion take their defaults, as in any row.
- A number has an optional sign and a `.` for its point, with no exponent or separators. Zeros past
  its places are fine, so `7.0` is an integer. Its units have to fit in 64 bits.
- A row number has only digits, and `7` and `007` are the same row. Anything else in its place is
  an error, and so is `[]` in a list of groups or of lists.
- A row clashes under any spelling, as in `lines[7]=1&lines[007][n]=2`. Only a described list has
  rows, so anywhere else `7` and `007` are different names.
- Rows with no number follow the numbered ones, in the order that they were sent.
- A row exists if any of its described inputs was sent, even blank, unless its list skips blank
  rows. So a row that has only unchecked checkboxes or empty file inputs needs a hidden, described
  input to be kept.
- A list's limit counts the rows that exist, deletions too, whatever their numbers. An entry that
  makes no row, such as `lines[new][n]`, isn't counted, and has its own error even if the list is
  over its limit.
- `too_many_rows` has the name, the path and the place among the errors that the list's `required`
  would have. So it follows the entries' errors, and comes before those for what its rows lack.
- In `Inputs()`, the entries that are past a list's limit or in its skipped rows are under the
  list's path, with its errors. Those of a blank optional group are under the group's.
- A list of checkboxes closes its gaps like any list, so `days[0]=on&days[2]=on` gives two checked
  rows.
- A required list needs one row that isn't skipped or a deletion. If it doesn't skip blank rows, a
  blank one will do, so `tags[]=` gives `[nil]` and no error, unless the row is required too.
- A required list that has only deletions doesn't get `required` if it was also sent an entry that
  makes no row, or a row past its limit. Those have their own errors.
- A group that isn't optional is always in the record, so its required fields are required even if
  none of it was sent.
- An entry is blank if it names a single value, isn't a file or in a clash, and has only white space
  or a word that unchecks its checkbox, or reads as the same value as its default. It may repeat.
  `lines[0][item][x]=`, `lines[0]=` and `billing[phones][new]=` name no single value, so they aren't
  blank, and they keep their errors.
- But a box whose default checks it is blank just if it reads as checked, taking all of its copies
  together. `l[7][x]` and `l[007][x]` are copies, and each `days[]` is a box of its own.
- A row or group is blank if all of its described entries are, at any depth, whatever the limits.
  Names in it that aren't described may still clash with each other, and that's still an error.
- A mark with an error deletes nothing, and a row past its list's limit is never a deletion.
- A deletion keeps only a clash, `too_many_rows` and the errors of its own key, at any depth, in
  their usual order. That includes `required`, if the key is required. It doesn't keep those of the
  keys of deletions inside it.
- A multipart file input that was left empty counts as not sent. It isn't among the entries, and
  makes no row.
- A part whose file name is empty is a text if it has any content.
- `%22`, `%0D` and `%0A` in a part's name are unescaped, since browsers write a quote or a line
  break that way.
- A file's name keeps any folders, such as `../`, and has U+FFFD for bytes that aren't UTF-8 and
  for each control character, including a tab and U+0080 to U+009F.
- But a raw NUL, CR or LF in a file's name fails the whole body. A CR LF before a space or a tab
  doesn't, since it only folds the header, and is dropped.
- A text part that says it's Latin-1 is converted to UTF-8.
- A value that isn't UTF-8 is an error of its input. A name that isn't UTF-8, a stray `%` in a
  URL-encoded body, broken multipart syntax or a part with an empty name fails the whole body.
- So does a part's name that parsers read differently: one that starts with `=?`, or has `\\`,
  U+FFFD, or both `\"` and `;`. Go's multipart writer sends a backslash as `\\`, and a quote as
  `\"`.
- So does a part whose text is in doubt: it's in base64 or the like, it says it's Latin-1 but reads
  as UTF-8, or it or a `_charset_` field names another charset. Plain ASCII may still be labeled
  windows-1252.
- A URL-encoded body is read as UTF-8, whatever its `charset` says, and only `&` separates its
  pairs.
- A description is refused if it nests deeper than the JSON reader allows, about 125 groups. So is
  one that holds itself, as a comment with a list of comments would.
- A description is refused if a field's name, a choice's option or a default isn't UTF-8.
