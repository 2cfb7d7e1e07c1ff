# Reviews

## 2027-01-06, at db17782
I found one small bug, in a file's name, and none in how records, rows and errors are built.

### What I tried
All of it went through the Go package, from a caller that isn't committed.
- About 150 odd bodies and descriptions: the edges of numbers and dates, spellings of row numbers,
  clashes, odd file names and content types, and defaults with skipped rows, optional groups,
  deletions and limits.
- 20,000 bodies from Go's multipart writer, on eight goroutines, with parts that end near 64 KiB and
  content that resembles the boundary. Each came back exactly, and was refused when it was cut short.
- A 1 GB file, 100,000 files, and 20 MB or more of padding, folded headers, near boundaries or
  zeros. None took over 1.2 s. A 10 MB order took as long with a default as without.
- A good, a bad and a malformed order on the order page.

### Bugs
1. **A file's name keeps some control characters.** With `Group{"f": File{}}`, send a part with
   `name="f"; filename="a<U+009B>b"`, where that character is in UTF-8. The name should be
   `a<U+FFFD>b`, since NOTES.md says that it "has U+FFFD for control characters". It came back
   unchanged, with no error. So did a tab, and each of U+0080 to U+009F, which include a line break
   and the start of a terminal's escape sequence. A NUL, a CR or an LF fails the whole body instead.
   This only hurts a server that relies on that rule to log or print a name.

### For the owner to decide
These follow the rules as they're written, but could hurt someone.
1. **A box whose default is `on` is blank whether it's checked or not.** With
   `"p": OptionalGroup{"news": Checkbox{Default: "on"}}`, `p[news]=on`, `p[news]=off` and an empty
   body all give a nil `p` and no errors. So the record can't tell who opted out. And for
   `p[news]=on`, the input's `Checked` is false, so a page that's drawn again loses the tick. Should
   a sent `off` keep the group, or should such a description be refused?
2. **A person who really wants the defaults loses the row.** With a list that skips blank rows, of
   choices whose default is `mon`, `days[]=mon&days[]=tue` gives only `tue`, and no error. README.md
   warns of that, but not that it happens to a row whose fields all have defaults. With the defaults
   `M` and `1`, `l[0][size]=M&l[0][qty]=1&l[1][size]=L&l[1][qty]=1` orders only the L. Should such a
   list be refused?
3. **An empty hidden input can give consent.** With `Checkbox{Required: true, Default: "on"}`,
   `agree=` gives true and no error. That's what a page with an empty hidden input sends when the
   person unchecks the box. README.md warns of it. Should white space leave a box unchecked?
4. **A default can hide `repeated`,** as NOTES.md's second open question says. In a list that skips
   blank rows, `l[0][qty]=1&l[0][qty]=1` has that error with no default, and no row or error with
   the default `1`. Little is lost, but rule 13 has no such exception.
5. **Many options in nested lists are slow.** With a list of lists of choices, 40,000 options, the
   last as the default, and the default limits, a hostile `l[0]&l[0]&…&l[1]&…` with 1,000 of each
   name took 12 s for 1 MB, and 78 s for 7 MB. With no default, 1 MB took 0.1 s, or 6 s if it sent
   the last option. README.md's table only has a flat list of such choices, at 0.3 s.

I also tried the gaps that you've already settled, and each acts as NOTES.md says: an empty file
input, a list of checkboxes, a blank row in a required list, and the key of an inner deletion.
