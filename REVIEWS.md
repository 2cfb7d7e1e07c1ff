# Reviews

## 2027-01-06, at db17782
I found one small bug, in a file's name, and none in how records, rows and errors are built.

### What I tried
All of it went through the Go package, from a caller that isn't committed.
- About 150 odd bodies and descriptions: the edges of numbers and dates, spellings of row numbers,
  clashes, odd file names and content types, and defaults with skipped rows, optional groups,
  deletions and limits.
- 20,000 bodies from Go's multipart writer, on eight goroutines, with parts that end near 64 KiB and
  content that resembles the boundary. Each came back exactly, and was refused when it was cut short.
- A 1 GB file, 100,000 files, and 20 MB or more of padding, folded headers, near boundaries or
  zeros. None took over 1.2 s. A 10 MB order took as long with a default as without.
- A good, a bad and a malformed order on the order page.

### Bugs
1. **A file's name keeps some control characters.** With `Group{"f": File{}}`, send a part with
   `name="f"; filename="a<U+009B>b"`, where that character is in UTF-8. The name should be
   `a<U+FFFD>b`, since NOTES.md says that it "has U+FFFD for control characters". It came back
   unchanged, with no error. So did a tab, and each of U+0080 to U+009F, which include a line break
   and the start of a terminal's escape sequence. A NUL, a CR or an LF fails the whole body instead.
   This only hurts a server that relies on that rule to log or print a name.

### For the owner to decide
These follow the rules as they're written, but could hurt someone.
1. **A box whose default is `on` is blank whether it's checked or not.** With
   `"p": OptionalGroup{"news": Checkbox{Default: "on"}}`, `p[news]=on`, `p[news]=off` and an empty
   body all give a nil `p` and no errors. So the record can't tell who opted out. And for
   `p[news]=on`, the input's `Checked` is false, so a page that's drawn again loses the tick. Should
   a sent `off` keep the group, or should such a description be refused?
2. **A person who really wants the defaults loses the row.** With a list that skips blank rows, of
   choices whose default is `mon`, `days[]=mon&days[]=tue` gives only `tue`, and no error. README.md
   warns of that, but not that it happens to a row whose fields all have defaults. With the defaults
   `M` and `1`, `l[0][size]=M&l[0][qty]=1&l[1][size]=L&l[1][qty]=1` orders only the L. Should such a
   list be refused?
3. **An empty hidden input can give consent.** With `Checkbox{Required: true, Default: "on"}`,
   `agree=` gives true and no error. That's what a page with an empty hidden input sends when the
   person unchecks the box. README.md warns of it. Should white space leave a box unchecked?
4. **A default can hide `repeated`,** as NOTES.md's second open question says. In a list that skips
   blank rows, `l[0][qty]=1&l[0][qty]=1` has that error with no default, and no row or error with
   the default `1`. Little is lost, but rule 13 has no such exception.
5. **Many options in nested lists are slow.** With a list of lists of choices, 40,000 options, the
   last as the default, and the default limits, a hostile `l[0]&l[0]&…&l[1]&…` with 1,000 of each
   name took 12 s for 1 MB, and 78 s for 7 MB. With no default, 1 MB took 0.1 s, or 6 s if it sent
   the last option. README.md's table only has a flat list of such choices, at 0.3 s.

I also tried the gaps that you've already settled, and each acts as NOTES.md says: an empty file
input, a list of checkboxes, a blank row in a required list, and the key of an inner deletion.

## 2027-01-07, at bf95fed
I found no new bug. The code hasn't changed since the review above, and its bug is still there.

### What I tried
I looked where that review didn't, through Go callers that aren't committed.
- Uploads with odd file names from curl, Node and Python's requests, and about 90 handwritten
  multipart layouts, with `filename*`, charsets, quoting and stray boundaries.
- 1.5 million damaged multipart bodies and 500,000 random URL-encoded ones, beside Go's own readers.
  None stopped the library, and where both accepted a body, their names and contents agreed.
- 100,000 random descriptions, each with a shuffled body that was built from a known record. Each
  record, path and error came back exactly, on eight goroutines. A tenth of those, and of the bodies
  above, also passed under Go's race detector and `cgocheck2`.
- Rules 12 and 15, against builds from before the options and before defaults. All three gave the
  same answers for 100,000 random bodies, and took about as long for 3 to 100,000 rows.
- Descriptions with every depth that's allowed, a million options, 30,000 fields, odd names and nil
  shapes. A file of over 2 GiB, and 20 bodies of 20 MB or more that might have been quadratic.
- README.md's release command, and a separate module that uses the package.
- 15 odd orders on the order page. If one was drawn again, I sent that page back as it was.

### For the owner to decide
1. **The order page drops lines when it's drawn again.** Send 1,005 good lines. The page says "lines
   has too many rows", and shows the first 1,000. Pressing Order again then succeeds, without the
   last five. A line that's sent as `lines[new][item]=Mug` goes the same way, after "must have a row
   number". README.md warns of the first, but it also offers this handler as the one to start from.
   Should the page show what it left out?
2. **A huge row number is copied into the error of each missing field.** With a list whose rows have
   2,000 required texts, the single entry `l[99…9][f0]=x` of 1 MB took 3 s and 4.1 GB, even with
   `MaxRows: 1`. README.md's table has 2.3 GB for as many fields and ten times the body. With 100
   fields, 1 MB took 220 MB, and 10 MB took 2.1 GB. Should the table have this case, or should such
   an error have a shorter `Name`?
3. **A default hides a mistake in a page's names.** With a required `qty` whose default is `1`,
   `l[0][item]=Pen&l[0][qty=50` orders one pen, with no error. Without the default, it gives
   `required`. NOTES.md says that a name with a stray bracket is ignored. Should it be an error?
4. **A file's name can change, or fail the whole body.** NOTES.md has such rules only for a part's
   name. From curl, Node and requests, `a\\b.txt` came back as `a\b.txt`, `50%22.txt` as `50".txt`,
   and a line break as `%0A`. From Go's writer, a file called `12" pizza; size=L.jpg` gave
   `ErrMalformed`, so none of the form came back. Clients escape names in different ways, so this
   may be the best reading. Should NOTES.md say so?
5. **A default of several lines needs `\r\n`,** since that's what a browser sends for a line break.
   With `Text{Default: "a\nb"}`, a spare row that sends `a%0D%0Ab` isn't blank, and gets `required`
   for its other fields. That's the trouble that defaults were meant to end. Should README.md warn
   of it?
6. **The package can't be vendored.** In a module that's set up as README.md says, `go mod vendor`
   succeeds, and then `go build` fails with "lib/nestform.h: No such file or directory". README.md
   doesn't promise that it works. Should it?
