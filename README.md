# nestform
nestform is a library for Go servers whose web forms have rows and groups, such as an order with
several lines. A browser sends such a form as flat pairs with bracketed names, like
`lines[2][quantity]=1`. You describe the fields that you expect, and nestform turns a URL-encoded or
multipart body into a nested record of typed values. It attaches each error to the input that caused
it, and returns all that was typed, so that you can show the form again.

The decoder is written in Stet, a language whose compiler proves claims about code, and Go calls it
through cgo. The last two sections say [what's proved](#whats-proved) and
[what's only tested](#whats-only-tested).

## A first program
You need Stet, Go 1.24 or later, and a C compiler. Run these commands at the top of this repository.
They build the library, and make a Go module beside the repository that uses it.

```sh
stet release nestform.stet --lib c -o hosts/go/lib
package="$PWD/hosts/go"
mkdir ../firstform
cd ../firstform
go mod init firstform
go mod edit -require=nestform@v0.0.0 -replace=nestform="$package"
```

Save this program there as main.go. It decodes an order whose second line has a mistake.

```go
package main

import (
	"errors"
	"fmt"
	"log"

	"nestform"
)

func main() {
	decoder, err := nestform.New(nestform.Group{
		"customer": nestform.Text{Required: true},
		"lines": nestform.List{Of: nestform.Group{
			"quantity": nestform.Integer{Required: true},
			"gift":     nestform.Checkbox{},
		}},
	})
	if err != nil {
		log.Fatal(err)
	}

	body := "customer=Ann&is_admin=1&lines[2][quantity]=1&lines[2][gift]=on&lines[70][quantity]=two"
	form, err := decoder.Decode("application/x-www-form-urlencoded", []byte(body))
	if errors.Is(err, nestform.ErrInvalid) {
		fault := form.Errors[0]
		fmt.Println(fault.Name, fault.Message)
		fmt.Println(fault.Path, "was", form.Inputs()[fault.Path].Text)
	} else if err != nil {
		log.Fatal(err)
	}
	fmt.Println(form.Record)
}
```

Then `go run .` prints this:

```text
lines[70][quantity] must be a number
lines[1][quantity] was two
map[customer:Ann lines:[map[gift:true quantity:1] map[gift:false quantity:<nil>]]]
```

Rows 2 and 70 became rows 0 and 1. `is_admin` wasn't described, so it isn't in the record.

In a server, call `New` once, and pass each request's `Content-Type` and body to `Decode`.
hosts/go/orderform/main.go has a whole handler to start from. In hosts/go, `go run ./orderform`
serves its order page at http://127.0.0.1:8080, and `go test ./...` runs the Go tests.

## Describing a form
A description is a `Group`, which gives each field one of these shapes.

| Shape | It's sent as | In the record |
|-|-|-|
| `Text` | `note=Hi` | `string`, as it was typed |
| `Integer` | `quantity=-3` | `int64` |
| `Decimal{Places: 2}` | `price=12.5` | `Amount{Units: 1250, Places: 2}`, never rounded |
| `Date` | `due=2027-01-31` | `time.Time`, at midnight UTC |
| `Choice{Options: …}` | `size=large` | `string` |
| `Checkbox` | `gift=on`, or nothing | `bool` |
| `File` | a multipart file | `*Upload` |
| `Group{…}` | `address[city]=…` | `Record`, which is a `map[string]any` |
| `OptionalGroup{…}` | the same | `Record`, or `nil` if it's blank |
| `List{Of: …}` | `lines[7][item]=…`, and for single values also `tags[]=…` or `tags=…` | `[]any` |

The first seven are *single values*, and any shape but a group can be `Required`. A single value
that has an error is `nil`. One that wasn't sent, or has only white space, is `false` if it's a
checkbox. Any other takes its [default](#defaults), or is `nil` if it has none. NOTES.md has the
finer rules, such as how a number may be written.

**Give a row a hidden, described input if it has only checkboxes or files.** Otherwise a row that's
left empty was never sent, and is dropped with no error, even if its fields are required.

**To ask "which days?", use a list of choices,** such as `List{Of: Choice{Options: days}}`, and give
each box the name `days[]` and its day as its value. A list of checkboxes closes its gaps like any
list, so `days[0]=on&days[2]=on` gives two checked rows, and doesn't say which they were.

## Showing a form again
`Decode` returns the record, every entry as it was sent, and the errors. If there are any errors, it
also returns `ErrInvalid`. Each entry and error has a `Name`, as the page sent it, and a `Path`,
with rows counted from 0 as they are in the record. An error has an English `Message`, and a `Code`
for your own wording. src/problems.stet lists the codes.

To draw the form again, loop over the record's rows, and look each path up in `form.Inputs()`. Draw
a checkbox from its input's `Checked`, which is true just if the record has `true` there, since its
`Text` may be that of a hidden input beside it.

## Defaults
Any single value but a `File` can have a `Default`. Write it as the text that a page would send, and
it's read by the field's usual rules. An empty one means that there's none. `New` refuses one that's
only white space, can't be read, or belongs to a `DeleteMark` or a `Key`.

A value that wasn't sent, or has only white space, takes its default, which meets `Required` as a
typed value would. A value with any other error is still `nil`. Entries and an input's `Text` are
always what was sent, so it's up to your page to show a default.

**A checkbox never takes its default.** It's `false` if it wasn't sent or has only white space,
since that's what a page sends for a box that a person unchecks. `Default: "on"` only says that the
box starts checked.

## Blank rows and optional groups
A page often has a spare row, or a section that needn't be filled in. You can have these left out
when they're blank, at any depth.

- A list with **`SkipBlank`** leaves its blank rows out. They leave no gap, have no errors and don't
  count toward `MaxRows`. Their entries come back with the list's path.
- An **`OptionalGroup`** is `nil`, with no errors, if it's blank or wasn't sent. Its entries then
  have the group's path. Otherwise it's checked like any group. A list's row can't be one.

A row or a group is *blank* if all of its described entries are, at any depth. An entry is blank if
it names a single value, isn't in a clash, and meets either test below. A *clash* is a name that's
used as both a single value and a group, as in `a=1&a[b]=2`.
- It has only white space, or a word that unchecks its checkbox. But if that box starts checked, the
  person has changed it, so the entry is blank only if another copy checks the same box.
- It reads as the same value as its default, as `01` does for an integer's `1`. For a `Text`, CR LF,
  a lone LF and a lone CR count as the same line break here, though values and entries keep their
  exact characters. A `Choice` has to match exactly.

So a file keeps its row or group. So does a `0` in a number, or a hidden input or a menu that always
sends a value, unless that value is its default. This example has a spare row with a menu:

```go
decoder, err := nestform.New(nestform.Group{
	"lines": nestform.List{SkipBlank: true, Of: nestform.Group{
		"item": nestform.Text{Required: true},
		"qty":  nestform.Integer{Required: true, Default: "1"},
		"unit": nestform.Choice{Options: []string{"each", "box"}, Default: "each"},
	}},
})
if err != nil {
	log.Fatal(err)
}

// The first line has no quantity. The second is a spare one, with its unit preselected.
body := "lines[0][item]=Pen&lines[0][qty]=&lines[0][unit]=box" +
	"&lines[1][item]=&lines[1][qty]=&lines[1][unit]=each"
form, err := decoder.Decode("application/x-www-form-urlencoded", []byte(body))
if err != nil {
	log.Fatal(err)
}
fmt.Println(form.Record)

// Output:
// map[lines:[map[item:Pen qty:1 unit:box]]]
```

**A box that starts checked needs a hidden input,** with the same name and an empty value or `off`.
Without one, a browser sends nothing when it's unchecked, and a box that wasn't sent keeps no row or
group. In a list of boxes, give the pair a row number, since each `days[]` is a box of its own.

**Draw a skipped row or a `nil` group afresh, with its defaults.** `form.Inputs()` has nothing under
its fields' paths, so a page that drew it from there would uncheck a box that starts checked, and
send that back as the person's choice.

## Deleting rows
A list's **`DeleteMark`** names a checkbox of its rows, which can't be required. A row in which it's
checked is a `Deletion`, and not a `Record`. It keeps its place and its paths, so it's drawn again
like any row, and it counts toward `MaxRows`. Its `Row` has `nil` for each value that couldn't be
read. Its only errors are clashes, `too_many_rows` and those of its `Key`, if you name one.

A required list needs a row that's neither skipped nor deleted. This handler saves an order's lines,
and deletes by key:

```go
var editFields = nestform.Group{
	"billing": nestform.OptionalGroup{"city": nestform.Text{Required: true}},
	"lines": nestform.List{
		SkipBlank:  true,
		DeleteMark: "_destroy",
		Key:        "id",
		Of: nestform.Group{
			"id":       nestform.Integer{},
			"item":     nestform.Text{Required: true},
			"_destroy": nestform.Checkbox{},
		},
	},
}

func editOrder(decoder *nestform.Decoder, order *Order, w http.ResponseWriter, r *http.Request) {
	body, err := io.ReadAll(http.MaxBytesReader(w, r.Body, 1<<20))
	if err != nil {
		http.Error(w, err.Error(), http.StatusBadRequest)
		return
	}
	form, err := decoder.Decode(r.Header.Get("Content-Type"), body)
	if err != nil {
		// With ErrInvalid, draw the page again from form, as hosts/go/orderform does.
		http.Error(w, err.Error(), http.StatusBadRequest)
		return
	}

	billing, _ := form.Record["billing"].(nestform.Record) // It's nil if it was left blank.
	order.SetBilling(billing)
	for _, line := range form.Record["lines"].([]any) {
		switch line := line.(type) {
		case nestform.Deletion:
			// A line with no id was never saved, so there's nothing to delete.
			if id, isSaved := line.Row["id"].(int64); isSaved {
				order.DeleteLine(id)
			}
		case nestform.Record:
			if id, isSaved := line["id"].(int64); isSaved {
				order.UpdateLine(id, line["item"].(string))
			} else {
				order.AddLine(line["item"].(string))
			}
		}
	}
	w.WriteHeader(http.StatusNoContent)
}
```

**A key is whatever the client sent,** so look it up only among the rows that this person may
change, as a method of their own order would. Don't act on anything else in a `Deletion`. It isn't
checked, and that includes the keys of any deletions inside it.

## Limits
**A list keeps at most 1,000 rows.** To change that, set `MaxRows` to any positive number, as in
`List{Of: Text{}, MaxRows: 50_000}`. A list that's sent more keeps its first `MaxRows` rows, which
are checked as usual, and gets one error, `too_many_rows`, whose `Entry` is -1. The other rows
aren't read, and nothing in them is an error except a clash. Their entries stay in `form.Entries`,
with the list's path if they're described. A page that's drawn from the record won't show them.

**The limits of nested lists multiply,** since a list inside a row is counted afresh in each row. A
list of lists may have a million rows by default, so give those smaller limits.

**Limit the body's size,** with `http.MaxBytesReader`, since the library doesn't. With `MaxRows`
raised, a 10 MB body with 330,000 rows took a second and 400 MB here. A hostile body can cost far
more, since every entry is returned, and the cost grows with the description too:

| The description | A hostile body of | Took |
|-|-|-|
| A list of required texts | 10 MB, `t&t&…&t[]` | 6 s and 2.6 GB |
| A list whose rows have ten required fields | 1 MB, `l[0]&l[1]&…` | 0.1 s and 60 MB |
| The same | 10 MB | 0.8 s and 520 MB |
| The same, with `MaxRows` raised to take every row | 10 MB | 11 s and 4.6 GB |
| A list of such lists, with the default limits | 1 MB, `l[0][0]&l[0][1]&…` | 0.9 s and 440 MB |
| The same | 10 MB | 8 s and 3.8 GB |
| A group of 2,000 fields | 10 MB, `a&a&…` | 100 s and 2.3 GB |
| A list of choices with 40,000 options | 1 MB, `t=x&t=x&…` | 0.15 s and 130 MB |
| A list of such lists, with a default | 1 MB, `l[0]=&l[0]=&…` | 0.07 s, as with two options |

Skipped rows, optional groups and deletions change that little. On eight bodies of 10 MB, some
nested 120 deep, they took at most about a quarter more time than the same forms did without them,
and about the same memory or less. Each value that takes a default has its own copy of it, so a long
default in a list costs its size for each row.

## Known limitations
- A list that skips blank rows drops a row that has only its defaults, even if the person wanted
  just those. So a list of single values drops each one that equals the default.
- A default also fills in for a name that's misspelled or has a stray bracket. If `qty` has the
  default `1`, then `l[0][item]=Pen&l[0][qyt]=50` orders one pen, with no error.
- A huge row number is copied into the error of each field that its row lacks. With 100 required
  fields in a row, one entry of 10 MB took 2 GB.
- A file's name is unescaped, so `a\\b.txt` comes back as `a\b.txt`, and `50%22.txt` as `50".txt`,
  though `%0A` stays as it is. A name such as `12\" pizza; size=L.jpg`, in which an escaped quote is
  followed by what looks like another parameter, fails the whole body.
- A file's content type keeps a tab and U+0080 to U+009F, so quote it in a log.
- The package doesn't build after `go mod vendor`.
- When the order page is drawn again, it leaves out lines that are past the limit or have no number,
  and the next order succeeds without them.

## What's proved
These hold for every description that `New` accepts, and every call that returns. They start once
the body has been split into entries, and stop before Go copies the answer. Splitting drops an empty
multipart file input, so the proofs count it as not sent.

Three things are *left out* of the record: a skipped row, a blank optional group, and a row past its
list's limit. Nothing in them is checked except for clashes, so the rules for values, limits and
required fields don't reach inside them.

**Values**
- The record has exactly the described fields, at every depth, and each value is `nil` or has its
  described type. A deletion has its row's fields.
- Each value is read from the entry that names it. Text is unchanged unless it's only white space,
  and a number is exact. An entry that isn't described gives no value.
- A value that wasn't sent, or has only white space and no error, takes its default. Any other is
  read as if it had none, though one that equals its default may be left out as blank.
- A checkbox never takes its default, and is true only if it was sent a word that checks it.

**Rows and groups**
- Apart from what's left out, a list has one row for each different row number, however long, in
  numeric order. Then it has one for each value that has no number. Neither a default nor an entry
  that isn't described makes a row.
- A list with `SkipBlank` skips just the rows that are [blank](#blank-rows-and-optional-groups),
  before its rows are counted. An optional group is `nil` just if it's blank or wasn't sent.
- A row or group is never left out as blank if a box in it, at any depth, starts checked, was sent,
  and reads as unchecked.
- A row is a deletion just if its own mark reads as true. It's read like any row, and keeps only its
  clashes, `too_many_rows` and the errors of its own key. One that's inside another deletion loses
  its key's errors too.
- No list has more rows than its limit. One that was sent more keeps the first of them, and has one
  `too_many_rows`.

**Errors**
- If a name is used as both a single value and a group, each entry involved gets the error `clash`
  and no other, in whatever order they came and however a row's number was spelled. A name with a
  stray bracket matches no field and clashes with nothing.
- The errors are exactly those that the rules in src/meaning.stet call for, each with its code and
  its entry, or with the name and path of the input that's missing.
- In a form with no errors, every row and group that's there, outside deletions, has all of its
  required values, and a required list has a row that isn't a deletion. That row may be blank,
  unless the list skips blank rows.
- A form has no errors if it has no clash, its described entries are all valid, its lists are within
  their limits and it lacks nothing required. A deletion only needs a good key, and lists that are
  within their limits.

**Entries**
- The entries come back unchanged and in order.
- An entry has a path just if it's described. That's the path of what it was sent for, with rows
  counted as they are in the record. If it was left out, it's the path of the list or the group.
- In a form with no errors, an entry's path leads to its own value, to its default if it has only
  white space, or to a checkbox that another entry checked. That doesn't cover a blank entry that
  was left out. In a deletion, it covers only the key of the outermost one.

The claims are on `decode` in src/form.stet, and in src/harms.stet. The rules that they refer to are
in src/meaning.stet, and in the `spec` functions of the other modules in src/. They leave it to
Stet's libraries to say what white space and a date are.

## What's only tested
Tests cover the following, and no proof does.
- A body is split into the right entries, which are also compared with what Go's own writers sent.
- The control characters in a file's name are replaced. That none is left is checked on every call.
- A description passes from Go to the library unchanged. A bad one is refused, such as one whose
  mark isn't a checkbox of its row, or whose default can't be read.
- The default limit is 1,000 rows, and limits change nothing in a form that's within them.
- The errors come in the order of their entries, and then those that have no entry.
- The exports in nestform.stet pass the description and the entries to `decode`.
- `Checked` agrees with the record on random nested forms, also inside deletions.
- The order page and the examples above work as they're described.
- Numbers of every size reach Go exactly, with the places that were described.
- Memory levels off as one decoder decodes form after form. That test only runs on Linux.
- A large body takes about as long with 40,000 options as with a few.
- The Go package copes with concurrent callers, and with hostile bodies of 10 to 20 MB. The times
  and memory above were measured by hand.

The Stet library is also compared with two slow models. tests/model.tests tries every pair of names
on one form. tests/any_form.tests draws random descriptions, with nested lists, optional groups,
files, limits, blank rows, deletions, defaults and repeated boxes, and sends them in both encodings.

It isn't proved that every call returns. Indexes and sums are checked at run time. If such a check
failed, `Decode` would return an error, and the server would keep running.
