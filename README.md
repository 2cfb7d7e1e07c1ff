# nestform
Turns a flat form submission with bracketed names, such as `lines[2][quantity]`, into a nested
record, and attaches each error to the input that caused it. It's written in Stet, and a Go server
calls it with a URL-encoded or multipart body and a description of the fields that it expects.

```go
decoder, err := nestform.New(nestform.Group{
	"customer": nestform.Text{Required: true},
	"lines": nestform.List{Of: nestform.Group{
		"quantity": nestform.Integer{Required: true},
		"gift":     nestform.Checkbox{},
	}},
})
if err != nil {
	log.Fatal(err)
}

body := "customer=Ann&is_admin=1&lines[2][quantity]=1&lines[2][gift]=on&lines[70][quantity]=two"
form, err := decoder.Decode("application/x-www-form-urlencoded", []byte(body))
if errors.Is(err, nestform.ErrInvalid) {
	fault := form.Errors[0]
	fmt.Println(fault.Name, fault.Message)
	fmt.Println(fault.Path, "was", form.Inputs()[fault.Path].Text)
} else if err != nil {
	log.Fatal(err)
}
fmt.Println(form.Record)

// Output:
// lines[70][quantity] must be a number
// lines[1][quantity] was two
// map[customer:Ann lines:[map[gift:true quantity:1] map[gift:false quantity:<nil>]]]
```

## Building it
You need Stet, Go 1.24 or later, and a C compiler for cgo. This builds the library, and serves an
order page at http://127.0.0.1:8080 that shows a bad order again with its errors:

    stet release nestform.stet --lib c -o hosts/go/lib
    cd hosts/go
    go run ./orderform

To use it in your own module, add `require nestform v0.0.0` and
`replace nestform => PATH/hosts/go` to your go.mod. hosts/go/orderform/main.go has a whole handler
to start from, and `go test ./...` in hosts/go runs the Go tests.

## Describing a form
| Shape | It's sent as | In the record |
|-|-|-|
| `Text` | `note=Hi` | `string`, as it was typed |
| `Integer` | `quantity=-3` | `int64` |
| `Decimal{Places: 2}` | `price=12.5` | `Amount{Units: 1250, Places: 2}`, never rounded |
| `Date` | `due=2027-01-31` | `time.Time`, at midnight UTC |
| `Choice{Options: …}` | `size=large` | `string` |
| `Checkbox` | `gift=on`, or nothing | `bool` |
| `File` | a multipart file | `*Upload` |
| `Group{…}` | `address[city]=…` | `Record`, which is a `map[string]any` |
| `List{Of: …}` | `lines[7][item]=…`, and for single values also `tags[]=…` or `tags=…` | `[]any` |

Any shape but a group can be `Required`. A single value that's blank, wasn't sent or has an error is
`nil`, except that a checkbox that's blank or wasn't sent is `false`.

`Decode` returns the record, every entry as it was sent, and the errors. If there are any errors, it
also returns `ErrInvalid`. Each entry and error has a `Name`, as the page sent it, and a `Path`, with
rows counted from 0 as they are in the record. To draw the form again, loop over the record's rows,
and look each path up in `form.Inputs()`. An error has an English `Message`, and a `Code` for your
own wording. The codes are the `Problem` table in src/values.stet. NOTES.md has the finer rules.

**Limit the body's size,** with `http.MaxBytesReader`, since the library sets no limit. A 10 MB body
with 300,000 rows took under a second and 400 MB here. The worst that we found, five million
one-letter names, took 1.5 GB. Each row also costs memory for every field that it's described with.

## What's proved
These hold for every description and every list of entries, once the body has been split into those.
- The record has exactly the described fields, at every depth, and each value is empty or has its
  described type.
- A form with no errors has every required value, and each of its checkboxes is true or false.
- If a name is used as both a single value and a group, each entry involved gets that error, in
  whatever order they came.
- Row numbers of any length are grouped into one row for each number, in numeric order, with no row
  empty and no input lost. A list never has more rows than inputs. Passing each row's inputs to its
  fields is only tested.
- The entries come back unchanged and in order.

## What's only tested
- Which entry fills which field, that an undescribed one makes no row, that an absent checkbox is
  false and not true, and each error's input, path and code. These are also compared with a slow
  model, in tests/model.tests.
- Splitting bodies and names, and reading numbers, dates and descriptions.
- The Go package, with concurrent callers and with hostile bodies of 10 to 20 MB.

Indexes and sums are checked at run time. If such a check failed, `Decode` would return an error, and
the server would keep running.
