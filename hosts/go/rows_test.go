package nestform

import (
	"fmt"
	"math"
	"strings"
	"testing"
)

var (
	twoLines  = Group{"lines": List{Of: Group{"n": Integer{Required: true}}, MaxRows: 2}}
	oneAndTwo = Record{"lines": []any{Record{"n": int64(1)}, Record{"n": int64(2)}}}
)

func TestASmallBodyWithManyRowsGivesOneError(t *testing.T) {
	row := Group{}
	for _, name := range "abcdefghij" {
		row[string(name)] = Text{Required: true}
	}
	// The first 1,000 rows are whole, and each of the others lacks nine fields.
	var body strings.Builder
	for i := range 84_000 {
		for name := range row {
			if i < 1000 || name == "a" {
				fmt.Fprintf(&body, "l[%d][%s]=x&", i, name)
			}
		}
	}
	form, _ := mustNew(t, Group{"l": List{Of: row}}).Decode(urlEncoded, []byte(body.String()))
	if rows := len(form.Record["l"].([]any)); rows != 1000 || len(form.Errors) != 1 {
		t.Fatalf("got %d rows and %d errors", rows, len(form.Errors))
	}
	expectEqual(t, form.Errors[0], tooManyRows("l", "l"))
}

func TestAListKeepsItsFirstRows(t *testing.T) {
	body := "lines[30][n]=x&lines[7][n]=1&lines[9][n]=2"
	form, err := mustNew(t, twoLines).Decode(urlEncoded, []byte(body))
	expectEqual(t, err, ErrInvalid)
	expectEqual(t, form.Record, oneAndTwo)
	expectEqual(t, form.Entries, []Entry{
		{Name: "lines[30][n]", Path: "lines", Text: "x"},
		{Name: "lines[7][n]", Path: "lines[0][n]", Text: "1"},
		{Name: "lines[9][n]", Path: "lines[1][n]", Text: "2"},
	})
	expectEqual(t, form.Errors, []Error{tooManyRows("lines", "lines")})
}

func TestAnUndescribedFieldDoesNotCountAsARow(t *testing.T) {
	body := "lines[7][n]=1&lines[9][n]=2&lines[30][other]=x"
	form, err := mustNew(t, twoLines).Decode(urlEncoded, []byte(body))
	expectEqual(t, err, nil)
	expectEqual(t, form.Record, oneAndTwo)
}

func TestAClashPastTheLimitIsAnError(t *testing.T) {
	body := "lines[1][n]=1&lines[2][n]=2&lines[3]=x&lines[03][n]=3"
	form, _ := mustNew(t, twoLines).Decode(urlEncoded, []byte(body))
	const message = "is used as both a single value and a group"
	expectEqual(t, form.Record, oneAndTwo)
	expectEqual(t, form.Errors, []Error{
		{"lines[3]", "lines", 2, "clash", message},
		{"lines[03][n]", "lines", 3, "clash", message},
		tooManyRows("lines", "lines"),
	})
}

func TestAnInnerListIsCountedAfreshInEachRow(t *testing.T) {
	decoder := mustNew(t, Group{"a": List{Of: Group{"t": List{Of: Text{}, MaxRows: 2}}}})
	form, _ := decoder.Decode(urlEncoded, []byte("a[5][t][]=x&a[5][t][]=y&a[5][t][8]=z&a[6][t][]=w"))
	expectEqual(t, form.Record["a"], []any{Record{"t": []any{"z", "x"}}, Record{"t": []any{"w"}}})
	expectEqual(t, form.Errors, []Error{tooManyRows("a[5][t]", "a[0][t]")})
}

func TestTheLimitIsAThousandUnlessItIsSet(t *testing.T) {
	for _, test := range []struct {
		maxRows, sent, kept int
		faults              []Error
	}{
		{0, 1000, 1000, []Error{}},
		{0, 1001, 1000, []Error{tooManyRows("t", "t")}},
		{1, 2, 1, []Error{tooManyRows("t", "t")}},
		{math.MaxInt, 1001, 1001, []Error{}},
	} {
		decoder := mustNew(t, Group{"t": List{Of: Text{}, MaxRows: test.maxRows}})
		form, _ := decoder.Decode(urlEncoded, []byte(strings.Repeat("t=x&", test.sent)))
		expectEqual(t, len(form.Record["t"].([]any)), test.kept)
		expectEqual(t, len(form.Entries), test.sent)
		expectEqual(t, form.Errors, test.faults)
	}
}

func TestANegativeLimitIsRefused(t *testing.T) {
	expectRefused(t, Group{"t": List{Of: Text{}, MaxRows: -1}})
	expectRefused(t, Group{"t": List{Of: List{Of: Text{}, MaxRows: math.MinInt}}})
}
