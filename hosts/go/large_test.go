package nestform

import (
	"errors"
	"fmt"
	"math"
	"strings"
	"testing"
)

// The most that Go's own ParseForm reads. Work that grows with the square of this takes hours.
const largeBytes = 10 << 20

var unlimitedLines = List{Of: order["lines"].(List).Of, MaxRows: math.MaxInt}

// fill joins pieces until they come to largeBytes, and returns how many that took.
func fill(piece func(i int) string) (string, int) {
	var body strings.Builder
	count := 0
	for ; body.Len() < largeBytes; count++ {
		body.WriteString(piece(count))
	}
	return body.String(), count
}

// expectLarge decodes a body, and counts its errors without printing them.
func expectLarge(t *testing.T, fields Group, contentType, body string, faults int) *Form {
	t.Helper()
	form, err := mustNew(t, fields).Decode(contentType, []byte(body))
	if err != nil && !errors.Is(err, ErrInvalid) {
		t.Fatal(err)
	}
	expectEqual(t, len(form.Errors), faults)
	return form
}

// expectLines is expectLarge for unlimitedLines, and also counts the rows.
func expectLines(t *testing.T, contentType, body string, rows, faults int) *Form {
	t.Helper()
	form := expectLarge(t, Group{"lines": unlimitedLines}, contentType, body, faults)
	expectEqual(t, len(form.Record["lines"].([]any)), rows)
	return form
}

func TestLargeNumberOfRowsInReverse(t *testing.T) {
	body, count := fill(func(i int) string {
		return fmt.Sprintf("lines[%d][quantity]=%d&", (1_000_000-i)*7, i)
	})
	for i, row := range expectLines(t, urlEncoded, body, count, 0).Record["lines"].([]any) {
		if row.(Record)["quantity"] != int64(count-1-i) {
			t.Fatalf("row %d is %v", i, row)
		}
	}
}

func TestLargeNumberOfRowsPastTheLimit(t *testing.T) {
	body, count := fill(func(i int) string {
		return fmt.Sprintf("lines[%d][quantity]=%d&", 1_000_000-i, i)
	})
	form, _ := mustNew(t, Group{"lines": order["lines"]}).Decode(urlEncoded, []byte(body))
	expectEqual(t, form.Errors, []Error{tooManyRows("lines", "lines")})
	rows := form.Record["lines"].([]any)
	expectEqual(t, []int{len(rows), len(form.Entries)}, []int{1000, count})
	expectEqual(t, rows[999].(Record)["quantity"], int64(count-1000))
}

func TestLargeRowNumber(t *testing.T) {
	expectLines(t, urlEncoded, "lines["+strings.Repeat("9", largeBytes)+"][quantity]=1", 1, 0)
}

func TestLargePaddingAmongManyRows(t *testing.T) {
	body, count := fill(func(i int) string { return fmt.Sprintf("lines[%d][quantity]=1&", i) })
	padded := "lines[" + strings.Repeat("0", largeBytes) + "5][gift]=on&"
	expectLines(t, urlEncoded, padded+body, count, 0)
}

func TestLargePaddingAboveManyRows(t *testing.T) {
	body, count := fill(func(i int) string { return fmt.Sprintf("a[1][%d][gift]=on&", i) })
	padded := "a[" + strings.Repeat("0", largeBytes) + "1][0][price]=1&"
	form, err := mustNew(t, Group{"a": List{Of: unlimitedLines}}).Decode(urlEncoded, []byte(padded+body))
	expectEqual(t, err, ErrInvalid)
	expectEqual(t, len(form.Errors), count) // Each row lacks its quantity.
}

func TestLargeDepth(t *testing.T) {
	expectLines(t, urlEncoded, "lines[0][quantity]"+strings.Repeat("[]", largeBytes/2)+"=1", 1, 1)
}

func TestLargeChainOfClashes(t *testing.T) {
	body, count := fill(func(i int) string { return "x" + strings.Repeat("[a]", i) + "=1&" })
	expectLines(t, urlEncoded, body, 0, count)
}

func TestLargeNumberOfSpellingsInAClash(t *testing.T) {
	body, count := fill(func(i int) string {
		return "lines[" + strings.Repeat("0", i) + "7][quantity]=1&"
	})
	for _, fault := range expectLines(t, urlEncoded, body+"lines[7]=1", 1, count+1).Errors {
		expectEqual(t, fault.Code, "clash")
	}
}

func TestLargeNumberOfRepeats(t *testing.T) {
	body, count := fill(func(int) string { return "lines[0][quantity]&" })
	expectLines(t, urlEncoded, body, 1, count)
}

func TestLargeNumberOfTinyEntries(t *testing.T) {
	form := expectLines(t, urlEncoded, strings.Repeat("a&", largeBytes/2), 0, 0)
	expectEqual(t, len(form.Entries), largeBytes/2)
}

func TestLargeNumberOfParts(t *testing.T) {
	body, count := fill(func(i int) string {
		return part(fmt.Sprintf(`name="lines[%d][quantity]"`, i), "1") +
			part(fmt.Sprintf(`name="lines[%d][photo]"; filename="a"`, i), "x")
	})
	expectLines(t, multipartType, body+"--B--", count, 0)
}

func TestLargePartHeader(t *testing.T) {
	name := `name="lines[` + strings.Repeat("9", largeBytes) + `][quantity]"`
	expectLines(t, multipartType, part(name, "1")+"--B--", 1, 0)
}

func TestLargeFileNameOfControlCharacters(t *testing.T) {
	body := part(`name="lines[0][photo]"; filename="`+strings.Repeat("\t", largeBytes)+`"`, "x") + "--B--"
	form := expectLines(t, multipartType, body, 1, 1) // The row lacks its quantity.
	expectEqual(t, form.Entries[0].File.Name == strings.Repeat("\ufffd", largeBytes), true)
}

func TestLargeNumberOfPartHeaders(t *testing.T) {
	headers, _ := fill(func(i int) string { return fmt.Sprintf("\r\nX-%d: 1", i) })
	expectLines(t, multipartType, part(`name="lines[0][quantity]"`+headers, "1")+"--B--", 1, 0)
}

// The multipart reader takes 16 parameters in a header, and a browser sends two at most.
func TestLargeNumberOfPartParameters(t *testing.T) {
	parameters, _ := fill(func(i int) string { return fmt.Sprintf("; p%d=1", i) })
	body := part(`name="customer"`+parameters, "1") + "--B--"
	_, err := mustNew(t, order).Decode(multipartType, []byte(body))
	expectEqual(t, errors.Is(err, ErrMalformed), true)
}

func TestLargeNumberOfSkippedAndDeletedRows(t *testing.T) {
	body, count := fill(func(i int) string {
		return fmt.Sprintf("a[%d0][item]=&a[%d1][_destroy]=1&a[%d1][qty]=x&a[%d2][qty]=1&", i, i, i, i)
	})
	lines := editedLines
	lines.MaxRows = math.MaxInt
	form := expectLarge(t, Group{"a": lines}, urlEncoded, body, count) // Each ordinary row lacks its item.
	rows := form.Record["a"].([]any)
	expectEqual(t, len(rows), 2*count)
	expectEqual(t, rows[2*count-2], Deletion{line(nil, nil, nil, true)})
}

// Each level asks whether it's blank, and only the last entry says that it isn't.
func TestLargeBlankInsideManyOptionalGroups(t *testing.T) {
	const levels = 120
	var shape Shape = List{Of: Text{}, SkipBlank: true}
	for range levels {
		shape = OptionalGroup{"a": shape}
	}
	name := "a" + strings.Repeat("[a]", levels) + "[]="
	body, _ := fill(func(int) string { return name + "&" })
	body = name + strings.Repeat("+", largeBytes) + "&" + body + name + "x"
	value := expectLarge(t, Group{"a": shape}, urlEncoded, body, 0).Record["a"]
	for range levels {
		value = value.(Record)["a"]
	}
	expectEqual(t, value, []any{"x"})
}

func TestLargeNumberOfErrorsInsideManyDeletions(t *testing.T) {
	var shape Shape = List{Of: Integer{}, MaxRows: math.MaxInt}
	name, marks := "a", ""
	for range 60 {
		shape = List{Of: Group{"a": shape, "x": Checkbox{}}, DeleteMark: "x", SkipBlank: true}
		name, marks = name+"[0][a]", marks+name+"[0][x]=1&"
	}
	body, _ := fill(func(int) string { return name + "[]=no&" })
	expectLarge(t, Group{"a": shape}, urlEncoded, marks+body, 0)
}

// Each entry is compared with its default, and only the last one differs.
func TestLargeNumberOfDefaults(t *testing.T) {
	var options []string
	for i := range 40_000 {
		options = append(options, fmt.Sprint(1_000_000+i))
	}
	for text, row := range map[string]Shape{
		"1039999":  Choice{Options: options, Default: "1039999"},
		"01039999": Integer{Default: "1039999"},
	} {
		body, _ := fill(func(int) string { return "a[]=" + text + "&" })
		form := expectLarge(t, Group{"a": List{Of: row, SkipBlank: true}}, urlEncoded, body+"a[]=1000001", 0)
		expectEqual(t, fmt.Sprint(form.Record["a"]), "[1000001]")
	}
}

// Each box is unchecked, and all but the first are checked again by a copy at the body's other end.
func TestLargeNumberOfOptOuts(t *testing.T) {
	unchecked, count := fill(func(i int) string { return fmt.Sprintf("a[%d][x]=&", i) })
	var body strings.Builder
	for i := count - 1; i > 0; i-- {
		fmt.Fprintf(&body, "a[0%d][x]=on&", i)
	}
	list := List{Of: Group{"x": Checkbox{Default: "on"}}, SkipBlank: true}
	form := expectLarge(t, Group{"a": list}, urlEncoded, unchecked+body.String(), 0)
	expectEqual(t, form.Record["a"], []any{Record{"x": false}})
}

func TestLargeDefaultAmongManyEntries(t *testing.T) {
	list := List{Of: Text{Default: strings.Repeat("x", 1<<20)}, SkipBlank: true}
	body, _ := fill(func(i int) string { return fmt.Sprintf("a[%d]=x&", i) })
	form := expectLarge(t, Group{"a": list}, urlEncoded, body, 1)
	expectEqual(t, len(form.Record["a"].([]any)), 1000)
}
