package nestform

// This file has the descriptions and helpers that several test files use.

import (
	"errors"
	"fmt"
	"reflect"
	"testing"
)

const (
	urlEncoded    = "application/x-www-form-urlencoded"
	multipartType = "multipart/form-data; boundary=B"
)

var order = Group{
	"customer": Text{Required: true},
	"due":      Date{},
	"shipping": Choice{Options: []string{"post", "courier"}},
	"lines": List{Of: Group{
		"quantity": Integer{Required: true},
		"price":    Decimal{Places: 2},
		"gift":     Checkbox{},
		"photo":    File{},
	}},
}

var editedLines = List{
	Required:   true,
	SkipBlank:  true,
	DeleteMark: "_destroy",
	Key:        "id",
	Of: Group{
		"id":       Integer{},
		"item":     Text{Required: true},
		"qty":      Integer{Required: true},
		"_destroy": Checkbox{},
	},
}

// line returns a row of editedLines.
func line(id, item, qty, destroy any) Record {
	return Record{"id": id, "item": item, "qty": qty, "_destroy": destroy}
}

// part returns one part of a multipartType body, which has to end with "--B--".
func part(parameters, content string) string {
	return "--B\r\nContent-Disposition: form-data; " + parameters + "\r\n\r\n" + content + "\r\n"
}

func tooManyRows(name, path string) Error {
	return Error{name, path, -1, "too_many_rows", "has too many rows"}
}

func mustNew(t testing.TB, fields Group) *Decoder {
	t.Helper()
	decoder, err := New(fields)
	if err != nil {
		t.Fatal(err)
	}
	return decoder
}

func expectEqual(t *testing.T, got, want any) {
	t.Helper()
	if !reflect.DeepEqual(got, want) {
		t.Errorf("got  %#v\nwant %#v", got, want)
	}
}

func expectRefused(t *testing.T, fields Group) {
	t.Helper()
	if _, err := New(fields); !errors.Is(err, ErrDescription) {
		t.Errorf("New gave %v, and not ErrDescription", err)
	}
}

// expectField decodes a form of one field. Each fault is an error's code, path and entry.
func expectField(t *testing.T, name string, shape Shape, body string, value any, faults ...string) *Form {
	t.Helper()
	form, err := mustNew(t, Group{name: shape}).Decode(urlEncoded, []byte(body))
	expectEqual(t, err, map[bool]error{true: ErrInvalid}[len(faults) > 0])
	expectEqual(t, form.Record, Record{name: value})
	var found []string
	for _, fault := range form.Errors {
		found = append(found, fmt.Sprint(fault.Code, " ", fault.Path, " ", fault.Entry))
	}
	expectEqual(t, found, faults)
	return form
}

func expectPaths(t *testing.T, form *Form, paths ...string) {
	t.Helper()
	var found []string
	for _, entry := range form.Entries {
		found = append(found, entry.Path)
	}
	expectEqual(t, found, paths)
}
