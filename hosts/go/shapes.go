package nestform

import (
	"maps"
	"slices"
)

// A Shape describes what a field holds. Each type below says which Go type its value has in the
// record. A single value that's blank, wasn't sent or has an error is nil.
type Shape interface {
	// describe returns the shape in the JSON form that src/description.stet reads.
	describe() any
}

// Text is a string, exactly as it was typed.
type Text struct{ Required bool }

// Integer is an int64.
type Integer struct{ Required bool }

// Decimal is an Amount with 0 to 18 places. It's never rounded.
type Decimal struct {
	Places   int
	Required bool
}

// Date is a time.Time, at midnight UTC.
type Date struct{ Required bool }

// Choice is a string that's one of Options.
type Choice struct {
	Options  []string
	Required bool
}

// Checkbox is a bool, which is false if it wasn't sent. A required one has to be checked.
type Checkbox struct{ Required bool }

// File is an *Upload.
type File struct{ Required bool }

// Group is a Record with exactly these fields. A name can't be empty or have brackets.
type Group map[string]Shape

// List is a []any with an item for each row. A required one needs at least one row.
type List struct {
	Of       Shape
	Required bool
}

type object = map[string]any

func single(kind any, required bool) any { return object{"single": []any{kind, required}} }

func (s Text) describe() any     { return single("text", s.Required) }
func (s Integer) describe() any  { return single("integer", s.Required) }
func (s Decimal) describe() any  { return single(object{"decimal": s.Places}, s.Required) }
func (s Date) describe() any     { return single("date", s.Required) }
func (s Checkbox) describe() any { return single("checkbox", s.Required) }
func (s File) describe() any     { return single("file", s.Required) }
func (s Group) describe() any    { return object{"record": s.fields()} }
func (s List) describe() any     { return object{"list": []any{describe(s.Of), s.Required}} }

func (s Choice) describe() any {
	options := append([]string{}, s.Options...) // A nil slice would be written as null.
	return single(object{"choice": options}, s.Required)
}

// fields sorts the names, so that errors come in the same order in every run.
func (s Group) fields() []any {
	fields := []any{}
	for _, name := range slices.Sorted(maps.Keys(s)) {
		fields = append(fields, object{"name": name, "shape": describe(s[name])})
	}
	return fields
}

// describe writes a missing shape as null, which the library refuses with its place.
func describe(shape Shape) any {
	if shape == nil {
		return nil
	}
	return shape.describe()
}
