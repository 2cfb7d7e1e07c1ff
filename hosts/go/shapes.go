package nestform

import (
	"cmp"
	"fmt"
	"maps"
	"reflect"
	"slices"
	"unicode/utf8"
)

// A Shape describes what a field holds. Each type below says which Go type its value has in the
// record. A single value that has an error is nil. One that wasn't sent or has only white space is
// false if it's a Checkbox. Any other takes its Default, or is nil if it has none.
//
// Any single value but a File may have a Default. It's written as the text that a page would send,
// and "" means none. A Checkbox never takes its Default, which only says how it starts on the page.
type Shape interface {
	// describe returns the shape in the JSON form that src/description.stet reads. depth counts
	// the groups and lists that it's in.
	describe(depth int) (any, error)
}

// Text is a string, exactly as it was typed.
type Text struct {
	Required bool
	Default  string
}

// Integer is an int64.
type Integer struct {
	Required bool
	Default  string
}

// Decimal is an Amount with 0 to 18 places. It's never rounded.
type Decimal struct {
	Places   int
	Required bool
	Default  string
}

// Date is a time.Time, at midnight UTC.
type Date struct {
	Required bool
	Default  string
}

// Choice is a string that's one of Options. Each has to be UTF-8.
type Choice struct {
	Options  []string
	Required bool
	Default  string
}

// Checkbox is a bool, which is true only if it was sent a word that checks it. A required one has to
// be checked.
//
// One whose Default checks it is blank just if it reads as checked. Give it a hidden input, so that
// it's sent when a person unchecks it, and keeps its row or group.
type Checkbox struct {
	Required bool
	Default  string
}

// File is an *Upload.
type File struct{ Required bool }

// Group is a Record with exactly these fields. A name has to be UTF-8, and can't be empty or
// have brackets.
type Group map[string]Shape

// OptionalGroup is nil, with no errors, if none of it was sent, or only white space, checkboxes
// that are as they started and values that equal their defaults. Otherwise it's a Record, which is
// checked as a Group is. It can't be a list's row.
type OptionalGroup Group

// List is a []any with an item for each row. A required one needs at least one row. If it's
// sent more than MaxRows rows, it keeps the first MaxRows and gets the error too_many_rows.
type List struct {
	Of       Shape
	Required bool
	MaxRows  int // Left at 0, it means 1,000. It can't be negative.

	// SkipBlank leaves out each row that has only white space, checkboxes that are as they started
	// and values that equal their defaults. Such a row has no errors, and counts for neither Required
	// nor MaxRows.
	SkipBlank bool

	// DeleteMark names a Checkbox of the row's own Group, which can't be required. A row in which it's
	// checked is a Deletion, which counts for MaxRows but not for Required.
	DeleteMark string
	// Key names another of the row's own single values, such as its id, whose errors a Deletion
	// keeps. It needs a DeleteMark. Neither can have a Default.
	Key string
}

const defaultMaxRows = 1000

type object = map[string]any

// Stops a shape that holds itself before Go's stack overflows, which no caller could recover from.
// The library's JSON reader has a lower limit, so this refuses nothing that it would accept.
const maxDepth = 256

func single(kind any, required bool, defaultText string) (any, error) {
	return object{"single": []any{kind, required, defaultText}}, checkUTF8(defaultText)
}

func (s Text) describe(int) (any, error)     { return single("text", s.Required, s.Default) }
func (s Integer) describe(int) (any, error)  { return single("integer", s.Required, s.Default) }
func (s Date) describe(int) (any, error)     { return single("date", s.Required, s.Default) }
func (s Checkbox) describe(int) (any, error) { return single("checkbox", s.Required, s.Default) }
func (s File) describe(int) (any, error)     { return single("file", s.Required, "") }

func (s Decimal) describe(int) (any, error) {
	return single(object{"decimal": s.Places}, s.Required, s.Default)
}

func (s Choice) describe(int) (any, error) {
	if err := checkUTF8(s.Options...); err != nil {
		return nil, err
	}
	options := append([]string{}, s.Options...) // A nil slice would be written as null.
	slices.Sort(options)                        // The library sorts them in each call, which this makes cheap.
	return single(object{"choice": options}, s.Required, s.Default)
}

func (s Group) describe(depth int) (any, error) {
	fields, err := s.fields(depth)
	return object{"record": fields}, err
}

func (s OptionalGroup) describe(depth int) (any, error) {
	fields, err := Group(s).fields(depth)
	return object{"optional_record": fields}, err
}

func (s List) describe(depth int) (any, error) {
	if s.Key != "" && s.DeleteMark == "" {
		return nil, fmt.Errorf("%w: the key %q has no delete mark", ErrDescription, s.Key)
	}
	if err := checkUTF8(s.DeleteMark, s.Key); err != nil {
		return nil, err
	}
	row, err := describe(s.Of, depth+1)
	rules := object{"is_required": s.Required, "max_rows": cmp.Or(s.MaxRows, defaultMaxRows)}
	if s.SkipBlank {
		rules["skips_blank"] = true
	}
	if s.DeleteMark != "" {
		mark := object{"name": s.DeleteMark}
		if s.Key != "" {
			mark["key"] = s.Key
		}
		rules["mark"] = mark
	}
	return object{"list": []any{row, rules}}, err
}

// fields sorts the names, so that errors come in the same order in every run.
func (s Group) fields(depth int) ([]any, error) {
	fields := []any{}
	for _, name := range slices.Sorted(maps.Keys(s)) {
		if err := checkUTF8(name); err != nil {
			return nil, err
		}
		shape, err := describe(s[name], depth+1)
		if err != nil {
			return nil, err
		}
		fields = append(fields, object{"name": name, "shape": shape})
	}
	return fields, nil
}

// describe writes a missing shape as null, which the library refuses with its place.
func describe(shape Shape, depth int) (any, error) {
	if value := reflect.ValueOf(shape); shape == nil || value.Kind() == reflect.Pointer && value.IsNil() {
		return nil, nil
	}
	if depth > maxDepth {
		return nil, fmt.Errorf("%w: it nests too deeply, or a shape holds itself", ErrDescription)
	}
	return shape.describe(depth)
}

// checkUTF8 refuses a text in which json.Marshal would silently put U+FFFD for some bytes.
func checkUTF8(texts ...string) error {
	for _, text := range texts {
		if !utf8.ValidString(text) {
			return fmt.Errorf("%w: %q isn't UTF-8", ErrDescription, text)
		}
	}
	return nil
}
