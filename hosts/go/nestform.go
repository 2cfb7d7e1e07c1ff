// Package nestform turns flat form submissions with bracketed names, such as lines[2][quantity],
// into nested records, and attaches each error to the input that caused it.
package nestform

import (
	"encoding/json"
	"errors"
	"strconv"
)

var (
	// ErrInvalid means that some inputs have errors. It comes with the Form, to be shown again.
	ErrInvalid = errors.New("nestform: the form has errors")
	// ErrUnsupportedType means that the body is neither URL-encoded nor multipart/form-data.
	ErrUnsupportedType = errors.New("nestform: the content type isn't that of a form")
	// ErrMalformed means that the body can't be split into entries.
	ErrMalformed = errors.New("nestform: the body is malformed")
	// ErrDescription means that New was given fields that it can't use.
	ErrDescription = errors.New("nestform: the description is invalid")
)

// A Decoder decodes one kind of form. Any number of goroutines may use it at once.
type Decoder struct{ description string }

// New checks a description of the expected fields, and returns a Decoder for them.
func New(fields Group) (*Decoder, error) {
	described, err := fields.fields(0)
	if err != nil {
		return nil, err
	}
	description, err := json.Marshal(described)
	if err != nil {
		return nil, err
	}
	decoder := &Decoder{string(description)}
	if err := check(decoder.description); err != nil {
		return nil, err
	}
	return decoder, nil
}

// Decode decodes a request's body, given its Content-Type header. It sets no limit on the body's
// size, so read that through http.MaxBytesReader.
//
// If any input has an error, it returns the Form along with ErrInvalid. With any other error the
// Form is nil.
func (d *Decoder) Decode(contentType string, body []byte) (*Form, error) {
	form, err := decode(d.description, contentType, body)
	if err == nil && len(form.Errors) > 0 {
		err = ErrInvalid
	}
	return form, err
}

// A Form is a decoded submission.
type Form struct {
	Record  Record
	Entries []Entry // All that was sent, in order.
	Errors  []Error // In the order of their entries, and then those that have no entry.
}

// An Input has what's needed to show one input again.
type Input struct {
	Text    string // What was typed. If there were several entries, it's the last one's.
	Checked bool   // Whether the Record has true at the input's path.
	Errors  []Error
}

// Inputs returns the inputs by their paths, for a page whose rows are numbered from 0. Errors about
// names that aren't described are under "".
func (f *Form) Inputs() map[string]Input {
	inputs := map[string]Input{}
	for _, entry := range f.Entries {
		if entry.Path != "" {
			inputs[entry.Path] = Input{Text: entry.Text}
		}
	}
	for _, fault := range f.Errors {
		input := inputs[fault.Path]
		input.Errors = append(input.Errors, fault)
		inputs[fault.Path] = input
	}
	for name, value := range f.Record {
		markChecked(inputs, []byte(name), value)
	}
	return inputs
}

// markChecked sets Checked for each true in the value at path. The calls share path's bytes, so
// that only a checked box needs a string.
func markChecked(inputs map[string]Input, path []byte, value any) {
	size := len(path)
	markInside := func(step string, inner any) {
		path = append(path[:size], "["+step+"]"...)
		markChecked(inputs, path, inner)
	}
	switch value := value.(type) {
	case bool:
		if value {
			input := inputs[string(path)]
			input.Checked = true
			inputs[string(path)] = input
		}
	case Record:
		for name, member := range value {
			markInside(name, member)
		}
	case Deletion:
		markChecked(inputs, path, value.Row)
	case []any:
		for row, item := range value {
			markInside(strconv.Itoa(row), item)
		}
	}
}

// A Record has a value for each field of a Group, and no others.
type Record map[string]any

// A Deletion stands in a list for a row whose DeleteMark is checked. Row has nil for each value that
// couldn't be read, and may lack required ones even if the form has no errors. The only errors that
// it keeps are clashes, too_many_rows and those of its own Key.
type Deletion struct{ Row Record }

// An Entry is one name and value, as they were sent. In a row that's skipped or past its list's
// MaxRows, a described entry has the list's Path. In a blank OptionalGroup, it has the group's.
type Entry struct {
	Name string  // As it was sent, such as lines[7][quantity].
	Path string  // With rows counted from 0, such as lines[1][quantity], or "" if it isn't described.
	Text string  // It may not be UTF-8.
	File *Upload // It's nil unless the entry is a file.
}

// An Error is what's wrong with one input.
type Error struct {
	Name    string // The input's name on the page that was sent.
	Path    string // Its name on a page that's drawn from the Record, or "" if it isn't described.
	Entry   int    // Its position in Entries, or -1 if it wasn't sent or is a list with too many rows or too few.
	Code    string // Such as "not_a_number".
	Message string // Such as "must be a number".
}

// An Upload is a file. The client chooses its Name and ContentType, so neither can be trusted.
type Upload struct {
	Name        string
	ContentType string
	Bytes       []byte
}

// An Amount is an exact number. With two places, 12.50 is 1250 units.
type Amount struct {
	Units  int64
	Places int
}
