package nestform

import (
	"fmt"
	"testing"
)

var editedLines = List{
	Required:   true,
	SkipBlank:  true,
	DeleteMark: "_destroy",
	Key:        "id",
	Of: Group{
		"id":       Integer{},
		"item":     Text{Required: true},
		"qty":      Integer{Required: true},
		"_destroy": Checkbox{},
	},
}

func line(id, item, qty, destroy any) Record {
	return Record{"id": id, "item": item, "qty": qty, "_destroy": destroy}
}

// expectField decodes a form of one field. Each fault is an error's code, path and entry.
func expectField(t *testing.T, name string, shape Shape, body string, value any, faults ...string) *Form {
	t.Helper()
	form, err := mustNew(t, Group{name: shape}).Decode(urlEncoded, []byte(body))
	expectEqual(t, err, map[bool]error{true: ErrInvalid}[len(faults) > 0])
	expectEqual(t, form.Record, Record{name: value})
	var found []string
	for _, fault := range form.Errors {
		found = append(found, fmt.Sprint(fault.Code, " ", fault.Path, " ", fault.Entry))
	}
	expectEqual(t, found, faults)
	return form
}

func expectPaths(t *testing.T, form *Form, paths ...string) {
	t.Helper()
	var found []string
	for _, entry := range form.Entries {
		found = append(found, entry.Path)
	}
	expectEqual(t, found, paths)
}

func TestASkippedRowLeavesNoGap(t *testing.T) {
	body := "lines[0][item]=+&lines[0][_destroy]=0&lines[0][other]=x&lines[5][item]=Pen&lines[5][qty]=two"
	form := expectField(t, "lines", editedLines, body, []any{line(nil, "Pen", nil, false)},
		"not_a_number lines[0][qty] 4")
	expectPaths(t, form, "lines", "lines", "", "lines[0][item]", "lines[0][qty]")
}

func TestARepeatIsBlankButAZeroOrAClashIsNot(t *testing.T) {
	expectField(t, "lines", editedLines, "lines[0][item]=&lines[0][item]=", []any{}, "required lines -1")
	expectField(t, "lines", editedLines, "lines[0][qty]=0", []any{line(nil, nil, int64(0), false)},
		"required lines[0][item] -1")
	expectField(t, "lines", editedLines, "lines[0]=&lines[0][item]=", []any{line(nil, nil, nil, false)},
		"clash lines[0] 0", "clash lines[0][item] 1", "required lines[0][qty] -1")
}

func TestAListOfSingleValuesSkipsBlankRows(t *testing.T) {
	tags := List{Of: Text{}, Required: true, SkipBlank: true}
	expectPaths(t, expectField(t, "tags", tags, "tags[]=&tags[]=a", []any{"a"}), "tags", "tags[0]")
	expectField(t, "tags", tags, "tags[]=", []any{}, "required tags -1")
	tags.SkipBlank = false
	expectField(t, "tags", tags, "tags[]=", []any{nil})
}

func TestAnOptionalGroupIsNilIfItIsBlank(t *testing.T) {
	billing := OptionalGroup{
		"street": Text{Required: true},
		"city":   Text{Required: true},
		"phones": List{Of: Text{Required: true}},
	}
	expectField(t, "billing", billing, "", nil)
	form := expectField(t, "billing", billing, "billing[street]=+&billing[phones][]=", nil)
	expectPaths(t, form, "billing", "billing")

	expectField(t, "billing", billing, "billing[street]=&billing[city]=Oslo",
		Record{"street": nil, "city": "Oslo", "phones": []any{}}, "required billing[street] 0")
	expectField(t, "billing", billing, "billing=", Record{"street": nil, "city": nil, "phones": []any{}},
		"not_a_group billing 0", "required billing[city] -1", "required billing[street] -1")
}

func TestARowCantBeOptional(t *testing.T) {
	expectRefused(t, Group{"a": List{Of: OptionalGroup{"n": Text{}}}})
	expectRefused(t, Group{"a": OptionalGroup{"b": List{Of: List{Of: &OptionalGroup{}}}}})
	mustNew(t, Group{"a": List{Of: Group{"b": OptionalGroup{}}}})
}

func TestADeletionKeepsItsPlaceAndWhatWasTyped(t *testing.T) {
	body := "lines[3][id]=42&lines[3][qty]=x&lines[3][_destroy]=0&lines[3][_destroy]=1"
	deletion := Deletion{line(int64(42), nil, nil, true)}
	inputs := expectField(t, "lines", editedLines, body+"&lines[8][item]=Pen&lines[8][qty]=2",
		[]any{deletion, line(nil, "Pen", int64(2), false)}).Inputs()
	expectEqual(t, inputs["lines[0][qty]"], Input{Text: "x"})
	expectEqual(t, inputs["lines[0][_destroy]"], Input{Text: "1", Checked: true})

	expectField(t, "lines", editedLines, body, []any{deletion}, "required lines -1")
}

func TestABadKeyOrMarkIsAnError(t *testing.T) {
	body := "lines[3][id]=x&lines[3][_destroy]=1&lines[4][item]=Pen&lines[4][qty]=2&lines[4][_destroy]=maybe"
	expectField(t, "lines", editedLines, body,
		[]any{Deletion{line(nil, nil, nil, true)}, line(nil, "Pen", int64(2), nil)},
		"not_a_number lines[0][id] 0", "not_a_checkbox lines[1][_destroy] 4")
}

func TestADeletionCountsTowardTheLimitAndASkippedRowDoesNot(t *testing.T) {
	lines := editedLines
	lines.MaxRows = 2
	body := "lines[0][item]=&lines[1][_destroy]=1&lines[2][item]=Pen&lines[2][qty]=2&lines[3][item]="
	rows := []any{Deletion{line(nil, nil, nil, true)}, line(nil, "Pen", int64(2), false)}
	expectField(t, "lines", lines, body, rows)
	expectField(t, "lines", lines, body+"Ink", rows, "too_many_rows lines -1")
}

func TestADeletionMayHaveTooManyRows(t *testing.T) {
	list := List{DeleteMark: "x", Of: Group{"x": Checkbox{}, "t": List{Of: Integer{}, MaxRows: 1}}}
	form := expectField(t, "a", list, "a[4][x]=on&a[4][t][]=no&a[4][t][]=2",
		[]any{Deletion{Record{"x": true, "t": []any{nil}}}}, "too_many_rows a[0][t] -1")
	expectEqual(t, form.Errors[0].Name, "a[4][t]")
}

func TestABadMarkOrKeyIsRefused(t *testing.T) {
	row := Group{
		"x": Checkbox{}, "\ufffd": Checkbox{}, "id": Text{},
		"t": List{Of: Integer{}, MaxRows: 1}, "g": Group{"y": Checkbox{}},
	}
	for _, list := range []List{
		{Of: row, DeleteMark: "t"},
		{Of: row, DeleteMark: "y"},
		{Of: row, DeleteMark: "id"},
		{Of: row, DeleteMark: "g[y]"},
		{Of: row, DeleteMark: "\xff"},
		{Of: Group{"x": Checkbox{Required: true}}, DeleteMark: "x"},
		{Of: Checkbox{}, DeleteMark: "x"},
		{Of: List{Of: Checkbox{}}, DeleteMark: "0"},
		{Of: row, DeleteMark: "x", Key: "x"},
		{Of: row, DeleteMark: "x", Key: "t"},
		{Of: row, DeleteMark: "x", Key: "g"},
		{Of: row, DeleteMark: "x", Key: "y"},
		{Of: row, DeleteMark: "x", Key: "\xff"},
		{Of: row, Key: "id"},
	} {
		expectRefused(t, Group{"a": list})
		expectRefused(t, Group{"a": OptionalGroup{"b": List{Of: list}}})
	}
	mustNew(t, Group{"a": List{Of: row, DeleteMark: "x", Key: "\ufffd"}})
}
