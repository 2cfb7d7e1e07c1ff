package nestform

import "testing"

func TestADeletionKeepsItsPlaceAndWhatWasTyped(t *testing.T) {
	body := "lines[3][id]=42&lines[3][qty]=x&lines[3][_destroy]=0&lines[3][_destroy]=1"
	deletion := Deletion{line(int64(42), nil, nil, true)}
	inputs := expectField(t, "lines", editedLines, body+"&lines[8][item]=Pen&lines[8][qty]=2",
		[]any{deletion, line(nil, "Pen", int64(2), false)}).Inputs()
	expectEqual(t, inputs["lines[0][qty]"], Input{Text: "x"})
	expectEqual(t, inputs["lines[0][_destroy]"], Input{Text: "1", Checked: true})

	expectField(t, "lines", editedLines, body, []any{deletion}, "required lines -1")
}

func TestABadKeyOrMarkIsAnError(t *testing.T) {
	body := "lines[3][id]=x&lines[3][_destroy]=1&lines[4][item]=Pen&lines[4][qty]=2&lines[4][_destroy]=maybe"
	expectField(t, "lines", editedLines, body,
		[]any{Deletion{line(nil, nil, nil, true)}, line(nil, "Pen", int64(2), nil)},
		"not_a_number lines[0][id] 0", "not_a_checkbox lines[1][_destroy] 4")
}

func TestADeletionCountsTowardTheLimitAndASkippedRowDoesNot(t *testing.T) {
	lines := editedLines
	lines.MaxRows = 2
	body := "lines[0][item]=&lines[1][_destroy]=1&lines[2][item]=Pen&lines[2][qty]=2&lines[3][item]="
	rows := []any{Deletion{line(nil, nil, nil, true)}, line(nil, "Pen", int64(2), false)}
	expectField(t, "lines", lines, body, rows)
	expectField(t, "lines", lines, body+"Ink", rows, "too_many_rows lines -1")
}

func TestADeletionMayHaveTooManyRows(t *testing.T) {
	list := List{DeleteMark: "x", Of: Group{"x": Checkbox{}, "t": List{Of: Integer{}, MaxRows: 1}}}
	form := expectField(t, "a", list, "a[4][x]=on&a[4][t][]=no&a[4][t][]=2",
		[]any{Deletion{Record{"x": true, "t": []any{nil}}}}, "too_many_rows a[0][t] -1")
	expectEqual(t, form.Errors[0].Name, "a[4][t]")
}

func TestABadMarkOrKeyIsRefused(t *testing.T) {
	row := Group{
		"x": Checkbox{}, "\ufffd": Checkbox{}, "id": Text{},
		"t": List{Of: Integer{}, MaxRows: 1}, "g": Group{"y": Checkbox{}},
	}
	for _, list := range []List{
		{Of: row, DeleteMark: "t"},
		{Of: row, DeleteMark: "y"},
		{Of: row, DeleteMark: "id"},
		{Of: row, DeleteMark: "g[y]"},
		{Of: row, DeleteMark: "\xff"},
		{Of: Group{"x": Checkbox{Required: true}}, DeleteMark: "x"},
		{Of: Checkbox{}, DeleteMark: "x"},
		{Of: List{Of: Checkbox{}}, DeleteMark: "0"},
		{Of: row, DeleteMark: "x", Key: "x"},
		{Of: row, DeleteMark: "x", Key: "t"},
		{Of: row, DeleteMark: "x", Key: "g"},
		{Of: row, DeleteMark: "x", Key: "y"},
		{Of: row, DeleteMark: "x", Key: "\xff"},
		{Of: row, Key: "id"},
	} {
		expectRefused(t, Group{"a": list})
		expectRefused(t, Group{"a": OptionalGroup{"b": List{Of: list}}})
	}
	mustNew(t, Group{"a": List{Of: row, DeleteMark: "x", Key: "\ufffd"}})
}
