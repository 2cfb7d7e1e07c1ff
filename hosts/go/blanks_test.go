package nestform

import "testing"

func TestASkippedRowLeavesNoGap(t *testing.T) {
	body := "lines[0][item]=+&lines[0][_destroy]=0&lines[0][other]=x&lines[5][item]=Pen&lines[5][qty]=two"
	form := expectField(t, "lines", editedLines, body, []any{line(nil, "Pen", nil, false)},
		"not_a_number lines[0][qty] 4")
	expectPaths(t, form, "lines", "lines", "", "lines[0][item]", "lines[0][qty]")
}

func TestARepeatIsBlankButAZeroOrAClashIsNot(t *testing.T) {
	expectField(t, "lines", editedLines, "lines[0][item]=&lines[0][item]=", []any{}, "required lines -1")
	expectField(t, "lines", editedLines, "lines[0][qty]=0", []any{line(nil, nil, int64(0), false)},
		"required lines[0][item] -1")
	expectField(t, "lines", editedLines, "lines[0]=&lines[0][item]=", []any{line(nil, nil, nil, false)},
		"clash lines[0] 0", "clash lines[0][item] 1", "required lines[0][qty] -1")
}

func TestAListOfSingleValuesSkipsBlankRows(t *testing.T) {
	tags := List{Of: Text{}, Required: true, SkipBlank: true}
	expectPaths(t, expectField(t, "tags", tags, "tags[]=&tags[]=a", []any{"a"}), "tags", "tags[0]")
	expectField(t, "tags", tags, "tags[]=", []any{}, "required tags -1")
	tags.SkipBlank = false
	expectField(t, "tags", tags, "tags[]=", []any{nil})
}

func TestAnOptionalGroupIsNilIfItIsBlank(t *testing.T) {
	billing := OptionalGroup{
		"street": Text{Required: true},
		"city":   Text{Required: true},
		"phones": List{Of: Text{Required: true}},
	}
	expectField(t, "billing", billing, "", nil)
	form := expectField(t, "billing", billing, "billing[street]=+&billing[phones][]=", nil)
	expectPaths(t, form, "billing", "billing")

	expectField(t, "billing", billing, "billing[street]=&billing[city]=Oslo",
		Record{"street": nil, "city": "Oslo", "phones": []any{}}, "required billing[street] 0")
	expectField(t, "billing", billing, "billing=", Record{"street": nil, "city": nil, "phones": []any{}},
		"not_a_group billing 0", "required billing[city] -1", "required billing[street] -1")
}

func TestARowCantBeOptional(t *testing.T) {
	expectRefused(t, Group{"a": List{Of: OptionalGroup{"n": Text{}}}})
	expectRefused(t, Group{"a": OptionalGroup{"b": List{Of: List{Of: &OptionalGroup{}}}}})
	mustNew(t, Group{"a": List{Of: Group{"b": OptionalGroup{}}}})
}
