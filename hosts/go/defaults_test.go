package nestform

import (
	"testing"
	"time"
)

var units = []string{"each", "box"}

var presetLines = List{
	Required:  true,
	SkipBlank: true,
	Of: Group{
		"item": Text{Required: true},
		"qty":  Integer{Required: true, Default: "1"},
		"unit": Choice{Options: units, Default: "each"},
	},
}

func oneLine(item, qty, unit any) []any {
	return []any{Record{"item": item, "qty": qty, "unit": unit}}
}

func TestADefaultReplacesNeitherAValueNorAnError(t *testing.T) {
	const body = "lines[0][item]=Pen&lines[0][qty]="
	expectField(t, "lines", presetLines, body+"0", oneLine("Pen", int64(0), "each"))
	expectField(t, "lines", presetLines, body+"two", oneLine("Pen", nil, "each"),
		"not_a_number lines[0][qty] 1")
	expectField(t, "lines", presetLines, body+"&lines[0][qty]=", oneLine("Pen", nil, "each"),
		"repeated lines[0][qty] 1", "repeated lines[0][qty] 2")
}

func TestADefaultIsReadByItsFieldsRulesAndMakesNoRow(t *testing.T) {
	tags := List{Of: Text{Default: "new"}}
	form, err := mustNew(t, Group{
		"price": Decimal{Places: 2, Default: "9.5"},
		"due":   Date{Default: "2027-01-31"},
		"tags":  tags,
	}).Decode(urlEncoded, nil)
	expectEqual(t, err, nil)
	expectEqual(t, form.Record, Record{
		"price": Amount{950, 2},
		"due":   time.Date(2027, 1, 31, 0, 0, 0, 0, time.UTC),
		"tags":  []any{},
	})
	expectEqual(t, []int{len(form.Entries), len(form.Errors)}, []int{0, 0})
	expectField(t, "tags", tags, "tags[]=&tags[]=a", []any{"new", "a"})
}

func TestACheckboxThatWasNotSentIsUncheckedWhateverItsDefault(t *testing.T) {
	news := Checkbox{Default: "on"}
	expectEqual(t, expectField(t, "news", news, "", false).Inputs()["news"], Input{})
	expectEqual(t, expectField(t, "news", news, "news=", true).Inputs()["news"], Input{Checked: true})
}

func TestABadDefaultIsRefused(t *testing.T) {
	for _, shape := range []Shape{
		Integer{Default: "1.5"},
		Decimal{Places: 2, Default: "0.001"},
		Date{Default: "2027-02-29"},
		Choice{Options: units, Default: "crate"},
		Choice{Options: []string{" "}, Default: " "},
		Text{Default: " "},
		Text{Default: "\u00a0\n"},
		Text{Default: "caf\xe9"},
		Checkbox{Default: " "},
		Checkbox{Default: "maybe"},
		List{Of: Group{"x": Checkbox{Default: "0"}}, DeleteMark: "x"},
		List{Of: Group{"x": Checkbox{}, "id": Integer{Default: "0"}}, DeleteMark: "x", Key: "id"},
	} {
		expectRefused(t, Group{"a": shape})
		expectRefused(t, Group{"a": OptionalGroup{"b": List{Of: shape}}})
	}
	row := Group{"x": Checkbox{}, "id": Integer{}, "gift": Checkbox{Default: "0"}}
	mustNew(t, Group{"a": List{Of: row, DeleteMark: "x", Key: "id"}})
}
