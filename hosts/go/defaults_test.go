package nestform

import (
	"testing"
	"time"
)

var units = []string{"each", "box"}

var presetLines = List{
	Required:  true,
	SkipBlank: true,
	Of: Group{
		"item": Text{Required: true},
		"qty":  Integer{Required: true, Default: "1"},
		"unit": Choice{Options: units, Default: "each"},
	},
}

func oneLine(item, qty, unit any) []any {
	return []any{Record{"item": item, "qty": qty, "unit": unit}}
}

func TestADefaultReplacesNeitherAValueNorAnError(t *testing.T) {
	const body = "lines[0][item]=Pen&lines[0][qty]="
	expectField(t, "lines", presetLines, body+"0", oneLine("Pen", int64(0), "each"))
	expectField(t, "lines", presetLines, body+"two", oneLine("Pen", nil, "each"),
		"not_a_number lines[0][qty] 1")
	expectField(t, "lines", presetLines, body+"&lines[0][qty]=", oneLine("Pen", nil, "each"),
		"repeated lines[0][qty] 1", "repeated lines[0][qty] 2")
}

func TestADefaultIsReadByItsFieldsRulesAndMakesNoRow(t *testing.T) {
	tags := List{Of: Text{Default: "new"}}
	form, err := mustNew(t, Group{
		"price": Decimal{Places: 2, Default: "9.5"},
		"due":   Date{Default: "2027-01-31"},
		"tags":  tags,
	}).Decode(urlEncoded, nil)
	expectEqual(t, err, nil)
	expectEqual(t, form.Record, Record{
		"price": Amount{950, 2},
		"due":   time.Date(2027, 1, 31, 0, 0, 0, 0, time.UTC),
		"tags":  []any{},
	})
	expectEqual(t, []int{len(form.Entries), len(form.Errors)}, []int{0, 0})
	expectField(t, "tags", tags, "tags[]=&tags[]=a", []any{"new", "a"})
}

func TestACheckboxThatWasNotSentIsUncheckedWhateverItsDefault(t *testing.T) {
	news := Checkbox{Default: "on"}
	expectEqual(t, expectField(t, "news", news, "", false).Inputs()["news"], Input{})
}

func TestAnEmptyHiddenInputGivesNoConsent(t *testing.T) {
	agree := Checkbox{Required: true, Default: "on"}
	for _, body := range []string{"agree=", "agree=+"} {
		form := expectField(t, "agree", agree, body, false, "required agree 0")
		expectEqual(t, form.Inputs()["agree"].Checked, false)
	}
	expectField(t, "agree", agree, "agree=&agree=on", true)

	form := expectField(t, "agree", Checkbox{Default: "on"}, "agree=", false)
	expectEqual(t, form.Inputs()["agree"], Input{})
}

func TestABadDefaultIsRefused(t *testing.T) {
	for _, shape := range []Shape{
		Integer{Default: "1.5"},
		Decimal{Places: 2, Default: "0.001"},
		Date{Default: "2027-02-29"},
		Choice{Options: units, Default: "crate"},
		Choice{Options: []string{" "}, Default: " "},
		Text{Default: " "},
		Text{Default: "\u00a0\n"},
		Text{Default: "caf\xe9"},
		Checkbox{Default: " "},
		Checkbox{Default: "maybe"},
		List{Of: Group{"x": Checkbox{Default: "0"}}, DeleteMark: "x"},
		List{Of: Group{"x": Checkbox{}, "id": Integer{Default: "0"}}, DeleteMark: "x", Key: "id"},
	} {
		expectRefused(t, Group{"a": shape})
		expectRefused(t, Group{"a": OptionalGroup{"b": List{Of: shape}}})
	}
	row := Group{"x": Checkbox{}, "id": Integer{}, "gift": Checkbox{Default: "0"}}
	mustNew(t, Group{"a": List{Of: row, DeleteMark: "x", Key: "id"}})
}

func TestARowWithOnlyItsDefaultsIsSkipped(t *testing.T) {
	body := "lines[0][item]=Pen&lines[0][qty]=+&lines[4][item]=&lines[4][qty]=01&lines[4][unit]=each"
	form := expectField(t, "lines", presetLines, body, oneLine("Pen", int64(1), "each"))
	expectPaths(t, form, "lines[0][item]", "lines[0][qty]", "lines", "lines", "lines")
	expectEqual(t, form.Entries[3].Text, "01")
	expectEqual(t, form.Inputs()["lines[0][qty]"], Input{Text: " "})
	expectEqual(t, form.Inputs()["lines[0][unit]"], Input{})
}

func TestDefaultsDoNotFillARequiredList(t *testing.T) {
	const body = "lines[0][qty]=1&lines[0][unit]=each"
	expectField(t, "lines", presetLines, body, []any{}, "required lines -1")
	expectField(t, "lines", presetLines, "", []any{}, "required lines -1")

	lines := presetLines
	lines.SkipBlank = false
	expectField(t, "lines", lines, body, oneLine(nil, int64(1), "each"), "required lines[0][item] -1")
}

func TestARowIsKeptIfADefaultWasChanged(t *testing.T) {
	expectField(t, "lines", presetLines, "lines[0][qty]=1&lines[0][unit]=box",
		oneLine(nil, int64(1), "box"), "required lines[0][item] -1")
}

func TestADefaultBringsNoOptionalGroupIn(t *testing.T) {
	billing := OptionalGroup{"city": Text{Required: true}, "country": Text{Default: "Norway"}}
	expectField(t, "billing", billing, "", nil)
	expectField(t, "billing", billing, "billing[city]=&billing[country]=Norway", nil)
	expectField(t, "billing", billing, "billing[city]=Oslo", Record{"city": "Oslo", "country": "Norway"})
	expectField(t, "billing", billing, "billing[country]=norway", Record{"city": nil, "country": "norway"},
		"required billing[city] -1")
}

func TestAnOptOutBringsItsGroupIn(t *testing.T) {
	p := OptionalGroup{"news": Checkbox{Default: "on"}, "lang": Text{Default: "en"}}
	for _, body := range []string{"p[news]=off&p[lang]=en", "p[news]=&p[lang]=en", "p[news]=off"} {
		form := expectField(t, "p", p, body, Record{"news": false, "lang": "en"})
		expectEqual(t, form.Entries[0].Path, "p[news]")
	}
	for _, body := range []string{
		"p[news]=off&p[news]=on&p[lang]=en", "p[news]=on&p[news]=", "p[news]=on", "p[lang]=en", "",
	} {
		expectField(t, "p", p, body, nil)
	}
	for _, news := range []Checkbox{{Default: "off"}, {}} {
		p["news"] = news
		expectField(t, "p", p, "p[news]=off&p[lang]=en", nil)
	}
}

func TestAnOptOutKeepsItsRowUnlessAnotherSpellingChecksIt(t *testing.T) {
	l := List{SkipBlank: true, Of: Group{"item": Text{Required: true}, "wrap": Checkbox{Default: "on"}}}
	form := expectField(t, "l", l, "l[7][wrap]=off&l[9][wrap]=off&l[007][wrap]=on",
		[]any{Record{"item": nil, "wrap": false}}, "required l[0][item] -1")
	expectPaths(t, form, "l", "l[0][wrap]", "l")
	for _, fault := range form.Errors {
		expectEqual(t, fault.Name, "l[9][item]")
	}
}

func TestBoxesWithNoRowNumberAreNotCopiesOfEachOther(t *testing.T) {
	g := OptionalGroup{"days": List{SkipBlank: true, Of: Checkbox{Default: "on"}}}
	expectField(t, "g", g, "g[days][0]=off&g[days][0]=on", nil)
	expectField(t, "g", g, "g[days][]=off&g[days][]=on", Record{"days": []any{false}})
	expectField(t, "g", g, "g[days]=off&g[days]=on", Record{"days": []any{false}})
}

func TestADefaultOfSeveralLinesIsBlankWithAnyLineBreak(t *testing.T) {
	notes := func(preset string) List {
		return List{SkipBlank: true, Of: Group{"item": Text{Required: true}, "note": Text{Default: preset}}}
	}
	for _, preset := range []string{"a\nb", "a\r\nb"} {
		for _, lineBreak := range []string{"%0D%0A", "%0A", "%0D"} {
			expectField(t, "l", notes(preset), "l[0][item]=&l[0][note]=a"+lineBreak+"b", []any{})
		}
		expectField(t, "l", notes(preset), "l[0][item]=&l[0][note]=a%0A%0Db",
			[]any{Record{"item": nil, "note": "a\n\rb"}}, "required l[0][item] 0")
	}

	form := expectField(t, "l", notes("a\nb"), "l[0][item]=Pen&l[0][note]=a%0D%0Ab",
		[]any{Record{"item": "Pen", "note": "a\r\nb"}})
	expectEqual(t, form.Entries[1].Text, "a\r\nb")
	expectField(t, "l", notes("a\nb"), "l[0][item]=Pen", []any{Record{"item": "Pen", "note": "a\nb"}})
}

func TestAChoiceOfSeveralLinesHasToMatchExactly(t *testing.T) {
	l := List{SkipBlank: true, Of: Choice{Options: []string{"a\nb", "a\rb"}, Default: "a\nb"}}
	expectField(t, "l", l, "l[]=a%0Ab&l[]=a%0Db&l[]=a%0D%0Ab", []any{"a\rb", nil}, "not_a_choice l[1] 2")
}

var countedItems = List{Of: Group{"item": Text{Required: true}, "qty": Integer{Required: true, Default: "1"}}}

func TestADefaultFillsInForAMisspelledName(t *testing.T) {
	for _, name := range []string{"l[0][qty", "l[0][qyt]"} {
		form := expectField(t, "l", countedItems, "l[0][item]=Pen&"+name+"=50",
			[]any{Record{"item": "Pen", "qty": int64(1)}})
		expectEqual(t, form.Entries[1], Entry{Name: name, Text: "50"})
	}
}

func TestAMissingFieldIsNamedWithItsWholeRowNumber(t *testing.T) {
	const row = "l[000099999999999999999999]"
	form := expectField(t, "l", countedItems, row+"[qty]=2",
		[]any{Record{"item": nil, "qty": int64(2)}}, "required l[0][item] -1")
	expectEqual(t, form.Errors[0].Name, row+"[item]")
}

func TestARowIsSkippedEvenIfItsDefaultsAreAWholeOrder(t *testing.T) {
	l := List{SkipBlank: true, Of: Group{
		"size": Choice{Options: []string{"M", "L"}, Default: "M"},
		"qty":  Integer{Default: "1"},
	}}
	form := expectField(t, "l", l, "l[0][size]=M&l[0][qty]=1&l[1][size]=L&l[1][qty]=1",
		[]any{Record{"size": "L", "qty": int64(1)}})
	expectPaths(t, form, "l", "l", "l[0][size]", "l[0][qty]")
}

func TestARequiredBoxThatStartsCheckedIsBlankOnlyIfItReadsAsChecked(t *testing.T) {
	p := OptionalGroup{"news": Checkbox{Required: true, Default: "on"}}
	expectField(t, "p", p, "p[news]=", Record{"news": false}, "required p[news] 0")
	expectField(t, "p", p, "p[news]=&p[news]=on", nil)
	expectField(t, "p", p, "p[news]=on&p[news]=maybe", Record{"news": nil}, "not_a_checkbox p[news] 1")
}
