package nestform

import (
	"fmt"
	"math/rand/v2"
	"strconv"
	"strings"
	"testing"
)

func TestAnInputSaysWhetherItsBoxIsChecked(t *testing.T) {
	for _, test := range []struct {
		shape      Shape
		body, text string
		value      any
		checked    bool
	}{
		{Checkbox{}, "gift=on&gift=off", "off", true, true},
		{Checkbox{}, "gift=0&gift=YES", "YES", true, true},
		{Checkbox{}, "gift=off", "off", false, false},
		{Checkbox{}, "", "", false, false},
		{Checkbox{}, "gift=on&gift=maybe", "maybe", nil, false},
		{Text{}, "gift=on", "on", "on", false},
	} {
		form, _ := mustNew(t, Group{"gift": test.shape}).Decode(urlEncoded, []byte(test.body))
		expectEqual(t, form.Record["gift"], test.value)
		if input := form.Inputs()["gift"]; input.Text != test.text || input.Checked != test.checked {
			t.Errorf("%q gave %+v", test.body, input)
		}
	}
}

func randomShape(random *rand.Rand, levels int) Shape {
	if levels == 0 || random.IntN(4) == 0 {
		return []Shape{Checkbox{}, Checkbox{Required: true}, Text{}}[random.IntN(3)]
	}
	if random.IntN(2) == 0 {
		return Group{"a": randomShape(random, levels-1), "0": randomShape(random, levels-1)}
	}
	return List{Of: randomShape(random, levels-1), MaxRows: random.IntN(3)}
}

// withBlanksAndMarks makes about half of the groups optional, has about half of the lists skip blank
// rows, and gives a delete mark to each list whose rows have a checkbox for one.
func withBlanksAndMarks(random *rand.Rand, shape Shape, isRow bool) Shape {
	switch shape := shape.(type) {
	case Group:
		group := Group{
			"a": withBlanksAndMarks(random, shape["a"], false),
			"0": withBlanksAndMarks(random, shape["0"], false),
		}
		if !isRow && random.IntN(2) == 0 {
			return OptionalGroup(group)
		}
		return group
	case List:
		shape.Of, shape.SkipBlank = withBlanksAndMarks(random, shape.Of, true), random.IntN(2) == 0
		if row, isGroup := shape.Of.(Group); isGroup && row["a"] == (Checkbox{}) {
			shape.DeleteMark = "a"
		}
		return shape
	}
	return shape
}

// randomSteps returns the bracketed steps to one of a shape's values, and sometimes stops short.
func randomSteps(random *rand.Rand, shape Shape) string {
	if random.IntN(40) == 0 {
		return ""
	}
	switch shape := shape.(type) {
	case Group:
		name := []string{"a", "0"}[random.IntN(2)]
		return "[" + name + "]" + randomSteps(random, shape[name])
	case List:
		return []string{"[1]", "[7]", "[007]", "[30]", "[]"}[random.IntN(5)] + randomSteps(random, shape.Of)
	}
	return ""
}

func valueAt(record Record, path string) any {
	var value any = record
	for step := range strings.SplitSeq(strings.ReplaceAll(path, "]", ""), "[") {
		if deletion, isDeleted := value.(Deletion); isDeleted {
			value = deletion.Row
		}
		if rows, isList := value.([]any); isList {
			row, _ := strconv.Atoi(step)
			value = rows[row]
		} else {
			value = value.(Record)[step]
		}
	}
	return value
}

func TestAnInputIsCheckedJustIfTheRecordHasTrue(t *testing.T) {
	random := rand.New(rand.NewPCG(7, 8))
	words := []string{"on", "YES", "+1", "off", "0", "", "maybe"}
	hiddenTicks, deletions := 0, 0
	for round := range 10_000 {
		shape, body := randomShape(random, 3), ""
		for range random.IntN(8) {
			body += "f" + randomSteps(random, shape) + "=" + words[random.IntN(len(words))] + "&"
		}
		if round >= 5000 {
			shape = withBlanksAndMarks(random, shape, false)
		}
		form, _ := mustNew(t, Group{"f": shape}).Decode(urlEncoded, []byte(body))
		deletions += strings.Count(fmt.Sprintf("%#v", form.Record), "Deletion")

		ticks := 0
		for path, input := range form.Inputs() {
			if input.Checked != (valueAt(form.Record, path) == true) {
				t.Fatalf("%q gave %v, but %s is %+v", body, form.Record, path, input)
			}
			if input.Checked {
				ticks++
			}
			if input.Checked && input.Text == "off" {
				hiddenTicks++
			}
		}
		// No tick lacks an input. None of the words is "true", so only a checked box prints that.
		expectEqual(t, ticks, strings.Count(fmt.Sprint(form.Record), "true"))
	}
	if hiddenTicks < 100 || deletions < 50 {
		t.Errorf("only %d checked boxes had the text off, and %d rows were deleted", hiddenTicks, deletions)
	}
}
