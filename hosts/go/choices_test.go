package nestform

import (
	"fmt"
	"math"
	"slices"
	"strings"
	"testing"
	"time"
)

// manyOptions returns o0 to o39999.
func manyOptions() []string {
	options := make([]string, 40_000)
	for i := range options {
		options[i] = fmt.Sprint("o", i)
	}
	return options
}

// grid sends text 1,000 times for each of l[0] to l[rows-1].
func grid(rows int, text string) string {
	var body strings.Builder
	for row := range rows {
		body.WriteString(strings.Repeat(fmt.Sprintf("l[%d]=%s&", row, text), 1000))
	}
	return body.String()
}

// expectAsFast decodes a body with 40,000 options, and with only those that it needs. It compares
// the best of a few turns of each, so that a busy machine doesn't matter. A search through the
// options takes over ten times as long.
func expectAsFast(t *testing.T, shape func(options []string) Shape, body string, needed ...string) *Form {
	t.Helper()
	decoders := []*Decoder{mustNew(t, Group{"l": shape(needed)}), mustNew(t, Group{"l": shape(manyOptions())})}
	best, forms := []time.Duration{math.MaxInt64, math.MaxInt64}, make([]*Form, 2)
	for range 5 {
		for i, decoder := range decoders {
			start := time.Now()
			forms[i], _ = decoder.Decode(urlEncoded, []byte(body))
			best[i] = min(best[i], time.Since(start))
		}
		if best[1] < 3*best[0] {
			expectEqual(t, forms[1], forms[0])
			return forms[1]
		}
	}
	t.Fatalf("it took %v with many options, and %v with few", best[1], best[0])
	return nil
}

func TestAChoiceLeavesItsCallersOptionsInOrder(t *testing.T) {
	options := []string{"small", "large", "small", "älter", "Large"}
	for _, option := range options {
		expectField(t, "size", Choice{Options: options}, "size="+option, option)
	}
	expectEqual(t, options, []string{"small", "large", "small", "älter", "Large"})
}

func TestManyOptionsInNestedListsAreAsFastAsTwo(t *testing.T) {
	for _, test := range []struct {
		preset, text string
		rows         int
	}{{"o39999", "", 140}, {"", "o39999", 75}} {
		shape := func(options []string) Shape {
			return List{Of: List{Of: Choice{Options: options, Default: test.preset}}}
		}
		form := expectAsFast(t, shape, grid(test.rows, test.text), "o0", "o39999")
		row := slices.Repeat([]any{"o39999"}, 1000)
		expectEqual(t, form.Record["l"], slices.Repeat([]any{row}, test.rows))
		expectEqual(t, len(form.Errors), 0)
		expectField(t, "l", shape(manyOptions()), "l[0]=o40000", []any{[]any{nil}}, "not_a_choice l[0][0] 0")
	}
}

// A copy of the options for each entry would be as slow as a search, wherever it was made.
func TestManyOptionsAreAsFastInEveryKindOfRow(t *testing.T) {
	shape := func(options []string) Shape {
		choice := Choice{Options: options, Default: "o39999"}
		row := Group{"c": choice, "g": OptionalGroup{"c": choice}, "x": Checkbox{}, "y": Checkbox{Default: "on"}}
		return List{Of: row, SkipBlank: true, DeleteMark: "x", MaxRows: math.MaxInt}
	}
	for _, entry := range []string{"[c]=o9999", "[c]=o40000", "[c]=o39999", "[g][c]=o20000", "[x]=on", "[y]="} {
		var body strings.Builder
		for row := range 50_000 {
			fmt.Fprintf(&body, "l[%d]%s&", row, entry)
		}
		expectAsFast(t, shape, body.String(), "o9999", "o20000", "o39999")
	}
}
