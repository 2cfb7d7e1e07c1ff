package nestform

import (
	"fmt"
	"math/rand/v2"
	"net/url"
	"slices"
	"strings"
	"testing"
	"unicode/utf8"
)

func TestAGroupThatHoldsItselfIsRefused(t *testing.T) {
	comment := Group{"text": Text{}}
	comment["replies"] = List{Of: comment}
	expectRefused(t, comment)
}

func TestAnOptionalGroupThatHoldsItselfIsRefused(t *testing.T) {
	comment := OptionalGroup{"text": Text{}}
	comment["reply"] = comment
	expectRefused(t, Group{"comment": comment})
}

func TestANilPointerIsRefusedAsAShape(t *testing.T) {
	expectRefused(t, Group{"a": (*Text)(nil)})
}

// Links a few groups and lists at random, so that they're shared, missing or inside themselves.
func TestADescriptionIsAcceptedJustIfItIsWholeAndEnds(t *testing.T) {
	random := rand.New(rand.NewPCG(3, 4))
	const count, rounds = 5, 2000
	accepted := 0
	for range rounds {
		shapes := []Shape{Group{}}
		for len(shapes) < count {
			shapes = append(shapes, []Shape{Group{}, &List{}}[random.IntN(2)])
		}
		shapes = append(shapes, Text{}, &Checkbox{}, Date{}, nil, (*List)(nil))
		isGood := []bool{count: true, true, true, false, false}

		links := make([][]int, count)
		link := func(from int) Shape {
			to := random.IntN(len(shapes))
			links[from] = append(links[from], to)
			return shapes[to]
		}
		for at := range count {
			switch shape := shapes[at].(type) {
			case *List:
				shape.Of = link(at)
			case Group:
				for name := range 1 + random.IntN(3) {
					shape[fmt.Sprint(name)] = link(at)
				}
			}
		}

		// A shape is good once all that it holds is, which never happens to one in a loop.
		for range count {
			for at := range count {
				isGood[at] = !slices.ContainsFunc(links[at], func(to int) bool { return !isGood[to] })
			}
		}
		if isGood[0] {
			mustNew(t, shapes[0].(Group))
			accepted++
		} else {
			expectRefused(t, shapes[0].(Group))
		}
	}
	if accepted < rounds/10 || accepted > rounds/2 {
		t.Errorf("%d of %d descriptions were good", accepted, rounds)
	}
}

func TestNestingStopsAtTheLimitOfTheJSONReader(t *testing.T) {
	for deepest, wrap := range map[int]func(Shape) Shape{
		127: func(inner Shape) Shape { return Group{"0": inner} },
		254: func(inner Shape) Shape { return List{Of: inner} },
	} {
		var shape Shape = Text{Required: true}
		for range deepest {
			shape = wrap(shape)
		}
		name := "a" + strings.Repeat("[0]", deepest)
		_, err := mustNew(t, Group{"a": shape}).Decode(urlEncoded, []byte(name+"=x"))
		expectEqual(t, err, nil)
		expectRefused(t, Group{"a": wrap(shape)})
	}
}

func TestANameOrAnOptionHasToBeUTF8(t *testing.T) {
	expectRefused(t, Group{"caf\xe9": Text{}})
	expectRefused(t, Group{"drink": Choice{Options: []string{"tea", "caf\xe9"}}})
}

// Whatever bytes a name and an option have, the record has those very bytes or New refuses them.
func TestADescriptionsTextIsNeverChanged(t *testing.T) {
	random := rand.New(rand.NewPCG(5, 6))
	pieces := []string{
		"a", " ", `"`, `\`, "<", "&", "%", "\x00", "\n", "é", "\u2028", "\ufffd", "😀",
		"\xc3", "\xa9", "\xed\xa0\x80",
	}
	draw := func() string {
		text := "x"
		for range random.IntN(4) {
			text += pieces[random.IntN(len(pieces))]
		}
		return text
	}
	for range 1000 {
		outer, inner, option := draw(), draw(), draw()
		fields := Group{outer: List{Of: Group{inner: Choice{Options: []string{"y", option}}}}}
		if !utf8.ValidString(outer + inner + option) {
			expectRefused(t, fields)
			continue
		}
		body := url.Values{outer + "[7][" + inner + "]": {option}}.Encode()
		form, err := mustNew(t, fields).Decode(urlEncoded, []byte(body))
		if err != nil {
			t.Fatalf("%q gave %v", body, err)
		}
		expectEqual(t, form.Record, Record{outer: []any{Record{inner: option}}})
	}
}
