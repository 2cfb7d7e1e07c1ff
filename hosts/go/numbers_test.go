package nestform

import (
	"fmt"
	"math"
	"math/big"
	"testing"
)

func TestNumbersReachGoExactly(t *testing.T) {
	fields := Group{"n": Integer{}, "p": Decimal{Places: 2}, "y": Decimal{}, "w": Decimal{Places: 1}}
	body := "n=-9223372036854775808&p=92233720368547758.07&y=500&w=1.25"
	form, _ := mustNew(t, fields).Decode(urlEncoded, []byte(body))
	expectEqual(t, form.Record, Record{
		"n": int64(math.MinInt64), "p": Amount{math.MaxInt64, 2}, "y": Amount{500, 0}, "w": nil,
	})
	expectEqual(t, form.Errors, []Error{{"w", "w", 3, "too_many_places", "has too many decimal places"}})
}

func TestNumbersOfEveryWidthKeepTheirUnitsAndPlaces(t *testing.T) {
	for places := range 19 {
		decoder := mustNew(t, Group{"n": Integer{}, "p": Decimal{Places: places}})
		for shift := range 64 {
			for _, units := range []int64{math.MaxInt64 >> shift, math.MinInt64 >> shift} {
				amount := big.NewRat(units, int64(math.Pow10(places))).FloatString(places)
				form, _ := decoder.Decode(urlEncoded, fmt.Appendf(nil, "n=%d&p=%s", units, amount))
				if form.Record["n"] != units || form.Record["p"] != (Amount{units, places}) {
					t.Fatalf("%d and %s gave %v", units, amount, form.Record)
				}
			}
		}
	}
}
