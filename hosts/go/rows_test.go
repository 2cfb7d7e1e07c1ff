package nestform

import (
	"fmt"
	"strings"
	"testing"
)

func TestASmallBodyWithManyRowsGivesOneError(t *testing.T) {
	row := Group{}
	for _, name := range "abcdefghij" {
		row[string(name)] = Text{Required: true}
	}
	// The first 1,000 rows are whole, and each of the others lacks nine fields.
	var body strings.Builder
	for i := range 84_000 {
		for name := range row {
			if i < 1000 || name == "a" {
				fmt.Fprintf(&body, "l[%d][%s]=x&", i, name)
			}
		}
	}
	form, _ := mustNew(t, Group{"l": List{Of: row}}).Decode(urlEncoded, []byte(body.String()))
	if rows := len(form.Record["l"].([]any)); rows != 1000 || len(form.Errors) != 1 {
		t.Fatalf("got %d rows and %d errors", rows, len(form.Errors))
	}
	expectEqual(t, form.Errors[0], Error{"l", "l", -1, "too_many_rows", "has too many rows"})
}
