package nestform_test

import (
	"fmt"
	"io"
	"log"
	"net/http"
	"net/http/httptest"
	"strings"

	"nestform"
)

// The fields and the handler are those in README.md.
var editFields = nestform.Group{
	"billing": nestform.OptionalGroup{"city": nestform.Text{Required: true}},
	"lines": nestform.List{
		SkipBlank:  true,
		DeleteMark: "_destroy",
		Key:        "id",
		Of: nestform.Group{
			"id":       nestform.Integer{},
			"item":     nestform.Text{Required: true},
			"_destroy": nestform.Checkbox{},
		},
	},
}

func editOrder(decoder *nestform.Decoder, order *Order, w http.ResponseWriter, r *http.Request) {
	body, err := io.ReadAll(http.MaxBytesReader(w, r.Body, 1<<20))
	if err != nil {
		http.Error(w, err.Error(), http.StatusBadRequest)
		return
	}
	form, err := decoder.Decode(r.Header.Get("Content-Type"), body)
	if err != nil {
		// With ErrInvalid, draw the page again from form, as hosts/go/orderform does.
		http.Error(w, err.Error(), http.StatusBadRequest)
		return
	}

	billing, _ := form.Record["billing"].(nestform.Record) // It's nil if it was left blank.
	order.SetBilling(billing)
	for _, line := range form.Record["lines"].([]any) {
		switch line := line.(type) {
		case nestform.Deletion:
			// A line with no id was never saved, so there's nothing to delete.
			if id, isSaved := line.Row["id"].(int64); isSaved {
				order.DeleteLine(id)
			}
		case nestform.Record:
			if id, isSaved := line["id"].(int64); isSaved {
				order.UpdateLine(id, line["item"].(string))
			} else {
				order.AddLine(line["item"].(string))
			}
		}
	}
	w.WriteHeader(http.StatusNoContent)
}

// An Order stands in for a database, and prints what it's asked to do.
type Order struct{}

func (*Order) SetBilling(address nestform.Record) { fmt.Println("has billing:", address != nil) }
func (*Order) DeleteLine(id int64)                { fmt.Println("delete", id) }
func (*Order) UpdateLine(id int64, item string)   { fmt.Println("update", id, item) }
func (*Order) AddLine(item string)                { fmt.Println("add", item) }

func ExampleDeletion() {
	decoder, err := nestform.New(editFields)
	if err != nil {
		log.Fatal(err)
	}
	for _, body := range []string{
		"billing[city]=&lines[0][id]=41&lines[0][item]=&lines[0][_destroy]=on&lines[1][id]=42&lines[1][item]=Mug" +
			"&lines[2][id]=&lines[2][item]=Pen&lines[3][id]=&lines[3][_destroy]=on&lines[4][id]=&lines[4][item]=",
		"lines[0][id]=4x&lines[0][_destroy]=on",
	} {
		request := httptest.NewRequest("POST", "/", strings.NewReader(body))
		request.Header.Set("Content-Type", "application/x-www-form-urlencoded")
		answer := httptest.NewRecorder()
		editOrder(decoder, &Order{}, answer, request)
		fmt.Println(answer.Code)
	}

	// Output:
	// has billing: false
	// delete 41
	// update 42 Mug
	// add Pen
	// 204
	// 400
}
