package nestform_test

import (
	"errors"
	"fmt"
	"log"

	"nestform"
)

// This is README.md's first program, for go doc.
func Example() {
	decoder, err := nestform.New(nestform.Group{
		"customer": nestform.Text{Required: true},
		"lines": nestform.List{Of: nestform.Group{
			"quantity": nestform.Integer{Required: true},
			"gift":     nestform.Checkbox{},
		}},
	})
	if err != nil {
		log.Fatal(err)
	}

	body := "customer=Ann&is_admin=1&lines[2][quantity]=1&lines[2][gift]=on&lines[70][quantity]=two"
	form, err := decoder.Decode("application/x-www-form-urlencoded", []byte(body))
	if errors.Is(err, nestform.ErrInvalid) {
		fault := form.Errors[0]
		fmt.Println(fault.Name, fault.Message)
		fmt.Println(fault.Path, "was", form.Inputs()[fault.Path].Text)
	} else if err != nil {
		log.Fatal(err)
	}
	fmt.Println(form.Record)

	// Output:
	// lines[70][quantity] must be a number
	// lines[1][quantity] was two
	// map[customer:Ann lines:[map[gift:true quantity:1] map[gift:false quantity:<nil>]]]
}

// This is the example of a spare row in README.md.
func Example_defaults() {
	decoder, err := nestform.New(nestform.Group{
		"lines": nestform.List{SkipBlank: true, Of: nestform.Group{
			"item": nestform.Text{Required: true},
			"qty":  nestform.Integer{Required: true, Default: "1"},
			"unit": nestform.Choice{Options: []string{"each", "box"}, Default: "each"},
		}},
	})
	if err != nil {
		log.Fatal(err)
	}

	// The first line has no quantity. The second is a spare one, with its unit preselected.
	body := "lines[0][item]=Pen&lines[0][qty]=&lines[0][unit]=box" +
		"&lines[1][item]=&lines[1][qty]=&lines[1][unit]=each"
	form, err := decoder.Decode("application/x-www-form-urlencoded", []byte(body))
	if err != nil {
		log.Fatal(err)
	}
	fmt.Println(form.Record)

	// Output:
	// map[lines:[map[item:Pen qty:1 unit:box]]]
}
