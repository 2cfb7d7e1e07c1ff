package nestform

import "testing"

func TestAnInputSaysWhetherItsBoxIsChecked(t *testing.T) {
	for _, test := range []struct {
		shape      Shape
		body, text string
		value      any
		checked    bool
	}{
		{Checkbox{}, "gift=on&gift=off", "off", true, true},
		{Checkbox{}, "gift=0&gift=YES", "YES", true, true},
		{Checkbox{}, "gift=off", "off", false, false},
		{Checkbox{}, "", "", false, false},
		{Checkbox{}, "gift=on&gift=maybe", "maybe", nil, false},
		{Text{}, "gift=on", "on", "on", false},
	} {
		form, _ := mustNew(t, Group{"gift": test.shape}).Decode(urlEncoded, []byte(test.body))
		expectEqual(t, form.Record["gift"], test.value)
		if input := form.Inputs()["gift"]; input.Text != test.text || input.Checked != test.checked {
			t.Errorf("%q gave %+v", test.body, input)
		}
	}
}
