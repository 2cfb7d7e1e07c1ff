package nestform

import (
	"errors"
	"testing"
)

func expectRefused(t *testing.T, fields Group) {
	t.Helper()
	if _, err := New(fields); !errors.Is(err, ErrDescription) {
		t.Errorf("New gave %v, and not ErrDescription", err)
	}
}

func TestAGroupThatHoldsItselfIsRefused(t *testing.T) {
	comment := Group{"text": Text{}}
	comment["replies"] = List{Of: comment}
	expectRefused(t, comment)
}

func TestANilPointerIsRefusedAsAShape(t *testing.T) {
	expectRefused(t, Group{"a": (*Text)(nil)})
}
