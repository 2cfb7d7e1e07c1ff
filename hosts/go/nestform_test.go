package nestform

import (
	"bytes"
	"errors"
	"fmt"
	"math/rand/v2"
	"mime/multipart"
	"net/url"
	"strings"
	"sync"
	"testing"
	"time"
)

func TestEachShapeHasItsGoType(t *testing.T) {
	body := "customer=Zo%C3%AB&due=2027-02-01&shipping=post&is_paid=1&lines[10][quantity]=-3" +
		"&lines[9][quantity]=2&lines[9][price]=12.5&lines[9][gift]=on"
	form, err := mustNew(t, order).Decode(urlEncoded, []byte(body))
	if err != nil {
		t.Fatal(err)
	}
	expectEqual(t, form.Record, Record{
		"customer": "Zoë",
		"due":      time.Date(2027, 2, 1, 0, 0, 0, 0, time.UTC),
		"shipping": "post",
		"lines": []any{
			Record{"quantity": int64(2), "price": Amount{1250, 2}, "gift": true, "photo": nil},
			Record{"quantity": int64(-3), "price": nil, "gift": false, "photo": nil},
		},
	})
}

func TestErrorsAndEntriesKeepBothNames(t *testing.T) {
	form, err := mustNew(t, order).Decode(urlEncoded, []byte("token=&lines[7][price]=%FF"))
	expectEqual(t, err, ErrInvalid)
	expectEqual(t, form.Entries, []Entry{
		{Name: "token"},
		{Name: "lines[7][price]", Path: "lines[0][price]", Text: "\xff"},
	})
	expectEqual(t, form.Errors, []Error{
		{"lines[7][price]", "lines[0][price]", 1, "not_utf8", "isn't valid text"},
		{"customer", "customer", -1, "required", "is required"},
		{"lines[7][quantity]", "lines[0][quantity]", -1, "required", "is required"},
	})
}

func TestInputsAreFoundByPath(t *testing.T) {
	form, _ := mustNew(t, order).Decode(urlEncoded, []byte("x=1&x[y]=2&due=+&lines[7][quantity]=two"))
	expectEqual(t, form.Inputs(), map[string]Input{
		"":                   {Errors: form.Errors[:2]},
		"due":                {Text: " "},
		"lines[0][quantity]": {Text: "two", Errors: form.Errors[2:3]},
		"customer":           {Errors: form.Errors[3:]},
	})
}

func TestMultipartFromGosWriter(t *testing.T) {
	photo := bytes.Repeat([]byte("\x00\xff\r\n--"), 50_000)
	var body bytes.Buffer
	writer := multipart.NewWriter(&body)
	writer.WriteField("customer", "Ann")
	part, _ := writer.CreateFormFile("lines[4][photo]", "mug.png")
	part.Write(photo)
	writer.WriteField("lines[4][quantity]", "1")
	writer.Close()

	form, err := mustNew(t, order).Decode(writer.FormDataContentType(), body.Bytes())
	if err != nil {
		t.Fatal(err)
	}
	want := &Upload{"mug.png", "application/octet-stream", photo}
	expectEqual(t, form.Record["lines"].([]any)[0].(Record)["photo"], want)
	expectEqual(t, form.Entries[1], Entry{Name: "lines[4][photo]", Path: "lines[0][photo]", File: want})
}

func TestEmptyBody(t *testing.T) {
	form, err := mustNew(t, Group{"agree": Checkbox{}, "none": Group{}}).Decode(urlEncoded, nil)
	expectEqual(t, err, nil)
	expectEqual(t, form.Record, Record{"agree": false, "none": Record{}})
}

func TestAChoiceMayHaveNoOptions(t *testing.T) {
	form, _ := mustNew(t, Group{"card": Choice{}}).Decode(urlEncoded, []byte("card=visa"))
	expectEqual(t, form.Errors, []Error{{"card", "card", 0, "not_a_choice", "isn't one of the choices"}})
}

func TestBodiesThatCantBeRead(t *testing.T) {
	for contentType, want := range map[string]error{
		"":                                ErrUnsupportedType,
		"\xff":                            ErrUnsupportedType,
		"application/json":                ErrUnsupportedType,
		urlEncoded:                        ErrMalformed,
		"multipart/form-data; boundary=B": ErrMalformed,
	} {
		form, err := mustNew(t, order).Decode(contentType, []byte("a=100%"))
		if form != nil || !errors.Is(err, want) {
			t.Errorf("%q gave %v and %v", contentType, form, err)
		}
	}
}

func TestBadDescriptions(t *testing.T) {
	for _, fields := range []Group{
		{"": Text{}}, {"a[b]": Text{}}, {"a": nil}, {"a": List{}}, {"a": Decimal{Places: 19}},
	} {
		if _, err := New(fields); !errors.Is(err, ErrDescription) {
			t.Errorf("%v gave %v", fields, err)
		}
	}
}

func TestGoroutinesShareADecoder(t *testing.T) {
	decoder := mustNew(t, order)
	var callers sync.WaitGroup
	for caller := range 16 {
		callers.Add(1)
		go func() {
			defer callers.Done()
			for round := range 200 {
				name := fmt.Sprint(caller, "-", round)
				form, err := decoder.Decode(urlEncoded, []byte("due=&customer="+name))
				if err != nil || form.Record["customer"] != name {
					t.Errorf("%s gave %v and %v", name, form, err)
				}
			}
		}()
	}
	callers.Wait()
}

func TestEachShapeCanBeRequired(t *testing.T) {
	for _, required := range []bool{false, true} {
		form, _ := mustNew(t, Group{
			"a": Text{Required: required},
			"b": Integer{Required: required},
			"c": Decimal{Required: required},
			"d": Date{Required: required},
			"e": Choice{Required: required},
			"f": Checkbox{Required: required},
			"g": File{Required: required},
			"h": List{Of: Text{}, Required: required},
		}).Decode(urlEncoded, nil)
		missing := ""
		for _, fault := range form.Errors {
			expectEqual(t, fault.Code, "required")
			missing += fault.Path
		}
		expectEqual(t, missing, map[bool]string{true: "abcdefgh"}[required])
	}
}

func TestNestedRowsKeepTheirOwnFilesAndErrors(t *testing.T) {
	decoder := mustNew(t, Group{"trip": Group{"days": List{Of: List{Of: Group{
		"cost":   Decimal{Places: 3, Required: true},
		"photos": List{Of: File{}},
	}}}}})
	body := part(`name="trip[days][10][5][photos][]"; filename="c"`, "C") +
		part(`name="trip[days][9][20][cost]"`, "2") +
		part(`name="trip[days][09][3][photos][]"; filename="b"`, "B") +
		part(`name="trip[days][9][3][photos][8]"; filename="a"`, "A") +
		part(`name="trip[days][9][3][cost]"`, "one") + "--B--"
	form, err := decoder.Decode(multipartType, []byte(body))
	expectEqual(t, err, ErrInvalid)

	photo := func(name, content string) any { return &Upload{Name: name, Bytes: []byte(content)} }
	expectEqual(t, form.Record, Record{"trip": Record{"days": []any{
		[]any{
			Record{"cost": nil, "photos": []any{photo("a", "A"), photo("b", "B")}},
			Record{"cost": Amount{2000, 3}, "photos": []any{}},
		},
		[]any{Record{"cost": nil, "photos": []any{photo("c", "C")}}},
	}}})
	expectEqual(t, form.Errors, []Error{
		{"trip[days][9][3][cost]", "trip[days][0][0][cost]", 4, "not_a_number", "must be a number"},
		{"trip[days][10][5][cost]", "trip[days][1][0][cost]", -1, "required", "is required"},
	})
}

// Go's own writers are the reference here, so the library's tests can't share a misreading with it.
func TestEntriesComeBackAsGoWroteThem(t *testing.T) {
	random := rand.New(rand.NewPCG(1, 2))
	join := func(pieces ...string) (text string) {
		for range random.IntN(6) {
			text += pieces[random.IntN(len(pieces))]
		}
		return text
	}
	decoder := mustNew(t, Group{})
	for range 500 {
		var pairs []string
		var parts bytes.Buffer
		writer := multipart.NewWriter(&parts)
		want := make([]Entry, random.IntN(8))
		isAmbiguous := false
		for i := range want {
			name := "a" + join("[", "]", "7", " ", "+", "&", "=", ";", "é", `"`)
			text := join("x", " ", "+", "&", "=", "%", "%20", "\r", "\n", "--", "é", "\x00", "\xff")
			want[i] = Entry{Name: name, Text: text}
			pairs = append(pairs, url.QueryEscape(name)+"="+url.QueryEscape(text))
			writer.WriteField(name, text)
			isAmbiguous = isAmbiguous || strings.Contains(name, `"`) && strings.Contains(name, ";")
		}
		writer.Close()

		for contentType, body := range map[string][]byte{
			urlEncoded:                   []byte(strings.Join(pairs, "&")),
			writer.FormDataContentType(): parts.Bytes(),
		} {
			form, err := decoder.Decode(contentType, body)
			// Go writes a quote as \", which a parser made for browsers takes as the end of the name.
			if isAmbiguous && contentType != urlEncoded {
				expectEqual(t, errors.Is(err, ErrMalformed), true)
				continue
			}
			if form == nil {
				t.Fatalf("%q gave %v", body, err)
			}
			expectEqual(t, form.Entries, want)
		}
	}
}
