package nestform

import (
	"errors"
	"testing"
)

// sendFile sends one part for the file f. rest is what follows the name in the part's headers.
func sendFile(t *testing.T, rest string) (*Form, error) {
	t.Helper()
	body := part(`name="f"; `+rest, "x") + "--B--"
	return mustNew(t, Group{"f": File{}}).Decode(multipartType, []byte(body))
}

func expectUpload(t *testing.T, rest, name, contentType string) {
	t.Helper()
	form, err := sendFile(t, rest)
	if err != nil {
		t.Fatalf("%q gave %v", rest, err)
	}
	expectEqual(t, form.Record["f"], &Upload{name, contentType, []byte("x")})
}

func expectMalformedUpload(t *testing.T, rest string) {
	t.Helper()
	if form, err := sendFile(t, rest); form != nil || !errors.Is(err, ErrMalformed) {
		t.Errorf("%q gave %v and %v", rest, form, err)
	}
}

func TestAFilesContentTypeKeepsSomeControlCharacters(t *testing.T) {
	const headers = "filename=\"a\"\r\nContent-Type: "
	for _, contentType := range []string{"text/a\tb", "text/a\u0085b", "text/a\u009bb"} {
		expectUpload(t, headers+contentType, "a", contentType)
	}
	expectMalformedUpload(t, headers+"text/a\x1bb")
}

func TestAFilesNameHasNoControlCharacters(t *testing.T) {
	decoder := mustNew(t, Group{"f": File{}})
	for middle, want := range map[rune]rune{
		'\t': '\ufffd', 0x1b: '\ufffd', 0x7f: '\ufffd', 0x80: '\ufffd', 0x85: '\ufffd', 0x9b: '\ufffd', 0x9f: '\ufffd',
		0xa0: 0xa0, 'å': 'å',
	} {
		body := part(`name="f"; filename="a`+string(middle)+`b"`, "x") + "--B--"
		form, err := decoder.Decode(multipartType, []byte(body))
		if err != nil {
			t.Fatal(err)
		}
		expectEqual(t, form.Record["f"].(*Upload).Name, "a"+string(want)+"b")
		expectEqual(t, form.Entries[0].File.Name, "a"+string(want)+"b")
	}
}

func TestAFilesNameIsUnescapedOrFailsTheBody(t *testing.T) {
	for sent, want := range map[string]string{
		`a\\b.txt`:          `a\b.txt`,
		`50%22.txt`:         `50".txt`,
		`a%0Ab`:             `a%0Ab`,
		"caf\xe9.txt":       "caf\ufffd.txt",
		`12\" pizza; L.jpg`: `12" pizza; L.jpg`,
		`pizza; size=L.jpg`: `pizza; size=L.jpg`,
	} {
		expectUpload(t, `filename="`+sent+`"`, want, "")
	}
	expectMalformedUpload(t, `filename="12\" pizza; size=L.jpg"`)
}

func TestAURLEncodedBodyIsUTF8WhateverItsCharset(t *testing.T) {
	const latin1 = urlEncoded + "; charset=ISO-8859-1"
	decoder := mustNew(t, Group{"a": Text{}})
	form, err := decoder.Decode(latin1, []byte("a=%C3%A9"))
	expectEqual(t, err, nil)
	expectEqual(t, form.Record, Record{"a": "é"})

	form, _ = decoder.Decode(latin1, []byte("a=%E9"))
	expectEqual(t, form.Record, Record{"a": nil})
	expectEqual(t, form.Errors, []Error{{"a", "a", 0, "not_utf8", "isn't valid text"}})
}

func TestPlainASCIIMayBeLabeledWindows1252(t *testing.T) {
	body := part("name=\"a\"\r\nContent-Type: text/plain; charset=windows-1252", "Pen") + "--B--"
	form, err := mustNew(t, Group{"a": Text{}}).Decode(multipartType, []byte(body))
	expectEqual(t, err, nil)
	expectEqual(t, form.Record, Record{"a": "Pen"})
}
