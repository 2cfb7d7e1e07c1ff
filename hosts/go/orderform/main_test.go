package main

import (
	"fmt"
	"html"
	"net/http/httptest"
	"net/url"
	"regexp"
	"strings"
	"testing"
)

const (
	urlEncoded = "application/x-www-form-urlencoded"
	customer   = "customer=Ann&address[street]=1+Quay&address[city]=Oslo"
)

func expectAnswer(t *testing.T, method, contentType, body string, status int, parts ...string) string {
	t.Helper()
	handler, err := newHandler()
	if err != nil {
		t.Fatal(err)
	}
	request := httptest.NewRequest(method, "/", strings.NewReader(body))
	request.Header.Set("Content-Type", contentType)
	answer := httptest.NewRecorder()
	handler.ServeHTTP(answer, request)
	if answer.Code != status {
		t.Errorf("the status is %d, and not %d", answer.Code, status)
	}
	for _, part := range parts {
		if !strings.Contains(answer.Body.String(), part) {
			t.Errorf("%s isn't in\n%s", part, answer.Body)
		}
	}
	return answer.Body.String()
}

var inputTag = regexp.MustCompile(`<input (?:type="\w+" )?name="([^"]+)"(?: value="([^"]*)"|( checked))`)

// submission returns what a browser would send for a page.
func submission(page string) url.Values {
	values := url.Values{}
	for _, match := range inputTag.FindAllStringSubmatch(page, -1) {
		values.Add(match[1], html.UnescapeString(match[2]))
		if match[3] != "" {
			values.Set(match[1], "on")
		}
	}
	return values
}

func TestTheBlankPageHasTwoLines(t *testing.T) {
	expectAnswer(t, "GET", "", "", 200, `name="lines[1][quantity]" value=""`, "</html>")
}

func TestAGoodOrderBecomesARecord(t *testing.T) {
	body := customer + "&is_paid=1&lines[5][item]=Mug&lines[5][quantity]=2"
	expectAnswer(t, "POST", urlEncoded, body, 200, `{"address":{"city":"Oslo","street":"1 Quay"},`+
		`"billing":null,"customer":"Ann",`+
		`"lines":[{"_destroy":false,"gift":false,"id":null,"item":"Mug","quantity":2}]}`)
}

func TestABadOrderIsShownAgainWithItsGapsClosed(t *testing.T) {
	body := customer + "&lines[3][item]=Mug&lines[3][quantity]=2&lines[3][gift]=on" +
		"&lines[8][item]=&lines[8][quantity]=<two>"
	expectAnswer(t, "POST", urlEncoded, body, 422,
		`name="address[street]" value="1 Quay"></label>`,
		`name="lines[0][quantity]" value="2"></label>`,
		`name="lines[0][gift]" checked>`,
		`name="lines[1][item]" value=""> <strong>is required</strong>`,
		`name="lines[1][quantity]" value="&lt;two&gt;"> <strong>must be a number</strong>`,
		`name="lines[1][gift]">`)
}

func TestABlankPageComesBackWithASpareLine(t *testing.T) {
	blank := submission(expectAnswer(t, "GET", "", "", 200)).Encode()
	page := expectAnswer(t, "POST", urlEncoded, blank, 422,
		"<li>lines is required</li>", `name="lines[0][item]" value=""></label>`)
	if strings.Contains(page, "<li>billing") || strings.Contains(page, "lines[1]") {
		t.Errorf("the parts that were left blank weren't skipped in\n%s", page)
	}
}

func TestAnEditSurvivesBeingDrawnAgain(t *testing.T) {
	body := customer + "&billing[street]=&billing[city]=Bergen" +
		"&lines[0][id]=41&lines[0][item]=Pen&lines[0][quantity]=none&lines[0][_destroy]=on" +
		"&lines[1][id]=&lines[1][item]=&lines[1][quantity]=" +
		"&lines[2][id]=42&lines[2][item]=Mug&lines[2][quantity]=2"
	page := expectAnswer(t, "POST", urlEncoded, body, 422,
		"<ul><li>billing[street] is required</li></ul>",
		`name="lines[0][quantity]" value="none"></label>`,
		`name="lines[0][_destroy]" checked>`,
		`name="lines[1][id]" value="42">`,
		`name="lines[2][item]" value=""></label>`)

	mended := submission(page)
	mended.Set("billing[city]", "")
	expectAnswer(t, "POST", urlEncoded, mended.Encode(), 200, `"billing":null`, `"lines":[`+
		`{"Row":{"_destroy":true,"gift":false,"id":41,"item":"Pen","quantity":null}},`+
		`{"_destroy":false,"gift":false,"id":42,"item":"Mug","quantity":2}]`)
}

func TestAnOrderWithTooManyLinesSaysSo(t *testing.T) {
	body := customer
	for i := range 1001 {
		body += fmt.Sprintf("&lines[%d][item]=Mug&lines[%d][quantity]=1", i, i)
	}
	page := expectAnswer(t, "POST", urlEncoded, body, 422, "<ul><li>lines has too many rows</li></ul>")

	// The page has only the first 1,000, so the next order succeeds without the last.
	record := expectAnswer(t, "POST", urlEncoded, submission(page).Encode(), 200)
	if lines := strings.Count(record, `"item":`); lines != 1000 {
		t.Errorf("the order has %d lines", lines)
	}
}

func TestALineWithNoNumberIsNotDrawnAgain(t *testing.T) {
	body := customer + "&lines[0][item]=Pen&lines[0][quantity]=1&lines[new][item]=Mug"
	page := expectAnswer(t, "POST", urlEncoded, body, 422, "lines must have a row number")
	if strings.Contains(page, "Mug") {
		t.Errorf("the line is in\n%s", page)
	}
	expectAnswer(t, "POST", urlEncoded, submission(page).Encode(), 200,
		`"lines":[{"_destroy":false,"gift":false,"id":null,"item":"Pen","quantity":1}]`)
}

func TestBodiesThatAreRefused(t *testing.T) {
	expectAnswer(t, "POST", "application/json", "{}", 415)
	expectAnswer(t, "POST", urlEncoded, "customer=%", 400)
	expectAnswer(t, "POST", urlEncoded, strings.Repeat("a", maxBodyBytes+1), 413)
}
