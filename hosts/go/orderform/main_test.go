package main

import (
	"fmt"
	"net/http/httptest"
	"strings"
	"testing"
)

const (
	urlEncoded = "application/x-www-form-urlencoded"
	customer   = "customer=Ann&address[street]=1+Quay&address[city]=Oslo"
)

func expectAnswer(t *testing.T, method, contentType, body string, status int, parts ...string) {
	t.Helper()
	handler, err := newHandler()
	if err != nil {
		t.Fatal(err)
	}
	request := httptest.NewRequest(method, "/", strings.NewReader(body))
	request.Header.Set("Content-Type", contentType)
	answer := httptest.NewRecorder()
	handler.ServeHTTP(answer, request)
	if answer.Code != status {
		t.Errorf("the status is %d, and not %d", answer.Code, status)
	}
	for _, part := range parts {
		if !strings.Contains(answer.Body.String(), part) {
			t.Errorf("%s isn't in\n%s", part, answer.Body)
		}
	}
}

func TestTheBlankPageHasTwoLines(t *testing.T) {
	expectAnswer(t, "GET", "", "", 200, `name="lines[1][quantity]" value=""`, "</html>")
}

func TestAGoodOrderBecomesARecord(t *testing.T) {
	body := customer + "&is_paid=1&lines[5][item]=Mug&lines[5][quantity]=2"
	expectAnswer(t, "POST", urlEncoded, body, 200, `{"address":{"city":"Oslo","street":"1 Quay"},`+
		`"customer":"Ann","lines":[{"gift":false,"item":"Mug","quantity":2}]}`)
}

func TestABadOrderIsShownAgainWithItsGapsClosed(t *testing.T) {
	body := customer + "&lines[3][item]=Mug&lines[3][quantity]=2&lines[3][gift]=on" +
		"&lines[8][item]=&lines[8][quantity]=<two>"
	expectAnswer(t, "POST", urlEncoded, body, 422,
		`name="address[street]" value="1 Quay"></label>`,
		`name="lines[0][quantity]" value="2"></label>`,
		`name="lines[0][gift]" checked>`,
		`name="lines[1][item]" value=""> <strong>is required</strong>`,
		`name="lines[1][quantity]" value="&lt;two&gt;"> <strong>must be a number</strong>`,
		`name="lines[1][gift]">`)
}

func TestAnOrderWithTooManyLinesSaysSo(t *testing.T) {
	body := customer
	for i := range 1001 {
		body += fmt.Sprintf("&lines[%d][item]=Mug&lines[%d][quantity]=1", i, i)
	}
	expectAnswer(t, "POST", urlEncoded, body, 422, "<ul><li>lines has too many rows</li></ul>")
}

func TestBodiesThatAreRefused(t *testing.T) {
	expectAnswer(t, "POST", "application/json", "{}", 415)
	expectAnswer(t, "POST", urlEncoded, "customer=%", 400)
	expectAnswer(t, "POST", urlEncoded, strings.Repeat("a", maxBodyBytes+1), 413)
}
