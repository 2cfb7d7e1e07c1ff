// Orderform serves an order page. It answers a good order with its record, and shows a bad one
// again, with each error beside its input.
package main

import (
	_ "embed"
	"encoding/json"
	"errors"
	"flag"
	"fmt"
	"html/template"
	"io"
	"log"
	"net/http"
	"time"

	"nestform"
)

const maxBodyBytes = 1 << 20

var orderFields = nestform.Group{
	"customer": nestform.Text{Required: true},
	"address": nestform.Group{
		"street": nestform.Text{Required: true},
		"city":   nestform.Text{Required: true},
	},
	"billing": nestform.OptionalGroup{
		"street": nestform.Text{Required: true},
		"city":   nestform.Text{Required: true},
	},
	"lines": nestform.List{
		Required:   true,
		SkipBlank:  true,
		DeleteMark: "_destroy",
		Key:        "id",
		Of: nestform.Group{
			"id":       nestform.Integer{}, // Only a line that's been saved has one.
			"item":     nestform.Text{Required: true},
			"quantity": nestform.Integer{Required: true},
			"gift":     nestform.Checkbox{},
			"_destroy": nestform.Checkbox{},
		},
	},
}

//go:embed page.html
var pageText string
var page = template.Must(template.New("page").Parse(pageText))

func main() {
	address := flag.String("listen", "127.0.0.1:8080", "the address to listen on")
	flag.Parse()
	handler, err := newHandler()
	if err != nil {
		log.Fatal(err)
	}
	log.Printf("serving http://%s", *address)
	server := http.Server{Addr: *address, Handler: handler, ReadTimeout: 30 * time.Second}
	log.Fatal(server.ListenAndServe())
}

func newHandler() (http.Handler, error) {
	decoder, err := nestform.New(orderFields)
	if err != nil {
		return nil, err
	}
	mux := http.NewServeMux()
	mux.HandleFunc("GET /{$}", func(w http.ResponseWriter, r *http.Request) {
		show(w, http.StatusOK, view{lines: 1})
	})
	mux.HandleFunc("POST /{$}", func(w http.ResponseWriter, r *http.Request) { submit(decoder, w, r) })
	return mux, nil
}

func submit(decoder *nestform.Decoder, w http.ResponseWriter, r *http.Request) {
	body, err := io.ReadAll(http.MaxBytesReader(w, r.Body, maxBodyBytes))
	if err != nil {
		status := http.StatusBadRequest
		if tooLarge := (*http.MaxBytesError)(nil); errors.As(err, &tooLarge) {
			status = http.StatusRequestEntityTooLarge
		}
		http.Error(w, err.Error(), status)
		return
	}

	form, err := decoder.Decode(r.Header.Get("Content-Type"), body)
	switch {
	case err == nil:
		w.Header().Set("Content-Type", "application/json")
		json.NewEncoder(w).Encode(form.Record)
	case errors.Is(err, nestform.ErrInvalid):
		lines := form.Record["lines"].([]any)
		show(w, http.StatusUnprocessableEntity, view{len(lines), form.Errors, form.Inputs()})
	case errors.Is(err, nestform.ErrUnsupportedType):
		http.Error(w, err.Error(), http.StatusUnsupportedMediaType)
	case errors.Is(err, nestform.ErrMalformed):
		http.Error(w, err.Error(), http.StatusBadRequest)
	default:
		log.Print(err)
		http.Error(w, "internal error", http.StatusInternalServerError)
	}
}

// A view is what page.html draws.
type view struct {
	lines  int
	Errors []nestform.Error
	inputs map[string]nestform.Input
}

type field struct {
	Label, Name string
	nestform.Input
}

// LineCount includes a spare line, which is skipped if it's left blank.
func (v view) LineCount() int { return v.lines + 1 }

func (v view) Field(label, path string) field { return field{label, path, v.inputs[path]} }

func (v view) LineField(label string, row int, name string) field {
	return v.Field(label, fmt.Sprintf("lines[%d][%s]", row, name))
}

func show(w http.ResponseWriter, status int, v view) {
	w.Header().Set("Content-Type", "text/html; charset=utf-8")
	w.WriteHeader(status)
	if err := page.Execute(w, v); err != nil {
		log.Print(err)
	}
}
