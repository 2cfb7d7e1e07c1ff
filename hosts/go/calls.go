package nestform

// This file makes the calls into the library, and copies its results into Go's memory.
//
// The library's values are only reached through pointers, and never copied to Go's stack. An empty
// list's data needn't be a real address, and Go's runtime stops if it finds such a pointer there.

// #cgo LDFLAGS: ${SRCDIR}/lib/libnestform.a
// #include <stdlib.h>
// #include "lib/nestform.h"
import "C"

import (
	"bytes"
	_ "embed"
	"fmt"
	"runtime"
	"time"
	"unsafe"
)

// Go's cache doesn't look at an archive in LDFLAGS, so this makes it notice a new one.
//
//go:embed lib/libnestform.a
var _ string

// invoke runs call with a heap of its own, lets read look at the result, and then frees both.
func invoke[R any](call func(*C.nestform_Heap, *R) C.nestform_TryStatus, read func(*R) error) error {
	runtime.LockOSThread() // The reason why a call stopped is kept by its thread.
	defer runtime.UnlockOSThread()

	heap := (*C.nestform_Heap)(C.calloc(1, C.sizeof_nestform_Heap))
	defer C.free(unsafe.Pointer(heap))
	var result *R
	result = (*R)(C.calloc(1, C.size_t(unsafe.Sizeof(*result))))
	defer C.free(unsafe.Pointer(result))
	if heap == nil || result == nil {
		return fmt.Errorf("nestform: out of memory")
	}
	defer C.nestform_free_heap(heap)

	if call(heap, result) != C.nestform_RETURNED {
		return fmt.Errorf("nestform: the library stopped: %s", C.GoString(C.nestform_stopped()))
	}
	return read(result)
}

func check(description string) error {
	type outcome = C.nestform_NothingOrBadDescription
	return invoke(func(heap *C.nestform_Heap, result *outcome) C.nestform_TryStatus {
		return C.nestform_try_check(heap, lendText(description), result)
	}, func(result *outcome) error {
		if result.kind == C.nestform_NothingOrBadDescription_ok {
			return nil
		}
		return badDescription(as[C.nestform_BadDescription](&result.anon0))
	})
}

func decode(description, contentType string, body []byte) (form *Form, err error) {
	type outcome = C.nestform_FormOrBadBodyOrBadDescription
	err = invoke(func(heap *C.nestform_Heap, result *outcome) C.nestform_TryStatus {
		header := lendBytes([]byte(contentType))
		return C.nestform_try_decode(heap, lendText(description), header, lendBytes(body), result)
	}, func(result *outcome) error {
		if result.kind != C.nestform_FormOrBadBodyOrBadDescription_ok {
			return failure(as[C.nestform_BadBodyOrBadDescription](&result.anon0))
		}
		form = copyForm(as[C.nestform_Form](&result.anon0))
		return nil
	})
	return form, err
}

func failure(failed *C.nestform_BadBodyOrBadDescription) error {
	if failed.kind == C.nestform_BadBodyOrBadDescription_BadDescription {
		return badDescription(as[C.nestform_BadDescription](&failed.anon0))
	}
	body := as[C.nestform_BadBody](&failed.anon0)
	if body.kind == C.nestform_BadBody_unsupported_type {
		return ErrUnsupportedType
	}
	return fmt.Errorf("%w: %s", ErrMalformed, copyText(as[C.nestform_Text](&body.anon0)))
}

func badDescription(bad *C.nestform_BadDescription) error {
	return fmt.Errorf("%w: %s", ErrDescription, copyText(&bad.why))
}

func copyForm(from *C.nestform_Form) *Form {
	entries := view(&from.entries.data, from.entries.size)
	paths := view(&from.paths.data, from.paths.size)
	form := &Form{Entries: make([]Entry, len(entries))}
	for i := range entries {
		form.Entries[i] = copyEntry(&entries[i], &paths[i])
	}
	errors := view(&from.errors.data, from.errors.size)
	form.Errors = make([]Error, len(errors))
	for i := range errors {
		form.Errors[i] = copyError(&errors[i], form.Entries)
	}
	form.Record = copyRecord(&from.record, form.Entries)
	return form
}

func copyEntry(from *C.nestform_Entry, path *C.nestform_TextOrNone) Entry {
	entry := Entry{Name: copyText(&from.name)}
	if path.is_some {
		entry.Path = copyText(&path.value)
	}
	if from.content.kind == C.nestform_Content_text {
		entry.Text = string(viewBytes(as[C.nestform_U8List](&from.content.anon0)))
		return entry
	}
	file := as[C.nestform_File](&from.content.anon0)
	entry.File = &Upload{
		Name:        copyText(&file.name),
		ContentType: copyText(&file.content_type),
		Bytes:       bytes.Clone(viewBytes(&file.bytes)),
	}
	return entry
}

func copyError(from *C.nestform_InputError, entries []Entry) Error {
	code, message := C.nestform_problem_code(from.problem), C.nestform_problem_message(from.problem)
	fault := Error{
		Code:    C.GoStringN(code.data, C.int(code.size)),
		Message: C.GoStringN(message.data, C.int(message.size)),
	}
	if from.input.kind == C.nestform_Source_entry {
		fault.Entry = int(*as[C.int64_t](&from.input.anon0))
		fault.Name, fault.Path = entries[fault.Entry].Name, entries[fault.Entry].Path
	} else {
		place := as[C.nestform_Place](&from.input.anon0)
		fault.Entry, fault.Name, fault.Path = -1, copyText(&place.name), copyText(&place.path)
	}
	return fault
}

func copyRecord(from *C.nestform_MemberList, entries []Entry) Record {
	members := view(&from.data, from.size)
	record := make(Record, len(members))
	for i := range members {
		record[copyText(&members[i].name)] = copyValue(&members[i].value, entries)
	}
	return record
}

func copyValue(from *C.nestform_Value, entries []Entry) any {
	switch from.kind {
	case C.nestform_Value_empty:
		return nil
	case C.nestform_Value_text:
		return copyText(as[C.nestform_Text](&from.anon0))
	case C.nestform_Value_integer:
		return int64(*as[C.int64_t](&from.anon0))
	case C.nestform_Value_decimal:
		amount := as[C.nestform_Amount](&from.anon0)
		return Amount{Units: int64(amount.units), Places: int(amount.places)}
	case C.nestform_Value_date:
		date := as[C.nestform_Date](&from.anon0)
		return time.Date(int(date.year), time.Month(date.month), int(date.day), 0, 0, 0, 0, time.UTC)
	case C.nestform_Value_checkbox:
		return bool(*as[C.bool](&from.anon0))
	case C.nestform_Value_file:
		return entries[*as[C.int64_t](&from.anon0)].File
	case C.nestform_Value_record:
		return copyRecord(as[C.nestform_MemberList](&from.anon0), entries)
	case C.nestform_Value_deletion:
		return Deletion{copyRecord(as[C.nestform_MemberList](&from.anon0), entries)}
	case C.nestform_Value_list:
		list := as[C.nestform_ValueList](&from.anon0)
		values := view(&list.data, list.size)
		items := make([]any, len(values))
		for i := range values {
			items[i] = copyValue(&values[i], entries)
		}
		return items
	}
	panic(fmt.Sprintf("nestform: the library has a kind of value, %d, that Go doesn't", from.kind))
}

// as reads a C union, which cgo shows as an array of bytes, as one of its members.
func as[Member, Union any](union *Union) *Member { return (*Member)(unsafe.Pointer(union)) }

// view shows one of the library's lists as a slice, which is valid until the heap is freed.
func view[T any](data **T, size C.size_t) []T {
	if size == 0 {
		return nil
	}
	return unsafe.Slice(*data, size)
}

func viewBytes(list *C.nestform_U8List) []byte { return view(as[*byte](&list.data), list.size) }

func copyText(text *C.nestform_Text) string { return string(view(as[*byte](&text.data), text.size)) }

func lendText(text string) C.nestform_Str {
	data := unsafe.Pointer(unsafe.StringData(text))
	return C.nestform_Str{data: (*C.char)(data), size: C.size_t(len(text))}
}

func lendBytes(data []byte) C.nestform_Bytes {
	return C.nestform_Bytes{data: (*C.uint8_t)(unsafe.SliceData(data)), size: C.size_t(len(data))}
}
