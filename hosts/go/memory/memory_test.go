// These tests have a package of their own, and so a process of their own. Beside the tests of large
// bodies, a leak could hide in the memory that those had freed.
package memory

import (
	"errors"
	"fmt"
	"os"
	"runtime"
	"runtime/debug"
	"strings"
	"testing"

	"nestform"
)

const (
	urlEncoded = "application/x-www-form-urlencoded"
	megabyte   = 1 << 20
)

var fields = nestform.Group{"notes": nestform.List{Of: nestform.Text{}}}

// residentBytes asks the kernel, since Go's own statistics leave out the library's memory.
func residentBytes(t *testing.T) int {
	if runtime.GOOS != "linux" {
		t.Skip("the process's memory is read from /proc")
	}
	debug.FreeOSMemory()
	counts, err := os.ReadFile("/proc/self/statm")
	if err != nil {
		t.Fatal(err)
	}
	var mapped, resident int
	if _, err := fmt.Sscan(string(counts), &mapped, &resident); err != nil {
		t.Fatal(err)
	}
	return resident * os.Getpagesize()
}

// expectLevelMemory does the work 300 times. It stops as soon as memory grows, so that a leak can't
// fill the machine.
func expectLevelMemory(t *testing.T, work func()) {
	const warmUp, rounds, maxGrowth = 30, 300, 16 * megabyte
	for range warmUp {
		work()
	}
	level := residentBytes(t)
	for round := warmUp + 1; round <= rounds; round++ {
		work()
		if growth := residentBytes(t) - level; growth > maxGrowth {
			t.Fatalf("memory grew by %d MB from round %d to round %d", growth/megabyte, warmUp, round)
		}
	}
}

func TestMemoryLevelsOffWithLargeForms(t *testing.T) {
	decoder, err := nestform.New(fields)
	if err != nil {
		t.Fatal(err)
	}
	body := []byte(strings.Repeat("notes="+strings.Repeat("x", megabyte/1000)+"&", 1000))
	expectLevelMemory(t, func() {
		if _, err := decoder.Decode(urlEncoded, body); err != nil {
			t.Fatal(err)
		}
	})
}

// It takes many more calls to show a few bytes that each one leaks.
func TestMemoryLevelsOffHoweverSmallCallsEnd(t *testing.T) {
	decoder, err := nestform.New(fields)
	if err != nil {
		t.Fatal(err)
	}
	outcomes := map[string]error{
		"notes=a":    nil,
		"notes[x]=a": nestform.ErrInvalid,
		"notes=a&%":  nestform.ErrMalformed,
	}
	expectLevelMemory(t, func() {
		for body, want := range outcomes {
			for range 1000 {
				if _, err := decoder.Decode(urlEncoded, []byte(body)); !errors.Is(err, want) {
					t.Fatalf("%q gave %v", body, err)
				}
			}
		}
	})
}
