package nestform

import (
	"fmt"
	"os"
	"os/exec"
	"path/filepath"
	"strings"
	"testing"
)

func TestTheReadmesFirstProgramRunsAsShown(t *testing.T) {
	readme, err := os.ReadFile("../../README.md")
	if err != nil {
		t.Fatal(err)
	}
	firstBlock := func(language string) string {
		_, rest, _ := strings.Cut(string(readme), "```"+language+"\n")
		block, _, _ := strings.Cut(rest, "```")
		return block
	}
	here, err := os.Getwd()
	if err != nil {
		t.Fatal(err)
	}

	folder := t.TempDir()
	module := fmt.Sprintf("module firstform\ngo 1.24\nrequire nestform v0.0.0\nreplace nestform => %q\n", here)
	for name, text := range map[string]string{"go.mod": module, "main.go": firstBlock("go")} {
		if err := os.WriteFile(filepath.Join(folder, name), []byte(text), 0o600); err != nil {
			t.Fatal(err)
		}
	}
	run := exec.Command("go", "run", ".")
	run.Dir, run.Stderr = folder, os.Stderr
	printed, err := run.Output()
	expectEqual(t, err, nil)
	expectEqual(t, string(printed), firstBlock("text"))
}
