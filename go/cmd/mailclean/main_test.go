package main

import (
	"bytes"
	"os"
	"strings"
	"testing"
)

// Each .cleaned file has the command's report, and then its HTML.
func TestSamples(t *testing.T) {
	for _, name := range []string{"newsletter", "replies"} {
		message, err := os.ReadFile("../../testdata/" + name + ".html")
		if err != nil {
			t.Fatal(err)
		}
		want, err := os.ReadFile("../../testdata/" + name + ".cleaned")
		if err != nil {
			t.Fatal(err)
		}

		var got bytes.Buffer
		if err := run("/proxy?url=", 800, bytes.NewReader(message), &got, &got); err != nil {
			t.Fatal(err)
		}
		if got.String() != string(want) {
			t.Errorf("%s became:\n%s", name, &got)
		}
	}
}

func TestWidth(t *testing.T) {
	message := "<style>@media (max-width:480px){p{margin:0}}</style><p>"
	for width, want := range map[int]bool{480: true, 481: false} {
		var got bytes.Buffer
		err := run("", width, strings.NewReader(message), &got, &got)
		if err != nil || strings.Contains(got.String(), "margin") != want {
			t.Errorf("at %d, got %q and %v", width, &got, err)
		}
	}
}
