package main

import (
	"bytes"
	"os"
	"testing"
)

// Each .cleaned file has the command's report, and then its HTML.
func TestSamples(t *testing.T) {
	for _, name := range []string{"newsletter", "replies"} {
		message, err := os.ReadFile("../../testdata/" + name + ".html")
		if err != nil {
			t.Fatal(err)
		}
		want, err := os.ReadFile("../../testdata/" + name + ".cleaned")
		if err != nil {
			t.Fatal(err)
		}

		var got bytes.Buffer
		if err := run("/proxy?url=", bytes.NewReader(message), &got, &got); err != nil {
			t.Fatal(err)
		}
		if got.String() != string(want) {
			t.Errorf("%s became:\n%s", name, &got)
		}
	}
}
