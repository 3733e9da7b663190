package mailclean

import (
	"errors"
	"math"
	"reflect"
	"testing"
)

func framed(inside string) string { return `<div style="overflow:auto">` + inside + "</div>" }

func mustClean(t testing.TB, body string, options Options) Result {
	t.Helper()
	result, err := Clean(body, options)
	if err != nil {
		t.Fatal(err)
	}
	return result
}

func TestMarkupAndReportCrossOver(t *testing.T) {
	got := mustClean(t, "<p>Grüße\xff<script>a</script><script>b</script>", DefaultOptions())
	want := Result{framed("<p>Grüße\ufffd</p>"), []Removal{
		{"characters", "invalid UTF-8", "malformed", "it was malformed or out of place", 1},
		{"element", "script", "could_run", "it could run a script", 2},
	}}
	if !reflect.DeepEqual(got, want) {
		t.Errorf("got %v, want %v", got, want)
	}
}

func TestEmptyBodyAndAllowlist(t *testing.T) {
	options := Options{Limits: DefaultOptions().Limits}
	for body, want := range map[string]string{"": "", "<p>a<p><b>b": "a\nb"} {
		if got := mustClean(t, body, options).HTML; got != framed(want) {
			t.Errorf("%q became %q", body, got)
		}
	}
}

func TestPaneWidth(t *testing.T) {
	options := DefaultOptions()
	if options.PaneWidth != 800 {
		t.Errorf("the default is %d", options.PaneWidth)
	}
	body := "<style>@media (min-width:1px){p{margin:0}}</style><p>"
	for width, want := range map[int]string{0: "<p></p>", math.MaxInt: `<p style="margin:0;"></p>`} {
		options.PaneWidth = width
		if got := mustClean(t, body, options).HTML; got != framed(want) {
			t.Errorf("at %d, it became %q", width, got)
		}
	}
}

func TestRefusals(t *testing.T) {
	for name, test := range map[string]struct {
		change func(*Options)
		want   error
	}{
		"bytes":          {func(o *Options) { o.Limits.MaxBytes = 7 }, ErrTooLarge},
		"tags":           {func(o *Options) { o.Limits.MaxTags = 1 }, ErrTooLarge},
		"negative limit": {func(o *Options) { o.Limits.MaxTags = -1 }, ErrBadOptions},
		"negative width": {func(o *Options) { o.PaneWidth = -1 }, ErrBadOptions},
		"unsafe name":    {func(o *Options) { o.Allowlist.Elements[0] = "script" }, ErrBadOptions},
		"empty name":     {func(o *Options) { o.Allowlist.Schemes[0] = "" }, ErrBadOptions},
		"invalid name":   {func(o *Options) { o.Allowlist.Schemes[0] = "\xff" }, ErrBadOptions},
	} {
		options := DefaultOptions()
		test.change(&options)
		if result, err := Clean("<b>a</b>", options); !errors.Is(err, test.want) || result.HTML != "" {
			t.Errorf("%s: got %q and %v", name, result.HTML, err)
		}
	}
}

// This goes round Clean's own check, since no message is known to stop the library.
func TestAStopEndsOnlyItsCall(t *testing.T) {
	if result, err := clean("a", Options{Limits: Limits{MaxBytes: -1}}); !errors.Is(err, ErrStopped) || result.HTML != "" {
		t.Errorf("got %q and %v", result.HTML, err)
	}
	mustClean(t, "a", DefaultOptions())
}
