package mailclean

import (
	"strings"
	"testing"
	"time"
)

// keepsPace reports whether body takes little longer to clean than as many bytes of "&notin", which
// is the slowest text to read. A busy machine may slow either, so one good round in five is enough.
func keepsPace(t *testing.T, body string) bool {
	t.Helper()
	timed := func(body string) time.Duration {
		start := time.Now()
		mustClean(t, body, DefaultOptions())
		return time.Since(start)
	}

	yardstick := strings.Repeat("&notin", len(body)/len("&notin"))
	for range 5 {
		if timed(body) < timed(yardstick)*3/2 {
			return true
		}
	}
	return false
}

func TestLongFontKeepsPace(t *testing.T) {
	body := `<div style="font-size:0"><p style="font:` + strings.Repeat("1 ", 13_000_000) + `;display:none;color:red">a`
	if !keepsPace(t, body) {
		t.Error("it's too slow")
	}
}

// Every repair looks at this element's style, so one that reads a value over again falls behind.
func TestEveryPropertyKeepsPace(t *testing.T) {
	for _, property := range DefaultAllowlist().Properties {
		for _, unit := range []string{"0 ", "1 ", "0,", " ", "1 1 1 1 1 1 1;" + property + ":"} {
			value := "top " + strings.Repeat(unit, 1<<17/len(unit)) + "0"
			body := `<div style="font-size:0"><p style="` + property + ":" + value + `;display:none;color:#fff"><img alt=a>`
			if !keepsPace(t, body) {
				t.Errorf("%s is too slow with %q over and over", property, unit)
			}
		}
	}
}

func BenchmarkNewsletter(b *testing.B) {
	body, options := strings.Repeat(sample(b, "newsletter.html"), 50), answering(approveAll)
	b.SetBytes(int64(len(body)))
	for range b.N {
		mustClean(b, body, options)
	}
}
