package mailclean

import (
	"errors"
	"fmt"
	"slices"
	"strconv"
	"strings"
	"testing"
	"time"
)

// fill returns start, then unit as often as the default limits allow, and then end.
func fill(start, unit, end string) string {
	limits := DefaultOptions().Limits
	count := (limits.MaxBytes - len(start) - len(end)) / len(unit)
	if tags := strings.Count(unit, "<"); tags > 0 {
		count = min(count, (limits.MaxTags-strings.Count(start+end, "<"))/tags)
	}
	return start + strings.Repeat(unit, count) + end
}

func manyAttributes() string {
	var tag strings.Builder
	tag.WriteString("<p")
	maxBytes := DefaultOptions().Limits.MaxBytes
	for n := int64(0); tag.Len() < maxBytes-10; n++ {
		tag.WriteString(" " + strconv.FormatInt(n, 36))
	}
	return tag.String() + ">"
}

// manyColors returns as many faint words as the limits allow, each in a color of its own.
func manyColors() string {
	var message strings.Builder
	for n := range DefaultOptions().Limits.MaxTags {
		fmt.Fprintf(&message, "<p style=color:#f%xf%xf%x%02x>a", n%16, n>>4%16, n>>8%16, n>>12)
	}
	return message.String()
}

// Each message is as large as the limits allow, and is aimed at a step that could be quadratic.
// Such a step would take hours, so the deadline can leave room for a slow and busy machine.
func TestHugeMessagesDontStall(t *testing.T) {
	deep := strings.Repeat("<div>", 300) + strings.Repeat("<table><td>", 100)
	tiny := "<center style='font:0/0 a;color:#fff'><table>"
	for name, message := range map[string]func() string{
		"newsletters":       func() string { return fill("", sample(t, "newsletter.html"), "") },
		"nested blocks":     func() string { return fill("", "<div>a", "") },
		"nested tables":     func() string { return fill("", "<table>a", "") },
		"stray cells":       func() string { return fill("", "<td>a</table>", "") },
		"stray end tags":    func() string { return fill(strings.Repeat("<div>", 300), "</b>", "") },
		"removed parents":   func() string { return fill(deep+"<p><del>", "<main><q>a</main>", "") },
		"shielded end tags": func() string { return fill("<main><table><td>"+strings.Repeat("<x>", 500_000), "</main>", "") },
		"waiting end tags": func() string {
			return fill(strings.Repeat("<x>", 333_000)+strings.Repeat("<nav>", 333_000), "</x>", "")
		},
		"unknown names":   func() string { return numbered("<x%d>a", 1_000_000) },
		"deep links":      func() string { return fill(deep, "<a href=//a>a", "") },
		"carried formats": func() string { return fill("<p><b><i><u><a title="+strings.Repeat("'", 999)+"a'>", "<p>a", "") },
		"carried address": func() string { return fill("<p><a href=//"+strings.Repeat("'", 99_999)+">", "<p>a", "") },
		"carried style":   func() string { return fill("<p><b style="+strings.Repeat("font:a;", 9999)+">", "<p>a", "") },
		"deep tiny words": func() string {
			return fill("<center style=font-size:0>"+deep, "<b style=font-size:9px></b>a", "</table></center>")
		},
		"lost sizes":    func() string { return fill("<style></style><center style=font-size:0>", "<p>a", "</center>") },
		"unclosed code": func() string { return fill("", "<style><title><script><iframe>", "") },
		"text after code": func() string {
			code := "<style><title><script><iframe><noembed><noframes><template>"
			return code + strings.Repeat("<", 25<<20-len(code))
		},
		"code with spaces":   func() string { return fill("", "<style\f><title\r><script\t><iframe/>", "") },
		"quoted scripts":     func() string { return fill("", `<script>/*"`, "") },
		"commented sheets":   func() string { return fill("", "/*<style>*/", "<p>") },
		"nested templates":   func() string { return fill("", "<template>", "</template>") },
		"unclosed templates": func() string { return fill("", "<template><template></template>", "") },
		"bare addresses":     func() string { return strings.Repeat("<a@>", 25<<20/4) },
		"unclosed comments":  func() string { return fill("", "<!-- a >", "") },
		"unclosed quotes":    func() string { return fill("", `<a b=">" `, "") },
		"images":             func() string { return fill("", "<img src=cid:1 alt=a>", "") },
		"ampersands":         func() string { return fill("", "&", "") },
		"quotes":             func() string { return fill("", `"`, "") },
		"invalid bytes":      func() string { return fill("", "\xff\x00", "") },
		"attributes":         manyAttributes,
		"repeated attribute": func() string { return fill("<p", " a", ">") },
		"declarations":       func() string { return fill(`<p style="`, "font:a;", `">`) },
		"bad declarations":   func() string { return fill(`<p style="`, "a;", `">`) },
		"brackets":           func() string { return fill(`<p style="background:`, "( ", `">`) },
		"long link":          func() string { return fill(`<a href="https://`, " \t", `a">`) },
		"many colors":        manyColors,
		"deep faint words":   func() string { return fill(deep+"<p style=color:#fff>", "a<br>", "") },
		"inherited colors":   func() string { return fill("<p style=color:#fff>a", "<b style=background:#000>a</b>", "") },
		"color declarations": func() string { return fill(`<p style="`, "color:snow;", `background:currentcolor">a`) },
		"long color":         func() string { return fill(`<p style="color:rgb(`, "1,", `1)">a`) },
		"long bgcolor":       func() string { return fill("<td bgcolor=", "0", ">a") },
		"long background":    func() string { return fill(`<p style="background:`, "0 ", `#000">a`) },
		"long font":          func() string { return fill(`<p style="color:#fff;font:`, "1 ", `a">a`) },
		"nested clipping":    func() string { return fill(strings.Repeat("<div style=height:0;overflow:hidden>", 250), "\u00a0", "") },
		"flat boxes":         func() string { return fill("", "<p style=height:0>a", "") },
		"tiny rows":          func() string { return fill(tiny, "<tr>a&notin&notin&notin", "</table></center>") },
		"tiny faint rows":    func() string { return fill(tiny, "<tr style=color:#fefefe>a", "</table></center>") },
		"tiny columns":       func() string { return fill(tiny, "<col style=font:a;font:a>a", "</table></center>") },
		"columns":            func() string { return fill("<table>", "<col bgcolor=transparent>", "<td>a") },
	} {
		t.Run(name, func(t *testing.T) {
			t.Parallel()
			cleanInTime(t, message(), answering(approveAll))
		})
	}
}

func cleanInTime(t *testing.T, body string, options Options) Result {
	t.Helper()
	start := time.Now()
	result := mustClean(t, body, options)
	took := time.Since(start)
	t.Logf("%d bytes became %d in %v", len(body), len(result.HTML), took)
	if took > 30*time.Second || len(result.HTML) > 8*DefaultOptions().Limits.MaxBytes || len(result.Removals) > 300 {
		t.Error("that's too slow or too large")
	}
	return result
}

// Each of these allowlists leaves a different way to make words readable.
func TestRepairsDontStallWithNarrowerAllowlists(t *testing.T) {
	body := fill(strings.Repeat("<table><td bgcolor=#000>", 60), "a<br>", "")
	for _, names := range [][]string{{"style"}, {"color"}, {"style", "color"}} {
		options := DefaultOptions()
		isLeftOut := func(name string) bool { return slices.Contains(names, name) }
		options.Allowlist.Attributes = slices.DeleteFunc(options.Allowlist.Attributes, isLeftOut)
		options.Allowlist.Properties = slices.DeleteFunc(options.Allowlist.Properties, isLeftOut)

		removals := cleanInTime(t, body, options).Removals
		if len(removals) != 1 || removals[0].Reason != "unreadable" || removals[0].Count != strings.Count(body, "a<br>") {
			t.Errorf("without %v, the report is %v", names, removals)
		}
	}
}

func TestMessagesPastTheDefaultLimitsAreRefused(t *testing.T) {
	for _, body := range []string{strings.Repeat("a", 25<<20+1), strings.Repeat("<b>", 1_000_001)} {
		if _, err := Clean(body, DefaultOptions()); !errors.Is(err, ErrTooLarge) {
			t.Errorf("%.10s… gave %v", body, err)
		}
	}
}

func TestDeepestOutputIsSafe(t *testing.T) {
	for _, unit := range []string{"<div><b>a", "<table>a<a href=//a><i>", "<li><ul><dd><td>a"} {
		if _, seen := cleanAndAudit(t, strings.Repeat(unit, 5000)); seen.text != strings.Repeat("a", 5000) {
			t.Errorf("%s lost words", unit)
		}
	}
}
