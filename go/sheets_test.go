package mailclean

import (
	"fmt"
	"slices"
	"strings"
	"testing"
)

// numbered returns format with each number below count in turn.
func numbered(format string, count int) string {
	var all strings.Builder
	for n := range count {
		fmt.Fprintf(&all, format, n)
	}
	return all.String()
}

// fullSheet returns a sheet that has unit as often as the limit on its size allows, and then end.
func fullSheet(start, unit, end string) string {
	return "<style>" + start + strings.Repeat(unit, (2<<20-len(start+end))/len(unit)) + end + "</style>"
}

func sheetsPassedALimit(result Result) bool {
	return slices.ContainsFunc(result.Removals, func(removal Removal) bool {
		return removal.Kind == "style" && removal.Reason == "over_limit"
	})
}

func TestManyRulesReachManyParagraphs(t *testing.T) {
	body := "<style>" + numbered(".c%d{padding:1px}", 2000) + "</style>" + strings.Repeat(numbered("<p class=c%d>a", 2000), 10)
	if got := strings.Count(mustClean(t, body, DefaultOptions()).HTML, `<p style="padding:1px;">`); got != 20_000 {
		t.Errorf("%d paragraphs have their padding", got)
	}
}

func TestASheetThatAddsTooMuchDoesntApply(t *testing.T) {
	body := "<style>p{color:red} *{font-family:" + strings.Repeat("a", 1_000_000) + "}</style>" +
		`<img src="https://a.example/a.png">` + strings.Repeat("<p>a", 500_000)
	asked := 0
	result := cleanInTime(t, body, answering(func(image Image) Answer { asked++; return approveAll(image) }))
	if strings.Count(result.HTML, "<p>a</p>") != 500_000 || !sheetsPassedALimit(result) || asked != 1 {
		t.Errorf("the service was asked %d times, and the report is %v", asked, result.Removals)
	}
}

// As with the other huge messages, each is aimed at a step that could be quadratic or worse.
func TestHugeSheetsDontStall(t *testing.T) {
	small := "<style>q{a:b}</style>"
	longName := "<" + strings.Repeat("a", 4000)
	for name, test := range map[string]struct {
		isOver  bool
		message func() string
	}{
		"rules":           {true, func() string { return fill(fullSheet("", "*{a}", ""), "<p>a", "") }},
		"selectors":       {true, func() string { return fill(fullSheet("", "p,", "p{a}"), "<p>a", "") }},
		"near misses":     {true, func() string { return fill(fullSheet("", ".b.a{a}", ""), "<p class=a>a", "") }},
		"long selector":   {true, func() string { return fill(fullSheet("", "b ", "q{a}"), "<b>a", "") }},
		"deep ancestors":  {false, func() string { return fill("<style>q b b b b b b b b{a}</style>", "<b>a", "") }},
		"nested queries":  {false, func() string { return fullSheet("", "@media{", "p{a}") + "<p>a" }},
		"brackets":        {false, func() string { return fullSheet("p{", "{url( ", "") + "<p>a" }},
		"skipped":         {false, func() string { return fullSheet("", "+,", "p{a}") + "<p>a" }},
		"declarations":    {false, func() string { return fullSheet("p{", "a;", "}") + "<p><p><p><p>" }},
		"quotes":          {false, func() string { return fill(fullSheet("p{font:", `""`, "}")+"<p><p><p><p>", `"`, "") }},
		"long sheet":      {true, func() string { return fill("<style>", "p,", "p{a}</style>") }},
		"many sheets":     {true, func() string { return fill("", "<style>p{a}</style><p>", "") }},
		"stray end tags":  {true, func() string { return fill(small+strings.Repeat("<x>", 500_000), "</y>", "") }},
		"long names":      {true, func() string { return fill(small, longName+"a></"+longName[1:]+"b>", "") }},
		"carried classes": {true, func() string { return fill(small+"<p><b class='"+strings.Repeat("a ", 1<<20)+"'>", "<p>a", "") }},
		"many classes":    {false, func() string { return small + "<p class='" + strings.Repeat("a ", 9_999_000) + "'>" }},
		"slow class":      {false, func() string { return fill(small+"<p class="+strings.Repeat("&notin", 3_333_000)+">", "&notin", "") }},
		"attributes":      {false, func() string { return manyAttributes()[:25<<20-99] + ">" + small }},
		"tiny faint rows": {false, func() string {
			return fill("<style>center{font:0/0 a;color:#fff}tr{float:a}</style><center><table>", "<tr style=color:#fefefe>a", "</table></center>")
		}},
	} {
		t.Run(name, func(t *testing.T) {
			t.Parallel()
			if sheetsPassedALimit(cleanInTime(t, test.message(), DefaultOptions())) != test.isOver {
				t.Error("it's on the wrong side of the limits")
			}
		})
	}
}
