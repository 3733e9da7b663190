package mailclean

import (
	"slices"
	"strings"
	"testing"
)

// Each is aimed at a step that could take the base's size times the number of addresses.
func TestHugeBasesDontStall(t *testing.T) {
	base := func(start, unit, end string) string {
		return "<base href='" + start + strings.Repeat(unit, 10<<20/len(unit)) + end + "'>"
	}
	for name, test := range map[string]struct {
		isOver  bool
		message func() string
	}{
		"build report": {false, func() string {
			return fill("", "<a href=log>a", "<base href=https://ci.example/job/mailclean/branch/main/builds/20270106/>")
		}},
		"long query":  {false, func() string { return fill(base("//a/?", "a", ""), "<a href=?a>a", "") }},
		"long file":   {false, func() string { return fill(base("//a/", "a", ""), "<a href=a>a", "") }},
		"folder left": {false, func() string { return fill(base("//a/", "a", "/"), "<a href=..>a", "") }},
		"dots":        {false, func() string { return fill(base("//a/", "a/../", ""), "<a href=a>a", "") }},
		"long climb":  {false, func() string { return fill(base("//a/", "a/", "")+"<a href=", "../", ">a") }},
		"slashes":     {false, func() string { return fill("<base href=//a", "/", "><a href=a>a") }},
		"many bases":  {false, func() string { return fill("", "<base target=a>", "<base href=//a><a href=a>a") }},
		"long host":   {true, func() string { return fill(base("//", "a", ""), "<a href=/>a", "") }},
		"long folder": {true, func() string { return fill(base("//a/", "a", "/"), "<a href=a>a", "") }},
		"controls":    {true, func() string { return fill(base("//a/", "\x01", "/"), "<a href=a>a", "") }},
		"images":      {true, func() string { return fill(base("//a/", " ", "/"), "<img src=a>", "<a href=a>a") }},
		"quotes":      {true, func() string { return fill("<base href=//a/"+strings.Repeat(`"`, 50)+"/>", "<a href=a>a", "") }},
	} {
		t.Run(name, func(t *testing.T) {
			t.Parallel()
			body := test.message()
			result := cleanInTime(t, body, answering(func(image Image) Answer { return Approve(image.Address) }))
			isOver := slices.ContainsFunc(result.Removals, func(removal Removal) bool {
				return removal.Kind == "link" && removal.Reason == "over_limit"
			})
			lostLinks := strings.Count(result.HTML, "<a href=") < strings.Count(body, "<a href=")
			if isOver != test.isOver || lostLinks != test.isOver {
				t.Error("it's on the wrong side of the limit")
			}
			if strings.Count(result.HTML, ">a</a>") != strings.Count(body, "<a href=") {
				t.Error("words were lost")
			}
		})
	}
}
