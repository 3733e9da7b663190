package mailclean

import (
	"math/rand"
	"os"
	"regexp"
	"strings"
	"testing"
)

func sample(t testing.TB, name string) string {
	t.Helper()
	contents, err := os.ReadFile("testdata/" + name)
	if err != nil {
		t.Fatal(err)
	}
	return string(contents)
}

func hostileMessages(t testing.TB) []string {
	return strings.Split(strings.TrimSpace(sample(t, "hostile.txt")), "\n")
}

// A plain test run tries each hostile message.
func FuzzOutputIsSafe(f *testing.F) {
	for _, message := range hostileMessages(f) {
		f.Add(message)
	}
	f.Fuzz(func(t *testing.T, message string) { cleanAndAudit(t, message) })
}

func TestSplicedHostileMessagesAreSafe(t *testing.T) {
	sources := append(hostileMessages(t), sample(t, "newsletter.html"), sample(t, "replies.html"))
	random := rand.New(rand.NewSource(1))
	for range 20_000 {
		var message strings.Builder
		for range 1 + random.Intn(12) {
			source := sources[random.Intn(len(sources))]
			start := random.Intn(len(source)) * random.Intn(2)
			message.WriteString(source[start:min(len(source), start+random.Intn(150))])
		}
		cleanAndAudit(t, message.String())
	}
}

func TestHonestMessagesSurviveLosingHalfTheirEndTags(t *testing.T) {
	endTag := regexp.MustCompile(`</[a-z0-9:]+>`)
	random := rand.New(rand.NewSource(1))
	for _, name := range []string{"newsletter.html", "replies.html"} {
		message := sample(t, name)
		_, want := cleanAndAudit(t, message)
		for range 2000 {
			damaged := endTag.ReplaceAllStringFunc(message, func(tag string) string {
				return strings.Repeat(tag, random.Intn(2))
			})
			_, got := cleanAndAudit(t, damaged)

			if !isSubsequence(want.text, got.text) {
				t.Fatalf("words were lost, leaving %q of:\n%s", got.text, damaged)
			}
			for address, text := range want.links {
				if !strings.HasPrefix(got.links[address], text) {
					t.Fatalf("the link %s was lost from:\n%s", address, damaged)
				}
			}
			for _, tag := range []string{"table", "tr", "td", "th", "li", "img"} {
				if got.counts[tag] < want.counts[tag] {
					t.Fatalf("a <%s> was lost from:\n%s", tag, damaged)
				}
			}
		}
	}
}

func isSubsequence(part, whole string) bool {
	for i := range len(whole) {
		if part != "" && part[0] == whole[i] {
			part = part[1:]
		}
	}
	return part == ""
}

// The hostile messages hold only the bad names that we thought of. This puts each name that can be
// allowed before the audit, so a new one fails until the audit has been told that it's safe.
func TestEveryAllowedNameIsSafe(t *testing.T) {
	list := DefaultAllowlist()
	var attributes, style strings.Builder
	for _, name := range list.Attributes {
		attributes.WriteString(" " + name + "=1")
	}
	for _, name := range list.Properties {
		style.WriteString(name + ":inherit;")
	}
	for _, element := range list.Elements {
		for _, scheme := range list.Schemes {
			cleanAndAudit(t, "<"+element+" src=cid:1 href="+scheme+"://a style="+style.String()+attributes.String()+">a")
		}
	}
}
