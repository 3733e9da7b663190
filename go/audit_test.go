package mailclean

// The audit reads cleaned HTML with Go's strict XML parser, and judges it by rules of its own. It
// shares no code or table with the library.

import (
	"encoding/xml"
	"errors"
	"fmt"
	"io"
	"regexp"
	"slices"
	"strings"
	"testing"
)

const approvedAddress = "/approved"

func approveAll(Image) Answer { return Approve(approvedAddress) }

var (
	safeElements = strings.Fields(`a abbr address article aside b bdi big blockquote br caption center
		cite code col colgroup dd del dfn div dl dt em figcaption figure font footer h1 h2 h3 h4 h5 h6
		header hr i img ins kbd li mark ol p pre q s samp section small span strike strong sub sup table
		tbody td tfoot th thead time tr tt u ul wbr`)
	inertAttributes = strings.Fields(`align alt bgcolor border cellpadding cellspacing clear color colspan
		dir face height hspace lang nowrap reversed rowspan scope size span start title type valign value
		vspace width`)
	safeLink     = regexp.MustCompile(`^((https?|ftp|webcal)://|(mailto|tel|sms):)`)
	safeProperty = regexp.MustCompile(`^((background|border|font|list-style|margin|padding|word)(-[a-z-]+)?|` +
		`(min-|max-|line-)?height|(min-|max-)?width|text-(align|decoration|indent|transform)|box-sizing|` +
		`caption-side|clear|color|direction|display|empty-cells|float|letter-spacing|overflow-wrap|` +
		`table-layout|vertical-align|white-space)$`)
	colorFunction = regexp.MustCompile(`(?i)(rgb|hsl)a?\(`)
	unsafeInValue = regexp.MustCompile(`[(\\:{}@!*<]|-[^a-zA-Z]`)
	hidingStyle   = regexp.MustCompile(`(?i)display:none|font-size:(0|1px)|overflow:hidden`)
)

// A view is what a reader gets from a message. Its text has no white space.
type view struct {
	text   string
	links  map[string]string // The text of the links to each address.
	counts map[string]int    // How many there are of each element.
}

func audit(html string) (view, error) {
	seen := view{links: map[string]string{}, counts: map[string]int{}}
	inside, isFramed := strings.CutPrefix(html, `<div style="overflow:auto">`)
	if !isFramed {
		return seen, errors.New("there's no frame")
	}

	type scope struct {
		link     string
		isHidden bool
	}
	var text strings.Builder
	open := []scope{{}}
	decoder := xml.NewDecoder(strings.NewReader("<div>" + inside))
	for {
		token, err := decoder.Token()
		if err == io.EOF {
			seen.text = text.String()
			return seen, nil
		} else if err != nil {
			return seen, err
		} else if len(open) == 1 && len(seen.counts) > 0 {
			return seen, errors.New("something comes after the frame")
		}

		here := open[len(open)-1]
		switch token := token.(type) {
		case xml.StartElement:
			if err := auditElement(token); err != nil {
				return seen, err
			}
			for _, attribute := range token.Attr {
				if attribute.Name.Local == "href" {
					here.link = attribute.Value
				} else if attribute.Name.Local == "style" && hidingStyle.MatchString(attribute.Value) {
					here.isHidden = true
				}
			}
			seen.counts[token.Name.Local]++
			if open = append(open, here); len(open) > 400 {
				return seen, errors.New("it's too deep")
			}
		case xml.EndElement:
			open = open[:len(open)-1]
		case xml.CharData:
			if words := strings.Join(strings.Fields(string(token)), ""); !here.isHidden {
				text.WriteString(words)
				if here.link != "" {
					seen.links[here.link] += words
				}
			}
		default:
			return seen, fmt.Errorf("it has a %T", token)
		}
	}
}

func auditElement(element xml.StartElement) error {
	tag := element.Name.Local
	if element.Name.Space != "" || !slices.Contains(safeElements, tag) {
		return fmt.Errorf("it has <%s>", tag)
	}

	values := map[string]string{}
	for _, attribute := range element.Attr {
		name, value := attribute.Name.Local, attribute.Value
		isSafe := slices.Contains(inertAttributes, name)
		switch name {
		case "href":
			isSafe = tag == "a" && safeLink.MatchString(value)
		case "src":
			isSafe = tag == "img" && value == approvedAddress
		case "style":
			isSafe = isSafeStyle(value)
		case "target", "rel":
			isSafe = tag == "a"
		}
		if _, isRepeat := values[name]; isRepeat || !isSafe || attribute.Name.Space != "" {
			return fmt.Errorf("<%s> has %s=%q", tag, name, value)
		}
		values[name] = value
	}

	if values["href"] != "" && (values["target"] != "_blank" || values["rel"] != "noopener noreferrer") {
		return errors.New("a link could reach the mail page")
	}
	return nil
}

func isSafeStyle(style string) bool {
	for _, declaration := range strings.Split(strings.TrimSuffix(style, ";"), ";") {
		property, value, _ := strings.Cut(declaration, ":")
		isKnown := safeProperty.MatchString(property) || strings.EqualFold(declaration, "overflow:hidden")
		if !isKnown || unsafeInValue.MatchString(colorFunction.ReplaceAllString(value, "")) {
			return false
		}
	}
	return true
}

func cleanAndAudit(t testing.TB, body string) (Result, view) {
	t.Helper()
	result := mustClean(t, body, answering(approveAll))
	seen, err := audit(result.HTML)
	if err != nil {
		t.Fatalf("%v\nmessage: %.2000q\ncleaned: %.2000q", err, body, result.HTML)
	}
	return result, seen
}

func TestAuditFindsHarm(t *testing.T) {
	for _, inside := range []string{
		`<script>a</script>`, `<b onclick="a"></b>`, `<a href="javascript:a"></a>`, `<a href="https://a"></a>`,
		`<img src="https://a"/>`, `<b style="position:fixed;"></b>`, `<b style="margin:-1px;"></b>`,
		`<b style="background:url(a);"></b>`, `<b style="overflow:visible;"></b>`,
		`</div><div>`, `<b>`, `<!-- a -->`,
	} {
		if _, err := audit(framed(inside)); err == nil {
			t.Errorf("%s passed", inside)
		}
	}
}
