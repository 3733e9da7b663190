// Command mailclean is a small caller of the library. It reads a message's HTML from standard input,
// writes the cleaned HTML to standard output, and lists what was removed on standard error.
package main

import (
	"flag"
	"fmt"
	"io"
	"net/url"
	"os"
	"strings"

	"mailclean"
)

func main() {
	proxy := flag.String("proxy", "", "load remote images from this `prefix` and their escaped address")
	width := flag.Int("width", mailclean.DefaultOptions().PaneWidth, "the reading pane's width in `pixels`")
	flag.Parse()
	if flag.NArg() > 0 {
		flag.Usage()
		os.Exit(2)
	}

	if err := run(*proxy, *width, os.Stdin, os.Stdout, os.Stderr); err != nil {
		fmt.Fprintln(os.Stderr, err)
		os.Exit(1)
	}
}

func run(proxy string, width int, message io.Reader, html, report io.Writer) error {
	options := mailclean.DefaultOptions()
	options.PaneWidth = width
	options.Image = func(image mailclean.Image) mailclean.Answer { return chooseImage(proxy, image) }

	// One byte past the limit is enough to have the message refused.
	body, err := io.ReadAll(io.LimitReader(message, int64(options.Limits.MaxBytes)+1))
	if err != nil {
		return err
	}
	result, err := mailclean.Clean(string(body), options)
	if err != nil {
		return err
	}

	for _, removal := range result.Removals {
		fmt.Fprintf(report, "removed %s %q (%d): %s\n", removal.Kind, removal.Name, removal.Count, removal.Why)
	}
	_, err = fmt.Fprintln(html, result.HTML)
	return err
}

func chooseImage(proxy string, image mailclean.Image) mailclean.Answer {
	contentID, isAttached := strings.CutPrefix(image.Address, "cid:")
	switch {
	case isAttached:
		return mailclean.Approve("/attachment?cid=" + url.QueryEscape(contentID))
	case strings.HasPrefix(image.Address, "data:"):
		return mailclean.Approve(image.Address)
	case image.Width == 1 && image.Height == 1: // It's there to track the reader.
		return mailclean.Placeholder("")
	case proxy != "":
		return mailclean.Approve(proxy + url.QueryEscape(image.Address))
	default:
		return mailclean.Answer{}
	}
}
