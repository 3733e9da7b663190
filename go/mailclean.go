// Package mailclean rebuilds untrusted HTML email as safe, well-formed markup, and reports what it
// removed and why. Every decision is made by the Stet library in lib/, which has to be built first.
package mailclean

import (
	"errors"
	"fmt"
	"slices"
	"sync"
	"unicode/utf8"
)

// An Allowlist names what may be kept, in lower case. It can hold only names that are in
// DefaultAllowlist, so no Allowlist makes the output unsafe.
type Allowlist struct {
	Elements   []string // such as "td"
	Attributes []string // such as "colspan"
	Properties []string // of styles, such as "font-size"
	Schemes    []string // of links, such as "https"
}

// Limits bound the work that one message can cause. Zero means none allowed, not no limit.
type Limits struct {
	MaxBytes  int // A longer body is refused with ErrTooLarge.
	MaxTags   int // So is one with more start tags, end tags and comments.
	MaxImages int // Later images are replaced by their descriptions, with no call.
}

// An Image is what the sender wrote for an <img>, with a relative address resolved against the
// message's <base>. None of it can be trusted.
type Image struct {
	Address       string // It begins with "https://", "http://", "cid:", or "data:image/" and a bitmap's type.
	Alt           string
	Width, Height int // The number that each attribute begins with, or -1 if it has none.
}

// An Answer says what to show for an Image. The zero Answer shows its Alt, as in "[Our logo]".
type Answer struct {
	kind answerKind
	text string
}

type answerKind int

const (
	description answerKind = iota
	approved
	placeholder
)

// Approve loads the image from address, which has to begin with "/" or as an Image's Address does.
// Any other address is reported as "bad_approval", and the image's Alt is shown.
func Approve(address string) Answer { return Answer{approved, address} }

// Placeholder shows plain text instead of the image, or nothing if text is empty.
func Placeholder(text string) Answer { return Answer{placeholder, text} }

// Options say how to clean a message. Start from DefaultOptions.
type Options struct {
	Allowlist Allowlist
	Limits    Limits
	// PaneWidth is the reading pane's width in pixels, which a style sheet's media queries go by.
	PaneWidth int
	// Image is called for each image in turn, on the goroutine that called Clean, which passes on
	// any panic. It may clean other messages. If it's nil, no image is loaded.
	Image func(Image) Answer
}

// A Result is a cleaned message.
type Result struct {
	// HTML is a single div. Put it, unchanged, in a div of a UTF-8 page, outside any link or format.
	HTML string `json:"html"`
	// Removals are in the order that each first happened.
	Removals []Removal `json:"removals"`
}

// A Removal counts the times that one thing was removed for one reason. If the reason is "unreadable",
// it counts the runs of words whose color or background was replaced, and if it's "too_small", the
// elements whose font or line height was set back.
type Removal struct {
	// Kind is "element", "attribute", "style", "link", "image", "comment" or "characters".
	Kind string `json:"kind"`
	// Name is up to 100 bytes of the sender's own text. Escape it before showing it.
	Name string `json:"name"`
	// Reason is a code, such as "could_run", and Why is the same in English.
	Reason string `json:"reason"`
	Why    string `json:"why"`
	Count  int    `json:"count"`
}

// Each error from Clean wraps one of these.
var (
	ErrTooLarge   = errors.New("mailclean: the message is too large")
	ErrBadOptions = errors.New("mailclean: bad options")
	// ErrStopped means that the library ran out of memory or has a bug. Other calls are unharmed.
	ErrStopped = errors.New("mailclean: the cleaner stopped")
)

// The library is asked for these once, so that a crowd that wants them takes no threads.
var defaults = sync.OnceValue(func() Options {
	return Options{Allowlist: defaultAllowlist(), Limits: defaultLimits(), PaneWidth: defaultPaneWidth()}
})

// DefaultAllowlist returns a new copy of the widest allowlist.
func DefaultAllowlist() Allowlist { return defaults().Allowlist.clone() }

func (list Allowlist) clone() Allowlist {
	return Allowlist{
		Elements:   slices.Clone(list.Elements),
		Attributes: slices.Clone(list.Attributes),
		Properties: slices.Clone(list.Properties),
		Schemes:    slices.Clone(list.Schemes),
	}
}

// DefaultOptions returns the default allowlist and limits, with a pane of 800 pixels and no image approved.
func DefaultOptions() Options {
	options := defaults()
	options.Allowlist = DefaultAllowlist()
	return options
}

// Clean rebuilds body, which is HTML in UTF-8. Any number of goroutines may call it at once, though
// some may wait their turn. If it returns an error, there's no HTML to show.
func Clean(body string, options Options) (Result, error) {
	if err := options.check(); err != nil {
		return Result{}, fmt.Errorf("%w: %v", ErrBadOptions, err)
	}
	return cleanOnFewThreads(body, options)
}

// check finds the values that the library's types can't hold.
func (options Options) check() error {
	for _, limit := range []int{options.Limits.MaxBytes, options.Limits.MaxTags, options.Limits.MaxImages} {
		if limit < 0 || int64(limit) > 1<<56 {
			return fmt.Errorf("a limit has to be from 0 to 2^56, not %d", limit)
		}
	}
	if options.PaneWidth < 0 {
		return fmt.Errorf("the pane's width has to be 0 or more, not %d", options.PaneWidth)
	}
	list := options.Allowlist
	for _, name := range slices.Concat(list.Elements, list.Attributes, list.Properties, list.Schemes) {
		if !utf8.ValidString(name) {
			return fmt.Errorf("%q isn't UTF-8", name)
		}
	}
	return nil
}
