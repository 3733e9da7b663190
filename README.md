# mailclean

HTML email comes from strangers, so a webmail service can't put it in a page as it is. mailclean
rebuilds a message as well-formed markup that can't run a script, load anything that the service didn't
approve, or cover the page's own controls. An honest message keeps its words, links and tables, even if
its tags were never closed. You also get a report of what was removed, and why.

The library is written in Stet, and your service calls it through the Go package in go/.

## Clean a message from Go
You need Stet, Go 1.22 or later, and a C compiler for cgo. From this project's folder, build the library,
and make a module beside the project that uses it:

```sh
stet release mailclean.stet --lib c -o go/lib
package=$PWD/go
mkdir ../hello && cd ../hello
go mod init hello
go mod edit -require mailclean@v0.0.0 -replace "mailclean=$package"
```

Save this there as main.go. It drops tracking pixels, and loads other images through a proxy.

```go
package main

import (
	"fmt"
	"log"
	"net/url"

	"mailclean"
)

func main() {
	options := mailclean.DefaultOptions()
	options.Image = func(image mailclean.Image) mailclean.Answer {
		if image.Width == 1 && image.Height == 1 {
			return mailclean.Placeholder("")
		}
		return mailclean.Approve("/proxy?url=" + url.QueryEscape(image.Address))
	}

	result, err := mailclean.Clean(`<p onclick="steal()">Hi <img src="http://a.example/b">`, options)
	if err != nil {
		log.Fatal(err)
	}
	fmt.Println(result.HTML)
	for _, removal := range result.Removals {
		fmt.Println(removal.Kind, removal.Name, removal.Count, removal.Why)
	}
}
```

Then `go run .` prints the cleaned message and its report:

```text
<div style="overflow:auto"><p>Hi <img src="/proxy?url=http%3A%2F%2Fa.example%2Fb"/></p></div>
attribute onclick 1 it could run a script
```

To try a message of your own, run `go run ./cmd/mailclean < message.html` in go/.
[go/mailclean.go](go/mailclean.go) describes each option and error.

Your service has four duties:
- Put `result.HTML` inside a `<div>` of a UTF-8 page, unchanged, and not inside a link or a format such
  as `<b>`. Its outer div is the *frame*, which keeps the message from drawing over the page. The
  page's own styles mustn't position what's in it.
- Show it on white, with black 16px words and #0000ee links, in standards mode (`<!DOCTYPE html>`). On
  another page, such as a dark theme's, give the message's box those colors.
- Approve only addresses that you're willing to load. With no `options.Image`, nothing is loaded.
- Escape a removal's `Name` before showing it, since the sender wrote it.

Any number of goroutines may call `Clean` at once, however slow their callbacks are, and a callback may
clean other messages.

## What it does to a message
It keeps only what's on the allowlist. The default one is all of [src/vocabulary.stet](src/vocabulary.stet),
which has text, lists, tables, images, links, and styles for color, type, spacing, borders and
`overflow:hidden`. You can take names out of `options.Allowlist`. Adding one is an error, so no allowlist
makes the output unsafe. It also repairs tags that are missing or out of place, by the rules in
[NOTES.md](NOTES.md).

### Style sheets
What a message's `<style>` sheets say is written into each element's own `style`, and is then cleaned
as if the sender had put it there. No sheet, `class` or `id` comes out, and no sheet is ever fetched.
- A sheet applies to the whole message, unless it's in something that goes with its contents, such as
  a comment. Its own comments and broken rules are passed over as in a browser.
- A selector may use element names, `*`, classes, ids and `:link`, combined as in `p.note`, or by a space
  or `>`. Classes and ids are case-sensitive. Any other selector is skipped, and the rest of its list
  applies. Elements that are removed count in matching, and so do `html` and `body` if they have no tags.
- `@media` and a sheet's `media` understand `all`, `screen`, `only`, `and`, commas, and `min-width` and
  `max-width` in px, both inclusive. A query with anything else is false. Other at-rules are skipped.
- The width is `options.PaneWidth`, which `DefaultOptions` sets to 800. A negative one gives `ErrBadOptions`.
- `!important` wins, then the element's own style, then the more specific selector, then the later
  rule. A sheet beats attributes such as `bgcolor`.

### The base address
A relative `href` of an `<a>`, or `src` of an `<img>`, is resolved against the message's base by
section 5.2 of RFC 3986. The full address then counts as what the sender wrote, for the allowlist, the
callback and the report. With no base, such a link or image keeps only its words.
- The base is the `href` of the first `<base>` that has one, and applies to the whole message. One
  that's in something that goes with its contents, such as a comment, doesn't count.
- It has to begin with `http://`, `https://` or `//`, which means https, and name a host. If it doesn't,
  the message has no base.
- As in any address, both are trimmed, lose their tabs and line breaks, and get `%20` for a space.
- An address that's empty, begins with `#` or `//`, or has a scheme doesn't use the base.
- `<base>` itself is removed, as `could_load`, and its `target` is ignored.

### Words that would vanish
Pictures behind words, gradients and some rules of style sheets are removed, which can leave white
words on white. So each word's color is compared with the nearest background color behind it, as a
browser would draw the cleaned message. If their WCAG 2 contrast ratio is below 1.5, it's raised to at least
4.5, even if the sender meant it. The words become black or white, or if the allowlist has no way
to color words, they get a white background. The report counts each such run of words, with the
reason `unreadable`. All other words keep their colors, and the colors behind them.

Colors come from `color`, `background` and `background-color` styles, `<font color>`, a table's
`bgcolor`, links and `<mark>`. Hex, `rgb()`, `hsl()`, the standard names and transparency are
understood. In a style, `windowtext` and `canvastext` count as black, and `window` and `canvas` as white.
A value that a browser ignores is ignored, such as a malformed color. As in a browser, a caption isn't on
its table's background, and a block isn't on that of an inline element around it.

Words that the sender put under `display:none`, in a font of 2px or less, or in a box that's clipped to
2px or less, stay hidden. Spaces, and characters that draw nothing, aren't words.

## What's proved, and what's only tested
Stet's compiler proves these of the HTML that the library returns, for every message and allowlist.
The claims are in [src/safety.stet](src/safety.stet).
- It's the frame around some tags and escaped text, and nothing else. A browser finds just those
  tags and attributes, so no text or value can break out of its place.
- A browser builds the tags as they stand. It moves and reopens nothing, each end tag closes its own
  element, and none closes the frame. This rests on the check of nesting that's made on every call.
- Every element, attribute, style property and link scheme is on the caller's allowlist, even after
  repairs and recoloring. The exceptions are the frame, `tbody`, a link's `target` and `rel`, and an
  allowed `body`, which is written as a `div` even if `div` isn't allowed.
- Each of them is also on the lists of harmless names in [src/inert.stet](src/inert.stet).
- Only an `<a>` has an `href`. It begins with an allowed scheme, so it's never a script or relative
  to the mail page, and it opens in a new tab with no referrer.
- Only an `<img>` has a `src`, which is a web address, a path, a `cid:`, or a `data:` address that's
  marked as a PNG, GIF, JPEG or WebP. That the service approved it is proved only of a single step, below.
- A style value has no escape, comment, second declaration or negative number, and has `(` only after
  `rgb`, `rgba`, `hsl` or `hsla`. That its quotes are closed is only tested. An `overflow` inside the
  frame is only ever `hidden`.

That proof says what can't come out. A cleaner that dropped or refused everything would pass it, so
what does come out is only tested. The browser is our own model of the HTML standard, in
[src/lexer.stet](src/lexer.stet) and [src/browser.stet](src/browser.stet). It supposes that the page
has no paragraph, link or format open around the frame, and it has no limit on depth and no CSS. That
the listed names are harmless is our reading of the standards. The Go package is only tested.

These are proved of single steps:
- An image's address is accepted only if it's exactly what the callback approved. The step that
  decides calls back once for a web address, a `cid:` or one of those four kinds of `data:`, and never for
  any other. That each `<img>` gets its own answer, in order and up to the limit, is only tested.
- The copies of formats and links that are handed on to later blocks take at most 24 MiB to write,
  before any colors or sizes are added. Only the step that hands one on counts anything toward that.
  That it counts no more than that copy, and that each is opened just once, are only tested.
- The styles that are worked out from the sheets come to at most 8 MiB, before they're cleaned and
  escaped. That each is given to only one element is only tested.
- Joining a relative address to the base keeps the base's scheme, host and port. Finding those in the
  base, and telling which addresses are relative, are only tested. So it isn't proved that every relative
  link stays on the base's host.
- A body with more than `MaxBytes` is refused.
- The black or white that's chosen for words has a contrast of at least 4.5 with any opaque
  background. The formula for contrast, and finding the words and their background, are only tested.

On every call, each element and text is checked against the rules for nesting as it's written, and
indexes and sums are guarded. A failure gives `ErrStopped` and no HTML, and harms no other call.

Everything else is only tested, on examples and on generated messages and allowlists. It holds but for
the [known limits](#known-limits).
- Honest messages keep their words, links and tables, and the report accounts for all that was removed.
- Words that were meant to be seen aren't left hidden, tiny, piled up or in their background's color.
  The tests read them back with our own model of how a browser draws.
- A style sheet or a base gives the same answer as if the sender had written it out in each tag.
- The output is well-formed XML, and still safe when it reaches Go, where separate rules audit it.
- The other limits on size hold, and neither a huge message nor thousands of calls at once stall the service.

The output hasn't been shown in a real browser. That the frame clips a message rests on what CSS says of
`overflow`. To run the proofs and the tests, use `stet prove` and `stet test --scripts`.

## Limits
### Size, time and memory
| Limit | Default | Past it |
|-|-|-|
| `MaxBytes` | 25 MiB | `ErrTooLarge` |
| `MaxTags` | 1,000,000 | `ErrTooLarge` |
| `MaxImages` | 2,000 | Later images show their descriptions, with no callback |
| Depth (fixed) | 160 for phrases, 256 for blocks, 384 for tables | It's flattened, and keeps its words, links and tables |
| Size of the style sheets (fixed) | 2 MiB in all | No sheet applies, and the report has `over_limit` |
| Styles that they add (fixed) | 8 MiB, counting a rule's declarations for each element that it matches | The same |
| Work to match them (fixed) | 20,000,000 steps | The same |
| What a base adds to addresses (fixed) | 64 MiB in all, which is 67 bytes for each of a million links | Later relative links and images keep only their words, as `over_limit` |

An element takes 4 steps, and one for each byte of its `class` and `id`. A part of a selector, such as
`p.note`, takes one step and one for each of its names when it's tried, and 4 more if it matches. It's
only tried where its last name fits and the parts before it have matched. An end tag takes a step for
each open element that it reaches, from the innermost, or more if its name is long.

On one core, a 100 KB newsletter takes about 3 ms. The slowest messages that we could make take 5 to 6
seconds. One has a million table rows that need repairs, and another has 25 MiB of `<` after some unclosed
scripts and sheets. A million styled `<col>` tags in a tiny white font need nearly 1.5 GB. So lower the
limits if many messages may be cleaned at once.

The Go package holds at most 192 threads. Past 128 calls at once, the others wait their turn, and those
that have images to ask about take twice the work.

### Known limits
None of these lets a message run a script or load anything, but each can change what a reader sees.

Broken or unusual markup can lose words, or show code:
- A quote or comment that's never closed takes the words up to a later one that closes it, as in a browser.
  After a quote that nothing closes, a later tag ends at its first `>`, even inside an attribute.
- A script or sheet may hold its own start tag only in a string or a comment that ends before its end tag,
  and only if it has no tags outside those. Otherwise it counts as unclosed, and any markup in it shows.
  An unclosed one that stops inside a string or a comment takes the words up to a later one's end tag, if
  something in between closes that. If nothing does, later ones can't hold their own start tags.
- Templates pair up by their tags, so an unclosed one takes the words up to a stray `</template>`.
- What's left open in a kept paragraph runs on through a removed block in it, as in `<p><del>a<main>b`.
- An inline style loses all that follows an unquoted `url()` with `/*` or `'` in it.

Some words stay hidden, or hard to read:
- Words that only a skipped rule would reveal stay hidden, such as a menu that opens on `:hover`. The
  exception is a skipped selector whose rule has a font size, for which NOTES.md gives a guess.
- A sheet in a quoted message, or in a `textarea`, can hide the reply. A `<base>` there counts too.
- `max-width:0` still hides the words in a box that clips, though a `calc()` overrode it.
- Inside a tiny font, a format or link whose size was removed is tiny where it carries on into the next block.
- Unclosed `<small>`, `<sub>` and `<sup>` in one block go on shrinking its words. A dozen leave about 2px.
- A contrast from 1.5 to 4.5 is left as it is. So is a color that can't be worked out, such as `buttonface`,
  `revert` or `rgb(from red r g b)`. List markers, borders and an approved image's `alt` aren't checked.

Layout isn't worked out:
- What `overflow:hidden` cuts off stays cut off, even if a style that was removed, such as `position`,
  would have made room for it. The exceptions are the tiny sizes that NOTES.md names.
- A box keeps a height above 2px unless it has words and lost an `overflow` of its own, so what's in it can
  spill out. Lines can pile up inside `line-height:0` if their own height is refused.
- Words that overflow or float out of a box are taken to be on its background, so they can end up white on white.
- `display:flex` is kept without `gap`, `justify-content` or `flex`, so words can run together or be cut off.
  They also run together if the line break for a removed block is put inside something hidden.

Some of what the sender meant is lost:
- `text-decoration-line` is removed, so an old price can look current. MathML keeps only its characters.
- A removed element takes its attributes with it, and any styles that it had or that a sheet gave it. That
  includes `html`, and a `body` that has no tag.
- What the sender hid can show, if it's hidden by `hidden` or `visibility`, by the style of a removed element
  or a refused image, or by a tiny font or flat line outside its table.
- If `bgcolor` is the only color that's allowed, recoloring turns the whole cell white.
- An image map's links are removed, and a link around a refused image with no `alt` has nothing to click.
- A control character in a relative link can send it to another host, as `/&#1;/b.example` does.
- The service isn't asked about a `data:` bitmap such as `image/bmp`, `image/avif` or `image/PNG`, and the
  report says that it could run a script.
