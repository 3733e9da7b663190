# mailclean

Rebuilds untrusted HTML email as safe, well-formed markup, and reports what it removed and why.
It's a Stet library, with a Go package in go/ for the webmail service to call.

## Build it and try it
You need Stet, Go 1.22 or later, and a C compiler for cgo.

```sh
stet release mailclean.stet --lib c -o go/lib
cd go
go run ./cmd/mailclean -proxy '/proxy?url=' -width 480 < testdata/newsletter.html
go test ./...
```

To use it from your service's module, run `go mod edit -require mailclean@v0.0.0 -replace mailclean=DIR`,
where DIR is this project's go/ folder, and import `"mailclean"`.

```go
options := mailclean.DefaultOptions()
options.Image = func(image mailclean.Image) mailclean.Answer {
	if image.Width == 1 && image.Height == 1 {
		return mailclean.Placeholder("")
	}
	return mailclean.Approve("/proxy?url=" + url.QueryEscape(image.Address))
}

result, err := mailclean.Clean(`<p onclick="steal()">Hi <img src="http://a.example/b">`, options)
if err != nil {
	log.Fatal(err)
}
fmt.Println(result.HTML)
for _, removal := range result.Removals {
	fmt.Println(removal.Kind, removal.Name, removal.Count, removal.Why)
}
```
```text
<div style="overflow:auto"><p>Hi <img src="/proxy?url=http%3A%2F%2Fa.example%2Fb"/></p></div>
attribute onclick 1 it could run a script
```

Any number of goroutines may call `Clean` at once, however slow their callbacks are, and a callback may
clean other messages. The package holds at most 192 threads. Past 128 calls at once, the others wait their
turn, and those that have images to ask about take twice the work.

The service has four duties:
- Put `result.HTML` inside a `<div>` of a UTF-8 page, unchanged, and not inside a link or a format such
  as `<b>`. Its outer div is the *frame*, which keeps the message from drawing over the page. The
  page's own styles mustn't position what's in it.
- Show it on the page that's assumed [below](#words-that-would-vanish).
- Approve only addresses that it's willing to load. With no `options.Image`, nothing is loaded.
- Escape a removal's `Name` before showing it, since the sender wrote it.

## What it keeps
The default allowlist is all of [src/vocabulary.stet](src/vocabulary.stet): text, lists, tables,
images, links, and styles for color, type, spacing, borders and `overflow:hidden`. You can take
names out of `options.Allowlist`. Adding one is an error, so no allowlist makes the output unsafe.
[NOTES.md](NOTES.md) has the rules for repairs, which have these limits:
- A quote or comment that's never closed takes the words up to a later one that closes it, as in a
  browser. So `<p style="color:red>Hello</p><p style="color:blue">` loses "Hello".
- A script or sheet may hold its own start tag only in a string or a comment that ends before its end tag,
  and only if it has no tags outside those. Otherwise it counts as unclosed, and any markup in it shows.
  An unclosed one that stops inside a string or a comment takes the words up to a later one's end tag, if
  something in between closes that. If nothing does, later ones can't hold their own start tags.
- Templates pair up by their tags, so an unclosed one takes the words up to a stray `</template>`.
- What's left open in a kept paragraph runs on through a removed block in it, as in `<p><del>a<main>b`.
- Unclosed `<small>`, `<sub>` and `<sup>` in one block go on shrinking its words. A dozen leave about 2px.
- A tiny font or flat line outside a table doesn't hide the words in it, so a preview in such a table shows.
- Layout isn't worked out. Words that `overflow:hidden` cuts off stay cut off, even if a style that was
  removed would have made room for them, but for the tiny sizes that NOTES.md names. A box that lost no `overflow` of its own keeps a height above
  2px, whether or not its words fit. So words can spill from a fixed box around one that grew.

| Limit | Default | Past it |
|-|-|-|
| `MaxBytes` | 25 MiB | `ErrTooLarge` |
| `MaxTags` | 1,000,000 | `ErrTooLarge` |
| `MaxImages` | 2,000 | Later images show their descriptions, with no callback |
| Depth (fixed) | 160 for phrases, 256 for blocks, 384 for tables | It's flattened, and keeps its words, links and tables |
| Size of the style sheets (fixed) | 2 MiB in all | No sheet applies, and the report has `over_limit` |
| Styles that they add (fixed) | 8 MiB, counting a rule's declarations for each element that it matches | The same |
| Work to match them (fixed) | 20,000,000 steps | The same |
| What a base adds to addresses (fixed) | 64 MiB in all, which is 67 bytes for each of a million links | Later relative links and images keep only their words, as `over_limit` |

An element takes 4 steps, and one for each byte of its `class` and `id`. A part of a selector, such as
`p.note`, takes one step and one for each of its names when it's tried, and 4 more if it matches. It's
only tried where its last name fits and the parts before it have matched. An end tag takes a step for
each open element that it reaches, from the innermost, or more if its name is long.

On one core, a 100 KB newsletter takes about 3 ms. The worst messages that we could make within
those limits took about 5 seconds and 1.2 GB, so lower the limits if many may be cleaned at once.
They have a million table rows that each get a sheet's style and need repairs. With no sheet that's
about 4 seconds, and the slowest text or style takes about 3.

## Style sheets
What a message's `<style>` sheets say is written into each element's own `style`, and is then cleaned
as if the sender had put it there. No sheet, `class` or `id` comes out, and no sheet is ever fetched.
- A sheet applies to the whole message, unless it's in something that goes with its contents, such as
  a comment. Its own comments and broken rules are passed over as in a browser.
- A selector may use element names, `*`, classes, ids and `:link`, combined as in `p.note`, or by a space
  or `>`. Classes and ids are case-sensitive. Any other selector is skipped, and the rest of its list
  applies. Elements that are removed count in matching, and so do `html` and `body` if they have no tags.
- `@media` and a sheet's `media` understand `all`, `screen`, `only`, `and`, commas, and `min-width` and
  `max-width` in px, both inclusive. A query with anything else is false. Other at-rules are skipped.
- The width is `options.PaneWidth`, which `DefaultOptions` sets to 800. A negative one gives `ErrBadOptions`.
- `!important` wins, then the element's own style, then the more specific selector, then the later
  rule. A sheet beats attributes such as `bgcolor`.

That has limits:
- Words that only a skipped rule would reveal stay hidden, such as a menu that opens on `:hover`. The
  exception is a skipped selector whose rule has a font size, for which NOTES.md gives a guess.
- A rule has no effect on an element that's removed, such as `html`, or on a `body` that has no tag.

## The base address
A relative `href` of an `<a>`, or `src` of an `<img>`, is resolved against the message's base by
section 5.2 of RFC 3986. The full address then counts as what the sender wrote, for the allowlist, the
callback and the report. With no base, such a link or image keeps only its words.
- The base is the `href` of the first `<base>` that has one, and applies to the whole message. One
  that's in something that goes with its contents, such as a comment, doesn't count.
- It has to begin with `http://`, `https://` or `//`, which means https, and name a host. If it doesn't,
  the message has no base.
- As in any address, both are trimmed, lose their tabs and line breaks, and get `%20` for a space.
- An address that's empty, begins with `#` or `//`, or has a scheme doesn't use the base.
- `<base>` itself is removed, as `could_load`, and its `target` is ignored.

## Words that would vanish
Pictures behind words, gradients and some rules of style sheets are removed, which can leave white
words on white. So each word's color is compared with the nearest background color behind it, as a
browser would draw the cleaned message. **If their WCAG 2 contrast ratio is below 1.5, it's raised to at least
4.5,** even if the sender meant it. The words become black or white, or if the allowlist has no way
to color words, they get a white background. The report counts each such run of words, with the
reason `unreadable`. All other words keep their colors, and the colors behind them.

**The page** is taken to be white, with black 16px words and #0000ee links, in standards mode
(`<!DOCTYPE html>`). On another page, such as a dark theme's, give the message's box those colors.

Colors come from `color`, `background` and `background-color` styles, `<font color>`, a table's
`bgcolor`, links and `<mark>`. Hex, `rgb()`, `hsl()`, the standard names and transparency are
understood, and a value that a browser ignores is ignored, such as a malformed color or a
`background` whose parts are out of place. In a style, `windowtext` and `canvastext`
count as black, and `window` and `canvas` as white. A `<col>` or `<colgroup>` loses its background.

The rule has limits:
- A contrast from 1.5 to 4.5 is left as it is, though it may be hard to read.
- Words that the sender put under `display:none`, in a font of 2px or less, or in a box that's clipped
  to 2px or less, stay hidden. Spaces, and characters that draw nothing, aren't words.
- Words are left alone where a color can't be worked out. That's so for any other system color, such as
  `buttonface`, and for a color that's made from another, as in `rgb(from red r g b)`.
- Layout isn't worked out, so words that overflow or float out of a box are taken to be on its
  background. But as in a browser, a caption isn't on its table's background, and a block isn't on
  that of an inline element around it.
- List markers, borders, and the `alt` of an approved image that fails to load aren't checked.
- If `bgcolor` is the only color that's allowed, the whole cell turns white, behind its other words too.

## What's proved, and what isn't
**Proved of the HTML that the library's `clean` returns,** for every message, style sheet and allowlist
([src/safety.stet](src/safety.stet)):
- It's the frame around some tags and escaped text, and nothing else. A browser finds just those
  tags and attributes, so no text or value can break out of its place.
- A browser builds the tags as they stand. It moves and reopens nothing, each end tag closes its own
  element, and none closes the frame. This rests on the check of nesting that's made on every call.
- Every element, attribute, style property and link scheme is on the caller's allowlist, even after
  repairs and recoloring. The exceptions are the frame, `tbody`, a link's `target` and `rel`, and an
  allowed `body`, which is written as a `div` even if `div` isn't allowed.
- Each of them is also on the lists of harmless names in [src/inert.stet](src/inert.stet).
- Only an `<a>` has an `href`. It begins with an allowed scheme, so it's never a script or relative
  to the mail page, and it opens in a new tab with no referrer.
- Only an `<img>` has a `src`, which is a web address, a path, a `cid:`, or a `data:` address that's
  marked as a PNG, GIF, JPEG or WebP. That the service approved it is proved only of a single step, below.
- A style value has no escape, comment, second declaration or negative number, and has `(` only after
  `rgb`, `rgba`, `hsl` or `hsla`. That its quotes are closed is only tested. An `overflow` inside the
  frame is only ever `hidden`.

That proof says what can't come out. A cleaner that dropped or refused everything would pass it, so
what does come out is only tested. The browser is our own model of the HTML standard, in
[src/lexer.stet](src/lexer.stet) and [src/browser.stet](src/browser.stet). It supposes that the page
has no paragraph, link or format open around the frame, and it has no limit on depth and no CSS. That
the listed names are harmless is our reading of the standards. The Go package is only tested.

**Proved of single steps:**
- An image's address is accepted only if it's exactly what the callback approved. The step that
  decides calls back once for a web address, a `cid:` or one of those four kinds of `data:`, and never for
  any other. That each `<img>` gets its own answer, in order and up to the limit, is only tested.
- The copies of formats and links that are handed on to later blocks take at most 24 MiB to write,
  before any colors or sizes are added. Only the step that hands one on counts anything toward that.
  That it counts no more than that copy, and that each is opened just once, are only tested.
- The styles that are worked out from the sheets come to at most 8 MiB, before they're cleaned and
  escaped. That each is given to only one element is only tested.
- Joining a relative address to the base keeps the base's scheme, host and port. Finding those in the
  base, and telling which addresses are relative, are only tested. So it isn't proved that every relative
  link stays on the base's host.
- A body with more than `MaxBytes` is refused.
- The black or white that's chosen for words has a contrast of at least 4.5 with any opaque
  background. The formula for contrast, and finding the words and their background, are only tested.

**Checked on every call:** the writer tests each element and text against the nesting rules, and
indexes and sums are guarded. A failure gives `ErrStopped` and no HTML, and harms no other call.

**Only tested:**
- That honest messages keep their words, links and tables, and that a missing end tag hides no
  words, on samples and generated messages that lose their end tags, and on generated tag soup.
- That what's left open in a removed element takes in no more words past it than if it were kept, on
  generated messages and allowlists, and that a closed script, sheet or template goes whole.
- That a valid background keeps its color, and that words are recolored just where a browser ignores
  one, on generated backgrounds. That a refused value leaves no hiding one in force, on generated styles.
- That a message with style sheets gets the markup and the removals that it would with their rules
  written inline, by a slow model of selectors, on generated messages, sheets and allowlists. Broken
  sheets, media queries and the report of what's skipped are tried on examples.
- That a message with a base gets the markup, the removals and the callbacks that it would with its
  addresses written in full, on generated messages and allowlists. Resolving is compared with Stet's `url`
  library on small paths. Which `<base>` counts, and which addresses are relative, are tried on examples.
- That no removal leaves words in a tiny font, on generated messages and allowlists, and that stopping
  an element from hiding its words doesn't lower their contrast, on mixes of eight colors.
- That an image's words are never left in a flat line, nor a table's in one from outside it, and that
  a box keeps or loses its height by the rules in NOTES.md, on mixes of styles and allowlists.
- That what's allowed is kept, and that the report has all the rest, with the right reasons, counts
  and order. Generated messages are compared exactly, with all four parts of the allowlist narrowed.
- That no words vanish and the others keep their colors, on generated messages and allowlists. They're
  read back by our own model of how a browser draws, in [src/drawing.tests](src/drawing.tests).
- That the output is well-formed XML, and still safe when it reaches Go. Go's XML parser and separate
  rules audit it for every name that can be allowed, for hostile messages, and for 20,000 splices.
- The other limits, the running time, and the Go package. Crowds of thousands of calls, whose callbacks
  wait for each other, take few threads and end as they would alone.

**Not tested:** the output hasn't been shown in a real browser. That the frame clips a message rests
on what CSS says of `overflow`.
