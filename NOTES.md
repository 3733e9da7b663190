# Notes

## Open questions
There are none.

## Rules that must always hold
1. Opening a message, or clicking in it, never runs the sender's script, whether that's in its markup
   or in a style sheet.
2. Opening a message loads nothing but the addresses that the service approved, whatever its sheets say.
3. A message stays in its own box: it can't cover the mail page's controls, style the page or close its tags.
4. Only what the allowlist permits comes out, and the report says what didn't, and why. That holds
   after sheets are applied and words are recolored too.
5. An honest message keeps its words, safe links and tables, even if its tags were never closed. Words
   that a reader is meant to see never come out in nearly the color of what's behind them. Nor are they
   left hidden or tiny because a picture, a control, a sheet's own start tag or an overriding value was removed.
6. Removing an element never lets what was left open inside it take in more words than it would have.
7. A box's height never leaves words drawn over others because its `overflow` was removed, whatever
   the allowlist.
8. A message looks as it would if its sender had written the rules that apply inline.
9. A relative link or image leads where it would if its sender had written the address in full, until
   the base has added 64 MiB to the message's addresses.
10. No message stalls the service, however huge or deeply nested it is, however many colors it has, and
    however its sheets' rules and its elements multiply.
11. No number of calls at once kills the service, or leaves calls waiting for each other for ever.

## Other rules
What's removed:
- An element that isn't allowed leaves its words. If it was a block or a cell, they get their own line.
- Scripts, style sheets, titles, frames, templates and comments go with their contents.
- Forms lose their controls. What's in a `textarea`, `xmp` or `plaintext` is cleaned as markup.
- A link to a place in the message loses its address, since no element keeps its `id` or `name`.
- An address that begins with `//` becomes https.
- A declaration loses `!important`, and is written last instead. It goes if it has a negative number,
  an escape, or a function that isn't a color's.
- A `background` loses just those parts, and any layer that has no others. If losing a number would make
  it invalid, it loses its positions and sizes too.
- A `<col>` or `<colgroup>` loses its background, as `could_hide`, so its table's words can be checked.
- An image that's refused shows its description in brackets, whether or not the service was asked.
- Characters that XML forbids are removed, bytes that aren't UTF-8 become U+FFFD, and lines end in LF.
- An element or image that's removed is reported once, with nothing for its attributes or end tag.
- The report names 200 different removals. It counts any others without their names.

Style sheets, for which README.md says which rules apply:
- A declaration that's overridden is still written, before the one that wins.
- Selectors go by the message as it's repaired with every element allowed, at any depth. A `tbody`, `tr`
  or `colgroup` that a browser would add is matched and styled. A list, table or cell that a repair adds isn't.
- The first `<html>` and `<body>` are around the whole message, wherever they stand. A later `<body>` is
  an element where it stands.
- `:link` is an `<a>` that was sent with an `href`, even one that's refused. A name may have escapes.
- An empty list of media is true, and a width of `0` needs no `px`.
- A refused declaration is reported once for each kept element that its rule matches. So is one with a
  quote or a bracket left open, and a rule that's inside another.
- A skipped selector or at-rule is reported where its sheet stands, as a `style` that's `not_allowed`.
  `@import` and `@font-face` are `could_load`. Nothing is reported for a rule that matches nothing, or
  for what's under a false query.
- Sheets that pass a limit are reported as one `style` with no name, as `over_limit`.

The base address, for which README.md has the rule:
- A base names no host if it has only a user, a port, spaces or control characters before its path or
  its first backslash. Its scheme may be in any case.
- An address has a scheme if it begins with a letter, then any letters, digits, `+`, `-` or `.`, and a
  colon. So `10:30.html` and `log?at=10:30` are relative.
- As in RFC 3986, a backslash isn't a slash and `%2e` isn't a dot.
- Control characters before a base or a relative address are passed over. Any others in a base count as
  written in each address that takes them.
- Toward its limit, a base counts what each address takes from it, escaped as in HTML. An address that
  the allowlist or `MaxImages` refuses counts nothing.

Repairs:
- An element with no end tag ends with its parent, or at a start tag that it can't hold. A stray end tag closes nothing.
- It ends with a parent that's removed just as if that were kept. A block that can never be allowed, such as
  `main`, counts as a `section`, `menu` and `dir` as lists, and any other element as a `span`, but a control's
  end tag doesn't wait for a block inside it. The tags of `html` and `head` end nothing.
- A removed block doesn't end a kept paragraph that it's in. Its words only get their own line.
- A title or frame has no end tag if the next tag with its name is a start tag.
- A title, style sheet or script with no end tag ends at the next tag, or at once if it's written as
  `<title/>`. A frame or template with no end tag is empty. A comment that never ends is read as
  markup. If a quote runs to the end of the message, its tag ends at its first `>`.
- `<ann@example.com>` is text. So is whatever begins with `www.`, or with a scheme of the default allowlist and
  its colon, as in `<tel:+123>`, in any case and under any allowlist.
- A stray item gets a list, a stray cell gets a table, and words between cells get a cell.
- Formatting and links carry on into the next block, but not out of a cell, even a removed one. That's
  limited to eight formats at a time, three that are alike, and 2 MiB of tags that are really copied,
  after which the words are plain.
- `<body>` is written as a `<div>` that has its colors.
- If any element lacks its end tag, no element of that name may hide its contents by `display:none`
  or a font of 2px or less. So a sloppy newsletter may show its preview line. An end tag doesn't count
  if it's another kind of cell's or heading's, or if it's a phrase's and a block inside is still open.
- Nor may an element of that name keep `overflow:hidden`, whatever its size. If it cut all its words off,
  it counts as one that's stopped from hiding.
- An element that's stopped from hiding also loses its size. Its words get its `color` or the one from
  outside it, whichever reads better on their background.
- If any end tag is missing, a tiny font that's set back somewhere inside, as it is around columns,
  is removed if any words are left in it. So is any line height of 2px or less that words are drawn at.

Heights and clipping:
- `overflow:hidden` goes if a value that doesn't clip overrode it, as in `overflow:hidden;overflow-y:auto`.
  `max-height` goes from any element that doesn't keep it.
- An element that shows words and doesn't keep `overflow:hidden` loses its `height` style if that's 2px
  or less, or if it lost an `overflow`, `overflow-x` or `overflow-y`. Both heights go as `could_cover`.
- If a `display`, `height`, `max-height` or `width` is refused for a function such as `var()` or `calc()`, a
  value of that property that it overrode, and that would now hide the words, goes too, as `could_hide`.
  That's `display:none`, or 2px or less in a box that clips. `url()` and `expression()` override nothing.

Tiny fonts, of 2px or less:
- Words aren't left in one if they stand for an image, or if what gave them a size was removed. Their
  element gets `font-size:initial` and `line-height:normal`, and the report's reason is `too_small`.
- A `button`, `textarea` or `select` gave its words a size, unless its style gives a tiny or inherited one.
- Nor are an image's words left at a line height of 2px or less. Their element gets `line-height:normal`,
  as `too_small`. If that isn't allowed, it gets `font:initial`, as does one whose font was set back and
  whose lines are still flat.
- One outside a table doesn't hide the words in it, whatever the doctype. One on a table or inside it
  does, but not in another table further in. The same goes for a line height that comes to 2px or less,
  in any font, and even if the table is removed. The words' element gets `line-height:normal`, as `too_small`.
- If a rule with a `font-size` or `font` had a selector skipped, any block, link, or element with a
  `class` or `id` is taken to have had a size, unless its own style gives one. So a preview may show if it
  has one of those inside. If the sheets passed a limit, that goes for whatever is after the first of them.

Recoloring, for which README.md has the rule:
- It uses the first of these that's allowed, and the report gives its kind and name: the `color`
  style, a `<font>` with the `color` attribute, a white `background` style, or a white `bgcolor`.
- Words that would inherit the change get their old color or background written out.
- An element that's given a background loses a `display` that would keep it from behind its words,
  and any `overflow` that would then start to clip them.

Allowlists:
- `table`, `tr` and `td` are allowed together, and bring `tbody`. Any other part of a table needs
  them, `col` needs `colgroup`, `li` needs `ul`, and `dd` and `dt` need `dl`.
