# Reviews

## 2027-01-06, of 44f8a3f
I read the code and its claims, and called the release build from Go with:
- About 90 messages written by hand, which found the bugs below.
- 374,000 of generated tag soup, with sheets and narrowed allowlists. None panicked, failed the Go
  tests' audit, or had text dropped or reordered. That doesn't check that the text can be seen.
- 50,000 bases and relative links. All agreed with Go's `net/url`.
- 30 huge messages. The slowest took 2.7 s, and the most memory was 640 MB.

Nothing came out that could run a script or load an unapproved address. There was no browser here, so
what one would draw is my reading of the standards. The outputs leave out the frame, `target` and `rel`.

### Bugs, worst first
1. **A sheet, script or template that holds its own start tag is broken up, though it's closed.**
   NOTES.md says that each goes with its contents. README.md says that a sheet's comments are passed
   over, and that a `<base>` in something that goes with its contents doesn't count.
   - Input: `<style>/* Some apps drop <style> blocks, so don't rely on it */ .m{display:block!important}</style><div class="m" style="display:none">Your code is 1234</div>`.
     The code should show, as it does when the comment has no angle brackets. The program gave
     `<div style="display:none;">Your code is 1234</div>`, and reported two sheets and no skipped rule.
   - Input: `<template><base href="https://b.example/">Row<template>Cell</template></template><base href="https://a.example/"><a href="x">X</a>`.
     It should give `<a href="https://a.example/x">X</a>`. It gave `Row<a href="https://b.example/x">X</a>`.
   - Input: `<script>document.write('<a href="https://ad.example/">Ad</a><script src="x.js"><\/script>')</script><p>Hi</p>`.
     It should give `<p>Hi</p>`. It gave `<a href="https://ad.example/">Ad</a><p>Hi</p>`.
2. **A button's words vanish in a cell that has a tiny font.**
   Input: `<table><tr><td style="font-size:0"><a href="https://a.example/pay"><button>Pay now</button></a></td></tr></table>`.
   "Pay now" should show. A browser gives a button a font size of its own, and NOTES.md says that words
   aren't left in a tiny font "if what gave them a size was removed". The cell came out as
   `<td style="font-size:0;"><a href="https://a.example/pay">Pay now</a></td>`, so the link can't be
   seen or clicked. The same goes for a `textarea` or a `select`.
3. **An inline style loses all that follows an unquoted `url()` with `/*` or `'` in it.**
   Input: `<div style="font-size:0"><div style="background:url(https://a.example/600x/*/a.png);font-size:16px">Hello</div></div>`,
   or the same with `url(https://a.example/mother's-day.png)`. "Hello" should keep its 16px, as it does
   in a browser, and in this program when the declarations are in a sheet. The program gave
   `<div style="font-size:0;"><div>Hello</div></div>`, which shows nothing, and reported only
   `background`. That breaks rules 4 and 6.
4. **A control character can send a relative link to another host.**
   Input: `<base href="https://a.example/"><a href="/&#1;/b.example">X</a>`. By rule 12 it should lead
   to `https://a.example//b.example`, as it does when it's written in full. It led to `https://b.example`.
   The harm is small, since a sender may link to any host.
5. **The service isn't asked about some bitmaps, which are reported as scripts.**
   Input: `<img src="data:image/bmp;base64,Qk0=" alt="Scan">`, or the same with `image/avif` or
   `image/PNG`. The service should be asked, since the only `data:` image that NOTES.md leaves out is an
   SVG. The program gave `[Scan]`, and the reason "it could run a script".

### For the owner to decide
README.md or NOTES.md allows each of these. I tried them, and each could hurt a reader.
- **Floats turn white on white.** `<div style="background:#000;overflow:auto"><p style="float:left;color:#fff">Hello</p></div>`
  loses its `overflow`, so the black box no longer holds the words, and they aren't recolored. So does
  one with `overflow:hidden` if any `<div>` is unclosed, and one that relies on an `:after` rule to clear.
- **A quoted message's sheet can hide the reply:** `<p>Reply</p><blockquote><style>p{display:none}</style>Old</blockquote>`.
  So can sample code in a `textarea` or `xmp`, and a `<base>` in a `textarea` counts.
- **An unclosed comment or quote takes words.** `<!-- note <p>Pay by Friday</p><!-- footer --><p>Bye</p>`
  gives only "Bye".
- **A skipped selector leaves words hidden:** `<style>.m{display:none} div[class=m]{display:block}</style><div class=m>Hello</div>`.
- **A clipped box hides what loses its position.** A link with `position:absolute;top:0`, in a box with
  `position:relative;height:0;padding-top:56%;overflow:hidden`, ends up in the part that's cut off.
- **Some white words stay white:** `color:field`, or `color:revert` inside `color:#fff`. And `#ccc` words
  that lose a dark picture are left on white, at a contrast of 1.6.
- **What a sender hid can show:** `<div hidden>`, `visibility:hidden`, `<nav style="display:none">`, and the
  description of a refused image that has `display:none`.

## 2027-01-07, of 46c652a
The code hasn't changed since the review above, so its bugs stand. I looked elsewhere, from Go:
- About 100 messages written by hand, on background values, repairs around removed elements, and
  allowlists with no tables or no `font`.
- The Go package: up to 50,000 calls at once, `Clean` inside its own callback, the extreme options, and
  6,000 calls in a row, which leaked nothing.
- 205,000 generated messages that repeat a random piece of markup, CSS or address. None was much
  slower than its size explains. At full size the worst took 4.4 s and 1.4 GB, where README.md's worst
  is 1.2 GB. It had a million of `<col style=font:a;font:a>a`, in a table in a tiny white font.
- 300,000 generated messages, half with narrowed allowlists, each cleaned twice. None panicked.

I saw nothing come out that could run a script or load an unapproved address. As above, what a browser
would draw is my reading of the standards, and the outputs leave out the frame, `target` and `rel`.

### Bugs, worst first
1. **Too many calls at once kill the whole service.**
   Input: 10,500 goroutines each clean `<p>Hi<img src="https://a.example/a.png">`, with a callback that
   takes 3 s, as it might when an image proxy hangs. Each should get its result, since README.md says that
   "any number of goroutines may call `Clean` at once". The process died with `fatal error: thread
   exhaustion`, which Go can't recover from. With no callback, 50,000 calls on a 100 KB newsletter reached
   9,786 of Go's 10,000 threads.
2. **A background that a browser ignores leaves white words on white.** That breaks rule 7, and the
   report has no `unreadable`.
   - Input: `<p style="color:#fff;background:url(a.png) left top no-repeat,url(b.png) right bottom no-repeat #000">Sale</p>`,
     which is valid CSS. "Sale" should stay on black, as it does with a space after the comma. The program
     wrote `color:#fff;background:left top right bottom no-repeat #000;`, and that background isn't valid.
   - Input: `<div style="color:#fff;background:url(dark.jpg)"><p style="background:rgba(0,0,0,0,5)">Sale</p></div>`,
     or the same with `rgba(#000,.5)`. "Sale" should turn black, as it does with `background:blak`, since
     README.md says that "a value that a browser ignores is ignored". It stayed white, with no picture.
   - A lesser case: `<p style="color:#fff;background:url(a.png)#000">Sale</p>`, as minifiers write it,
     should keep its color, as NOTES.md says. It came out black on white.
3. **An unclosed element runs on past a parent that's removed,** to the end of the message. NOTES.md says
   that it "ends with its parent", and that formatting and links don't carry on out of a cell.
   - Input, with no tables allowed: `<table><tr><td><a href="https://a.example/stop">Unsubscribe</td><td>Your order has shipped</td></tr></table><p>Thanks</p>`.
     Only "Unsubscribe" should be a link, as it is when tables are allowed. All the words were in the link.
     With an unclosed `<small>` in each of 14 rows, the last rows and all after the table shrank below 2px.
   - Input, with the default allowlist: `<main><del>Was $90</main><p>Now $60</p>`. Only the old price should
     be struck out, as it is with `section` for `main`. It gave `<del>Was $90<p>Now $60</p></del>`.
4. **Words vanish in a tiny font when what sized them carries on into the next block and loses its size.**
   NOTES.md says that words aren't left in one "if what gave them a size was removed".
   - Input, with `font` not allowed: `<div style="font-size:0"><p><font size=2>Dear Ann</p><p>Pay by Friday</p></div>`.
     Both lines should show, as they do when it's allowed. The second came out as `<p>Pay by Friday</p>`, at size 0.
   - Input, with the default allowlist: `<div style="font-size:0"><p><a href="https://a.example/" style="font-size:var(--s,16px)"><div>Pay now</div></a></p></div>`.
     The link should show, as it does with `16px`. It came out at size 0, with no `too_small` in the report.
5. **Words and numbers run together where a removed block or cell is next to something hidden.**
   Input: `<form>Qty 2</form><span style="display:none">Price</span>10.00`. NOTES.md gives the form's words
   their own line. The program gave `Qty 2<span style="display:none;"><br/>Price</span>10.00`, which reads
   "Qty 210.00". With no tables allowed, `<td>2<div style="display:none">Price</div></td><td>10.00</td>`
   likewise reads "210.00".
6. **One unclosed quote breaks later tags that are well formed.**
   Input: `<p title='x>Hi</p><a href="https://a.example/pay" title="Account > Billing">Pay</a>`. The link
   should be kept, by rule 4, and since NOTES.md ends only the unclosed quote's own tag at its first `>`.
   The program gave `Hi<br/> Billing&quot;&gt;Pay`, with no link.

### For the owner to decide
The documents allow each of these, and each could hurt a reader.
- **`display:flex` is kept without what goes with it.** `<div style="display:flex;gap:2em"><span>Qty 2</span><span>10.00</span></div>`
  reads "Qty 210.00", and so does one with `justify-content`. A child with `flex:1;width:0;overflow:hidden` shows nothing.
- **An old price looks current,** if it's struck out by `text-decoration-line:line-through`, which isn't
  on the allowlist. MathML's ½ comes out as "12", and its 10³ as "103".
- **Some safe links can't be reached:** one around a refused image that has no `alt`, and an image map's `<area>`.
- **Lines pile up when their height is refused.** In `<div style="line-height:0"><p style="line-height:calc(1em + 8px)">One<br>Two</p></div>`,
  "Two" is drawn over "One".
- **A picture spills under the words after it,** from a box with `height:100px;overflow:auto` that holds
  no words, and so keeps its height.
- **What `<html>` says is lost.** `<html dir="rtl">` comes out left to right, and
  `html{font-size:100px}p{font-size:.14rem}` leaves words at about 2px.
