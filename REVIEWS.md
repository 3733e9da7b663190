# Reviews

## 2027-01-06, of 44f8a3f
I read the code and its claims, and called the release build from Go with:
- About 90 messages written by hand, which found the bugs below.
- 374,000 of generated tag soup, with sheets and narrowed allowlists. None panicked, failed the Go
  tests' audit, or had text dropped or reordered. That doesn't check that the text can be seen.
- 50,000 bases and relative links. All agreed with Go's `net/url`.
- 30 huge messages. The slowest took 2.7 s, and the most memory was 640 MB.

Nothing came out that could run a script or load an unapproved address. There was no browser here, so
what one would draw is my reading of the standards. The outputs leave out the frame, `target` and `rel`.

### Bugs, worst first
1. **A sheet, script or template that holds its own start tag is broken up, though it's closed.**
   NOTES.md says that each goes with its contents. README.md says that a sheet's comments are passed
   over, and that a `<base>` in something that goes with its contents doesn't count.
   - Input: `<style>/* Some apps drop <style> blocks, so don't rely on it */ .m{display:block!important}</style><div class="m" style="display:none">Your code is 1234</div>`.
     The code should show, as it does when the comment has no angle brackets. The program gave
     `<div style="display:none;">Your code is 1234</div>`, and reported two sheets and no skipped rule.
   - Input: `<template><base href="https://b.example/">Row<template>Cell</template></template><base href="https://a.example/"><a href="x">X</a>`.
     It should give `<a href="https://a.example/x">X</a>`. It gave `Row<a href="https://b.example/x">X</a>`.
   - Input: `<script>document.write('<a href="https://ad.example/">Ad</a><script src="x.js"><\/script>')</script><p>Hi</p>`.
     It should give `<p>Hi</p>`. It gave `<a href="https://ad.example/">Ad</a><p>Hi</p>`.
2. **A button's words vanish in a cell that has a tiny font.**
   Input: `<table><tr><td style="font-size:0"><a href="https://a.example/pay"><button>Pay now</button></a></td></tr></table>`.
   "Pay now" should show. A browser gives a button a font size of its own, and NOTES.md says that words
   aren't left in a tiny font "if what gave them a size was removed". The cell came out as
   `<td style="font-size:0;"><a href="https://a.example/pay">Pay now</a></td>`, so the link can't be
   seen or clicked. The same goes for a `textarea` or a `select`.
3. **An inline style loses all that follows an unquoted `url()` with `/*` or `'` in it.**
   Input: `<div style="font-size:0"><div style="background:url(https://a.example/600x/*/a.png);font-size:16px">Hello</div></div>`,
   or the same with `url(https://a.example/mother's-day.png)`. "Hello" should keep its 16px, as it does
   in a browser, and in this program when the declarations are in a sheet. The program gave
   `<div style="font-size:0;"><div>Hello</div></div>`, which shows nothing, and reported only
   `background`. That breaks rules 4 and 6.
4. **A control character can send a relative link to another host.**
   Input: `<base href="https://a.example/"><a href="/&#1;/b.example">X</a>`. By rule 12 it should lead
   to `https://a.example//b.example`, as it does when it's written in full. It led to `https://b.example`.
   The harm is small, since a sender may link to any host.
5. **The service isn't asked about some bitmaps, which are reported as scripts.**
   Input: `<img src="data:image/bmp;base64,Qk0=" alt="Scan">`, or the same with `image/avif` or
   `image/PNG`. The service should be asked, since the only `data:` image that NOTES.md leaves out is an
   SVG. The program gave `[Scan]`, and the reason "it could run a script".

### For the owner to decide
README.md or NOTES.md allows each of these. I tried them, and each could hurt a reader.
- **Floats turn white on white.** `<div style="background:#000;overflow:auto"><p style="float:left;color:#fff">Hello</p></div>`
  loses its `overflow`, so the black box no longer holds the words, and they aren't recolored. So does
  one with `overflow:hidden` if any `<div>` is unclosed, and one that relies on an `:after` rule to clear.
- **A quoted message's sheet can hide the reply:** `<p>Reply</p><blockquote><style>p{display:none}</style>Old</blockquote>`.
  So can sample code in a `textarea` or `xmp`, and a `<base>` in a `textarea` counts.
- **An unclosed comment or quote takes words.** `<!-- note <p>Pay by Friday</p><!-- footer --><p>Bye</p>`
  gives only "Bye".
- **A skipped selector leaves words hidden:** `<style>.m{display:none} div[class=m]{display:block}</style><div class=m>Hello</div>`.
- **A clipped box hides what loses its position.** A link with `position:absolute;top:0`, in a box with
  `position:relative;height:0;padding-top:56%;overflow:hidden`, ends up in the part that's cut off.
- **Some white words stay white:** `color:field`, or `color:revert` inside `color:#fff`. And `#ccc` words
  that lose a dark picture are left on white, at a contrast of 1.6.
- **What a sender hid can show:** `<div hidden>`, `visibility:hidden`, `<nav style="display:none">`, and the
  description of a refused image that has `display:none`.
