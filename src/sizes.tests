// Tries the whole cleaner on words that are in a tiny font once what set it back has been removed.

import random { Rng }
import ./cleaner { Limits }
import ./drawing { shown_words, word }
import ./helpers { kept, only_elements, pick, removed, without }
import ./policy { Allowlist, Policy }

test "a link that's only a refused image can be seen" {
  message = `<table><tr><td style="font-size:0;line-height:0"><a href="https://a.example/pay">`
    + `<img src="pay.png" alt="Pay"></a></td></tr></table>`
  expect not word(kept(message), "[Pay]").is_hidden
}

test "a column that loses its size can be seen" {
  column = each(
    "<main style=font-size:16px>Hi</main>",
    "<p style='font-size:clamp(14px, 2vw, 18px)'>Hi</p>",
    `<p style="font:14px 'Calibri (Body)'">Hi</p>`,
    "<p class=column>Hi</p>",
  )
  message = "<style>.column\{font-size:16px}</style><div style=font-size:0>{column}</div>"
  expect not word(kept(message), "Hi").is_hidden
}

test "so can one that's too deep" {
  message = "<div style=font-size:0>"
    + "<b>".repeat(200)
    + "<i style=font-size:16px>Hi</i>"
    + "</b>".repeat(200)
    + "</div>"
  expect not word(kept(message), "Hi").is_hidden
}

test "only the element around the words is changed, and the report says so" {
  message = "<div style=font-size:0><p style=font-size:0;color:red><img alt=A></p></div>"
  expect kept(message)
    == `<div style="font-size:0;">`
      + `<p style="color:red;font-size:initial;line-height:normal;">[A]</p></div>`
  expect removed(message) == "1 image : bad_value, 1 style font-size: too_small"
}

test "words that get their size back get a color too" {
  expect word(kept("<p style=font-size:0;color:#fff><img alt=A></p>"), "[A]").is_readable()
}

test "a preview is left alone, whatever is removed from it" {
  preview = each(
    "<div style=font-size:1px><span>a</span><br class=b>c</div>",
    "<div style='font-size:calc(9px);font-size:1px'>a</div>",
    "<div style=font-size:1px><main style=font-size:100%>a</main></div>",
    "<div style=display:none;font-size:1px><p>a<img alt=b></p></div>",
    "<div style=font-size:1px><p>&nbsp;</p></div>",
  )
  expect not removed("<style></style>{preview}").contains("too_small")
}

test "2px is tiny and 2.1px isn't, for a font and for a box" {
  message = `<p style="color:#fff;font-size:2px">A</p><p style="color:#fff;font-size:2.1px">B</p>`
    + `<div style="height:2px">C</div><div style="height:2.1px">D</div>`
  expect kept(message)
    == `<p style="color:#fff;font-size:2px;">A</p><p style="font-size:2.1px;color:#000000;">B</p>`
      + `<div>C</div><div style="height:2.1px;">D</div>`
  expect removed(message) == "1 style color: unreadable, 1 style height: could_cover"
}

test "a font that's 0 times one too large to work out neither hides words nor fills a box" {
  huge = "<span style=font-size:{"9".repeat(200)}em>"
  words = "{huge}{huge}<b style=font-size:0em;color:#fff>a</b></span></span>"
  expect removed("<div style=height:0>{words}</div>") == "1 style color: unreadable"
}

test "a removed element's style is read like any other" {
  message = `<div style="font-size:0">`
    + `<span><label style="font-size:0!important;font-size:16px">A</label></span>`
    + `<span><label style="font-size:0;/*;*/FONT:16px serif">B</label></span></div>`
  expect kept(message)
    == `<div style="font-size:0;"><span>A</span>`
      + `<span style="font-size:initial;line-height:normal;">B</span></div>`
  expect removed(message) == "2 element label: not_allowed, 1 style font-size: too_small"
}

test "a size that can't be read is taken to have shown its words, and a bare name isn't" {
  (style, is_shown) = each(("font-size:", true), ("font:0\na", true), ("font-size", false))
  message = "<div style=font-size:0><label style='{style}'>a</label></div>"
  expect removed(message).contains("too_small") == is_shown
}

test "a skipped rule may have sized a link, a block or whatever has a name, and nothing else" {
  (inside, may_be_sized) = each(
    (`<a href="https://a.example/">Shop</a>`, true),
    ("<p>Shop</p>", true),
    (`<span class="pre">Shop</span>`, true),
    ("<span id=pre>Shop</span>", true),
    ("<span title=pre>Shop</span>", false),
  )
  message = `<div style="font-size:0">` + inside + "</div>"
  expect word(kept(`<style>[a]{font-size:16px}</style>` + message), "Shop").is_hidden
    != may_be_sized
  expect word(kept(`<style>[a]{color:red} i{font-size:16px}</style>` + message), "Shop").is_hidden
  expect word(kept(message), "Shop").is_hidden
}

test "a description isn't left in the flat line around its picture" {
  message = `<div style="line-height:0"><img src="https://a.example/a.png" alt="Winter sale"></div>`
    + "<p>Hello</p>"
  refused = cleaner.clean(message, Policy(Allowlist.everything()), Limits {}, _ => :description)
  expect shown_words(refused.html) == ["[Winter", "sale]", "Hello"]
  expect refused.removals.map(each => "{each.name}: {each.reason.name}")
    == ["https://a.example/a.png: declined", "line-height: too_small"]

  expect kept(message).starts_with(`<div style="line-height:0;"><img `) and removed(message) == ""
}

const type_styles: List<Text> = [
  "color:red",
  "line-height:0",
  "line-height:2px",
  "line-height:3px",
  "line-height:.1",
  "line-height:10%",
  "line-height:1em",
  "line-height:normal",
  "line-height:20px;line-height:inherit",
  "font-size:0",
  "font-size:16px",
  "font-size:40px",
  "font:0/0 a",
  "font:16px/0 a",
  "font:16px a",
  "font:16px a;font:inherit",
]

test "an image's words can be read in any font and line, which change only if they have to" {
  allowlist = without(properties: each("", "line-height", "font-size", "font"))
  for outer in type_styles {
    for inner in type_styles {
      message = "<div style='{outer}'><p style='{inner}'><b><img alt=A></b></p></div>"
      expect shown_words(kept(message, allowlist)) == ["[A]"]

      plain = message.replace("<img alt=A>", "A")
      needs_change = word(kept(plain, allowlist), "A").is_hidden
        or removed(plain, allowlist).contains("too_small")
      expect removed(message, allowlist).contains("too_small") == needs_change
    }
  }
}

test "a tiny font outside a table doesn't hide its words" {
  message = `<div style="font-size:0;line-height:0"><table><tr><td>Hi</td></tr></table></div>`
  expect kept(message).contains(`<td style="font-size:initial;line-height:normal;">Hi</td>`)
  expect removed(message) == "1 style font-size: too_small"
}

test "nor does the flat line that comes with it, though one inside the table is kept" {
  message = "<div style='font:0/0 a'><table><tr><td style=font-size:16px>Hi</td></tr></table></div>"
  expect not word(kept(message), "Hi").is_hidden
  expect removed(message) == "1 style line-height: too_small"
  expect removed(message.replace("Hi", "<sup style=line-height:0>1</sup>")) == ""
}

test "a tiny font on a table, or inside it, does" {
  message = `<div style="font-size:0"><table><tr><td>Preview</td></tr></table></div>`
  name = each("table", "tr", "td")
  preview = message.replace("<{name}>", "<{name} style=font-size:1px>")
  expect shown_words(kept(preview)) == [] and removed(preview) == ""
}

test "a flat line outside a table doesn't flatten its words, whatever the font" {
  message = `<div style="line-height:0"><table><tr><td>One<br>Two</td></tr></table></div>`
  expect kept(message).contains(`<td style="line-height:normal;">One<br/>Two</td>`)
  expect removed(message) == "1 style line-height: too_small"
}

test "other flat lines stay" {
  message = each(
    `<p>a<sup style="line-height:0">1</sup></p>`,
    `<table style="line-height:0"><tr><td>1</td></tr></table>`,
    `<table><tr><td style="line-height:0"><p>1</p></td></tr></table>`,
  )
  expect word(kept(message), "1").is_hidden and removed(message) == ""
}

const no_tables: List<Text> = ["div", "p", "sup"]

test "a table's words can be read in any font and line, even if the table is removed" {
  narrowed = without(properties: each("", "line-height", "font-size", "font"))
  allowlist = each(narrowed, Allowlist { ..narrowed, elements: no_tables })
  for outer in type_styles {
    message = "<div style='{outer}'><table><tr><td><p>A</p></td></tr></table></div>"
    expect shown_words(kept(message, allowlist)) == ["A"]
  }
}

test "a flat line stays inside a table that's removed, and after it" {
  message = "<div style=line-height:0><table><tr><td><p>a<sup style=line-height:0>b</sup></p>"
    + "</td></tr></table><p>c</p></div>"
  expect shown_words(kept(message, only_elements(no_tables))) == ["a"]
}

// A browser gives each of these a font of its own.
const controls: List<Text> = ["button", "textarea", "select"]

const names: List<Text> = controls + ["div", "center", "span", "font", "main", "label"]

// `meant` is the same message with each size written plainly, and each image as its description.
type Sender { rng: Rng, has_sheet: Bool, sent: Text = "", meant: Text = "", count: Int = 0 }

fn compose(seed: Int) -> Sender {
  var rng = random.new(seed)
  has_sheet = rng.below(2) == 0
  var sender = Sender { rng, has_sheet }
  if has_sheet {
    sender.sent.add("<style>.a,#a,center\{font-size:16px}</style>")
  }

  sender.add_contents(depth: 0)
  sender
}

fn Sender.add(edit self, sent: Str, meant: Str) {
  @sent.add(sent)
  @meant.add(meant)
}

fn Sender.add_contents(edit self, depth: Int) {
  for _ in 0..=@rng.below(3) {
    @count += 1
    match @rng.below(if depth > 4 { 4 } else { 10 }) {
      0 | 1 => @add(" w{@count} ", " w{@count} ")
      2 => @add(" <img src=a alt=w{@count}> ", "<i style=font-size:16px>[w{@count}]</i>")
      3 => @add("<p class=a style=font-size:1px> preview </p>", "")
      4 => @add_table(depth)
      else => @add_element(depth)
    }
  }
}

fn Sender.add_table(edit self, depth: Int) {
  (attribute, size) = match @rng.below(4) {
    0 => ("style=font-size:1px", "1px")
    1 => ("style=font-size:100%", "16px")
    else => ("", "16px")
  }

  @add("<table {attribute}><tr><td style=font-size:1em>", "<table style=font-size:{size}><tr><td>")
  @add_contents(depth + 1)
  @add("</td></tr></table>", "</td></tr></table>")
}

fn Sender.add_element(edit self, depth: Int) {
  name = pick(edit @rng, names)
  by_browser = if controls.has(name) { "16px" } else { "100%" }
  by_sheet = if @has_sheet { "16px" } else { by_browser }
  by_name = if name == "center" { by_sheet } else { by_browser }
  (attribute, size) = match @rng.below(14) {
    0..=2 => ("style=font-size:0", "0")
    3 => ("style='font:1px a'", "1px")
    4 => ("style=font-size:16px", "16px")
    5 => ("style='font-size:0; FONT: bold 16px a'", "16px")
    6 => ("style='font-size:calc(1rem + 0px) !important; font-size:0'", "16px")
    7 => ("style=font-size:100%", "100%")
    8 => (if @rng.below(2) == 0 { "class=a" } else { "id=a" }, by_sheet)
    9 => ("size=3", if name == "font" { "16px" } else { by_name })
    10 => ("style=font:inherit", "100%")
    11 => ("style=font-size:revert", by_browser)
    else => ("", by_name)
  }

  // The model would read a textarea's contents as text.
  drawn = if name == "textarea" { "button" } else { name }
  @add("<{name} {attribute}>", "<{drawn} style=font-size:{size}>")
  @add_contents(depth + 1)
  @add("</{name}>", "</{drawn}>")
}

test "whatever is removed, the words that were meant to be seen are, and previews aren't" (
  seed: Int,
) {
  Sender { sent, meant, .. } = compose(seed +% each(0..10))
  var rng = random.new(seed), allowlist = Allowlist.everything()
  allowlist.elements.retain(name => not names.has(name) or rng.below(3) > 0)
  if rng.below(4) == 0 {
    allowlist.elements.retain(name => names.has(name) or name == "p")
  }

  allowlist.attributes.retain(name => name != "size" or rng.below(2) > 0)
  allowlist.properties.retain(name => name is not "font" | "font-size" or rng.below(4) > 0)

  shown = shown_words(kept(sent, allowlist))
  expect shown_words(meant).filter(each => not shown.has(each)) == []
  if allowlist.properties.has("font-size") { expect not shown.has("preview") }
}

test "a button's words can be seen in a tiny font, unless it says otherwise" {
  message = `<table><tr><td style="font-size:0"><a href="https://a.example/pay">`
    + "<button>Pay now</button></a></td></tr></table>"
  expect kept(message).contains(`style="font-size:initial;line-height:normal;">Pay now</a>`)
  expect removed(message) == "1 element button: not_allowed, 1 style font-size: too_small"
  expect kept(message) == kept(message.replace("<button", "<button style=font-size:16px"))
  expect shown_words(kept(message.replace("<button", "<button style=font-size:0"))) == []
}

test "so can those of a block in a button, which ends the paragraph around it" {
  message = "<div style=font-size:0><p><a><button><div>Pay</div></button></a></p></div>"
  expect shown_words(kept(message)) == ["Pay"]
  expect shown_words(kept("<div style=font-size:0><p><button>a</button><div>b</div></div>"))
    == ["a"]
}

test "a control hides its words just if its style gives them a tiny font or the one around it" {
  (name, (style, is_hidden)) = (
    each(controls),
    each(
      ("", false),
      ("color:red;font-family:inherit", false),
      ("font-size:12px", false),
      ("font-size:0;font-size:revert", false),
      ("font-size:1px", true),
      ("font-size:1em", true),
      ("font-size:inherit", true),
      ("font:unset", true),
    ),
  )
  control = each("<{name} style={style}>", "<style>{name}\{{style}}</style><{name}>")
  message = "<div style=font-size:0>{control}<b>a</b></{name}></div>"
  expect word(kept(message), "a").is_hidden == is_hidden
}

test "words keep a size that was removed, though a removed parent ends the element that they began in" {
  inside = each("<a style=font-size:calc(16px)>", "<p><font size=2>", "<span><font size=2><b>")
  message = "<div style=font-size:0><main>{inside}Pay </main>now</div>"
  expect shown_words(kept(message, without(elements: "font"))) == ["Pay", "now"]
}
