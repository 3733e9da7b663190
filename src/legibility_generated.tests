// Tries the whole cleaner on generated messages with colors anywhere, under allowlists that leave
// more or fewer ways to change one.

import html
import random { Rng }
import ./drawing { words_in, words_meant_in }
import ./helpers { cleaned, kept, pick }
import ./policy { Allowlist }
import ./vocabulary { Element }

// Many of these are near each other, or near the page's own colors.
const palette: List<Text> = [
  "#fff", "white", "#ddd", "#ccc", "#000", "#222", "#777", "#00f", "#06c", "yellow", "navy",
]

const style_palette: List<Text> = palette + [
  "rgb(250,250,250)", "hsl(240,100%,45%)", "rgba(0,0,0,.9)", "rgba(0,0,0,.1)", "#ffffff80",
  "transparent", "windowtext", "CanvasText", "Window", "canvas", "buttonface", "null",
]

const displays: List<Text> = ["none", "block", "inline", "inline-block", "contents"]
const font_sizes: List<Text> = ["0", "1px", "16px"]

// Half of the phrases and blocks are these few, and the rest are any that the vocabulary has.
const common_phrases: List<Text> = ["span", "font", "b", "a", "mark"]

const phrases: List<Text> = Element.all
  .filter(element => element.role is :phrase | :format | :link)
  .map(element => copy element.name)

const blocks: List<Text> = Element.all
  .filter(element => element.role is :block | :paragraph | :heading | :list | :glossary)
  .map(element => copy element.name)

// What's around a place in the message. A paragraph or a heading holds only phrases.
data Place { depth: Int = 0, is_in_link: Bool = false, is_in_line: Bool = false }

fn Place.inside(self, name: Str) -> Place {
  Place {
    depth: @depth + if name is "ul" | "ol" | "dl" { 0 } else { 1 },
    is_in_link: @is_in_link or name == "a",
    is_in_line: @is_in_line or name is "p" | "h1" | "h2" | "h3" | "h4" | "h5" | "h6",
  }
}

// Writes a well-formed message, and beside it what's left once the removals alone have been made.
type Sender { rng: Rng, allowlist: Allowlist, sent: Text = "", left: Text = "", count: Int = 0 }

fn compose(seed: Int) -> Sender {
  var rng = random.new(seed), allowlist = Allowlist.everything()
  allowlist.elements.retain(name => name is not "span" | "font" or rng.below(2) == 0)
  allowlist.attributes.retain(name => name is not "style" | "color" | "bgcolor" or rng.below(4) > 0)
  allowlist.properties.retain(name => {
    name is not "color" | "background" | "background-color" or rng.below(2) == 0
  })

  var sender = Sender { rng, allowlist }
  sender.add_contents(Place {})
  sender
}

fn Sender.add(edit self, markup: Str) {
  @sent.add(markup)
  @left.add(markup)
}

fn Sender.add_contents(edit self, place: Place) {
  for _ in 0..=@rng.below(3) {
    match if place.depth > 3 {
      0
    } else {
      @rng.below(if place.is_in_line { 4 } else { 7 })
    } {
      0 | 1 => {
        @count += 1
        @add(if @rng.below(5) == 0 { "\u{a0}" } else { "w{@count}" })
      }
      2 | 3 => {
        name = if @rng.below(2) == 0 {
          pick(edit @rng, common_phrases)
        } else {
          pick(edit @rng, phrases)
        }

        if @allowlist.elements.has(name) and not (name == "a" and place.is_in_link) {
          @add_element(name, place)
        }
      }
      4 => @add_element("div", place)
      5 => @add_element(pick(edit @rng, blocks), place)
      else => @add_table(place)
    }
  }
}

fn Sender.add_element(edit self, name: Str, place: Place) {
  @start(name)
  match name {
    "ul" | "ol" => @add_element("li", place.inside(name))
    "dl" => @add_element(pick(edit @rng, ["dt", "dd"]), place.inside(name))
    else => @add_contents(place.inside(name))
  }

  @add("</{name}>")
}

fn Sender.add_table(edit self, place: Place) {
  @start("table")
  if @rng.below(3) == 0 { @add_element("caption", place) }
  if @rng.below(3) == 0 {
    @start("colgroup")
    @start("col")
    @add("</colgroup>")
  }

  group = pick(edit @rng, ["thead", "tbody", "tfoot"])
  @start(group)
  @start("tr")
  for _ in 0..=@rng.below(2) { @add_element(pick(edit @rng, ["td", "th"]), place) }
  @add("</tr></{group}></table>")
}

fn Sender.start(edit self, name: Str) {
  @add("<{name}")
  if name == "a" {
    @add(` href="https://a"`)
    @left.add(` target="_blank" rel="noopener noreferrer"`)
  }

  // A browser ignores these two on most elements.
  for attribute in ["color", "bgcolor"] {
    if @rng.below(3) > 0 { continue }
    color = if @rng.below(5) == 0 { "000000" } else { pick(edit @rng, palette) }
    @sent.add(" {attribute}=\"{color}\"")
    if @allowlist.attributes.has(attribute) and may_have(name, attribute) {
      @left.add(" {attribute}=\"{color}\"")
    }
  }

  var sent = "", left = ""
  for _ in 0..@rng.below(4) {
    (property, value) = @declaration(name)
    sent.add("{property}:{value};")
    rest = value.replace("url(a) ", "")
    if @allowlist.properties.has(property) and may_have(name, property) {
      left.add("{property}:{rest};")
    }
  }

  if not sent.is_empty() { @sent.add(" style=\"{sent}\"") }
  if not left.is_empty() and @allowlist.attributes.has("style") { @left.add(" style=\"{left}\"") }
  @sent.add(">")
  @left.add(if name == "col" { "/>" } else { ">" })
}

fn may_have(element: Str, name: Str) -> Bool {
  element is not "col" | "colgroup" or name is not "bgcolor" | "background" | "background-color"
}

fn Sender.declaration(edit self, element: Str) -> (Text, Text) {
  match @rng.below(16) {
    0..=2 => ("background-color", pick(edit @rng, style_palette))
    3 => ("background", "url(a) {pick(edit @rng, style_palette)}")
    4 => ("background", "url(a) no-repeat")
    5 => ("background", "currentcolor")
    6 => ("background-image", "url(b)")
    7 => ("font-size", pick(edit @rng, font_sizes))
    8 | 9 if element is not "table" | "caption" | "thead" | "tbody" | "tfoot" | "tr" =>
      ("display", pick(edit @rng, displays))
    10 => ("color", "inherit")
    else => ("color", pick(edit @rng, style_palette))
  }
}

// With only `bgcolor` to write, a cell's words all have to share one background.
fn can_color_one_word(allowlist: Allowlist) -> Bool {
  (allowlist.elements.has("font") and allowlist.attributes.has("color"))
    or (allowlist.attributes.has("style")
      and allowlist.properties.any(name => name is "color" | "background" | "background-color"))
}

fn is_permitted(tag: html.Tag, allowlist: Allowlist) -> Bool {
  declarations = (tag.get("style") else "").split(';').filter(each => not each.is_empty())
  allowlist.elements.has(tag.name)
    and tag.attributes.all(
      ((name, _)) => allowlist.attributes.has(name) or name is "target" | "rel"
    )
    and declarations.all(each => allowlist.properties.has(each.cut(':').0))
}

test "words that would vanish are repaired and reported, and the rest keep their colors" (
  seed: Int,
) {
  Sender { sent, left, allowlist, .. } = compose(seed +% each(0..10))
  markup = kept(sent, allowlist)
  before = words_meant_in(left)
  after = words_in(markup)
  expect after.map(word => word.text) == before.map(word => word.text)
  for at, word in before {
    expect after[at].is_hidden == word.is_hidden
    if word.has_vanished() {
      expect after[at].is_readable()
    } else if not word.is_hidden and after[at] != word {
      expect not can_color_one_word(allowlist)
      expect after[at].color == word.color and after[at].is_readable()
    }
  }

  repairs = cleaned(sent, allowlist).removals.filter(each => each.reason.name == "unreadable")
  expect repairs.sum(each => each.count) == before.count(word => word.has_vanished())
  expect markup == left or not repairs.is_empty() or before != words_in(left)
  expect html.tokens(markup).all(token => token is not :start(tag) or is_permitted(tag, allowlist))
}

test "no word vanishes when end tags are missing" (seed: Int) {
  Sender { sent, allowlist, .. } = compose(seed +% each(0..10))
  var rng = random.new(seed)
  damaged = sent.split('<').filter(part => not part.starts_with("/") or rng.below(2) == 0).join("<")
  expect words_in(kept(damaged, allowlist)).filter(word => word.has_vanished()) == []
}

// The body has rules of its own, which styles.tests tries.
test "the messages have every element that can hold words" {
  var missing = Element.all.filter(each => not each.role.is_void() and each is not :body)
  for seed in 0..100 {
    sent = compose(seed).sent
    missing.retain(element => not sent.contains("</{element.name}>"))
  }

  expect missing == []
}
