// Says how a browser draws each word of well-formed markup. It shares nothing with the cleaner, and
// looks outward from each word, where the cleaner works inward. It only knows what the tests write.

import colors { Color }
import html { Tag }
import html/css_syntax

// The colors are as they reach the eye, and are none if they're the reader's system's to choose.
pub data Word { text: Text, color: Color?, behind: Color?, is_hidden: Bool }

// Returns each run of words, with the elements that are open around it.
fn runs_in(markup: Str) -> List<(Text, List<Tag>)> {
  var open = List<Tag>(), runs = List<(Text, List<Tag>)>()
  for token in html.tokens(markup) {
    match token {
      :start(tag) => if not html.is_void(tag.name) { open.push(tag) }
      :end(_) => _ = open.pop()
      :text(text) => if not text.is_blank() { runs.push((text.trim(), open)) }
      :comment(_) => {}
    }
  }

  runs
}

// Only the elements from `sized_from` on have a say in the size of the words, and only those from
// `spaced_from` on in the height of their lines.
fn draw(text: Str, open: [Tag], sized_from: Size = 0, spaced_from: Size = 0) -> Word {
  behind = behind_of(open, is_in_block: false)
  is_hidden = open.any(tag => display_of(tag) == "none" or cuts_off(tag))
    or font_pixels(open[sized_from..]) <= 2.0
    or has_flat_lines(open[sized_from..], spaced_from - sized_from)
  Word { text, color: mix(color_of(open), behind), behind, is_hidden }
}

pub fn words_in(markup: Str) -> List<Word> {
  runs_in(markup).map(((text, open)) => draw(text, open))
}

// Returns the words as their sender meant them, for whom a table starts afresh in a tiny font or a
// flat line. It leaves out those that a table in a tiny font gives a flat line of its own, which
// may show or not.
pub fn words_meant_in(markup: Str) -> List<Word> {
  var words = List<Word>()
  for (text, open) in runs_in(markup) {
    var start = 0
    for at, tag in open {
      if tag.name == "table" and font_pixels(open[..at]) <= 2.0 { start = at }
    }

    table = open.find_last_where(tag => tag.name == "table") else 0
    is_unsure = start > 0
      and font_pixels(open[start..]) > 2.0
      and has_flat_lines(open[start..], table - start)
    if not is_unsure {
      words.push(draw(text, open, sized_from: start, spaced_from: table))
    }
  }

  words
}

pub fn shown_words(markup: Str) -> List<Text> { shown_among(words_in(markup)) }

pub fn shown_among(runs: [Word]) -> List<Text> {
  runs.filter(run => not run.is_hidden).flat_map(run => { run.text.words().map(word => copy word) })
}

pub fn word(markup: Str, text: Str) -> Word {
  words_in(markup).first_where(each => each.text == text) else panic("the word is missing")
}

// Returns the words' colors, as in "#ffffff on #000000".
pub fn Word.colors(self) -> Text {
  [@color, @behind].map(each => if each is some(color) { "{color}" } else { "?" }).join(" on ")
}

pub fn Word.contrast(self) -> F64? {
  a = luminance(try @color)
  b = luminance(try @behind)
  (max(a, b) + 0.05) / (min(a, b) + 0.05)
}

pub fn Word.is_readable(self) -> Bool { @contrast() is some(ratio) and ratio >= 4.5 }

pub fn Word.has_vanished(self) -> Bool {
  not @is_hidden and @contrast() is some(ratio) and ratio < 1.5
}

fn luminance(color: Color) -> F64 {
  0.2126 * linear(color.red()) + 0.7152 * linear(color.green()) + 0.0722 * linear(color.blue())
}

fn linear(channel: u8) -> F64 {
  share = F64(channel) / 255.0
  if share <= 0.04045 { share / 12.92 } else { ((share + 0.055) / 1.055).pow(2.4) }
}

fn mix(top: Color?, bottom: Color?) -> Color? {
  over = try top
  if over.alpha() == 255 { return over }

  under = try bottom
  share = F64(over.alpha()) / 255.0
  [red, green, blue] = [
    (over.red(), under.red()),
    (over.green(), under.green()),
    (over.blue(), under.blue()),
  ].map(((a, b)) => u8((F64(a) * share + F64(b) * (1.0 - share)).round().to_int_clamped(0, 255)))
    else panic("a color has three channels")
  colors.rgb(red, green, blue)
}

// Returns the last value of any of these properties, leaving out the mistakes that tests make.
fn style_of(tag: Tag, properties: Str) -> Text? {
  var found: Text? = none
  for declaration in (tag.get("style") else "").split(';') {
    (name, value) = declaration.cut(':')
    text = value else continue
    if not properties.words().has(name) or text == "null" or malformed_colors.has(text) { continue }
    found = if name == "background" { color_in_background(text) else found } else { text }
  }

  found
}

pub const malformed_colors: List<Text> = [
  "rgba(0,0,0,0,5)", "rgba(#000,.5)", "rgb(0,0)", "rgb()", "rgb(0 0 0 0)", "rgb(0,0 0)",
  "hsl(0,0,0)", "rgb(0px,0px,0px)", "hsla(black)", "argb(0,0,0)", "rgb(from)", "#00000", "-black",
  "blak",
]

// Returns the color that a `background` names, or none if a browser ignores the declaration.
fn color_in_background(value: Str) -> Text? {
  layers = css_syntax.split_outside(value.replace("#", " #").replace(")", ") "), ",")
  var color = "transparent"
  for at, layer in layers {
    var shape = ""
    for part_at, part in css_syntax.split_outside(layer, "/") {
      if part_at > 0 { shape.add("/") }
      for word in css_syntax.split_at_spaces(part) {
        shape.add(letter_for(word))
        if letter_for(word) == "K" { color = word }
      }
    }

    if shape.is_empty() or (shape.has('K') and at < layers.size - 1) { return none }
    if not is_made_of(shape, layer_parts) { return none }
  }

  color
}

fn letter_for(word: Str) -> Str {
  match word {
    "left" | "right" => "H"
    "top" | "bottom" => "V"
    "center" => "C"
    "0" | "5px" | "50%" => "L"
    "auto" => "A"
    "cover" | "contain" => "Z"
    "no-repeat" | "round" => "R"
    "repeat-x" => "X"
    "fixed" => "F"
    "border-box" => "B"
    "none" => "N"
    "inherit" => "?"
    else => if malformed_colors.has(word) { "?" } else { "K" }
  }
}

// From CSS Backgrounds 3. A layer has at most one from each of these, in any order.
const layer_parts: List<List<Text>> = [
  "H V C L HV HC HL CV CC CL LV LC LL VH VC CH HLV HLC HVL CVL VLH VLC VHL CHL HLVL VLHL".words()
    .list()
    .flat_map(at => ["", "/Z", "/L", "/A", "/LL", "/LA", "/AL", "/AA"].map(size => "{at}{size}")),
  ["R", "RR", "X"],
  ["F"],
  ["B"],
  ["B"],
  ["N"],
  ["K"],
]

fn is_made_of(shape: Str, parts: [List<Text>]) -> Bool {
  for at, spellings in parts {
    for spelling in spellings {
      rest = shape.strip_prefix(spelling) else continue
      if is_made_of(rest, parts[..at] + parts[at + 1..]) { return true }
    }
  }

  shape.is_empty()
}

// The page is white with black words, which settles four of the system's colors.
fn style_color(value: Str) -> Color? {
  colors.parse(match value.lower_ascii() {
    "windowtext" | "canvastext" => "black"
    "window" | "canvas" => "white"
    else => value
  })
}

fn attribute_color(value: Str) -> Color? { colors.parse(value) else colors.parse("#{value}") }

fn color_of(open: [Tag]) -> Color? {
  tag = open.last() else return colors.parse("black")
  if style_of(tag, "color") is some(value) {
    return if value == "inherit" { color_of(open[..open.size - 1]) } else { style_color(value) }
  }

  if tag.name == "font" and tag.get("color") is some(value) { return attribute_color(value) }
  if tag.name == "a" and tag.get("href") is not none { return colors.parse("#0000ee") }
  if tag.name == "mark" { return colors.parse("black") }
  color_of(open[..open.size - 1])
}

// `is_in_block` says that the words are in a block, which splits any inline element around it.
fn behind_of(open: [Tag], is_in_block: Bool) -> Color? {
  tag = open.last() else return colors.parse("white")
  display = display_of(tag)
  outer = open[..open.size - if tag.name == "caption" { 2 } else { 1 }]
  if display == "contents" or (display == "inline" and is_in_block) {
    return behind_of(outer, is_in_block)
  }

  mix(background_of(open), behind_of(outer, is_in_block: display == "block"))
}

fn background_of(open: [Tag]) -> Color? {
  tag = open[open.size - 1]
  if style_of(tag, "background background-color") is some(color) {
    return if color == "currentcolor" { color_of(open) } else { style_color(color) }
  }

  takes_bgcolor = tag.name is "table" | "thead" | "tbody" | "tfoot" | "tr" | "td" | "th"
  if takes_bgcolor and tag.get("bgcolor") is some(value) { return attribute_color(value) }

  colors.parse(if tag.name == "mark" { "yellow" } else { "transparent" })
}

// How many words fit isn't worked out, so a box that clips to any size is taken to hide them all.
fn cuts_off(tag: Tag) -> Bool {
  style_of(tag, "overflow") == "hidden"
    and display_of(tag) != "inline"
    and ["height", "max-height", "width"].any(size => (style_of(tag, size) else "auto") != "auto")
}

fn display_of(tag: Tag) -> Text {
  if style_of(tag, "display") is some(display) { return display }
  is_inline = tag.name is "a" | "abbr" | "b" | "bdi" | "big" | "cite" | "code" | "del" | "dfn"
    | "em" | "font" | "i" | "ins" | "kbd" | "mark" | "q" | "s" | "samp" | "small" | "span"
    | "strike" | "strong" | "sub" | "sup" | "time" | "tt" | "u"
  if is_inline { "inline" } else { "block" }
}

fn font_pixels(open: [Tag]) -> F64 {
  tag = open.last() else return 16.0
  outer = font_pixels(open[..open.size - 1])
  value = style_of(tag, "font font-size") else {
    return if tag.name == "font" and tag.get("size") is not none { 16.0 } else { outer }
  }

  if value == "initial" { return 16.0 }

  if value is "inherit" | "revert" {
    outer
  } else {
    in_pixels(value.trim_prefix("bold ").cut(' ').0.cut('/').0, outer)
  }
}

fn in_pixels(length: Str, em: F64) -> F64 {
  for (unit, pixels) in [
    ("px", 1.0),
    ("pt", 4.0 / 3.0),
    ("rem", 16.0),
    ("em", em),
    ("%", em / 100.0),
    ("", 0.0),
  ] {
    if length.strip_suffix(unit)?.to_float() is some(number) { return number * pixels }
  }

  panic("the tests don't write such a size")
}

// Lines that are 2px apart or less are drawn on top of each other.
fn has_flat_lines(open: [Tag], spaced_from: Size) -> Bool {
  open[spaced_from..].any(tag => (style_of(tag, "font line-height") else "inherit") != "inherit")
    and line_pixels(open, font_pixels(open)) <= 2.0
}

// Returns the height of a line of words in a font of `words_pixels`. A plain number goes by that
// font, and a length by the font where it's written.
fn line_pixels(open: [Tag], words_pixels: F64) -> F64 {
  tag = open.last() else return 1.2 * words_pixels
  value = style_of(tag, "font line-height") else "inherit"
  if value == "inherit" { return line_pixels(open[..open.size - 1], words_pixels) }

  height = if value.has(' ') { value.cut('/').1?.words().first() else "normal" } else { value }
  if height is "normal" | "initial" { return 1.2 * words_pixels }
  if height.to_float() is some(factor) { return factor * words_pixels }
  in_pixels(height, font_pixels(open))
}
