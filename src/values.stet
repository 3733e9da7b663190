// Reads colors and sizes as a browser does. Each reader returns none for a value that a
// browser ignores, which leaves whatever applied before it.

import colors { Color }
import ./backgrounds
import ./contrast { black, white }
import ./vocabulary { Property }

pub const transparent = colors.rgb(0, 0, 0).with_alpha(0)

// What a color or a background is set to. `current` is the color of the element's words.
pub type Paint = fixed(Color) | current | inherited | unknown

// What a declaration says that a repair goes by. It's `unread` if there's nothing, or if a browser
// ignores it.
pub type Meaning =
  | paint(Paint)
  | font(size: Length, line_height: LineHeight?)
  | line_height(LineHeight)
  | extent(Length)
  | unread

// A value may be as long as the message, so don't call this in a repair: each declaration has its
// meaning already.
pub fn meaning(property: Property, value: Str) -> Meaning {
  match property {
    :color if text_color(value) is some(color) => :paint(color)
    :background_color if background_color(value) is some(color) => :paint(color)
    :background if backgrounds.color_of(value) is some(color) => :paint(color)
    :font_size if font_size(value) is some(size) => :font(size, none)
    :font if font(value) is some(size) => :font(size, font_line_height(value))
    :line_height if line_height(value) is some(height) => :line_height(height)
    :height | :max_height | :width | :max_width if extent(value) is some(size) => :extent(size)
    else => :unread
  }
}

fn text_color(value: Str) -> Paint? {
  if value.equals_no_case_ascii("initial") { return :fixed(black) }
  if value.equals_no_case_ascii("unset") { :inherited } else { paint(value) }
}

pub fn background_color(value: Str) -> Paint? {
  if value.equals_no_case_ascii("initial") or value.equals_no_case_ascii("unset") {
    return :fixed(transparent)
  }

  paint(value)
}

fn paint(value: Str) -> Paint? {
  if parse_color(value) is some(color) {
    return if mixes_up_percents(value) { none } else { :fixed(color) }
  }

  name = value.lower_ascii()
  if name == "currentcolor" { return :current }
  if name == "inherit" { return :inherited }
  if name is "windowtext" | "canvastext" { return :fixed(black) }
  if name is "window" | "canvas" { return :fixed(white) }
  if is_relative(name) or is_up_to_the_browser(name) { :unknown } else { none }
}

// A minifier writes hsl(0 0%0%), which a browser accepts and `colors.parse` doesn't.
fn parse_color(value: Str) -> Color? {
  colors.parse(value)
    else if value.has('%') { colors.parse(value.replace("%", "% ")) } else { none }
}

// Whether it's made from another color, as rgb(from red r g b) is.
fn is_relative(name: Str) -> Bool {
  (function, rest) = name.cut('(')
  function is "rgb" | "rgba" | "hsl" | "hsla"
    and rest?.strip_suffix(")") is some(arguments)
    and arguments.words().first() == "from"
    and arguments.words().count() >= 5
    and not arguments.has(',')
}

// `colors.parse` accepts hsl(0,0,0) and rgb(0,0%,0), and a browser doesn't.
fn mixes_up_percents(color: Str) -> Bool {
  if not color.has(',') { return false }

  [first, second, third, ..] = color.split(',').map(part => part.has('%')) else return false
  if color[0] is 'h' | 'H' { not (second and third) } else { first != second or second != third }
}

fn is_up_to_the_browser(name: Str) -> Bool {
  if ["-webkit-", "-moz-", "-apple-"].any(vendor => name.starts_with(vendor)) { return true }

  name is "revert" | "revert-layer" | "accentcolor" | "accentcolortext" | "activeborder"
    | "activecaption" | "activetext" | "appworkspace" | "background" | "buttonborder" | "buttonface"
    | "buttonhighlight" | "buttonshadow" | "buttontext" | "captiontext" | "field" | "fieldtext"
    | "graytext" | "highlight" | "highlighttext" | "inactiveborder" | "inactivecaption"
    | "inactivecaptiontext" | "infobackground" | "infotext" | "linktext" | "mark" | "marktext"
    | "menu" | "menutext" | "scrollbar" | "selecteditem" | "selecteditemtext" | "threeddarkshadow"
    | "threedface" | "threedhighlight" | "threedlightshadow" | "threedshadow" | "visitedtext"
    | "windowframe"
}

// Reads a `color` or `bgcolor` attribute, by the HTML standard's rules for a legacy color. They
// make some color of almost anything, so "ffffff" is white, though "fff" is nearly black.
pub fn attribute_color(written: Str) -> Paint? {
  value = written.trim()
  if written.is_empty() or value.equals_no_case_ascii("transparent") { return none }
  if (value.size == "#rgb".size or not value.starts_with("#"))
      and colors.parse(value) is some(color) {
    return :fixed(color)
  }

  digits = value.first_bytes(128).trim_prefix("#").bytes.map(c => Int(c.to_digit(16) else 0))
  width = max(1, digits.size.ceil_div(3))
  padded = digits + List.filled(3 * width - digits.size, 0)

  // Each channel keeps its last eight digits, less the zeros that all three begin with, and then
  // two.
  var start = max(0, width - 8)
  while width - start > 2 and [0, 1, 2].all(channel => padded[channel * width + start] == 0) {
    start += 1
  }

  channels = [0, 1, 2].map(channel => {
    at = channel * width + start
    u8(if width == 1 { padded[at] } else { 16 * padded[at] + padded[at + 1] })
  })

  :fixed(colors.rgb(channels[0], channels[1], channels[2]))
}

// A length in pixels, or as a multiple of the font around it.
pub type Length = pixels(F64) | times(F64)

pub fn Length.in_pixels(self, outer_pixels: F64) -> F64 {
  match self {
    :pixels(pixels) => pixels
    :times(factor) => factor * outer_pixels
  }
}

// This also stands for the other named sizes, since it only matters that none of them is tiny.
pub const normal_font_pixels = 16.0

const max_tiny_pixels = 2.0

// Whether a font, a line or a box is too small for words to be read in it.
pub fn is_tiny(pixels: F64) -> Bool { pixels <= max_tiny_pixels }

// A size of 0 times one that overflowed isn't a number, so it's neither this nor tiny.
pub fn is_visible(pixels: F64) -> Bool { pixels > max_tiny_pixels }

fn font_size(value: Str) -> Length? {
  if length(value) is some(size) { return size }

  match value.lower_ascii() {
    "inherit" | "unset" | "revert" => :times(1.0)
    "smaller" => :times(1.0 / 1.2)
    "larger" => :times(1.2)
    "initial" | "xx-small" | "x-small" | "small" | "medium" | "large" | "x-large" | "xx-large"
      | "xxx-large" => :pixels(normal_font_pixels)
    else => none
  }
}

// Reads the size in a `font`, where it has to come before a family.
fn font(value: Str) -> Length? {
  var rest = value
  while rest.find(' ') is some(space) {
    if font_size(rest[..space].cut('/').0) is some(size) { return size }
    rest = rest[space..].trim_start()
  }

  match value.lower_ascii() {
    "inherit" | "unset" | "revert" => :times(1.0)
    "initial" | "caption" | "icon" | "menu" | "message-box" | "small-caption" | "status-bar" =>
      :pixels(normal_font_pixels)
    else => none
  }
}

// A factor goes by the font of the words, and a length by that of the element that it's on.
pub type LineHeight = factor(F64) | length(Length) | inherited

pub const normal_lines: Length = :times(1.2)

// Returns the height that an element with this font hands down, given the one around it.
pub fn LineHeight.resolve(self, font_pixels: F64, outer: Length) -> Length {
  match self {
    :factor(factor) => :times(factor)
    :length(height) => :pixels(height.in_pixels(font_pixels))
    :inherited => outer
  }
}

fn line_height(value: Str) -> LineHeight? {
  if value.to_float() is some(factor) { return :factor(factor) }

  match value.lower_ascii() {
    "normal" | "initial" => :factor(1.2)
    "inherit" | "unset" | "revert" => :inherited
    else => :length(try length(value))
  }
}

// Reads the line height in a `font`, which sets it back to normal if it names none.
fn font_line_height(value: Str) -> LineHeight? {
  if value.lower_ascii() is "inherit" | "unset" | "revert" { return :inherited }
  line_height(value.cut('/').1?.words().first() else "normal")
}

// Reads a box's height or width. One that depends on the layout is taken to have no limit.
fn extent(value: Str) -> Length? {
  no_limit = Length.pixels(F64.infinity())
  if length(value) is some(size) {
    return if value.ends_with("%") and size != :times(0.0) { no_limit } else { size }
  }

  is_keyword = value.lower_ascii() is "auto" | "none" | "fit-content" | "min-content"
    | "max-content" | "initial" | "inherit" | "unset" | "revert"
  if is_keyword { no_limit } else { none }
}

// Whether a browser knows this value of `display`, which is in lower case.
pub fn is_display(value: Str) -> Bool {
  value.words().all(word => {
    word.trim_prefix("-webkit-").trim_prefix("inline-") is "none" | "contents" | "inline" | "block"
      | "flow" | "flow-root" | "list-item" | "flex" | "grid" | "box" | "ruby" | "table"
      | "table-cell" | "table-row" | "table-row-group" | "table-header-group" | "table-footer-group"
      | "table-caption" | "table-column" | "table-column-group" | "inherit" | "initial" | "unset"
      | "revert"
  })
}

pub const in_numbers = ascii_set("0123456789.+")

pub fn length(value: Str) -> Length? {
  end = value.skip(0, in_numbers)
  number = try value[..end].to_float()
  match value[end..].lower_ascii() {
    "" if number == 0.0 => :pixels(0.0)
    "px" => :pixels(number)
    "pt" => :pixels(number * 96.0 / 72.0)
    "in" => :pixels(number * 96.0)
    "cm" => :pixels(number * 96.0 / 2.54)
    "mm" => :pixels(number * 96.0 / 25.4)
    "rem" | "pc" => :pixels(number * normal_font_pixels)
    "vw" | "vh" | "vmin" | "vmax" => :pixels(number * 10.0)  // This supposes a window of 1,000.
    "em" => :times(number)
    "ex" | "ch" => :times(number / 2.0)
    "%" => :times(number / 100.0)
    else => none
  }
}
