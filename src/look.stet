// Works out the colors that a browser draws the cleaned tree in, one element at a time.

import colors { Color }
import unicode
import html/appearance
import ./attributes { Harmless, Kept }
import ./boxes
import ./contrast { black, over, white }
import ./styles { Declaration }
import ./values { Length, LineHeight, Paint, is_tiny, normal_font_pixels, transparent }
import ./vocabulary { Element }

const link_blue = colors.rgb(0, 0, 0xee)
const mark_yellow = colors.rgb(0xff, 0xff, 0)

// An element with `contents` has no background. An `inline` one has none behind a block inside it.
// Any other box, such as a cell or an inline block, is `solid`.
pub type Display = hidden | contents | inline | block | solid

// What one element says of its own look, by its name, its attributes and its style.
pub data Style {
  element: Element,
  color: Paint = :inherited,
  background: Paint = :fixed(transparent),
  font_size: Length,
  display: Display,
  has_set_display: Bool = false,
  is_floating: Bool = false,
  makes_children_blocks: Bool = false,
}

pub fn Style.new(element: Element, attributes: [Kept]) -> Style {
  role = element.role
  var style = Style {
    element,
    font_size: own_font_size(element, attributes) else :times(1.0),
    display: if role.is_inline() {
      :inline
    } else if role.is_table_part() {
      :solid
    } else {
      :block
    },
  }

  if element is :mark {
    style.color = :fixed(black)
    style.background = :fixed(mark_yellow)
  }

  for attribute in attributes {
    if attribute is :href(_) { style.color = :fixed(link_blue) }
    if attribute is :harmless(harmless) { style.read_attribute(harmless) }
  }

  // A style overrides the other attributes, even those that come after it.
  for attribute in attributes {
    :style(declarations) = attribute else continue
    for declaration in declarations { style.read_declaration(declaration) }
  }

  if boxes.cuts_all_off(element, attributes) { style.display = :hidden }
  style
}

// Returns none if the element leaves the size of the font as it is.
pub fn own_font_size(element: Element, attributes: [Kept]) -> Length? {
  var size: Length? = none
  for attribute in attributes {
    match attribute {
      :style(declarations) => for each in declarations { size = declared_font_size(each) else size }
      :harmless(harmless) if element is :font and harmless.attribute is :size => if size is none
          and appearance.parse_integer(harmless.value) is not none {
        size = :pixels(normal_font_pixels)
      }
      else => {}
    }
  }

  size
}

pub fn declared_font_size(declaration: Declaration) -> Length? {
  if declaration.meaning is :font(size, _) { size } else { none }
}

pub fn own_line_height(attributes: [Kept]) -> LineHeight {
  var height: LineHeight = :inherited
  for attribute in attributes {
    :style(declarations) = attribute else continue
    for each in declarations { height = declared_line_height(each) else height }
  }

  height
}

pub fn declared_line_height(declaration: Declaration) -> LineHeight? {
  match declaration.meaning {
    :line_height(height) => height
    :font(_, height) => height
    else => none
  }
}

fn Style.read_attribute(edit self, harmless: Harmless) {
  value = harmless.value
  match harmless.attribute {
    :color if @element is :font => @color = values.attribute_color(value) else @color
    :bgcolor if @element.role is :table | :row_group | :row | :cell =>
      @background = values.attribute_color(value) else @background
    else => {}
  }
}

fn Style.read_declaration(edit self, declaration: Declaration) {
  value = declaration.value
  match declaration.property {
    :color if declaration.meaning is :paint(paint) => @color = paint
    :background | :background_color if declaration.meaning is :paint(paint) => @background = paint
    :float => @is_floating = value.lower_ascii() is "left" | "right"
    :display => {
      name = value.lower_ascii()
      @display = display_named(name)
      @has_set_display = true
      @makes_children_blocks = ["flex", "grid", "box"].any(ending => name.ends_with(ending))
    }
    else => {}
  }
}

table display_named(name: Str) -> Display {
  "none"     => :hidden
  "contents" => :contents
  "inline"   => :inline
  "block" or "list-item" or "flow-root" or "table" or "flex" or "grid" => :block
  else       => :solid
}

// How words are drawn directly inside an element. A color is none if it can't be worked out, and
// one that's behind something is opaque. The defaults are the mail page's.
pub data Look {
  color: Color? = black,
  behind: Color? = white,
  behind_blocks: Color? = white,
  behind_caption: Color? = white,
  background: Paint = :fixed(transparent),
  font_pixels: F64 = normal_font_pixels,
  makes_children_blocks: Bool = false,
}

// Newsletters pad their previews with characters that draw nothing.
pub fn has_words(text: Str) -> Bool {
  text.chars.any(c => not c.is_space() and not unicode.is_default_ignorable(c))
}

// Whether words here are meant to be seen, and are in nearly the color that's behind them.
pub fn Look.is_unreadable(self) -> Bool {
  if is_tiny(@font_pixels) { return false }

  behind = @behind else return false
  over(@color, behind) is some(color) and contrast.is_too_low(color, behind)
}

// Returns the look inside a child.
pub fn Look.inside(self, child: Style) -> Look {
  color = match child.color {
    :fixed(own) => own
    :current | :inherited => @color
    :unknown => none
  }

  font_pixels = child.font_size.in_pixels(@font_pixels)
  background = if child.background is :inherited { @background } else { child.background }
  if child.display is :contents { return Look { ..self, color, background, font_pixels } }

  is_block = child.display is :block or child.is_floating or @makes_children_blocks
  under = if child.element is :caption {
    if child.has_set_display { agreed(@behind_caption, @behind) } else { @behind_caption }
  } else if is_block {
    @behind_blocks
  } else {
    @behind
  }

  fill = match background {
    :fixed(own) => own
    :current => color
    :inherited | :unknown => none
  }

  behind = over(fill, under)
  Look {
    color,
    behind,
    behind_blocks: if child.display is :inline and not is_block { @behind_blocks } else { behind },
    behind_caption: if child.has_set_display { agreed(under, behind) } else { under },
    background,
    font_pixels,
    makes_children_blocks: child.makes_children_blocks,
  }
}

// A caption is drawn outside its table's background, unless a `display` on one of them moves it in.
fn agreed(outside: Color?, inside: Color?) -> Color? {
  if outside == inside { outside } else { none }
}
