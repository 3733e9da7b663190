// Keeps a missing end tag, or a refused value, from hiding a message.
//
// A newsletter hides its preview line, and gives its spacers a tiny font. If one of those loses its
// end tag, it takes the next one's, and the element that's left open may be any that's around it.
// So once some <div> is unclosed, no <div> may hide its contents, and likewise for other elements.
// Nor may one clip them, whatever its size, since the rest of the message might not fit.
//
// A tiny font also closes the gaps between columns, and is set back inside each. A repair can end a
// column early, so if words are left in such a font, the font goes too. So does a line height that
// would draw them on top of each other.

import colors { Color }
import ./attributes { Kept, declares, remove_style, remove_styles, set_style }
import ./boxes
import ./contrast
import ./look {
  Look, Style, declared_font_size, declared_line_height, has_words, own_font_size, own_line_height,
}
import ./permits { permits_nodes, stays_permitted }
import ./policy { Policy, attributes_are_found }
import ./report { Report }
import ./styles { Declaration }
import ./tree { Node }
import ./values { is_tiny, is_visible, normal_font_pixels, normal_lines }
import ./vocabulary { Element }

pub fn show_suspects(
  edit nodes: [Node],
  unclosed: Set<Element>,
  policy: Policy,
  edit report: Report,
) {
  claim if permits_nodes(policy, old nodes) { permits_nodes(policy, nodes) }

  if unclosed.is_empty() { return }

  _ = show_in(edit nodes, Palette {}, unclosed, policy, edit report)
  _ = spread_lines(edit nodes, normal_font_pixels, edit report)
}

// Removes the values that hide an element's words only because what overrode them was refused.
pub fn remove_overridden(element: Element, edit attributes: List<Kept>, edit report: Report) {
  claim every policy: Policy { stays_permitted(policy, old attributes, attributes) }

  if not declares(attributes, each => each.is_overridden) { return }

  may_cut_off = boxes.may_cut_off(element, attributes)
  remove(edit attributes, edit report, each => {
    each.is_overridden and (each.property is :display or may_cut_off)
  })
}

// A suspect is an unclosed element that hides its contents. This takes one walk, since the report
// is in the order of the message.
fn show_in(
  edit nodes: [Node],
  outer: Palette,
  unclosed: Set<Element>,
  policy: Policy,
  edit report: Report,
) -> Contents {
  claim if permits_nodes(policy, old nodes) { permits_nodes(policy, nodes) }

  var contents = Contents {}
  pixels = outer.look.font_pixels
  for edit node in nodes {
    match edit node {
      :text(text, _) => if is_tiny(pixels) and has_words(text) { contents.has_tiny_words = true }
      :element(element, attributes, children) => {
        is_suspect =
          unclosed.has(element) and unhide(element, edit attributes, children, pixels, edit report)
        style = Style(element, attributes)
        palette = choose_color(style, edit attributes, is_suspect, outer, policy, edit report)
        inside = show_in(edit children, palette, unclosed, policy, edit report)
        contents.add(free_tiny_words(style, edit attributes, inside, pixels, edit report))
      }
    }
  }

  contents
}

// Stops an unclosed element from hiding or clipping its contents. Returns whether it's a suspect.
fn unhide(
  element: Element,
  edit attributes: List<Kept>,
  children: [Node],
  outer_pixels: F64,
  edit report: Report,
) -> Bool {
  claim every policy: Policy { stays_permitted(policy, old attributes, attributes) }

  is_suspect = declares(attributes, each => hides(each, outer_pixels))
    or (boxes.cuts_all_off(element, attributes) and may_hold_words(children))
  remove(edit attributes, edit report, each => {
    if is_suspect { helps_to_hide(each, outer_pixels) } else { each.property is :overflow }
  })

  is_suspect
}

// A preview's color is there to hide it, and a dark cell's is what lets its words be read. So
// what's under a suspect gets its color or the one from outside it, whichever reads better. `spare`
// is the one of those that isn't in use.
data Palette { look: Look = Look {}, spare: Color? = none }

// Returns the palette inside an element.
fn choose_color(
  style: Style,
  edit attributes: List<Kept>,
  is_suspect: Bool,
  outer: Palette,
  policy: Policy,
  edit report: Report,
) -> Palette {
  claim stays_permitted(policy, old attributes, attributes)

  var look = outer.look.inside(style), spare = outer.spare
  if style.color is not :inherited { spare = none }
  if is_suspect and declares(attributes, is_color) {
    var others = copy attributes
    remove_style(edit others, :color)
    spare = outer.look.inside(Style(style.element, others)).color
    if reads_better(spare, look.color, look.behind) {
      remove(edit attributes, edit report, is_color)
      swap(edit look.color, edit spare)
    }
  } else if spare is some(color) and reads_better(color, look.color, look.behind) {
    set_color(edit attributes, color, policy, edit report)
    swap(edit look.color, edit spare)
  }

  Palette { look, spare }
}

// What some nodes do with the font around them.
data Contents { has_tiny_words: Bool = false, sets_font_back: Bool = false }

fn Contents.add(edit self, more: Contents) {
  if more.has_tiny_words { @has_tiny_words = true }
  if more.sets_font_back { @sets_font_back = true }
}

// Removes an element's tiny font if that's set back somewhere inside, and words are still left in
// it. Returns what the element does with the font around it.
fn free_tiny_words(
  style: Style,
  edit attributes: List<Kept>,
  inside: Contents,
  outer_pixels: F64,
  edit report: Report,
) -> Contents {
  claim every policy: Policy { stays_permitted(policy, old attributes, attributes) }

  has_tiny_words = inside.has_tiny_words and style.display is not :hidden
  if has_tiny_words and inside.sets_font_back {
    remove(edit attributes, edit report, each => makes_font_tiny(each, outer_pixels))
  }

  if not is_tiny(outer_pixels) { return Contents { sets_font_back: inside.sets_font_back } }

  Contents {
    has_tiny_words: has_tiny_words
      and own_font_size(style.element, attributes) is not some(:pixels(_)),
    sets_font_back: inside.sets_font_back or is_visible(style.font_size.in_pixels(outer_pixels)),
  }
}

// It doesn't look inside another box that clips, so that no node is searched once for each level.
fn may_hold_words(nodes: [Node]) -> Bool {
  nodes.any(node => match node {
    :text(text, _) => has_words(text)
    :element(_, attributes, children) => boxes.clips(attributes) or may_hold_words(children)
  })
}

// Removes each tiny line height that words are drawn at. Returns whether any words are left with
// the line height that's around the nodes.
fn spread_lines(edit nodes: [Node], outer_pixels: F64, edit report: Report) -> Bool {
  claim every policy: Policy {
    if permits_nodes(policy, old nodes) { permits_nodes(policy, nodes) }
  }

  var is_inherited = false
  for edit node in nodes {
    match edit node {
      :text(text, _) => if is_visible(outer_pixels) and has_words(text) { is_inherited = true }
      :element(element, attributes, children) => {
        if Style(element, attributes).display is :hidden { continue }

        pixels = own_font_size(element, attributes)?.in_pixels(outer_pixels) else outer_pixels
        if not spread_lines(edit children, pixels, edit report) { continue }

        remove(edit attributes, edit report, flattens_lines)
        if own_line_height(attributes) is :inherited { is_inherited = true }
      }
    }
  }

  is_inherited
}

fn flattens_lines(declaration: Declaration) -> Bool {
  declared_line_height(declaration) is some(height)
    and is_tiny(height.resolve(normal_font_pixels, normal_lines).in_pixels(normal_font_pixels))
}

fn remove(edit attributes: List<Kept>, edit report: Report, must_go: fn(Declaration) -> Bool) {
  claim every policy: Policy { stays_permitted(policy, old attributes, attributes) }

  remove_styles(edit attributes, :could_hide, edit report, must_go)
}

fn is_display_none(declaration: Declaration) -> Bool {
  declaration.property is :display and declaration.value.equals_no_case_ascii("none")
}

fn hides(declaration: Declaration, outer_pixels: F64) -> Bool {
  is_display_none(declaration) or makes_font_tiny(declaration, outer_pixels)
}

fn makes_font_tiny(declaration: Declaration, outer_pixels: F64) -> Bool {
  size = declared_font_size(declaration) else return false
  if size is :times(factor) and factor >= 1.0 { return false }
  is_tiny(size.in_pixels(outer_pixels))
}

// A preview line is usually hidden in several ways at once, to suit each mail program.
fn helps_to_hide(declaration: Declaration, outer_pixels: F64) -> Bool {
  hides(declaration, outer_pixels)
    or declaration.property is :display | :font_size | :line_height | :height | :max_height | :width
      | :max_width | :overflow
}

fn is_color(declaration: Declaration) -> Bool { declaration.property is :color }

// Returns false if any of the colors isn't known.
fn reads_better(color: Color?, other: Color?, behind: Color?) -> Bool {
  contrast.of_words(color, behind) is some(ratio)
    and contrast.of_words(other, behind) is some(other_ratio)
    and ratio > other_ratio
}

fn set_color(edit attributes: List<Kept>, color: Color, policy: Policy, edit report: Report) {
  claim stays_permitted(policy, old attributes, attributes)

  if not (policy.attributes.has("style") and policy.properties.has("color")) {
    panic("there's a spare color only where a style set one")
  }

  proof attributes_are_found(policy)
  set_style(edit attributes, :color, "{color}")
  report.add(:style, "color", :could_hide)
}
