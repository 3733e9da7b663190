// Gives a size to words that were meant to be seen, and were left in a tiny font or a flat line.
//
// A newsletter closes the gaps around its images and columns with a tiny font, and sets it back for
// the words inside. What set it back may be removed, and an image may become words. previews has
// marked the words that were meant to be seen, and the others stay hidden.

import ./attributes { Kept, set_style }
import ./look { Style, has_words, own_font_size, own_line_height }
import ./permits { permits_nodes, stays_permitted }
import ./policy { Policy }
import ./report { Report }
import ./tree { Node }
import ./values { Length, is_tiny, normal_font_pixels, normal_lines }
import ./vocabulary { Element }

pub fn restore(edit nodes: [Node], policy: Policy, edit report: Report) {
  claim if permits_nodes(policy, old nodes) { permits_nodes(policy, nodes) }

  restore_in(edit nodes, Lines {}, policy, edit report)
}

// The lines that words are drawn in, directly inside an element.
data Lines {
  font_pixels: F64 = normal_font_pixels,
  height: Length = normal_lines,
  is_set_outside_table: Bool = false,  // They're in a table, and the height is from outside it.
}

fn Lines.inside(self, element: Element, attributes: [Kept]) -> Lines {
  font_pixels = own_font_size(element, attributes)?.in_pixels(@font_pixels) else @font_pixels
  height = own_line_height(attributes)
  Lines {
    font_pixels,
    height: height.resolve(font_pixels, @height),
    is_set_outside_table: height is :inherited and (@is_set_outside_table or element is :table),
  }
}

fn Lines.are_tiny(self) -> Bool { is_tiny(@font_pixels) }
fn Lines.are_flat(self) -> Bool { is_tiny(@height.in_pixels(@font_pixels)) }

fn restore_in(edit nodes: [Node], outer: Lines, policy: Policy, edit report: Report) {
  claim if permits_nodes(policy, old nodes) { permits_nodes(policy, nodes) }

  for edit node in nodes {
    :element(element, attributes, children) = edit node else continue
    if Style(element, attributes).display is :hidden { continue }

    var lines = outer.inside(element, attributes)
    needs_font = lines.are_tiny() and children.any(has_words_to_show)
    if needs_font {
      set_font_back(edit attributes, policy, edit report)
      lines = outer.inside(element, attributes)
    }

    // Other words keep a flat line, which is how senders keep a <sup> from spreading its paragraph.
    needs_lines = lines.are_flat()
      and (needs_font
        or children.any(has_words_to_spread)
        or (lines.is_set_outside_table and children.any(has_words_to_show)))
    if needs_lines {
      set_lines_back(edit attributes, policy, edit report)
      lines = outer.inside(element, attributes)
    }

    restore_in(edit children, lines, policy, edit report)
  }
}

fn has_words_to_show(node: Node) -> Bool {
  node is :text(text, :words | :table | :image) and has_words(text)
}

fn has_words_to_spread(node: Node) -> Bool {
  node is :text(text, :table | :image) and has_words(text)
}

fn set_font_back(edit attributes: List<Kept>, policy: Policy, edit report: Report) {
  claim stays_permitted(policy, old attributes, attributes)

  if not policy.attributes.has("style") { panic("only a style can make a font tiny") }
  property = policy.properties.get("font-size")
    else policy.properties.get("font")
    else panic("only these can make a font tiny")
  set_style(edit attributes, property, "initial")
  report.add(:style, property.written, :too_small)

  // The lines of a tiny font usually have no height either.
  if policy.properties.get("line-height") is some(spacing) {
    set_style(edit attributes, spacing, "normal")
  }
}

fn set_lines_back(edit attributes: List<Kept>, policy: Policy, edit report: Report) {
  claim stays_permitted(policy, old attributes, attributes)

  if not policy.attributes.has("style") { panic("only a style can make a line flat") }
  property = policy.properties.get("line-height")
    else policy.properties.get("font")
    else panic("only these can make a line flat")
  set_style(edit attributes, property, if property is :font { "initial" } else { "normal" })
  report.add(:style, property.written, :too_small)
}
