// Keeps a missing end tag from hiding a message.
//
// A newsletter hides its preview line, and gives its spacers a tiny font. If one of those loses its
// end tag, it takes the next one's, and the element that's left open may be any that's around it.
// So once some <div> is unclosed, no <div> may hide its contents, and likewise for other elements.

import ./look { declared_font_size, max_tiny_font_pixels, own_font_size }
import ./report { Report }
import ./styles { Declaration }
import ./tree { Node }
import ./values { normal_font_pixels }
import ./vocabulary { Element }

pub fn show_suspects(edit nodes: [Node], unclosed: Set<Element>, edit report: Report) {
  if not unclosed.is_empty() {
    show_in(edit nodes, normal_font_pixels, unclosed, edit report)
  }
}

// `outer_pixels` is the size of the font around the nodes.
fn show_in(edit nodes: [Node], outer_pixels: F64, unclosed: Set<Element>, edit report: Report) {
  for edit node in nodes {
    :element(element, attributes, children) = edit node else continue
    if unclosed.has(element) {
      for edit attribute in attributes {
        if edit attribute is :style(declarations) {
          show(edit declarations, outer_pixels, edit report)
        }
      }

      attributes.retain(attribute => attribute is not :style([]))
    }

    pixels = own_font_size(element, attributes)?.in_pixels(outer_pixels) else outer_pixels
    show_in(edit children, pixels, unclosed, edit report)
  }
}

fn show(edit declarations: List<Declaration>, outer_pixels: F64, edit report: Report) {
  if not declarations.any(declaration => hides(declaration, outer_pixels)) { return }

  for declaration in declarations {
    if helps_to_hide(declaration, outer_pixels) {
      report.add(:style, declaration.property.written, :could_hide)
    }
  }

  declarations.retain(declaration => not helps_to_hide(declaration, outer_pixels))
}

fn hides(declaration: Declaration, outer_pixels: F64) -> Bool {
  (declaration.property is :display and declaration.value.equals_no_case_ascii("none"))
    or makes_font_tiny(declaration, outer_pixels)
}

fn makes_font_tiny(declaration: Declaration, outer_pixels: F64) -> Bool {
  size = declared_font_size(declaration) else return false
  if size is :times(factor) and factor >= 1.0 { return false }
  size.in_pixels(outer_pixels) <= max_tiny_font_pixels
}

// A preview line is usually hidden in several ways at once, to suit each mail program.
fn helps_to_hide(declaration: Declaration, outer_pixels: F64) -> Bool {
  hides(declaration, outer_pixels)
    or declaration.property is :display | :font_size | :line_height | :color | :height | :width
      | :max_width
}
