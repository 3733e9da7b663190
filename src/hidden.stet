// Keeps a missing end tag from hiding a message.
//
// A newsletter hides its preview line, and gives its spacers a tiny font. If one of those loses its
// end tag, it takes the next one's, and the element that's left open may be any that's around it.
// So once some <div> is unclosed, no <div> may hide its contents, and likewise for other elements.

import ./report { Report }
import ./styles { Declaration }
import ./tree { Node }
import ./vocabulary { Element }

pub fn show_suspects(edit nodes: [Node], unclosed: Set<Element>, edit report: Report) {
  for edit node in nodes {
    :element(element, attributes, children) = edit node else continue
    if unclosed.has(element) {
      for edit attribute in attributes {
        if edit attribute is :style(declarations) { show(edit declarations, edit report) }
      }

      attributes.retain(attribute => attribute is not :style([]))
    }

    show_suspects(edit children, unclosed, edit report)
  }
}

fn show(edit declarations: List<Declaration>, edit report: Report) {
  if not declarations.any(hides) { return }

  for declaration in declarations {
    if helps_to_hide(declaration) {
      report.add(:style, declaration.property.written, :could_hide)
    }
  }

  declarations.retain(declaration => not helps_to_hide(declaration))
}

fn hides(declaration: Declaration) -> Bool {
  value = declaration.value.lower_ascii()
  match declaration.property {
    :display => value == "none"
    :font_size => value is "0" | "0px" | "0pt" | "0em" | "1px" | "1pt" | "2px"
    else => false
  }
}

// A preview line is usually hidden in several ways at once, to suit each mail program.
fn helps_to_hide(declaration: Declaration) -> Bool {
  declaration.property is :display | :font_size | :line_height | :color | :height | :width
    | :max_width
}
