// Keeps a box's height from drawing its words over what comes after it.
//
// A box with `overflow:hidden` cuts off what doesn't fit. Any other lets it spill out, so it has to
// be as high as its words if it has next to no height, or if it was meant to clip or scroll.

import ./attributes { Kept, declares, last_declared, remove_styles }
import ./look { Style, has_words }
import ./permits { permits_nodes }
import ./policy { Policy }
import ./report { Report }
import ./styles { Declaration }
import ./tree { Node }
import ./values { Length, is_tiny, is_visible, normal_font_pixels }
import ./vocabulary { Element, Property }

pub fn fit_words(edit nodes: [Node], edit report: Report) {
  claim every policy: Policy {
    if permits_nodes(policy, old nodes) { permits_nodes(policy, nodes) }
  }

  _ = fit_in(edit nodes, normal_font_pixels, is_shown: true, edit report)
}

// Returns whether the nodes show any words.
fn fit_in(edit nodes: [Node], outer_pixels: F64, is_shown: Bool, edit report: Report) -> Bool {
  claim every policy: Policy {
    if permits_nodes(policy, old nodes) { permits_nodes(policy, nodes) }
  }

  var shows_words = false
  for edit node in nodes {
    match edit node {
      :text(text, _) => if is_shown and is_visible(outer_pixels) and has_words(text) {
        shows_words = true
      }
      :element(element, attributes, children) => {
        style = Style(element, attributes)
        pixels = style.font_size.in_pixels(outer_pixels)
        holds_words =
          fit_in(edit children, pixels, is_shown and style.display is not :hidden, edit report)
        if holds_words { shows_words = true }
        if clips(attributes) { continue }

        is_flat = extent(attributes, :height) is some(height) and is_tiny(height.in_pixels(pixels))
        remove_styles(edit attributes, :could_cover, edit report, each => match each.property {
          :height => holds_words and (is_flat or each.came_with_overflow)
          :max_height => true
          else => false
        })
      }
    }
  }

  shows_words
}

// The only `overflow` that's kept is `hidden`.
pub fn clips(attributes: [Kept]) -> Bool {
  declares(attributes, each => each.property is :overflow)
}

// Whether an element is sure to cut off all that's in it.
pub fn cuts_all_off(element: Element, attributes: [Kept]) -> Bool {
  clips(attributes)
    and takes_a_size(element, attributes)
    and not declares(attributes, may_add_room)
    and [Property.height, :max_height, :width, :max_width].any(property => {
      extent(attributes, property) is some(size) and match size {
        :pixels(pixels) => is_tiny(pixels)
        :times(factor) => factor == 0.0
      }
    })
}

// Whether a tiny height or width might cut off the element's words.
pub fn may_cut_off(element: Element, attributes: [Kept]) -> Bool {
  clips(attributes)
    and (takes_a_size(element, attributes)
      or declares(attributes, each => each.property is :display | :float))
}

// A phrase has no size of its own, and a table or a cell grows to fit.
fn takes_a_size(element: Element, attributes: [Kept]) -> Bool {
  if last_declared(attributes, each => each.property is :display) is some(display) {
    return display.value.lower_ascii() is "block" | "inline-block" | "flow-root" | "list-item"
      | "flex" | "grid"
  }

  role = element.role
  not role.is_inline() and role is not :table and not role.is_table_part()
}

const nonzero_digits = ascii_set("123456789")

// A box is clipped outside its padding.
fn may_add_room(declaration: Declaration) -> Bool {
  declaration.property is :min_height | :min_width | :padding | :padding_bottom | :padding_right
      | :padding_left
    and declaration.value.find_in(nonzero_digits) is not none
}

fn extent(attributes: [Kept], property: Property) -> Length? {
  last =
    try last_declared(attributes, each => each.property == property and each.meaning is :extent(_))
  if last.meaning is :extent(size) { size } else { none }
}
