// Recolors the words that would be drawn in nearly the color behind them.
//
// It goes by the finished tree, so it doesn't matter which removal or repair took a color away. A
// new color is inherited by other words too, so two looks are passed down the tree: the one that
// there `was` before any recoloring, and the one that there is `now`. Words that could be read get
// the first one back.

import colors { Color }
import unicode
import ./attributes { Kept }
import ./contrast { opposite }
import ./look { Look, Style }
import ./policy { Policy }
import ./report { Report }
import ./styles
import ./tree { Node }
import ./vocabulary { Property }

pub fn repair(edit nodes: [Node], policy: Policy, edit report: Report) {
  if not policy.attributes.has("style") or not policy.properties.has("color") { return }
  repair_inside(edit nodes, Look {}, Look {}, edit report)
}

fn repair_inside(edit nodes: [Node], was: Look, now: Look, edit report: Report) {
  for edit node in nodes {
    if node is :text(text) and has_words(text) and was.is_unreadable() {
      report.add(:style, "color", :unreadable)
    }

    :element(element, attributes, children) = edit node else continue
    var style = Style(element, attributes, children)
    if style.display is :hidden { continue }

    original = was.inside(style)
    if children.any(child => child is :text(text) and has_words(text)) {
      wanted = if original.is_unreadable() { original.behind.map(opposite) } else { original.color }
      if wanted is some(color) and now.inside(style).color != color {
        set_style(edit attributes, :color, color)
        style = Style(element, attributes, children)
      }
    }

    repair_inside(edit children, original, now.inside(style), edit report)
  }
}

// Newsletters pad their previews with characters that draw nothing.
fn has_words(text: Str) -> Bool {
  text.chars.any(c => not c.is_space() and not unicode.is_default_ignorable(c))
}

fn set_style(edit attributes: List<Kept>, property: Property, color: Color) {
  declaration = styles.check(property, "{color}") else panic("a color in hex is safe")
  for edit attribute in attributes {
    :style(declarations) = edit attribute else continue
    declarations.retain(other => other.property != property)
    return declarations.push(declaration)
  }

  attributes.push(:style([declaration]))
}
