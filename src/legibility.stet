// Recolors the words that would be drawn in nearly the color behind them.
//
// It goes by the finished tree, so it doesn't matter which removal or repair took a color away. A
// new color reaches other words too, so two looks are passed down the tree: the one that there
// `was` before any recoloring, and the one that there is `now`. Words that could be read get the
// first one back.

import colors { Color }
import ./attributes { Kept, check_harmless, remove_style, set_style }
import ./contrast { opposite, white }
import ./look { Display, Look, Style, has_words }
import ./permits { permits_nodes, stays_permitted }
import ./policy { Policy, attributes_are_found, elements_are_found }
import ./report { Kind, Report }
import ./tree { Node }
import ./vocabulary { Attribute, Property }

// The ways to make words readable, best first, and what the report calls each. The last two are
// only used where words can't be given a color, so there they're all black or a link's blue.
table Brush  | kind: Kind | changed: Str {
  color      | :style     | "color"
  font       | :attribute | "color"
  background | :style     | "background"
  bgcolor    | :attribute | "bgcolor"
}

fn Brush.is_allowed(self, policy: Policy) -> Bool {
  match self {
    :color => policy.attributes.has("style") and policy.properties.has("color")
    :font => policy.elements.has("font") and policy.attributes.has("color")
    :background => policy.attributes.has("style") and background_property(policy) is not none
    :bgcolor => policy.attributes.has("bgcolor")
  }
}

fn background_property(policy: Policy) -> Property? {
  policy.properties.get("background-color") else policy.properties.get("background")
}

type Painter { brush: Brush, background_property: Property? }

// Whether all that the painter may write is allowed.
spec fn Painter.obeys(self, policy: Policy) -> Bool {
  (@background_property is not some(property) or policy.has_property(property)) and match @brush {
    :color => policy.has_attribute(:style) and policy.has_property(:color)
    :font => policy.has_element(:font) and policy.has_attribute(:color)
    :background => policy.has_attribute(:style)
    :bgcolor => policy.has_attribute(:bgcolor)
  }
}

pub fn repair(edit nodes: [Node], policy: Policy, edit report: Report) {
  claim if permits_nodes(policy, old nodes) { permits_nodes(policy, nodes) }

  // With no brush, the sender had no way to set a color either.
  brush = Brush.all.first_where(each => each.is_allowed(policy)) else return
  painter = Painter { brush, background_property: background_property(policy) }
  prove painter.obeys(policy) by {
    elements_are_found(policy)
    attributes_are_found(policy)
  }

  painter.repair(edit nodes, Look {}, Look {}, edit report)
}

fn Painter.repair(self, edit nodes: [Node], was: Look, now: Look, edit report: Report) {
  claim every policy: Policy {
    if @obeys(policy) and permits_nodes(policy, old nodes) { permits_nodes(policy, nodes) }
  }

  is_unreadable = was.is_unreadable()
  for edit node in nodes {
    match edit node {
      :text(text, purpose) => if is_unreadable and has_words(text) {
        report.add(@brush.kind, @brush.changed, :unreadable)
        if @brush is :font and was.behind is some(behind) {
          words = Node.text(text, purpose)
          node = :element(:font, [color_attribute(:color, opposite(behind))], [words])
        }
      }
      :element(element, attributes, children) => {
        style = Style(element, attributes)
        if style.display is :hidden { continue }

        original = was.inside(style)
        var current = now.inside(style)
        is_changed = match @brush {
          :color | :background =>
            @recolor(edit attributes, children, style.display, original, current)
          :font => false
          :bgcolor => element.role is :cell
            and recolor_cell(edit attributes, children, style.display, original, current)
        }

        if is_changed { current = now.inside(Style(element, attributes)) }
        @repair(edit children, original, current, edit report)
      }
    }
  }
}

// Gives an element the colors that the words directly in it need. Returns whether it changed.
fn Painter.recolor(
  self,
  edit attributes: List<Kept>,
  children: [Node],
  display: Display,
  was: Look,
  now: Look,
) -> Bool {
  claim every policy: Policy {
    if @obeys(policy) and @brush is :color | :background {
      stays_permitted(policy, old attributes, attributes)
    }
  }

  holds_words = children.any(child => child is :text(text, _) and has_words(text))
  is_unreadable = holds_words and was.is_unreadable()
  if not is_unreadable and now.color == was.color and now.behind == was.behind { return false }

  // A background that's `currentcolor` follows the element's color, even with no words to show it.
  if not holds_words and was.background is not :current { return false }

  wanted_color = if is_unreadable { was.behind.map(opposite) } else { was.color }
  if @brush is :color and wanted_color is some(color) and now.color != color {
    set_style(edit attributes, :color, "{color}")
  }

  wanted_behind = if is_unreadable and @brush is :background { white } else { was.behind }
  if wanted_behind is some(color) and (now.behind != color or now.background is :current) {
    if display is :contents {
      // It had no box to clip its words to.
      remove_style(edit attributes, :display)
      remove_style(edit attributes, :overflow)
    }

    remove_style(edit attributes, :background)
    property = @background_property else panic("only a style can make a background change")
    set_style(edit attributes, property, "{color}")
  }

  true
}

// Gives a cell the background that all its words need. Returns whether it changed.
fn recolor_cell(
  edit attributes: List<Kept>,
  children: [Node],
  display: Display,
  was: Look,
  now: Look,
) -> Bool {
  claim every policy: Policy {
    if policy.has_attribute(:bgcolor) { stays_permitted(policy, old attributes, attributes) }
  }

  color = if has_unreadable_words(children, was) {
    white
  } else if was.behind == was.behind_blocks and was.behind is some(original) {
    original
  } else {
    return false
  }

  if now.behind == color and now.behind_blocks == color { return false }

  // Such a cell wouldn't have its background behind all its words.
  if display is :inline | :contents { remove_style(edit attributes, :display) }
  attributes.retain(kept => kept is not :harmless(other) or other.attribute is not :bgcolor)
  attributes.push(color_attribute(:bgcolor, color))
  true
}

// Whether a cell has any words that can't be read, leaving out the cells inside it.
fn has_unreadable_words(nodes: [Node], look: Look) -> Bool {
  nodes.any(node => match node {
    :text(text, _) => has_words(text) and look.is_unreadable()
    :element(element, attributes, children) => element.role is not :cell and {
      style = Style(element, attributes)
      style.display is not :hidden and has_unreadable_words(children, look.inside(style))
    }
  })
}

fn color_attribute(attribute: Attribute, color: Color) -> Kept {
  :harmless(check_harmless(attribute, "{color}") else panic("a color in hex is harmless"))
}
