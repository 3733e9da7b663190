// The tree of what's kept from a message, and how it's written. All output comes from here.

import ./attributes { Kept }
import ./browser { a_nested_tree_is_built, builds_as_written }
import ./nesting { Context }
import ./spelling { css, kept_spelling, node_tokens, pair, spelled, token_spelling, tokens_of }
import ./styles { Declaration }
import ./vocabulary { Attribute, Element }

// Text is a preview if its sender put it in a tiny font. It's `table` if its line height is from
// outside a table that was removed. Each of these has more right to be seen than the one before.
pub type Purpose = preview | words | table | image

pub type Node = text(Text, Purpose) | element(Element, List<Kept>, List<Node>)

// Whether the node and all that's in it are where the nesting rules let them go.
pub spec fn is_nested(node: Node, context: Context) -> Bool {
  :element(element, _, children) = node else return not context.is_between_cells()
  context.repair_for(element.role) is none
    and (element.role.is_void()
      or every child in children { is_nested(child, context.inside(element.role)) })
}

// A box that scrolls clips all that's inside it, however wide or tall, and holds its floats. Don't
// add `position` or `contain`, which would lift the message over a toolbar that it scrolls under.
pub const frame_start = `<div style="overflow:auto">`
pub const frame_end = "</div>"

// Returns the nodes, in their frame, as HTML that's also well-formed XML.
pub fn write(nodes: [Node]) -> Text {
  claim result == `<div style="overflow:auto">` + spelled(tokens_of(nodes)) + "</div>"
  claim builds_as_written(tokens_of(nodes))

  var out = ""
  out.add(frame_start)
  write_nodes(edit out, nodes, Context {})
  proof a_nested_tree_is_built(nodes)
  out.add(frame_end)
  out
}

fn write_nodes(edit out: Text, nodes: [Node], context: Context) {
  claim out == old out + spelled(tokens_of(nodes))
  claim every node in nodes { is_nested(node, context) }

  for node in nodes { write_node(edit out, node, context) }
}

fn write_node(edit out: Text, node: Node, context: Context) {
  claim out == old out + spelled(node_tokens(node))
  claim is_nested(node, context)

  match node {
    :text(text, _) => {
      if context.is_between_cells() { panic("text was left between a table's cells") }
      write_escaped(edit out, text)
    }
    :element(element, attributes, children) => {
      // Nothing is written that a browser would move, even if a repair has gone wrong.
      if context.repair_for(element.role) is not none { panic("an element was left out of place") }

      write_start_tag(edit out, element, attributes)
      if not element.role.is_void() {
        write_nodes(edit out, children, context.inside(element.role))
        out.add("</{element.tag}>")
      }
    }
  }
}

fn write_start_tag(edit out: Text, element: Element, attributes: [Kept]) {
  claim out == old out + token_spelling(:start(element, attributes))

  out.add("<{element.tag}")
  for attribute in attributes { write_kept(edit out, attribute) }
  out.add(if element.role.is_void() { "/>" } else { ">" })
}

fn write_kept(edit out: Text, kept: Kept) {
  claim out == old out + kept_spelling(kept)

  match kept {
    :harmless(harmless) => write_attribute(edit out, harmless.attribute, harmless.value)
    :href(link) => {
      write_attribute(edit out, :href, link.address)

      // The page that's opened can't replace the mail page, reach into it or learn its address.
      out.add(` target="_blank" rel="noopener noreferrer"`)
    }
    :src(source) => write_attribute(edit out, :src, source.address)
    :style(declarations) => write_attribute(edit out, :style, style_text(declarations))
  }
}

fn style_text(declarations: [Declaration]) -> Text {
  claim result == css(declarations)

  var style = ""
  for each in declarations { style.add("{each.property.written}:{each.value};") }
  style
}

fn write_attribute(edit out: Text, attribute: Attribute, value: Str) {
  claim out == old out + pair(attribute.written, value)

  out.add(" {attribute.written}=\"")
  write_escaped(edit out, value)
  out.push('"')
}

fn write_escaped(edit out: Text, text: Str) {
  // Text can't open a tag, or end the attribute that it's in.
  claim out.starts_with(old out)
  claim out == old out + text.bytes.html_escaped()
  claim every at in (old out).size..out.size { out[at] is not '<' | '>' | '"' }

  out.add_html_escaped(text)
}
