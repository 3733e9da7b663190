// Proves that a browser builds any tree that follows the nesting rules just as it's written.

part of browser

import ../nesting { Context }
import ../spelling { node_tokens, tokens_of }
import ../tree { Node, is_nested }

spec fn context_of(open: [Element]) -> Context {
  last = open.last() else return Context {}
  context_of(open[..open.size - 1]).inside(last.role)
}

proof fn context_describes(open: [Element]) {
  claim context_of(open).parent == (open.last() else Element.div).role
  claim if is_in_scope(open, :p) { context_of(open).is_in_paragraph }
  claim if is_in_scope(open, :a) { context_of(open).is_in_link }
  claim if context_of(open).container is :list { nearest_special(open) is some(:ul | :ol) }
  claim if context_of(open).container is :glossary { nearest_special(open) is some(:dl) }

  if open.size > 0 { context_describes(open[..open.size - 1]) }
}

pub proof fn a_browser_agrees(open: [Element], next: Element) {
  claim if context_of(open).repair_for(next.role) is none { browser_keeps(open, next) }

  context_describes(open)
}

// Whether the entries are for open elements, in their order, and every cell has its marker.
spec fn is_in_step(open: [Element], active: [Entry]) -> Bool {
  claim if result {
    every entry in active { entry.depth < open.size }
  }

  innermost = open.last() else return active.size == 0
  outer = open[..open.size - 1]
  if active.last() is some(entry) and entry.depth == outer.size {
    entry.element == innermost
      and (is_marker(innermost) or is_formatting(innermost))
      and is_in_step(outer, active[..active.size - 1])
  } else {
    not is_marker(innermost) and is_in_step(outer, active)
  }
}

spec fn Parser.is_in(self, open: [Element]) -> Bool {
  not @has_strayed and @open == open and is_in_step(open, @active)
}

proof fn an_active_link_is_in_scope(open: [Element], active: [Entry]) {
  require is_in_step(open, active), since_marker(active, :a).size > 0
  claim is_in_scope(open, :a)
}

proof fn a_format_may_be_forgotten(open: [Element], active: [Entry], at: Int) {
  require is_in_step(open, active), 0 <= at < active.size, not is_marker(active[at].element)
  claim is_in_step(open, active.without(at))
  decreases open.size

  outer = open[..open.size - 1]
  if active[active.size - 1].depth != outer.size {
    a_format_may_be_forgotten(outer, active, at)
  } else if at < active.size - 1 {
    a_format_may_be_forgotten(outer, active[..active.size - 1], at)
  }
}

proof fn making_room_keeps_step(open: [Element], active: [Entry], entry: Entry) {
  require is_in_step(open, active)
  claim is_in_step(open, with_room_for(active, entry))

  prove every at in since_marker(active, entry.element) {
    is_in_step(open, active.without(at))
  } by {
    a_format_may_be_forgotten(open, active, at)
  }
}

proof fn a_start_tag_opens(parser: Parser, element: Element, attributes: List<Kept>) {
  require parser.is_in(parser.open), context_of(parser.open).repair_for(element.role) is none
  claim if has_no_end_tag(element) {
    parser.start(element, attributes) == parser
  } else {
    parser.start(element, attributes).is_in(parser.open + [element])
  }

  a_browser_agrees(parser.open, element)
  if since_marker(parser.active, :a).size > 0 {
    an_active_link_is_in_scope(parser.open, parser.active)
  }

  making_room_keeps_step(parser.open, parser.active, Entry {
    element,
    attributes: written(attributes),
    depth: parser.open.size,
  })
}

proof fn an_end_tag_closes(parser: Parser, open: [Element], element: Element) {
  require parser.is_in(open + [element])
  claim parser.end(element).is_in(open)
}

proof fn reading_goes_on(parser: Parser, first: [Token], second: [Token]) {
  claim parser.read_all(first + second) == parser.read_all(first).read_all(second)
}

proof fn a_node_is_built(parser: Parser, node: Node) {
  require parser.is_in(parser.open), is_nested(node, context_of(parser.open))
  claim parser.read_all(node_tokens(node)).is_in(parser.open)

  if node is :element(element, attributes, children) {
    a_start_tag_opens(parser, element, attributes)
    start = [Token.start(element, attributes)]
    inside = parser.start(element, attributes)
    if not has_no_end_tag(element) {
      nodes_are_built(inside, children, children.size)
      reading_goes_on(parser, start, tokens_of(children))
      an_end_tag_closes(inside.read_all(tokens_of(children)), parser.open, element)
    }
  }
}

proof fn nodes_are_built(parser: Parser, nodes: [Node], count: Int) {
  require parser.is_in(parser.open), 0 <= count <= nodes.size
  require every node in nodes { is_nested(node, context_of(parser.open)) }
  claim parser.read_all(tokens_of(nodes[..count])).is_in(parser.open)

  if count > 0 {
    before = tokens_of(nodes[..count - 1])
    nodes_are_built(parser, nodes, count - 1)
    a_node_is_built(parser.read_all(before), nodes[count - 1])
    reading_goes_on(parser, before, node_tokens(nodes[count - 1]))
  }
}

pub proof fn a_nested_tree_is_built(nodes: [Node]) {
  require every node in nodes { is_nested(node, Context {}) }
  claim builds_as_written(tokens_of(nodes))

  nodes_are_built(Parser { open: [], active: [], has_strayed: false }, nodes, nodes.size)
}

// The model isn't one that accepts anything.
pub proof fn a_browser_can_stray() {
  claim not builds_as_written([:end(:div)])
  claim not builds_as_written([:start(:b, [])])
  claim not builds_as_written([:start(:b, []), :start(:i, []), :end(:b), :end(:i)])
  claim not builds_as_written([:start(:p, []), :start(:div, []), :end(:div), :end(:p)])
  claim not builds_as_written([:start(:a, []), :start(:a, []), :end(:a), :end(:a)])
  claim not builds_as_written([:start(:table, []), :text("a"), :end(:table)])
}
