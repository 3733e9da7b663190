// A model of when a browser's parser rearranges tags, from the HTML standard's "in body" and table
// insertion modes, and a proof that the nesting rules avoid all those cases. The model goes by
// elements, and mustn't use their roles or anything else that the rules do.
//
// `open` has the elements that are open inside the frame, outermost first.

import ./nesting { Context }
import ./vocabulary { Element }

// Whether a browser makes `next` a child of the innermost open element, and changes nothing else.
// With no list of its own, an item could close one of the mail page's.
spec fn browser_keeps(open: [Element], next: Element) -> Bool {
  parent = open.last() else Element.div
  match parent {
    :table => next is :caption | :colgroup | :thead | :tbody | :tfoot
    :colgroup => next is :col
    :thead | :tbody | :tfoot => next is :tr
    :tr => next is :td | :th
    else => next is not :caption | :colgroup | :col | :thead | :tbody | :tfoot | :tr | :td | :th
      and not (closes_paragraph(next) and is_in_scope(open, :p))
      and not (next is :a and is_in_scope(open, :a))
      and not (is_heading(next) and is_heading(parent))
      and (next is not :li or nearest_special(open) is some(:ul | :ol))
      and (next is not :dd | :dt or nearest_special(open) is some(:dl))
  }
}

spec fn is_heading(element: Element) -> Bool { element is :h1 | :h2 | :h3 | :h4 | :h5 | :h6 }

spec fn closes_paragraph(element: Element) -> Bool {
  is_heading(element)
    or element is :address | :article | :aside | :blockquote | :body | :center | :dd | :div | :dl
      | :dt | :figcaption | :figure | :footer | :header | :hr | :li | :ol | :p | :pre | :section
      | :table | :ul
}

spec fn is_in_scope(open: [Element], wanted: Element) -> Bool {
  last = open.last() else return false
  last == wanted
    or (last is not :td | :th | :caption and is_in_scope(open[..open.size - 1], wanted))
}

// Returns the element at which a new item stops looking for an earlier one to close.
spec fn nearest_special(open: [Element]) -> Element? {
  last = open.last() else return none
  is_special = closes_paragraph(last)
    or last is :caption | :colgroup | :thead | :tbody | :tfoot | :tr | :td | :th
  if is_special and last is not :address | :div | :body | :p { return last }
  nearest_special(open[..open.size - 1])
}

spec fn context_of(open: [Element]) -> Context {
  last = open.last() else return Context {}
  context_of(open[..open.size - 1]).inside(last.role)
}

proof fn context_describes(open: [Element]) {
  claim context_of(open).parent == (open.last() else Element.div).role
  claim if is_in_scope(open, :p) { context_of(open).is_in_paragraph }
  claim if is_in_scope(open, :a) { context_of(open).is_in_link }
  claim if context_of(open).container is :list { nearest_special(open) is some(:ul | :ol) }
  claim if context_of(open).container is :glossary { nearest_special(open) is some(:dl) }

  if open.size > 0 { context_describes(open[..open.size - 1]) }
}

pub proof fn a_browser_agrees(open: [Element], next: Element) {
  claim if context_of(open).repair_for(next.role) is none { browser_keeps(open, next) }

  context_describes(open)
}
