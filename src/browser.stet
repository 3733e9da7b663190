// A model of when a browser's parser rearranges tags, from the HTML standard's "in body" and table
// insertion modes. proofs/browser.stet shows that the nesting rules avoid all those cases. The
// model goes by elements, and mustn't use their roles or anything else that the rules do.
//
// `open` has the elements that are open inside the frame, outermost first.

part proofs/browser

import ./attributes { Kept }
import ./spelling { Token, has_no_end_tag, kept_spelling }
import ./vocabulary { Element }

// Whether a browser builds just the tree that the tokens spell, and is left with nothing open and
// nothing to reopen. Then the end tag that comes next is the frame's, and the page is as it was.
pub spec fn builds_as_written(tokens: [Token]) -> Bool {
  parser = Parser { open: [], active: [], has_strayed: false }.read_all(tokens)
  not parser.has_strayed and parser.open.size == 0 and parser.active.size == 0
}

// `active` is the standard's list of active formatting elements. A parser has strayed once it does
// anything but add a child to the innermost element, or close that element at its own end tag.
spec data Parser { open: List<Element>, active: List<Entry>, has_strayed: Bool }

// `depth` is the element's position in `open`. The entry for a cell or a caption is a marker. A
// browser knows the attributes only as they're written.
spec data Entry { element: Element, attributes: List<u8>, depth: Int }

spec fn written(attributes: [Kept]) -> List<u8> { attributes.flat_map(kept => kept_spelling(kept)) }

spec fn Parser.read_all(self, tokens: [Token]) -> Parser {
  last = tokens.last() else return self
  @read_all(tokens[..tokens.size - 1]).read(last)
}

spec fn Parser.read(self, token: Token) -> Parser {
  match token {
    :start(element, attributes) => @start(element, attributes)
    :end(element) => @end(element)
    :text(_) => if @open.last() is some(:table | :colgroup | :thead | :tbody | :tfoot | :tr) {
      @stray()
    } else {
      self
    }
  }
}

spec fn Parser.stray(self) -> Parser { Parser { ..self, has_strayed: true } }

spec fn Parser.start(self, element: Element, attributes: List<Kept>) -> Parser {
  if not browser_keeps(@open, element) { return @stray() }
  if element is :a and since_marker(@active, :a).size > 0 { return @stray() }
  if has_no_end_tag(element) { return self }

  entry = Entry { element, attributes: written(attributes), depth: @open.size }
  active = if is_marker(element) {
    @active + [entry]
  } else if is_formatting(element) {
    with_room_for(@active, entry) + [entry]
  } else {
    @active
  }

  Parser { ..self, open: @open + [element], active }
}

// With nothing open, an end tag could close the frame or one of the page's elements.
spec fn Parser.end(self, element: Element) -> Parser {
  if @open.last() != some(element) { return @stray() }

  depth = @open.size - 1
  var active = @active
  if is_marker(element) {
    active = cleared_to_marker(@active)
  } else if is_formatting(element) and @active.any(entry => entry.depth == depth) {
    // The adoption agency takes the last entry with this name, and moves nodes if it's another's.
    at = since_marker(@active, element).last() else return @stray()
    if @active[at].depth != depth { return @stray() }
    active = @active.without(at)
  }

  // An entry that outlives its element is reopened around the next words, even the page's.
  if active.any(entry => entry.depth >= depth) { return @stray() }
  Parser { ..self, open: @open[..depth], active }
}

spec fn is_marker(element: Element) -> Bool { element is :td | :th | :caption }

spec fn is_formatting(element: Element) -> Bool {
  element is :a | :b | :big | :code | :em | :font | :i | :s | :small | :strike | :strong | :tt | :u
}

// Returns the positions of an element's entries that come after the last marker.
spec fn since_marker(active: [Entry], element: Element) -> [Int] {
  claim every at in result { 0 <= at < active.size and not is_marker(active[at].element) }

  last = active.last() else return []
  if is_marker(last.element) { return [] }
  earlier = since_marker(active[..active.size - 1], element)
  if last.element == element { earlier + [active.size - 1] } else { earlier }
}

// By the "Noah's Ark" clause, a fourth entry that's the same as three others pushes out the first.
spec fn with_room_for(active: [Entry], entry: Entry) -> [Entry] {
  alike =
    since_marker(active, entry.element).filter(at => active.get(at)?.attributes == entry.attributes)
  if alike.size >= 3 { active.without(alike[0]) } else { active }
}

spec fn cleared_to_marker(active: [Entry]) -> [Entry] {
  last = active.last() else return []
  earlier = active[..active.size - 1]
  if is_marker(last.element) { earlier } else { cleared_to_marker(earlier) }
}

// Whether a browser makes `next` a child of the innermost open element, and changes nothing else.
// With no list of its own, an item could close one of the mail page's.
spec fn browser_keeps(open: [Element], next: Element) -> Bool {
  parent = open.last() else Element.div
  match parent {
    :table => next is :caption | :colgroup | :thead | :tbody | :tfoot
    :colgroup => next is :col
    :thead | :tbody | :tfoot => next is :tr
    :tr => next is :td | :th
    else => next is not :caption | :colgroup | :col | :thead | :tbody | :tfoot | :tr | :td | :th
      and not (closes_paragraph(next) and is_in_scope(open, :p))
      and not (next is :a and is_in_scope(open, :a))
      and not (is_heading(next) and is_heading(parent))
      and (next is not :li or nearest_special(open) is some(:ul | :ol))
      and (next is not :dd | :dt or nearest_special(open) is some(:dl))
  }
}

spec fn is_heading(element: Element) -> Bool { element is :h1 | :h2 | :h3 | :h4 | :h5 | :h6 }

spec fn closes_paragraph(element: Element) -> Bool {
  is_heading(element)
    or element is :address | :article | :aside | :blockquote | :body | :center | :dd | :div | :dl
      | :dt | :figcaption | :figure | :footer | :header | :hr | :li | :ol | :p | :pre | :section
      | :table | :ul
}

spec fn is_in_scope(open: [Element], wanted: Element) -> Bool {
  last = open.last() else return false
  last == wanted
    or (last is not :td | :th | :caption and is_in_scope(open[..open.size - 1], wanted))
}

// Returns the element at which a new item stops looking for an earlier one to close.
spec fn nearest_special(open: [Element]) -> Element? {
  last = open.last() else return none
  is_special = closes_paragraph(last)
    or last is :caption | :colgroup | :thead | :tbody | :tfoot | :tr | :td | :th
  if is_special and last is not :address | :div | :body | :p { return last }
  nearest_special(open[..open.size - 1])
}
