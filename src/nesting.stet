// Has the rules for how tags nest: where an element may go, how to make room for one that arrives
// elsewhere, what an end tag ends, and what carries on. Both builder and scopes go by them.
//
// Balanced tags aren't enough. A browser closes and moves elements by rules of its own, and an end
// tag that's left over would then close the frame around the message. So an element is only put
// where a browser leaves it, which browser.stet proves.

import ./vocabulary { Element, Role }

// All that matters about the elements around a position. `parent` is the innermost one, and
// `container` is the innermost that isn't inline or a div. A table's cell starts afresh, so the
// paragraph, link, list or glossary is one inside the innermost cell.
pub data Context {
  parent: Role = :division,
  container: Role = :block,
  is_in_paragraph: Bool = false,
  is_in_link: Bool = false,
  is_in_list: Bool = false,
  is_in_glossary: Bool = false,
  is_in_table: Bool = false,
}

// Returns the context of the children of an element that's put here.
pub fn Context.inside(self, role: Role) -> Context {
  if role is :cell | :caption {
    return Context { parent: role, container: role, is_in_table: true }
  }

  Context {
    parent: role,
    container: if role.is_inline() or role is :division { @container } else { role },
    is_in_paragraph: @is_in_paragraph or role is :paragraph,
    is_in_link: @is_in_link or role is :link,
    is_in_list: @is_in_list or role is :list,
    is_in_glossary: @is_in_glossary or role is :glossary,
    is_in_table: @is_in_table or role is :table,
  }
}

// Whether this is in a table but outside its cells, where text can't go.
pub fn Context.is_between_cells(self) -> Bool {
  @parent is :table | :column_group | :row_group | :row
}

pub type Repair = close_parent | open(Element)

// Returns the next step toward a place for an element, or none if it can go here. Text goes
// wherever a phrase does.
pub fn Context.repair_for(self, role: Role) -> Repair? {
  // The frame around the message is never closed.
  claim if self == Context {} { result != :close_parent }

  if @is_between_cells() { return repair_between_cells(@parent, role) }
  if @is_in_paragraph and not role.is_inline() { return :close_parent }
  if role.is_table_part() { return return_to(:table, is_open: @is_in_table) }

  match role {
    :link if @is_in_link => :close_parent
    :heading if @parent is :heading => :close_parent
    :item if @container is not :list => return_to(:ul, is_open: @is_in_list)
    :entry if @container is not :glossary => return_to(:dl, is_open: @is_in_glossary)
    else => none
  }
}

fn return_to(container: Element, is_open: Bool) -> Repair {
  if is_open { :close_parent } else { :open(container) }
}

// A browser moves stray content in front of its table. Here it gets a cell, which keeps the words
// in order when the real fault is a missing </table>.
table repair_between_cells(parent: Role, role: Role) -> Repair? {
  :table        | :caption or :column_group or :row_group => none
  :column_group | :column                                 => none
  :row_group    | :row                                    => none
  :row          | :cell                                   => none
  :table        | :column                                 => :open(:colgroup)
  :column_group | _                                       => :close_parent
  :row          | :row                                    => :close_parent
  _             | :table or :caption or :column_group or :row_group => :close_parent
  _             | :column                                 => :close_parent
  :table        | _                                       => :open(:tbody)
  :row_group    | _                                       => :open(:tr)
  _             | _                                       => :open(:td)
}

// Whether what comes next ends the innermost element, if a repair opened that. A list that was
// opened for stray items ends with them.
pub fn ends_implied(innermost: Role, next: Role) -> Bool {
  innermost is :list | :glossary and next is not :item | :entry
}

// An end tag ends an element that has the same key. Senders often mix up the levels of a heading,
// and the two kinds of cell.
pub fn end_key(element: Element) -> Element {
  match element.role {
    :heading => :h1
    :cell => :td
    else => element
  }
}

// Whether an open element keeps an end tag from reaching those around it.
pub fn shields(open: Role, end_tag: Role) -> Bool {
  match open {
    :table => true
    :list => end_tag is :item
    :glossary => end_tag is :entry
    else => false
  }
}

// Whether an element whose end tag has come stays open until one inside it closes. Closing <b> in
// `<b><p>one</b> two` would split the paragraph. A link can't wait like that, or it would take in
// words that aren't its own.
pub fn waits_for(ended: Role, inner: Role) -> Bool {
  ended is :phrase | :format and not inner.is_inline()
}

// Without this, the copies of many unclosed tags in many short paragraphs would be quadratic.
const max_carried_formats = 8

// Whether an element that's closed before its end tag carries on, when `count` already do. It then
// waits to be reopened, unless its end tag comes first.
pub fn is_carried(closed: Role, count: Size) -> Bool {
  closed is :link or (closed is :format and count < max_carried_formats)
}

// Whether what's carried is reopened around what comes next. Nothing is carried into a cell, so it
// has to be around the table.
pub fn reopens_carried(next: Role) -> Bool { next.is_inline() or next is :table }

// Whether a start tag ends a carried element of its own kind. A link can't be inside another.
pub fn replaces_carried(next: Role) -> Bool { next is :link }

// Whether nothing is carried into or out of an element.
pub fn stops_carrying(role: Role) -> Bool { role.is_table_part() }
