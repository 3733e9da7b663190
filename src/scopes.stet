// Follows which elements are open as a message's tags go by, and builds nothing. It has the same
// rules as the builder, which are in nesting, and differs only in these ways:
// - It has every element, even those that can never be allowed, since a selector may name one and a
//   removed parent still ends what's inside it.
// - It has no limit on depth, which only matters to a browser. So it can't search its stack for an
//   end tag's element, as the builder does, and keeps an index instead.
// - It carries a format on even where the builder leaves out the copy, as too deep, too long or one
//   of too many alike. Those limits are on what's written.

import html
import html/appearance
import ./nesting { Context }
import ./vocabulary { Element, Role }

// What matters of a tag's name. An end tag ends an element that has its key.
pub data Name { key: Size, role: Role, never_waits: Bool = false, is_removed: Bool = false }

pub fn Name.of(element: Element) -> Name {
  Name { key: Int(nesting.end_key(element)), role: element.role }
}

// Each number is a mark, which the caller gives to each tag and run of words, counting up.
pub type Origin =
  | sent(Size)
  | carried(Size)  // It's a copy of a format or a link that was closed before its end tag.
  | implied(Element, before: Size)
  | missing_html
  | missing_body

// An element. The tags and words inside it have marks from `start` on.
pub data Scope { name: Name, origin: Origin, start: Size }

pub type Edge = began | ended

// The positions link the open elements that are alike, so that an end tag searches for nothing.
data Open {
  scope: Scope,
  inside: Context,
  is_ended: Bool = false,
  outer_of_key: Size = 0,
  outer_of_role: Size = 0,
}

// A position of 0, which is the body's, stands for none.
pub type Scopes {
  stack: List<Open>,
  carried: List<(Name, Size)> = [],  // The innermost is first.
  other_names: Map<Text, Name> = Map(),
  innermost_of_key: List<Size>,  // This leaves out those whose end tags have come.
  innermost_of_role: List<Size>,
} where stack.size >= 1

pub fn Scopes.new() -> Scopes {
  body = Scope { name: Name.of(:body), origin: :missing_body, start: 0 }
  Scopes {
    stack: [Open { scope: body, inside: Context {} }],
    innermost_of_key: List.filled(Element.all.size, 0),
    innermost_of_role: List.filled(Role.all.size, 0),
  }
}

// Returns none for the tags that hold nothing of their own. Nothing that's shown is in a head, even
// one that has no end tag, and <html> is around the whole message.
pub fn Scopes.name(edit self, written: Str) -> Name? {
  if written is "html" | "head" { return none }
  if Element.from_name(written) is some(element) { return Name.of(element) }
  if @other_names.get(written) is some(known) { return known }

  // A control nests as a phrase, but a browser ends it at its end tag, with any block inside it.
  role = role_of_other(written)
  never_waits = appearance.separates_words(written)
  name = Name { key: @innermost_of_key.size, role, never_waits }
  @innermost_of_key.push(0)
  @other_names[written] = name
  name
}

fn role_of_other(name: Str) -> Role {
  match name {
    "details" | "dialog" | "fieldset" | "form" | "hgroup" | "listing" | "main" | "nav" | "search"
      | "summary" | "xmp" => :block
    "dir" | "menu" => :list
    else => if html.is_void(name) { :void_phrase } else { :phrase }
  }
}

// Here and below, `note` is told of each element that begins or ends, in order.
pub fn Scopes.start(edit self, name: Name, mark: Size, note: fn(Edge, Scope)) {
  @make_room(name.role, mark, note)
  if nesting.replaces_carried(name.role) { _ = @end_carried(name) }
  if nesting.reopens_carried(name.role) { @reopen_carried(mark, note) }
  @open(Scope { name, origin: :sent(mark), start: mark + 1 }, note)
}

pub fn Scopes.add_words(edit self, mark: Size, note: fn(Edge, Scope)) {
  @make_room(:phrase, mark, note)
  @reopen_carried(mark, note)
}

// Returns how many open elements the end tag reached, from the innermost.
pub fn Scopes.end(edit self, name: Name, note: fn(Edge, Scope)) -> Size {
  if @end_carried(name) { return 0 }

  position = @innermost_of_key[name.key]
  var shield = 0, must_wait = false
  if position < @stack.size - 1 {
    for role in Role.all {
      inner = @innermost_of_role[Int(role)]
      if inner <= position { continue }

      if nesting.shields(role, name.role) { shield = max(shield, inner) }
      if nesting.waits_for(name.role, role) and not name.never_waits { must_wait = true }
    }
  }

  reached = @stack.size - max(1, max(position, shield))
  if position == 0 or shield > 0 { return reached }

  @stack[position].is_ended = true
  @innermost_of_key[name.key] = @stack[position].outer_of_key
  while not must_wait and @stack.size > position { @close(note) }
  reached
}

fn Scopes.innermost(self) -> read Open { @stack[@stack.size - 1] }

fn Scopes.open(edit self, scope: Scope, note: fn(Edge, Scope)) {
  Name { key, role, .. } = scope.name
  if nesting.stops_carrying(role) { @carried.clear() }
  note(:began, scope)
  if role.is_void() { return note(:ended, scope) }

  position = @stack.size
  @stack.push(Open {
    scope,
    inside: @innermost().inside.inside(role),
    outer_of_key: @innermost_of_key[key],
    outer_of_role: @innermost_of_role[Int(role)],
  })

  @innermost_of_key[key] = position
  @innermost_of_role[Int(role)] = position
}

// Opens and closes elements until what's at `mark`, which has this role, can go next.
fn Scopes.make_room(edit self, role: Role, mark: Size, note: fn(Edge, Scope)) {
  if @innermost().scope.origin is :implied(element, _)
      and nesting.ends_implied(element.role, role) {
    @close(note)
  }

  while @innermost().inside.repair_for(role) is some(repair) {
    match repair {
      :close_parent => @close(note)
      :open(element) => {
        origin: Origin = :implied(element, before: mark)
        @open(Scope { name: Name.of(element), origin, start: mark }, note)
      }
    }
  }
}

fn Scopes.reopen_carried(edit self, mark: Size, note: fn(Edge, Scope)) {
  while @carried.pop() is some((name, original)) {
    @open(Scope { name, origin: :carried(original), start: mark }, note)
  }
}

fn Scopes.end_carried(edit self, name: Name) -> Bool {
  position = @carried.find_where(format => format.0.key == name.key) else return false
  _ = @carried.remove(position)
  true
}

// Closes the innermost element, and any that were only waiting for it.
fn Scopes.close(edit self, note: fn(Edge, Scope)) {
  loop {
    if @stack.size == 1 { panic("the body can't be closed") }
    closed = @stack.pop() else panic("the body is always open")
    Scope { name, origin, .. } = closed.scope
    if not closed.is_ended { @innermost_of_key[name.key] = closed.outer_of_key }
    @innermost_of_role[Int(name.role)] = closed.outer_of_role
    if nesting.stops_carrying(name.role) { @carried.clear() }

    is_carried = nesting.is_carried(name.role, @carried.size)
    if is_carried and not closed.is_ended and origin is :sent(mark) | :carried(mark) {
      @carried.push((name, mark))
    }

    note(:ended, closed.scope)
    if not @innermost().is_ended { return }
  }
}
