// Says which elements are inside which, for selectors to go by.
//
// The builder's tree won't do. It lacks what the allowlist removes and what's too deep, and it's
// built as the service is asked about images, which is too late to find that the sheets pass a
// limit. So this makes the builder's repairs to the tags as they were sent.

import html
import ./budget { Budget }
import ./carried { max_formats }
import ./nesting { Context, shields }
import ./skim { Mark }
import ./vocabulary { Element, Role }

// An element. Its parent is the last place before it that's less deep.
pub data Place { depth: Size, origin: Origin }

// Each number is the position of a mark.
pub type Origin =
  | sent(Size)
  | carried(Size)  // It's a copy of a format or a link that was closed before its end tag.
  | implied(Element, before: Size)
  | missing_html
  | missing_body

pub fn Origin.name(self, marks: [Mark]) -> Str {
  from marks

  match self {
    :sent(mark) | :carried(mark) => marks[mark].name
    :implied(element, _) => element.name
    :missing_html => "html"
    :missing_body => "body"
  }
}

// This keeps the places to a few for each tag that a message may have.
const steps_per_place = 4

// One that has no place of its own has its parent's depth.
data Open { origin: Origin, depth: Size, inside: Context, is_ended: Bool = false }

fn Open.role(self) -> Role { @inside.parent }

type Outliner {
  marks: [Mark],
  steps: Budget,
  places: List<Place>,
  stack: List<Open>,         // It begins with the body.
  carried: List<Size> = [],  // The innermost is first.
} where stack.size >= 1

// Returns the elements in the order that they begin.
pub fn places_of(marks: [Mark], edit steps: Budget) -> List<Place> {
  root = first_tag(marks, "html") else :missing_html
  body = first_tag(marks, "body") else :missing_body
  var outliner = Outliner {
    marks,
    steps,
    places: [Place { depth: 0, origin: root }, Place { depth: 1, origin: body }],
    stack: [Open { origin: body, depth: 1, inside: Context {} }],
  }

  for at, mark in marks {
    // Nothing that's shown is in a head, even one that has no end tag.
    if mark.name is "html" | "head" or body == :sent(at) { continue }

    match mark.kind {
      :start_tag => outliner.start(at)
      :end_tag => outliner.end(mark.name)
      :words => outliner.make_room(:phrase, at)
    }
  }

  steps = outliner.steps
  outliner.places
}

fn first_tag(marks: [Mark], name: Str) -> Origin? {
  :sent(try marks.find_where(mark => mark.kind is :start_tag and mark.name == name))
}

fn role_of(name: Str) -> Role {
  if Element.from_name(name) is some(element) { return element.role }

  match name {
    "details" | "dialog" | "fieldset" | "form" | "hgroup" | "listing" | "main" | "nav" | "search"
      | "summary" | "xmp" => :block
    "dir" | "menu" => :list
    else => if html.is_void(name) { :void_phrase } else { :phrase }
  }
}

fn Outliner.innermost(self) -> Open { @stack[@stack.size - 1] }

fn Outliner.start(edit self, at: Size) {
  role = role_of(@marks[at].name)
  @make_room(role, at)
  @open(:sent(at), role)
}

fn Outliner.open(edit self, origin: Origin, role: Role) {
  @steps.spend(steps_per_place)
  if role.is_table_part() { @carried.clear() }
  parent = @innermost()

  // A browser implies only these.
  has_place = origin is not :implied(_, _) or role is :row_group | :row | :column_group
  depth = if has_place { parent.depth + 1 } else { parent.depth }
  if has_place { @places.push(Place { depth, origin }) }
  if not role.is_void() {
    @stack.push(Open { origin, depth, inside: parent.inside.inside(role) })
  }
}

// Opens and closes elements until the mark at `at`, which has this role, can go next.
fn Outliner.make_room(edit self, role: Role, at: Size) {
  if @innermost().origin is :implied(:ul | :dl, _) and role is not :item | :entry { @close() }

  while @innermost().inside.repair_for(role) is some(repair) {
    match repair {
      :close_parent => @close()
      :open(element) => @open(:implied(element, before: at), element.role)
    }
  }

  if role is :link { _ = @end_carried("a") }
  if role.is_inline() or role is :table {
    while @carried.pop() is some(mark) { @open(:carried(mark), role_of(@marks[mark].name)) }
  }
}

fn Outliner.end(edit self, name: Str) {
  if @end_carried(name) { return }

  role = role_of(name)
  var holds_block = false
  for position in reverse 1..@stack.size {
    @steps.spend(1 + name.size / 16)
    open = @stack[position]
    is_named =
      open.role() == role and (role is :heading | :cell or open.origin.name(@marks) == name)
    if is_named and not open.is_ended {
      @stack[position].is_ended = true
      must_wait = holds_block and role is :phrase | :format
      while not must_wait and @stack.size > position { @close() }
      return
    }

    if shields(open.role(), role) { return }
    if not open.role().is_inline() { holds_block = true }
  }
}

fn Outliner.end_carried(edit self, name: Str) -> Bool {
  position = @carried.find_where(mark => @marks[mark].name == name) else return false
  _ = @carried.remove(position)
  true
}

// Closes the innermost element, and any that were only waiting for it.
fn Outliner.close(edit self) {
  loop {
    if @stack.size == 1 { panic("the body can't be closed") }
    closed = @stack.pop() else panic("the body is always open")
    role = closed.role()
    if role.is_table_part() { @carried.clear() }

    is_carried = role is :link or (role is :format and @carried.size < max_formats)
    if is_carried and not closed.is_ended and closed.origin is :sent(mark) | :carried(mark) {
      @carried.push(mark)
    }

    if not @innermost().is_ended { return }
  }
}
