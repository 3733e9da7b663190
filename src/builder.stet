// Builds a tree from the tags and text that are kept, and repairs how they nest. Text is never
// dropped or put in another order. The rules are in nesting, but for the limits on depth.

import ./attributes { Kept }
import ./carried { Carried }
import ./hidden
import ./nesting { Context }
import ./permits { permits_attributes, permits_node, permits_nodes }
import ./policy { Policy, elements_are_found, repairs_are_allowed }
import ./previews { Font }
import ./report { Reason, Report }
import ./scopes { Scope }
import ./tokens
import ./tree { Node }
import ./vocabulary { Element, Role }

// An element that's still open.
type Open {
  element: Element,
  end_key: Element,
  attributes: List<Kept> = [],
  inside: Context,
  children: List<Node> = [],
  is_implied: Bool = false,  // It had no start tag, and a repair opened it.
  is_ended: Bool = false,    // Its end tag has come, so it closes once its last child does.
  mark: Size = 0,            // This is its start tag's, even in a copy. Marks begin at 1.
  latest_mark: Size = 0,     // This is the latest of its own and those of the elements around it.
  shown_before: Int = 0,
  font: Font = Font {},
}

spec fn Open.obeys(self, policy: Policy) -> Bool {
  permits_attributes(policy, @element, @attributes)
    and permits_nodes(policy, @children)
    and (policy.has_tables() or not @inside.is_between_cells())
}

// How deep each kind of element may be. Those that matter least give way first, so that a thousand
// unclosed <font> tags don't cost a message its paragraphs, or as many <div> tags its tables. The
// deepest leaves room for the mail page, since browsers flatten whatever is over 512 deep.
const max_phrase_depth = 160
const max_block_depth = 256
const max_table_depth = 384

// A line is `ended` after the edge of a block whose tags were removed.
type Line = empty | begun | ended

pub type Builder {
  stack: List<Open>,  // It begins with the frame.
  pub readonly policy: read Policy,
  carried: Carried = Carried(),
  unclosed: Set<Element> = Set(),       // One of each of these wasn't closed by its own end tag.
  skipped: Map<Element, Int> = Map(),   // The end tags to come of elements that were too deep.
  implied_parts: Set<Element> = Set(),  // One of each of these had a style, and no tags.
  line: Line = :empty,
  shown: Int = 0,  // This counts the runs of words, images and rules so far.
} where stack.size >= 1
  // It holds nothing that the policy doesn't permit, but for the frame.
  claim every open in @stack { open.obeys(@policy) }
  claim every position in 1..@stack.size { @policy.has_element(@stack[position].element) }
  claim @carried.obeys(@policy)

pub fn Builder.new(policy: Policy) -> Builder {
  Builder { stack: [Open { element: :div, end_key: :div, inside: Context {} }], policy }
}

pub fn Builder.add_text(edit self, take text: Text, is_for_image: Bool = false) {
  if tokens.is_blank(text) {
    if @context().is_between_cells() or text.is_empty() { return }
  } else {
    @make_room(:phrase)
    @reopen_carried()
    @continue_line()
    @shown += 1
  }

  @append(:text(text, @font().purpose(is_for_image)))
}

// Returns the innermost element's font. The cleaner tells it of each tag as it was sent.
pub fn Builder.font(edit self) -> edit Font { @stack[@stack.size - 1].font }

// Keeps the next words apart from the last, in place of a tag that would have.
pub fn Builder.end_line(edit self) {
  if @line is :begun { @line = :ended }
}

// Returns true if the element would be too deep. Then it mustn't be started, and its contents go in
// its place. A link or a table is never too deep.
pub fn Builder.skips(edit self, element: Element) -> Bool {
  claim if element.role is :link | :table or element.role.is_table_part() { not result }

  role = element.role
  if role is :link | :table or role.is_table_part() or role.is_void() { return false }
  if @stack.size < (if role.is_inline() { max_phrase_depth } else { max_block_depth }) {
    return false
  }

  @skipped.increment(element)
  if not role.is_inline() { @end_line() }
  true
}

// An element with no mark is implied.
pub fn Builder.start(edit self, element: Element, take attributes: List<Kept>, mark: Size?) {
  proved require @policy.has_element(element) and permits_attributes(@policy, element, attributes)

  proof repairs_are_allowed(@policy, element)

  // A table that's too deep to go inside another goes after it.
  if element is :table and @stack.size >= max_table_depth and @find_open(:table) is some(position) {
    while @stack.size > position { @close() }
  }

  @make_room(element.role)
  if nesting.replaces_carried(element.role) { _ = @carried.end(element) }
  if nesting.reopens_carried(element.role) { @reopen_carried() }

  if element is :img { @continue_line() }
  if element is :br | :hr { @line = :empty }
  if element is :img | :hr { @shown += 1 }
  if element.role.is_void() {
    @append(:element(element, attributes, []))
  } else {
    if mark is none { @implied_parts.add(element) }
    @open(element, attributes, mark)
  }
}

// Returns why the end tag was ignored, if it was.
pub fn Builder.end(edit self, element: Element) -> Reason? {
  if edit @skipped.get(element) is some(count) and count > 0 {
    count -= 1
    if not element.role.is_inline() { @end_line() }
    return none
  }

  if @carried.end(element) { return none }

  position = @find_open(element) else {
    if not element.role.is_inline() { @end_line() }
    return :malformed
  }

  @stack[position].is_ended = true
  must_wait = @stack[position + 1..].any(open => nesting.waits_for(element.role, open.element.role))

  // One that waits, or that takes another's end tag, may hold words that come after its own end.
  ended = @stack[position].element
  if must_wait or ended != element { @unclosed.add(ended) }

  if not must_wait {
    while @stack.size > position { @close() }
  }

  none
}

// Closes what's left open inside an element that has ended as it was sent.
pub fn Builder.end_inside(edit self, scope: Scope) {
  while @stack[@stack.size - 1].latest_mark >= scope.start {
    font = @font()
    @close()
    @font().take_over(font)
  }

  if nesting.stops_carrying(scope.name.role) { @carried.end_from(scope.start) }
}

pub fn Builder.finish(take self, edit report: Report) -> List<Node> {
  claim permits_nodes((old self).policy, result)

  if @carried.has_run_out { report.add(:element, "", :over_limit) }
  while @stack.size > 1 { @close() }
  var nodes = replace(edit @stack[0].children, [])
  hidden.show_suspects(edit nodes, @unclosed, @policy, edit report)
  nodes
}

fn Builder.context(self) -> Context { @stack[@stack.size - 1].inside }

fn Builder.append(edit self, take node: Node) {
  proved require permits_node(@policy, node)

  edit children = @stack[@stack.size - 1].children
  if node is :text(more, more_purpose) and edit children.last() is some(:text(text, purpose)) {
    text.add(more)
    if Int(more_purpose) > Int(purpose) { purpose = more_purpose }
  } else {
    children.push(node)
  }
}

fn Builder.continue_line(edit self) {
  if @line is :ended {
    proof elements_are_found(@policy)
    @append(if @policy.elements.has("br") { :element(:br, [], []) } else { :text("\n", :preview) })
  }

  @line = :begun
}

fn Builder.open(edit self, element: Element, take attributes: List<Kept>, mark: Size?) {
  proved require @policy.has_element(element) and permits_attributes(@policy, element, attributes)

  proof repairs_are_allowed(@policy, element)
  if not element.role.is_inline() { @line = :empty }
  if nesting.stops_carrying(element.role) { @carried.clear() }
  inside = @context().inside(element.role)
  font = @font().inside(element, attributes)
  @stack.push(Open {
    element,
    end_key: nesting.end_key(element),
    attributes,
    inside,
    is_implied: mark is none,
    mark: mark else 0,
    latest_mark: max(mark else 0, @stack[@stack.size - 1].latest_mark),
    shown_before: @shown,
    font,
  })
}

fn Builder.reopen_carried(edit self) {
  while @carried.take_outermost(is_too_deep: @stack.size >= max_phrase_depth) is some(format) {
    @open(format.element, format.attributes, format.mark)
  }
}

// Opens and closes elements until one with this role can go next.
fn Builder.make_room(edit self, role: Role) {
  proved require @policy.has_room_for(role)
  claim @context().repair_for(role) is none

  if @stack[@stack.size - 1].is_implied and nesting.ends_implied(@context().parent, role) {
    @close()
  }

  while @context().repair_for(role) is some(repair) {
    match repair {
      :close_parent => @close()
      :open(element) => @open(element, [], mark: none)
    }
  }
}

// Closes the innermost element, and any that were only waiting for it.
fn Builder.close(edit self) {
  loop {
    if @stack.size == 1 { panic("the frame can't be closed") }
    var closed = @stack.pop() else panic("the frame is always open")
    role = closed.element.role
    if not role.is_inline() { @line = :empty }
    if @stack.size < max_phrase_depth and not @skipped.is_empty() { @skipped.clear() }
    @font().resume(closed.font, role, closed.latest_mark, closed.is_ended)

    if nesting.stops_carrying(role) { @carried.clear() }
    if not closed.is_ended { @note_unclosed(closed) }

    if not closed.is_needless(@shown) {
      // Most have one child, and spare room would be most of the tree.
      closed.children.shrink_to_fit()
      @append(:element(closed.element, closed.attributes, closed.children))
    }

    if not @stack[@stack.size - 1].is_ended { return }
  }
}

// Takes an element that was closed with no end tag.
inline fn Builder.note_unclosed(edit self, closed: Open) {
  proved require @policy.has_element(closed.element) and closed.obeys(@policy)

  if not closed.is_implied {
    @unclosed.add(closed.element)
    @carried.add(closed.element, closed.attributes, closed.mark)
  }

  // A part that has no tags relies on its table's end tag.
  if closed.element is :table { @unclosed.add_all(@implied_parts) }
}

// Whether a repair opened it for nothing. A cell that was opened for a stray tag would push its
// row's real cells aside, so it has to show something.
fn Open.is_needless(self, shown: Int) -> Bool {
  @is_implied and (if @element is :td { @shown_before == shown } else { @children.is_empty() })
}

// Returns the position in the stack of the element that this end tag closes.
fn Builder.find_open(self, element: Element) -> Size? {
  claim if result is some(position) { 1 <= position < @stack.size }

  key = nesting.end_key(element)
  for position in reverse 1..@stack.size {
    open = @stack[position]
    if open.end_key == key and not open.is_ended { return position }
    if nesting.shields(open.element.role, element.role) { return none }
  }

  none
}
