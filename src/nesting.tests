test "any element has a place within a few repairs of an empty message" {
  element = each(Element.all)
  var context = Context {}, opened = 0
  while context.repair_for(element.role) is some(repair) {
    expect opened < 3
    :open(implied) = repair else panic("there's nothing to close")
    expect context.repair_for(implied.role) is none
    context = context.inside(implied.role)
    opened += 1
  }
}

test "an item may be wrapped in a div, but a second one closes the first" {
  list = Context {}.inside(:list)
  expect list.inside(:division).repair_for(:item) is none
  expect list.inside(:item).inside(:division).repair_for(:item) == :close_parent
}

test "a cell starts afresh" {
  cell = Context {}
    .inside(:link)
    .inside(:list)
    .inside(:table)
    .inside(:row_group)
    .inside(:row)
    .inside(:cell)
  expect cell.repair_for(:link) is none and cell.repair_for(:item) == :open(:ul)
}

test "an end tag ends only its own element, or another heading or cell" {
  (open, end_tag) = (each(Element.all), each(Element.all))
  is_mixed_up = open.role == end_tag.role and open.role is :heading | :cell
  expect (end_key(open) == end_key(end_tag)) == (open == end_tag or is_mixed_up)
}
