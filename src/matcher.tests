// Each word of `elements` is a depth and then the element's features, as in `2p.note`. Shows the
// rules that match each.
fn matches(sheet: Str, elements: Str) -> Text {
  var matcher = Matcher(sheets.parse(sheet, 800).rules), steps = Budget(999), shown = List<Text>()
  for element in elements.words() {
    selector = selectors.parse(element[1..]) else panic("an element is written as a selector")
    shown.push("{matcher.next(element[0] - '0', selector.parts[0].features, edit steps)}")
  }

  shown.join("")
}

test matches {
  `p.a{x} .a.b{x} *{x}`, "0p 0p.a 0i.a.b.a" => "[2][2, 0][2, 1]"
  `#a{x} .b{x} p{x} .b{x}`, "0p.b#a"        => "[2, 1, 3, 0]"
  `p, #a, *{x} .b{x}`, "0p.b#a 0p.b"        => "[1, 0][0, 1]"
  `i i{x}`, "0i 1b 2i 0i"                   => "[][][0][]"
  `i > b{x}`, "0i 1u 2b 1i 2b 1b 0b"        => "[][][][][0][0][]"
  `p > i b{x}`, "0p 1i 2i 3b 1u 2i 3b"      => "[][][][0][][][]"
}

test "it stops when its steps run out" {
  expect matches(`*{x}`.repeat(20), "0p ".repeat(20)) fails budget.OverLimit {}
  expect matches(`.a p{x}`.repeat(200), "0p ".repeat(200)) succeeds
}
