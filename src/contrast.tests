import ./drawing { Word }

fn ratio(a: Color, b: Color) -> F64 {
  Word { text: "", color: a, behind: b, is_hidden: false }.contrast() else panic("both are known")
}

fn color(name: Str) -> Color { colors.parse(name) else panic("that isn't a color") }

test "the model gives the published ratios" {
  expect ["#000", "#24452b", "#777", "#ccc", "#ddd", "#f4f4f4"].map(
    name => ratio(color(name), white).to_fixed(2)
  ) == ["21.00", "10.71", "4.48", "1.61", "1.36", "1.10"]
}

test "the limit is between two neighboring grays" {
  expect not is_too_low(color("#d2d2d2"), white) and is_too_low(color("#d3d3d3"), white)
}

test "whole numbers agree with WCAG's formula" (a: [u8; 3], b: [u8; 3]) {
  (first, second) = (colors.rgb(a[0], a[1], a[2]), colors.rgb(b[0], b[1], b[2]))
  expect is_too_low(first, second) == (ratio(first, second) < 1.5)
  expect ratio(opposite(first), first) >= 4.5
}

test "a color shows what's under it unless it's opaque" {
  expect over(color("#00000080"), white) == color("#7f7f7f")
  expect over(color("transparent"), color("red")) == color("red")
  expect over(black, none) == black
  expect over(color("#00000080"), none) is none and over(none, white) is none
}
