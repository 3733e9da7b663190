// Tries the whole cleaner on white words whose background a browser may ignore.

import random { Rng }
import ./drawing { malformed_colors, word }
import ./helpers { kept, pick_text, removed }

fn on(background: Str) -> Text {
  `<p style="color:#fff;background:` + background + `">Sale</p>`
}

test "a background keeps its color without its pictures, with no spaces around them" {
  (sent, left) = each(
    (
      "url(a.png) left top no-repeat,url(b.png) right bottom no-repeat #000",
      "left top no-repeat, right bottom no-repeat #000",
    ),
    ("url(a.png)#000", "#000"),
    ("url(a.png) , url(b.png) #000", "#000"),
    ("url(a.png) center / calc(50%) no-repeat #000", "no-repeat #000"),
  )
  expect kept(on(sent)) == on("{left};") and removed(on(sent)) == "1 style background: could_load"
}

test "a malformed color is no background" {
  color = each("rgba(0,0,0,0,5)", "rgba(#000,.5)")
  message = `<div style="color:#fff;background:url(dark.jpg)"><p style="background:`
    + color
    + `">Sale</p></div>`
  expect kept(message).contains("{color};color:#000000;\">Sale")
  expect removed(message) == "1 style background: could_load, 1 style color: unreadable"
}

// Returns one of the choices, which have bars between them.
fn valid_layer(edit rng: Rng, is_last: Bool) -> List<Text> {
  position = pick_text(
    edit rng,
    "||top|left top|0 50%|right 5px bottom 5px|-5px|top -5px left 0|left -5px|calc(1px + 1%) top",
  )
  size = pick_text(edit rng, "|| / cover| / 50% auto| / min(5px, 9%)| / auto calc(5px)")
  var parts: List<Text> = [
    pick_text(edit rng, `url(a.png)|URL('a, b#c)')|linear-gradient(#111, rgb(0,0,0) 50%)|none`),
    if position.is_empty() { "" } else { position + size },
    pick_text(edit rng, "||no-repeat|round no-repeat|repeat-x"),
    pick_text(edit rng, "||fixed"),
    pick_text(edit rng, "||border-box"),
    if is_last {
      pick_text(edit rng, "#000|black|rgb(0, 0, 0)|rgb(0 0 0 / 1)")
    } else {
      ""
    },
  ]
  rng.shuffle(edit parts)
  parts.filter(part => not part.is_empty())
}

// Leaves out some of the spaces that CSS doesn't need.
fn spaced(parts: [Text], edit rng: Rng) -> Text {
  var value = ""
  for part in parts {
    may_touch = value.ends_with(")") or value.ends_with(",") or part[0] is '#' | ','
    value.add(if may_touch and rng.below(2) == 0 { copy part } else { " {part}" })
  }

  if rng.below(2) == 0 { value.replace(" / ", "/") } else { value }
}

test "any valid background stays valid and keeps its color" (seed: Int) {
  var rng = random.new(seed +% each(0..10)), parts = List<Text>()
  for _ in 0..rng.below(3) { parts.append(valid_layer(edit rng, is_last: false) + [","]) }
  parts.append(valid_layer(edit rng, is_last: true))

  message = on(spaced(parts, edit rng))
  expect word(kept(message), "Sale").colors() == "#ffffff on #000000"
  expect not removed(message).contains("unreadable")
}

test "words are recolored just where a browser ignores their background" (seed: Int) {
  var rng = random.new(seed +% each(0..30))
  var parts = List.filled_by(
    rng.below(6),
    _ => pick_text(
      edit rng,
      "left|right|top|center|0|5px|/|/|,|auto|cover|no-repeat|repeat-x|fixed|border-box|none|inherit",
    ),
  )
  parts.insert(rng.below(parts.size + 1), pick_text(edit rng, "#000|rgb(0,0,0)"))

  message = on(spaced(parts, edit rng).trim())
  is_ignored = word(message, "Sale").has_vanished()
  expect word(kept(message), "Sale").is_readable()
  expect removed(message).contains("unreadable") == is_ignored
}

test "a malformed color leaves whichever was there before" {
  (property, color) = (each("color", "background", "background-color"), each(malformed_colors))
  before = each("color:#fff", "color:#fff;background:#000", "background:#000")
  message = "<p style='{before};{property}:{color}'>Sale</p>"
  expect word(kept(message), "Sale").is_readable()
  expect removed(message) == removed("<p style='{before}'>Sale</p>")
}
