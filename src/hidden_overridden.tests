// Tries the whole cleaner on words that a refused value would have revealed.

import random
import ./helpers { kept, removed }

fn styled(style: Str) -> Text { "<div style=\"{style}\">A</div>" }

test "words show when the value that revealed them is refused" {
  message = styled("display:none;display:var(--x,block)")
  expect kept(message) == "<div>A</div>"
  expect removed(message) == "1 style display: bad_value, 1 style display: could_hide"

  clipped = styled("max-height:0;overflow:hidden;max-height:calc(100px)")
  expect kept(clipped) == styled("overflow:hidden;")
  expect removed(clipped) == "1 style max-height: bad_value, 1 style max-height: could_hide"
}

test "a sheet's important value is overridden only by another that's important" {
  message = `<style>.a{DISPLAY:none ! IMPORTANT}</style>`
    + `<div class=a style="display:var(--x)!important">A</div>`
  refusals =
    "1 element style: could_cover, 1 attribute class: could_cover, " + "1 style display: bad_value"
  expect kept(message) == "<div>A</div>"
  expect removed(message) == "{refusals}, 1 style display: could_hide"

  weaker = message.replace("!important", "")
  expect kept(weaker) == styled("display:none;") and removed(weaker) == refusals
}

test "a hiding value that won stays" {
  message = styled("display:none!important;display:var(--x,block)")
  expect kept(message) == styled("display:none;")
    and removed(message) == "1 style display: bad_value"
}

test "so does one that hides nothing, or that a browser wouldn't have overridden" {
  message = each(
    styled("width:0;width:calc(9px)"),
    styled("overflow:hidden;max-height:40px;max-height:calc(90px)"),
    "<span style=overflow:hidden;width:0;width:calc(9px)>A</span>",
    styled("display:none;width:calc(9px)"),
    styled("display:none;display:expression(a)"),
    styled(`display:none;display:block\9`),
    styled("overflow:hidden;height:0;height:-1px"),
  )
  expect not removed(message).contains("could_hide")
}

type Value = hides | shows | refused | ignored

fn Value.spelled(self, property: Str) -> Str {
  match self {
    :hides => if property == "display" { "NONE" } else { "1px" }
    :shows => if property == "display" { "block" } else { "500px" }
    :refused => if property == "display" { "var(--x, block)" } else { "Calc(500px + -1px)" }
    :ignored => "null"
  }
}

test "words are hidden just if a hiding value won, and no other is lost without need" (seed: Int) {
  var rng = random.new(seed +% each(0..10))
  property = each("display", "height", "max-height", "width")
  sent = List.filled_by(1 + rng.below(5), _ => (Value.all[rng.below(4)], rng.below(4) == 0))
  written = sent.map(((value, is_important)) => {
    "{property}:{value.spelled(property)}{if is_important { "!important" } else { "" }};"
  })

  in_sheet = rng.below(written.size + 1)
  markup = "<style>div\{overflow:hidden;{written[..in_sheet].join("")}}</style>"
    + styled(written[in_sheet..].join(""))

  // These go from the weakest to the strongest.
  values = sent.sorted_by(each => each.1).map(each => each.0).filter(value => value is not :ignored)
  cleaned = kept(markup)
  left = cleaned.split(';')
    .filter_map(each => each.strip_prefix("{property}:"))
    .filter(each => each != "null")
  is_hidden = left.last() == Value.hides.spelled(property)
  expect is_hidden == (values.last() == :hides)

  would_hide = values.last_where(value => value is not :refused) == :hides
  expect removed(markup).contains("could_hide") == (would_hide and not is_hidden)
  expect left.count(each => each == Value.shows.spelled(property))
    == values.count(each => each is :shows)
}
