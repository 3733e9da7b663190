// Tries the whole cleaner on words that a refused value would have revealed.

import ./trying { kept, removed }

fn styled(style: Str) -> Text { "<div style=\"{style}\">A</div>" }

test "words show when the value that revealed them is refused" {
  message = styled("display:none;display:var(--x,block)")
  expect kept(message) == "<div>A</div>"
  expect removed(message) == "1 style display: bad_value, 1 style display: could_hide"

  clipped = styled("max-height:0;overflow:hidden;max-height:calc(100px)")
  expect kept(clipped) == styled("overflow:hidden;")
  expect removed(clipped) == "1 style max-height: bad_value, 1 style max-height: could_hide"
}

test "a hiding value that won stays" {
  message = styled("display:none!important;display:var(--x,block)")
  expect kept(message) == styled("display:none;")
    and removed(message) == "1 style display: bad_value"
}

test "so does one that hides nothing, or that a browser wouldn't have overridden" {
  message = each(
    styled("width:0;width:calc(9px)"),
    styled("overflow:hidden;max-height:40px;max-height:calc(90px)"),
    "<span style=overflow:hidden;width:0;width:calc(9px)>A</span>",
    styled("display:none;width:calc(9px)"),
    styled("display:none;display:expression(a)"),
    styled(`display:none;display:block\9`),
    styled("overflow:hidden;height:0;height:-1px"),
  )
  expect not removed(message).contains("could_hide")
}
