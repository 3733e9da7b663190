// Tries the whole cleaner on white words whose background a browser may ignore.

import ./trying { kept, removed }

fn on(background: Str) -> Text {
  `<p style="color:#fff;background:` + background + `">Sale</p>`
}

test "a background keeps its color without its pictures, with no spaces around them" {
  (sent, left) = each(
    (
      "url(a.png) left top no-repeat,url(b.png) right bottom no-repeat #000",
      "left top no-repeat, right bottom no-repeat #000",
    ),
    ("url(a.png)#000", "#000"),
    ("url(a.png) , url(b.png) #000", "#000"),
    ("url(a.png) center / calc(50%) no-repeat #000", "no-repeat #000"),
  )
  expect kept(on(sent)) == on("{left};") and removed(on(sent)) == "1 style background: could_load"
}

test "a malformed color is no background" {
  color = each("rgba(0,0,0,0,5)", "rgba(#000,.5)")
  message = `<div style="color:#fff;background:url(dark.jpg)"><p style="background:`
    + color
    + `">Sale</p></div>`
  expect kept(message).contains("{color};color:#000000;\">Sale")
  expect removed(message) == "1 style background: could_load, 1 style color: unreadable"
}
