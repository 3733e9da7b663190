// Tries the whole cleaner on examples of words that are in nearly the color of what's behind them.

import ./drawing { word, words_in }
import ./helpers { kept, removed, without }
import ./policy { Allowlist }

// Whether the words come out readable, with one repair in the report.
fn is_repaired(message: Str, text: Str, allowlist: Allowlist = Allowlist.everything()) -> Bool {
  word(kept(message, allowlist), text).is_readable()
    and removed(message, allowlist).count("unreadable") == 1
}

test "a button that loses its gradient can be read" {
  message = `<a href="https://a.example/reset" `
    + `style="background:linear-gradient(135deg,#667eea,#764ba2);color:#fff">Reset password</a>`
  expect is_repaired(message, "Reset password")
  expect kept(message).starts_with(`<a href="https://a.example/reset" `)
  expect kept(message).ends_with(">Reset password</a>")
  expect removed(message).starts_with("1 style background: bad_value")
}

test "a headline that loses its picture can be read" {
  message = `<body bgcolor="#f4f4f4"><table><tr><td background="https://a.example/hero.jpg">`
    + `<h1 style="color:white">Winter sale</h1></td></tr></table></body>`
  expect is_repaired(message, "Winter sale")
  expect kept(message).contains("<td><h1 ") and kept(message).contains(">Winter sale</h1></td>")
}

test "a button that loses its style sheet can be read" {
  message = `<style>[class=button]{background:#06c}</style>`
    + `<a class="button" href="https://a.example/pay"><font color="#FFFFFF">Pay now</font></a>`
  expect is_repaired(message, "Pay now")
  expect kept(message).starts_with(`<a href="https://a.example/pay" `)
  expect kept(message).ends_with(">Pay now</font></a>")
}

test "words that inherit a repaired color keep the one that they had" {
  message = `<div style="background:url(https://a.example/sky.jpg);color:rgb(255,255,255)">`
    + `Hello<p style="background:#000">there</p></div>`
  expect is_repaired(message, "Hello")
  expect word(kept(message), "there").colors() == "#ffffff on #000000"
}

test "words that lose their color to a missing end tag can be read" {
  message = `<table><tr><td style="font-size:0;background:#000;color:#fff">`
    + `<div style="font-size:16px">Sold out</div><td>Back soon</table>`
  expect word(kept(message), "Sold out").is_readable()
  expect word(kept(message), "Back soon").colors() == "#000000 on #ffffff"
}

test "only a contrast below 1.5 is repaired" {
  message = `<div style="background:#24452b url(https://a.example/b.jpg);color:#fff">Hi</div>`
    + `<p style="color:#ccc">Small print</p><p style="color:#ddd">Fainter</p>`
  expect is_repaired(message, "Fainter")
  expect kept(message).starts_with(
    `<div style="background:#24452b;color:#fff;">Hi</div><p style="color:#ccc;">Small print</p>`
  )
}

test "a hidden preview stays as it is" {
  message = `<div style="display:none;color:#fff">Preview</div>`
    + `<div style="font-size:1px;color:#fff">Preview</div><p>Hi</p>`
  expect kept(message) == message.replace("#fff", "#fff;")
  expect removed(message) == ""
}

test "words that lose their color to the allowlist can be read" {
  message = `<div style="background:#000;color:#fff">Hi</div>`
  allowlist = without(attributes: "color", properties: "color")
  expect is_repaired(message, "Hi", allowlist)
  expect not kept(message, allowlist).replace("background-color:", "").contains("color")
}

test "a link is blue unless it says otherwise" {
  expect is_repaired("<p style=background:#00f;color:#fff>a <a href=https://a>b</a>", "b")
  expect removed("<p style=color:#fff><a href=https://a>b</a>") == ""
}

test "spaces aren't words" {
  expect removed("<p style=color:#fff> &nbsp;&zwnj;&#847;&shy;&#8199;\n</p>") == ""
}

test "a refused image's description is words" {
  expect is_repaired("<p style=color:#fff><img src=logo.png alt=Logo></p>", "[Logo]")
}

test "a repair doesn't bring out hidden words" {
  markup = kept("<p style=color:#fff>a<b style=font-size:1px>b</b><i style=display:none>c</i></p>")
  expect word(markup, "b").colors() == "#ffffff on #ffffff"
  expect markup.contains(`<i style="display:none;">c</i>`)
}

test "white words can be read beside a colored column" {
  message = `<table><col bgcolor="#eeeeee"><col>`
    + `<tr><td>Total</td><td style="color:#fff">$40</td></tr></table>`
  expect kept(message).starts_with("<table><colgroup><col/><col/></colgroup>")
  expect words_in(kept(message)).all(each => each.colors() == "#000000 on #ffffff")
  expect removed(message) == "1 attribute bgcolor: could_hide, 1 style color: unreadable"
}

test "a column loses its background, so its table's words are checked like any others" {
  (attribute, removal) = each(
    ("bgcolor=#000", "1 attribute bgcolor: could_hide"),
    ("style=background:#000", "1 style background: could_hide"),
    ("style=background-color:#000", "1 style background-color: could_hide"),
  )
  column = "<{each("col", "colgroup")} {attribute}>"
  expect removed("<table>{column}<td>a") == removal
  expect is_repaired("<table>{column}<td style=color:#fff>a", "a")
  expect is_repaired("<table>{column}<td style=color:#fff bgcolor=#fff>a", "a")
  expect is_repaired("<table><col width=9><td style=color:#fff>a", "a")
}

test "a repair uses the best way that the allowlist leaves" {
  message = "<table><td bgcolor=#000>a</table>"
  cell = each(
    (Allowlist.everything(), `<td bgcolor="#000" style="color:#ffffff;">a</td>`),
    (without(attributes: "style"), `<td bgcolor="#000"><font color="#ffffff">a</font></td>`),
    (
      without(attributes: "color", properties: "color"),
      `<td bgcolor="#000" style="background-color:#ffffff;">a</td>`,
    ),
    (
      without(attributes: "color", properties: "color background-color"),
      `<td bgcolor="#000" style="background:#ffffff;">a</td>`,
    ),
    (without(attributes: "color style"), `<td bgcolor="#ffffff">a</td>`),
  )
  expect kept(message, cell.0).contains(cell.1) and is_repaired(message, "a", cell.0)
}

test "with only bgcolor, a cell turns white and the other cells keep their colors" {
  message = "<table bgcolor=#00f><td><p>a <a href=https://a>b</a></p><table><td>c</table><td>d"
  expect words_in(kept(message, without(attributes: "color style"))).map(each => each.colors())
    == ["#000000 on #ffffff", "#0000ee on #ffffff", "#000000 on #0000ff", "#000000 on #0000ff"]
}

test "a background doesn't follow its words to their new color" {
  expect word(kept("<p style=color:navy;background:currentcolor>a"), "a").colors()
    == "#ffffff on #000080"

  message =
    "<div style=color:#0001>a<div style=background:buttonface><p style=background:currentcolor><b>b"
  expect word(kept(message), "b").colors() == "? on ?"
}

test "with only bgcolor, a block in an inline cell is readable too" {
  allowlist = without(attributes: "color", properties: "color background background-color")
  expect is_repaired(
    "<table bgcolor=#000><td bgcolor=#fff style=display:inline><p>a",
    "a",
    allowlist,
  )

  inner = "<table><td bgcolor=#000>a<table bgcolor=#fff><td bgcolor=#000 style=display:inline><p>b"
  expect word(kept(inner, allowlist), "b").is_readable()
}

test "white words are left alone on each part of a table that can be dark" {
  (group, cell) = (each("thead", "tbody", "tfoot"), each("td", "th"))
  dark = each("table", group, "tr", cell)
  message =
    "<table><{group}><tr><{cell} style=color:#fff>a".replace("<{dark}", "<{dark} bgcolor=#222")
  expect word(kept(message), "a").colors() == "#ffffff on #222222" and removed(message) == ""
}

test "Outlook's color for words is black" {
  message = `<div style="background:#000"><span style="color:windowtext">Total</span></div>`
  expect is_repaired(message, "Total")
  expect word(kept(message), "Total").colors() == "#ffffff on #000000"

  expect kept(`<p style="color:windowtext">Hi</p>`) == `<p style="color:windowtext;">Hi</p>`
  expect removed(`<p style="color:windowtext">Hi</p>`) == ""
}
