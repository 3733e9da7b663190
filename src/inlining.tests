// Tries examples of style sheets, mostly on the whole cleaner.

import ./cleaner { Limits }
import ./drawing { shown_words, word }
import ./helpers { kept, removed }
import ./policy { Allowlist, Policy }

const sheet_removed = "1 element style: could_cover"

test "Outlook's paragraphs and links keep their look" {
  message = `<style><!-- p.MsoNormal, li.MsoNormal {margin:0in} a:link {color:#0563C1} --></style>`
    + `<p class=MsoNormal>See <a href="https://a.example/">this</a></p><p class=msonormal>Bye</p>`
  expect kept(message).starts_with(`<p style="margin:0in;">See `)
  expect word(kept(message), "this").colors() == "#0563c1 on #ffffff"
  expect kept(message).ends_with("<p>Bye</p>")
  expect removed(message) == "{sheet_removed}, 2 attribute class: could_cover"
}

test "what's important wins, then an element's own style, and then the more specific rule" {
  message = `<p id=a class="b c" style="color:green;margin-top:4px;padding:1px">Hi</p><style>`
    + `#a{color:red;text-align:right} .b.c{text-align:left;margin:9px} p{padding:2px !important}</style>`
  expect kept(message)
    == `<p style="text-align:left;margin:9px;color:red;text-align:right;`
      + `color:green;margin-top:4px;padding:1px;padding:2px;">Hi</p>`
  expect kept(`<style>#a{color:red!important}</style><p id=a style=color:green!important>`)
    == `<p style="color:red;color:green;"></p>`
}

test "a sheet beats attributes" {
  message = `<style>body,td{background:#eee} font{color:#060}</style>`
    + each("<body bgcolor=red>", "<td bgcolor=red>")
    + "<font color=red>a"
  expect word(kept(message), "a").colors() == "#006600 on #eeeeee"
}

test "elements that are removed or missing count in matching" {
  message = `<style>main > p, p:hover {color:#c00} body .x b {color:#060}</style>`
    + `<main class=x><p>One</p><div><p>Two <b>three</b></p></div></main><p><b>Four</b></p>`
  expect kept(message)
    == `<p style="color:#c00;">One</p>`
      + `<div><p>Two <b style="color:#060;">three</b></p></div><p><b>Four</b></p>`
  expect removed(message)
    == "{sheet_removed}, 1 style p:hover: not_allowed, 1 element main: not_allowed"
}

fn shown_at(pane_width: Pixels, message: Str) -> List<Text> {
  policy = Policy(Allowlist.everything())
  shown_words(cleaner.clean(message, policy, Limits {}, _ => :description, pane_width).html)
}

test "a newsletter shows the version that fits the pane" {
  message = `<style>.phone{display:none} @media only screen and (max-width:480px)`
    + `{.phone{display:block} .wide{display:none}} @media print{div{display:none}}</style>`
    + "<div class=wide>Wide</div><div class=phone>Phone</div>"
  expect shown_words(kept(message)) == ["Wide"]
  expect shown_at(481, message) == ["Wide"] and shown_at(480, message) == ["Phone"]
  expect shown_at(each(480, 800), message.trim_suffix("</div>")) == ["Wide", "Phone"]
}

test "a sheet's media attribute is a query too" {
  message = `<style media="(max-width:480px)">p, p:hover{display:none}</style><p>a</p>`
  expect shown_at(480, message) == [] and shown_at(481, message) == ["a"]
  expect removed(message) == sheet_removed
}

test "a button keeps its colors, and nothing that's forbidden" {
  message = `<style>@import url(https://t.example/a.css); *{position:fixed} `
    + `.btn{background:#06c url(https://t.example/b.png);color:#fff}</style>`
    + `<a class=btn href="https://a.example/">Pay</a>`
  var allowlist = Allowlist.everything()
  markup = cleaner.clean(message, Policy(allowlist), Limits {}, _ => panic("it was asked")).html
  expect word(markup, "Pay").colors() == "#ffffff on #0066cc"
  expect not markup.contains("position") and not markup.contains("t.example")
  expect removed(message)
    == "{sheet_removed}, 1 style @import: could_load, "
      + "1 attribute class: could_cover, 1 style position: could_cover, 1 style background: could_load"

  allowlist.properties.retain(name => name != "background")
  expect word(kept(message, allowlist), "Pay").colors() == "#000000 on #ffffff"
  expect removed(message, allowlist).ends_with("unreadable")
}

test "a refused declaration is reported once for each kept element that its rule matches" {
  message =
    `<style>p, .a, img{top:0} i{left:0}</style><p class=a><p><nav class=a><img><img src=cid:1>`
  expect removed(message).contains("3 style top: could_cover")
    and not removed(message).contains("left")
  expect removed(message, Allowlist { ..Allowlist.everything(), attributes: [] })
    .contains("2 attribute style: not_allowed")
}

test "sizes are guessed only if a rule that has one was skipped" {
  message = `<style>.cols{font-size:0} .col{font-size:14px} pre{height:200px;overflow:auto}</style>`
    + "<div class=cols><div class=col>Left</div><div class=pre>Preview</div></div><pre>Log</pre>"
  expect kept(message)
    == `<div style="font-size:0;"><div style="font-size:14px;">Left</div>`
      + "<div>Preview</div></div><pre>Log</pre>"
  expect shown_words(kept(message.replace(`.col{`, `[class=col]{`))) == ["Left", "Preview", "Log"]
}

test "that guess reaches as far as the sheet does, so also the words before it" {
  message = "<div class=cols><div class=col>Left</div></div>"
    + `<style>.cols{font-size:0} [class=col]{font-size:14px}</style>`
  expect shown_words(kept(message)) == ["Left"]
}

test "a part of a table that has no tags is styled, and hides nothing if its table is unclosed" {
  message =
    `<style>table > tbody{display:none} tr{color:red} table > tr{margin:0}</style><table><td>a</td>`
  expect kept("{message}</table>b")
    == `<table><tbody style="display:none;"><tr style="color:red;"><td>a</td></tr></tbody></table>b`
  expect shown_words(kept("{message}b")) == ["a", "b"]
}

test "nor are its words left in a tiny font if it loses its size" {
  message =
    `<style>table{font-size:0} tbody{font-size:calc(9px)}</style><table><tr><td>a</td></tr></table>`
  expect shown_words(kept(message)) == ["a"]
}

test "a format that's carried on keeps its style, and still counts in matching" {
  expect kept(`<style>.a b{color:red} b > i{margin:0}</style><p class=a><b>c<p><i>d`)
    .ends_with(`<p><b style="color:red;"><i style="margin:0;">d</i></b></p>`)
}

test "a body is styled wherever its tag is, and a name is decoded on both sides" {
  expect kept(`<p>a</p><body class="b&amp;c"><style>.b\&c, .b\&c p, br{margin:0}</style></br>`)
    == `<p style="margin:0;">a</p><div style="margin:0;"><br style="margin:0;"/></div>`
}

const debris: List<Text> = [
  "'",
  `"`,
  "(",
  ")",
  "[",
  "]",
  `{`,
  "}",
  `\`,
  "/",
  "*",
  "/**/",
  "\n",
  "\u{1}",
  "\u{c}",
  "url(",
  ";",
  "é",
]

test "nothing in a sheet swallows an element's own style" (pieces: List<u8>) {
  junk = pieces.map(piece => debris[Int(piece) % debris.size]).join("")
  expect kept("<style>p\{font-family:{junk}}</style><p style='margin:/**/0'>")
    .ends_with(`margin:0;"></p>`)
}

test "sheets may reach their limits, but not pass them" {
  message = skim.read(`<style media=all>p{a:b}</style><p><p><style>i{}</style>`, 99)
  limits = SheetLimits { max_sheet_bytes: 12, max_steps: 20, max_added_bytes: 8 }
  expect work_out(message, 800, limits) succeeds
  expect work_out(message, 800, SheetLimits { ..limits, max_sheet_bytes: 11 }) fails OverLimit {}
  expect work_out(message, 800, SheetLimits { ..limits, max_steps: 19 }) fails OverLimit {}
  expect work_out(message, 800, SheetLimits { ..limits, max_added_bytes: 7 }) fails OverLimit {}
}

test "past a limit no sheet applies, and sizes are guessed" {
  message = `<style>p, p:hover{color:red}</style><style>br{font-family:`
    + "a".repeat(9000)
    + "}</style>"
    + "<div style=font-size:0><p>a</p></div>"
    + "<br>".repeat(1000)
  expect kept(message)
    == `<div style="font-size:0;"><p style="font-size:initial;line-height:normal;">a</p></div>`
      + "<br/>".repeat(1000)
  expect removed(message)
    == "1 style : over_limit, 2 element style: could_cover, 1 style font-size: too_small"
}

test "a sheet goes by the same repairs as the markup" {
  expect kept(`<style>h1 i{color:red}</style><h1><i>A</i></h2><i>B</i>`)
    == `<h1><i style="color:red;">A</i></h1><i>B</i>`
  expect kept(`<style>b i{color:red}</style><b><p>One</b> <i>two</i></p><i>three</i>`)
    == `<b><p>One <i style="color:red;">two</i></p></b><i>three</i>`
}
