import ./drawing { word }
import ./helpers { kept, removed }

test "a well-formed message may hide its preview" {
  expect kept("<div style=display:none>a</div><p>b") == `<div style="display:none;">a</div><p>b</p>`
}

test "an unclosed preview doesn't hide the message" {
  message = "<div style='display:NONE;color:#fff;margin:0'>a<p>b</p>"
  expect kept(message) == `<div style="margin:0;">a<p>b</p></div>`
  expect removed(message) == "1 style display: could_hide, 1 style color: could_hide"
}

test "nor does one that took another's end tag" {
  expect kept("<div style=color:red><div style=font-size:0>a<p>b</p></div>")
    == `<div style="color:red;"><div>a<p>b</p></div></div>`
}

test "an unclosed font of 2px or less hides nothing, however it's written" {
  size =
    each("0", "0px", "0PT", "0em", "0%", "0.0rem", ".5px", "1px", "1.5pt", "2px", ".1em", "12%")
  style = each("font-size:{size}", "font:{size}/0 a", "font:bold {size} Arial")
  expect kept("<div style='{style}'>a<p>b</p>") == "<div>a<p>b</p></div>"
  expect removed("<div style='{style}'>a<p>b</p>") == "1 style {style.cut(':').0}: could_hide"
}

test "a font that isn't tiny where it stands is kept" {
  message = each(
    "<div style=font-size:2.1px>a",
    "<div style=font-size:1>a",
    "<center style=font-size:90px><div style=font-size:.1em>a</center>",
    "<center style=font-size:0><div style=font-size:100%;color:red>a</center>",
  )
  expect removed(message) == ""
  expect kept("<p style='display:none;font:9px a'>b") == `<p style="font:9px a;">b</p>`
}

test "unclosed small print doesn't shrink to nothing" {
  expect not word(kept("<span style=font-size:80%>a".repeat(20) + "<br>b"), "b").is_hidden
}

test "a preview doesn't hide the message while it waits for an unclosed block" {
  expect kept("<span style=display:none><div>a</span>b") == "<span><div>ab</div></span>"
}

test "nor once it has taken the end tag of another kind of cell or heading" {
  expect not word(kept("<table><td><table><th style=display:none>a<br>b</td>"), "b").is_hidden
  expect not word(kept("<h1><b><h2 style=display:none>a<br>b</h1>"), "b").is_hidden
}

test "words aren't left in the tiny font between columns" {
  message =
    "<center style=font-size:0;color:red><a>a<div style=font-size:16px><a>b</a></div></center>"
  expect kept(message)
    == `<center style="color:red;"><a>a<div style="font-size:16px;"></div></a><a>b</a></center>`
  expect removed(message).ends_with("1 style font-size: could_hide")
}

test "that font is kept if it holds only spaces and previews" {
  preview = each("&nbsp;", "<i style=display:none>a</i>", "<i style=font-size:1px>a</i>")
  expect removed("<center style=font-size:0>{preview}<p style=font-size:16px>b</center>") == ""
}

test "a preview that's shown loses whatever would squash it" {
  expect kept("<p style=display:none;font-size:9px;line-height:0;height:0;width:0;max-width:0>a")
    == "<p>a</p>"
}

test "words are brought out of every tiny font that's set back around them" {
  column = "<a>a<div style=font-size:16px><a>b</a></div>"
  message = "<center style=font-size:0><section style=font-size:0>{column}</section></center>"
  expect not word(kept(message), "b").is_hidden
}

test "a dark cell keeps its light words when another has no end tag" {
  message = `<table><tr><td style="font-size:0;background:#333;color:#fff">`
    + `<div style="font-size:16px">Sold out</div></td><td>Back soon</table>`
  expect word(kept(message), "Sold out").colors() == "#ffffff on #333333"
}

test "an unclosed box for a picture doesn't draw the message's lines on top of each other" {
  message = "<div style=line-height:0;width:600px><img src=cid:1><p>a<br>b</p>"
  expect kept(message) == `<div style="width:600px;"><img src="/proxy"/><p>a<br/>b</p></div>`
  expect removed(message) == "1 style line-height: could_hide"
}

test "a tiny line height is kept if no words are drawn at it" {
  contents = each(
    "<img src=cid:1>&nbsp;",
    "<p style=line-height:20px>a</p>",
    "<p style='font:16px a'>a</p>",
    "<p style=font-size:1px>a</p>",
    "<p style=display:none>a</p>",
  )
  expect removed("<div style=line-height:0>{contents}") == ""
}

test "light words get their color back on a dark box further in, and the report says so" {
  message = "<div style=font-size:0;color:#fff><p style=background:#333>a</p>"
  expect kept(message) == `<div><p style="background:#333;color:#ffffff;">a</p></div>`
  expect removed(message) == "1 style font-size: could_hide, 2 style color: could_hide"
}

test "words keep a readable color of their own inside an element that's stopped from hiding" {
  sale = each(
    `<p style="font-size:16px;color:#c00">Sale</p>`,
    `<p style="font-size:16px;color:#c00"><b>Sale</b></p>`,
    `<p style="font-size:16px"><font color="#c00">Sale</font></p>`,
  )
  message = `<div style="font-size:0;color:#333">` + sale
  expect word(kept(message), "Sale").colors() == "#cc0000 on #ffffff"
  expect not word(kept(message), "Sale").is_hidden
}
