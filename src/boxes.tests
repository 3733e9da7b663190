import html
import ./helpers { kept, removed, without }

test "what the sender cut off stays cut off" {
  height = each("height", "max-height")
  message = `<div style="` + height + `:0;overflow:hidden">Preview</div><p>Hello</p>`
  expect kept(message) == message.replace("hidden", "hidden;")
  expect removed(message) == ""
}

test "a preview that can't be cut off takes its own room" {
  height = each("height", "max-height")
  message = `<div style="` + height + `:0;overflow:hidden">Preview</div><p>Hello</p>`
  expect kept(message, without(properties: "overflow")) == "<div>Preview</div><p>Hello</p>"
  expect removed(message, without(properties: "overflow"))
    == "1 style overflow: not_allowed, 1 style {height}: could_cover"
  expect kept(message.replace("</div>", "")) == "<div>Preview<p>Hello</p></div>"
}

test "words don't spill out of a box that scrolled, or that has no height" {
  expect kept(`<pre style="height:200px;overflow:auto">Log</pre>`) == "<pre>Log</pre>"
  expect removed(`<pre style="height:200px;overflow:auto">Log</pre>`)
    == "1 style overflow: bad_value, 1 style height: could_cover"
  expect kept(`<div style="height:0;opacity:0">Preview</div>`) == "<div>Preview</div>"
}

test "a box still clips if its overflow was important" {
  message = `<div style="overflow:hidden!important;overflow-y:auto;max-height:40px">A</div>`
  expect kept(message) == `<div style="max-height:40px;overflow:hidden;">A</div>`
  expect removed(message) == "1 style overflow-y: not_allowed"

  weaker = message.replace("!important", "")
  expect kept(weaker) == "<div>A</div>"
  expect removed(weaker)
    == "1 style overflow-y: not_allowed, 1 style overflow: could_hide, "
      + "1 style max-height: could_cover"
}

test "a rule with no words keeps its height" {
  expect kept(`<div style="height:1px;background:#ccc">&nbsp;</div>`)
    == "<div style=\"height:1px;background:#ccc;\">\u{a0}</div>"
}

// Each says whether it leaves the box 2px high or less.
const heights: List<(Text, Bool)> = [
  ("height:0", true),
  ("height:2px", true),
  ("height:1.5PT", true),
  ("height:0%", true),
  ("height:.1em", true),
  ("height:50px;height:0", true),
  ("height:0!important;height:50px", true),
  ("height:0;height:null", true),
  ("height:2.1px", false),
  ("height:200px", false),
  ("height:10%", false),
  ("height:1em", false),
  ("height:0;height:auto", false),
]

// Each says whether `overflow:hidden` is what decides.
const overflows: List<(Text, Bool)> = [
  ("", false),
  ("overflow:hidden", true),
  ("OVERFLOW: Hidden !important;overflow:auto", true),
  ("overflow:auto;overflow:hidden", true),
  ("overflow:hidden;overflow-y:hidden;overflow:clip", true),
  ("overflow:auto", false),
  ("overflow:clip", false),
  ("overflow:hidden auto", false),
  ("overflow-y:scroll", false),
  ("overflow-x:hidden", false),
  ("overflow:hidden;overflow:visible", false),
  ("overflow:hidden;overflow-y:auto", false),
  ("overflow:scroll!important;overflow:hidden", false),
]

// Each says whether it shows words.
const contents: List<(Text, Bool)> = [
  ("a", true),
  ("<p><b>a</b></p>", true),
  ("<img alt=a>", true),
  ("<p style=font-size:0><img alt=a></p>", true),
  ("&nbsp;<br><img src=cid:1>", false),
  ("<p style=display:none>a</p><p style=font-size:1px>a</p>", false),
]

// Returns the properties that the first element has.
fn properties_of(markup: Str) -> List<Text> {
  [:start(tag), ..] = html.tokens(markup) else panic("there's no element")
  (tag.get("style") else "").split(';').map(each => copy each.cut(':').0)
}

test "a box keeps its height just where words can't spill out of it" {
  left_out = each("", "overflow", "max-height")
  (inside, has_words) = each(contents)
  for (height, is_tiny) in heights {
    for (overflow, is_hidden) in overflows {
      message = "<div style='{height};max-height:99px;{overflow}'>{inside}</div>"
      properties = properties_of(kept(message, without(properties: left_out)))
      clips = is_hidden and left_out != "overflow"
      could_spill = has_words and not clips and (is_tiny or overflow != "")
      expect properties.has("overflow") == clips
      expect properties.has("max-height") == (clips and left_out != "max-height")
      expect properties.has("height") != could_spill
      expect removed(message, without(properties: left_out)).contains("style height: could_cover")
        == could_spill
    }
  }
}

test "an unclosed box cuts nothing off, and nothing spills out of it" {
  for (height, _) in heights {
    for (overflow, _) in overflows {
      if overflow == "" { continue }

      markup = kept("<div style='{height};max-height:99px;{overflow}'>a<p>b</p>")
      expect markup == "<div>a<p>b</p></div>"
    }
  }
}

test "a preview that's cut off needs no repair, even beside an unclosed tag" {
  size = each("height:0", "max-height:1px", "max-width:0", "height:0em;padding:0")
  style = "{size};overflow:hidden;color:#fff;line-height:0"
  expect removed("<div style='{style}'>a<img src=cid:1></div><p>b") == ""
}

test "words that a box doesn't cut off are checked like any others" {
  start = each(
    "<span style=height:0;",
    "<td style=height:0;",
    "<div style=height:0;display:table;",
    "<div style=height:0;min-height:20px;",
    "<div style=height:0;padding-bottom:50%;",
    "<div style=height:0;height:auto;",
    "<div style=height:10%;",
    "<div style=height:3px;",
  )
  message = "<table><tr><td>{start}overflow:hidden;color:#fff>a</span></div></td></tr></table>"
  expect removed(message).contains("unreadable")
}

test "a missing end tag takes only the clipping from a spacer, and little more from a larger box" {
  expect kept("<div><div style=height:1px;width:50%;overflow:hidden><br></div>a")
    == `<div><div style="height:1px;width:50%;"><br/></div>a</div>`

  message = "<div style=height:90px;width:50%;font-size:9px;overflow:hidden>a"
  expect kept(message) == `<div style="width:50%;font-size:9px;">a</div>`
  expect removed(message) == "1 style overflow: could_hide, 1 style height: could_cover"
}

test "an unclosed preview loses whatever else would squash the message" {
  expect kept(
    "<div style=max-height:0;max-width:0;overflow:hidden;color:#ccc;font-size:3px><b>a</b>"
  ) == "<div><b>a</b></div>"
}

test "an element that's given a box for its background doesn't start to clip" {
  message =
    "<div style=background:#000><p style=display:contents;height:0;overflow:hidden>a</p></div>"
  allowlist = without(attributes: "color", properties: "color")
  expect kept(message, allowlist).contains(`<p style="background-color:#ffffff;">a</p>`)
}
