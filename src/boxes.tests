import ./policy { Allowlist }
import ./trying { kept, removed }

fn without(property: Str) -> Allowlist {
  var allowlist = Allowlist.everything()
  allowlist.properties.retain(name => name != property)
  allowlist
}

test "what the sender cut off stays cut off" {
  height = each("height", "max-height")
  message = `<div style="` + height + `:0;overflow:hidden">Preview</div><p>Hello</p>`
  expect kept(message) == message.replace("hidden", "hidden;")
  expect removed(message) == ""
}

test "a preview that can't be cut off takes its own room" {
  height = each("height", "max-height")
  message = `<div style="` + height + `:0;overflow:hidden">Preview</div><p>Hello</p>`
  expect kept(message, without("overflow")) == "<div>Preview</div><p>Hello</p>"
  expect removed(message, without("overflow"))
    == "1 style overflow: not_allowed, 1 style {height}: could_cover"
  expect kept(message.replace("</div>", "")) == "<div>Preview<p>Hello</p></div>"
}

test "words don't spill out of a box that scrolled, or that has no height" {
  expect kept(`<pre style="height:200px;overflow:auto">Log</pre>`) == "<pre>Log</pre>"
  expect removed(`<pre style="height:200px;overflow:auto">Log</pre>`)
    == "1 style overflow: bad_value, 1 style height: could_cover"
  expect kept(`<div style="height:0;opacity:0">Preview</div>`) == "<div>Preview</div>"
}

test "a rule with no words keeps its height" {
  expect kept(`<div style="height:1px;background:#ccc">&nbsp;</div>`)
    == "<div style=\"height:1px;background:#ccc;\">\u{a0}</div>"
}
