import ./trying { kept, removed }

test "a well-formed message may hide its preview" {
  expect kept("<div style=display:none>a</div><p>b") == `<div style="display:none;">a</div><p>b</p>`
}

test "an unclosed preview doesn't hide the message" {
  message = "<div style='display:NONE;color:#fff;margin:0'>a<p>b</p>"
  expect kept(message) == `<div style="margin:0;">a<p>b</p></div>`
  expect removed(message) == "1 style display: could_hide, 1 style color: could_hide"
}

test "nor does one that took another's end tag" {
  expect kept("<div style=color:red><div style=font-size:0>a<p>b</p></div>")
    == `<div style="color:red;"><div>a<p>b</p></div></div>`
}
