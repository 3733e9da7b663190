import ./trying { kept, removed }

test "formatting carries on until its end tag" {
  expect kept("<b><i>a</b>b</i>c") == "<b><i>a</i></b><i>b</i>c"
  expect kept("<p><b><font size=2>a<p>b</font>c")
    == `<p><b><font size="2">a</font></b></p><p><b><font size="2">b</font>c</b></p>`
  expect kept("<p><b>a</p></b>b") == "<p><b>a</b></p>b"
}

test "a link stays around the block or table that ends its paragraph" {
  expect kept("<p><a dir=ltr><div>a</div></a>b")
    == `<p><a dir="ltr"></a></p><div><a dir="ltr">a</a></div>b`
  expect kept("<p><a><table></table></a>") == "<p><a></a></p><a><table></table></a>"
}

test "a new link ends the last" {
  expect kept("<a><b>a<a dir=ltr>b") == `<a><b>a</b></a><b><a dir="ltr">b</a></b>`
}

test "nothing is carried out of a cell" {
  expect kept("<table><td><a><b>a<td>b<i></table>c")
    == "<table><tbody><tr><td><a><b>a</b></a></td><td>b<i></i></td></tr></tbody></table>c"
}

test "a long tag isn't copied without end" {
  message = "<p><a title={"x".repeat(100_000)}>" + "<p>a".repeat(1000)
  html = kept(message)
  expect html.size < 2_300_000 and html.count("a<") == 1000
  expect removed(message) == "1 element : over_limit"
}
