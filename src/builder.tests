import ./helpers { kept, removed }

test "unclosed tags are closed where a browser closes them" {
  expect kept("<p>one<p>two<div>three") == "<p>one</p><p>two</p><div>three</div>"
  expect kept("<ul><li>a<ol><li>b</ol><li>c") == "<ul><li>a<ol><li>b</li></ol></li><li>c</li></ul>"
  expect kept("<dl><dt>a<dd>b<dt>c") == "<dl><dt>a</dt><dd>b</dd><dt>c</dt></dl>"
  expect kept("<h1>a<h2>b</h3>c") == "<h1>a</h1><h2>b</h2>c"
  expect kept("<table><tr><td>a<th>b<tr><td>c</table>d")
    == "<table><tbody><tr><td>a</td><th>b</th></tr><tr><td>c</td></tr></tbody></table>d"
}

test "a stray end tag can't close the frame, or anything outside its table" {
  expect kept("a</div></td></table>b") == "a<br/>b"
  expect removed("a</div></div>") == "2 element /div: malformed"
  expect kept("<div><table><td>a</div>b")
    == "<div><table><tbody><tr><td>a<br/>b</td></tr></tbody></table></div>"
}

test "a stray item or cell gets a list or a table" {
  expect kept("<li>a<li>b</li>c") == "<ul><li>a</li><li>b</li></ul>c"
  expect kept("<li><div><li>a</div>b") == "<ul><li><div></div></li><li>a<br/>b</li></ul>"
  expect kept("<p>a<td>b") == "<p>a</p><table><tbody><tr><td>b</td></tr></tbody></table>"
  expect kept("<table><col><col>") == "<table><colgroup><col/><col/></colgroup></table>"
}

test "words between cells get a cell, and a stray tag there doesn't" {
  expect kept("<table><tr><td>a</td></tr> <p>b")
    == "<table><tbody><tr><td>a</td></tr><tr><td><p>b</p></td></tr></tbody></table>"
  expect kept("<table><font> <tr><center> <td></td></tr>")
    == "<table><tbody><tr><td></td></tr></tbody></table>"
}

test "an early end tag doesn't split a paragraph" {
  expect kept("<b><p>a</b></p>b") == "<b><p>a</p></b>b"
  expect kept("<b><p>a</b><p>b") == "<b><p>a</p></b><p>b</p>"
}

test "words, links and tables outlast any depth of other tags" {
  html =
    kept(each("<font>", "<div>", "<blockquote><b>", "<ul><li>").repeat(2000) + "a<table><td><a>b")
  expect html.contains("a<table><tbody><tr><td><a>b</a></td></tr></tbody></table>")
  expect html.count("</") < 270
}

test "paragraphs outlast any depth of phrases" {
  expect kept("<font>".repeat(2000) + "<p>a<p>b").contains("<p>a</p><p>b</p>")
}

test "blocks that are too deep become lines, and their end tags close nothing else" {
  message = "<div>".repeat(255) + "a" + "<div>b".repeat(3) + "</div>".repeat(3) + "c"
  expect kept(message) == "<div>".repeat(255) + "a<br/>b<br/>b<br/>b<br/>c" + "</div>".repeat(255)
  expect removed(message) == "3 element div: over_limit"
}

test "tables that are too deep go side by side" {
  html = kept("<table><tr><td>a".repeat(1000))
  expect html.count("<table><tbody><tr><td>a") == 1000
  expect html.ends_with("<td>a" + "</td></tr></tbody></table>".repeat(96))
}

test "an image or a rule between cells gets a cell too" {
  expect kept("<table><img src=cid:1>").contains(`<td><img src="/proxy"/></td>`)
  expect kept("<table><hr>").contains("<td><hr/></td>")
}

test "an item's end tag doesn't reach out of an inner list" {
  expect kept("<ul><li><ol></li><li>a") == "<ul><li><ol><li>a</li></ol></li></ul>"
  expect kept("<dl><dd><dl></dd><dd>a") == "<dl><dd><dl><dd>a</dd></dl></dd></dl>"
}

test "a link is carried on where a format would be too deep" {
  expect kept("<div>".repeat(200) + "<p><a href=//a><div>b").contains(`noreferrer">b</a>`)
}

test "once a deep part has closed, its missing end tags aren't waited for" {
  expect kept("<p>" + "<span>".repeat(200) + "</p><span>a</span>b").ends_with("<span>a</span>b")
}
