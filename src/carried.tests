import ./helpers { kept, removed }
import ./vocabulary { Element }

test "formatting carries on until its end tag" {
  expect kept("<b><i>a</b>b</i>c") == "<b><i>a</i></b><i>b</i>c"
  expect kept("<p><b><font size=2>a<p>b</font>c")
    == `<p><b><font size="2">a</font></b></p><p><b><font size="2">b</font>c</b></p>`
  expect kept("<p><b>a</p></b>b") == "<p><b>a</b></p>b"
}

test "a link stays around the block or table that ends its paragraph" {
  expect kept("<p><a dir=ltr><div>a</div></a>b")
    == `<p><a dir="ltr"></a></p><div><a dir="ltr">a</a></div>b`
  expect kept("<p><a><table></table></a>") == "<p><a></a></p><a><table></table></a>"
}

test "a new link ends the last" {
  expect kept("<a><b>a<a dir=ltr>b") == `<a><b>a</b></a><b><a dir="ltr">b</a></b>`
}

test "nothing is carried out of a cell" {
  expect kept("<table><td><a><b>a<td>b<i></table>c")
    == "<table><tbody><tr><td><a><b>a</b></a></td><td>b<i></i></td></tr></tbody></table>c"
}

test "a long tag isn't copied without end" {
  message = "<p><a title={"x".repeat(100_000)}>" + "<p>a".repeat(1000)
  html = kept(message)
  expect html.size < 2_300_000 and html.count("a<") == 1000
  expect removed(message) == "1 element : over_limit"
}

test "nor is a long address, style or format" {
  long = "x".repeat(100_000)
  tag = each(
    "a href=//{long}",
    "a style=font:{long}",
    "b style={"font:a;".repeat(5000)}",
    "font face={long}",
  )
  message = "<p><{tag}>" + "<p>a".repeat(1000)
  html = kept(message)
  expect html.size < 2_300_000 and html.count("a<") == 1000
  expect removed(message) == "1 element : over_limit"
}

test "formats that use up their bytes leave some for a link" {
  message =
    "<p><b title={"x".repeat(1000)}>" + "<p>a".repeat(3000) + "<p><a title={"y".repeat(2000)}>b<p>c"
  expect kept(message).ends_with(`y">c</a></p>`)
}

test "eight formats are carried at a time, and a link besides" {
  expect kept("<p><a>" + "<b><i><u>".repeat(3) + "<p>a")
    .ends_with("<p><a><i><u>{"<b><i><u>".repeat(2)}a{"</u></i></b>".repeat(2)}</u></i></a></p>")
}

test "unclosed small print doesn't shrink the rest of a message more than in a browser" {
  expect kept("<p><small>a</p>".repeat(12) + "<p>b")
    .ends_with("<p><small><small><small>b</small></small></small></p>")
}

// This is the "Noah's Ark" clause of the HTML standard.
test "of the formats that are alike, three are carried, and they leave room for another" {
  name = each(Element.all.filter(element => element.role is :format)).name
  (attribute, count) = (each("", " style=font-size:80%", " size=2 face=a"), each(1..12))
  message = "<p><{name} title=other>" + "<{name}{attribute}>a</p><p>".repeat(count) + "b"
  last = kept(message).split_text("<p>").last() else panic("there's a paragraph")
  expect last.count("</{name}>") == 1 + min(count, 3) and last.contains("other")
}

test "many long links in one block are all kept, and cost later words nothing" {
  link = `<a href="https://a.example/` + "x".repeat(1982) + `">L`
  message = "<div>{link.repeat(1100)}</a></div><p><b>one<p>two"
  html = kept(message)
  expect html.count(">L</a>") == 1100 and html.ends_with("<p><b>one</b></p><p><b>two</b></p>")
  expect removed(message) == ""
}

// Returns how many later paragraphs a format of some 10 KB is copied into.
fn copies_after(start: Str) -> Int {
  kept(start + "<p><u title={"y".repeat(10_000)}>" + "<p>z".repeat(200)).count("z</u>")
}

test "a tag that's never copied leaves the limit on copies as it was" {
  (name, title) = (each("a", "b"), "x".repeat(100_000))
  tag = "<{name} title={title}>"
  unit = each(
    "<p>{tag}a</p></{name}>",
    "<main>{tag}a</main></{name}>",
    "<table><td>{tag}a<td>b</table>",
    "<table><td><p>{tag}a</p></td></table>",
    "<a title={title}>a<a>b</a>",
  )
  expect not removed(unit.repeat(25)).contains("over_limit")
  expect copies_after(unit.repeat(25)) == copies_after("")
}

test "nor is a format that's too deep to copy charged for" {
  message = "{"<div>".repeat(157)}<p><b title={"x".repeat(1_100_000)}><div><div><div>a"
  expect removed(message) == ""
}
