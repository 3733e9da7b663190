// Tries the whole cleaner on elements that are left open inside one that's removed.

import ./policy { Allowlist }
import ./trying { kept, removed }

fn without(names: Str) -> Allowlist {
  var allowlist = Allowlist.everything()
  allowlist.elements.retain(name => not names.words().has(name))
  allowlist
}

const tables = "table caption colgroup col thead tbody tfoot tr td th"

test "today's price isn't struck out with the old one" {
  expect kept("<main><del>Was $90</main><p>Now $60</p>") == "<del>Was $90</del><p>Now $60</p>"
}

test "a link ends with its cell, even if tables are removed" {
  message = `<table><tr><td><a href="https://a.example/stop">Unsubscribe</td>`
    + "<td>Your order has shipped</td></tr></table><p>Thanks</p>"
  expect kept(message, without(tables))
    == `<a href="https://a.example/stop" target="_blank" rel="noopener noreferrer">Unsubscribe</a>`
      + "<br/>Your order has shipped<p>Thanks</p>"
}

test "a form doesn't break up its table" {
  expect kept("<table><form><tr><td>A</form></td><td>B</td></tr></table>")
    == "<table><tbody><tr><td>A</td><td>B</td></tr></tbody></table>"
}

test "formats carry on past a removed block, and into a removed cell, but not out of one" {
  expect kept("<nav><b>a</nav>b") == "<b>a</b><b><br/>b</b>"
  expect kept("<p><b>a</p><table><td>b<td><p><i>c</p></table>d", without(tables))
    == "<p><b>a</b></p><b>b<p><i>c</i></p>d</b>"
  expect kept("<table><td><a>a<th><i>b<th>c</table>", without("th"))
    == "<table><tbody><tr><td><a>a</a><i><br/>b</i><br/>c</td></tr></tbody></table>"
}

test "a removed parent needs no end tag either" {
  expect kept("<p><del>a<p>b", without("p")) == "<del>a</del><br/>b"
  expect kept("<ul><li><del>a<li>b", without("ul li")) == "<del>a</del><br/>b"
  expect kept("<a><del>a<a>b", without("a")) == "<del>a</del>b"
}

test "a removed phrase waits for a block inside it, but a control doesn't" {
  expect kept("<o:p><div>a</o:p>b</div>c") == "<div>ab</div>c"
  expect kept("<button><div>a</button>b") == "<div>a</div>b"
}

test "a removed block doesn't end the paragraph that it's in" {
  expect kept("<p><span>a<form>b</form>c</span></p>") == "<p><span>a<br/>b<br/>c</span></p>"
}

test "removed elements add no depth, and no number of them hides a parent" {
  message = "<main>{"<o:p>".repeat(2000)}<del>a{"<label>".repeat(2000)}</main>b"
  expect kept(message) == "<del>a</del><br/>b" and not removed(message).contains("over_limit")
}
