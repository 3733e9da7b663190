// Tries the whole cleaner on elements that are left open inside one that's removed.

import html
import random { Rng }
import ./helpers { kept, pick_text, removed, without }

const tables = "table caption colgroup col thead tbody tfoot tr td th"

test "today's price isn't struck out with the old one" {
  expect kept("<main><del>Was $90</main><p>Now $60</p>") == "<del>Was $90</del><p>Now $60</p>"
}

test "a link ends with its cell, even if tables are removed" {
  message = `<table><tr><td><a href="https://a.example/stop">Unsubscribe</td>`
    + "<td>Your order has shipped</td></tr></table><p>Thanks</p>"
  expect kept(message, without(elements: tables))
    == `<a href="https://a.example/stop" target="_blank" rel="noopener noreferrer">Unsubscribe</a>`
      + "<br/>Your order has shipped<p>Thanks</p>"
}

test "a form doesn't break up its table" {
  expect kept("<table><form><tr><td>A</form></td><td>B</td></tr></table>")
    == "<table><tbody><tr><td>A</td><td>B</td></tr></tbody></table>"
}

test "formats carry on past a removed block, and into a removed cell, but not out of one" {
  expect kept("<nav><b>a</nav>b") == "<b>a</b><b><br/>b</b>"
  expect kept("<p><b>a</p><table><td>b<td><p><i>c</p></table>d", without(elements: tables))
    == "<p><b>a</b></p><b>b<p><i>c</i></p>d</b>"
  expect kept("<table><td><a>a<th><i>b<th>c</table>", without(elements: "th"))
    == "<table><tbody><tr><td><a>a</a><i><br/>b</i><br/>c</td></tr></tbody></table>"
}

test "a removed parent needs no end tag either" {
  expect kept("<p><del>a<p>b", without(elements: "p")) == "<del>a</del><br/>b"
  expect kept("<ul><li><del>a<li>b", without(elements: "ul li")) == "<del>a</del><br/>b"
  expect kept("<a><del>a<a>b", without(elements: "a")) == "<del>a</del>b"
}

test "a list that a repair adds ends with a removed parent" {
  message = "<nav><li><del>Old</nav>New"
  expect kept(message) == "<ul><li><del>Old</del></li></ul>New"
  expect removed(message) == "1 element nav: not_allowed"
}

test "a removed phrase waits for a block inside it, but a control doesn't" {
  expect kept("<o:p><div>a</o:p>b</div>c") == "<div>ab</div>c"
  expect kept("<button><div>a</button>b") == "<div>a</div>b"
}

test "a removed block doesn't end the paragraph that it's in" {
  expect kept("<p><span>a<form>b</form>c</span></p>") == "<p><span>a<br/>b<br/>c</span></p>"
}

test "removed elements add no depth, and no number of them hides a parent" {
  message = "<main>{"<o:p>".repeat(2000)}<del>a{"<label>".repeat(2000)}</main>b"
  expect kept(message) == "<del>a</del><br/>b" and not removed(message).contains("over_limit")
}

// A group can only be removed whole.
const groups: List<Text> = [copy tables] + [
  "th", "thead", "caption", "ul li", "ol", "dl dt dd", "p", "h1", "h2", "div", "span", "del", "b",
  "font", "a",
]

// A message of well-nested elements, each with a title of its own, that has lost some end tags. It
// has no more formats than can be carried on, since one that's removed makes room for another.
type Sender { rng: Rng, eighths_lost: Int, message: Text = "", count: Int = 0, formats: Int = 0 }

fn Sender.add_contents(edit self, open: [Text]) {
  is_in_line = open.any(name => name is "p" | "h1" | "h2")
  for _ in 0..=@rng.below(3) {
    name = if is_in_line or @rng.below(2) == 0 {
      pick_text(edit @rng, "span|del|del|b|font|a|a")
    } else {
      pick_text(edit @rng, "div|section|section|p|h1|h2|ul|ol|dl|table|table")
    }

    if name is "b" | "font" { @formats += 1 }
    is_misplaced = (name == "a" and open.has("a")) or (name is "b" | "font" and @formats >= 8)
    if open.size > 5 or @rng.below(3) == 0 or is_misplaced {
      @count += 1
      @message.add(" w{@count} ")
    } else {
      @add_element(name, open)
    }
  }
}

fn Sender.add_element(edit self, name: Str, open: [Text]) {
  @count += 1
  @message.add("<{name} title={name}:{@count}>")
  inside = open + [copy name]
  parts = match name {
    "ul" | "ol" => "li"
    "dl" => "dt|dd"
    "table" => "caption|thead|tr|tr"
    "thead" => "tr"
    "tr" => "td|th"
    else => ""
  }

  if parts.is_empty() {
    @add_contents(inside)
  } else {
    for _ in 0..=@rng.below(2) { @add_element(pick_text(edit @rng, parts), inside) }
  }

  if @rng.below(8) >= @eighths_lost { @message.add("</{name}>") }
}

// Returns the titles of the elements around each word.
fn titles_by_word(markup: Str) -> Map<Text, List<Text>> {
  var open = List<Text>(), titles = Map<Text, List<Text>>()
  for token in html.tokens(markup) {
    match token {
      :start(tag) => if not html.is_void(tag.name) { open.push(tag.get("title") else "") }
      :end(_) => _ = open.pop()
      :text(text) => for word in text.words() { titles[word] = open.filter(each => each != "") }
      :comment(_) => {}
    }
  }

  titles
}

// Returns each element that's inside one with these names, with that one.
fn elements_inside(markup: Str, names: Str) -> List<(Text, Text)> {
  var open = List<Text>(), pairs = List<(Text, Text)>(), seen = Set<Text>()
  for token in html.tokens(markup) {
    match token {
      :start(tag) if not html.is_void(tag.name) => {
        title = tag.get("title") else ""
        if title != "" and not seen.has(title) {
          seen.add(title)
          parents = open.filter(each => names.words().has(each.cut(':').0))
          pairs.append(parents.map(parent => (copy title, copy parent)))
        }

        open.push(title)
      }
      :end(_) => _ = open.pop()
      else => {}
    }
  }

  pairs
}

test "nothing takes in words past a removed parent that it wouldn't past a kept one" (seed: Int) {
  var sender = Sender { rng: random.new(seed +% each(0..10)), eighths_lost: each(1, 4, 7) }
  sender.add_contents([])
  names = groups.filter(_ => sender.rng.below(6) == 0).join(" ") + " section"
  block = pick_text(
    edit sender.rng,
    "section|details|dialog|fieldset|form|hgroup|main|nav|search|summary",
  )
  renamed = sender.message.replace("<section", "<{block}").replace("</section", "</{block}")

  whole = kept(sender.message)
  (wanted, got) = (titles_by_word(whole), titles_by_word(kept(renamed, without(elements: names))))
  expect got.keys() == wanted.keys()
  pairs = elements_inside(whole, names)
  for word, titles in wanted {
    added = (got.get(word) else panic("it has every word")).filter(each => not titles.has(each))
    expect pairs.filter(((element, parent)) => added.has(element) and not titles.has(parent)) == []
  }
}
