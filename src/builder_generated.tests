// Tries the whole cleaner on tags in any order.

import html
import random
import ./helpers { kept, only_elements, pick }

// One element of each role, twice as many of those that tables and lists need, and an unknown one.
const names: List<Text> = [
  "span", "b", "font", "a", "a", "br", "hr", "div", "body", "blockquote", "p", "h1", "h2", "ul",
  "li", "li", "dl", "dd", "table", "table", "caption", "colgroup", "col", "thead", "tr", "td", "td",
  "form",
]

// Returns a message, and its words with nothing between them. With few end tags, it gets deep.
fn soup(seed: Int, size: Int) -> (Text, Text) {
  var rng = random.new(seed), message = "", words = ""
  end_tag_share = rng.below(5)
  for n in 0..size {
    name = pick(edit rng, names)
    choice = rng.below(10)
    if choice < end_tag_share {
      message.add("</{name}>")
    } else if choice < 8 {
      message.add("<{name}>")
    } else if choice == 8 {
      message.add(" ")
    } else {
      message.add("w{n}")
      words.add("w{n}")
    }
  }

  (message, words)
}

fn words_of(markup: Str) -> Text {
  var words = ""
  for token in html.tokenizer(markup) {
    if token is :text(text) { words.add(text.replace(" ", "").replace("\n", "")) }
  }

  words
}

test "every word is kept, in order, and a second cleaning changes nothing" (seed: Int, size: u8) {
  (message, words) = soup(seed, size)
  once = kept(message)
  expect words_of(once) == words
  expect kept(once) == once
}

test "every word is kept at the depth limits" (seed: Int) {
  (message, words) = soup(seed, 200)
  start = each("<b>".repeat(157), "<div>".repeat(253), "<table><td>".repeat(95))
  expect words_of(kept(start + message)) == words
}

test "only allowed elements come out, whichever those are" (seed: Int, size: u8) {
  var rng = random.new(seed), elements = List<Text>()
  for group in ["table tbody tr td", "ul li", "dl dd", "a", "b", "br", "div", "p", "h1", "span"] {
    if rng.below(2) == 0 { elements.append(group.words().map(name => copy name)) }
  }

  (message, words) = soup(seed, size)
  markup = kept(message, only_elements(elements))
  expect words_of(markup) == words
  expect html.tokens(markup).all(token => token is not :start(tag) or elements.has(tag.name))
}
