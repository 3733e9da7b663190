// Tries the whole cleaner on honest messages that hide a few words, and then lose some end tags.

import html
import random { Rng }
import ./drawing { shown_among, shown_words, word, words_meant_in }
import ./helpers { kept, pick }

const ways_to_hide: List<Text> = [
  "display:none",
  "font-size:0",
  "font-size:0px",
  "font-size:0pt",
  "font-size:0em",
  "font-size:0%",
  "font-size:0.5px",
  "font-size:1px",
  "font-size:1.5pt",
  "font-size:2px",
  "font-size:.1rem",
  "font-size:.01em",
  "font:0/0 a",
  "font:bold 1px Arial",
  "line-height:0",
  "line-height:1px",
  "line-height:.1",
  "line-height:0%",
  "font:16px/0 a",
  "display:block;overflow:hidden;height:0",
  "display:block;overflow:hidden;height:40px",
  "display:block;overflow:hidden;max-height:0",
  "display:block;overflow:hidden;max-height:40px",
  "display:block;overflow:hidden;width:0",
]

const phrases: List<Text> = ["span", "b", "font", "a"]
const blocks: List<Text> = ["div", "center", "p", "h1", "h2", "ul", "table"]

// Each word is numbered, and each link and cell begins with a word that has its number.
type Writer { rng: Rng, message: Text = "", count: Int = 0 }

fn compose(seed: Int) -> Text {
  var writer = Writer { rng: random.new(seed) }
  writer.add_contents([])
  writer.message
}

fn Writer.add_word(edit self) {
  @message.add("w{@count} ")
  @count += 1
}

fn Writer.add_contents(edit self, open: [Text]) {
  is_in_line = open.any(name => name is "p" | "h1" | "h2")
  for _ in 0..=@rng.below(3) {
    name = if is_in_line or @rng.below(2) == 0 {
      pick(edit @rng, phrases)
    } else {
      pick(edit @rng, blocks)
    }

    if open.size > 5 or @rng.below(3) == 0 or (name == "a" and open.has("a")) {
      @add_word()
    } else {
      @add_element(name, open)
    }
  }
}

fn Writer.add_element(edit self, name: Str, open: [Text]) {
  @message.add("<{name} title={@count}")
  if name == "a" { @message.add(" href=https://a/{@count}") }

  // Newsletters close the gaps between columns with a tiny font, and set it back inside them.
  match @rng.below(8) {
    0 => @message.add(" style='{pick(edit @rng, ways_to_hide)}'")
    1 => @message.add(" style='{pick(edit @rng, ["font-size:16px", "font:16px a"])}'")
    else => {}
  }

  @message.add(">")
  inside = open + [copy name]
  match name {
    "ul" => for _ in 0..=@rng.below(2) { @add_element("li", inside) }
    "table" => for _ in 0..=@rng.below(2) { @add_element("tr", inside) }
    "tr" => for _ in 0..=@rng.below(2) { @add_element(pick(edit @rng, ["td", "th"]), inside) }
    else => {
      if name is "a" | "td" | "th" { @add_word() }
      @add_contents(inside)
    }
  }

  @message.add("</{name}>")
}

// Takes out from an eighth to all of the end tags.
fn damage(message: Str, seed: Int) -> Text {
  var rng = random.new(seed), damaged = ""
  eighths = 1 + rng.below(8)
  for at, part in message.split_text("</").list() {
    damaged.add(
      if at == 0 {
        copy part
      } else if rng.below(8) < eighths {
        copy part.cut('>').1 else ""
      } else {
        "</{part}"
      }
    )
  }

  damaged
}

// Returns each word that's in an element with one of these names, after the innermost one's title.
fn words_inside(markup: Str, names: Str) -> List<Text> {
  var titles = List<Text>(), words = List<Text>()
  for token in html.tokens(markup) {
    match token {
      :start(tag) if names.words().has(tag.name) => titles.push(tag.get("title") else "")
      :end(name) if names.words().has(name) => _ = titles.pop()
      :text(text) => if titles.last() is some(title) {
        words.append(text.words().map(word => "{title} {word}"))
      }
      else => {}
    }
  }

  words
}

test "a message with all its end tags hides just what it meant to" (seed: Int) {
  message = compose(seed +% each(0..10))
  meant = words_meant_in(message)
  shown = shown_words(kept(message))
  expect shown.filter(word => meant.any(run => run.text.words().has(word))) == shown_among(meant)
}

test "a missing end tag hides no word" (seed: Int) {
  message = compose(seed +% each(0..10))
  shown = shown_words(kept(damage(message, seed)))
  expect shown_among(words_meant_in(message)).filter(word => not shown.has(word)) == []
}

test "a missing end tag takes no word out of its link, and loses no cell" (seed: Int) {
  message = compose(seed +% each(0..10))
  markup = kept(damage(message, seed))
  in_links = words_inside(markup, "a")
  expect words_inside(message, "a").filter(word => not in_links.has(word)) == []

  in_cells = words_inside(markup, "td th")
  first_words = words_inside(message, "td th").filter(word => word.ends_with(" w{word.cut(' ').0}"))
  expect first_words.filter(word => not in_cells.has(word)) == []
}

const shades: List<Text> = ["#000", "#333", "#777", "#999", "#ccc", "#fff", "navy", "orange"]

fn contrast_of(text: Str, message: Str) -> F64 {
  word(kept(message), text).contrast() else panic("the colors are all known")
}

test "a missing end tag makes no word in or after a hiding element harder to read" {
  (outer, behind, color) = (each(shades), each(shades), each(shades))
  start = each(
    "<div style='font-size:0;color:{color}'><p style=font-size:16px>a</p>",
    "<div style='font:0/0 a;color:{color};background:{outer}'><p style=font-size:16px>a</p>",
    "<div style='font-size:0;color:{color}'><p style=font-size:16px;background:{each(shades)}>a</p>",
    "<div style='display:none;color:{color}'>preview",
    "<div style='font-size:1px;color:{color}'>preview",
    "<div style='max-height:0;overflow:hidden;color:{color}'>preview",
  )
  box = "<center style='color:{outer};background:{behind}'>"
  rest = each("<p>b</p>", "<div style=background:#333><p style=background:#ccc>b</p></div>")
    + "</center>"
  text = if start.ends_with("preview") { "b" } else { "a" }

  // Words that would vanish are recolored, so only the sender's own contrast is asked for.
  whole = "{box}{start}</div>{rest}"
  meant = word(whole, text).contrast() else panic("the colors are all known")
  expect contrast_of(text, box + start + rest) >= meant
}
