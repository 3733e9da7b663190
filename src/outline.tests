import html
import random
import ./helpers { kept, pick }

// Returns the names of the elements around each <wbr>, from the outside in.
fn paths_in(message: Str) -> List<Text> {
  source = "<style></style>{message}"
  marks = skim.read(source, 9999).marks
  var steps = Budget(1 << 20), open = List<Text>(), paths = List<Text>()
  for place in places_of(marks, edit steps) {
    open.truncate(place.depth)
    name = name_of(place.origin, marks)
    if name == "wbr" { paths.push(open.join(" ")) }
    open.push(name)
  }

  paths
}

fn path_after(message: Str) -> Text {
  paths_in("{message}<wbr>")[0].trim_prefix("html body").trim()
}

test path_after {
  ""                            => ""
  "<html><head><meta><body><p>" => "p"
  "<div><html><body><p>"        => "div p"
  "<body><div><html><body><p>"  => "div body p"
  "<body></body></html>"        => ""
  "<main><o:p><input>"          => "main o:p"
  "<main><p></main>"            => ""
  "<p><button>"                 => "p button"
  "<p><nav>"                    => "nav"
  "<p><o:p><p>"                 => "p"
  "<table><form><td>"           => "table tbody tr td"
  "<div><li>"                   => "div li"
  "<p><b>a<p>"                  => "p b"
}

test "nothing is too deep to count" { expect path_after("<i>".repeat(999)).words().count() == 999 }

const names: List<Text> = [
  "span", "b", "font", "a", "br", "hr", "div", "blockquote", "p", "h1", "h2", "ol", "li", "table",
  "caption", "colgroup", "col", "thead", "tr", "th",
]

test "tag soup nests as the builder nests it" (seed: Int) {
  var rng = random.new(seed +% each(0..10)), message = ""
  for n in 0..60 {
    name = pick(edit rng, names)
    message.add(match rng.below(8) {
      0 => "<wbr>a"  // With no words, a cell that a repair adds would be dropped.
      1 => "a"
      2 | 3 => "</{name}>"
      else => "<{name} title={n}>"
    })
  }

  // A list, a table or a cell with no title comes from a repair, and has no place.
  var open: List<Text> = ["html", "body"], paths = List<Text>()
  for token in html.tokens(kept(message)) {
    match token {
      :start(tag) if tag.name == "wbr" =>
        paths.push(open.filter(name => not name.is_empty()).join(" "))
      :start(tag) if tag.name is "ul" | "table" | "td" and tag.get("title") is none => open.push("")
      :start(tag) if not html.is_void(tag.name) => open.push(tag.name)
      :end(_) => _ = open.pop()
      else => {}
    }
  }

  expect paths_in(message) == paths
}
