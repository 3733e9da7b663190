// Tries the whole cleaner on messages with style sheets, and on the same with the rules written
// inline by a slow model. The model parses nothing, and searches outward from each element.

import random { Rng }
import ./helpers { cleaned, pick }
import ./policy { Allowlist }

const declarations: List<Text> = [
  "color:red",
  "color:#fff",
  "color:navy !important",
  "background:#000",
  "background:#06c url(a;b)",
  "margin:1px",
  "margin:2px!important",
  "margin-top:3px",
  "margin-top:-4px",
  "display:none",
  "display:block",
  "font-size:0",
  "font-size:14px",
  "font-size:calc(9px)",
  `font:9px 'a}b'`,
  "line-height:0",
  "height:20px",
  "overflow:hidden",
  "overflow:auto",
  "position:fixed",
]

const queries: List<(Text, Bool)> = [
  ("screen", true),
  ("print", false),
  ("(min-width:800px)", true),
  ("(max-width:799px)", false),
]

const names: List<Text> = ["div", "div", "main", "span", "b", "label", "a", "p", "table"]
const others: List<Text> = [".x", ".X", ".y", "#x", ":link"]

// An element, or a part of a selector, is its name and any of `others`.
data Part { name: Text, others: List<Text> = [], is_child: Bool = false }

data Rule { selectors: List<List<Part>>, style: List<Text> }

fn matches(selector: [Part], open: [Part]) -> Bool {
  part = selector.last() else return true
  element = open.last() else return false
  before = selector[..selector.size - 1]
  if part.name != "*" and part.name != element.name { return false }
  if not part.others.all(other => element.others.has(other)) { return false }

  for size in (if part.is_child { open.size - 1 } else { 0 })..open.size {
    if matches(before, open[..size]) { return true }
  }

  false
}

fn weight(selector: [Part]) -> Int {
  selector.sum(part => part.others.sum(other => if other == "#x" { 10_000 } else { 100 }))
    + selector.count(part => part.name != "*")
}

// Returns all the declarations that an element has, from the weakest to the strongest.
fn cascade(rules: [Rule], open: [Part], own: [Text]) -> List<Text> {
  var all = own.map(each => (1_000_000, copy each))
  for rule in rules {
    best =
      rule.selectors.filter(selector => matches(selector, open)).map(each => weight(each)).max()
    if best is some(found) { all.append(rule.style.map(each => (found, copy each))) }
  }

  all.sorted_by(((found, each)) => (each.has('!'), found)).map(((_, each)) => copy each)
}

// A sloppy one leaves out end tags, so its rules can't depend on what's around an element.
type Sender { rng: Rng, is_sloppy: Bool, rules: List<Rule> = [], sent: Text = "", meant: Text = "" }

fn Sender.pick_some(edit self, choices: [Text], least: Int) -> List<Text> {
  List.filled_by(least + @rng.below(3), _ => pick(edit @rng, choices))
}

fn Sender.selector(edit self) -> List<Part> {
  if @is_sloppy {
    return [Part { name: "*", others: @pick_some(others, least: 1) }]
  }

  List.filled_by(1 + @rng.below(3), at => Part {
    name: if @rng.below(3) == 0 {
      "*"
    } else {
      pick(edit @rng, names + ["html", "body", "tbody", "td"])
    },
    others: if @rng.below(2) == 0 { @pick_some(others, least: 0) } else { [] },
    is_child: at > 0 and @rng.below(2) == 0,
  })
}

fn spelled(selector: [Part]) -> Text {
  selector
    .map(part => (if part.is_child { ">" } else { " " }) + part.name + part.others.join(""))
    .join("")
}

fn Sender.sheet(edit self) -> Text {
  var sheet = ""
  for _ in 0..@rng.below(8) {
    selectors = List.filled_by(1 + @rng.below(2), _ => @selector())
    style = @pick_some(declarations, least: 1)
    rule = "{selectors.map(each => spelled(each)).join(",")}\{{style.join(";")}}"
    (query, applies) = if @rng.below(4) == 0 { pick(edit @rng, queries) } else { ("", true) }
    sheet.add(if query.is_empty() { rule } else { "@media {query}\{{rule}}" })
    if applies { @rules.push(Rule { selectors, style }) }
  }

  "<style>{sheet}</style>"
}

fn Sender.add(edit self, markup: Str) {
  @sent.add(markup)
  @meant.add(markup)
}

fn Sender.add_contents(edit self, open: [Part]) {
  for _ in 0..=@rng.below(3) {
    name = pick(edit @rng, names)
    is_misplaced = open.any(
      outer => (outer.name == "a" and name == "a")
        or (outer.name == "p" and name is "div" | "main" | "p" | "table")
    )
    if open.size > 6 or is_misplaced or @rng.below(4) == 0 {
      @add("w")
    } else {
      @add_element(name, open)
    }
  }
}

fn Sender.add_element(edit self, name: Str, outer: [Part]) {
  own = @pick_some(others, least: 0).filter(other => other != ":link" or name == "a")
  open = outer + [Part { name, others: own }]
  @add("<{name} class='{own.filter_map(other => other.strip_prefix(".")).join("\n")}'")
  if own.has("#x") { @add(" id=x") }
  if own.has(":link") { @add(" href=https://a") }

  style = @pick_some(declarations, least: 0)
  @sent.add(style_attribute(style))
  @meant.add(style_attribute(cascade(@rules, open, style)))
  @add(">")
  match name {
    "table" => @add_element("tbody", open)
    "tbody" => @add_element("tr", open)
    "tr" => @add_element("td", open)
    else => @add_contents(open)
  }

  if not @is_sloppy or @rng.below(3) > 0 { @add("</{name}>") }
}

fn style_attribute(style: [Text]) -> Text {
  if style.is_empty() { "" } else { " style=\"{style.join(";")}\"" }
}

test "a message is cleaned just as if the rules that apply had been written inline" (seed: Int) {
  round = each(0..10)
  var sender = Sender { rng: random.new(seed +% round), is_sloppy: round < 3 }
  first = sender.sheet()
  last = sender.sheet()
  sender.add_contents([Part { name: "html" }, Part { name: "body" }])

  var rng = random.new(seed), allowlist = Allowlist.everything()
  if round % 2 == 0 {
    allowlist.elements.retain(name => name == "table" or not names.has(name) or rng.below(3) > 0)
    allowlist.attributes.retain(_ => rng.below(8) > 0)
    allowlist.properties.retain(_ => rng.below(4) > 0)
  }

  got = cleaned(first + sender.sent + last, allowlist)
  wanted = cleaned("<style></style>{sender.meant}<style></style>", allowlist)
  expect got.html == wanted.html

  // The model moves what's important, which changes the order of the report.
  expect Set.of(got.removals) == Set.of(wanted.removals)
}
