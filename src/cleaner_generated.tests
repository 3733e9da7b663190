// Tries the whole cleaner on well-formed messages that mix honest parts with hostile ones, under
// allowlists that are narrowed in every way. Each part says what should come of it, by README.md
// and NOTES.md, so the markup, the report and the questions to the service are all known exactly.

import random { Rng }
import ./cleaner { Limits }
import ./helpers { pick }
import ./images { Answer, Image }
import ./policy { Allowlist, Policy }

const all: Allowlist = Allowlist.everything()
const max_images = 4

// These two depend on the rest of their style, and boxes.tests says how.
const plain_properties: List<Text> =
  all.properties.filter(name => name is not "overflow" | "max-height")

// No <kbd> is ever opened, so its end tag is a stray one.
const containers: List<Text> = ["a", "a", "a", "b", "font", "span", "div", "blockquote", "pre"]

const refused_elements: List<(Text, Text)> = [
  ("svg", "could_run"),
  ("object", "could_run"),
  ("form", "could_load"),
  ("video", "could_load"),
  ("dialog", "could_cover"),
  ("html", "not_shown"),
  ("marquee", "not_allowed"),
]

const code_elements: List<(Text, Text)> = [
  ("script", "could_run"),
  ("iframe", "could_run"),
  ("style", "could_cover"),
  ("title", "not_shown"),
  ("template", "not_shown"),
  ("noembed", "not_shown"),
  ("noframes", "not_shown"),
]

const refused_attributes: List<(Text, Text)> = [
  ("onclick", "could_run"),
  ("formaction", "could_run"),
  ("background", "could_load"),
  ("srcset", "could_load"),
  ("id", "could_cover"),
  ("class", "could_cover"),
  ("contenteditable", "not_allowed"),
  ("target", "not_allowed"),
]

const refused_properties: List<(Text, Text)> = [
  ("behavior", "could_run"),
  ("position", "could_cover"),
  ("z-index", "could_cover"),
  ("rotate", "not_allowed"),
]

const refused_values: List<(Text, Text)> = [
  ("expression(a)", "could_run"),
  ("url(a)", "could_load"),
  ("-1px", "could_cover"),
  ("calc(1px)", "bad_value"),
  ("rgb(rgb(1))", "bad_value"),
]

const refused_addresses: List<(Text, Text)> = [
  ("javascript:a", "could_run"),
  ("data:text/html,a", "could_run"),
  ("file:///a", "not_allowed"),
  ("/logout", "bad_value"),
]

type Sender {
  rng: Rng,
  allowlist: Allowlist,
  sent: Text = "",
  kept: Text = "",
  removals: Map<Text, Int> = Map(),
  asked: List<Text> = [],
  image_count: Int = 0,
}

fn compose(seed: Int) -> Sender {
  var rng = random.new(seed), allowlist = copy all
  allowlist.elements.retain(
    name => not containers.has(name) and name is not "img" | "kbd" or rng.below(4) > 0
  )
  allowlist.attributes.retain(_ => rng.below(4) > 0)
  allowlist.properties.retain(_ => rng.below(2) > 0)
  allowlist.schemes.retain(_ => rng.below(2) > 0)

  var sender = Sender { rng, allowlist }
  sender.add_contents([])
  sender
}

fn Sender.remove(edit self, kind: Str, name: Str, reason: Str) {
  @removals.increment("{kind} {name}: {reason}")
}

fn Sender.add(edit self, sent: Str, kept: Str) {
  @sent.add(sent)
  @kept.add(kept)
}

fn Sender.add_contents(edit self, open: [Text]) {
  for _ in 0..=@rng.below(5) {
    match @rng.below(if open.size > 2 { 7 } else { 14 }) {
      0 => @add("a&lt;b", "a&lt;b")
      1 => {
        @add("<!-- a -->c\u{1}", "c")
        @remove("comment", "", "not_shown")
        @remove("characters", "control characters", "malformed")
      }
      2 => {
        (name, reason) = pick(edit @rng, code_elements)
        @add("<{name}>a<b></{name}>", "")
        @remove("element", name, reason)
      }
      3 => {
        (name, reason) = pick(edit @rng, refused_elements)
        @add("<{name} onclick=a>d</{name}>", "d")
        @remove("element", name, reason)
      }
      4 => {
        @add("</kbd>", "")
        if @allowlist.elements.has("kbd") { @remove("element", "/kbd", "malformed") }
      }
      5 | 6 => @add_image()
      else => {
        name = pick(edit @rng, containers)
        if not (name == "a" and open.has("a")) { @add_element(name, open) }
      }
    }
  }
}

fn Sender.add_element(edit self, name: Str, open: [Text]) {
  is_allowed = @allowlist.elements.has(name)
  if is_allowed {
    @add("<{name}", "<{name}")
    @add_attributes(name)
    @add(">", ">")
  } else {
    @add("<{name} onclick=a>", "")
    @remove("element", name, "not_allowed")
  }

  @add_contents(open + [copy name])
  @add("</{name}>", if is_allowed { "</{name}>" } else { "" })
}

fn Sender.add_attributes(edit self, element: Str) {
  name = pick(edit @rng, all.attributes)
  if name is not "href" | "src" | "style" { @add_plain_attribute(name) }
  if element == "a" or @rng.below(4) == 0 { @add_href(element) }
  if @rng.below(2) == 0 { @add_style() }
  if @rng.below(2) == 0 {
    (refused, reason) = pick(edit @rng, refused_attributes)
    @add(" {refused}=a", "")
    @remove("attribute", refused, reason)
  }

  if element != "img" and @rng.below(4) == 0 {
    @add(" src=cid:approve", "")
    @remove("attribute", "src", "could_load")
  }
}

fn Sender.add_plain_attribute(edit self, name: Str) {
  value = pick<Text>(edit @rng, ["1", "1", "a(b)"])

  @sent.add(" {name.upper_ascii()}={value}")
  if not @allowlist.attributes.has(name) {
    @remove("attribute", name, "not_allowed")
  } else if value == "1" or name is "alt" | "title" | "face" {
    @kept.add(" {name}=\"{value}\"")
  } else {
    @remove("attribute", name, "bad_value")
  }
}

fn Sender.add_href(edit self, element: Str) {
  scheme = pick(edit @rng, all.schemes)
  is_safe = @rng.below(3) > 0
  (address, reason) = if is_safe {
    ("{scheme}://a", "not_allowed")
  } else {
    pick(edit @rng, refused_addresses)
  }

  @sent.add(" href={address}")
  if element != "a" or not @allowlist.attributes.has("href") {
    @remove("attribute", "href", "not_allowed")
  } else if is_safe and @allowlist.schemes.has(scheme) {
    @kept.add(" href=\"{address}\" target=\"_blank\" rel=\"noopener noreferrer\"")
  } else {
    @remove("link", address, reason)
  }
}

fn Sender.add_style(edit self) {
  if not @allowlist.attributes.has("style") {
    @add(" style=position:fixed", "")
    return @remove("attribute", "style", "not_allowed")
  }

  var kept = ""
  @sent.add(" style=")
  for _ in 0..=@rng.below(4) { kept.add(@declare()) }
  if not kept.is_empty() { @kept.add(" style=\"{kept}\"") }
}

// Sends a declaration, and returns what's kept of it.
fn Sender.declare(edit self) -> Text {
  if @rng.below(6) == 0 {
    (refused, reason) = pick(edit @rng, refused_properties)
    @sent.add("{refused}:inherit;")
    @remove("style", refused, reason)
    return ""
  }

  property = pick(edit @rng, plain_properties)
  is_safe = @rng.below(3) > 0
  (value, reason) = if is_safe { ("inherit", "") } else { pick(edit @rng, refused_values) }
  @sent.add("{property}:{value};")
  is_allowed = @allowlist.properties.has(property)
  if is_allowed and is_safe { return "{property}:{value};" }

  @remove("style", property, if is_allowed or value == "url(a)" { reason } else { "not_allowed" })
  ""
}

fn answer(image: Image) -> Answer {
  match image.address.cut('/').0 {
    "cid:approve" => :approved("/proxy/{image.address}")
    "cid:misapprove" => :approved("javascript:a")
    "cid:replace" => :placeholder("<none>")
    else => :description
  }
}

fn Sender.add_image(edit self) {
  @image_count += 1
  wish = pick<Text>(edit @rng, ["approve", "approve", "misapprove", "replace", "decline"])
  is_safe = @rng.below(4) > 0
  (address, against) = if is_safe {
    ("cid:{wish}/{@image_count}", "")
  } else {
    pick(edit @rng, refused_addresses)
  }

  is_allowed = @allowlist.elements.has("img") and @allowlist.attributes.has("src")
  is_asked = is_allowed and @image_count <= max_images and is_safe
  if is_asked { @asked.push(address) }

  if is_asked and wish == "approve" {
    @add("<img src={address}", "<img src=\"/proxy/{address}\"")
    @add_attributes("img")
    return @add(">", "/>")
  }

  @add(
    "<img src={address} alt=A>",
    if is_asked and wish == "replace" { "&lt;none&gt;" } else { "[A]" },
  )
  @remove(
    "image",
    address,
    if not is_allowed {
      "not_allowed"
    } else if @image_count > max_images {
      "over_limit"
    } else if not is_safe {
      against
    } else if wish == "misapprove" {
      "bad_approval"
    } else {
      "declined"
    },
  )
}

test "just what's allowed comes out, and the report has all the rest in order" (seed: Int) {
  Sender { allowlist, sent, kept, removals, asked, .. } = compose(seed +% each(0..10))
  var questions = List<Text>()
  cleaned = cleaner.clean(sent, Policy(allowlist), Limits { max_images }, image => {
    questions.push(image.address)
    answer(image)
  })

  // The breaks stand for blocks that were removed, and cleaner.tests says where they go.
  expect cleaned.html.replace("<br/>", "") == `<div style="overflow:auto">` + kept + "</div>"
  expect questions == asked
  expect cleaned.removals.map(
    each => ("{each.kind.name} {each.name}: {each.reason.name}", each.count)
  ) == removals.map((removal, count) => (copy removal, count))
}
