// Tries the whole cleaner on messages that have a base.

import random { Rng }
import url
import ./cleaner { Cleaned, Limits }
import ./helpers { kept, pick, removed, without }
import ./policy { Allowlist, Policy }

fn link(address: Str, words: Str) -> Text {
  "<a href=\"{address}\" target=\"_blank\" rel=\"noopener noreferrer\">{words}</a>"
}

// Also returns the addresses that the service was asked about. It declines each.
fn declining(
  message: Str,
  allowlist: Allowlist = Allowlist.everything(),
  limits: Limits = Limits {},
) -> (Cleaned, List<Text>) {
  var asked = List<Text>()
  cleaned = cleaner.clean(message, Policy(allowlist), limits, image => {
    asked.push(image.address)
    :placeholder("?")
  })

  (cleaned, asked)
}

test "relative links lead from the base" {
  (written, full) = each(
    ("feb.html", "https://a.example/news/2027/feb.html"),
    ("../2026/", "https://a.example/news/2026/"),
    ("/stop?u=1&amp;v=2", "https://a.example/stop?u=1&amp;v=2"),
    ("?id=8", "https://a.example/news/2027/jan.html?id=8"),
    ("../../../x", "https://a.example/x"),
  )
  message = "<base href='https://a.example/news/2027/jan.html?id=7#top'><a href='{written}'>A</a>"
  expect kept(message) == link(full, "A")
  expect removed(message) == "1 element base: could_load"
}

test "the first base with an address applies to an image before it" {
  (cleaned, asked) = declining(
    `<img src="logo.png" alt="Logo"><base target="_top"><base href="//a.example">`
      + `<base href="https://b.example/">`
  )
  expect asked == ["https://a.example/logo.png"]
  expect cleaned.removals.map(each => "{each.count} {each.name}: {each.reason.name}")
    == ["1 https://a.example/logo.png: declined", "3 base: could_load"]
}

test "only a relative link takes the base" {
  message = `<base href="http://a.example/n/"><a href="#top">A</a> <a href="">B</a> `
    + `<a href="//b.example/c">C</a> <a href="mailto:d@a.example">D</a> `
    + `<a href="test report/#one">E</a>`
  expect kept(message)
    == "<a>A</a> <a>B</a> {link("https://b.example/c", "C")} "
      + "{link("mailto:d@a.example", "D")} {link("http://a.example/n/test%20report/#one", "E")}"
}

test "the allowlist judges the full address" {
  allowlist = without(schemes: "http")
  message = `<base href="http://a.example/"><a href="pay">Pay</a>`
  expect kept(message, allowlist) == "<a>Pay</a>"
  expect removed(message, allowlist)
    == "1 element base: could_load, 1 link http://a.example/pay: not_allowed"
}

test "if the first base is no good, there's none" {
  message = `<!-- <base href="https://b.example/"> --><base href="/n/">`
    + `<base href="https://a.example/"><a href="x">X</a><img src="y.png" alt="Y">`
  expect kept(message) == "<a>X</a>[Y]"
  expect declining(message).1 == []
  expect removed(message)
    == "1 comment : not_shown, 2 element base: could_load, 1 link x: bad_value, "
      + "1 image y.png: bad_value"
}

test "a base is decoded once, and can't break out of an address or aim a link" {
  expect kept(`<base target=_top href='//a/"&gt;&amp;lt;&#1;&#xffff;/'><a href=b>B`)
    == link("https://a/&quot;&gt;&amp;lt;/b", "B")
}

test "a base applies when the sheets don't" {
  message = "<a href=b>B</a><style>{" ".repeat((2 << 20) + 1)}</style><base href=//a>"
  expect kept(message) == link("https://a/b", "B")
}

test "a relative link carries on into the next block" {
  expect kept("<base href=//a><p><a href=b>B<p>C")
    == "<p>{link("https://a/b", "B")}</p><p>{link("https://a/b", "C")}</p>"
}

// Each address that takes its folder takes a MiB.
fn long_base() -> Text {
  "<base href=https://a/{"b".repeat((1 << 20) - "https://a/".size)}/>"
}

test "past the base's limit, only relative addresses are lost, and no words are" {
  (cleaned, asked) = declining(
    long_base()
      + "<img src=x>".repeat(64)
      + "<a href=x>A</a><img src=x alt=B><a href=//c>C</a><img src=cid:1>"
  )
  expect asked.map(address => address.size) == List.filled(64, (1 << 20) + 2) + ["cid:1".size]
  expect cleaned.html.ends_with("?<a>A</a>[B]{link("https://c", "C")}?</div>")

  name = "https://a/{"b".repeat(90)}"
  lost = cleaned.removals.filter(each => each.reason is :over_limit)
  expect lost.map(each => (each.kind, each.name, each.count))
    == [(:link, name, 1), (:image, name, 1)]
}

test "addresses that are refused anyway don't use up the base's limit" {
  no_links = Allowlist { ..Allowlist.everything(), schemes: [] }
  (refused, asked) = declining(long_base() + "<a href=x>".repeat(99) + "<img src=/y>", no_links)
  expect asked == ["https://a/y"]
  expect refused.removals.map(each => each.reason) == [:could_load, :not_allowed, :declined]

  message = long_base() + "<img src=x>".repeat(99) + "<a href=/y>Y"
  (cleaned, _) = declining(message, limits: Limits { max_images: 0 })
  expect cleaned.html.contains(link("https://a/y", "Y"))
}

const bases: List<Text> = ["https://a", "http://u@a:80/B/c/d?e#f", "https://a/b/../c//é/"]
const relative: List<Text> = ["x", "X?y=1:2", "../x", "../../..", "/x/./y#z", "?x", "x//y"]
const others: List<Text> = ["", "#x", "//b/../x", "cid:1", "https:x", "&#1;javascript:x"]

// The address goes in place of $. A plain x is one that no base applies to.
const parts: List<Text> = [
  "<a href='$'>a",
  "<A HREF='$' src=x>a</a>",
  "<img src='$' alt=b href=x srcset=x>",
  "<p href=x style='background:url(x)'>c",
  "<table background=x><td>d",
  "<style>:link\{color:red}</style>",
  "<!-- <base href=//c> -->",
]

test "a message comes out as it would with its addresses written in full" (seed: Int) {
  var rng = random.new(seed), allowlist = Allowlist.everything()
  allowlist.elements.retain(name => name is not "a" | "img" or rng.below(5) > 0)
  allowlist.attributes.retain(_ => rng.below(5) > 0)
  allowlist.schemes.retain(_ => rng.below(3) > 0)

  base = pick(edit rng, bases)
  base_position = rng.below(20)
  var sent = "", in_full = ""
  for position in 0..20 {
    part = pick(edit rng, parts)
    address = pick(edit rng, relative + others)
    written = pick(edit rng, [address, " {address}\n"])
    full = if relative.has(address) { url.resolve_as_written(base, address) } else { written }
    sent.add(part.replace("$", written))
    in_full.add(part.replace("$", full else panic("these addresses are well formed")))
    if position == base_position {
      sent.add("<base href='{base}'>")
      in_full.add("<base>")
    }
  }

  limits = Limits { max_images: 3 }
  expect declining(sent, allowlist, limits) == declining(in_full, allowlist, limits)
}
