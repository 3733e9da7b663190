// Tries the whole cleaner on sheets, scripts and templates that hold their own start tags.

import random { Rng }
import ./helpers { kept, pick_text, removed }

test "a sheet that mentions its own tag still applies" {
  message = `<style>/* Some apps drop <style> blocks, so don't rely on it */ `
    + `.m{display:block!important}</style><div class="m" style="display:none">Your code is 1234</div>`
  expect kept(message) == `<div style="display:none;display:block;">Your code is 1234</div>`
  expect removed(message) == "1 element style: could_cover, 1 attribute class: could_cover"
}

test "a script that writes a script goes whole" {
  message = `<script>document.write('<a href="https://ad.example/">Ad</a>`
    + `<script src="x.js"><\/script>')</script><p>Hi</p>`
  expect kept(message) == "<p>Hi</p>" and removed(message) == "1 element script: could_run"
}

test "so does a template that holds a template" {
  message = `<template><base href="https://b.example/">Row<template>Cell</template></template>`
    + `<base href="https://a.example/"><a href="x">X</a>`
  expect kept(message)
    == `<a href="https://a.example/x" target="_blank" rel="noopener noreferrer">X</a>`
  expect removed(message) == "1 element template: not_shown, 1 element base: could_load"
}

test "one that has no end tag doesn't take a later one's" {
  expect kept("<script>x()<p>One</p><script>y()</script><p>Two</p>") == "<p>One</p><p>Two</p>"
  expect kept(
    `<style>.a{color:red}<p class=a>One</p><style>.b{color:blue}</style><p class=b>Two</p>`
  ) == `<p style="color:red;">One</p><p style="color:blue;">Two</p>`
}

// Returns one of the choices, which have bars between them.
// Returns what a well-formed element with this name may hold.
fn contents(edit rng: Rng, name: Str, depth: Int = 0) -> Text {
  var all = ""
  for _ in 0..rng.below(4) {
    tag = pick_text(
      edit rng,
      "<{name}>|<{name.upper_ascii()} a=b>|<p>no</p><{name}>|<{name}>no</{name}>",
    )
    piece = match name {
      "style" =>
        pick_text(edit rng, `i{top:0}|/* it's @ */|i{content:"@"}|i{content:'\'@'}|<!-- |-->`)
      "script" => pick_text(
        edit rng,
        `if (i<n && a<b) f();|w('@');|w("it's @");|w('\\', '@');|/* @ */|// it's @¶|w(§¶@§);`,
      )
      else => pick_text(edit rng, `no|<p>it's|<!-- @ -->|<b title="@">|<script>'@'</script>|#`)
    }

    all.add(
      if piece == "#" and depth < 3 {
        "<template>{contents(edit rng, name, depth + 1)}</template>"
      } else {
        piece.replace("@", tag).replace("¶", "\n").replace("§", "`")
      }
    )
  }

  all
}

test "whichever are closed go whole, and the others take no words" (seed: Int) {
  var rng = random.new(seed +% each(0..10)), message = "", words = ""
  name = each("style", "script", "template")
  count = 1 + rng.below(4)
  for n in 0..count {
    message.add(
      if rng.below(3) > 0 {
        "<{name}>{contents(edit rng, name)}</{name}>"
      } else if name == "template" {
        "<template>"
      } else {
        "<{name}>" + pick_text(edit rng, `|a{b:c}|x('a')|/* it's */`)
      }
    )

    paragraph = "<p>w{n}{pick_text(edit rng, `| don't| 5" | https://a.example| /*|`)}</p>"
    message.add(paragraph)
    words.add(paragraph)
  }

  expect kept(message) == kept(words)
  expect removed(message).starts_with("{count} element {name}:")
}

test "a sheet in a template that holds another doesn't apply" {
  message = `<template><style>p{color:red}</style><template></template></template><p>A</p>`
  expect kept(message) == "<p>A</p>" and removed(message) == "1 element template: not_shown"
}
