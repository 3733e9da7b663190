import html
import ./attributes
import ./policy { Allowlist, Policy }
import ./report { Report }

fn keep(name: Str, value: Str, policy: Policy) -> Kept {
  var report = Report()
  match policy.attributes[name] {
    :style => :style(styles.parse(value, policy.properties, edit report))
    attribute => :harmless(attributes.check_harmless(attribute, value) else panic("it's harmless"))
  }
}

// Returns the look inside some start tags.
fn look_in(tags: Str) -> Look {
  policy = Policy(Allowlist.everything())
  var look = Look {}
  for token in html.tokens(tags) {
    :start(tag) = token else continue
    kept = tag.attributes.map(((name, value)) => keep(name, value, policy))
    look = look.inside(Style(policy.elements[tag.name], kept))
  }

  look
}

fn shown(color: Color?) -> Text {
  if color is some(known) { "{known}" } else { "?" }
}

fn color_in(tags: Str) -> Text { shown(look_in(tags).color) }
fn behind_in(tags: Str) -> Text { shown(look_in(tags).behind) }
fn is_unreadable_in(tags: Str) -> Bool { look_in(tags).is_unreadable() }

test color_in {
  "<p style=color:red><a><b color=blue>"          => "#ff0000"
  "<font style=color:red color=blue>"             => "#ff0000"
  "<font color=blue style=color:null>"            => "#0000ff"
  "<p style=color:blue;color:red;color:#12>"      => "#ff0000"
  "<p style=color:red><mark>"                     => "#000000"
  "<p style=color:red><mark style=color:inherit>" => "#ff0000"
  "<p style=color:graytext><b>"                   => "?"
}

test behind_in {
  "<div bgcolor=red>"                                         => "#ffffff"
  "<table bgcolor=red><tr><td><p>"                            => "#ff0000"
  "<td bgcolor=red style=background:no-repeat>"               => "#ffffff"
  "<p style=background:red><b style=background:#0000ff80>"    => "#7f0080"
  "<p style=background:#0008><b style=background:inherit>"    => "#383838"
  "<p style=background:currentcolor;color:red>"               => "#ff0000"
  "<p style=background:buttonface><b style=background:#0008>" => "?"
  "<p style=background:buttonface><mark>"                     => "#ffff00"
}

test "a background is only behind what's drawn on it" {
  expect behind_in("<table bgcolor=red><caption>") == "#ffffff"
  expect behind_in("<table bgcolor=red style=display:block><caption>") == "?"
  expect behind_in("<p style=background:red;display:contents>") == "#ffffff"
  expect behind_in("<a style=background:red><b><div>") == "#ffffff"
  expect behind_in("<a style=background:red><b style=display:inline-block><div>") == "#ff0000"
  expect behind_in("<a style=background:red;display:inline-block><div>") == "#ff0000"
  expect behind_in("<a style=background:red;float:left><div>") == "#ff0000"
  expect behind_in("<div style=display:flex><a style=background:red><div>") == "#ff0000"
}

test is_unreadable_in {
  "<p style=color:transparent>"                                => true
  "<p style=color:#fff;background:buttonface>"                 => false
  "<p style=color:#fff;font-size:2px>"                         => false
  "<p style=color:#fff;font-size:3px>"                         => true
  "<p style=color:#fff;font-size:1>"                           => true
  "<p style='color:#fff;font:0/0 a'><b style=font-size:200%>"  => false
  "<p style=color:#fff;font-size:1px><b style=font-size:16em>" => true
  "<p style=color:#fff;font-size:0><b style='font:9pt a'>"     => true
  "<p style=color:#fff;font-size:0><font size=2>"              => true
  "<p style=color:#fff><font size=2 style=font-size:0>"        => false
  "<p style=color:#fff><font style=font-size:0 size=2>"        => false
}
