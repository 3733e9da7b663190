import colors
import ./drawing { word }
import ./helpers { kept }
import ./policy { Allowlist, Policy }

// Shows the declarations that are kept, and then the reasons for the others.
fn parsed(style: Str) -> Text {
  var report = Report()
  declarations = parse(style, Policy(Allowlist.everything()).properties, edit report)
  shown = declarations.map(each => "{each.property.written}={each.value}")
  (shown + report.removals().map(each => copy each.reason.name)).join("; ")
}

test parsed {
  " COLOR : Red ;; margin:0\nauto ! Important" => "color=Red; margin=0 auto"
  "color:/* ; */RGBA(0, 0, 0, .5)"             => "color=RGBA(0, 0, 0, .5)"
  "font:12px/1.5 '맑은 고딕',-apple-system"    => "font=12px/1.5 '맑은 고딕',-apple-system"
  "background:#123 url(a;b c.png) top"         => "background=#123 top; could_load"
  "background:url(a)"                          => "could_load"
  "background-image:url(a);mso-hide:all"       => "could_load; not_allowed"
  "position:fixed;margin:0 -.5em;color:red"    => "color=red; could_cover; could_cover"
  "width:expr/**/ession(a())"                  => "could_run"
  `background:u\72l(a)`                        => "bad_value"
  `posi\74ion:fixed`                           => "not_allowed"
  "margin-top:calc(0px - 9em)"                 => "bad_value"
  "color:var(--page)"                          => "bad_value"
  "width:ｅxpression（a）"                     => "bad_value"
  "font-family:'a;color:red"                   => "bad_value"
  "font-family:'a;b';color:red"                => "color=red; bad_value"
  "color:rgb(0,0,0"                            => "bad_value"
  `font-family:'a"b"`                          => "bad_value"
  "color"                                      => "bad_value"
}

test "a style is written anew" {
  expect kept(`<p style='font-family: "A B"; top: 0'><p style="top:0">`)
    == `<p style="font-family:&quot;A B&quot;;"></p><p></p>`
}

test "a property can be left off the allowlist" {
  allowlist = Allowlist { ..Allowlist.everything(), properties: ["color"] }
  expect kept("<p style='margin:0;color:red'>", allowlist) == `<p style="color:red;"></p>`
}

test "a body keeps its colors" {
  expect kept("<body style=margin:0 bgcolor=#000 text=white>a")
    == `<div style="background-color:#000000;color:#ffffff;margin:0;">a</div>`
}

test "words that an important declaration shows aren't hidden by a later one" {
  expect kept("<p style='display:block !important;display:none'>a</p>")
    == `<p style="display:none;display:block;">a</p>`
}

test "the declaration that won still wins" (priorities: List<Bool>) {
  var style = "", winner = 0
  for at, is_important in [false] + priorities {
    style.add("width:{at}px{if is_important { "!important" } else { "" }};")
    if is_important or not priorities.has(true) { winner = at }
  }

  expect parsed(style).ends_with("width={winner}px")
}

test "a body keeps colors that are written with no #" {
  expect word(kept("<body bgcolor=000033 text=ffffcc>a"), "a").colors() == "#ffffcc on #000033"
}

test "whatever a body's color is written as, it adds a plain color and no more" (junk: Text) {
  value = each(junk, "'", "/*", "red;display:none", "white;position:fixed", "fff", "#12345")
  attribute = each("bgcolor", "text")
  markup = kept("<body {attribute}=\"{value.replace("\"", "")}\" style=margin:0>")
  added = markup.strip_prefix(`<div style="`)?.strip_suffix(`margin:0;"></div>`)
  expect added is some(style)
    and (style.is_empty() or colors.parse(style.trim_suffix(";").cut(':').1 else "") is not none)
}
