// Shows each rule's count of selectors and its style, and then what was skipped.
fn shown(written: Str) -> Text {
  sheet = parse(written, 800)
  rules = sheet.rules.map(rule => "{rule.selectors.size} {rule.style}")
  (rules + sheet.skipped.map(((name, reason)) => "{name}: {reason.name}")).join(" | ")
}

test shown {
  `<!-- a, b { c : d ;; e:f } /* g{h:i} */ --> j{}`       => "2 c : d;e:f;"
  `a, a:not(b, c), [d=","] {e:f}`                         => `1 e:f; | a:not(b, c): not_allowed | [d=","]: not_allowed`
  `a{b:"}";c:url(d;'})}e{f:g}`                            => `1 b:"}";c; | 1 f:g;`
  `@import url(a;b); @FONT-FACE{a:b} a{b:c}`              => "1 b:c; | @import: could_load | @font-face: could_load"
  `@keyframes a{from{b:c}to{b:d}} @list l0:level1{a:b}`   => "@keyframes: not_allowed | @list: not_allowed"
  `@media print{a{b:c} a:hover{b:c} @import 'a';} a{d:e}` => "1 d:e;"
  `@media all{@media(min-width:1px){a{b:c}} @media print{a{d:e}} a{f:g}} a{h:i}` => "1 b:c; | 1 f:g; | 1 h:i;"
  `@supports (a:b){@media all{a{b:c}}}`                   => "@supports: not_allowed"
}

test "what's broken costs just what it does in a browser" {
  expect shown(`a{b:c`) == "1 b:c;"
  expect shown(`@media all{a{b:c`) == "1 b:c;"
  expect shown(`a{b:c} d`) == "1 b:c;"
  expect shown(`} a{b:c} a{d:e}`) == "1 d:e; | } a: not_allowed"
  expect shown(`a{b:c}; a{d:e} a{f:g}`) == "1 b:c; | 1 f:g; | ; a: not_allowed"
  expect shown(`{a:b} @media all; @media all{a} a{b:c}`) == "1 b:c;"
  expect shown(`@media all{@import 'a'} a{b:c}`) == "1 b:c; | @import: could_load"
  expect shown(`a{b:c; d{e:f} g:h} a{i:j}`) == "1 b:c;d;g:h; | 1 i:j;"
  expect shown("a\{b:'c;d:e\n;f:g} a\{h:i}") == "1 b;f:g; | 1 h:i;"
  expect shown(`a{b:c;d:(e} a{f:g}`) == `1 b:c;d:(e} a{f:g};`
}

fn skips_a_size(written: Str) -> Bool { parse(written, 800).skips_a_size }

test skips_a_size {
  `a, [b]{FONT-SIZE :9px}`              => true
  `[b]{color:red;font:9px a}`           => true
  `a{font-size:9px} [b]{font-family:a}` => false
  `@media print{[b]{font-size:9px}}`    => false
  `@supports (a:b){b{font-size:9px}}`   => false
}
