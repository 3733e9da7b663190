// Takes a style apart as it was sent, and says which of its declarations wins.
//
// Nothing here says whether a declaration is safe. That's for styles.

import html/css_syntax
import ./vocabulary { Property }

// The name may be in any case. The value is without its `!important`, and is none if there's no
// colon.
pub data Sent { name: Str, value: Str?, is_important: Bool = false }

pub inline fn Sent.parse(source: Str) -> Sent {
  from source

  (before, after) = source.cut(':')
  written = after else return Sent { name: before.trim(), value: none }
  (value, is_important) = cut_priority(written)
  Sent { name: before.trim(), value, is_important }
}

fn cut_priority(written: Str) -> (Str, Bool) {
  from written

  (value, mark) = written.cut_last('!')
  is_important = mark is some(word) and word.trim().equals_no_case_ascii("important")
  (if is_important { value.trim() } else { written.trim() }, is_important)
}

pub fn Sent.is_blank(self) -> Bool { @value is none and @name.is_blank() }

pub fn Sent.is_named(self, name: Str) -> Bool { @name.equals_no_case_ascii(name) }

// Returns its property, if that's one that sizes the font.
pub fn Sent.font_property(self) -> Property? {
  if @is_named("font-size") { :font_size } else if @is_named("font") { :font } else { none }
}

// Goes through the declarations of an inline style that has no comments left, even the blank ones.
pub inline fn each_in(style: Str, visit: fn(Sent)) {
  var rest: Str? = style
  while rest is some(text) {
    (source, after) = css_syntax.cut_outside(text, ";")
    visit(Sent.parse(source))
    rest = after
  }
}

// What the winner says, of some declarations that compete. The last wins, unless an earlier one is
// important and it isn't.
pub data Winner<T> { pub readonly says: T, pub readonly is_important: Bool = false }

pub fn Winner.new<T>(take if_none: T) -> Winner<T> { Winner { says: if_none } }

pub fn Winner.offer<T>(edit self, sent: Sent, take says: T) {
  if sent.is_important or not @is_important {
    @says = says
    @is_important = sent.is_important
  }
}
