// Parses an inline style, and keeps the declarations that are known to be safe.
//
// Nothing here looks for known attacks. A value may only be made of words, numbers that aren't
// negative, colors and quoted names, so whatever needs an escape or another function is left out.

import html/css_syntax
import ./backgrounds
import ./declarations { Sent, Winner }
import ./report { Reason, Report }
import ./values { Meaning, is_tiny, normal_font_pixels }
import ./vocabulary { Property }

pub type Declaration {
  pub readonly property: Property,
  pub readonly value: Text,
  pub readonly meaning: Meaning,
  pub readonly came_with_overflow: Bool = false,  // The style that was sent had one, of any kind.
  pub readonly is_overridden: Bool = false,  // It may hide words, and what overrode it was refused.
}
  claim if @property is :overflow { @value.equals_no_case_ascii("hidden") }
  claim every at in 0..@value.size { is_safe_at(@value, at) }

// What a browser would need in order to do harm with a value.
pub proof fn no_value_does_harm(declaration: Declaration, at: Size) {
  require at < declaration.value.size

  spec value = declaration.value.bytes

  // It can't start another declaration, a rule, an escape or a comment, or override the page.
  claim value[at] is not ';' | ':' | '{' | '}' | '@' | '\\' | '*' | '!' | '<'

  // It calls no function but a color's, so not url(), image-set(), expression(), var() or calc().
  claim if value[at] == '(' {
    ["rgb", "rgba", "hsl", "hsla"].any(name => {
      at >= name.size and value[at - name.size..at].equals_no_case_ascii(name)
    })
  }

  // It has no negative number, which could pull a box over what's around it.
  claim if value[at] == '-' {
    at + 1 < value.size and not value[at + 1].is_digit() and value[at + 1] != '.'
  }
}

const breaks = ascii_set("\t\n\r")

// Returns the declarations of `style` that are allowed and safe, and reports the others. Those that
// were important come last, so that they still win over the rest.
pub fn parse(style: Str, allowed: Map<Text, Property>, edit report: Report) -> List<Declaration> {
  claim every kept in result {
    any _, property in allowed { property == kept.property }
  }

  var plain = css_syntax.strip_comments(style)
  if plain.find_in(breaks) is not none {
    plain = plain.replace("\t", " ").replace("\n", " ").replace("\r", " ")
  }

  var cascade = Cascade {}, overflow = Overflow {}
  declarations.each_in(plain, sent => {
    if sent.is_blank() { return }

    overflow.note(sent)
    if keep(sent, allowed, edit report) is some(kept) {
      cascade.add(kept, sent)
    } else {
      cascade.add_refused(sent)
    }
  })

  var all_kept = cascade.finish()
  overflow.settle(edit all_kept, edit report)
  all_kept
}

// Puts the kept declarations in the order that a browser weighs them, and finds those that a
// refused one overrode.
type Cascade {
  ordinary: List<Declaration> = [],
  important: List<Declaration> = [],
  // Each says how many kept declarations of its own priority came before it.
  refused: Map<Property, Winner<Size>> = Map(),
}

fn Cascade.add(edit self, take kept: Declaration, sent: Sent) {
  if sent.is_important { @important.push(kept) } else { @ordinary.push(kept) }
}

fn Cascade.add_refused(edit self, sent: Sent) {
  property = property_it_may_reveal(sent) else return
  var winner = @refused.get(property) else Winner<Size>(0)
  winner.offer(sent, if sent.is_important { @important.size } else { @ordinary.size })
  @refused[property] = winner
}

fn Cascade.finish(take self) -> List<Declaration> {
  ordinary_count = @ordinary.size
  var all_kept = @ordinary
  all_kept.append(@important)
  for property, winner in @refused {
    count = if winner.is_important { ordinary_count + winner.says } else { winner.says }
    mark_overridden(edit all_kept, property, count)
  }

  all_kept
}

// Returns the property of a refused declaration, if a browser would have worked out its value from
// a function, and so might have shown words that an earlier value hides.
fn property_it_may_reveal(sent: Sent) -> Property? {
  value = try sent.value
  if not value.has('(') or reason_against_value(value) is some(:could_run | :could_load) {
    return none
  }

  [Property.display, :height, :max_height, :width].first_where(each => sent.is_named(each.written))
}

// Marks the hiding values that would be left in force by a refused one, which overrode the first
// `count`.
fn mark_overridden(edit all_kept: [Declaration], property: Property, count: Size) {
  claim every at in 0..all_kept.size { all_kept[at].property == (old all_kept)[at].property }

  for at in reverse 0..all_kept.size {
    if all_kept[at].property != property { continue }

    hides = may_hide(all_kept[at]) else continue
    if at >= count or not hides { return }
    all_kept[at].is_overridden = true
  }
}

// Returns none if a browser ignores this `display` or size.
fn may_hide(declaration: Declaration) -> Bool? {
  if declaration.meaning is :extent(size) { return is_tiny(size.in_pixels(normal_font_pixels)) }

  value = declaration.value.lower_ascii()
  if declaration.property is :display and values.is_display(value) { value == "none" } else { none }
}

// What a style's declarations say of words that don't fit, whether or not they're kept.
type Overflow { was_sent: Bool = false, lets_out: Winner<Bool> = Winner(false) }

fn Overflow.note(edit self, sent: Sent) {
  if not overflow_names.any(name => sent.is_named(name)) { return }

  @was_sent = true

  // To clip in one direction leaves the other as it was.
  value = (sent.value else "").lower_ascii()
  lets_out = value.words().any(word => word is not "hidden" | "clip")
  if lets_out or sent.is_named("overflow") { @lets_out.offer(sent, lets_out) }
}

fn Overflow.settle(self, edit all_kept: List<Declaration>, edit report: Report) {
  if not @was_sent { return }
  for edit each in all_kept { each.came_with_overflow = true }

  // What overrode it has gone, and it would cut off words that could be scrolled to.
  if @lets_out.says {
    for each in all_kept {
      if each.property is :overflow { report.add(:style, "overflow", :could_hide) }
    }

    all_kept.retain(each => each.property is not :overflow)
  }
}

const overflow_names: List<Text> = [
  "overflow", "overflow-x", "overflow-y", "overflow-block", "overflow-inline",
]

fn keep(sent: Sent, allowed: Map<Text, Property>, edit report: Report) -> Declaration? {
  claim if result is some(kept) {
    any _, property in allowed { property == kept.property }
  }

  name = sent.name.lower_ascii()
  value = sent.value else ""
  property = allowed.get(name) else {
    report.add(:style, name, reason_against_property(name, value))
    return none
  }

  if check(property, value) is some(kept) { return kept }

  report.add(:style, name, reason_against_value(value) else :bad_value)

  // Light text needs the color that's behind a background's image.
  if property is :background { without_pictures(value) } else { none }
}

pub fn check(property: Property, value: Str) -> Declaration? {
  claim if result is some(kept) { kept.property == property and kept.value == value }

  if not is_safe(value) { return none }
  if property is :overflow and not value.equals_no_case_ascii("hidden") { return none }
  if not value.is_ascii() and property is not :font | :font_family { return none }
  Declaration { property, value, meaning: values.meaning(property, value) }
}

fn is_safe(value: [u8]) -> Bool {
  claim if result {
    every at in 0..value.size { is_safe_at(value, at) }
  }

  for at in 0..value.size {
    if not is_safe_at(value, at) { return false }
  }

  not value.is_empty() and is_balanced(value)
}

const ordinary = ascii_set_where(c => c.is_letter() or c.is_digit() or " #%.,/+_)'\"".has(c))

fn is_safe_at(value: [u8], at: Size) -> Bool {
  if at >= value.size { return false }

  match value[at] {
    '(' => ends_with_color_function(value[..at])
    '-' => at + 1 < value.size and value[at + 1].is_letter()
    else => value[at] >= 128 or ordinary.has(value[at])
  }
}

fn ends_with_color_function(before: [u8]) -> Bool {
  ends_with_word(before, "rgb")
    or ends_with_word(before, "rgba")
    or ends_with_word(before, "hsl")
    or ends_with_word(before, "hsla")
}

fn ends_with_word(text: [u8], word: Str) -> Bool {
  text.size >= word.size and text[text.size - word.size..].equals_no_case_ascii(word)
}

// An open quote or bracket would swallow the declarations after it. Neither nests in a safe value.
fn is_balanced(value: [u8]) -> Bool {
  var awaited: u8? = none
  for c in value {
    if awaited == c {
      awaited = none
    } else if c is '(' | ')' | '"' | '\'' {
      if awaited is not none or c == ')' { return false }
      awaited = if c == '(' { ')' } else { c }
    }
  }

  awaited is none
}

fn without_pictures(background: Str) -> Declaration? {
  claim if result is some(kept) { kept.property is :background }

  var lost_a_number = false
  kept = try check(:background, backgrounds.keeping(background, part => {
    is_kept = is_safe(part)
    if not is_kept and not backgrounds.is_picture(part) { lost_a_number = true }
    is_kept
  }))

  if kept.meaning is not :unread or not lost_a_number { return kept }

  // What's left of a position or a size isn't one, and there's no picture for it to place.
  check(:background, backgrounds.keeping(kept.value, part => not backgrounds.is_placement(part)))
}

// These two only explain a removal, so a disguise can at worst get a vaguer reason.
fn reason_against_property(name: Str, value: Str) -> Reason {
  match name {
    "behavior" | "-moz-binding" => :could_run
    "position" | "z-index" | "top" | "right" | "bottom" | "left" | "inset" | "transform" =>
      :could_cover
    else => if reason_against_value(value) is some(:could_load) {
      :could_load
    } else {
      :not_allowed
    }
  }
}

fn reason_against_value(value: Str) -> Reason? {
  lower = value.lower_ascii()
  if lower.contains("expression(") or lower.contains("javascript:") { return :could_run }
  if lower.contains("url(") or lower.contains("image-set(") { return :could_load }

  is_negative =
    lower.words().any(word => word.size > 1 and word[0] == '-' and word[1] is '0'..='9' | '.')
  if is_negative { :could_cover } else { none }
}
