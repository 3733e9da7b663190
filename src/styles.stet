// Parses an inline style, and keeps the declarations that are known to be safe.
//
// Nothing here looks for known attacks. A value may only be made of words, numbers that aren't
// negative, colors and quoted names, so whatever needs an escape or another function is left out.

import html/css_syntax
import ./backgrounds
import ./look { max_tiny_font_pixels }
import ./report { Reason, Report }
import ./values { Meaning, normal_font_pixels }
import ./vocabulary { Property }

pub type Declaration {
  pub readonly property: Property,
  pub readonly value: Text,
  pub readonly meaning: Meaning,
  pub readonly came_with_overflow: Bool = false,  // The style that was sent had one, of any kind.
  pub readonly is_stale: Bool = false,  // It may hide words, and what overrode it was refused.
}
  claim if @property is :overflow { @value.equals_no_case_ascii("hidden") }
  claim every at in 0..@value.size { is_safe_at(@value, at) }

// What a browser would need in order to do harm with a value.
pub proof fn no_value_does_harm(declaration: Declaration, at: Size) {
  require at < declaration.value.size

  spec value = declaration.value.bytes

  // It can't start another declaration, a rule, an escape or a comment, or override the page.
  claim value[at] is not ';' | ':' | '{' | '}' | '@' | '\\' | '*' | '!' | '<'

  // It calls no function but a color's, so not url(), image-set(), expression(), var() or calc().
  claim if value[at] == '(' {
    ["rgb", "rgba", "hsl", "hsla"].any(name => {
      at >= name.size and value[at - name.size..at].equals_no_case_ascii(name)
    })
  }

  // It has no negative number, which could pull a box over what's around it.
  claim if value[at] == '-' {
    at + 1 < value.size and not value[at + 1].is_digit() and value[at + 1] != '.'
  }
}

const breaks = ascii_set("\t\n\r")

// Returns the declarations of `style` that are allowed and safe, and reports the others. Those that
// were important come last, so that they still win over the rest.
pub fn parse(style: Str, allowed: Map<Text, Property>, edit report: Report) -> List<Declaration> {
  claim every kept in result {
    any _, property in allowed { property == kept.property }
  }

  var plain = css_syntax.strip_comments(style)
  if plain.find_in(breaks) is not none {
    plain = plain.replace("\t", " ").replace("\n", " ").replace("\r", " ")
  }

  var declarations = List<Declaration>(), important = List<Declaration>(), rest: Str? = plain[..]
  var overflow = Overflow {}, refused = Map<Property, Rank>()
  while rest is some(text) {
    (source, after) = css_syntax.cut_outside(text, ";")
    overflow.note(source)
    rest = after
    if source.is_blank() { continue }

    if parse_declaration(source, allowed, edit report) is some(kept) {
      if is_important(source) { important.push(kept) } else { declarations.push(kept) }
    } else if property_it_may_reveal(source) is some(property) {
      rank = if is_important(source) { (true, important.size) } else { (false, declarations.size) }
      refused[property] = max(rank, refused.get(property) else rank)
    }
  }

  plain_count = declarations.size
  declarations.append(important)
  for property, (was_important, count) in refused {
    mark_stale(edit declarations, property, if was_important { plain_count + count } else { count })
  }

  if overflow.was_sent {
    for edit each in declarations { each.came_with_overflow = true }
  }

  // What overrode it has gone, and it would cut off words that could be scrolled to.
  if overflow.lets_out {
    for each in declarations {
      if each.property is :overflow { report.add(:style, "overflow", :could_hide) }
    }

    declarations.retain(each => each.property is not :overflow)
  }

  declarations
}

// Whether a declaration is important, and how many of the kept ones like that came before it.
type Rank = (Bool, Size)

// Returns the property of a refused declaration, if a browser would have worked out its value from
// a function, and so might have shown words that an earlier value hides.
fn property_it_may_reveal(declaration: Str) -> Property? {
  (name, after) = declaration.cut(':')
  value = try after
  if not value.has('(') or reason_against_value(value) is some(:could_run | :could_load) {
    return none
  }

  match name.trim().lower_ascii() {
    "display" => :display
    "height" => :height
    "max-height" => :max_height
    "width" => :width
    else => none
  }
}

// Marks the hiding values that would be left in force by a refused one, which overrode the first
// `count`.
fn mark_stale(edit declarations: [Declaration], property: Property, count: Size) {
  claim every at in 0..declarations.size {
    declarations[at].property == (old declarations)[at].property
  }

  for at in reverse 0..declarations.size {
    if declarations[at].property != property { continue }

    hides = may_hide(declarations[at]) else continue
    if at >= count or not hides { return }
    declarations[at].is_stale = true
  }
}

// Returns none if a browser ignores this `display` or size.
fn may_hide(declaration: Declaration) -> Bool? {
  if declaration.meaning is :extent(size) {
    return size.in_pixels(normal_font_pixels) <= max_tiny_font_pixels
  }

  value = declaration.value.lower_ascii()
  if declaration.property is :display and values.is_display(value) { value == "none" } else { none }
}

// What a style's declarations say of words that don't fit, whether or not they're kept.
type Overflow { was_sent: Bool = false, lets_out: Bool = false, is_important: Bool = false }

fn Overflow.note(edit self, declaration: Str) {
  (before, after) = declaration.cut(':')
  name = before.trim()
  if not overflow_names.any(each => name.equals_no_case_ascii(each)) { return }

  @was_sent = true
  if @is_important and not is_important(declaration) { return }

  // To clip in one direction leaves the other as it was.
  value = without_priority(after else "").lower_ascii()
  lets_out = value.words().any(word => word is not "hidden" | "clip")
  if lets_out or name.equals_no_case_ascii("overflow") {
    @lets_out = lets_out
    @is_important = is_important(declaration)
  }
}

const overflow_names: List<Text> = [
  "overflow", "overflow-x", "overflow-y", "overflow-block", "overflow-inline",
]

fn parse_declaration(
  source: Str,
  allowed: Map<Text, Property>,
  edit report: Report,
) -> Declaration? {
  claim if result is some(kept) {
    any _, property in allowed { property == kept.property }
  }

  (before, after) = source.cut(':')
  name = before.trim().lower_ascii()
  value = without_priority(after else "")
  property = allowed.get(name) else {
    report.add(:style, name, reason_against_property(name, value))
    return none
  }

  if check(property, value) is some(kept) { return kept }

  report.add(:style, name, reason_against_value(value) else :bad_value)

  // Light text needs the color that's behind a background's image.
  if property is :background { without_pictures(value) } else { none }
}

pub fn is_important(declaration: Str) -> Bool {
  declaration.cut_last('!').1 is some(mark) and mark.trim().equals_no_case_ascii("important")
}

pub fn without_priority(value: Str) -> Str {
  if is_important(value) { value.cut_last('!').0.trim() } else { value.trim() }
}

pub fn check(property: Property, value: Str) -> Declaration? {
  claim if result is some(kept) { kept.property == property and kept.value == value }

  if not is_safe(value) { return none }
  if property is :overflow and not value.equals_no_case_ascii("hidden") { return none }
  if not value.is_ascii() and property is not :font | :font_family { return none }
  Declaration { property, value, meaning: values.meaning(property, value) }
}

fn is_safe(value: [u8]) -> Bool {
  claim if result {
    every at in 0..value.size { is_safe_at(value, at) }
  }

  for at in 0..value.size {
    if not is_safe_at(value, at) { return false }
  }

  not value.is_empty() and is_balanced(value)
}

const ordinary = ascii_set_where(c => c.is_letter() or c.is_digit() or " #%.,/+_)'\"".has(c))

fn is_safe_at(value: [u8], at: Size) -> Bool {
  if at >= value.size { return false }

  match value[at] {
    '(' => ends_with_color_function(value[..at])
    '-' => at + 1 < value.size and value[at + 1].is_letter()
    else => value[at] >= 128 or ordinary.has(value[at])
  }
}

fn ends_with_color_function(before: [u8]) -> Bool {
  ends_with_word(before, "rgb")
    or ends_with_word(before, "rgba")
    or ends_with_word(before, "hsl")
    or ends_with_word(before, "hsla")
}

fn ends_with_word(text: [u8], word: Str) -> Bool {
  text.size >= word.size and text[text.size - word.size..].equals_no_case_ascii(word)
}

// An open quote or bracket would swallow the declarations after it. Neither nests in a safe value.
fn is_balanced(value: [u8]) -> Bool {
  var awaited: u8? = none
  for c in value {
    if awaited == c {
      awaited = none
    } else if c is '(' | ')' | '"' | '\'' {
      if awaited is not none or c == ')' { return false }
      awaited = if c == '(' { ')' } else { c }
    }
  }

  awaited is none
}

fn without_pictures(background: Str) -> Declaration? {
  claim if result is some(kept) { kept.property is :background }

  var lost_a_number = false
  kept = try check(:background, backgrounds.keeping(background, part => {
    is_kept = is_safe(part)
    if not is_kept and not backgrounds.is_picture(part) { lost_a_number = true }
    is_kept
  }))

  if kept.meaning is not :unread or not lost_a_number { return kept }

  // What's left of a position or a size isn't one, and there's no picture for it to place.
  check(:background, backgrounds.keeping(kept.value, part => not backgrounds.is_placement(part)))
}

// These two only explain a removal, so a disguise can at worst get a vaguer reason.
fn reason_against_property(name: Str, value: Str) -> Reason {
  match name {
    "behavior" | "-moz-binding" => :could_run
    "position" | "z-index" | "top" | "right" | "bottom" | "left" | "inset" | "transform" =>
      :could_cover
    else => if reason_against_value(value) is some(:could_load) {
      :could_load
    } else {
      :not_allowed
    }
  }
}

fn reason_against_value(value: Str) -> Reason? {
  lower = value.lower_ascii()
  if lower.contains("expression(") or lower.contains("javascript:") { return :could_run }
  if lower.contains("url(") or lower.contains("image-set(") { return :could_load }

  is_negative =
    lower.words().any(word => word.size > 1 and word[0] == '-' and word[1] is '0'..='9' | '.')
  if is_negative { :could_cover } else { none }
}
