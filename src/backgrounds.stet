// Reads a `background` a part at a time, by the grammar in CSS Backgrounds 3. One part that's out
// of place makes a browser ignore the color too.

import html/css_syntax
import ./values { Paint, transparent }

// Returns none if a browser ignores the value, which has no pictures. One that names no color
// clears the one that was there.
pub fn color_of(value: Str) -> Paint? {
  if is_global(value) { return values.background_color(value) }

  var found: Paint? = none, layer = List<Kind>(), rest = value.trim()
  while not rest.is_empty() {
    part = first_part(rest)
    rest = rest[part.size..].trim_start()
    if part == "," {
      // Only the last layer may have a color.
      if found is not none or not is_layer(layer) { return none }
      layer.clear()
    } else {
      kind = kind_of(part)
      if kind is :color {
        if found is not none or is_global(part) { return none }
        found = try values.background_color(part)
      }

      layer.push(kind)
    }
  }

  if is_layer(layer) { found else :fixed(transparent) } else { none }
}

// Returns the value with only some of its parts, and without the layers that have none left.
pub fn keeping(value: Str, is_kept: fn(Str) -> Bool) -> Text {
  var kept = "", rest = value, follows_a_loss = false
  while not rest.is_blank() {
    has_space = rest.starts_with(" ")
    rest = rest.trim_start()
    part = first_part(rest)
    rest = rest[part.size..]

    is_comma = part == ","
    is_lost = if is_comma { kept.is_empty() or kept.ends_with(",") } else { not is_kept(part) }
    if not is_lost {
      if not kept.is_empty() and (has_space or (follows_a_loss and not is_comma)) { kept.push(' ') }
      kept.add(part)
    }

    follows_a_loss = is_lost
  }

  kept.trim_suffix(",").trim_end()
}

pub fn is_picture(part: Str) -> Bool {
  name = part.cut('(').0.lower_ascii()
  part.has('(') and (name == "url" or name.contains("gradient") or name.contains("image"))
}

// Whether it says where a picture goes, or how large it is.
pub fn is_placement(part: Str) -> Bool { kind_of(part).is_placement() }

const stops = ascii_set(" ,/#%(")

// A part needs no space after a bracket or a `%`, or before a `#`.
fn first_part(value: Str) -> Str {
  from value

  if value[0] is ',' | '/' { return value[..1] }

  start = if value[0] == '#' { 1 } else { 0 }
  end = start + (value[start..].find_in(stops) else return value)
  match value[end] {
    '%' => value[..end + 1]
    '(' => value[..min(value.size, end + 2 + css_syntax.find_outside(value[end + 1..], ")"))]
    else => value[..end]
  }
}

// These have to be the whole value.
fn is_global(part: Str) -> Bool {
  ["inherit", "initial", "unset", "revert", "revert-layer"].any(
    name => part.equals_no_case_ascii(name)
  )
}

type Kind =
  | side
  | end
  | center
  | length
  | slash
  | fit
  | auto
  | repeat
  | one_way_repeat
  | attachment
  | box
  | no_picture
  | color

fn Kind.is_placement(self) -> Bool {
  self is :side | :end | :center | :length | :slash | :fit | :auto
}

fn kind_of(part: Str) -> Kind {
  if part.starts_with("#") { return :color }
  if values.length(part) is not none or is_in_rare_units(part) { return :length }

  match part.lower_ascii() {
    "left" | "right" => :side
    "top" | "bottom" => :end
    "center" => :center
    "/" => :slash
    "cover" | "contain" => :fit
    "auto" => :auto
    "repeat" | "no-repeat" | "space" | "round" => :repeat
    "repeat-x" | "repeat-y" => :one_way_repeat
    "scroll" | "fixed" | "local" => :attachment
    "border-box" | "padding-box" | "content-box" => :box
    "none" => :no_picture
    else => :color
  }
}

// Nothing here needs to know how long these are, only that a browser accepts them.
fn is_in_rare_units(part: Str) -> Bool {
  end = part.skip(0, values.in_numbers)
  part[..end].to_float() is not none
    and part[end..].lower_ascii() is "q" | "lh" | "rlh" | "cap" | "ic" | "vi" | "vb" | "dvw" | "dvh"
      | "svw" | "svh" | "lvw" | "lvh" | "cqw" | "cqh" | "cqi" | "cqb"
}

fn is_layer(parts: [Kind]) -> Bool {
  if parts.size <= 1 { return parts is [only] and only is not :slash | :fit | :auto }

  placement = span_of(parts, part => part.is_placement())
  is_placed = if placement.find(:slash) is some(slash) {
    is_position(placement[..slash]) and is_size(placement[slash + 1..])
  } else {
    placement.is_empty() or is_position(placement)
  }

  is_placed
    and span_of(parts, part => part is :repeat | :one_way_repeat) is [] | [_] | [:repeat, :repeat]
    and parts.count(part => part is :attachment) <= 1
    and parts.count(part => part is :box) <= 2
    and parts.count(part => part is :no_picture) <= 1
}

// Returns the parts from the first of a kind to the last.
fn span_of(parts: [Kind], is_wanted: fn(Kind) -> Bool) -> [Kind] {
  from parts

  first = parts.find_where(is_wanted) else return parts[..0]
  parts[first..=(parts.find_last_where(is_wanted) else first)]
}

fn is_position(parts: [Kind]) -> Bool {
  match parts {
    [:side | :end | :center | :length] => true
    [:side | :center | :length, :end | :center | :length] => true
    [:end | :center, :side | :center] => true
    [:side, :length, :end | :center] | [:side | :center, :end, :length] => true
    [:end, :length, :side | :center] | [:end | :center, :side, :length] => true
    [:side, :length, :end, :length] | [:end, :length, :side, :length] => true
    else => false
  }
}

fn is_size(parts: [Kind]) -> Bool {
  parts is [:fit | :length | :auto] | [:length | :auto, :length | :auto]
}
