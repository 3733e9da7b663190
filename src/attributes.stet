// The attributes that an element keeps.

import ./images { Source }
import ./links { Link }
import ./permits { stays_permitted }
import ./policy { Policy }
import ./report { Reason, Report }
import ./spelling { css_size, kept_spelling }
import ./styles { Declaration }
import ./vocabulary { Attribute, Property }

// Each attribute that can do harm has a type that only its own check makes.
pub type Kept = harmless(Harmless) | href(Link) | src(Source) | style(List<Declaration>)

// Returns about how many bytes this takes to write.
pub fn Kept.rough_size(self) -> Int {
  // Escapes and long names make it an underestimate, but nothing that's written goes uncounted.
  claim kept_spelling(self).size <= 12 * result

  if self is :style(declarations) {
    proof css_size(declarations)
  }

  match self {
    :harmless(harmless) => 16 + harmless.value.size
    :href(link) => 48 + link.address.size
    :src(source) => 8 + source.address.size
    :style(declarations) => 8 + declarations.sum(each => 16 + each.value.size)
  }
}

// An attribute that can't load or run anything, whatever its value.
pub type Harmless { pub readonly attribute: Attribute, pub readonly value: Text }
  claim @attribute is not :href | :src | :style

const in_keywords = ascii_set_where(c => c.is_letter() or c.is_digit() or "#%.+-*_ ".has(c))

// Only a description or a font's name is free text. The rest are numbers, colors and keywords.
pub fn check_harmless(attribute: Attribute, value: Str) -> Harmless? {
  if attribute is :href | :src | :style { return none }
  if attribute is not :alt | :title | :face and value.skip(0, in_keywords) < value.size {
    return none
  }

  Harmless { attribute, value }
}

// Explains why an attribute isn't kept.
pub fn reason_against(name: Str) -> Reason {
  if name.starts_with("on") or name is "srcdoc" | "formaction" { return :could_run }

  match name {
    "background" | "src" | "srcset" | "lowsrc" | "dynsrc" | "poster" | "ping" => :could_load
    "id" | "name" | "class" | "popover" => :could_cover
    else => :not_allowed
  }
}

// An element has at most one style.
pub fn last_declared(attributes: [Kept], is_wanted: fn(Declaration) -> Bool) -> read Declaration? {
  for attribute in attributes {
    if attribute is :style(declarations) { return declarations.last_where(is_wanted) }
  }

  none
}

pub fn declares(attributes: [Kept], is_wanted: fn(Declaration) -> Bool) -> Bool {
  last_declared(attributes, is_wanted) is not none
}

pub fn set_style(edit attributes: List<Kept>, property: Property, value: Str) {
  claim every policy: Policy {
    if policy.has_attribute(:style) and policy.has_property(property) {
      stays_permitted(policy, old attributes, attributes)
    }
  }

  remove_style(edit attributes, property)
  declaration = styles.check(property, value) else panic("a repair writes only safe values")
  for edit attribute in attributes {
    if edit attribute is :style(declarations) { return declarations.push(declaration) }
  }

  attributes.push(:style([declaration]))
}

pub fn remove_style(edit attributes: List<Kept>, property: Property) {
  claim every policy: Policy { stays_permitted(policy, old attributes, attributes) }

  for edit attribute in attributes {
    if edit attribute is :style(declarations) {
      declarations.retain(each => each.property != property)
    }
  }

  attributes.retain(attribute => attribute is not :style([]))
}

// Removes some declarations, and reports each.
pub fn remove_styles(
  edit attributes: List<Kept>,
  reason: Reason,
  edit report: Report,
  must_go: fn(Declaration) -> Bool,
) {
  claim every policy: Policy { stays_permitted(policy, old attributes, attributes) }

  for edit attribute in attributes {
    :style(declarations) = edit attribute else continue
    for each in declarations {
      if must_go(each) { report.add(:style, each.property.written, reason) }
    }

    declarations.retain(each => not must_go(each))
  }

  attributes.retain(attribute => attribute is not :style([]))
}
