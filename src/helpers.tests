// Short ways for tests to clean a message, to narrow an allowlist and to make a choice.

import random { Rng }
import ./cleaner { Cleaned, Limits }
import ./policy { Allowlist, Policy }
import ./tree { frame_end, frame_start }

// Every image that the service is asked about is approved as /proxy.
pub fn cleaned(message: Str, allowlist: Allowlist = Allowlist.everything()) -> Cleaned {
  cleaner.clean(message, Policy(allowlist), Limits {}, _ => :approved("/proxy"))
}

// Returns what's inside the frame.
pub fn kept(message: Str, allowlist: Allowlist = Allowlist.everything()) -> Text {
  html = cleaned(message, allowlist).html
  html.strip_prefix(frame_start)?.strip_suffix(frame_end) else panic("there's no frame")
}

pub fn removed(message: Str, allowlist: Allowlist = Allowlist.everything()) -> Text {
  cleaned(message, allowlist).removals
    .map(each => "{each.count} {each.kind.name} {each.name}: {each.reason.name}")
    .join(", ")
}

// Returns the default allowlist, less these names, which have spaces between them.
pub fn without(
  elements: Str = "",
  attributes: Str = "",
  properties: Str = "",
  schemes: Str = "",
) -> Allowlist {
  var allowlist = Allowlist.everything()
  allowlist.elements.retain(name => not elements.words().has(name))
  allowlist.attributes.retain(name => not attributes.words().has(name))
  allowlist.properties.retain(name => not properties.words().has(name))
  allowlist.schemes.retain(name => not schemes.words().has(name))
  allowlist
}

// Returns the default allowlist, with no elements but these.
pub fn only_elements(elements: List<Text>) -> Allowlist {
  Allowlist { ..Allowlist.everything(), elements }
}

pub fn pick<T: Copy>(edit rng: Rng, choices: [T]) -> T { choices[rng.below(choices.size)] }

// The choices have bars between them.
pub fn pick_text(edit rng: Rng, choices: Str) -> Text { pick(edit rng, choices.split('|').list()) }
