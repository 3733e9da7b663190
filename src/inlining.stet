// Works out all that a message's style sheets add to it, before any of it is cleaned. So they apply
// in full or not at all, and either way the message is cleaned once.

import html
import ./budget { Budget, OverLimit }
import ./matcher { Matcher }
import ./media { Pixels }
import ./outline
import ./report { Reason }
import ./scopes { Origin }
import ./selectors { Feature }
import ./sheets { Rule }
import ./skim { Mark, Skimmed }
import ./vocabulary { Element }

pub type Change =
  | style(Text)             // This goes before the tag's own style.
  | implied(Element, Text)  // The token implies this element, which has this style.
  | skipped(Text, Reason)

// `end` is where the token that it belongs to ends in the message.
pub data Effect { end: Size, change: Change }

// The last effect is first.
pub data Inlined { effects: List<Effect> = [], skips_a_size: Bool = false }

pub data SheetLimits {
  max_sheet_bytes: Size = 2 << 20,
  max_steps: Size = 20_000_000,
  max_added_bytes: Size = 8 << 20,
}

spec fn added_bytes(effects: [Effect]) -> Int {
  effects.sum(effect => match effect.change {
    :style(style) | :implied(_, style) => style.size
    :skipped(_, _) => 0
  })
}

pub fn work_out(
  message: Skimmed,
  pane_width: Pixels,
  limits: SheetLimits = SheetLimits {},
) -> Inlined fails OverLimit {
  var inlined = Inlined {}, rules = List<Rule>(), bytes = Budget(limits.max_sheet_bytes)
  for sent in message.sheets {
    bytes.spend(sent.css.size + sent.media.size)
    if not media.holds(html.unescape_attribute(sent.media), pane_width) { continue }

    sheet = sheets.parse(sent.css, pane_width)
    if sheet.skips_a_size { inlined.skips_a_size = true }
    for (name, reason) in sheet.skipped {
      inlined.effects.push(Effect { end: sent.end, change: :skipped(name, reason) })
    }

    rules.append(sheet.rules)
  }

  if not rules.is_empty() {
    inlined.effects.append(styles_for(message.marks, rules, limits))
  }

  // The body is matched first, wherever its tag is.
  inlined.effects.sort_by_int(effect => effect.end)
  inlined.effects.reverse()
  inlined
}

// Returns the next change for the token that ends at `end`.
pub fn Inlined.take_change(edit self, end: Size) -> Change? {
  if @effects.last()?.end == end { @effects.pop()?.change } else { none }
}

fn styles_for(marks: [Mark], rules: [Rule], limits: SheetLimits) -> List<Effect> {
  claim if succeeds { added_bytes(result) <= limits.max_added_bytes }

  var steps = Budget(limits.max_steps), bytes = Budget(limits.max_added_bytes)
  var matcher = Matcher(rules), effects = List<Effect>()
  for place in outline.places_of(marks, edit steps) {
    invariant added_bytes(effects) + bytes.left <= limits.max_added_bytes

    features = features_of(place.origin, marks, edit steps)
    matched = matcher.next(place.depth, features, edit steps)

    // A copy of a format has the style of the original.
    (:sent(mark) | :implied(_, mark)) = place.origin else continue
    if matched.is_empty() { continue }

    style = matched.map(rule => rules[rule].style[..]).join("")
    bytes.spend(style.size)
    effects.push(Effect {
      end: marks[mark].end,
      change: if place.origin is :implied(element, _) {
        :implied(element, style)
      } else {
        :style(style)
      },
    })
  }

  effects
}

fn features_of(origin: Origin, marks: [Mark], edit steps: Budget) -> List<Feature> {
  var features: List<Feature> = [:name(outline.name_of(origin, marks))]
  if origin is :sent(at) | :carried(at) {
    mark = marks[at]
    steps.spend(mark.class.size + mark.id.size)
    for name in html.unescape_attribute(mark.class).words() { features.push(:class(name)) }
    if not mark.id.is_empty() { features.push(:id(html.unescape_attribute(mark.id))) }
    if mark.is_link { features.push(:link) }
  }

  features
}
