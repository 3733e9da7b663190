// Rebuilds untrusted HTML email as safe, well-formed markup, and reports what it removed and why.
// Go calls these functions through the package in go/.

import ./src/cleaner { Cleaned, Limits, TooLarge }
import ./src/images { Answer, Image }
import ./src/media { Pixels }
import ./src/policy { Allowlist, BadAllowlist, Policy }
import ./src/report { Kind, Reason }
import ./src/safety { is_safe, permitted_html_is_safe }

// Returns the widest allowlist. A caller may leave names out, but can't add any.
export fn default_allowlist() -> Allowlist { Allowlist.everything() }

export fn default_limits() -> Limits { Limits {} }

export fn default_pane_width() -> Pixels { media.default_pane_width }

pub type Refusal = bad_allowlist(Text) | too_large(Text)

// Cleans a message's body, which is in UTF-8. `ask` is called for each image, in order. Media
// queries go by the width of the reading pane.
export fn clean(
  body: [u8],
  allowlist: Allowlist,
  limits: Limits,
  ask: fn(Image) -> Answer,
  pane_width: Pixels = media.default_pane_width,
) -> Cleaned fails Refusal {
  claim if succeeds { is_safe(result.html, allowlist) }

  policy = Policy(allowlist) catch e { fail :bad_allowlist("{e}") }
  cleaned = cleaner.clean(body, policy, limits, ask, pane_width) catch e { fail :too_large("{e}") }
  proof permitted_html_is_safe(cleaned.html, policy, allowlist)
  cleaned
}

export fn kind_name(kind: Kind) -> Text { kind.name }
export fn reason_name(reason: Reason) -> Text { reason.name }
export fn reason_explanation(reason: Reason) -> Text { reason.explanation }
