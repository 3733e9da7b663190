// Decides which addresses a link may have.

import ./report { Reason }
import ./vocabulary { Scheme }

// An address that's safe to click. Only `check` makes one.
pub type Link { pub readonly address: Text }
  claim any scheme: Scheme { @address.starts_with(scheme.prefix) }

// A browser reads a scheme from the letters before the first colon, and takes an address without
// one to be on the mail page's own site.
pub proof fn no_link_runs_a_script(link: Link) {
  claim any colon in 1..link.address.size {
    link.address[colon] == ':'
      and (every at in 0..colon { link.address[at] is 'a'..='z' })
      and link.address[..colon] != "javascript"
      and link.address[..colon] != "vbscript"
      and link.address[..colon] != "data"
  }
}

pub fn check(written: Str, schemes: Map<Text, Scheme>) -> Link? {
  claim if result is some(link) {
    any _, scheme in schemes { link.address.starts_with(scheme.prefix) }
  }

  address = normalize(written)
  for _, scheme in schemes {
    if address.starts_with(scheme.prefix) { return Link { address } }
  }

  none
}

// Returns the address as a browser would understand it, with its scheme in lower case. One that
// begins with // is taken to be https.
pub fn normalize(written: Str) -> Text {
  address = without_spaces(written)
  if address.starts_with("//") { return "https:{address}" }

  (scheme, rest) = address.cut(':')
  if rest is some(after) { "{scheme.lower_ascii()}:{after}" } else { address }
}

const spaces = ascii_set(" \t\n\r")

pub fn without_spaces(written: Str) -> Text {
  address = written.trim()
  if address.find_in(spaces) is none { return address }

  address.replace("\t", "").replace("\n", "").replace("\r", "").replace(" ", "%20")
}

// Explains why an address was refused.
pub fn reason_against(written: Str) -> Reason {
  address = normalize(written)
  (scheme, rest) = address.cut(':')
  if rest is none { return :bad_value }
  if scheme is "javascript" | "vbscript" | "data" { :could_run } else { :not_allowed }
}
