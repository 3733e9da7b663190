// The account of what was removed from a message, and why.

// What was removed. An element's words stay, unless they were code or a title.
pub type Kind = element | attribute | style | link | image | comment | characters

pub table Reason | explanation: Str {
  could_run      | "it could run a script"
  could_load     | "it could load or send something without approval"
  could_cover    | "it could cover or restyle the mail page"
  not_allowed    | "it isn't on the allowlist"
  bad_value      | "its value isn't one that's known to be safe"
  not_shown      | "it isn't part of what a reader sees"
  malformed      | "it was malformed or out of place"
  could_hide     | "it could hide words that were meant to be seen"
  unreadable     | "the words couldn't have been read against the color behind them"
  too_small      | "the words would have been left in a font or a line too small to read"
  over_limit     | "the message reached a limit"
  declined       | "the service chose a placeholder"
  bad_approval   | "the service approved an address that isn't an image's"
}

// All the removals of one thing for one reason. The name is the sender's own text, such as a tag's
// name or the start of an address, so escape it before showing it.
pub data Removal { kind: Kind, name: Text, reason: Reason, count: Int }

// These keep a report small, whatever the message holds.
pub const max_name_bytes = 100
const max_named_removals = 200

pub type Report { counts: Map<(Kind, Text, Reason), Int> = Map() }

pub fn Report.new() -> Report { Report {} }

// Counts one removal. Once the report is full, one that's new is counted without its name.
pub fn Report.add(edit self, kind: Kind, name: Str, reason: Reason) {
  // No removal goes uncounted.
  claim @counts.values().sum() == (old @counts).values().sum() + 1

  var key: (Kind, Text, Reason) = (kind, name.first_bytes(max_name_bytes), reason)
  if @counts.size >= max_named_removals and not @counts.has(key) { key.1 = "" }
  @counts.get_or_insert(key, 0) += 1
}

// Returns the removals in the order that each first happened.
pub fn Report.removals(self) -> List<Removal> {
  @counts.map(((kind, name, reason), count) => Removal { kind, name, reason, count })
}
