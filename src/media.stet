// Decides whether a list of media queries holds in the reading pane.

import ./css

pub type Pixels = Int where it >= 0

pub const default_pane_width = 800

pub fn holds(queries: Str, pane_width: Pixels) -> Bool {
  plain = css.without_comments(queries).lower_ascii()
  if plain.is_blank() { return true }

  var rest = plain[..]
  while not rest.is_empty() {
    (query, after) = css.cut_outside(rest, ",")
    if query_holds(query.trim(), pane_width) { return true }
    rest = after
  }

  false
}

fn query_holds(query: Str, pane_width: Pixels) -> Bool {
  medium = after_word(query, "only") else query
  var rest = after_word(medium, "all")
    else after_word(medium, "screen")
    else after_true_test(query, pane_width)
    else return false
  while not rest.is_empty() {
    next = after_word(rest, "and") else return false
    rest = after_true_test(next, pane_width) else return false
  }

  true
}

fn after_word(query: Str, word: Str) -> Str? {
  from query

  rest = try query.strip_prefix(word)
  if rest.is_empty() or css.spaces.has(rest[0]) { rest.trim_start() } else { none }
}

// Returns none unless the query begins with a test of the width that the pane passes.
fn after_true_test(query: Str, pane_width: Pixels) -> Str? {
  (inside, rest) = (try query.strip_prefix("(")).cut(')')
  (name, written) = inside.cut(':')
  value = (try written).trim()
  bound = if value == "0" { 0.0 } else { try value.strip_suffix("px")?.to_float() }
  is_true = match name.trim() {
    "min-width" => F64(pane_width) >= bound
    "max-width" => F64(pane_width) <= bound
    else => false
  }

  if is_true { rest?.trim_start() } else { none }
}
