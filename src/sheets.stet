// Reads the rules of a style sheet that apply in the reading pane.
//
// Nothing here says whether a declaration is safe. That's decided once it's in an element's style.

import html/css_syntax
import ./css
import ./declarations { Sent }
import ./media { Pixels }
import ./report { Reason }
import ./selectors { Selector }
import ./tokens

// The style ends in a semicolon, and another can be written straight after it.
pub data Rule { selectors: List<Selector>, style: Text }

pub data Sheet {
  rules: List<Rule> = [],
  skipped: List<(Text, Reason)> = [],  // These are selectors and at-rules.
  skips_a_size: Bool = false,          // A rule with a font size had a selector skipped.
}

pub fn parse(written: Str, pane_width: Pixels) -> Sheet {
  plain = css.without_comments(written)
  var sheet = Sheet {}, rest = plain.trim_start(), open_queries = 0
  while not rest.is_empty() {
    is_in_query = open_queries > 0
    if not is_in_query
        and (rest.strip_prefix("<!--") else rest.strip_prefix("-->")) is some(after) {
      rest = after
    } else if is_in_query and rest[0] == '}' {
      open_queries -= 1
      rest = rest[1..]
    } else if cut_at_keyword(rest) is some((name, after_name)) {
      (prelude, has_block, after) =
        cut_prelude(after_name, if is_in_query { inner_at_rule_stops } else { at_rule_stops })
      if name != "media" {
        sheet.skipped.push(("@{name}", reason_against_at_rule(name)))
      }

      // To find the block's end first would take quadratic time in nested queries.
      if name == "media" and has_block and media.holds(prelude, pane_width) {
        open_queries += 1
        rest = after
      } else {
        rest = if has_block { css.cut_outside(after, "}").1 } else { after }
      }
    } else {
      (prelude, has_block, after) =
        cut_prelude(rest, if is_in_query { inner_rule_stops } else { rule_stops })
      rest = if has_block { sheet.read_rule(prelude, after) } else { after }
    }

    rest = rest.trim_start()
  }

  sheet
}

// What ends the part of a rule before its block. Outside a query, a stray `}` doesn't.
const rule_stops = ascii_set(`{`)
const at_rule_stops = ascii_set(`{;`)
const inner_rule_stops = ascii_set(`{}`)
const inner_at_rule_stops = ascii_set(`{;}`)

// Returns that part, whether a block follows, and the rest. A `}` is left to end its query.
fn cut_prelude(source: Str, stops: AsciiSet) -> (Str, Bool, Str) {
  from source

  end = css.find_outside(source, stops)
  stop = source.get(end)
  (source[..end], stop == '{', source[if stop is some('{' | ';') { end + 1 } else { end }..])
}

fn cut_at_keyword(source: Str) -> (Text, Str)? {
  (name, rest) = try css.cut_name(try source.strip_prefix("@"))
  (name.lower_ascii(), rest)
}

table reason_against_at_rule(name: Str) -> Reason {
  "import" or "font-face" => :could_load
  else                    => :not_allowed
}

// Adds the rule whose declarations begin `source`, and returns what comes after it.
fn Sheet.read_rule(edit self, prelude: Str, source: Str) -> Str {
  from source

  (block, after_block) = css.cut_outside(source, "}")
  sources = declarations_in(block)
  has_size = sources.any(each => Sent.parse(each).font_property() is not none)
  var rule = Rule { selectors: [], style: sources.join(";") + ";" }, rest = prelude
  while not rest.is_empty() {
    (written, after) = css.cut_outside(rest, ",")
    if selectors.parse(written) is some(selector) {
      rule.selectors.push(selector)
    } else if not written.is_blank() {
      @skipped.push((tokens.printable(written.trim()), :not_allowed))
      if has_size { @skips_a_size = true }
    }

    rest = after
  }

  if not sources.is_empty() and not rule.selectors.is_empty() { @rules.push(rule) }
  after_block
}

// One that would run on into the next keeps only its name, so that it's refused and reported.
fn declarations_in(block: Str) -> List<Str> {
  var sources = List<Str>(), rest = block
  while not rest.is_empty() {
    (written, has_block, after) = cut_prelude(rest, at_rule_stops)
    rest = if has_block { css.cut_outside(after, "}").1 } else { after }

    var declaration = written.trim()
    if has_block or runs_on(declaration) {
      declaration = declaration[..declaration.skip(0, in_property_names)]
    }

    if not declaration.is_empty() { sources.push(declaration) }
  }

  sources
}

const in_property_names = ascii_set_where(c => c.is_letter() or c.is_digit() or c == '-')

// Whether it leaves a quote, a bracket, an escape or a comment open, as an inline style is read.
fn runs_on(declaration: Str) -> Bool {
  ended = tokens.printable(declaration) + ";"
  css_syntax.strip_comments("{ended}/**/") != ended
    or css_syntax.find_outside(ended.replace("\n", " "), ";") != ended.size - 1
}
