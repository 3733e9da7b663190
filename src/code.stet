// Finds the end tag of an element whose contents aren't for reading.

import html/scan

// Returns where the next start tag or end tag with this name is.
pub fn next_own_tag(source: [u8], start: Size, name: Str) -> Size? {
  require start <= source.size

  var at = start
  while source[at..].find('<') is some(distance) {
    at += distance
    if scan.is_end_tag(source, at, name) or begins_with_name(source[at + 1..], name) { return at }
    at += 1
  }

  none
}

// Returns where the next tag of any kind is, or else the size.
pub fn next_tag(source: [u8], start: Size) -> Size {
  require start <= source.size
  claim start <= result <= source.size

  var at = start
  while source[at..].find('<') is some(distance) {
    at += distance
    if scan.markup_at(source, at) is :start_tag | :end_tag { return at }
    at += 1
  }

  source.size
}

pub fn begins_with_name(source: [u8], name: Str) -> Bool {
  source.size > name.size
    and source[..name.size].equals_no_case_ascii(name)
    and (source[name.size].is_space() or source[name.size] is '>' | '/')
}

pub type Search = found(Size) | gave_up(Size)

// Reads a script or a sheet up to its end tag. It gives up at any other tag that isn't in a string
// or a comment, since the message has begun again there.
pub fn search_past_quotes(source: [u8], start: Size, name: Str) -> Search {
  var at = start, quote: Quote? = none, holds_start_tag = false
  while at < source.size {
    rest = source[at..]
    if scan.is_end_tag(source, at, name) {
      if quote is none or (quote is some(:comment | :line_comment) and not holds_start_tag) {
        return :found(at)
      }

      // In a quote, it can only end a start tag that's in the same quote.
      if not holds_start_tag { break }
      holds_start_tag = false
      at += 1
    } else if quote is some(open) {
      if rest[0] == '<' and begins_with_name(rest[1..], name) { holds_start_tag = true }
      if rest.starts_with(open.closing) or (rest[0] == '\n' and open is :single | :double) {
        if rest[0] == '\n' and holds_start_tag and open is not :line_comment { break }
        quote = none
        holds_start_tag = false
        at += open.closing.size
      } else {
        is_escape = rest[0] == '\\' and open is not :comment | :line_comment and rest.get(1) != '<'
        at += if is_escape { 2 } else { 1 }
      }
    } else if looks_like_a_tag(rest) {
      break
    } else {
      quote = Quote.all.first_where(each => {
        rest.starts_with(each.opening) and (each.is_in_css or name == "script")
      })

      at += quote?.opening.size else 1
    }
  }

  :gave_up(at)
}

table Quote    | opening: Str | closing: Str | is_in_css: Bool {
  single       | "'"          | "'"          | true
  double       | "\""         | "\""         | true
  backtick     | "`"          | "`"          | false
  comment      | "/*"         | "*/"         | true
  line_comment | "//"         | "\n"         | false
}

const in_names = ascii_set_where(c => c.is_letter() or c.is_digit() or c is ':' | '-')
const spaces = ascii_set(" \t\n\r\u{c}")

// A comparison such as `i<n;` or `a<b && c` doesn't.
fn looks_like_a_tag(code: [u8]) -> Bool {
  tag = code.strip_prefix("</") else code.strip_prefix("<") else return false
  tag.first()?.is_letter() == true
    and tag.get(tag.skip(tag.skip(0, in_names), spaces)) is some(next)
    and (next.is_letter() or next is '>' | '/')
}
