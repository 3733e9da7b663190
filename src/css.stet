// Finds the punctuation and the names in a style sheet.
//
// html/css_syntax lets any bracket close any other, and finds quotes and comments in a bare url().
// In a sheet, one such slip would cost all the rules after it, so these read as a browser does.

import html/css_syntax { is_ident_byte }

pub const spaces = ascii_set(" \t\n\r\u{c}")

pub fn without_comments(css: Str) -> Text {
  var plain = "", start = 0, at = 0
  while at < css.size {
    if css.bytes[at..].starts_with("/*") {
      plain.add(css[start..at])
      at = if css.bytes[at + 2..].find_bytes("*/") is some(size) { at + size + 4 } else { css.size }
      start = at
    } else {
      at = token_end(css, at)
    }
  }

  plain + css[start..]
}

// Returns where the first of `stops` is that isn't in a string or in brackets, or else the size.
pub fn find_outside(css: [u8], stops: AsciiSet) -> Size {
  var awaited = List<u8>(), at = 0
  while at < css.size {
    c = css[at]
    if awaited.is_empty() and stops.has(c) { return at }

    match c {
      '(' => awaited.push(')')
      '[' => awaited.push(']')
      '{' => awaited.push('}')
      else => if awaited.last() == c { _ = awaited.pop() }
    }

    at = token_end(css, at)
  }

  css.size
}

pub fn cut_outside(css: Str, stops: AsciiSet) -> (Str, Str) {
  from css

  at = find_outside(css, stops)
  (css[..at], if at < css.size { css[at + 1..] } else { "" })
}

// A token is a string, an escape, what's in a bare url() with its `(`, or any other byte.
fn token_end(css: [u8], start: Size) -> Size {
  require start < css.size
  claim start < result <= css.size

  first = css[start]
  if first == '\\' { return min(start + 2, css.size) }

  is_string = first is '"' | '\''
  if not is_string and not (first == '(' and opens_bare_url(css, start)) { return start + 1 }

  var at = start + 1
  while at < css.size {
    if is_string and css[at] == first { return at + 1 }
    if css[at] == (if is_string { '\n' } else { ')' }) { return at }
    at += if css[at] == '\\' { 2 } else { 1 }
  }

  css.size
}

fn opens_bare_url(css: [u8], at: Size) -> Bool {
  css[..at].last_items(3).equals_no_case_ascii("url")
    and css.get(css.skip(at + 1, spaces)) is not some('"' | '\'')
}

// Returns the name that `css` begins with, without its escapes, and what comes after it.
pub fn cut_name(css: Str) -> (Text, Str)? {
  if css.trim_prefix("-").get(0) is some('0'..='9') { return none }

  var name = "", rest = css
  while rest.bytes.decode_char(0) is some((c, size)) {
    if is_ident_byte(rest[0]) {
      name.push_char(c)
      rest = rest[size..]
    } else if c == '\\' and cut_escaped(rest[1..]) is some((escaped, after)) {
      name.push_char(escaped)
      rest = after
    } else {
      break
    }
  }

  if name is "" | "-" { none } else { (name, rest) }
}

const hex_digits = ascii_set("0123456789abcdefABCDEF")

// Reads what follows a backslash. One space may end a character's number.
fn cut_escaped(css: Str) -> (Char, Str)? {
  digits = css.first_bytes(6).skip(0, hex_digits)
  if css[..digits].parse_digits(16) is some(number) {
    end = if css.get(digits) is some(next) and spaces.has(next) { digits + 1 } else { digits }
    return (Char.of(u32(number)) else '\u{fffd}', css[end..])
  }

  (c, size) = try css.bytes.decode_char(0)
  if c == '\n' { none } else { (c, css[size..]) }
}
