// Splits a message into tags and text.
//
// Well-formed markup is read as a browser reads it. The difference is in what's left unfinished.
// A browser lets an unclosed title, style sheet, comment or quote swallow the rest of the message,
// and this reader carries on after it. That's safe whatever it guesses, since nothing is copied
// from a message to the output without being checked and written anew.

import html
import html/scan

pub data Tag { name: Text, attributes: List<(Text, Text)> = [] }

pub fn Tag.get(self, name: Str) -> Str? {
  position = try @attributes.find_where(attribute => attribute.0 == name)
  @attributes[position].1
}

pub type Token =
  | start(Tag)
  | end(Text)
  | text(Text)
  | comment     // This is also a doctype, or one of Outlook's conditions.
  | code(Text)  // This is a whole element, with this name, whose contents aren't for reading.
  | broken_tag

// The two flags record that a search ran to the end of the message. Repeating such a search for
// each later tag or comment would take quadratic time.
pub type Reader {
  source: Str,
  pub readonly at: Size = 0,
  pub readonly code: Str = "",  // This is what was in the latest element that holds code.
  is_skimming: Bool = false,
  has_endless_tag: Bool = false,
  has_endless_comment: Bool = false,
  spans: List<scan.Attribute> = [],
} where at <= source.size

pub fn Reader.new(source: Str) -> Reader { Reader { source } }

// Returns a reader that decodes nothing. Its texts are empty, and its tags have no attributes.
pub fn Reader.skimming(source: Str) -> Reader { Reader { source, is_skimming: true } }

// Returns an attribute of the latest tag as it was written.
pub fn Reader.written(self, name: Str) -> Str? {
  span = try @spans.first_where(span => {
    @source[span.name_start..span.name_end].equals_no_case_ascii(name)
  })

  @source[span.value_start..span.value_end]
}

pub fn Reader.next(edit self) -> Token? {
  // Reading always moves on, and only stops at the end of the message.
  claim if result is none { old @at == @source.size } else { @at > old @at }

  if @at == @source.size { return none }

  match scan.markup_at(@source, @at) {
    :start_tag => @read_tag(is_start: true)
    :end_tag => @read_tag(is_start: false)
    :empty_end_tag => {
      @at += "</>".size
      :broken_tag
    }
    :comment => @read_comment()
    :text => @read_text(scan.text_end(@source, @at))
  }
}

fn Reader.read_text(edit self, end: Size) -> Token {
  text = if @is_skimming { "" } else { html.unescape(@source[@at..end]) }
  @at = end
  :text(text)
}

fn Reader.read_comment(edit self) -> Token {
  if @source[@at..].starts_with("<!--") {
    if not @has_endless_comment {
      comment = scan.comment(@source, @at)
      if comment.text_end < comment.end and @source[comment.end - 1] == '>' {
        @at = comment.end
        return :comment
      }
    }

    @has_endless_comment = true
    @at += "<!--".size
  } else {
    @at = scan.comment(@source, @at).end
  }

  :comment
}

fn Reader.read_tag(edit self, is_start: Bool) -> Token {
  name_start = @at + if is_start { "<".size } else { "</".size }
  var found: scan.Tag? = none
  if not @has_endless_tag { found = scan.tag(@source, name_start, edit @spans) }

  if found is none {
    // A quote was never closed, so from here on each tag ends at its first `>`.
    @has_endless_tag = true
    distance = @source[@at..].find('>') else return @read_text(@source.size)
    end = @at + distance + 1
    found = scan.tag(@source[..end], name_start, edit @spans)
    if found is none {
      @at = end
      return :broken_tag
    }
  }

  tag = found else panic("a tag that wasn't found has been skipped")
  name = scan.normalize_name(@source[name_start..tag.name_end])
  if is_start and is_bracketed_address(name) { return @read_text(tag.end) }

  @at = tag.end
  if not is_start { return :end(name) }

  if holds_code(name) {
    has_own_text = name is "script" | "style" | "title" and not tag.is_self_closing
    (contents_end, end) = code_end(@source, @at, name, has_own_text)
    @code = @source[@at..contents_end]
    @at = end
    return :code(name)
  }

  if @is_skimming { return :start(Tag { name }) }
  :start(Tag { name, attributes: @spans.map(span => read_attribute(@source, span)) })
}

fn read_attribute(source: Str, span: scan.Attribute) -> (Text, Text) {
  name = scan.normalize_name(source[span.name_start..span.name_end])
  (name, html.unescape_attribute(source[span.value_start..span.value_end]))
}

// Mail programs often quote <ann@example.com> or <https://example.com> without escaping it.
fn is_bracketed_address(tag_name: Str) -> Bool {
  tag_name.has('@') or tag_name == "http:" or tag_name == "https:"
}

fn holds_code(name: Str) -> Bool {
  name is "script" | "style" | "title" | "iframe" | "noembed" | "noframes" | "template"
}

// Returns where the contents of the element `name` end, and where it does, given that they begin at
// `start`. It's unclosed if the next tag with its name isn't an end tag, and then it's empty,
// unless it has text of its own, which ends at the first tag of any kind.
fn code_end(source: [u8], start: Size, name: Str, has_own_text: Bool) -> (Size, Size) {
  require start <= source.size
  claim start <= result.0 <= result.1 <= source.size

  var first_tag = source.size, at = start
  while source[at..].find('<') is some(distance) {
    at += distance
    if scan.is_end_tag(source, at, name) {
      return (at, if source[at..].find('>') is some(last) { at + last + 1 } else { source.size })
    }

    if scan.markup_at(source, at) is :start_tag | :end_tag { first_tag = min(first_tag, at) }
    if begins_with_name(source[at + 1..], name) { break }
    at += 1
  }

  if has_own_text { (first_tag, first_tag) } else { (start, start) }
}

pub fn begins_with_name(source: [u8], name: Str) -> Bool {
  source.size > name.size
    and source[..name.size].equals_no_case_ascii(name)
    and (source[name.size].is_space() or source[name.size] is '>' | '/')
}

const controls = ascii_set_where(c => c < ' ' and c is not '\t' | '\n' | '\r')

pub fn is_printable(text: Str) -> Bool {
  text.find_in(controls) is none and not text.contains("\u{fffe}") and not text.contains("\u{ffff}")
}

// Removes the characters that XML forbids. A form feed is a space in HTML, so it still parts words.
pub fn printable(text: Str) -> Text {
  var rest = ""
  for c in text.chars {
    match c {
      '\u{c}' => rest.push(' ')
      '\u{fffe}' | '\u{ffff}' => {}
      else => if c >= ' ' or c is '\t' | '\n' | '\r' { rest.push_char(c) }
    }
  }

  rest
}
