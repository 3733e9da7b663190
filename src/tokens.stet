// Splits a message into tags and text.
//
// Well-formed markup is read as a browser reads it. The difference is in what's left unfinished.
// A browser lets an unclosed title, style sheet, comment or quote swallow the rest of the message,
// and this reader carries on after it. That's safe whatever it guesses, since nothing is copied
// from a message to the output without being checked and written anew.

import html
import html/scan
import ./code
import ./vocabulary { Scheme }

pub data Tag { name: Text, attributes: List<(Text, Text)> = [] }

pub fn Tag.get(self, name: Str) -> Str? {
  position = try @attributes.find_where(attribute => attribute.0 == name)
  @attributes[position].1
}

pub type Token =
  | start(Tag)
  | end(Text)
  | text(Text)
  | comment     // This is also a doctype, or one of Outlook's conditions.
  | code(Text)  // This is a whole element, with this name, whose contents aren't for reading.
  | broken_tag

// The two flags record that a search ran to the end of the message. Repeating such a search for
// each later tag or comment would take quadratic time. So would repeating one for the end of some
// code.
pub type Reader {
  source: Str,
  pub readonly at: Size = 0,
  pub readonly code: Str = "",  // This is what was in the latest element that holds code.
  is_skimming: Bool = false,
  has_endless_tag: Bool = false,
  has_endless_comment: Bool = false,
  searched_to: Size = 0,  // A search for the end of a script or a sheet gave up here.
  template_ends: Map<Size, Size>? = none,  // These are by where the contents begin.
  spans: List<scan.Attribute> = [],
} where at <= source.size

pub fn Reader.new(source: Str) -> Reader { Reader { source } }

// Returns a reader that decodes nothing. Its texts are empty, and its tags have no attributes.
pub fn Reader.skimming(source: Str) -> Reader { Reader { source, is_skimming: true } }

// Returns an attribute of the latest tag as it was written.
pub fn Reader.written(self, name: Str) -> Str? {
  span = try @spans.first_where(span => {
    @source[span.name_start..span.name_end].equals_no_case_ascii(name)
  })

  @source[span.value_start..span.value_end]
}

pub fn Reader.next(edit self) -> Token? {
  // Reading always moves on, and only stops at the end of the message.
  claim if result is none { old @at == @source.size } else { @at > old @at }

  token = try @next_outside_code()
  if token is :start(tag) and tag.name == "template" {
    @skip_code(@find_template_end(), has_own_text: false)
    return :code("template")
  }

  token
}

// This reads a template's tags like any others.
inline fn Reader.next_outside_code(edit self) -> Token? {
  claim if result is none { old @at == @source.size } else { @at > old @at }

  if @at == @source.size { return none }

  match scan.markup_at(@source, @at) {
    :start_tag => @read_tag(is_start: true)
    :end_tag => @read_tag(is_start: false)
    :empty_end_tag => {
      @at += "</>".size
      :broken_tag
    }
    :comment => @read_comment()
    :text => @read_text(scan.text_end(@source, @at))
  }
}

fn Reader.read_text(edit self, end: Size) -> Token {
  text = if @is_skimming { "" } else { html.unescape(@source[@at..end]) }
  @at = end
  :text(text)
}

fn Reader.read_comment(edit self) -> Token {
  if @source[@at..].starts_with("<!--") {
    if not @has_endless_comment {
      comment = scan.comment(@source, @at)
      if comment.text_end < comment.end and @source[comment.end - 1] == '>' {
        @at = comment.end
        return :comment
      }
    }

    @has_endless_comment = true
    @at += "<!--".size
  } else {
    @at = scan.comment(@source, @at).end
  }

  :comment
}

fn Reader.read_tag(edit self, is_start: Bool) -> Token {
  name_start = @at + if is_start { "<".size } else { "</".size }
  var found: scan.Tag? = none
  if not @has_endless_tag { found = scan.tag(@source, name_start, edit @spans) }

  if found is none {
    // A quote was never closed, so from here on each tag ends at its first `>`.
    @has_endless_tag = true
    distance = @source[@at..].find('>') else return @read_text(@source.size)
    end = @at + distance + 1
    found = scan.tag(@source[..end], name_start, edit @spans)
    if found is none {
      @at = end
      return :broken_tag
    }
  }

  tag = found else panic("a tag that wasn't found has been skipped")
  name = read_name(@source[name_start..tag.name_end], tag.is_verbatim)
  if is_start and is_bracketed_address(name) { return @read_text(tag.end) }

  @at = tag.end
  if not is_start { return :end(name) }

  if holds_code(name) {
    has_own_text = name is "script" | "style" | "title" and not tag.is_self_closing
    @skip_code(@find_end_tag(name, has_own_text), has_own_text)
    return :code(name)
  }

  if @is_skimming { return :start(Tag { name }) }
  :start(Tag { name, attributes: @spans.map(span => read_attribute(@source, span)) })
}

fn read_attribute(source: Str, span: scan.Attribute) -> (Text, Text) {
  name = read_name(source[span.name_start..span.name_end], span.is_name_verbatim)
  value = source[span.value_start..span.value_end]
  (name, if span.is_value_verbatim { copy value } else { html.unescape_attribute(value) })
}

fn read_name(written: Str, is_verbatim: Bool) -> Text {
  if is_verbatim { written } else { scan.normalize_name(written) }
}

// Mail programs often quote <ann@example.com> or <https://example.com> without escaping it.
fn is_bracketed_address(tag_name: Str) -> Bool {
  tag_name.has('@')
    or tag_name.starts_with("www.")
    or (tag_name.cut(':') is (scheme, some(_)) and Scheme.from_name(scheme) is not none)
}

fn holds_code(name: Str) -> Bool {
  name is "script" | "style" | "title" | "iframe" | "noembed" | "noframes"
}

// Returns where the end tag is of the element `name`, which has just begun. That's the next tag
// with its name, unless it's a script or a sheet that only quotes its own start tag.
fn Reader.find_end_tag(edit self, name: Str, has_own_text: Bool) -> Size? {
  next = try code.next_own_tag(@source, @at, name)
  if scan.is_end_tag(@source, next, name) { return next }
  if not has_own_text or name == "title" or @at < @searched_to { return none }

  match code.search_past_quotes(@source, @at, name) {
    :found(end_tag) => return end_tag
    :gave_up(at) => @searched_to = at
  }

  none
}

// Does the same for a template, which may hold others.
fn Reader.find_template_end(edit self) -> Size? {
  next = try code.next_own_tag(@source, @at, "template")
  if scan.is_end_tag(@source, next, "template") { return next }

  if @template_ends is none { @template_ends = @pair_templates() }
  @template_ends?.get(@at)
}

// Pairs up the tags of the template that has just begun, and those of all the later ones.
fn Reader.pair_templates(self) -> Map<Size, Size> {
  var reader = Reader { source: @source, at: @at, is_skimming: true }
  var open: List<Size> = [@at], ends = Map<Size, Size>()
  loop {
    start = reader.at
    match reader.next_outside_code() else return ends {
      :start(tag) if tag.name == "template" => open.push(reader.at)
      :end("template") => if open.pop() is some(contents) { ends[contents] = start }
      else => {}
    }
  }
}

// An element with no end tag is empty, unless it has text of its own, which ends at any tag.
fn Reader.skip_code(edit self, end_tag: Size?, has_own_text: Bool) {
  claim @at >= old @at and @source == old @source

  start = @at
  contents_end = end_tag else if has_own_text { code.next_tag(@source, start) } else { start }
  @code = @source[start..contents_end]
  @at = contents_end
  if end_tag is not none {
    @at = if @source[@at..].find('>') is some(last) { @at + last + 1 } else { @source.size }
  }
}

// Most texts are settled by their first byte that isn't an ASCII space, which is quicker to find.
pub fn is_blank(text: Str) -> Bool {
  rest = text.trim_start()
  rest.is_empty() or (rest[0] is not '!'..='~' and rest.is_blank())
}

const controls = ascii_set_where(c => c < ' ' and c is not '\t' | '\n' | '\r')

pub fn is_printable(text: Str) -> Bool {
  // Both of the others begin with 0xef, which few texts have.
  text.find_in(controls) is none
    and not (text.bytes.has(0xef) and (text.contains("\u{fffe}") or text.contains("\u{ffff}")))
}

// Removes the characters that XML forbids. A form feed is a space in HTML, so it still parts words.
pub fn printable(text: Str) -> Text {
  var rest = ""
  for c in text.chars {
    match c {
      '\u{c}' => rest.push(' ')
      '\u{fffe}' | '\u{ffff}' => {}
      else => if c >= ' ' or c is '\t' | '\n' | '\r' { rest.push_char(c) }
    }
  }

  rest
}
