// Goes through a message's tokens, and passes each to the builder or to the report.

import html/appearance
import ./builder { Builder }
import ./policy { Policy }
import ./report { Reason, Removal, Report }
import ./tokens { Reader, Tag }
import ./tree

pub data Cleaned { html: Text, removals: List<Removal> }

type Cleaner { policy: read Policy, builder: Builder, report: Report }

pub fn clean(message: Str, policy: Policy) -> Cleaned {
  var cleaner = Cleaner {
    policy,
    builder: Builder(may_use_br: policy.elements.has("br")),
    report: Report(),
  }

  var reader = Reader(message)
  while reader.next() is some(token) {
    match take token {
      :start(tag) => cleaner.start(tag)
      :end(name) => cleaner.end(name)
      :text(text) => cleaner.builder.add_text(cleaner.printable(text))
      :comment => cleaner.report.add(:comment, "", :not_shown)
      :code(name) => cleaner.report.add(:element, name, reason_against_element(name))
      :broken_tag => cleaner.report.add(:element, "", :malformed)
    }
  }

  Cleaner { builder, report, .. } = take cleaner
  Cleaned { html: tree.write(builder.finish()), removals: report.removals() }
}

fn Cleaner.start(edit self, tag: Tag) {
  element = @policy.elements.get(tag.name) else {
    @report.add(:element, tag.name, reason_against_element(tag.name))
    return @skip_tag(tag.name)
  }

  for (name, _) in tag.attributes { @report.add(:attribute, name, :not_allowed) }
  @builder.start(element)
}

fn Cleaner.end(edit self, name: Str) {
  element = @policy.elements.get(name) else return @skip_tag(name)
  if element is :br { return @start(Tag { name }) }  // A browser reads </br> as <br>.
  if @builder.end(element) is some(reason) { @report.add(:element, "/{name}", reason) }
}

fn Cleaner.skip_tag(edit self, name: Str) {
  if appearance.separates_words(name) { @builder.end_line() }
}

const controls = ascii_set_where(c => c < ' ' and c is not '\t' | '\n' | '\r')

// Removes the characters that XML forbids. A form feed is a space in HTML, so it still parts words.
fn Cleaner.printable(edit self, take text: Text) -> Text {
  if text.find_in(controls) is none
      and not text.contains("\u{fffe}")
      and not text.contains("\u{ffff}") {
    return text
  }

  @report.add(:characters, "control characters", :malformed)
  var rest = ""
  for c in text.chars {
    match c {
      '\u{c}' => rest.push(' ')
      '\u{fffe}' | '\u{ffff}' => {}
      else => if c >= ' ' or c is '\t' | '\n' | '\r' { rest.push_char(c) }
    }
  }

  rest
}

// This only explains a removal. What's removed is whatever the policy doesn't have.
table reason_against_element(name: Str) -> Reason {
  "script" or "svg" or "math" or "object" or "embed" or "applet" or "iframe" or "frame" => :could_run
  "link" or "meta" or "base" or "video" or "audio" or "source" or "track" or "form" => :could_load
  "style" or "dialog" => :could_cover
  "html" or "head" or "title" or "template" or "noembed" or "noframes" => :not_shown
  else                => :not_allowed
}
