// Goes through a message's tokens, and passes each to the builder or to the report.

import ./builder { Builder }
import ./policy { Policy }
import ./report { Reason, Removal, Report }
import ./tokens { Reader, Tag }
import ./tree

pub data Cleaned { html: Text, removals: List<Removal> }

type Cleaner { policy: read Policy, builder: Builder, report: Report }

pub fn clean(message: Str, policy: Policy) -> Cleaned {
  var cleaner = Cleaner { policy, builder: Builder(), report: Report() }
  var reader = Reader(message)
  while reader.next() is some(token) {
    match take token {
      :start(tag) => cleaner.start(tag)
      :end(name) => cleaner.end(name)
      :text(text) => cleaner.builder.add_text(text)
      :comment => cleaner.report.add(:comment, "", :not_shown)
      :code(name) => cleaner.report.add(:element, name, reason_against_element(name))
      :broken_tag => cleaner.report.add(:element, "", :malformed)
    }
  }

  Cleaner { builder, report, .. } = take cleaner
  Cleaned { html: tree.write(builder.finish()), removals: report.removals() }
}

fn Cleaner.start(edit self, tag: Tag) {
  element = @policy.elements.get(tag.name)
    else return @report.add(:element, tag.name, reason_against_element(tag.name))

  for (name, _) in tag.attributes { @report.add(:attribute, name, :not_allowed) }
  @builder.start(element)
}

fn Cleaner.end(edit self, name: Str) {
  element = @policy.elements.get(name) else return
  if element is :br { return @start(Tag { name }) }  // A browser reads </br> as <br>.
  if @builder.end(element) is some(reason) { @report.add(:element, "/{name}", reason) }
}

// This only explains a removal. What's removed is whatever the policy doesn't have.
table reason_against_element(name: Str) -> Reason {
  "script" or "svg" or "math" or "object" or "embed" or "applet" or "iframe" or "frame" => :could_run
  "link" or "meta" or "base" or "video" or "audio" or "source" or "track" or "form" => :could_load
  "style" or "dialog" => :could_cover
  "html" or "head" or "title" or "template" or "noembed" or "noframes" => :not_shown
  else                => :not_allowed
}
