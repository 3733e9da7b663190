// Takes a quick first look at a message, for its style sheets and what their selectors go by.

import ./tokens { Reader }

// In each of these, `end` is where the token ends in the message, and nothing has been decoded.
pub data SentSheet { end: Size, css: Str, media: Str }

pub data Mark {
  end: Size,
  kind: Kind,
  name: Text = "",
  class: Str = "",
  id: Str = "",
  is_link: Bool = false,
}

pub type Kind = start_tag | end_tag | words

// The marks aren't all there unless there's a sheet.
pub data Skimmed { sheets: List<SentSheet> = [], marks: List<Mark> = [] }

// It finds nothing in a message that has too many tags, since that's refused.
pub fn read(source: Str, max_tags: Size) -> Skimmed {
  var skimmed = Skimmed {}, reader = Reader.skimming(source), tags = 0
  last_chance = last_style_tag(source) else return skimmed
  while reader.at <= last_chance or not skimmed.sheets.is_empty() {
    start = reader.at
    token = reader.next() else break
    if token is not :text(_) { tags += 1 }
    if tags > max_tags { return Skimmed {} }

    end = reader.at
    match take token {
      :start(tag) => skimmed.marks.push(Mark {
        end,
        kind: :start_tag,
        is_link: tag.name == "a" and reader.written("href") is not none,
        name: tag.name,
        class: reader.written("class") else "",
        id: reader.written("id") else "",
      })
      :end("br") => skimmed.marks.push(Mark { end, kind: :start_tag, name: "br" })
      :end(name) => skimmed.marks.push(Mark { end, kind: :end_tag, name })
      :text(_) if not source[start..end].is_blank() and skimmed.marks.last()?.kind != :words =>
        skimmed.marks.push(Mark { end, kind: :words })
      :code("style") => skimmed.sheets.push(SentSheet {
        end,
        css: reader.code,
        media: reader.written("media") else "",
      })
      else => {}
    }
  }

  skimmed
}

// Returns where the last `<style` is, whether or not it begins a tag.
fn last_style_tag(source: [u8]) -> Size? {
  var end = source.size
  while source[..end].find_last('<') is some(at) {
    if source[at..].first_items("<style".size).equals_no_case_ascii("<style") { return at }
    end = at
  }

  none
}
