// Takes a quick first look at a message, for its base, its style sheets and what selectors go by.

import ./code { begins_with_name }
import ./tokens { Reader }

// In each of these, `end` is where the token ends in the message, and nothing has been decoded.
pub data SentSheet { end: Size, css: Str, media: Str }

pub data Mark {
  end: Size,
  kind: Kind,
  name: Text = "",
  class: Str = "",
  id: Str = "",
  is_link: Bool = false,
}

pub type Kind = start_tag | end_tag | words

// The marks aren't all there unless there's a sheet. `base` is the first `href` of a <base>.
pub data Skimmed { sheets: List<SentSheet> = [], marks: List<Mark> = [], base: Str? = none }

// It finds nothing in a message that has too many tags, since that's refused.
pub fn read(source: Str, max_tags: Size) -> Skimmed {
  var skimmed = Skimmed {}, reader = Reader.skimming(source), tags = 0
  last_chance = last_style_or_base(source) else return skimmed
  while reader.at <= last_chance or not skimmed.sheets.is_empty() {
    start = reader.at
    token = reader.next() else break
    if token is not :text(_) { tags += 1 }
    if tags > max_tags { return Skimmed {} }

    if token is :start(tag) and tag.name == "base" and skimmed.base is none {
      skimmed.base = reader.written("href")
    }

    end = reader.at
    match take token {
      :start(tag) => skimmed.marks.push(Mark {
        end,
        kind: :start_tag,
        is_link: tag.name == "a" and reader.written("href") is not none,
        name: tag.name,
        class: reader.written("class") else "",
        id: reader.written("id") else "",
      })
      :end("br") => skimmed.marks.push(Mark { end, kind: :start_tag, name: "br" })
      :end(name) => skimmed.marks.push(Mark { end, kind: :end_tag, name })
      :text(_)
        if not tokens.is_blank(source[start..end]) and skimmed.marks.last()?.kind != :words =>
          skimmed.marks.push(Mark { end, kind: :words })
      :code("style") => skimmed.sheets.push(SentSheet {
        end,
        css: reader.code,
        media: reader.written("media") else "",
      })
      else => {}
    }
  }

  skimmed
}

// Returns where the last `<style` or `<base` is, whether or not it begins a tag.
fn last_style_or_base(source: [u8]) -> Size? {
  var end = source.size
  while source[..end].find_last('<') is some(at) {
    rest = source[at + 1..]
    may_match = rest.first() is some('s' | 'S' | 'b' | 'B')  // Most don't, and this is quicker.
    if may_match and (begins_with_name(rest, "style") or begins_with_name(rest, "base")) {
      return at
    }

    end = at
  }

  none
}
