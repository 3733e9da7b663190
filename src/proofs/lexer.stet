// Proves that a browser finds just the tags and attributes that were written, so that no text or
// value can break out of its place.

part of lexer

import ../attributes { Kept }
import ../spelling { Token, css, has_no_end_tag, kept_spelling, pair, spelled, token_spelling }
import ../vocabulary { Element }

// Returns the tags that the tokens are meant to be read as.
pub spec fn tags_of(tokens: [Token]) -> [Tag] { tokens.flat_map(token => token_tags(token)) }

spec fn token_tags(token: Token) -> [Tag] {
  match token {
    :start(element, attributes) => [
      Tag { name: element.tag.bytes, is_end: false, attributes: pairs_of(attributes) },
    ]
    :end(element) => [Tag { name: element.tag.bytes, is_end: true, attributes: [] }]
    :text(_) => []
  }
}

spec fn pairs_of(attributes: [Kept]) -> [Pair] { attributes.flat_map(kept => kept_pairs(kept)) }

spec fn kept_pairs(kept: Kept) -> [Pair] {
  match kept {
    :harmless(harmless) => [escaped(harmless.attribute.written, harmless.value)]
    :href(link) => [
      escaped("href", link.address),
      Pair { name: "target".bytes, value: "_blank".bytes },
      Pair { name: "rel".bytes, value: "noopener noreferrer".bytes },
    ]
    :src(source) => [escaped("src", source.address)]
    :style(declarations) => [escaped("style", css(declarations))]
  }
}

spec fn escaped(name: [u8], value: [u8]) -> Pair { Pair { name, value: value.html_escaped() } }

spec fn is_name(name: [u8]) -> Bool {
  name.size > 0 and name[0] is 'a'..='z' and every c in name { c is 'a'..='z' | '0'..='9' }
}

proof fn a_tag_is_a_name(element: Element) { claim is_name(element.tag) }

spec fn Lexer.is_in_tag(self) -> Bool { @state is :tag_name | :after_value }

proof fn reading_goes_on(lexer: Lexer, first: [u8], second: [u8]) {
  claim lexer.read_all(first + second) == lexer.read_all(first).read_all(second)
}

proof fn text_is_skipped(lexer: Lexer, text: [u8]) {
  require lexer.state is :text, every c in text { c != '<' }
  claim lexer.read_all(text) == lexer
}

proof fn a_tag_name_is_read(lexer: Lexer, name: [u8]) {
  require lexer.state is :tag_open | :end_tag_open, is_name(name)
  claim lexer.read_all(name) == lexer.with_tag_name(name)

  if name.size > 1 { a_tag_name_is_read(lexer, name[..name.size - 1]) }
}

proof fn a_name_is_read(lexer: Lexer, name: [u8]) {
  require lexer.state is :before_name, is_name(name)
  claim lexer.read_all(name) == lexer.with_pair(:name, name, [])

  if name.size > 1 { a_name_is_read(lexer, name[..name.size - 1]) }
}

proof fn a_value_is_read(lexer: Lexer, value: [u8]) {
  require lexer.state is :value, lexer.pair.value.size == 0, every c in value { c != '"' }
  claim lexer.read_all(value) == lexer.with_pair(:value, lexer.pair.name, value)

  if value.size > 0 { a_value_is_read(lexer, value[..value.size - 1]) }
}

spec fn quoted(name: [u8], value: [u8]) -> [u8] { " " + name + `="` + value + `"` }

proof fn a_pair_is_read(lexer: Lexer, name: [u8], value: [u8]) {
  require lexer.is_in_tag(), is_name(name), every c in value { c != '"' }
  claim lexer.read_all(quoted(name, value)) == lexer.with_attributes([Pair { name, value }])

  a_name_is_read(lexer.to(:before_name), name)
  reading_goes_on(lexer, " ", name)
  prove lexer.with_pair(:name, name, []).read_all(`="`) == lexer.with_pair(:value, name, [])
  a_value_is_read(lexer.with_pair(:value, name, []), value)
  reading_goes_on(lexer, " " + name + `="`, value)
}

proof fn an_escaped_pair_is_read(lexer: Lexer, name: [u8], value: [u8]) {
  require lexer.is_in_tag(), is_name(name)
  claim lexer.read_all(pair(name, value)) == lexer.with_attributes([escaped(name, value)])

  html_reads_back(value)
  a_pair_is_read(lexer, name, value.html_escaped())
}

proof fn an_attribute_is_read(lexer: Lexer, kept: Kept) {
  require lexer.is_in_tag()
  claim lexer.read_all(kept_spelling(kept)) == lexer.with_attributes(kept_pairs(kept))

  match kept {
    :harmless(harmless) =>
      an_escaped_pair_is_read(lexer, harmless.attribute.written, harmless.value)
    :href(link) => {
      href = pair("href", link.address)
      target = quoted("target", "_blank")
      rel = quoted("rel", "noopener noreferrer")
      prove kept_spelling(kept) == href + target + rel
      an_escaped_pair_is_read(lexer, "href", link.address)
      a_pair_is_read(lexer.read_all(href), "target", "_blank")
      reading_goes_on(lexer, href, target)
      a_pair_is_read(lexer.read_all(href + target), "rel", "noopener noreferrer")
      reading_goes_on(lexer, href + target, rel)
    }
    :src(source) => an_escaped_pair_is_read(lexer, "src", source.address)
    :style(declarations) => an_escaped_pair_is_read(lexer, "style", css(declarations))
  }
}

proof fn attributes_are_read(lexer: Lexer, attributes: [Kept]) {
  require lexer.is_in_tag()
  claim lexer.read_all(attributes.flat_map(kept => kept_spelling(kept)))
    == if attributes.size == 0 { lexer } else { lexer.with_attributes(pairs_of(attributes)) }

  if attributes.last() is some(last) {
    earlier = attributes[..attributes.size - 1]
    before = earlier.flat_map(kept => kept_spelling(kept))
    attributes_are_read(lexer, earlier)
    an_attribute_is_read(lexer.read_all(before), last)
    reading_goes_on(lexer, before, kept_spelling(last))
    prove pairs_of(attributes) == pairs_of(earlier) + kept_pairs(last)
  }
}

proof fn a_tag_is_begun(tags: List<Tag>, is_end: Bool, name: [u8]) {
  require is_name(name)
  claim between(tags).read_all((if is_end { "</" } else { "<" }).bytes + name)
    == Lexer { ..between(tags), state: :tag_name, tag: Tag { name, is_end, attributes: [] } }

  opening = (if is_end { "</" } else { "<" }).bytes
  a_tag_name_is_read(between(tags).read_all(opening), name)
  reading_goes_on(between(tags), opening, name)
}

proof fn a_tag_is_ended(lexer: Lexer, before: [u8]) {
  require lexer.read_all(before).is_in_tag()

  spec inside = lexer.read_all(before)

  claim lexer.read_all(before + ">") == between(inside.tags + [inside.tag])
  claim lexer.read_all(before + "/>") == between(inside.tags + [inside.tag])

  // The ending is read from wherever the rest of the tag left the lexer.
  reading_goes_on(lexer, before, "/>")
}

proof fn a_token_is_read(tags: List<Tag>, token: Token) {
  claim between(tags).read_all(token_spelling(token)) == between(tags + token_tags(token))

  lexer = between(tags)
  match token {
    :start(element, attributes) => {
      head = "<" + element.tag.bytes
      rest = attributes.flat_map(kept => kept_spelling(kept))
      a_tag_is_a_name(element)
      a_tag_is_begun(tags, false, element.tag)
      attributes_are_read(lexer.read_all(head), attributes)
      reading_goes_on(lexer, head, rest)
      a_tag_is_ended(lexer, head + rest)
    }
    :end(element) => {
      a_tag_is_begun(tags, true, element.tag)
      a_tag_is_ended(lexer, "</" + element.tag.bytes)
    }
    :text(text) => {
      html_reads_back(text)
      text_is_skipped(lexer, text.bytes.html_escaped())
    }
  }
}

pub proof fn tokens_are_read_back(tokens: [Token]) {
  claim tags_in(spelled(tokens)) == some(tags_of(tokens))

  tokens_are_read(tokens)
}

proof fn tokens_are_read(tokens: [Token]) {
  claim between([]).read_all(spelled(tokens)) == between(tags_of(tokens))

  if tokens.last() is some(last) {
    earlier = tokens[..tokens.size - 1]
    tokens_are_read(earlier)
    a_token_is_read(tags_of(earlier), last)
    reading_goes_on(between([]), spelled(earlier), token_spelling(last))
    prove spelled(tokens) == spelled(earlier) + token_spelling(last)
    prove tags_of(tokens) == tags_of(earlier) + token_tags(last)
  }
}
