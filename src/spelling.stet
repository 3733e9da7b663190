// Says what HTML a tree stands for, as a row of tags and text. It's only for claims.

import ./attributes { Kept }
import ./styles { Declaration }
import ./tree { Node }
import ./vocabulary { Element }

pub type Token = start(Element, List<Kept>) | end(Element) | text(Text)

pub spec fn tokens_of(nodes: [Node]) -> [Token] { nodes.flat_map(node => node_tokens(node)) }

pub spec fn node_tokens(node: Node) -> [Token] {
  match node {
    :text(text, _) => [:text(text)]
    :element(element, attributes, children) => if has_no_end_tag(element) {
      [:start(element, attributes)]
    } else {
      [Token.start(element, attributes)]
        + children.flat_map(child => node_tokens(child))
        + [Token.end(element)]
    }
  }
}

pub spec fn has_no_end_tag(element: Element) -> Bool { element is :br | :col | :hr | :img | :wbr }

pub spec fn spelled(tokens: [Token]) -> [u8] { tokens.flat_map(token => token_spelling(token)) }

pub spec fn token_spelling(token: Token) -> [u8] {
  match token {
    :start(element, attributes) => "<"
      + element.tag.bytes
      + attributes.flat_map(kept => kept_spelling(kept))
      + (if has_no_end_tag(element) { "/>" } else { ">" }).bytes
    :end(element) => "</" + element.tag.bytes + ">"
    :text(text) => text.bytes.html_escaped()
  }
}

pub spec fn kept_spelling(kept: Kept) -> [u8] {
  match kept {
    :harmless(harmless) => pair(harmless.attribute.written, harmless.value)
    :href(link) => pair("href", link.address) + ` target="_blank" rel="noopener noreferrer"`
    :src(source) => pair("src", source.address)
    :style(declarations) => pair("style", css(declarations))
  }
}

pub spec fn pair(name: [u8], value: [u8]) -> [u8] {
  claim result.size <= name.size + 4 + 6 * value.size by { escaped_size(value) }

  " " + name + `="` + value.html_escaped() + `"`
}

pub spec fn css(declarations: [Declaration]) -> [u8] {
  declarations.flat_map(each => each.property.written.bytes + ":" + each.value.bytes + ";")
}

proof fn escaped_size(text: [u8]) { claim text.html_escaped().size <= 6 * text.size }

pub proof fn css_size(declarations: [Declaration]) {
  claim css(declarations).size <= 2 * declarations.sum(each => 16 + each.value.size)
}
