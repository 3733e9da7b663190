// A model of how a browser splits HTML into tags, from the HTML standard's tokenizer. It has only
// the states that plain tags with quoted values need, and is lost on anything else, such as a
// comment. No inert element makes a browser change state. It's only for claims.

part proofs/lexer

// A value is as it's written, with its character references.
pub spec data Pair { name: List<u8>, value: List<u8> }
pub spec data Tag { name: List<u8>, is_end: Bool, attributes: List<Pair> }

// Returns the tags that a browser finds, or none if it gets lost or ends inside a tag.
pub spec fn tags_in(html: [u8]) -> List<Tag>? {
  lexer = between([]).read_all(html)
  if lexer.state is :text { lexer.tags } else { none }
}

type State =
  | text
  | tag_open
  | end_tag_open
  | tag_name
  | before_name
  | name
  | before_value
  | value
  | after_value
  | self_closing
  | lost

// `tag` and `pair` are the ones that are being read.
spec data Lexer { state: State, tags: List<Tag>, tag: Tag, pair: Pair }

spec fn between(tags: List<Tag>) -> Lexer {
  Lexer {
    state: :text,
    tags,
    tag: Tag { name: [], is_end: false, attributes: [] },
    pair: Pair { name: [], value: [] },
  }
}

spec fn Lexer.read_all(self, bytes: [u8]) -> Lexer {
  last = bytes.last() else return self
  @read_all(bytes[..bytes.size - 1]).read(last)
}

spec fn Lexer.read(self, c: u8) -> Lexer {
  match @state {
    :text => if c == '<' { @to(:tag_open) } else { self }
    :tag_open if c == '/' => Lexer {
      ..self,
      state: :end_tag_open,
      tag: Tag { ..@tag, is_end: true },
    }
    :tag_open | :end_tag_open if c is 'a'..='z' => @with_tag_name([c])
    :tag_name if c is 'a'..='z' | '0'..='9' => @with_tag_name(@tag.name + [c])
    :tag_name | :after_value if c == ' ' => @to(:before_name)
    :tag_name | :after_value if c == '/' => @to(:self_closing)
    :tag_name | :after_value | :self_closing if c == '>' => between(@tags + [@tag])
    :before_name if c is 'a'..='z' => @with_pair(:name, [c], [])
    :name if c is 'a'..='z' | '0'..='9' => @with_pair(:name, @pair.name + [c], [])
    :name if c == '=' => @to(:before_value)
    :before_value if c == '"' => @to(:value)
    :value if c == '"' => @with_attributes([@pair])
    :value => @with_pair(:value, @pair.name, @pair.value + [c])
    else => @to(:lost)
  }
}

spec fn Lexer.to(self, state: State) -> Lexer { Lexer { ..self, state } }

spec fn Lexer.with_tag_name(self, name: [u8]) -> Lexer {
  Lexer { ..self, state: :tag_name, tag: Tag { ..@tag, name } }
}

spec fn Lexer.with_pair(self, state: State, name: [u8], value: [u8]) -> Lexer {
  Lexer { ..self, state, pair: Pair { name, value } }
}

spec fn Lexer.with_attributes(self, more: [Pair]) -> Lexer {
  Lexer {
    ..@with_pair(:after_value, [], []),
    tag: Tag { ..@tag, attributes: @tag.attributes + more },
  }
}
