// Everything that the cleaner is able to write. An allowlist picks from these tables and can't add
// to them, so no allowlist can make the output unsafe. A new name has to be judged in inert.stet.

// How an element nests.
pub type Role =
  | phrase  // It's part of a line.
  | format  // It's a phrase whose effect carries on into the next paragraph.
  | link
  | void_phrase
  | void_block
  | division
  | block
  | paragraph
  | heading
  | list
  | item
  | glossary
  | entry
  | table
  | caption
  | column_group
  | column
  | row_group
  | row
  | cell

pub fn Role.is_void(self) -> Bool { self is :void_phrase | :void_block | :column }
pub fn Role.is_inline(self) -> Bool { self is :phrase | :format | :link | :void_phrase }

pub fn Role.is_table_part(self) -> Bool {
  self is :caption | :column_group | :column | :row_group | :row | :cell
}

// `tag` is what's written. A message's body often has its colors, so it's kept, as a div.
pub table Element | role: Role | tag: Str = name {
  a               | :link
  abbr            | :phrase
  address         | :block
  article         | :block
  aside           | :block
  b               | :format
  bdi             | :phrase
  big             | :format
  blockquote      | :block
  body            | :division  | "div"
  br              | :void_phrase
  caption         | :caption
  center          | :block
  cite            | :phrase
  code            | :format
  col             | :column
  colgroup        | :column_group
  dd              | :entry
  del             | :phrase
  dfn             | :phrase
  div             | :division
  dl              | :glossary
  dt              | :entry
  em              | :format
  figcaption      | :block
  figure          | :block
  font            | :format
  footer          | :block
  h1              | :heading
  h2              | :heading
  h3              | :heading
  h4              | :heading
  h5              | :heading
  h6              | :heading
  header          | :block
  hr              | :void_block
  i               | :format
  img             | :void_phrase
  ins             | :phrase
  kbd             | :phrase
  li              | :item
  mark            | :phrase
  ol              | :list
  p               | :paragraph
  pre             | :block
  q               | :phrase
  s               | :format
  samp            | :phrase
  section         | :block
  small           | :format
  span            | :phrase
  strike          | :format
  strong          | :format
  sub             | :phrase
  sup             | :phrase
  table           | :table
  tbody           | :row_group
  td              | :cell
  tfoot           | :row_group
  th              | :cell
  thead           | :row_group
  time            | :phrase
  tr              | :row
  tt              | :format
  u               | :format
  ul              | :list
  wbr             | :void_phrase
}

// No element can run a script, load a document, take input or change how the rest is parsed.
claim every element: Element {
  element.tag is not "script" | "style" | "link" | "meta" | "base" | "iframe" | "frame" | "frameset"
    | "object" | "embed" | "applet" | "svg" | "math" | "video" | "audio" | "source" | "form"
    | "input" | "button" | "select" | "textarea" | "dialog" | "template" | "noscript" | "plaintext"
    | "xmp" | "title" | "html" | "head" | "body"
}

// There's no `id`, `name` or `class`, since the mail page's own scripts and styles go by those.
pub table Attribute | written: Str = name {
  align
  alt
  bgcolor
  border
  cellpadding
  cellspacing
  clear
  color
  colspan
  dir
  face
  height
  href
  hspace
  lang
  nowrap
  reversed
  rowspan
  scope
  size
  span
  src
  start
  style
  title
  kind              | "type"
  valign
  value
  vspace
  width
}

// No attribute is an event handler, and only `href` and `src` hold an address.
claim every attribute: Attribute {
  not attribute.written.starts_with("on")
    and attribute.written is not "srcset" | "srcdoc" | "background" | "poster" | "action" | "ping"
      | "formaction" | "data" | "id" | "name" | "class" | "popover" | "is"
}

// The style properties. None of them takes a box out of the flow or gives it a layer of its own, so
// whatever they draw is clipped by the frame around the message.
pub table Property           | written: Str = name {
  background
  background_color           | "background-color"
  border
  border_bottom              | "border-bottom"
  border_bottom_color        | "border-bottom-color"
  border_bottom_left_radius  | "border-bottom-left-radius"
  border_bottom_right_radius | "border-bottom-right-radius"
  border_bottom_style        | "border-bottom-style"
  border_bottom_width        | "border-bottom-width"
  border_collapse            | "border-collapse"
  border_color               | "border-color"
  border_left                | "border-left"
  border_left_color          | "border-left-color"
  border_left_style          | "border-left-style"
  border_left_width          | "border-left-width"
  border_radius              | "border-radius"
  border_right               | "border-right"
  border_right_color         | "border-right-color"
  border_right_style         | "border-right-style"
  border_right_width         | "border-right-width"
  border_spacing             | "border-spacing"
  border_style               | "border-style"
  border_top                 | "border-top"
  border_top_color           | "border-top-color"
  border_top_left_radius     | "border-top-left-radius"
  border_top_right_radius    | "border-top-right-radius"
  border_top_style           | "border-top-style"
  border_top_width           | "border-top-width"
  border_width               | "border-width"
  box_sizing                 | "box-sizing"
  caption_side               | "caption-side"
  clear
  color
  direction
  display
  empty_cells                | "empty-cells"
  float
  font
  font_family                | "font-family"
  font_size                  | "font-size"
  font_style                 | "font-style"
  font_variant               | "font-variant"
  font_weight                | "font-weight"
  height
  letter_spacing             | "letter-spacing"
  line_height                | "line-height"
  list_style                 | "list-style"
  list_style_position        | "list-style-position"
  list_style_type            | "list-style-type"
  margin
  margin_bottom              | "margin-bottom"
  margin_left                | "margin-left"
  margin_right               | "margin-right"
  margin_top                 | "margin-top"
  max_height                 | "max-height"
  max_width                  | "max-width"
  min_height                 | "min-height"
  min_width                  | "min-width"
  overflow
  overflow_wrap              | "overflow-wrap"
  padding
  padding_bottom             | "padding-bottom"
  padding_left               | "padding-left"
  padding_right              | "padding-right"
  padding_top                | "padding-top"
  table_layout               | "table-layout"
  text_align                 | "text-align"
  text_decoration            | "text-decoration"
  text_indent                | "text-indent"
  text_transform             | "text-transform"
  vertical_align             | "vertical-align"
  white_space                | "white-space"
  width
  word_break                 | "word-break"
  word_spacing               | "word-spacing"
  word_wrap                  | "word-wrap"
}

claim every property: Property {
  property.written is not "position" | "z-index" | "transform" | "translate" | "opacity" | "filter"
    | "content" | "cursor" | "behavior" | "all" | "animation"
}

// The schemes that a link may have. Without its slashes, a web address is relative to the mail
// page.
pub table Scheme | prefix: Str {
  http           | "http://"
  https          | "https://"
  mailto         | "mailto:"
  tel            | "tel:"
  sms            | "sms:"
  ftp            | "ftp://"
  webcal         | "webcal://"
}
