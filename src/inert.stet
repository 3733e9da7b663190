// The names that are known to do no harm, each under the reason why, and a proof that the
// vocabulary has no others. Don't make these lists from the vocabulary: a name that's added there
// should stop the proof until someone has looked it up in the standard, and found its group here.

import ./vocabulary { Attribute, Element, Property, Scheme }

claim every element: Element { is_inert_element(element.tag) }
claim every scheme: Scheme { is_inert_scheme(scheme.prefix) }
claim every property: Property { is_inert_property(property.written) }

// The values of these three are checked, by links, images and styles.
claim every attribute: Attribute {
  is_inert_attribute(attribute.written) or attribute.written is "href" | "src" | "style"
}

// None of these runs a script, takes input or changes how the text after its start tag is read.
pub spec fn is_inert_element(tag: Str) -> Bool {
  opaque
  marks_words = tag is "abbr" | "b" | "bdi" | "big" | "cite" | "code" | "del" | "dfn" | "em"
    | "font" | "i" | "ins" | "kbd" | "mark" | "q" | "s" | "samp" | "small" | "span" | "strike"
    | "strong" | "sub" | "sup" | "time" | "tt" | "u"
  parts_lines = tag is "br" | "hr" | "wbr"
  is_block = tag is "address" | "article" | "aside" | "blockquote" | "center" | "div" | "figcaption"
    | "figure" | "footer" | "h1" | "h2" | "h3" | "h4" | "h5" | "h6" | "header" | "p" | "pre"
    | "section"
  is_in_list = tag is "dd" | "dl" | "dt" | "li" | "ol" | "ul"
  is_in_table = tag is "caption" | "col" | "colgroup" | "table" | "tbody" | "td" | "tfoot" | "th"
    | "thead" | "tr"
  needs_a_checked_address = tag is "a" | "img"
  marks_words or parts_lines or is_block or is_in_list or is_in_table or needs_a_checked_address
}

// Whatever its value, none of these holds an address or a script, takes the focus or input, or
// gives the mail page's own code a name to find it by.
pub spec fn is_inert_attribute(name: Str) -> Bool {
  opaque
  describes = name is "alt" | "dir" | "lang" | "scope" | "title"
  sets_type_or_color = name is "bgcolor" | "color" | "face" | "size"
  numbers_a_list = name is "reversed" | "start" | "type" | "value"
  lays_out_in_the_flow = name is "align" | "border" | "cellpadding" | "cellspacing" | "clear"
    | "colspan" | "height" | "hspace" | "nowrap" | "rowspan" | "span" | "valign" | "vspace"
    | "width"
  describes or sets_type_or_color or numbers_a_list or lays_out_in_the_flow
}

// None of these positions a box or gives it a layer of its own, as `rotate` and `opacity` do. The
// few that could name an image need url() for it, which no value that's kept has.
pub spec fn is_inert_property(name: Str) -> Bool {
  opaque
  colors = name is "background" | "background-color" | "color"
  sets_type = name is "direction" | "font" | "font-family" | "font-size" | "font-style"
    | "font-variant" | "font-weight" | "letter-spacing" | "line-height" | "overflow-wrap"
    | "text-align" | "text-decoration" | "text-indent" | "text-transform" | "vertical-align"
    | "white-space" | "word-break" | "word-spacing" | "word-wrap"
  draws_a_border = name is "border" | "border-color" | "border-style" | "border-width"
    | "border-top" | "border-top-color" | "border-top-style" | "border-top-width" | "border-right"
    | "border-right-color" | "border-right-style" | "border-right-width" | "border-bottom"
    | "border-bottom-color" | "border-bottom-style" | "border-bottom-width" | "border-left"
    | "border-left-color" | "border-left-style" | "border-left-width" | "border-radius"
    | "border-top-left-radius" | "border-top-right-radius" | "border-bottom-left-radius"
    | "border-bottom-right-radius"
  lays_out_in_the_flow = name is "box-sizing" | "clear" | "display" | "float" | "height"
    | "max-width" | "min-height" | "min-width" | "width" | "margin" | "margin-top" | "margin-right"
    | "margin-bottom" | "margin-left" | "padding" | "padding-top" | "padding-right"
    | "padding-bottom" | "padding-left"
  shapes_a_list_or_table = name is "list-style" | "list-style-position" | "list-style-type"
    | "border-collapse" | "border-spacing" | "caption-side" | "empty-cells" | "table-layout"
  clips_its_own_box = name is "max-height" | "overflow"
  colors
    or sets_type
    or clips_its_own_box
    or draws_a_border
    or lays_out_in_the_flow
    or shapes_a_list_or_table
}

// None of these runs a script, or reads what's on the reader's machine.
pub spec fn is_inert_scheme(prefix: Str) -> Bool {
  names_a_host = prefix is "http://" | "https://" | "ftp://" | "webcal://"
  starts_a_message_or_call = prefix is "mailto:" | "sms:" | "tel:"
  names_a_host or starts_a_message_or_call
}

// An image on the web, in the message or on the service's own site, or a bitmap, which unlike an
// SVG can't hold a script.
pub spec fn is_inert_source(address: Str) -> Bool {
  is_fetched = address.starts_with("https://")
    or address.starts_with("http://")
    or address.starts_with("cid:")
    or address.starts_with("/")
  is_bitmap = address.starts_with("data:image/png;")
    or address.starts_with("data:image/gif;")
    or address.starts_with("data:image/jpeg;")
    or address.starts_with("data:image/jpg;")
    or address.starts_with("data:image/webp;")
  is_fetched or is_bitmap
}
