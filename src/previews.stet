// Tells a preview, which its sender hid in a tiny font, from words that were meant to be seen.
//
// The output can't tell them apart, since what gave words their size may have been removed. So each
// of the builder's open elements has the font that the sender meant, which gives its words their
// purpose. sizes then brings out all but the previews.
//
// A size is lost in one of three ways, and then holds for the rest of the innermost kept element:
// - A tag sets the font back, but it's removed, or its size is. See `read_start_tag`.
// - A repair closes an element around a control that's still open. See `resume`.
// - A removed parent ends an element that had a lost size. See `take_over`.

import html
import html/appearance
import html/css_syntax
import ./attributes { Kept }
import ./declarations { Sent, Winner }
import ./look { own_font_size, own_line_height }
import ./tokens { Tag }
import ./tree { Purpose }
import ./values { is_tiny, is_visible, normal_font_pixels }
import ./vocabulary { Element, Role }

// The font that the sender meant, at the end of what an element holds so far.
pub data Font {
  pixels: F64 = normal_font_pixels,
  has_lost_size: Bool = false,  // Something that was removed gave it that size.
  // These were removed, are still open, and began after the line height was set.
  lost_tables: Int = 0,
  control: Size? = none,  // This is the mark of a removed control that's open and sizes its words.
}

// Says what the next words are for. Those that stand for an image are meant to show in any font, as
// the image would have.
pub fn Font.purpose(self, is_for_image: Bool) -> Purpose {
  if is_for_image { return :image }
  if is_tiny(@pixels) { return :preview }
  if @lost_tables > 0 { :table } else { :words }
}

// Returns the font that a child begins with.
pub fn Font.inside(self, element: Element, attributes: [Kept]) -> Font {
  is_in_lost_table = @lost_tables > 0 and own_line_height(attributes) is :inherited
  Font {
    pixels: own_font_size(element, attributes)?.in_pixels(@pixels) else @pixels,
    lost_tables: if is_in_lost_table { @lost_tables } else { 0 },
    control: @control,
  }
}

// Takes a start tag as it was sent, once the builder has opened its element or passed it over.
pub fn Font.read_start_tag(edit self, tag: Tag, mark: Size, may_lack_sizes: Bool) {
  if is_control(tag.name) and may_set_font_back(tag, may_lack_sizes) { @control = mark }
  if is_tiny(@pixels) and not html.is_void(tag.name) and may_set_font_back(tag, may_lack_sizes) {
    @set_back()
  }
}

// Takes either tag of an element that was removed.
pub fn Font.skip_tag(edit self, name: Str, is_start: Bool) {
  if not is_start and is_control(name) { @control = none }
  if name == "table" {
    if is_start { @lost_tables += 1 } else if @lost_tables > 0 { @lost_tables -= 1 }
  }
}

// Goes on after a child that began by `latest_mark`, and whose end tag has come if `is_ended`.
pub fn Font.resume(edit self, child: Font, role: Role, latest_mark: Size, is_ended: Bool) {
  @control = child.control

  // A block in a button ends the paragraph around both here, though not in a browser.
  if @control is some(mark) and latest_mark < mark {
    if is_ended or role.is_table_part() { @control = none } else if is_tiny(@pixels) { @set_back() }
  }
}

// Takes the font of an element that a removed parent has just ended. Its size may have come from a
// format, which carries on.
pub fn Font.take_over(edit self, ended: Font) {
  if ended.has_lost_size and is_tiny(@pixels) { @set_back() }
}

fn Font.set_back(edit self) {
  @pixels = normal_font_pixels
  @has_lost_size = true
}

// A browser gives these a font of their own.
fn is_control(name: Str) -> Bool { name is "button" | "textarea" | "select" }

// Whether a tag, as it was sent, may give its words a size that can be seen in any font. A size
// that can't be worked out is taken to. A sheet that may lack some of its sizes is taken to size
// any block or link, and whatever has a name for it to go by. A table starts from a normal font, as
// it does in a message with no doctype.
fn may_set_font_back(tag: Tag, may_lack_sizes: Bool) -> Bool {
  var winner = Winner<Bool?>(none)
  declarations.each_in(css_syntax.strip_comments(tag.get("style") else ""), sent => {
    if sets_font_back(sent, tag.name) is some(is_set_back) { winner.offer(sent, is_set_back) }
  })

  if winner.says is some(by_style) { return by_style }
  if tag.name == "table" or is_control(tag.name) { return true }
  if tag.name == "font" and tag.get("size") is not none { return true }

  has_name = tag.attributes.any(((name, _)) => name is "class" | "id")
  may_lack_sizes and (has_name or tag.name == "a" or appearance.separates_words(tag.name))
}

// Returns none if the declaration isn't about the font's size. Unlike a value that's kept, this one
// still has its line breaks, so a `font` that's parted by one can't be worked out.
fn sets_font_back(sent: Sent, element: Str) -> Bool? {
  value = try sent.value
  property = try sent.font_property()
  if is_control(element) and value.equals_no_case_ascii("revert") { return true }

  outer_pixels = if element == "table" { normal_font_pixels } else { 0.0 }
  values.meaning(property, value) is not :font(size, _) or is_visible(size.in_pixels(outer_pixels))
}
