// Goes through a message's tokens, and passes each to the builder or to the report.

import html
import html/appearance
import html/scan
import ./attributes { Kept, remove_styles }
import ./base { Address, Base }
import ./boxes
import ./builder { Builder }
import ./hidden
import ./images { Answer, Image }
import ./inlining { Inlined }
import ./legibility
import ./links { Link }
import ./media { Pixels, default_pane_width }
import ./permits { permits_attribute, permits_attributes }
import ./policy { Policy, attributes_are_found, elements_are_found }
import ./report { Reason, Removal, Report }
import ./safety { is_permitted }
import ./scopes { Edge, Name, Scope, Scopes }
import ./sizes
import ./skim { Skimmed }
import ./styles
import ./tokens { Reader, Tag }
import ./tree
import ./values
import ./vocabulary { Element }

pub data Cleaned { html: Text, removals: List<Removal> }

// A message is refused if it has too many bytes, or too many tags and comments. Images past their
// limit are replaced without asking the service.
pub data Limits { max_bytes: Size = 25 << 20, max_tags: Size = 1_000_000, max_images: Size = 2000 }

pub type TooLarge = bytes(Int) | tags(Int)

TooLarge is Shown {
  fn text(self) -> Text {
    match self {
      :bytes(limit) => "it has more than {limit} bytes"
      :tags(limit) => "it has more than {limit} tags"
    }
  }
}

type Cleaner {
  policy: read Policy,
  limits: Limits,
  pane_width: Pixels,
  builder: Builder,
  report: Report,
  scopes: Scopes = Scopes(),
  mark: Size = 0,  // This counts the tokens so far.
  base: Base? = none,
  base_bytes_left: Int = base.max_copied_bytes,
  image_count: Int = 0,
  // A font size in a sheet may not have been applied.
  may_lack_sizes: Bool = false,
}
  claim identical(@builder.policy, @policy)

pub fn clean(
  body: [u8],
  policy: Policy,
  limits: Limits,
  ask: fn(Image) -> Answer,
  pane_width: Pixels = default_pane_width,
) -> Cleaned fails TooLarge {
  claim if body.size > limits.max_bytes { fails }
  claim if succeeds { is_permitted(result.html, policy) }

  if body.size > limits.max_bytes { fail :bytes(limits.max_bytes) }
  var cleaner = Cleaner { policy, limits, pane_width, builder: Builder(policy), report: Report() }

  if body.utf8() is some(message) {
    cleaner.read(message, ask)
  } else {
    cleaner.report.add(:characters, "invalid UTF-8", :malformed)
    cleaner.read(body.utf8_lossy(), ask)
  }

  var nodes = (take cleaner.builder).finish(edit cleaner.report)
  sizes.restore(edit nodes, policy, edit cleaner.report)
  legibility.repair(edit nodes, policy, edit cleaner.report)
  boxes.fit_words(edit nodes, edit cleaner.report)
  Cleaned { html: tree.write(nodes), removals: cleaner.report.removals() }
}

fn Cleaner.read(edit self, message: Str, ask: fn(Image) -> Answer) {
  // A NUL stays, to be reported with the other control characters.
  source = scan.normalize_text(message.trim_prefix("\u{feff}"), nul: "\u{0}")
  var is_over_limit = false
  var inlined = inlining.work_out(@skim(source), @pane_width) catch _ {
    @report.add(:style, "", :over_limit)
    is_over_limit = true
    Inlined {}
  }

  @may_lack_sizes = inlined.skips_a_size
  var reader = Reader(source), tags = 0
  while reader.next() is some(token) {
    @mark += 1
    if token is not :text(_) { tags += 1 }
    if tags > @limits.max_tags { fail TooLarge.tags(@limits.max_tags) }

    // A sheet is reported before what was skipped in it.
    if token is :code(name) { @report.add(:element, name, reason_against_element(name)) }

    var from_sheets = ""
    while inlined.take_change(reader.at) is some(change) {
      match take change {
        :style(style) => from_sheets = style
        :implied(element, style) => @imply(with_style(Tag { name: element.name }, style))
        :skipped(name, reason) => @report.add(:style, name, reason)
      }
    }

    match take token {
      :start(sent) => {
        tag = with_style(sent, from_sheets)
        if tag.name == "img" {
          @add_image(tag, ask)
        } else {
          @start(tag)
          @builder.font().read_start_tag(tag, @mark, @may_lack_sizes)
        }
      }
      :end(name) => @end(name, from_sheets)
      :text(text) => @add_text(text)
      :comment => @report.add(:comment, "", :not_shown)
      :code(name) => if name == "style" and is_over_limit { @may_lack_sizes = true }
      :broken_tag => @report.add(:element, "", :malformed)
    }
  }
}

// Skims the message, and notes its base.
fn Cleaner.skim(edit self, source: Str) -> Skimmed {
  skimmed = skim.read(source, @limits.max_tags)
  if skimmed.base is some(written) { @base = Base.parse(html.unescape_attribute(written)) }
  skimmed
}

fn Cleaner.add_text(edit self, take written: Text) {
  text = @printable(written)
  if not tokens.is_blank(text) {
    @scopes.add_words(@mark, (edge, scope) => follow(edit @builder, edge, scope, false))
  }

  @builder.add_text(text)
}

fn Cleaner.start_scope(edit self, name: Name) {
  @scopes.start(name, @mark, (edge, scope) => follow(edit @builder, edge, scope, name.is_removed))
}

fn Cleaner.end_scope(edit self, name: Name) {
  _ = @scopes.end(name, (edge, scope) => follow(edit @builder, edge, scope, name.is_removed))
}

// The builder sees no tag that's removed. So it's told when a removed element ends, and when a
// removed tag ends a cell.
fn follow(edit builder: Builder, edge: Edge, scope: Scope, is_at_removed_tag: Bool) {
  is_unseen = scope.name.is_removed or (is_at_removed_tag and scope.name.role is :cell | :caption)
  if edge is :ended and is_unseen { builder.end_inside(scope) }
}

fn Cleaner.start(edit self, tag: Tag) {
  element = @policy.elements.get(tag.name) else {
    @report.add(:element, tag.name, reason_against_element(tag.name))
    return @skip_tag(tag.name, is_start: true)
  }

  @start_scope(Name.of(element))
  if @builder.skips(element) { return @report.add(:element, tag.name, :over_limit) }

  kept = if element is :body {
    @keep_attributes(element, with_colors_in_style(tag))
  } else {
    @keep_attributes(element, tag)
  }

  @builder.start(element, kept, @mark)
}

// Starts a part of a table that has no tag, so that it can have a style.
fn Cleaner.imply(edit self, tag: Tag) {
  element = @policy.elements.get(tag.name) else return
  @builder.start(element, @keep_attributes(element, tag), mark: none)
  @builder.font().read_start_tag(tag, @mark, @may_lack_sizes)
}

// The tag's own style comes last, so it wins. `styles.parse` then puts what's important after both.
fn with_style(take tag: Tag, take from_sheets: Text) -> Tag {
  if from_sheets.is_empty() { return tag }

  if edit tag.attributes.first_where(attribute => attribute.0 == "style") is some(own) {
    own.1 = from_sheets + own.1
  } else {
    tag.attributes.push(("style", from_sheets))
  }

  tag
}

fn Cleaner.add_image(edit self, take tag: Tag, ask: fn(Image) -> Answer) {
  @start_scope(Name.of(:img))
  var image = images.describe(tag)
  @image_count += 1
  var refusal: Reason? = if not @policy.elements.has("img") or not @policy.attributes.has("src") {
    :not_allowed
  } else if @image_count > @limits.max_images {
    :over_limit
  } else {
    none
  }

  is_refused = refusal is not none
  if @base?.resolve(tag.get("src") else "", edit @base_bytes_left, is_refused) is some(full) {
    image.address = full.text
    if not is_refused and not full.is_whole { refusal = :over_limit }
  }

  outcome = if refusal is some(reason) { image.refuse(reason) } else { images.resolve(image, ask) }
  match take outcome {
    :shown(source) => {
      proof elements_are_found(@policy)
      tag.attributes.retain(((name, _)) => name != "src")
      @builder.start(:img, [Kept.src(source)] + @keep_attributes(:img, tag), @mark)
    }
    :replaced(words, reason) => {
      @report.add(:image, image.address, reason)
      @builder.add_text(@printable(words), is_for_image: true)
    }
  }
}

// A body is written as a div, on which a browser ignores `bgcolor` and `text`.
fn with_colors_in_style(take body: Tag) -> Tag {
  var style = ""
  for (attribute, property) in [("bgcolor", "background-color"), ("text", "color")] {
    if values.attribute_color(body.get(attribute) else "") is some(:fixed(color)) {
      style.add("{property}:{color};")
    }
  }

  style.add(body.get("style") else "")
  body.attributes.retain(((name, _)) => name is not "bgcolor" | "text" | "style")
  if not style.is_empty() { body.attributes.push(("style", style)) }
  body
}

fn Cleaner.keep_attributes(edit self, element: Element, tag: Tag) -> List<Kept> {
  claim permits_attributes(@policy, element, result)

  var all_kept = List<Kept>()
  for (name, value) in tag.attributes {
    if @keep_attribute(element, name, value) is some(kept) { all_kept.push(kept) }
  }

  hidden.remove_overridden(element, edit all_kept, edit @report)

  // Which cells are in which column isn't worked out, so words can't be checked against its color.
  if element is :col | :colgroup {
    remove_styles(edit all_kept, :could_hide, edit @report, each => {
      each.property is :background | :background_color
    })
  }

  all_kept
}

fn Cleaner.keep_attribute(edit self, element: Element, name: Str, written: Str) -> Kept? {
  claim if result is some(kept) { permits_attribute(@policy, element, kept) }

  value = @printable(written)
  match @policy.attributes.get(name) {
    some(:href) if element is :a => return :href(try @keep_link(value))
    some(:style) => {
      declarations = styles.parse(value, @policy.properties, edit @report)
      if not declarations.is_empty() { return :style(declarations) }
    }
    some(:bgcolor) if element is :col | :colgroup => @report.add(:attribute, name, :could_hide)
    none | some(:href | :src) => @report.add(:attribute, name, attributes.reason_against(name))
    some(attribute) => {
      if attributes.check_harmless(attribute, value) is some(harmless) {
        return :harmless(harmless)
      }

      @report.add(:attribute, name, :bad_value)
    }
  }

  none
}

fn Cleaner.keep_link(edit self, take written: Text) -> Link? {
  claim if result is some(link) {
    any _, scheme in @policy.schemes { link.address.starts_with(scheme.prefix) }
  }

  var address = Address { text: written }
  is_refused = @base?.scheme() is some(scheme) and not @policy.schemes.has(scheme)
  if @base?.resolve(address.text, edit @base_bytes_left, is_refused) is some(full) {
    address = Address { ..full, text: @printable(full.text) }
  }

  match links.check(address.text, @policy.schemes) {
    some(link) if address.is_whole => return link
    some(_) => @report.add(:link, address.text, :over_limit)
    none => @report.add(:link, address.text, links.reason_against(address.text))
  }

  none
}

fn Cleaner.end(edit self, name: Str, from_sheets: Str) {
  element = @policy.elements.get(name) else return @skip_tag(name, is_start: false)

  // A browser reads </br> as <br>.
  if element is :br { return @start(with_style(Tag { name }, from_sheets)) }
  if @builder.end(element) is some(reason) { @report.add(:element, "/{name}", reason) }
  @end_scope(Name.of(element))
}

fn Cleaner.skip_tag(edit self, name: Str, is_start: Bool) {
  if @scopes.name(name) is some(found) {
    removed = Name { ..found, is_removed: true }
    if is_start { @start_scope(removed) } else { @end_scope(removed) }
  }

  @builder.font().skip_tag(name, is_start)
  if appearance.separates_words(name) { @builder.end_line() }
}

fn Cleaner.printable(edit self, take text: Text) -> Text {
  if tokens.is_printable(text) { return text }

  @report.add(:characters, "control characters", :malformed)
  tokens.printable(text)
}

// This only explains a removal. What's removed is whatever the policy doesn't have.
table reason_against_element(name: Str) -> Reason {
  "script" or "svg" or "math" or "object" or "embed" or "applet" or "iframe" or "frame" => :could_run
  "link" or "meta" or "base" or "video" or "audio" or "source" or "track" or "form" => :could_load
  "style" or "dialog" => :could_cover
  "html" or "head" or "title" or "template" or "noembed" or "noframes" => :not_shown
  else                => :not_allowed
}
