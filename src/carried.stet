// Formatting and links that were closed before their end tags. As in a browser, they carry on
// around the next words, so the link in `<p><a href=…><div>Buy</div></a>` isn't lost.

import ./attributes { Kept }
import ./nesting
import ./permits { permits_attributes }
import ./policy { Policy }
import ./spelling { kept_spelling, token_spelling }
import ./vocabulary { Element }

// `mark` is that of its start tag.
pub data Format { element: Element, attributes: List<Kept>, mark: Size }

// Without this, one long tag and many short paragraphs would make the output quadratic in size.
// Only a link may use the second half of the bytes.
const max_copied_bytes = 2 << 20

// A browser carries no more than this of one format, so unclosed small print stops shrinking.
const max_alike = 3

pub type Carried {
  formats: List<Format> = [],  // The innermost is first.
  bytes_left: Size = max_copied_bytes,
  pub readonly has_run_out: Bool = false,
}
  claim every method { @allowance() <= (old self).allowance() }
  claim every method except [take_outermost, pay_for] { @allowance() == (old self).allowance() }

// The most bytes that the copies still to come can add to the output. It starts at a fixed size,
// never grows, and pays for each copy in full.
spec fn Carried.allowance(self) -> Int { 12 * @bytes_left }

spec fn written_size(format: Format) -> Int {
  token_spelling(:start(format.element, format.attributes)).size
    + token_spelling(:end(format.element)).size
}

pub spec fn Format.obeys(self, policy: Policy) -> Bool {
  @element.role is :format | :link
    and policy.has_element(@element)
    and permits_attributes(policy, @element, @attributes)
}

pub spec fn Carried.obeys(self, policy: Policy) -> Bool {
  every format in @formats { format.obeys(policy) }
}

pub fn Carried.new() -> Carried {
  claim result.allowance() == 24 << 20

  Carried {}
}

// Takes an element that was closed before its end tag, if it's one that carries on.
pub fn Carried.add(edit self, element: Element, attributes: [Kept], mark: Size) {
  if not nesting.is_carried(element.role, @formats.size) { return }

  alike = @formats.count(format => format.element == element and format.attributes == attributes)
  if alike >= max_alike { return }

  @formats.push(Format { element, attributes: copy attributes, mark })
}

// Ends the innermost of this element, and returns whether there was one.
pub fn Carried.end(edit self, element: Element) -> Bool {
  position = @formats.find_where(format => format.element == element) else return false
  _ = @formats.remove(position)
  true
}

// Ends those whose start tags are at this mark or after it.
pub fn Carried.end_from(edit self, mark: Size) { @formats.retain(format => format.mark < mark) }

pub fn Carried.clear(edit self) { @formats.clear() }

// Returns the outermost of those that can be copied and paid for, and drops any outside it. Where
// it's too deep for a format, only a link can be.
pub fn Carried.take_outermost(edit self, is_too_deep: Bool) -> Format? {
  claim if result is some(format) {
    @allowance() <= (old self).allowance() - written_size(format)
  }

  // Nothing but a copy is paid for.
  claim if result is none { @allowance() == (old self).allowance() }

  while @formats.pop() is some(format) {
    if (format.element is :a or not is_too_deep) and @pay_for(format) { return format }
  }

  none
}

fn Carried.pay_for(edit self, format: Format) -> Bool {
  claim if result {
    @allowance() <= (old self).allowance() - written_size(format)
  } else {
    @allowance() == (old self).allowance()
  }

  Format { element, attributes, .. } = format
  size = 2 * element.tag.size + "<></>".size + attributes.sum(kept => kept.rough_size())

  // Each rough byte stands for at most 12 that are written, which is the allowance's rate.
  prove attributes.flat_map(kept => kept_spelling(kept)).size
    <= 12 * attributes.sum(kept => kept.rough_size())
  if size > @bytes_left - (if element is :a { 0 } else { max_copied_bytes / 2 }) {
    @has_run_out = true
    return false
  }

  @bytes_left -= size
  true
}
