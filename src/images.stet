// Asks the service what to show for an image.

import html/appearance
import ./inert { is_inert_source }
import ./links
import ./report { Reason }
import ./tokens { Tag }

// What the sender wrote. The address is on the web, or is a `cid:` or a bitmap's `data:`. A size is
// the number that its attribute begins with.
pub data Image { address: Text, alt: Text, width: Int?, height: Int? }

// An address to load, words to show instead, or the sender's own description, as in "[Our logo]".
pub type Answer = approved(Text) | placeholder(Text) | description

// An address that the service approved. Only `resolve` makes one.
pub type Source { pub readonly address: Text }
  claim is_loadable(@address)

pub type Outcome = shown(Source) | replaced(Text, Reason)

pub fn describe(tag: Tag) -> Image {
  Image {
    address: links.normalize(tag.get("src") else ""),
    alt: tag.get("alt") else "",
    width: appearance.parse_integer(tag.get("width") else ""),
    height: appearance.parse_integer(tag.get("height") else ""),
  }
}

pub fn resolve(image: Image, ask: fn(Image) -> Answer) -> Outcome {
  // An image is loaded only from the very address that the service gave for it.
  claim if result is :shown(source) {
    call_service(image: image) returned :approved(source.address)
  }

  // The service is asked once about an image's address, and never about a script's or a file's.
  claim call_service.calls.size == if is_image_address(image.address) { 1 } else { 0 }

  if not is_image_address(image.address) {
    return image.refuse(links.reason_against(image.address))
  }

  match call_service(image, ask) {
    :approved(address) if is_loadable(address) => :shown(Source { address })
    :approved(_) => image.refuse(:bad_approval)
    :placeholder(words) => :replaced(words, :declined)
    :description => image.refuse(:declined)
  }
}

// A claim can't name a function that's passed in, so those above name this.
fn call_service(image: Image, ask: fn(Image) -> Answer) -> Answer { ask(image) }

pub fn Image.refuse(self, reason: Reason) -> Outcome {
  :replaced(if @alt.is_blank() { "" } else { "[{@alt.trim()}]" }, reason)
}

const image_prefixes: List<Text> = [
  "https://", "http://", "cid:", "data:image/png;", "data:image/gif;", "data:image/jpeg;",
  "data:image/jpg;", "data:image/webp;",
]

fn is_image_address(address: Str) -> Bool {
  claim result == (is_inert_source(address) and not address.starts_with("/"))

  image_prefixes.any(prefix => address.starts_with(prefix))
}

// The service may also name a path on its own site. A browser would leave out a control character,
// and so load another address than the one that was approved, and XML forbids the last two.
fn is_loadable(address: Str) -> Bool {
  (is_image_address(address) or address.starts_with("/"))
    and address.bytes.all(c => c >= ' ')
    and not address.contains("\u{fffe}")
    and not address.contains("\u{ffff}")
}
