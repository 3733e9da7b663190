// Resolves relative addresses against a message's base, as section 5.2 of RFC 3986 says.
//
// `url.resolve` would read the whole base again for each address, and refuses some that are kept
// when they're written in full. Here the base is taken apart once.

import url
import ./links
import ./report { max_name_bytes }
import ./tokens

// Without this, one long base and many short links would make the output quadratic in size.
pub const max_copied_bytes = 64 << 20

// One that isn't whole has only enough of the base to judge its scheme and to report it.
pub data Address { text: Text, is_whole: Bool = true }

// The examples are for https://a.example/news/./2027/jan.html?id=7.
pub type Base {
  site: Text,          // https://a.example
  path: Text,          // /news/./2027/jan.html
  folder: Text,        // /news/2027/
  slashes: List<Int>,  // These are the folder's, so that `..` needn't search a long name.
}
  claim @path.is_empty() or @path.starts_with("/")
  claim @folder.starts_with("/")

const path_ends = ascii_set("?#")
const site_ends = ascii_set("/?#")
const in_schemes = ascii_set_where(c => c.is_letter() or c.is_digit() or "+-.".has(c))
const spaces_and_controls = ascii_set_where(c => c <= ' ')

// Returns none unless the address is on the web and names a host.
pub fn Base.parse(written: Str) -> Base? {
  address = links.normalize(written.trim_start_chars(spaces_and_controls))
  rest = try (address.strip_prefix("https://") else address.strip_prefix("http://"))
  authority = rest.cut_in(site_ends).0
  if not names_a_host(authority) { return none }

  after_site = rest[authority.size..]
  path = after_site.cut_in(path_ends).0
  folder = url.remove_dot_segments("{path.cut_last('/').0}/", escaped_dots: false)
  Base {
    site: address[..address.size - after_site.size],
    path,
    slashes: folder.find_all_bytes("/"),
    folder,
  }
}

// A browser ends the host at a backslash too.
fn names_a_host(authority: Str) -> Bool {
  (before, after_user) = authority.cut('\\').0.cut_last('@')
  host = (after_user else before).cut(':').0
  not tokens.printable(host).replace("%20", "").is_blank()
}

pub fn Base.scheme(self) -> Str { @site.cut(':').0 }

// Returns the full address, or none if this one isn't relative. It isn't whole if it's refused
// anyway, or if what it takes from the base leaves `bytes_left` negative.
pub fn Base.resolve(
  self,
  written: Str,
  edit bytes_left: Int,
  is_refused: Bool = false,
) -> Address? {
  // No relative address leads to another scheme, host or port than the base's.
  claim if result is some(full) and full.is_whole {
    full.text.starts_with(@site)
      and full.text.size > @site.size
      and full.text[@site.size] is '/' | '?'
  }

  address = links.without_spaces(written.trim_start_chars(spaces_and_controls))
  if not is_relative(address) { return none }

  (inherited, own) = @after_site(address)

  // Measuring a copy takes as long as making it, so none is measured after one that didn't fit.
  if not is_refused and bytes_left >= 0 {
    bytes_left -= escaped_size(@site) + escaped_size(inherited)
    if bytes_left >= 0 { return Address { text: "{@site}{inherited}{own}" } }
  }

  // The 4 is for a character that would be cut in two.
  enough = max_name_bytes + 4
  Address {
    text: "{@site.first_bytes(enough)}{inherited.first_bytes(enough)}{own}",
    is_whole: false,
  }
}

fn escaped_size(text: Str) -> Size {
  var escaped = ""
  escaped.add_html_escaped(text)
  escaped.size
}

fn is_relative(address: Str) -> Bool {
  if address.is_empty() or address.starts_with("#") or address.starts_with("//") { return false }
  not (address[0].is_letter() and address.get(address.skip(0, in_schemes)) == ':')
}

// Returns what follows the site in the full address: the part that's from the base, and the rest.
fn Base.after_site(self, relative: Str) -> (Str, Text) {
  claim (result.0 + result.1).starts_with("/") or (result.0 + result.1).starts_with("?")

  if relative.starts_with("?") { return (@path, relative) }

  path = relative.cut_in(path_ends).0
  (levels_up, way_down) = follow(path.trim_prefix("/"))
  depth = if path.starts_with("/") { 0 } else { max(@slashes.size - 1 - levels_up, 0) }
  (@folder[..@slashes[depth]], way_down + relative[path.size..])
}

// Returns how many folders a path goes up, and where it goes next. So `a/../../b` gives 1 and /b.
fn follow(path: Str) -> (Size, Text) {
  claim result.1.starts_with("/")

  var levels_up = 0, way_down = "", ends_in_dots = false
  for segment in path.split('/') {
    ends_in_dots = segment is "." | ".."
    if not ends_in_dots {
      way_down.add("/{segment}")
    } else if segment == ".." {
      if way_down.find_last('/') is some(slash) { way_down.truncate(slash) } else { levels_up += 1 }
    }
  }

  if ends_in_dots { way_down.push('/') }
  (levels_up, way_down)
}
