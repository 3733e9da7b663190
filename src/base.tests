// Tries a base by itself, on one address at a time.

import url

fn resolved(base: Str, written: Str) -> Text? {
  var bytes_left = max_copied_bytes
  Base.parse(base)?.resolve(written, edit bytes_left)?.text
}

// These are from section 5.4 of RFC 3986.
fn as_in_the_rfc(written: Str) -> Text? { resolved("http://a/b/c/d;p?q", written) }

test as_in_the_rfc {
  "g"             => "http://a/b/c/g"
  "./g"           => "http://a/b/c/g"
  "g/"            => "http://a/b/c/g/"
  "/g"            => "http://a/g"
  "?y"            => "http://a/b/c/d;p?y"
  "g;x?y#s"       => "http://a/b/c/g;x?y#s"
  "."             => "http://a/b/c/"
  ".."            => "http://a/b/"
  "../g"          => "http://a/b/g"
  "../../"        => "http://a/"
  "../../../../g" => "http://a/g"
  "/../g"         => "http://a/g"
  "g.."           => "http://a/b/c/g.."
  "..g"           => "http://a/b/c/..g"
  "./g/."         => "http://a/b/c/g/"
  "g;x=1/../y"    => "http://a/b/c/y"
  "g?y/../x"      => "http://a/b/c/g?y/../x"
  "g#s/../x"      => "http://a/b/c/g#s/../x"
}

test resolved {
  "//a", "x"                          => "https://a/x"
  "//a?b/c", "?x"                     => "https://a?x"
  "HTTP://Ann:b@A:80/N/", "X"         => "http://Ann:b@A:80/N/X"
  "//[::1]:80#a/b", "x"               => "https://[::1]:80/x"
  " ht\ttps://a/b c\n/ ", " d\r\n e " => "https://a/b%20c/d%20e"
  "\u{1}//a/b/c/", "\u{1}.\t./x"      => "https://a/b/x"
  "//a/", "Log?At=10:30"              => "https://a/Log?At=10:30"
  "//a/", "10:30.html"                => "https://a/10:30.html"
  "//a/", "./javascript:b"            => "https://a/javascript:b"
  "//a/é/ü/", "../ß/../50%"           => "https://a/é/50%"
  "//a/b/", "%2e%2e/x"                => "https://a/b/%2e%2e/x"
  "//a", `\\b\c`                      => `https://a/\\b\c`
  "//a", "@b"                         => "https://a/@b"
}

test "a base has to be on the web and name a host" {
  elsewhere = each("", "a.example/", "/n/", "https:a", "https:/a", "ftp://a/", "javascript://a/")
  expect Base.parse(elsewhere) is none

  no_host = each("", "/a", "?a", "#a", ":80/", "a@/", "a@b:c@:80", " /", "\u{1}/", `\a`, `\@a`)
  expect Base.parse(each("//", "http://", "https://") + no_host) is none
}

test "an address that's empty, a fragment or already full isn't resolved" {
  address = each("", "#a", "//b", "/\t/b", "http:g", "CID:1", "java\nscript:a", "a1+-.:b")
  expect resolved("http://a/", each("", " \n", "\u{1}") + address) is none
}

fn wholes(base: Str, max_bytes: Size, addresses: List<Text>) -> List<Bool> {
  parsed = Base.parse(base) else panic("it's a base")
  var bytes_left: Int = max_bytes
  addresses.filter_map(address => parsed.resolve(address, edit bytes_left)?.is_whole)
}

// https://a is 9 bytes.
test wholes {
  "//a/b/c?d", 33, ["x", "?x", "../x"] => [true, true, true]
  "//a/b/c?d", 32, ["x", "?x", "../x"] => [true, true, false]
  "//a/b/", 9, ["//c", "/a/long/path"] => [true]
  "//a/b/", 10, ["x", "/x"]            => [false, false]
  "//a/&/", 15, ["x"]                  => [true]
  "//a/&/", 14, ["x"]                  => [false]
}

test "an address that's only reported costs nothing, and is named as the whole one is" {
  long = "a".repeat(each(0..4)) + "😀".repeat(each(1, 22, 23, 24, 999))
  base = each("https://{long}/b", "https://b/{long}")
  parsed = Base.parse("{base}/") else panic("it's a base")
  var bytes_left: Int = base.size
  short = parsed.resolve("x", edit bytes_left, is_refused: true) else panic("it's relative")
  expect not short.is_whole and short.text.size < 300
  expect short.text.first_bytes(100) == "{base}/x".first_bytes(100)
  expect parsed.resolve("x", edit bytes_left) == Address { text: "{base}/x" }
}

// Returns every path that has up to three of these segments.
fn small_paths() -> List<Text> {
  segments: List<Text> = ["", ".", "..", "b", "c.", "%2e"]
  var paths = copy segments
  for _ in 0..2 {
    paths = segments + paths.flat_map(path => segments.map(last => "{path}/{last}"))
  }

  paths
}

test "every small address is resolved as the url library does it" {
  paths = small_paths()
  (base_end, end) = each(("", ""), ("?p/q#r", "?s/../t"), ("#p/q?r", "#s/..?t"))
  for base_path in [""] + paths.map(path => "/{path}") {
    base = "https://a{base_path}{base_end}"
    for address in paths.map(path => path + end) {
      if address.is_empty() or address.starts_with("#") or address.starts_with("//") { continue }
      expect resolved(base, address) == url.resolve_as_written(base, address, escaped_dots: false)
    }
  }
}
