import ./helpers { kept, removed }
import ./policy { Allowlist, Policy }

fn checked(written: Str) -> Text? {
  check(written, Policy(Allowlist.everything()).schemes)?.address
}

test checked {
  "https://example.com/A?b=1#c"   => "https://example.com/A?b=1#c"
  " HTTP://example.com/a b\r\n/c" => "http://example.com/a%20b/c"
  "//example.com/é"               => "https://example.com/é"
  "MailTo:Ann@example.com"        => "mailto:Ann@example.com"
  "tel:+15550100"                 => "tel:+15550100"
  "javascript:alert(1)//https://" => none
  "data:text/html,<script>"       => none
  "file:///etc/passwd"            => none
  "/logout"                       => none
  "https:logout"                  => none
  "#inbox"                        => none
  ""                              => none
}

test "a link opens apart from the mail page" {
  expect kept(`<a href='https://example.com/?a=1&b="2"' target=_top rel=opener>go`)
    == `<a href="https://example.com/?a=1&amp;b=&quot;2&quot;" target="_blank" `
      + `rel="noopener noreferrer">go</a>`
}

test "a disguised script loses its link and keeps its words" {
  scheme = each("JaVaScRiPt:", " \u{1}java\nscript:", "&#106ava&Tab;script&colon;", "vbscript:")
  message = "<a href=\"{scheme}a()\">go"
  expect kept(message) == "<a>go</a>"
  expect removed(message).ends_with("a(): could_run")
}

test "a scheme can be left off the allowlist" {
  expect removed("<a href=http://a><a href=https://a>", Allowlist {
    ..Allowlist.everything(),
    schemes: ["https"],
  }) == "1 link http://a: not_allowed"
}
