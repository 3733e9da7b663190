import ./helpers { kept, only_elements, removed }
import ./policy { Allowlist }

test "code goes with its contents, and other elements leave their words" {
  message = "<title>Hi</title><script>a()</script><!-- b --><o:p>one</o:p><svg>two</br>"
  expect kept(message) == "onetwo<br/>"
  expect removed(message)
    == "1 element title: not_shown, 1 element script: could_run, "
      + "1 comment : not_shown, 1 element o:p: not_allowed, 1 element svg: could_run"
}

test "words stay apart when the tags between them are removed" {
  table = "<table><tr><td>a</td><td>b<b>c</b></table>d"
  expect kept(table, only_elements(["br"])) == "a<br/>bc<br/>d"
  expect kept(table, only_elements([])) == "a\nbc\nd"
  expect kept("a<br>b<hr>c<p>d", only_elements([])) == "a\nb\nc\nd"
  expect kept("<form><p>a</p></form>b</p>c") == "<p>a</p>b<br/>c"
  expect kept("<select><option>a<option>b</select>") == "a<br/>b"
}

test "control characters are removed" {
  expect kept("a\u{0}b&#1;c&#xffff;\u{c}é\n") == "abc é\n"
  expect removed("a\u{0}b") == "1 characters control characters: malformed"
}

test "a message may reach its limits, but not pass them" {
  policy = Policy(Allowlist.everything())
  expect clean("<b>a</b>", policy, Limits { max_bytes: 8, max_tags: 2 }, _ => :description) succeeds
  expect clean("<b>a</b>", policy, Limits { max_bytes: 7 }, _ => :description) fails :bytes(7)
  expect clean("<b>a</b>", policy, Limits { max_tags: 1 }, _ => :description) fails :tags(1)
}

test "bytes that aren't UTF-8 are replaced" {
  cleaned =
    clean(['a', 0xc0, '<', 'b', '>'], Policy(Allowlist.everything()), Limits {}, _ => :description)
  expect cleaned.html.contains("a\u{fffd}<b></b>")
  expect cleaned.removals.map(removal => removal.name) == ["invalid UTF-8"]
}

test "comments, code and broken tags count toward the limit on tags" {
  message = each("<!---->", "<style></style>", "</>").repeat(3)
  expect clean(
    message,
    Policy(Allowlist.everything()),
    Limits { max_tags: 2 },
    _ => :description,
  ) fails :tags(2)
}

test "a broken tag is reported, and a byte order mark is just dropped" {
  expect kept("\u{feff}a</>b") == "ab" and removed("\u{feff}a</>b") == "1 element : malformed"
}

test "an image's description loses its control characters" {
  expect kept("<img alt=a&#1;b>") == "[ab]"
}

test "a frame with no end tag doesn't take the words after it" {
  expect kept("<p><iframe src=https://a.example/video>Doors open at six.</p>")
    == "<p>Doors open at six.</p>"
}

test "an unclosed element that can't be holding code or a title leaves what follows as it was" {
  start = each(
    "<{each("iframe", "noembed", "noframes", "template")}{each("", " a=b")}>",
    "<{each("iframe", "title", "style", "script")}{each("/", " a='b' /")}>",
  )
  rest = each("a", "a<b>c</b>", "a &amp; b<!-- c -->d", "a<title>b</title>c")
  expect kept(start + rest) == kept(rest)
}

test "a line's end comes out as a browser reads it, whichever kind it is" {
  message = "<pre title='a\nb'>\nc\nd</pre>"
  expect kept(message.replace("\n", each("\r\n", "\r"))) == kept(message)
  expect kept("a&#13;b") == "a&#13;b"
}

test "no character that XML forbids comes out, from anywhere" (text: Text) {
  odd = each(text, "\u{0}", "\u{b}", "\u{c}", "\u{fffe}", "\u{ffff}", "&#1;", "&#xfffe;")
  message =
    "{odd}<a href='//{odd}' title='{odd}' style='font:{odd}'><img src='cid:{odd}' alt='{odd}'>"
  answer = each(0..3)
  cleaned = clean(message, Policy(Allowlist.everything()), Limits {}, image => match answer {
    0 => :approved(image.address)
    1 => :placeholder(image.address)
    else => :description
  })

  expect cleaned.html.chars.all(c => {
    c is '\t' | '\n' | '\r' | ' '..='\u{fffd}' | '\u{10000}'..='\u{10ffff}'
  })
}

test "a reply keeps the addresses that it has in angle brackets" {
  message = "Call <tel:+123> or see <WWW.example.com> or <ftp://x.example><o:p></o:p>"
  expect kept(message)
    == "Call &lt;tel:+123&gt; or see &lt;WWW.example.com&gt; or &lt;ftp://x.example&gt;"
  expect removed(message) == "1 element o:p: not_allowed"
}

test "any address that could be a link is text in angle brackets, whatever is allowed" {
  start = each(Allowlist.everything().schemes.map(scheme => "{scheme}:") + ["www."])
  lower = start + each("a", "//a.example/b?c=d", "+1 555 0100", "")
  address = each(lower, lower.upper_ascii())
  allowlist = each(Allowlist.everything(), Allowlist { ..only_elements([]), schemes: [] })
  expect kept("<{address}>", allowlist) == "&lt;{address}&gt;"
  expect removed("<{address}>", allowlist) == ""
}

test "a name that only looks like one is a tag" {
  expect kept("<{each("o:p", "st1:city", "www", "tel", "telx:a", "x:tel:", "javascript:a")}>") == ""
}
