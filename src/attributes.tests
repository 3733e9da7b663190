import ./helpers { kept, removed }
import ./policy { Allowlist }

test "layout and descriptions are kept" {
  expect kept(`<p ALIGN=center title='"><b>' dir=rtl>`)
    == `<p align="center" title="&quot;&gt;&lt;b&gt;" dir="rtl"></p>`
  expect kept("<ol type=a start=-2 reversed>") == `<ol type="a" start="-2" reversed=""></ol>`
}

test "the rest are reported" {
  message = "<p onclick=a() id=send src=a href=https://a width='&\{a()};' data-a>"
  expect kept(message) == "<p></p>"
  expect removed(message)
    == "1 attribute onclick: could_run, 1 attribute id: could_cover, 1 attribute src: could_load, "
      + "1 attribute href: not_allowed, 1 attribute width: bad_value, 1 attribute data-a: not_allowed"
}

test "an attribute can be left off the allowlist" {
  allowlist = Allowlist { ..Allowlist.everything(), attributes: ["dir"] }
  expect kept("<a href=https://a title=b dir=rtl>", allowlist) == `<a dir="rtl"></a>`
}
