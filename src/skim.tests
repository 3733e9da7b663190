fn sheets_in(message: Str) -> Text {
  read(message, 99).sheets.map(sheet => "{sheet.media}/{sheet.css}").join("|")
}

test sheets_in {
  "<STYLE Media=a>b&amp;</Style ><p><style><!-- c --></style>" => "a/b&amp;|/<!-- c -->"
  "<style>a<p>b"                                 => "/a"
  "<style/>a"                                    => "/"
  "<svg><style>a</style></svg>"                  => "/a"
  "<!-- <style>a</style> --><p title='<style>'>" => ""
  "<template><style>a</style></template>"        => ""
  "<!--[if !mso]><!--><style>a</style><!--<![endif]-->" => "/a"
}

test "the tags and words are found on both sides of a sheet" {
  marks = read("<A CLASS=b class=c HREF> <style></style>d<!---->e<p id=f href=g></a>", 99).marks
  expect marks.map(mark => "{mark.kind.name} {mark.name}.{mark.class}#{mark.id} {mark.is_link}")
    == ["start_tag a.b# true", "words .# false", "start_tag p.#f false", "end_tag a.# false"]
}

test "a message may reach the limit on tags" {
  expect read("<style></style><p>a", 2).sheets.size == 1
  expect read("<style></style><p>a", 1).sheets.size == 0
}

fn base_in(message: Str) -> Text? { read(message, 99).base }

test base_in {
  "<p>a</p></html><BASE/HREF=b&amp;>"                => "b&amp;"
  "<base target=a><base href=b href=c><base href=d>" => "b"
  "<base href><base href=a>"                         => ""
  "<style></style><base href=a>"                     => "a"
  "<base href=a><style></style>"                     => "a"
  "<a href=a></base href=b><basefont href=c><base>"  => none
  "<!-- <base href=a> --><p title='<base href=b>'>"  => none
}

test "a base goes with the contents of what it's in, unless that's never closed" {
  name = each("script", "style", "title", "iframe", "noembed", "noframes", "template")
  expect base_in("<{name}><base href=a></{name}><base href=b>") == "b"
  expect base_in("<{name}><base href=a><base href=b>") == "a"
}
