fn shown(written: Str) -> Text {
  selector = parse(written) else return "skipped"
  selector.parts
    .map(
      part => (if part.is_child { ">" } else { "" }) + "[{part.features.map(spelled).join(" ")}]"
    )
    .join("")
}

fn spelled(feature: Feature) -> Text {
  match feature {
    :name(name) => name
    :class(name) => ".{name}"
    :id(name) => "#{name}"
    :link => ":link"
  }
}

test shown {
  " P.MsoNormal#A "      => "[p .MsoNormal #A]"
  "* *.a"                => "[][.a]"
  "main>p > b\n\ta:LINK" => "[main]>[p]>[b][a :link]"
  `o\:p .sm\:wide`       => "[o:p][.sm:wide]"
}

test "any other selector is skipped" {
  others = `p:hover|a::link|a:link()|a:linked|[a]|p[a]|a + b|a~b|> a|a >|a >> b|a*|*a|.|.1|#1|v\:*|`
  expect shown(each(others.split('|').list())) == "skipped"
}

fn specificity_of(written: Str) -> Specificity? { parse(written)?.specificity() }

test specificity_of {
  "*"            => (0, 0, 0)
  "body .x > b"  => (0, 1, 2)
  "a:link#b.c.c" => (1, 3, 1)
}
