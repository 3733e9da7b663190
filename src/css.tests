test without_comments {
  "a/* } */é/**/c/* d" => "aéc"
  "a/*/b*/c"           => "ac"
  `'/*' "\"/*" \/* */` => `'/*' "\"/*" \/* */`
  "URL(a/*b)c/* d */"  => "URL(a/*b)c"
  "url( 'a)'/* b */)"  => "url( 'a)')"
  "'a\n/* b */"        => "'a\n"
}

fn before_semicolon(css: Str) -> Str { cut_outside(css, ";").0 }

test before_semicolon {
  "a;b;c"          => "a"
  `a';'";"\;;b`    => `a';'";"\;`
  "a'b\nc;d"       => "a'b\nc"
  `a(];)[;]{);};b` => `a(];)[;]{);}`
  "a);b"           => "a)"
  "url(it's;);b"   => "url(it's;)"
  "a(;b"           => "a(;b"
  `a'\`            => `a'\`
}

fn name_of(css: Str) -> Text {
  if cut_name(css) is some((name, rest)) { "{name}|{rest}" } else { "no name" }
}

test name_of {
  "Größe-2_a.b"   => "Größe-2_a|.b"
  `sm\:w-1\/2 a`  => "sm:w-1/2| a"
  `\31 0\0000e9e` => "10ée|"
  `a\`            => `a|\`
  "-a"            => "-a|"
  "1a"            => "no name"
  "-1"            => "no name"
  "-"             => "no name"
  ".a"            => "no name"
}
