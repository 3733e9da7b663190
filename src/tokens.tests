// Shows a message's tokens, with a bar between each two.
fn tokens_of(source: Str) -> Text {
  var reader = Reader(source), shown = List<Text>()
  while reader.next() is some(token) {
    shown.push(match token {
      :start(tag) =>
        "+{tag.name}" + tag.attributes.map(((name, value)) => " {name}={value}").join("")
      :end(name) => "-{name}"
      :text(text) => text
      :comment => "comment"
      :code(name) => "code {name}"
      :broken_tag => "broken"
    })
  }

  shown.join("|")
}

test tokens_of {
  ""                                     => ""
  "<P Class=a class=b>1 &lt; 2 < 3</p >" => "+p class=a|1 < 2 < 3|-p"
  `<a href="?a=1&copy=2&amp;b>">`        => "+a href=?a=1&copy=2&b>"
  "<!doctype html><!-- <b> -->a</>"      => "comment|comment|a|broken"
  "<script>a<b>c</SCRIPT >d"             => "code script|d"
  "<style><!-- <b> --></style>a"         => "code style|a"
}

test "what's left unfinished doesn't swallow the words after it" {
  expect tokens_of("<title>News<p>Hello") == "code title|+p|Hello"
  expect tokens_of("<style>a<p>Hello<style>b</style>") == "code style|+p|Hello|code style"
  expect tokens_of("<iframe src=x /><p>Hello") == "code iframe|+p|Hello"
  expect tokens_of("<!-- note <p>Hello") == "comment| note |+p|Hello"
  expect tokens_of(`<a href="x>Hello</a><b>there`) == "broken|Hello|-a|+b|there"
  expect tokens_of("if a <b then") == "if a |<b then"
}

test "an address in angle brackets is text" {
  expect tokens_of("Ann <Ann@example.com> wrote") == "Ann |<Ann@example.com>| wrote"
  expect tokens_of("<https://example.com/a>") == "<https://example.com/a>"
}

test "a message with no markup is one piece of text" (message: Text) {
  plain = message.replace("<", "").replace("&", "")
  expect tokens_of(plain) == plain
}
