// Shows each declaration's name, value and priority.
fn parts(style: Str) -> Text {
  var shown = List<Text>()
  each_in(style, sent => {
    if sent.is_blank() { return }
    shown.push("{sent.name}={sent.value else "none"}{if sent.is_important { "!" } else { "" }}")
  })

  shown.join(" | ")
}

test parts {
  " COLOR : Red ;; margin:0 ! Important ;" => "COLOR=Red | margin=0!"
  "\u{a0};:;\u{200b}"                      => "="
  "font;font:;font:!important"             => "font=none | font= | font=!"
  "a:url(b;c:d);e:'f;g'"                   => "a=url(b;c:d) | e='f;g'"
  "a:b!c;a:b!important!important"          => "a=b!c | a=b!important!"
  "a!important;a!important:b"              => "a!important=none | a!important=b"
}

test "the last important declaration wins, or else the last" (priorities: List<Bool>) {
  var winner = Winner(-1), last_important: Int? = none
  for at, is_important in priorities {
    winner.offer(Sent { name: "a", value: "b", is_important }, at)
    if is_important { last_important = at }
  }

  expect winner.says == (last_important else priorities.size - 1)
}
