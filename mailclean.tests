fn html_of(body: Str, allowlist: Allowlist, limits: Limits) -> Text {
  clean(body, allowlist, limits, _ => :description).html
}

test "a refusal says what's wrong" {
  all = default_allowlist()
  expect html_of("<p>Hi", all, default_limits()) == `<div style="overflow:auto"><p>Hi</p></div>`
  expect html_of("", Allowlist { ..all, elements: ["svg"] }, default_limits()) fails :bad_allowlist(
    `"svg" isn't known to be safe, so it can't be allowed`
  )
  expect html_of("abc", all, Limits { max_bytes: 2 }) fails :too_large("it has more than 2 bytes")
}
