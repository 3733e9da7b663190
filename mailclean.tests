test "a refusal says what's wrong" {
  expect clean("<p>Hi", default_allowlist(), default_limits()).html
    == `<div style="overflow:auto"><p>Hi</p></div>`
  expect clean(
    "",
    Allowlist { ..default_allowlist(), elements: ["svg"] },
    default_limits(),
  ) fails :bad_allowlist(`"svg" isn't known to be safe, so it can't be allowed`)
  expect clean("abc", default_allowlist(), Limits { max_bytes: 2 }) fails :too_large(
    "it has more than 2 bytes"
  )
}
