import ./helpers { only_elements }

test "a policy has just what its allowlist names" {
  policy = Policy(Allowlist {
    elements: ["p", "b", "p"],
    attributes: ["type"],
    properties: ["font-size"],
    schemes: [],
  })

  expect policy.elements.keys() == ["p", "b"] and policy.schemes.is_empty()
  expect policy.attributes.values() == [:kind] and policy.properties.values() == [:font_size]
}

test "nothing unsafe can be allowed" {
  all = Allowlist.everything()
  expect Policy(all) succeeds
  expect Policy(only_elements(["script"])) fails :unsupported("script")
  expect Policy(Allowlist { ..all, attributes: ["onclick"] }) fails :unsupported("onclick")
  expect Policy(Allowlist { ..all, properties: ["position"] }) fails :unsupported("position")
  expect Policy(Allowlist { ..all, schemes: ["javascript"] }) fails :unsupported("javascript")
}

test "the parts of a table or a list are allowed together" {
  expect Policy(only_elements(["table", "tr", "td"])).elements.has("tbody")
  expect Policy(only_elements(["tr", "td"])) fails :incomplete("tr", "table")
  expect Policy(only_elements(["table", "tr", "th"])) fails :incomplete("table", "td")
  expect Policy(only_elements(["ol", "li"])) fails :incomplete("li", "ul")
}
