test "these hold in a pane of 480px" {
  queries = each(
    "",
    "all",
    "ONLY /* a */ Screen",
    "(min-width:480px)",
    "( max-width : 480PX )",
    "(min-width:0)and (max-width:480.5px)",
    "only screen\nand (min-width:1px) and (max-width:600px)",
    "print, (color),, screen",
  )
  expect holds(queries, 480)
}

test "these don't" {
  queries = each(
    "(min-width:481px)",
    "(max-width:479.98px)",
    "screen and (min-width:1px) and (max-width:2px)",
    "print",
    "not print",
    "screens",
    "only",
    ",",
    "only (min-width:1px)",
    "screen and",
    "screen and(min-width:1px)",
    "screen (min-width:1px)",
    "(min-width:1px) and screen",
    "(min-width:1px) or (min-width:2px)",
    "(min-width:1em)",
    "(min-width:1)",
    "(min-width:1 px)",
    "(min-device-width:1px)",
    "(width >= 1px)",
    "(a, screen, b)",
    "screen and (prefers-color-scheme:dark)",
  )
  expect not holds(queries, 480)
}
