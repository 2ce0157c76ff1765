import ./examples { Example }

test "a sheet comes back from its link" (example: Example, unit: Text) {
  sent = Sheet { ..example.sheet(), unit }
  expect decode(encode(sent)) == sent
}

test "a link leaves out what the formula no longer uses" {
  received =
    decode(encode(Sheet { ..Example.density.sheet(), formula: "2 h" })) else panic("unreadable")
  expect received.entries.keys() == ["h"] and received.links.is_empty()
}
