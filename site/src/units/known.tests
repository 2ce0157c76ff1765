test "no word could name two units" {
  var words = Known.all.flat_map(unit => spellings(unit.symbol, unit.alias))
  for unit in Known.all.filter(it => it.has_prefixes) {
    for before in Prefix.all.flat_map(prefix => spellings(prefix.symbol, prefix.alias)) {
      words += spellings(unit.symbol, unit.alias).map(symbol => before + symbol)
    }
  }

  expect Set.of(words).size == words.size and words.all(word => look_up(word) is not none)
}

expect look_up(each("\u{b5}\u{2126}", "μΩ", "uohm")) == some((Known.ohm, -6))
expect look_up("min") == some((Known.minute, 0)) and look_up("dam") == some((Known.meter, 1))

expect look_up(each("furlong", "kin", "mmin", "m°", "mkg", "am", "PHz", "KG", "k", "°F", ""))
  is none
