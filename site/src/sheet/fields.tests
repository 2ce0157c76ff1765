fn complaint_about(value: Str, typed: Str) -> Text? {
  problem(() => uncertainty(Entry { value, uncertainty: typed, unit: "%" }))
}

test "both amounts that are offered can be typed, and are what she might mean" (
  units: (u16, u16),
  powers: (i8, i8),
) {
  value = F64.from_decimal(Int(units.0) + 1, powers.0)
  amount = F64.from_decimal(Int(units.1) + 1, powers.1)
  message = complaint_about("-{value}", "{amount}%") else panic("it wasn't refused")
  words = message.words().list()
  [points, part] = words.filter_map(word => some(spread(word, value, "%")) catch _ { none })
    else panic("there aren't two amounts")
  expect points == amount and (100.0 * part / amount / value).is_near(1.0, 2e-4)
}

test "no part is offered of a value that's missing, zero or too large" {
  expect complaint_about(each("", "4,5", "0", "1e308"), "200%")
    == "The unit is a percentage too. Type 200 for percentage points."
}
