import ./fields { problem }
import ./outcome { work_out }
import ./samples { answer, converting }

fn complaint_about(value: Str, typed: Str) -> Text? {
  problem(() => read_uncertainty(Entry { value, uncertainty: typed, unit: "%" }, each(false, true)))
}

test "both amounts offered for a percentage of a percentage can be typed, and are right" (
  units: (u16, u16),
  powers: (i8, i8),
) {
  value = F64.from_decimal(Int(units.0) + 1, powers.0)
  amount = F64.from_decimal(Int(units.1) + 1, powers.1)
  message = complaint_about("-{value}", "{amount}%") else panic("it wasn't refused")
  words = message.words().list()
  [points, part] = words.filter_map(
    word => some(read_target(word, value, "%", true).amount) catch _ { none }
  ) else panic("there aren't two amounts")

  expect points == amount and (100.0 * part / amount / value).is_near(1.0, 2e-4)
}

test "only percentage points are offered where the value is missing, zero or too large" {
  expect complaint_about(each("", "4,5", "0", "1e308"), "200%")
    == "The unit is a percentage too. Type 200 for percentage points."
}

test "a plus-or-minus may end in any unit, and is the very number that it would be bare" {
  for (typed, unit, bare) in [
    ("50 µm", "mm", 0.05),
    ("50um", "mm", 0.05),
    (" ± 1e1 mV ", "V", 0.01),
    ("5meV", "eV", 0.005),
    ("5eV", "keV", 0.005),
    ("5E−3eV", "meV", 5.0),
    ("1.e1mm", "cm", 1.0),
    (".5 in", "mm", 12.7),
    ("50\u{202f}µm", "mm", 0.05),
    ("25.4 µm", "in", 0.001),
    ("5 1/s", "kHz", 0.005),
    ("3 1 / min", "1/h", 180.0),
    ("3.6 km/h", "m/s", 1.0),
    ("2(g/cm³)", "kg m^-3", 2000.0),
    ("0.5 °C", "K", 0.5),
    ("0.5° C", "mK", 500.0),
    ("20 mK", "deg C", 0.02),
    ("5 mrad", "", 0.005),
    ("500 ppm", "ppm m/mm", 0.5),
    ("2 %/h", "%/h", 2.0),
    ("2 mV/%", "V/%", 0.002),
    ("0 m^2", "cm²", 0.0),
    ("0.12345678901234568 g", "mg", 123.45678901234568),
    ("1e300 Tm", "Gm", 1e303),
  ] {
    expect read_target(typed, 7.0, unit, true).amount == bare
  }
}

test "a plus-or-minus that can't be used is refused, with the reason" {
  not_a_number = "Write a number, such as 2.5 or 3e-6."
  for (typed, reason) in [
    ("50 furlong", "“furlong” isn't a known unit."),
    ("-50 µm", "An uncertainty can't be negative."),
    ("µm", not_a_number),
    ("1.2.3 mm", not_a_number),
    ("0.000 1 mm", not_a_number),
    ("0.000 1", not_a_number),
    ("0,05 mm", "Use a point for decimals, and no commas."),
    ("51/s", "Write a unit such as g/cm³, kg m^-3 or J/(mol K)."),
    ("5 J/mol K", "This could be read two ways. Use brackets, as in J/(mol K)."),
    ("1e300 Tm", "That's too large."),
    ("5 g", "The units don't fit: this plus-or-minus is a mass (kg), but has to be a length (m)."),
    (
      "5 mrad",
      "The units don't fit: this plus-or-minus is a pure number, but has to be a length (m).",
    ),
  ] {
    expect problem(() => read_target(typed, 19.05, "mm", true)) == reason
  }
}

test "an uncertainty's % or ppm is refused unless the value has it, with advice that works" {
  for (value, unit, typed, ratio, wanted) in [
    ("30", "°", "100 ppm", "ppm", "the amount itself or a percentage"),
    ("24.31", "g", "0.5% g", "%", "the amount itself or a percentage"),
    ("10", "V", "20 ppm V", "ppm", "the amount itself or a percentage"),
    ("10", "V", "20 ppm", "ppm", "the amount itself or a percentage"),
    ("", "ppm", "2 (%)", "%", "the amount itself or a percentage"),
    ("400", "ppm", "1% ppm", "%", "the amount itself or a percentage"),
    ("45", "%", "50 ppm", "ppm", "the amount itself"),
    ("10", "mV/%", "2 mV/ppm", "ppm", "the amount itself"),
    ("0", "V", "20 ppm V", "ppm", "the amount itself"),
  ] {
    expect problem(() => read_uncertainty(Entry { value, uncertainty: typed, unit }, true))
      == "Here {ratio} could be a unit or a part of the value. Type {wanted}."
    expect (read_uncertainty(Entry { value, uncertainty: "1%", unit }, true) succeeds)
      == wanted.ends_with("a percentage")
  }
}

test "with the switch off, a number with any unit is refused" {
  expect problem(
    () => read_target(each("50 µm", "0.05mm", "-50 µm", "5 furlong"), 19.05, "mm", false)
  ) == "Write the number alone, or switch on Convert units to give it a unit."
}

test "a bare number or a percentage is read the same with the switch on or off" (picks: List<u8>) {
  pieces = ["1", "0", "25", ".", "e", "E", "-", "−", "+", " ", "±", "%", ","]
  typed = picks[..min(picks.size, 6)].map(pick => pieces[Int(pick) % pieces.size]).join("")
  bare = typed.trim().strip_prefix("±") else typed.trim()
  before = number(bare.strip_suffix("%") else bare) catch _ { -1.0 }
  for converts_units in [false, true] {
    if before < 0.0 {
      expect read_target(typed, 100.0, "mm", converts_units) fails Complaint
    } else {
      amount = if bare.ends_with("%") { before / 100.0 * 100.0 } else { before }
      expect read_target(typed, 100.0, "mm", converts_units) == Spread { amount }
    }
  }
}

// No kind of space turns a percentage into a unit.
expect read_target(each("2\u{a0}%", "2%\u{a0}"), 45.0, each("", "%"), true) fails Complaint.wrong(_)

// A power in a unit is no figure of the number.
expect is_exact(each("0 cm^3", "± 0.0 1/s", "0e5 eV")) and not is_exact(each("1e-400 m", "5eV"))

test "where the value has no unit and the switch is off, it's the switch that's named" {
  expect problem(() => read_uncertainty(Entry { value: "30", uncertainty: "0.5°" }, false))
    == "Write the number alone, or switch on Convert units to give it a unit."
}

test "where an uncertainty has two things wrong with it, just the first is named" {
  no_unit = "Only the uncertainty has a unit. Give the value its unit, or if it has none, type"
  switch_off = "Write the number alone, or switch on Convert units to give it a unit."
  for (value, unit, typed, converts_units, reason) in [
    ("1", "", "-5 mrad", true, "{no_unit} the amount itself or a percentage."),
    ("1", "", "1,5 g", true, "{no_unit} the amount itself or a percentage."),
    ("0", "", "5 mrad", true, "{no_unit} the amount itself."),
    ("1", "g", "-5 ppm", true, "An uncertainty can't be negative."),
    ("1", "g", "-5 ppm", false, switch_off),
    ("0", "%", "2%", true, "The unit is a percentage too. Type 2 for percentage points."),
  ] {
    expect problem(
      () => read_uncertainty(Entry { value, uncertainty: typed, unit }, converts_units)
    ) == reason
  }
}

test "an uncertainty may have a unit of its own" {
  for (sheet, expected) in [
    (converting("x", "mm", [("x", "0.75", "50um", "in")]), "(19.050 ± 0.050) mm"),
    (converting("E", "eV", [("E", "2.07", "5meV", "eV")]), "(2.0700 ± 0.0050) eV"),
    (
      converting("U / I", "kΩ", [("U", "4.70", "± 1e1 mV", "V"), ("I", "200", "2", "uA")]),
      "(23.50 ± 0.24) kΩ",
    ),
    (converting("sin(a)", "", [("a", "30", "5 mrad", "°")]), "0.5000 ± 0.0043"),
    (converting("x", "", [("x", "0.45", "2%", "")]), "0.4500 ± 0.0090"),
    (converting("T", "", [("T", "25", "500 mK", "°C")]), "(298.15 ± 0.50) K"),
    (converting("T", "", [("T", "298.15", "0.5 °C", "K")]), "(298.15 ± 0.50) K"),
    (converting("x", "", [("x", "1", "50 µm", "furlong")]), "The unit of x can't be converted."),
  ] {
    expect answer(sheet) == expected
  }
}

test "an uncertainty's own unit is refused while the value's unit is any kind of blank" {
  (typed, blank) = (each("0.5°", "0 mrad", "5 g"), each("", " ", "\u{a0}"))
  expect work_out(converting("sin(a pi / 180)", "", [("a", "30", typed, blank)]))
    == :blocked(:uncertainty("a"))
}

test "% and ppm can be in an uncertainty's unit where they're in the value's" {
  for (value, typed, unit, expected) in [
    ("24.31", "0.5%", "g", "(24.31 ± 0.12) g"),
    ("11.5", "0.5 ppm/K", "ppm/K", "(11.50 ± 0.50) ppm/K"),
    ("10", "2 mV/%", "mV/%", "(10.0 ± 2.0) mV/%"),
    ("400", "5 ppm", "ppm", "(400.0 ± 5.0) ppm"),
  ] {
    expect answer(converting("x", unit, [("x", value, typed, unit)])) == expected
  }
}
