import ./examples { Example }
import ./samples { answer, converting, labeled_x, worked_out }
import ./sheet { Entry, Link }

fn link(first: Str, second: Str, coefficient: Str) -> Link { Link { first, second, coefficient } }

test "each example comes out as it does by hand" {
  by_hand = [
    (2.69909, 0.020033), (9.81044, 0.109684), (1.51614, 0.028369), (149.855, 2.59784),
    (2.354, 0.0057446), (222.222, 39.5062),
  ]
  for i, example in Example.all {
    budget = worked_out(example.sheet())
    expect (budget.value / by_hand[i].0).is_near(1.0, 1e-5)
    expect (budget.uncertainty / by_hand[i].1).is_near(1.0, 1e-4)
  }
}

test "a link is ignored if it's a repeat, joins a name to itself, or has lost a name" {
  var sheet = Example.density.sheet()
  sheet.links += [link("h", "d", "1"), link("m", "m", "1"), link("m", "gone", "nonsense")]
  expect worked_out(sheet) == worked_out(Example.density.sheet())
}

test "whatever is missing is named, and nothing is assumed in its place" {
  var sheet = Example.density.sheet()
  sheet.links = [link("m", "d", "0.9"), link("d", "h", "0.9")]
  expect work_out(sheet) == :blocked(:contradiction)
  sheet.links[1].coefficient = "1.1"
  expect work_out(sheet) == :blocked(:coefficient("d", "h"))
  sheet.entries["h"].uncertainty = ""
  expect work_out(sheet) == :blocked(:uncertainty("h"))
  sheet.formula = "m / V"
  expect work_out(sheet) == :blocked(:value("V"))
  sheet.formula = "m /"
  expect work_out(sheet) == :blocked(:bad_formula)
  expect work_out(Sheet {}) == :blocked(:no_formula)
}

test "a name minus itself is accepted, and written as 0 ± 0" (value: F64, uncertainty: F64) {
  if not value.is_finite() or not uncertainty.is_finite() { return }
  for formula in ["x - x", "gap = x−x", "rho_w - ρ_w", "mu - \u{b5}", "(2 - mass) - (2 - mass)"] {
    var sheet = Sheet { formula }
    [name] = sheet.names() else panic("{formula} should have one measurement")
    sheet.entries[name] = Entry { value: "{value}", uncertainty: "{uncertainty.abs()}" }
    expect summary(sheet) == "0 ± 0"
  }
}

test "a percentage, however it's written, is refused just where the unit has a % in it" {
  (unit, is_percentage) =
    each(("%", true), (" %RH", true), ("wt% ", true), ("mol %/h", true), ("", false), ("‰", false))
  typed = each("4%", "± 4 % ", "0.4e1%")
  var sheet = labeled_x("x", "50", typed, unit: unit, result_unit: each("", "%"))
  if is_percentage {
    expect work_out(sheet) == :blocked(:uncertainty("x"))
  } else {
    expect worked_out(sheet).uncertainty == 2.0
  }

  sheet.entries["x"].uncertainty = "4"
  expect worked_out(sheet).uncertainty == 4.0
}

test "a π in a subscript is no factor, although one beside a name is" {
  for (sheet, expected) in [
    (
      converting("A = g_m r_π", "", [("g_m", "40", "1", "mS"), ("r_π", "2.5", "0.1", "kΩ")]),
      "100.0 ± 4.7",
    ),
    (
      converting("m_π - m", "", [("m_π", "139.57", "0.03", ""), ("m", "105.66", "0.04", "")]),
      "33.910 ± 0.050",
    ),
    (converting("2πr", "", [("r", "4", "1", "")]), "25.1 ± 6.3"),
  ] {
    expect answer(sheet) == expected
  }
}

test "2E1 is the number 20, even where E1 is a measurement" {
  rows = [("E1", "4", "0.1", ""), ("E2", "6", "0.1", "")]
  expect answer(converting("(E1 + E2) / (2E1)", "", rows)) == "0.5000 ± 0.0071"
  expect answer(converting("(E1 + E2) / (2 E1)", "", rows)) == "1.250 ± 0.023"
}
