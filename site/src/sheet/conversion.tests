import random
import ../charts/bar
import ../formula/evaluate { Angles }
import ../rules/budget { Budget }
import ../rules/curvature
import ../rules/rounding { whole_percent }
import ../rules/target { floor_to_show, solve }
import ./samples { answer, converting, cylinder, gas, worked_out }
import ./outcome { summary, work_out }
import ./sheet { Entry, Link, Sheet }
import ./underflow

test "the density is in the unit that's asked for, or else in base units" {
  var sheet = cylinder("rho = 4 m / (pi d^2 h)", "g/cm³")
  sheet.links = [Link { first: "d", second: "h", coefficient: "0.4" }]
  expect answer(sheet) == "(2.699 ± 0.020) g/cm³"
  expect answer(Sheet { ..sheet, unit: "kg/m^3" }) == "(2699 ± 20) kg/m^3"
  expect answer(Sheet { ..sheet, unit: " " }) == "(2699 ± 20) kg m⁻³"
  expect answer(Sheet { ..sheet, converts_units: false }) == "(0.02699 ± 0.00020) g/cm³"
  expect answer(Sheet { ..sheet, unit: "g/cm²" })
    == "The result's unit doesn't fit: the formula gives a quantity in kg m⁻³, which can't be shown in g/cm². Change the unit, or leave it blank."
}

test "lengths in different units can be put together, but not with just anything" {
  expect answer(cylinder("d + h", "in")) == "(1.9941 ± 0.0044) in"
  expect answer(cylinder("sqrt(d h)", "mm")) == "(24.535 ± 0.050) mm"
  expect answer(cylinder("ln(d / h)", "")) == "−0.5061 ± 0.0041"
  for formula in ["m + d", "d + 1", "ln(d)", "2^d", "d^(d / h)"] {
    expect answer(cylinder(formula, "")).starts_with("The units don't fit: ")
  }

  expect answer(cylinder("d / h", "mm")).contains("gives a pure number, which can't be shown in mm")
}

test "compound and derived units are converted, and unknown ones are only labels" {
  expect answer(converting("x", "m s⁻¹", [("x", "90", "1", "km/h")])) == "(25.00 ± 0.28) m s⁻¹"
  expect answer(converting("U / I", "kΩ", [("U", "4.70", "0.01", "V"), ("I", "200", "2", "uA")]))
    == "(23.50 ± 0.24) kΩ"

  unit = each("furlong", "J/mol K")
  sheet = converting("x", unit, [("x", "90", "1", unit)])
  expect work_out(sheet) == :blocked(:unit("x"))
  expect work_out(Sheet { ..sheet, formula: "2" }) == :blocked(:result_unit)
  expect answer(Sheet { ..sheet, converts_units: false }) == "(90.0 ± 1.0) {unit}"
}

test "°C alone is a temperature, and within a compound unit it's a kelvin" {
  expect answer(gas()) == "(10.216 ± 0.049) mmol"
  expect answer(converting("T", "", [("T", "25", each("0.5", "2%"), "degC")]))
    == "(298.15 ± 0.50) K"
  expect answer(converting("r", "K/h", [("r", "2", "0.1", "°C/min")])) == "(120.0 ± 6.0) K/h"
  expect answer(converting("r", "°C/min", [("r", "2", "0.1", "K/s")])) == "(120.0 ± 6.0) °C/min"

  rise = converting("b - a", "K", [("b", "25.0", "0.4", "°C"), ("a", "20.0", "0.3", "°C")])
  expect answer(rise) == "(5.00 ± 0.50) K"
  expect answer(Sheet { ..rise, unit: "°C" })
    == "A result in °C could be a temperature or a difference of two. Use K for the result's unit."
}

test "angles go by their units, whichever were chosen before" {
  angles = each(Angles.radians, Angles.degrees)
  for (sheet, expected) in [
    (
      converting("sin(a) / sin(b)", "", [("a", "45.0", "0.5", "°"), ("b", "485", "9", "mrad")]),
      "1.517 ± 0.029",
    ),
    (converting("asin(x)", "°", [("x", "0.5", "0.01", "")]), "(30.00 ± 0.66)°"),
    (converting("asin(x) * 180 / pi", "°", [("x", "0.5", "0.01", "")]), "(1719 ± 38)°"),
    (converting("sin(a)", "", [("a", "30", "1", "")]), "−0.99 ± 0.15"),
    (converting("cos(a)", "", [("a", "90", "0", "deg")]), "0 ± 0"),
  ] {
    expect answer(Sheet { ..sheet, angles }) == expected
  }
}

test "a percentage is a hundredth, and one of another is still refused" {
  ratio = converting("a / b", "%", [("a", "4.5", "0.1", "g"), ("b", "0.01", "1%", "kg")])
  expect answer(ratio) == "(45.0 ± 1.1) %"
  expect answer(Sheet { ..ratio, formula: "100 a / b" }) == "(4.50 ± 0.11) × 10³ %"
  expect answer(converting("1 - p", "", [("p", "45", "2", "%")])) == "0.550 ± 0.020"
  expect work_out(converting("p", "", [("p", "45", "2%", "%")])) == :blocked(:uncertainty("p"))
}

test "a shared error cancels exactly, whatever units its two values are in" (size: u16) {
  error = "{Int(size) + 1} µm"
  var sheet = converting("a - b", "mm", [
    ("a", "0.75", error, each("in", "ft", "s km/h")),
    ("b", "1", error, each("mm", "in")),
  ])
  sheet.links = [Link { first: "a", second: "b", coefficient: "1" }]
  expect worked_out(sheet).uncertainty == 0.0
}

test "the curve is checked in the same units as the result" {
  for (value, uncertainty, unit) in [("0", "50", "°C"), ("273150", "50000", "mK")] {
    simulation =
      curvature.simulate(worked_out(converting("1 / T", "1/kK", [("T", value, uncertainty, unit)])))

    // The ends are 1000 / (273.15 ± 1.96 × 50), against 3.661.
    expect simulation.low.is_near(-0.967, 0.002) and simulation.high.is_near(2.048, 0.002)
  }
}

test "what converting takes out of the range of floats is refused, or known to be too small" {
  expect work_out(converting("1 / x", "", [("x", "1e300", "0", "Tm")]))
    == :blocked(:breakdown(:too_large))
  for (formula, wanted, value, unit, is_hidden) in [
    ("x", "fm", "1e-320", "fm", true),
    ("x", "Tm", "1e-320", "m", true),
    ("1e-200 * 1e-200 x", "K", "0", "°C", true),
    ("x", "K", "-273.15", "°C", false),
    ("x", "m", "0", "fm", false),
  ] {
    sheet = converting(formula, wanted, [("x", value, "0", unit)])
    expect worked_out(sheet).value == 0.0
      and underflow.hides_result(sheet, worked_out(sheet)) == is_hidden
  }
}

// One amount in several units, as digits and a power of ten, with the SI base unit first. So a
// foot is 3048e-4 m or 12e0 in. Any whole multiple of it can be typed exactly in each.
type Amount = List<(Text, Int, Int)>

const foot: Amount = [
  ("m", 3048, -4), ("ft", 1, 0), ("in", 12, 0), ("mm", 3048, -1), ("Å", 3048, 6),
]

const pound: Amount = [
  ("kg", 45359237, -8), ("lb", 1, 0), ("ug", 45359237, 1), ("N s²/m", 45359237, -8),
]

const pace: Amount = [("m/s", 127, -3), ("km/h", 4572, -4), ("in/s", 5, 0), ("ft/min", 25, 0)]
const kelvin: Amount = [("K", 1, 0), ("°C", 1, 0), ("mK", 1, 3)]
const part: Amount = [("", 1, -2), ("%", 1, 0), ("ppm", 1, 4), ("mrad", 1, 1), ("g/kg", 1, 1)]

// The value and the uncertainty are in hundredths of the amount.
fn typed_in(way: (Text, Int, Int), value: Int, uncertainty: Int) -> Entry {
  (unit, digits, tens) = way
  shifted = if unit == "°C" { value - 27315 } else { value }
  Entry {
    value: "{shifted * digits}e{tens - 2}",
    uncertainty: "{uncertainty * digits}e{tens - 2}",
    unit,
  }
}

// The result, the shares in order, and the advice. An offer's unit varies, so it's left out.
fn findings(sheet: Sheet) -> List<Text> {
  budget = work_out_or_say(sheet) catch obstacle { return [obstacle.message()] }
  var found: List<Text> = [summary(sheet), budget.most_worth_retaking().map(i => "{i}").join(" ")]
  for source in bar.sources(budget) {
    found.push("{source.first} {source.second} {whole_percent(source.share)}")
  }

  for fraction in [0.5, 0.8] {
    // A target is typed, so it's the same in any units. It's often right at a floor.
    target = round_to_figures(fraction * budget.uncertainty, 8)
    for position in 0..budget.effects.size {
      found.push(match solve(budget, position, target) {
        :already_met => "met"
        :reachable(least, _) => if least == 0.0 { "an offer" } else { "a range" }
        :unreachable(floor) => "{floor_to_show(floor, target)}"
      })
    }
  }

  found + ["{budget.is_blurred()}"]
}

fn work_out_or_say(sheet: Sheet) -> Budget fails Obstacle {
  match work_out(sheet) {
    :ready(budget) => budget
    :blocked(obstacle) => fail obstacle
  }
}

// Few numbers are drawn, so that values are often equal, and shares often tie or end in a half.
test "the same measurements in other units give the same result, shares and advice" (seed: u64) {
  var rng = random.new(seed)
  amounts = [
    ("a", foot),
    ("b", foot),
    ("c", foot),
    ("m", pound),
    ("v", pace),
    ("T", kelvin),
    ("U", kelvin),
    ("p", part),
  ]
  for formula in [
    "a - b", "a + b + c", "a + a + b + b + c - c", "1 / (a - b)", "sqrt(a - b)", "(a - b) / c",
    "m v^2 / 2", "m / (a b c)", "cbrt(a b c) / v", "T - U", "ln(T / U) + p", "(1 - p) m T",
    "sin(p) a^1.4", "(a / b)^p",
  ] {
    var in_base_units = Sheet { formula, converts_units: true }
    in_base_units.links = [
      Link { first: "a", second: "b", coefficient: ["0", "0.5", "1", "-0.75"][rng.below(4)] },
    ]
    var mixed = copy in_base_units, with_own_units = copy in_base_units
    for (name, amount) in amounts {
      (value, uncertainty) =
        ([800, 800, 801, 1 + rng.below(99_999)][rng.below(4)], [0, 1, 1, 2, 10][rng.below(5)])
      in_base_units.entries[name] = typed_in(amount[0], value, uncertainty)
      mixed.entries[name] = typed_in(amount[rng.below(amount.size)], value, uncertainty)

      // A percentage would be of the value, so it's no unit for an uncertainty. ppm is only one
      // where it's the value's.
      units = amount.filter(
        way => way.0 is not "" | "%" and (way.0 != "ppm" or mixed.entries[name].unit == "ppm")
      )
      other = typed_in(units[rng.below(units.size)], value, uncertainty)
      with_own_units.entries[name] = Entry {
        ..mixed.entries[name],
        uncertainty: "{other.uncertainty} {other.unit}",
      }

      // Its value then has to have a unit too, and a pure number's is 1.
      if mixed.entries[name].unit == "" { with_own_units.entries[name].unit = "1" }
    }

    expect findings(mixed) == findings(in_base_units)

    // An uncertainty with a unit of its own is the very number that it would be without one.
    expect findings(with_own_units) == findings(mixed)
    if work_out(mixed) is :ready(budget) {
      expect worked_out(with_own_units).effects == budget.effects
    }

    // With nothing to convert, the numbers are those that labels would give.
    with_labels = work_out_or_say(Sheet { ..in_base_units, converts_units: false }) catch _ {
      continue
    }

    expect worked_out(mixed).value == with_labels.value
    gross = with_labels.effects.sum(effect => effect.abs())
    expect worked_out(mixed).uncertainty.is_near(with_labels.uncertainty, 1e-14 * gross)
  }
}

fn is_met(sheet: Sheet, target: F64) -> Bool {
  worked_out(sheet).uncertainty <= target * (1.0 + 1e-12)
}

test "an offer in an uncertainty's own unit meets the target if it's typed as it's shown" (
  seed: u64,
) {
  var rng = random.new(seed)
  for units in [
    ["mm", "µm", "in", "ft", "Å"],
    ["°", "mrad", "g/kg"],
    ["ppm", "ppm m/mm", "ppm °"],
    ["km/h", "m/s", "ft/min"],
    ["eV", "fJ"],
  ] {
    (unit, own) = (units[rng.below(units.size)], units[rng.below(units.size)])
    var sheet = converting("a - b / 3", units[0], [
      ("a", "2", "{10 + rng.below(90)} {own}", unit),
      ("b", "1", "{1 + rng.below(90)} {own}", unit),
    ])
    sheet.links = [Link { first: "a", second: "b", coefficient: ["0", "0.7", "1"][rng.below(3)] }]
    budget = worked_out(sheet)
    target = F64(rng.below(10)) / 10.0 * budget.uncertainty
    :reachable(least, most) = solve(budget, 0, target) else continue
    for end in [least, most].filter(end => end > 0.0) {
      (amount, shown_in) = budget.model.measurements[0].as_shown(end)
      sheet.entries["a"].uncertainty = "{amount} {shown_in}"
      expect shown_in == own and is_met(sheet, target)

      // It's rounded in that unit, and asks for at most a tenth more than it must.
      if least < most { expect round_to_figures(amount, 4) == amount }
      sheet.entries["a"].uncertainty = "{amount * if end == most { 1.12 } else { 0.88 }} {own}"
      expect not is_met(sheet, target)
    }
  }
}

test "shares that are equal are shown as equal, in the formula's order" {
  sheet = converting("a + b + c + d + f", "m", [
    ("a", "1", "0.1", "ft"), ("b", "1", "1.2", "in"), ("c", "1", "30.48", "mm"),
    ("d", "1", "0.03048", "m"), ("f", "1", "6.096", "cm"),
  ])
  expect bar.sources(worked_out(sheet)).map(source => (source.first, source.share))
    == [(4, 0.5), (0, 0.125), (1, 0.125), (2, 0.125), (3, 0.125)]
}
