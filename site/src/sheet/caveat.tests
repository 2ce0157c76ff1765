import random
import ../formula/evaluate { Angles }
import ./outcome { work_out }
import ./samples { converting, labeled_x, worked_out }
import ./sheet { Sheet }

// The truth is a few millionths, which floats hold well. Each sheet hides it beside a large number.
test "a result is as right as it looks, or else it gets a warning" (seed: u64) {
  var rng = random.new(seed)
  (millionths, zeros) = (1 + rng.below(999_999), rng.below(22))
  (truth, small) = (F64.from_decimal(millionths, -6), ".{millionths.zero_pad(6)}")
  large = "1" + "0".repeat(zeros)
  uncertainty = ["0", "1e-7", "1e-4", "0.1"][rng.below(4)]

  for (formula, value) in [
    ("x + {large} - {large}", small),
    ("x - {large}", large + small),
    ("x + {large}{small} - {large}", "0"),
    ("(x - 1) * {large}", "1.{"0".repeat(zeros)}{small[1..]}"),
    ("{large} ln(exp(x / {large}))", small),
  ] {
    sheet = labeled_x(formula, value, uncertainty)
    (budget, is_warned) = (worked_out(sheet), not headlines(sheet).is_empty())

    if uncertainty != "0" {
      expect is_warned or budget.value.is_near(truth, 0.1 * budget.uncertainty)
      expect not is_warned or zeros > 6
    } else if budget.value == 0.0 {
      expect truth <= budget.most_hidden()
    } else {
      expect is_warned or budget.value.is_near(truth, 1e-10 * truth)
    }
  }
}

// What's said of a result, apart from any curve.
fn headlines(sheet: Sheet) -> List<Text> {
  straight = Simulation { deviations: [], low: 0.0, high: 0.0, finding: :holds }
  caveats_for(sheet, worked_out(sheet), straight).map(caveat => caveat.headline)
}

test "an angle of 30° is right for its label, or else it gets a warning" {
  in_degrees = ["°", "deg", " Degree", "DEGREES "].map(unit => (unit, 30.0))
  in_radians = ["rad", "Radian", "radians"].map(unit => (unit, 0.5236))
  formula = each("asin(x)", "theta = acos(x) / 2", "atan(x / sqrt(1 - x^2))")
  angles = each(Angles.radians, Angles.degrees)
  for (unit, truth) in in_degrees + in_radians {
    sheet = Sheet { ..labeled_x(formula, "0.5", "0.01", result_unit: unit), angles }
    expect headlines(sheet).is_empty() == worked_out(sheet).value.is_near(truth, 1e-4)
  }
}

test "a label isn't questioned if the formula makes no angle or has pi, or it's no angle's" {
  (formula, unit) = each(
    ("2 x", "°"),
    ("sin(x) + tanh(x)", "°"),
    ("180 atan(x) / π", "deg"),
    ("asin(x)", "°C"),
    ("asin(x)", ""),
  )
  expect headlines(labeled_x(formula, "0.5", "0.01", result_unit: unit)) == []
}

fn is_called_too_small(sheet: Sheet, what: Str) -> Bool {
  headlines(sheet).any(headline => headline.contains(what) and headline.contains("too small"))
}

// On paper none of these is zero or has no slope, for a positive x. Nor has it inside any wrapper.
const never_zero: List<Text> = [
  "x", "x x", "x^40", "x^-3", "x / 1e300", "1e-300 / x", "1e-400 x", "exp(-x)", "exp(-1 / x)",
  "0.1^x", "1 / cosh(x + 800)", "exp(-x - 800) - exp(-x - 801)",
]

const wrappers: List<Text> = [
  "#", "-#", "1e200 * #", "sin(# / 1e300)", "abs(#)", "# + 0", "# + #", "#^3", "cbrt(#)",
]

test "what's never zero on paper is only zero with a note" (seed: u64) {
  var rng = random.new(seed)
  for part in never_zero {
    formula = wrappers[rng.below(wrappers.size)].replace("#", "({part})")
    power = [rng.below(4), rng.below(650) - 350][rng.below(2)]
    uncertainty = ["0", "1e{power - 2}", "1%", "1e-330"][rng.below(4)]
    sheet = labeled_x(formula, "{1 + rng.below(999)}e{power - 2}", uncertainty)

    // Some are too large, or have a slope that floats make infinite, and those are refused.
    :ready(budget) = work_out(sheet) else continue
    expect is_called_too_small(sheet, "result") == (budget.value == 0.0)
    expect is_called_too_small(sheet, "uncertainty")
      == (budget.uncertainty == 0.0 and uncertainty != "0")
  }
}

test "an uncertainty can be too small although the result isn't" {
  (formula, value) =
    each(("1 + exp(-x)", "800"), ("tanh(x)", "800"), ("atan(x)", "1e200"), ("cos(x^2)", "1e-200"))
  expect headlines(labeled_x(formula, value, "1%"))
    == ["This uncertainty is too small for the arithmetic."]
}

test "what's zero on paper isn't called too small, even beside something that is" {
  formula = each(
    "x - x",
    "exp(-x) - exp(-x)",
    "0 exp(-x)",
    "(x - x) exp(-x)",
    "0.0e5 / x",
    "(x - 800)^2",
    "ln(x / x)",
    "cos(x - 800) - 1",
    "0^x",
    "1^x - 1",
    "0 x + exp(-1 / 0)",
    "0 x + 1 / (1 / 0 + 1)",
  )
  expect not is_called_too_small(labeled_x(formula, "800", "1"), "")
}

test "converting twice is warned of just where a unit and its number meet" {
  (percent, angle) = ("A percentage may be converted twice.", "An angle may be converted twice.")
  cases: List<(Text, Text, Text, List<Text>)> = [
    ("x / 100", "%", "", [percent]),
    ("1e2 x", "", "%", [percent]),
    ("x / 100", "%/h", "", [percent]),
    ("90 - x", "deg", "", [angle]),
    ("x pi / 180", "°/s", "", [angle]),
    ("360.0 x", "", "°", [angle]),
    ("100 x / 360", "°", "%", [percent, angle]),
    ("100 x", "°", "ppm", []),
    ("180 x", "%", "rad", []),
    ("180 x", "°C/s", "", []),
    ("1000 x + 0.01", "%", "%", []),
    ("57.3 x", "", "°", []),
  ]
  for (formula, unit, wanted, warnings) in cases {
    // A measurement that the formula no longer has doesn't count.
    sheet = converting(formula, wanted, [("x", "2", "0.1", unit), ("gone", "1", "1", "% °")])
    expect headlines(sheet) == warnings
    expect headlines(Sheet { ..sheet, converts_units: false }) == []
  }
}

test "the note on Celsius is only for a measurement in °C alone" {
  (unit, notes) = each(("°C", 1), ("degC", 1), ("K", 0), ("°C/s", 0), ("°", 0))
  expect headlines(converting("x", "", [("x", "0", "0.1", unit)])).size == notes
}
