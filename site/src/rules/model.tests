import random
import ./curvature
import ./helpers { budget_of, correlations_of }
import ./plain { any_experiment, any_sketch }

// Each of these is constant, whatever E and F are.
const identities: List<Text> = [
  "E - E",
  "-E + E",
  "E / E",
  "E F - F E",
  "(E + F) - E - F",
  "(E - F) + (F - E)",
  "E + 0.001 E - E - 0.001 E",
  "0.1 E * 3 - 0.3 E",
  "E F / E - F",
  "(E / F) (F / E)",
  "E (1 + F) - E - E F",
  "(E + F)^2 - E^2 - 2 E F - F^2",
  "(E + F) (E - F) - E^2 + F^2",
  "E / (E + F) + F / (E + F)",
  "1 / (1 / E + 1 / F) - E F / (E + F)",
  "sqrt(E^2) - E",
  "cbrt(E)^3 - E",
  "ln(E F) - ln(E) - ln(F)",
  "sin(E)^2 + cos(E)^2",
  "sqrt(E - E)",
]

test "whatever cancels has no sensitivity at all, as far as floats can tell" (seed: u64) {
  var rng = random.new(seed)
  for identity in identities {
    formula = identity.replace("E", any_part(edit rng)).replace("F", any_part(edit rng))
    budget = any_experiment(edit rng).budget_with_formula(formula)
    for position, sensitivity in budget.sensitivities {
      expect sensitivity == 0.0 or sensitivity.abs() <= lost_to_rounding(budget.model, position)
    }

    expect budget.uncertainty == 0.0 or budget.sensitivities.any(slope => slope != 0.0)
  }
}

fn any_part(edit rng: random.Rng) -> Text {
  "({any_sketch(edit rng, rng.below(3), is_positive: true).typed()})"
}

// This is zero, unless one use of the measurement is 13 figures smaller than another. A float
// can't hold their sum, so taking both away again may leave something.
fn lost_to_rounding(model: Model, position: Size) -> F64 {
  var uses = List<Size>()
  expression = with_uses_apart(model.expression, edit uses)
  measurements = uses.map(used => model.measurements[used])
  correlations = correlations_of(uses.size, []) else panic("there's nothing to contradict")
  apart = Model { ..model, expression, measurements, correlations }

  var slopes = List<F64>()
  for i, used in uses {
    if used == position { slopes.push(apart.sensitivity(i).abs()) }
  }

  too_small = 1e-13 * (slopes.max() else 0.0)
  if slopes.any(slope => slope < too_small) { too_small } else { 0.0 }
}

// Makes each use a measurement of its own, and lists the ones that they were.
fn with_uses_apart(expression: Expression, edit uses: List<Size>) -> Expression {
  match expression {
    :number(_) | :pi => expression
    :measurement(position) => {
      uses.push(position)
      :measurement(uses.size - 1)
    }
    :negate(inside) => :negate(with_uses_apart(inside, edit uses))
    :call(function, inside) => :call(function, with_uses_apart(inside, edit uses))
    :binary(operator, left, right) =>
      :binary(operator, with_uses_apart(left, edit uses), with_uses_apart(right, edit uses))
  }
}

test "parts of different sizes that cancel leave nothing, and get no warning" {
  for budget in [
    budget_of("x + 0.001 x - x - 0.001 x", [(5.0, 0.1)]),
    budget_of("x (1 + y) - x - x y", [(5.0, 0.1), (0.003, 0.001)]),
    budget_of("a / (a + b) + b / (a + b) - 1", [(52.3, 0.1), (0.926, 0.1)]),
  ] {
    expect budget.value == 0.0 and budget.uncertainty == 0.0
    expect curvature.simulate(budget).finding == :holds
  }
}

test "a measurement that cancels leaves the others' uncertainty, whatever its own" (seed: u64) {
  var rng = random.new(seed)
  for formula in [
    "a b / a", "(a + b) - a", "b + a c - c a", "a^2 b / (a a)", "b + ln(exp(a)) - a",
  ] {
    var experiment = any_experiment(edit rng)
    experiment.uncertainties[0] = 1e30
    (budget, of_b) = (experiment.budget_with_formula(formula), experiment.uncertainties[1])
    expect budget.sensitivities[0] == 0.0 and budget.uncertainty.is_near(of_b, 1e-12 * of_b)
  }
}

test "what only nearly cancels, or follows what does, keeps its uncertainty" {
  expect budget_of("1.000000000001 x - x", [(5.0, 1.0)]).uncertainty.is_near(1e-12, 1e-15)
  expect budget_of("1e20 x - 1e20 x + x", [(5.0, 0.1)]).uncertainty == 0.1
  expect budget_of("9e16 (m + 1) - 9e16 m + 2 m", [(5.0, 0.1)]).uncertainty == 0.2
}

test "a negative number's power cancels as a positive one's does" {
  budget = budget_of("x^-1 * x - 1", [(-49.0, 0.1)])
  expect budget.value == 0.0 and curvature.simulate(budget).finding == :holds
}

test "typed numbers that cancel on paper leave nothing" {
  expect budget_of("a - b - c", [(52.481, 0.01), (52.127, 0.01), (0.354, 0.01)]).value == 0.0
}

expect budget_of("x - x + y", [(6.02e23, 1e21), (5.0, 0.0)]).value == 5.0

// Each of these is zero for any signs, given that c is a - b.
const zeros: List<Text> = [
  "a - b - c",
  "a^2 - b^2 - c (a + b)",
  "a^-1 - b^-1 + c / (a b)",
  "(a - b)^(1 + 2) - c^3",
  "(a - b)^-2 c^2 - 1",
  "sqrt(a - a) + b + c - a",
  "acos(a / a) + b + c - a",
  "cbrt(a - b) - cbrt(c)",
  "sin(a) - sin(b + c)",
]

test "whatever is zero on paper is zero, for typed numbers of any sign and size" (seed: u64) {
  var rng = random.new(seed)
  for formula in zeros {
    // None of the three is zero, since b is odd and c is even.
    b = 2 * rng.below(1_000_000) - 999_999
    c = 2 * (1 + rng.below(10.pow(rng.below(7)))) * [-1, 1][rng.below(2)]
    values = [b + c, b, c].map(thousandths => F64.from_decimal(thousandths, -3))
    uncertainty = [0.0, 0.001][rng.below(2)]
    budget = budget_of(formula, values.map(value => (value, uncertainty)))
    expect budget.value == 0.0 and curvature.deviation_along(budget, 0, 0.0) == 0.0
    expect budget_of(values.map(value => "({value})").join(" - "), []).value == 0.0
  }
}
