import ./helpers { budget_of }

fn finding(text: Str, measured: [(F64, F64)]) -> Finding {
  simulate(budget_of(text, measured)).finding
}

test "a straight formula passes, however large or correlated its errors" {
  expect finding("3 a - b", [(1.0, 500.0), (0.0, 20.0)]) == :holds
  linked = [(0, 1, each(-1.0, 0.9, 1.0))]
  expect simulate(budget_of("a - b", [(7.1, 0.3), (2.2, 0.3)], linked: linked)).finding == :holds
}

test "a square passes until its range is off by a tenth" {
  // Each end is off by 0.98 times the relative uncertainty.
  expect finding("x^2", [(1.0, 0.08)]) == :holds
  expect finding("x^2", [(1.0, 0.12)]) == :curves
}

test "the simulated range is the true one" {
  simulation = simulate(budget_of("exp(x)", [(0.0, 0.5)]))
  expect simulation.low.is_near((-0.98).exp() - 1.0, 0.002)
  expect simulation.high.is_near(0.98.exp() - 1.0, 0.002)
}

test "a curve is found where there's no second derivative to show it" {
  expect finding("sin(x)", [(0.0, 0.8)]) == :curves
  expect finding("abs(x)", [(1.0, 1.0)]) == :curves
  expect finding("-abs(x)", [(1.0, 1.0)]) == :curves
}

test "an uncertainty of zero is exposed where the formula is only flat for a moment" {
  expect finding("x^2", [(0.0, 1e-9)]) == :is_flat
  expect finding("x y", [(0.0, 1.0), (0.0, 1.0)]) == :is_flat
}

test "the rounding of floats isn't taken for a curve" {
  text = each("x - x", "x / x", "sin(x)^2 + cos(x)^2 - 1", "(x + 0.1) - x", "ln(exp(x)) - x")
  expect finding(text, [(3.7, 0.4)]) == :holds
}

expect finding("2 f", [(429_228_004_229_873.0, 0.001)]) == :holds

test "trials that have no answer are counted" {
  simulation = simulate(budget_of("sqrt(x)", [(1.0, 1.0)]))
  expect simulation.finding == :breaks and simulation.failure_rate().is_near(0.1587, 0.01)
  expect finding("sqrt(-x^2)", [(0.0, 1.0)]) == :breaks
}

test "the measurement that's blamed is the one that bends, and not the largest" {
  expect most_bent(budget_of("a + b^2", [(1.0, 3.0), (1.0, 1.0)])) == 1
  expect most_bent(budget_of("a b", [(1.0, 1.0), (1.0, 1.0)])) is none
}
