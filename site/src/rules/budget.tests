import ./helpers { budget_of }
import ./plain { experiments }

test "a density's budget agrees with one worked out by hand" {
  // The relative uncertainties are 3% and 4%, which make 5%.
  budget = budget_of("m / V", [(10.0, 0.3), (5.0, 0.2)])
  expect budget.value == 2.0 and budget.uncertainty.is_near(0.1, 1e-15)
  expect budget.sensitivities == [0.2, -0.4]
  expect budget.share(0).is_near(0.36, 1e-12) and budget.share(1).is_near(0.64, 1e-12)
  expect budget.most_worth_retaking() == [1]
}

test "a measurement minus itself is exactly certain" (value: F64, uncertainty: F64) {
  if not value.is_finite() or not uncertainty.is_finite() { return }
  budget = budget_of("x - x", [(value, uncertainty.abs())])
  expect budget.value == 0.0 and budget.uncertainty == 0.0
}

test "one measurement used twice isn't two that look alike" {
  expect budget_of("x + x", [(5.0, 1.0)]).uncertainty == 2.0
  expect budget_of("x + y", [(5.0, 1.0), (5.0, 1.0)]).uncertainty == 2.0.sqrt()
  expect budget_of("a + b - c", [(0.1, 0.01), (0.2, 0.01), (0.3, 0.01)]).value == 0.0
  expect budget_of("0.1 x + 0.2 x - 0.3 x", [(1.0, 1.0)]).value == 0.0
}

test "a shared error adds up in a sum, and cancels in a difference or a ratio" {
  measured = [(30.0, 0.3), (40.0, 0.4)]
  expect budget_of("a + b", measured, linked: [(0, 1, 1.0)]).uncertainty.is_near(0.7, 1e-12)
  expect budget_of("a / b", measured, linked: [(0, 1, 1.0)]).uncertainty == 0.0

  difference = budget_of("a - b", measured, linked: [(0, 1, 1.0)])
  expect difference.uncertainty.is_near(0.1, 1e-12)
  expect difference.share_of_pair(difference.model.correlations.pairs[0]).is_near(-24.0, 1e-9)
}

test "the resistance in annex H.2 of the GUM comes out as it does there" {
  measured = [(4.999, 0.00320936), (1.04446, 0.00075206), (0.019661, 0.00000947101)]
  budget = budget_of("V cos(phi) / I", measured, linked: [
    (0, 1, 0.8576), (0, 2, -0.3553), (1, 2, -0.6451),
  ])
  expect budget.value.is_near(127.732, 0.0005) and budget.uncertainty.is_near(0.071, 0.0005)
}

test "advice copes with ties, and with errors that cancel" {
  expect budget_of("a + b + c", [(1.0, 2.0), (1.0, 1.0), (1.0, 2.0)]).most_worth_retaking()
    == [0, 2]
  expect budget_of("x - x", [(1.0, 1.0)]).most_worth_retaking() == []
  expect budget_of("2", []).most_worth_retaking() == []

  canceling = budget_of("a - b + c", [(1.0, 5.0), (1.0, 5.0), (1.0, 1.0)], linked: [(0, 1, 1.0)])
  expect canceling.most_worth_retaking() == [2]
}

test "a formula with no value or no slope is refused" {
  expect budget_of("1 / x", [(0.0, 1.0)]) fails Breakdown.no_value
  expect budget_of("ln(x)", [(-1.0, 1.0)]) fails Breakdown.no_value
  expect budget_of("y + sqrt(x)", [(1.0, 1.0), (0.0, 1.0)]) fails Breakdown.no_slope("x")
  expect budget_of("x - y", [(0.0, 1e308), (2.0, 0.0)]) fails Breakdown.too_large
  expect budget_of("x y", [(1e200, 1.0), (1.0, 1e200)]) fails Breakdown.too_large
}

// An exact exponent needs no slope, and a tiny uncertainty isn't squared away to nothing.
expect budget_of("x^n", [(-3.0, 0.5), (2.0, 0.0)]).uncertainty == 3.0
expect budget_of("x", [(1e-200, 1e-201)]).uncertainty == 1e-201

test "a small error survives beside two large ones that cancel" {
  measured = [(1.0, 1.0), (1.0, 1.0), (1.0, 1e-9)]
  expect budget_of("a - b + c", measured, linked: [(0, 1, 1.0)]).uncertainty == 1e-9
}

test "a sensitivity is the sum of the slopes for each use of its measurement" (seed: u64) {
  for experiment in experiments(seed) {
    for position, sensitivity in experiment.budget().sensitivities {
      slopes = experiment.sketch.slopes(position, experiment.values, 1.0)
      expect sensitivity.is_near(slopes.sum(), 1e-14 * slopes.sum(slope => slope.abs()))
    }
  }
}

test "the uncertainty is the textbook's, as it is and with one measurement changed" (seed: u64) {
  for experiment in experiments(seed) {
    (budget, sensitivities) = (experiment.budget(), experiment.sensitivities())
    variance = experiment.variance(sensitivities, experiment.uncertainties)
    expect budget.uncertainty.powi(2).is_near(variance, experiment.tolerance())

    for position in 0..sensitivities.size {
      var changed = copy experiment.uncertainties
      changed[position] *= 0.3
      expect budget.uncertainty_if(position, changed[position])
        .powi(2)
        .is_near(experiment.variance(sensitivities, changed), experiment.tolerance())
    }
  }
}

test "a balance's scale error cancels from a ratio of weighings" {
  measured = [(52.481, 0.52481), (50.127, 0.50127), (2.5, 0.025)]
  budget = budget_of("(a - b) / c", measured, linked: [(0, 1, 1.0), (0, 2, 1.0), (1, 2, 1.0)])
  expect budget.uncertainty == 0.0
}
