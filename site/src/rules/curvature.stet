// The usual approximation treats a formula as straight. This checks it by simulating the experiment
// many times, with normal errors, and comparing the ranges that hold 95% of the results.
import math
import sorted
import ./budget { Budget }
import ./sampling

pub const trials = 20_000

// 95% of a normal distribution is within this many uncertainties of its middle.
pub const coverage = 1.96

// An end of the range may be off by this fraction of its distance from the middle. Chance alone
// moves it by a tenth as much.
pub const tolerance = 0.1

// The formula may have no answer in this fraction of the trials.
const tolerated_failures = 0.005

// `is_flat` is when the approximation sees no uncertainty at all, although the results do vary.
pub type Finding = holds | curves | is_flat | breaks

// A deviation is how far a trial's result is from the budget's. Trials with no answer have none.
// 95% of the deviations are from `low` to `high`.
pub data Simulation { deviations: List<F64>, low: F64, high: F64, finding: Finding }

pub fn simulate(budget: Budget) -> Simulation {
  independent = sampling.standard_errors(budget.effects.size, trials)
  var deviations = List<F64>()
  for trial in 0..trials {
    errors = budget.model.correlations.mix(independent.map(column => column[trial]))
    if deviation(budget, errors) is some(found) { deviations.push(found) }
  }

  ends = sorted.quantiles(deviations, [0.025, 0.975]) else [0.0, 0.0]
  finding = judge(budget.uncertainty, ends[0], ends[1], trials - deviations.size)
  Simulation { deviations, low: ends[0], high: ends[1], finding }
}

pub fn Simulation.failure_rate(self) -> F64 { F64(trials - @deviations.size) / F64(trials) }

fn judge(uncertainty: F64, low: F64, high: F64, failures: Int) -> Finding {
  if F64(failures) > tolerated_failures * F64(trials) { return :breaks }
  reach = coverage * uncertainty
  if max((low + reach).abs(), (high - reach).abs()) <= tolerance * reach { return :holds }
  if uncertainty == 0.0 { :is_flat } else { :curves }
}

// The deviation when one measurement is off by `error` of its uncertainties, and the rest are
// right.
pub fn deviation_along(budget: Budget, position: Size, error: F64) -> F64? {
  deviation(budget, List.filled_by(budget.effects.size, i => if i == position {
    error
  } else {
    0.0
  }))
}

// The measurement along which the formula strays furthest from its tangent. There's none if it's
// nearly straight along each, as a product is, which curves only when several are off at once.
pub fn most_bent(budget: Budget) -> Size? {
  bends = List.filled_by(
    budget.effects.size,
    i => max(bend(budget, i, -coverage), bend(budget, i, coverage)),
  )
  worst = try bends.max()
  if worst > tolerance * coverage * budget.uncertainty / 2.0 { bends.find(worst) } else { none }
}

fn bend(budget: Budget, position: Size, error: F64) -> F64 {
  actual = deviation_along(budget, position, error) else return F64.infinity()
  (actual - budget.effects[position] * error).abs()
}

fn deviation(budget: Budget, errors: [F64]) -> F64? {
  result = budget.model.result_at(errors)
  actual = result.value - budget.value
  if not actual.is_finite() or actual.abs() > 1e305 { return none }

  // A difference that the rounding of floats can explain isn't a curve.
  straight = if budget.uncertainty == 0.0 { 0.0 } else { math.dot(budget.effects, errors) }
  noise = 2.0 * result.noise + budget.noise
  if noise.is_finite() and actual.is_near(straight, noise) { straight } else { actual }
}
