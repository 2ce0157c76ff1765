// Errors for a simulation, as a Latin hypercube. Each measurement gets an evenly spread sample of
// the normal distribution, in its own random order. Plain random draws would leave the last figure
// of a simulated range to chance, even for a formula with one measurement.
import math
import random

// Returns a list of `trials` errors for each measurement, in units of its uncertainty.
pub fn standard_errors(measurements: Size, trials: Size) -> List<List<F64>> {
  // The seed is fixed, so that the same numbers always get the same verdict.
  var generator = random.new(1)
  var columns = List.filled(measurements, normal_scores(trials))
  for edit column in columns { generator.shuffle(edit column) }
  columns
}

// The middles of `count` equally likely slices of the normal distribution.
fn normal_scores(count: Size) -> List<F64> {
  require count % 2 == 0

  var scores = List<F64>(), score = 0.0
  for slice in 0..count / 2 {
    area = (F64(slice) + 0.5) / F64(count)

    // Newton's method needs few steps, since it starts from the score before.
    for _ in 0..4 {
      density = (-score * score / 2.0).exp() / math.tau.sqrt()
      score += (area - (score / 2.0.sqrt()).erf() / 2.0) / density
    }

    scores.extend([score, -score])
  }

  scores
}

test "the errors are normal, and each measurement's are independent of another's" {
  errors = standard_errors(2, 20_000)
  expect errors[0].count(error => error > 1.96) == 500
    and errors[1].count(error => error < -1.0) == 3173
  expect (math.dot(errors[0], errors[0]) / 20_000.0).is_near(1.0, 0.001)
  expect (math.dot(errors[0], errors[1]) / 20_000.0).is_near(0.0, 0.02)
}
