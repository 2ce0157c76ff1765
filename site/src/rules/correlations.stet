// How the errors of measurements go together.
import math
import ../formula/evaluate { settled }

// `first` and `second` are the positions of two measurements.
pub data Pair { first: Size, second: Size, coefficient: F64 }

// `mixing` is the Cholesky factor of the correlation matrix, which only a possible matrix has.
pub type Correlations { pub readonly pairs: List<Pair>, mixing: List<List<F64>> }
  claim every row in @mixing { row.size == @mixing.size }

const rounding_error = 1e-12

// Returns none if the pairs contradict each other, as when a follows b and b follows c, but a
// opposes c. Such pairs could make a variance negative.
pub fn Correlations.new(count: Size, take pairs: List<Pair>) -> Correlations? {
  var mixing = List.filled(count, List.filled(count, 0.0))
  for i in 0..count { mixing[i][i] = 1.0 }
  for pair in pairs {
    mixing[max(pair.first, pair.second)][min(pair.first, pair.second)] = pair.coefficient
  }

  for row in 0..count {
    for column in 0..=row {
      var rest = mixing[row][column]
      for k in 0..column { rest -= mixing[row][k] * mixing[column][k] }
      factor = if row == column { rest.sqrt() } else { rest / mixing[column][column] }
      mixing[row][column] = if rest.abs() < rounding_error { 0.0 } else { factor }
      if not mixing[row][column].is_finite() { return none }
    }
  }

  Correlations { pairs, mixing }
}

// How many measurements these are for.
pub fn Correlations.count(self) -> Size { @mixing.size }

// Turns independent standard errors into ones that have these correlations.
pub fn Correlations.mix(self, independent: [F64]) -> List<F64> {
  @mixing.map(row => math.dot(row, independent))
}

// The law of propagation of uncertainty. An effect is a sensitivity times an uncertainty.
pub fn Correlations.combine(self, effects: [F64]) -> F64 {
  claim if every effect in effects { effect == 0.0 } { result == 0.0 }

  if effects.all(effect => effect == 0.0) { return 0.0 }

  // Each column of `mixing` is an independent cause of error. Its effects cancel before they're
  // squared, so a small error isn't lost beside two large ones that cancel.
  var total = 0.0
  for cause in 0..effects.size {
    var net = 0.0, gross = 0.0
    for i in cause..effects.size {
      net = settled(net + @mixing[i][cause] * effects[i], gross)

      // The sum carries the rounding of the largest that it has been since it last canceled.
      gross = if net == 0.0 { 0.0 } else { max(gross, net.abs()) }
    }

    total = total.hypot(net)
  }

  total
}

// What the pair adds to the variance, which may be negative.
pub fn Pair.term(self, effects: [F64]) -> F64 {
  2.0 * @coefficient * effects[@first] * effects[@second]
}
