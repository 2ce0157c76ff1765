// A formula with everything that's known about its measurements.
import ../formula/evaluate { Angles, Traced, evaluate }
import ../formula/tree { Expression }
import ./correlations { Correlations }

// `uncertainty` is a standard uncertainty, and `unit` is only a label.
pub data Measurement { name: Text, value: F64, uncertainty: F64, unit: Text = "" }

pub data Model {
  expression: Expression,
  angles: Angles,
  measurements: List<Measurement>,
  correlations: Correlations,
} where correlations.count() == measurements.size

pub spec fn Model.uncertainties(self) -> [F64] {
  @measurements.map(measurement => measurement.uncertainty)
}

// The result if each measurement were off by so many of its own uncertainties.
pub fn Model.result_at(self, errors: [F64]) -> Traced {
  inputs = List.filled_by(@measurements.size, i => {
    offset = errors[i] * @measurements[i].uncertainty
    value = @measurements[i].value + offset
    Traced { value, noise: min(offset.abs(), value.abs() * F64.epsilon()) }
  })

  evaluate(@expression, inputs, @angles)
}

pub fn Model.result(self) -> Traced { @result_at(@measurements.map(_ => 0.0)) }

// How fast the result changes with one measurement, counting every place where that's used.
pub fn Model.sensitivity(self, position: Size) -> F64 {
  // It's the slope at the measured values, when that measurement moves and no other does.
  claim identical(
    result,
    evaluate(@expression, moving_only(position, @measurements), @angles).slope,
  )

  // So x + x counts twice, and x + y - x doesn't count at all. No formula has over 400 uses.
  claim if @expression.uses().size <= 400 and @expression.net_uses(position) is some(net) {
    result == F64(net)
  }

  claim if @expression.is_minus_itself() { result == 0.0 or result.is_nan() }

  var inputs = @measurements.map(measurement => Traced { value: measurement.value })
  inputs[position].slope = 1.0
  evaluate(@expression, inputs, @angles).slope
}

spec fn moving_only(position: Size, measurements: [Measurement]) -> [Traced] {
  range_list(0, measurements.size)
    .map(i => Traced { value: measurements[i].value, slope: if i == position { 1.0 } else { 0.0 } })
}
