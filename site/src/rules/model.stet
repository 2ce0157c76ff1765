// A formula with everything that's known about its measurements.
import ../formula/evaluate { Angles, Traced, evaluate }
import ../formula/tree { Expression }
import ./correlations { Correlations }

// `uncertainty` is a standard uncertainty, and `unit` is only a label.
pub data Measurement { name: Text, value: F64, uncertainty: F64, unit: Text = "" }

pub data Model {
  expression: Expression,
  angles: Angles,
  measurements: List<Measurement>,
  correlations: Correlations,
}

// The result if each measurement were off by so many of its own uncertainties.
pub fn Model.result_at(self, errors: [F64]) -> Traced {
  inputs = List.filled_by(@measurements.size, i => {
    offset = errors[i] * @measurements[i].uncertainty
    value = @measurements[i].value + offset
    Traced { value, noise: min(offset.abs(), value.abs() * F64.epsilon()) }
  })

  evaluate(@expression, inputs, @angles)
}

pub fn Model.result(self) -> Traced { @result_at(@measurements.map(_ => 0.0)) }

// How fast the result changes with one measurement, counting every place where that's used.
pub fn Model.sensitivity(self, position: Size) -> F64 {
  var inputs = @measurements.map(measurement => Traced { value: measurement.value })
  inputs[position].slope = 1.0
  evaluate(@expression, inputs, @angles).slope
}
