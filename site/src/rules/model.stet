// A formula with everything that's known about its measurements.
import ../formula/evaluate { Angles, Traced, evaluate, typed_noise }
import ../formula/tree { Expression }
import ./correlations { Correlations }
import ./own_unit { OwnUnit }

// A measurement as the formula gets it. `value` moves by `scale` for each unit that it was
// typed in, and `noise` is how far floats may have it from what was typed.
pub data Input { value: F64, scale: F64, noise: F64 }

// `uncertainty` is a standard uncertainty. It and `value` are in `unit`, which is only a label
// unless the measurement has been `converted` to SI base units. `own` is the uncertainty as it was
// typed, if that was with a unit of its own.
pub data Measurement {
  name: Text,
  value: F64,
  uncertainty: F64,
  unit: Text = "",
  converted: Input? = none,
  own: OwnUnit? = none,
}

pub fn Measurement.input(self) -> Input {
  @converted else Input { value: @value, scale: 1.0, noise: typed_noise(@value) }
}

// Rounds a new uncertainty in the unit that it will be shown in, and gives that as a bare number.
pub fn Measurement.round_as_shown(self, bare: F64, round: fn(F64) -> F64) -> F64 {
  own = @own else return round(bare)
  amount = own.from_bare(bare)
  if amount.is_finite() { own.to_bare(round(amount)) } else { amount }
}

// A new uncertainty in the unit of the present one, unless it's too fine for a float in that.
pub fn Measurement.as_shown(self, bare: F64) -> (F64, Str) {
  claim if bare != 0.0 { result.0 != 0.0 }

  if @own is some(own) and own.from_bare(bare) != 0.0 { return (own.from_bare(bare), own.unit) }
  (bare, @unit)
}

// `unit` is the one that the result is shown in. Where units are converted, it has a name even if
// its field is blank, and `scale` is its size in SI base units.
pub data Model {
  expression: Expression,
  angles: Angles,
  measurements: List<Measurement>,
  correlations: Correlations,
  unit: Text = "",
  scale: F64? = none,
} where correlations.count() == measurements.size

pub spec fn Model.uncertainties(self) -> [F64] {
  @measurements.map(measurement => measurement.uncertainty)
}

// The result if each measurement were off by so many of its own uncertainties.
pub fn Model.result_at(self, errors: [F64]) -> Traced {
  inputs = List.filled_by(@measurements.size, i => {
    input = @measurements[i].input()
    offset = errors[i] * @measurements[i].uncertainty * input.scale
    value = input.value + offset
    Traced { value, noise: min(offset.abs(), value.abs() * F64.epsilon()) }
  })

  found = evaluate(@expression, inputs, @angles)
  scale = @scale else return found
  value = found.value / scale
  Traced { value, noise: found.noise / scale + value.abs() * F64.epsilon() }
}

pub fn Model.result(self) -> Traced { @result_at(@measurements.map(_ => 0.0)) }

// What turns the formula's slope into the result's units for each of the measurement's.
pub fn Model.unit_ratio(self, position: Size) -> F64 {
  @measurements[position].input().scale / (@scale else 1.0)
}

// As in "g/cm³ per mm". Units that are only labels give a sensitivity none.
pub fn Model.sensitivity_unit(self, position: Size) -> Text {
  value_unit = @measurements[position].unit
  if @scale is none { return "" }
  if value_unit.is_blank() { @unit } else { "{@unit} per {value_unit}".trim() }
}

// How fast the result changes with one measurement, counting every place where that's used.
pub fn Model.sensitivity(self, position: Size) -> F64 {
  // It's the slope at the measured values, when that measurement moves and no other does.
  spec ratio = @unit_ratio(position)
  claim identical(
    result,
    evaluate(@expression, moving_only(position, @measurements), @angles).slope * ratio,
  )

  // So x + x counts twice, and x + y - x doesn't count at all. No formula has over 400 uses.
  claim if @expression.uses().size <= 400 and @expression.net_uses(position) is some(net) {
    if ratio.is_finite() { result == F64(net) * ratio }
  }

  claim if @expression.is_minus_itself() { result == 0.0 or result.is_nan() }

  var inputs = @measurements.map(measurement => Traced { value: measurement.input().value })
  inputs[position].slope = 1.0
  evaluate(@expression, inputs, @angles).slope * @unit_ratio(position)
}

spec fn moving_only(position: Size, measurements: [Measurement]) -> [Traced] {
  range_list(0, measurements.size).map(i => Traced {
    value: measurements[i].input().value,
    slope: if i == position { 1.0 } else { 0.0 },
  })
}
