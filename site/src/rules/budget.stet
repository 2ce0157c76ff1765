// The uncertainty budget: the result, its uncertainty, and where that comes from.
import ../formula/evaluate { scaled }
import ./correlations { Pair }
import ./model { Model }
import ./rounding { round_to_figures }

// Each list has an item for each measurement. An effect is how far the result moves when the
// measurement is too high by its uncertainty. `noise` is about how far floats may have moved the
// value.
pub type Budget {
  pub readonly model: Model,
  pub readonly value: F64,
  pub readonly uncertainty: F64,
  pub readonly noise: F64,
  pub readonly sensitivities: List<F64>,
  pub readonly effects: List<F64>,
}
  claim @sensitivities.size == @model.measurements.size
  claim identical(@effects, effects_for(@sensitivities, @model.uncertainties()))
  claim if @model.correlations.combine(@effects) returns combined {
    identical(@uncertainty, combined)
  }

// What's exact or has no sensitivity has no effect, even if the other factor is undefined.
spec fn effects_for(slopes: [F64], uncertainties: [F64]) -> [F64] {
  range_list(0, min(slopes.size, uncertainties.size))
    .map(i => if slopes[i] == 0.0 or uncertainties[i] == 0.0 {
      0.0
    } else {
      uncertainties[i] * slopes[i]
    })
}

// The result's uncertainty, worked out afresh as if these had been typed for the measurements.
pub spec fn Budget.redone_with(self, uncertainties: [F64]) -> F64 {
  @model.correlations.combine(effects_for(@sensitivities, uncertainties))
}

pub spec fn Budget.redone_with_one(self, position: Size, uncertainty: F64) -> F64 {
  @redone_with(@model.uncertainties().with_item_at(position, uncertainty))
}

pub type Breakdown = no_value | no_slope(name: Text) | too_large

// This leaves room to work out and draw several uncertainties on each side of a result.
const largest_result = 1e300

pub fn Budget.new(take model: Model) -> Budget fails Breakdown {
  // Each measurement has one sensitivity, which is the model's.
  claim if succeeds {
    identical(result.model, old model)
      and result.sensitivities.size == result.model.measurements.size
      and every i, slope in result.sensitivities { identical(slope, result.model.sensitivity(i)) }
  }

  claim if succeeds {
    identical(result.uncertainty, result.redone_with(result.model.uncertainties()))
  }

  // When every measurement cancels, the uncertainty is exactly zero, whatever their own are.
  claim if succeeds and every slope in result.sensitivities { slope == 0.0 } {
    result.uncertainty == 0.0
  }

  // Anything that's subtracted from itself is exactly 0 ± 0, if it has an answer at all.
  claim if succeeds and model.expression.is_minus_itself() {
    result.value == 0.0 and result.uncertainty == 0.0
  }

  center = model.result()
  if not center.value.is_finite() { fail Breakdown.no_value }
  prove if model.expression.is_minus_itself() { center.value == 0.0 }  // It isn't undefined.

  sensitivities = List.filled_by(model.measurements.size, i => model.sensitivity(i))
  effects = List.filled_by(
    sensitivities.size,
    i => effect_of(sensitivities[i], model.measurements[i].uncertainty),
  )
  if effects.find_where(effect => effect.is_nan() or effect.abs() > largest_result) is some(i) {
    if sensitivities[i].is_finite() { fail Breakdown.too_large }
    fail Breakdown.no_slope(model.measurements[i].name)
  }

  // An undefined slope was just refused, unless its measurement is exact.
  prove if model.expression.is_minus_itself() {
    every effect in effects { effect == 0.0 }
  }

  uncertainty = model.correlations.combine(effects)
  if max(center.value.abs(), uncertainty) > largest_result { fail Breakdown.too_large }

  // Floats make 0.1 x + 0.2 x - 0.3 x a little more than the zero that it is. A value that small
  // is only kept if its uncertainty is fine enough to show it.
  noise = center.noise + noise_of_values(model, sensitivities)
  is_residue = noise.is_finite()
    and center.value.abs() <= noise
    and (uncertainty == 0.0 or noise < uncertainty * 1e-6)
  value = if is_residue { 0.0 } else { center.value }
  Budget { model, value, uncertainty, noise, sensitivities, effects }
}

// A value is only rounded to a float once, so that error cancels wherever its measurement does.
fn noise_of_values(model: Model, sensitivities: [F64]) -> F64 {
  var noise = 0.0
  for i, slope in sensitivities {
    input = model.measurements[i].input()
    if slope.is_finite() { noise += slope.abs() * (input.noise / input.scale) }
  }

  noise
}

fn effect_of(sensitivity: F64, uncertainty: F64) -> F64 {
  claim if sensitivity == 0.0 or sensitivity.is_nan() { result == 0.0 or result.is_nan() }

  if sensitivity == 0.0 { 0.0 } else { scaled(uncertainty, sensitivity) }
}

// Whether floats may have moved the value by a tenth of its uncertainty, or within the ten figures
// that an exact result is given. Zero has no figures to lose.
pub fn Budget.is_blurred(self) -> Bool {
  if @uncertainty > 0.0 { return @noise > 0.1 * @uncertainty }
  @value != 0.0 and @noise > 1e-10 * @value.abs()
}

// The most that a value of zero may stand for. It was within its noise of both zero and the truth.
pub fn Budget.most_hidden(self) -> F64 { 2.0 * @noise }

// A fraction that's to be shown. Each unit that's converted leaves its own trace in the last
// figures, which mustn't tip a half or break a tie. A formula can magnify that trace, so only 10
// figures are kept. That's still far more than are shown.
pub fn Budget.steadied(self, fraction: F64) -> F64 {
  if @model.scale is none or not fraction.is_finite() { return fraction }
  round_to_figures(fraction, 10)
}

// A measurement's fraction of the variance. These and the pairs' shares add up to 1.
pub fn Budget.share(self, position: Size) -> F64 {
  if @uncertainty == 0.0 { 0.0 } else { @steadied((@effects[position] / @uncertainty).powi(2)) }
}

pub fn Budget.share_of_pair(self, pair: Pair) -> F64 {
  if @uncertainty == 0.0 { return 0.0 }
  @steadied(pair.term(@effects.map(effect => effect / @uncertainty)))
}

// The result's uncertainty if one measurement had another, and all else stayed the same.
pub fn Budget.uncertainty_if(self, position: Size, uncertainty: F64) -> F64 {
  claim identical(result, @redone_with_one(position, uncertainty))

  var effects = copy @effects
  effects[position] = effect_of(@sensitivities[position], uncertainty)
  @model.correlations.combine(effects)
}

// The result's uncertainty if every measurement kept only this fraction of its own.
pub fn Budget.uncertainty_if_scaled(self, fraction: F64) -> F64 {
  spec smaller = @model.uncertainties().map(present => fraction * present)
  claim identical(result, @redone_with(smaller))

  effects = List.filled_by(
    @effects.size,
    i => effect_of(@sensitivities[i], fraction * @model.measurements[i].uncertainty),
  )
  prove identical(effects, effects_for(@sensitivities, smaller))
  @model.correlations.combine(effects)
}

pub fn Budget.uncertainty_if_halved(self, position: Size) -> F64 {
  @uncertainty_if(position, @model.measurements[position].uncertainty / 2.0)
}

// The measurement that it would help most to make twice as precise, or all those that tie. It
// needn't be the one with the largest share, whose error may be canceling another's.
pub fn Budget.most_worth_retaking(self) -> List<Size> {
  outcomes = List.filled_by(@effects.size, i => @uncertainty_if_halved(i))
  best = outcomes.min() else return []
  tie = @uncertainty * 1e-9

  var winners = List<Size>()
  for position, outcome in outcomes {
    if outcome <= best + tie and outcome < @uncertainty - tie { winners.push(position) }
  }

  winners
}
