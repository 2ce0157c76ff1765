// Has a model work in SI base units, if its units fit. All that's typed and shown keeps its own
// unit.
import ../formula/evaluate { typed_noise }
import ../rules/model { Input, Model }
import ../rules/rounding { round_to_figures, round_within }
import ../units/dimension { Dimension }
import ../units/fit { Quantity, dimension_of }
import ../units/unit { Unit, read_unit }
import ./outcome { Obstacle }

const freezing_point = 273.15

pub fn convert(take model: Model) -> Model fails Obstacle {
  units = model.measurements.map(measurement => read_unit(measurement.unit) catch _ {
    fail Obstacle.unit(measurement.name)
  })

  wanted = read_unit(model.unit) catch _ { fail Obstacle.result_unit }
  given = List.filled_by(units.size, i => Quantity {
    name: model.measurements[i].name,
    dimension: units[i].dimension,
  })

  found = dimension_of(model.expression, given) catch misfit {
    fail Obstacle.misfit(misfit.message)
  }

  if model.unit.is_blank() {
    model.unit = found.in_base_units()
  } else {
    check_result_unit(model.unit, wanted, found)
  }

  for i, edit measurement in model.measurements {
    measurement.converted = in_base_units(measurement.value, units[i])
  }

  model.scale = wanted.scale
  model.angles = :radians
  model
}

fn check_result_unit(typed: Str, wanted: Unit, found: Dimension) {
  if not found.is_like(wanted.dimension) {
    fail Obstacle.misfit(
      "The result's unit doesn't fit: the formula gives {found.in_words()}, which can't be shown in {typed}. Change the unit, or leave it blank."
    )
  }

  if wanted.is_celsius_alone() {
    fail Obstacle.misfit(
      "A result in {typed} could be a temperature or a difference of two. Use K for the result's unit."
    )
  }
}

// Floats would make 0.75 in and 19.05 mm differ in their last place, so the product is moved to the
// shortest number that it could be on paper. Then the formula gets one float from either.
fn in_base_units(value: F64, unit: Unit) -> Input fails Obstacle {
  zero = if unit.is_celsius_alone() { freezing_point } else { 0.0 }
  if unit.scale == 1.0 and zero == 0.0 {
    return Input { value, scale: 1.0, noise: typed_noise(value) }
  }

  product = value * unit.scale
  (rough, doubt) = (product + zero, 2.0 * F64.epsilon() * (product.abs() + zero))
  if not (rough.abs() + doubt).is_finite() { fail Obstacle.breakdown(:too_large) }
  tidy = round_within(rough, rough - doubt, rough + doubt)

  // A short number that comes from another is no accident, and is as good as one that was typed.
  is_sure = [value, tidy].all(number => round_to_figures(number, 12) == number)
  Input {
    value: tidy,
    scale: unit.scale,
    noise: if is_sure { typed_noise(tidy) } else { 2.0 * doubt },
  }
}
