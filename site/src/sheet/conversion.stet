// Has a model work in SI base units, if its units fit. All that's typed and shown stays in its
// unit.
import ../formula/evaluate { typed_noise }
import ../formula/tree { Expression }
import ../rules/model { Input, Measurement, Model }
import ../rules/rounding { round_to_figures, round_within }
import ../units/dimension { Dimension, pure_number }
import ../units/fit { Quantity, dimension_of, fits, kind }
import ../units/unit { Unit, read_unit }
import ./outcome { Obstacle }

const freezing_point = 273.15

// Every unit can be read, the formula keeps the rules for fitting, and the result's unit is blank
// or of the formula's kind, and isn't °C alone.
pub spec fn units_fit(
  expression: Expression,
  measurements: [Measurement],
  result_unit: Str,
) -> Bool {
  given = measurements.map(quantity)
  (every measurement in measurements { read_unit(measurement.unit) succeeds })
    and fits(expression, given)
    and read_unit(result_unit) returns wanted
    and (result_unit.is_blank()
      or (kind(expression, given).is_like(wanted.dimension) and not wanted.is_celsius_alone()))
}

spec fn quantity(measurement: Measurement) -> Quantity {
  dimension = if read_unit(measurement.unit) returns unit { unit.dimension } else { pure_number }
  Quantity { name: measurement.name, dimension }
}

pub fn convert(model: Model) -> Model fails Obstacle {
  spec is_fit = units_fit(model.expression, model.measurements, model.unit)
  claim if succeeds { is_fit }
  claim if is_fit { succeeds or fails :breakdown(:too_large) }

  // No typed number is rewritten, and each is scaled by its value's unit.
  claim if succeeds {
    identical(result.expression, model.expression)
      and result.measurements.size == model.measurements.size
      and every i, typed in model.measurements {
        identical(result.measurements[i], Measurement {
          ..typed,
          converted: result.measurements[i].converted,
        })
          and read_unit(typed.unit) returns value_unit
          and identical(result.measurements[i].input().scale, value_unit.scale)
      }
  }

  units = model.measurements.map(measurement => read_unit(measurement.unit) catch _ {
    fail Obstacle.unit(measurement.name)
  })

  wanted = read_unit(model.unit) catch _ { fail Obstacle.result_unit }
  given = List.filled_by(units.size, i => Quantity {
    name: model.measurements[i].name,
    dimension: units[i].dimension,
  })

  prove identical(given, model.measurements.map(quantity))
  found = dimension_of(model.expression, given) catch misfit {
    fail Obstacle.misfit(misfit.message)
  }

  if not model.unit.is_blank() { check_result_unit(model.unit, wanted, found) }

  unit = if model.unit.is_blank() { found.in_base_units() } else { model.unit }
  measurements = List.filled_by(units.size, i => Measurement {
    ..model.measurements[i],
    converted: in_base_units(model.measurements[i].value, units[i]),
  })

  Model { ..model, angles: :radians, measurements, unit, scale: wanted.scale }
}

fn check_result_unit(typed: Str, wanted: Unit, found: Dimension) {
  if not found.is_like(wanted.dimension) {
    fail Obstacle.misfit(
      "The result's unit doesn't fit: the formula gives {found.in_words()}, which can't be shown in {typed}. Change the unit, or leave it blank."
    )
  }

  if wanted.is_celsius_alone() {
    fail Obstacle.misfit(
      "A result in {typed} could be a temperature or a difference of two. Use K for the result's unit."
    )
  }
}

// Floats would make 0.75 in and 19.05 mm differ in their last place, so the product is moved to the
// shortest number that it could be on paper. Then the formula gets one float from either.
fn in_base_units(value: F64, unit: Unit) -> Input fails Obstacle {
  claim if succeeds { identical(result.scale, unit.scale) } else { fails :breakdown(:too_large) }

  zero = if unit.is_celsius_alone() { freezing_point } else { 0.0 }
  if unit.scale == 1.0 and zero == 0.0 {
    return Input { value, scale: 1.0, noise: typed_noise(value) }
  }

  product = value * unit.scale
  (rough, doubt) = (product + zero, 2.0 * F64.epsilon() * (product.abs() + zero))
  if not (rough.abs() + doubt).is_finite() { fail Obstacle.breakdown(:too_large) }
  tidy = round_within(rough, rough - doubt, rough + doubt)

  // A short number that comes from another is no accident, and is as good as one that was typed.
  // Short is 12 figures, as in `rescaled`, since a longer one too often falls within doubt by
  // chance.
  is_sure = [value, tidy].all(number => round_to_figures(number, 12) == number)
  Input {
    value: tidy,
    scale: unit.scale,
    noise: if is_sure { typed_noise(tidy) } else { 2.0 * doubt },
  }
}
