// Turns a sheet into its budget, or says what's in the way.
import ../formula/parse { is_name_minus_itself, parse, right_side }
import ../formula/tokens
import ../rules/budget { Breakdown, Budget }
import ../rules/correlations { Correlations, Pair }
import ../rules/model { Measurement, Model }
import ../rules/rounding { report }
import ./conversion { convert, units_fit }
import ./fields
import ./sheet { Sheet }
import ./spread { read_uncertainty }

pub type Obstacle =
  | no_formula
  | bad_formula
  | value(name: Text)
  | uncertainty(name: Text)
  | coefficient(first: Text, second: Text)
  | contradiction
  | unit(name: Text)
  | result_unit
  | misfit(message: Text)
  | breakdown(Breakdown)

pub type Outcome = ready(Budget) | blocked(Obstacle)

pub fn work_out(sheet: Sheet) -> Outcome {
  // The budget is of the formula that was typed, and has one measurement for each of its names.
  claim if result is :ready(budget) {
    parse(sheet.formula) returns formula
      and identical(budget.model.expression, formula.expression)
      and budget.model.measurements.size == formula.names.list.size
      and every i, name in formula.names.list { budget.model.measurements[i].name == name }
  }

  // Whatever else is on the sheet, the only answer that x - x can have is 0 ± 0.
  claim if result is :ready(budget)
      and is_name_minus_itself(right_side(tokens.split(sheet.formula))) {
    budget.value == 0.0 and budget.uncertainty == 0.0
  }

  // Each uncertainty is the one that's read from its field, and keeps the rules for a
  // plus-or-minus. It has no unit of its own unless its value has one.
  claim if result is :ready(budget) {
    every measurement in budget.model.measurements {
      spec entry = sheet.entry(measurement.name)
      read_uncertainty(entry, sheet.converts_units) returns spread
        and identical(measurement.uncertainty, spread.amount)
        and identical(measurement.own, spread.own)
        and spread.is_sound(entry.uncertainty, entry.unit)
        and (if entry.unit.is_blank() { measurement.own is none })
    }
  }

  // With conversion on, no result comes from units that don't fit.
  claim if result is :ready(budget) and sheet.converts_units {
    spec typed = budget.model.measurements
    (every measurement in typed {
      measurement.unit == sheet.entry(measurement.name).unit.trim()
    }) and units_fit(budget.model.expression, typed, sheet.unit.trim())
  }

  // With it off, nothing is converted, and angles are as they were chosen.
  claim if result is :ready(budget) and not sheet.converts_units {
    budget.model.scale is none
      and budget.model.angles == sheet.angles
      and every measurement in budget.model.measurements {
        measurement.converted is none and measurement.own is none
      }
  }

  model = read_model(sheet) catch obstacle { return :blocked(obstacle) }
  budget = Budget(model) catch breakdown { return :blocked(:breakdown(breakdown)) }
  :ready(budget)
}

// A line by which to tell one sheet from another that has the same formula.
pub fn summary(sheet: Sheet) -> Text {
  :ready(budget) = work_out(sheet) else return "Unfinished"
  report(budget.value, budget.uncertainty, sheet.figures).with_unit(budget.model.unit)
}

pub fn Obstacle.message(self) -> Text {
  match self {
    :no_formula => "Type a formula to begin."
    :bad_formula => "The formula can't be read yet."
    :value(name) => "{name} needs a value."
    :uncertainty(name) => "{name} needs an uncertainty. If it's exact, enter 0."
    :coefficient(a, b) => "The correlation of {a} and {b} needs a number between −1 and 1."
    :contradiction => "These correlations contradict each other: no real measurements could have them all. A pair that isn't listed counts as 0."
    :unit(name) => "The unit of {name} can't be converted."
    :result_unit => "The result's unit can't be converted."
    :misfit(message) => message
    :breakdown(:no_value) => "The formula has no answer at these values. Look for a division by zero, the root or logarithm of a negative number, or a huge power."
    :breakdown(:no_slope(name)) => "The formula has no finite slope at this value of {name}, so its uncertainty can't be carried through."
    :breakdown(:too_large) => "These numbers are too large to work with. Try larger units."
  }
}

fn read_model(sheet: Sheet) -> Model fails Obstacle {
  if sheet.formula.is_blank() { fail Obstacle.no_formula }
  formula = parse(sheet.formula) catch _ { fail Obstacle.bad_formula }
  measurements = formula.names.list.map(name => read_measurement(sheet, name))
  correlations = read_correlations(sheet, formula.names.list)
  model = Model {
    expression: formula.expression,
    angles: sheet.angles,
    measurements,
    correlations,
    unit: sheet.unit.trim(),
  }

  if not sheet.converts_units { return model }
  converted = convert(model)

  // For `work_out`'s claim that the units fit: converting leaves each as it was typed.
  prove every i, typed in model.measurements {
    converted.measurements[i].name == typed.name and converted.measurements[i].unit == typed.unit
  }

  converted
}

fn read_measurement(sheet: Sheet, name: Str) -> Measurement fails Obstacle {
  claim if succeeds { result.name == name }

  entry = sheet.entry(name)
  value = fields.number(entry.value) catch _ { fail Obstacle.value(name) }
  spread = read_uncertainty(entry, sheet.converts_units) catch complaint {
    if complaint == :waits_for_unit { fail Obstacle.unit(name) }
    fail Obstacle.uncertainty(name)
  }

  Measurement { name, value, uncertainty: spread.amount, unit: entry.unit.trim(), own: spread.own }
}

fn read_correlations(sheet: Sheet, names: [Text]) -> Correlations fails Obstacle {
  pairs = sheet.active_links().map(link => {
    coefficient = fields.coefficient(link) catch _ {
      fail Obstacle.coefficient(link.first, link.second)
    }

    (some(first), some(second)) = (names.find(link.first), names.find(link.second))
      else panic("an active link joins two of the formula's names")
    Pair { first, second, coefficient }
  })

  Correlations(names.size, pairs) else fail Obstacle.contradiction
}
