// Looks for units that may not mean what she thinks. caveat.stet puts what's found into words.
import ../formula/tokens
import ../rules/budget { Budget }
import ../rules/model { Measurement }
import ../units/known { Known }
import ../units/unit { Unit, read_unit }
import ./sheet { Sheet }

// While units are only labels, an angle that's labeled in the other unit would silently be misread.
pub fn mislabeled_measurement(sheet: Sheet) -> Text? {
  sheet.names().first_where(name => is_other_angle_unit(sheet, sheet.entry(name).unit))
}

pub fn has_mislabeled_result(sheet: Sheet) -> Bool {
  is_other_angle_unit(sheet, sheet.unit) and gives_an_unconverted_angle(sheet.formula)
}

fn is_other_angle_unit(sheet: Sheet, typed: Str) -> Bool {
  if sheet.converts_units { return false }
  unit = typed.trim().lower_ascii()
  match sheet.angles {
    :radians => unit is "°" | "deg" | "degree" | "degrees"
    :degrees => unit is "rad" | "radian" | "radians"
  }
}

// Whether there's an inverse trigonometric function, and no pi that might convert its angle.
fn gives_an_unconverted_angle(formula: Str) -> Bool {
  kinds = tokens.split(formula).map(token => token.kind)
  kinds.any(kind => kind is :function(:asin | :acos | :atan)) and not kinds.has(:pi)
}

// People convert `unit` by hand with `numbers`. This is the formula's first of those, if the page
// converts that unit too.
pub fn number_that_converts_twice(
  sheet: Sheet,
  budget: Budget,
  unit: Known,
  numbers: [F64],
) -> F64? {
  if not sheet.converts_units { return none }
  number = try first_number_among(sheet.formula, numbers)
  typed = budget.model.measurements.map(measurement => measurement.unit) + [sheet.unit]
  if typed.any(text => as_converted(text).parts.has(unit)) { number } else { none }
}

fn first_number_among(formula: Str, wanted: [F64]) -> F64? {
  for token in tokens.split(formula) {
    if token.kind is :number(number) and wanted.has(number) { return number }
  }

  none
}

// The measurements that were taken as temperatures in °C, although any may be a difference of two.
pub fn celsius_temperatures(sheet: Sheet, budget: Budget) -> List<Measurement> {
  if not sheet.converts_units { return [] }
  budget.model.measurements.filter(measurement => as_converted(measurement.unit).is_celsius_alone())
}

fn as_converted(unit: Str) -> Unit {
  read_unit(unit) catch _ { panic("a unit that was converted can be read") }
}
