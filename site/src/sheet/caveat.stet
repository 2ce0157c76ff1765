// Puts into words any reason not to trust a result.
import ../formula/parse { first_number_among }
import ../rules/budget { Budget }
import ../rules/curvature { Simulation, coverage }
import ../rules/rounding { brief, percent, range, with_unit }
import ../units/known { Known }
import ../units/unit { Unit, read_unit }
import ./sheet { Sheet }
import ./underflow

pub table Weight | label: Str {
  warning        | "Warning"
  note           | "Note"
}

pub data Caveat { headline: Text, detail: Text, weight: Weight = :warning }

pub fn Caveat.in_words(self) -> Text { "{@weight.label}: {@headline} {@detail}" }

// All that stands by the result, and so goes into both write-ups.
pub fn caveats_for(sheet: Sheet, budget: Budget, simulation: Simulation) -> List<Caveat> {
  claim result.any(caveat => caveat.weight == :warning)
    == (simulation.finding != :holds
      or budget.is_blurred()
      or sheet.has_mislabeled_result()
      or by_hand(sheet, budget, :percent, [100.0]) is not none
      or by_hand(sheet, budget, :degree, [90.0, 180.0, 360.0]) is not none)

  unit = budget.model.unit
  var caveats = List<Caveat>()
  if about_the_label(sheet) is some(warning) { caveats.push(warning) }
  if about_percent_twice(sheet, budget) is some(warning) { caveats.push(warning) }
  if about_degrees_twice(sheet, budget) is some(warning) { caveats.push(warning) }
  if about_the_figures(budget, simulation, unit) is some(warning) {
    caveats.push(warning)
  } else if about_a_doubtful_zero(budget, unit) is some(note) {
    caveats.push(note)
  }

  if about_underflow(sheet, budget) is some(note) { caveats.push(note) }
  if about_celsius(sheet, budget) is some(note) { caveats.push(note) }
  caveats
}

fn about_the_label(sheet: Sheet) -> Caveat? {
  if not sheet.has_mislabeled_result() { return none }
  (chosen, other) =
    (sheet.angles.name, if sheet.angles == :radians { "degrees" } else { "radians" })
  Caveat {
    headline: "This result may be in {chosen}, although it's labeled as {other}.",
    detail: "Units are only labels, so choose {other} for the angles, or change the unit.",
  }
}

fn about_percent_twice(sheet: Sheet, budget: Budget) -> Caveat? {
  _ = try by_hand(sheet, budget, :percent, [100.0])
  Caveat {
    headline: "A percentage may be converted twice.",
    detail: "The page already takes 1% as 0.01, so the formula needs no 100 for that.",
  }
}

fn about_degrees_twice(sheet: Sheet, budget: Budget) -> Caveat? {
  number = try by_hand(sheet, budget, :degree, [90.0, 180.0, 360.0])
  Caveat {
    headline: "An angle may be converted twice.",
    detail: "The page already converts degrees, and takes the formula's {brief(number)} as a pure number, or as radians.",
  }
}

// The formula's first of these numbers, with which people convert a unit that the page converts
// too.
fn by_hand(sheet: Sheet, budget: Budget, unit: Known, numbers: [F64]) -> F64? {
  if not sheet.converts_units { return none }
  number = try first_number_among(sheet.formula, numbers)
  typed = budget.model.measurements.map(measurement => measurement.unit) + [sheet.unit]
  if typed.any(text => as_converted(text).parts.has(unit)) { number } else { none }
}

fn about_celsius(sheet: Sheet, budget: Budget) -> Caveat? {
  if not sheet.converts_units { return none }
  in_kelvins = budget.model.measurements
    .filter(measurement => as_converted(measurement.unit).is_celsius_alone())
    .map(measurement => "{measurement.name} is {brief(measurement.input().value, figures: 15)} K")
  if in_kelvins.is_empty() { return none }
  Caveat {
    headline: "A measurement in °C is taken as a temperature.",
    detail: "So {in_kelvins.join(" and ")}. A difference of temperatures should be typed in K.",
    weight: :note,
  }
}

fn as_converted(unit: Str) -> Unit {
  read_unit(unit) catch _ { panic("a unit that was converted can be read") }
}

fn about_the_figures(budget: Budget, simulation: Simulation, unit: Str) -> Caveat? {
  claim (result is none) == (simulation.finding == :holds and not budget.is_blurred())

  simulated = "The simulated 95% range is {simulated_range(budget, simulation, unit)}."
  match simulation.finding {
    :holds if budget.is_blurred() => Caveat {
      headline: "The last figures of this result may be wrong.",
      detail: "It needs more than the 16 figures that the arithmetic keeps. Look for a small difference between large numbers.",
    }
    :holds => none
    :curves => Caveat {
      headline: "The formula curves too much for a plus-or-minus.",
      detail: simulated,
    }
    :is_flat => Caveat {
      headline: "The uncertainty isn't really zero.",
      detail: "The formula has no slope at these values, but curves away from them. {simulated}",
    }
    :breaks => Caveat {
      headline: "The formula breaks down within these uncertainties.",
      detail: "It had no answer in {percent(simulation.failure_rate())} of simulated experiments.",
    }
  }
}

fn about_a_doubtful_zero(budget: Budget, unit: Str) -> Caveat? {
  is_doubtful = budget.value == 0.0 and budget.uncertainty == 0.0 and budget.most_hidden() > 0.0
  if not is_doubtful { return none }
  Caveat {
    headline: "This is zero as far as arithmetic to 16 figures can tell.",
    detail: "It could miss anything below about {with_unit(brief(budget.most_hidden(), figures: 1), unit)}.",
    weight: :note,
  }
}

fn about_underflow(sheet: Sheet, budget: Budget) -> Caveat? {
  subject = match (
    underflow.hides_result(sheet, budget),
    underflow.hides_uncertainty(sheet, budget),
  ) {
    (true, true) => "This result and its uncertainty are"
    (true, false) => "This result is"
    (false, true) => "This uncertainty is"
    (false, false) => return none
  }

  Caveat {
    headline: "{subject} too small for the arithmetic.",
    detail: "Anything below about 1e-323, at any step, is taken as zero although it isn't.",
    weight: :note,
  }
}

pub fn simulated_range(budget: Budget, simulation: Simulation, unit: Str) -> Text {
  if simulation.deviations.is_empty() { return "undefined" }
  with_unit(range(budget.value + simulation.low, budget.value + simulation.high), unit)
}

pub fn approximate_range(budget: Budget, unit: Str) -> Text {
  reach = coverage * budget.uncertainty
  with_unit(range(budget.value - reach, budget.value + reach), unit)
}
