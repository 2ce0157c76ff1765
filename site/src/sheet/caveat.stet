// Puts into words any reason not to trust a result.
import ../rules/budget { Budget }
import ../rules/curvature { Simulation, coverage }
import ../rules/rounding { brief, percent, range, with_unit }
import ./sheet { Sheet }
import ./underflow
import ./unit_checks { celsius_temperatures, has_mislabeled_result, number_that_converts_twice }

pub table Weight | label: Str {
  warning        | "Warning"
  note           | "Note"
}

pub data Caveat { headline: Text, detail: Text, weight: Weight = :warning }

pub fn Caveat.in_words(self) -> Text { "{@weight.label}: {@headline} {@detail}" }

// All that stands by the result, and so goes into both write-ups.
pub fn caveats_for(sheet: Sheet, budget: Budget, simulation: Simulation) -> List<Caveat> {
  claim result.any(caveat => caveat.weight == :warning)
    == (simulation.finding != :holds
      or budget.is_blurred()
      or has_mislabeled_result(sheet)
      or number_that_converts_twice(sheet, budget, :percent, [100.0]) is not none
      or number_that_converts_twice(sheet, budget, :degree, [90.0, 180.0, 360.0]) is not none)

  var caveats = List<Caveat>()
  if about_a_mislabeled_angle(sheet) is some(warning) { caveats.push(warning) }
  if about_percent_twice(sheet, budget) is some(warning) { caveats.push(warning) }
  if about_degrees_twice(sheet, budget) is some(warning) { caveats.push(warning) }

  // Of these three, only the gravest is given.
  if about_a_curve(budget, simulation) is some(warning) {
    caveats.push(warning)
  } else if about_lost_figures(budget) is some(warning) {
    caveats.push(warning)
  } else if about_a_doubtful_zero(budget) is some(note) {
    caveats.push(note)
  }

  if about_underflow(sheet, budget) is some(note) { caveats.push(note) }
  if about_celsius(sheet, budget) is some(note) { caveats.push(note) }
  caveats
}

fn about_a_mislabeled_angle(sheet: Sheet) -> Caveat? {
  if not has_mislabeled_result(sheet) { return none }
  (chosen, other) =
    (sheet.angles.name, if sheet.angles == :radians { "degrees" } else { "radians" })
  Caveat {
    headline: "This result may be in {chosen}, although it's labeled as {other}.",
    detail: "Units are only labels, so choose {other} for the angles, or change the unit.",
  }
}

fn about_percent_twice(sheet: Sheet, budget: Budget) -> Caveat? {
  _ = try number_that_converts_twice(sheet, budget, :percent, [100.0])
  Caveat {
    headline: "A percentage may be converted twice.",
    detail: "The page already takes 1% as 0.01, so the formula needs no 100 for that.",
  }
}

fn about_degrees_twice(sheet: Sheet, budget: Budget) -> Caveat? {
  number = try number_that_converts_twice(sheet, budget, :degree, [90.0, 180.0, 360.0])
  Caveat {
    headline: "An angle may be converted twice.",
    detail: "The page already converts degrees, and takes the formula's {brief(number)} as a pure number, or as radians.",
  }
}

fn about_celsius(sheet: Sheet, budget: Budget) -> Caveat? {
  in_kelvins = celsius_temperatures(sheet, budget)
    .map(measurement => "{measurement.name} is {brief(measurement.input().value, figures: 15)} K")
  if in_kelvins.is_empty() { return none }
  Caveat {
    headline: "A measurement in °C is taken as a temperature.",
    detail: "So {in_kelvins.join(" and ")}. A difference of temperatures should be typed in K.",
    weight: :note,
  }
}

fn about_a_curve(budget: Budget, simulation: Simulation) -> Caveat? {
  claim (result is none) == (simulation.finding == :holds)

  simulated = "The simulated 95% range is {simulated_range(budget, simulation)}."
  match simulation.finding {
    :holds => none
    :curves => Caveat {
      headline: "The formula curves too much for a plus-or-minus.",
      detail: simulated,
    }
    :is_flat => Caveat {
      headline: "The uncertainty isn't really zero.",
      detail: "The formula has no slope at these values, but curves away from them. {simulated}",
    }
    :breaks => Caveat {
      headline: "The formula breaks down within these uncertainties.",
      detail: "It had no answer in {percent(simulation.failure_rate())} of simulated experiments.",
    }
  }
}

fn about_lost_figures(budget: Budget) -> Caveat? {
  claim (result is none) == not budget.is_blurred()

  if not budget.is_blurred() { return none }
  Caveat {
    headline: "The last figures of this result may be wrong.",
    detail: "It needs more than the 16 figures that the arithmetic keeps. Look for a small difference between large numbers.",
  }
}

fn about_a_doubtful_zero(budget: Budget) -> Caveat? {
  is_doubtful = budget.value == 0.0 and budget.uncertainty == 0.0 and budget.most_hidden() > 0.0
  if not is_doubtful { return none }
  Caveat {
    headline: "This is zero as far as arithmetic to 16 figures can tell.",
    detail: "It could miss anything below about {with_unit(brief(budget.most_hidden(), figures: 1), budget.model.unit)}.",
    weight: :note,
  }
}

fn about_underflow(sheet: Sheet, budget: Budget) -> Caveat? {
  subject = match (
    underflow.hides_result(sheet, budget),
    underflow.hides_uncertainty(sheet, budget),
  ) {
    (true, true) => "This result and its uncertainty are"
    (true, false) => "This result is"
    (false, true) => "This uncertainty is"
    (false, false) => return none
  }

  Caveat {
    headline: "{subject} too small for the arithmetic.",
    detail: "Anything below about 1e-323, at any step, is taken as zero although it isn't.",
    weight: :note,
  }
}

pub fn simulated_range(budget: Budget, simulation: Simulation) -> Text {
  if simulation.deviations.is_empty() { return "undefined" }
  with_unit(range(budget.value + simulation.low, budget.value + simulation.high), budget.model.unit)
}

pub fn approximate_range(budget: Budget) -> Text {
  reach = coverage * budget.uncertainty
  with_unit(range(budget.value - reach, budget.value + reach), budget.model.unit)
}
