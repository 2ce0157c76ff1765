// Puts into words any reason not to trust a result.
import ../rules/budget { Budget }
import ../rules/curvature { Simulation, coverage }
import ../rules/rounding { percent, range, with_unit }

pub data Caveat { headline: Text, detail: Text }

pub fn caveat_for(budget: Budget, simulation: Simulation, unit: Str) -> Caveat? {
  claim (result is none) == (simulation.finding == :holds and not budget.is_blurred())

  simulated = "The simulated 95% range is {simulated_range(budget, simulation, unit)}."
  match simulation.finding {
    :holds if budget.is_blurred() => Caveat {
      headline: "The last figures of this result may be wrong.",
      detail: "It needs more than the 16 figures that the arithmetic keeps. Look for a small difference between large numbers.",
    }
    :holds => none
    :curves => Caveat {
      headline: "The formula curves too much for a plus-or-minus.",
      detail: simulated,
    }
    :is_flat => Caveat {
      headline: "The uncertainty isn't really zero.",
      detail: "The formula has no slope at these values, but curves away from them. {simulated}",
    }
    :breaks => Caveat {
      headline: "The formula breaks down within these uncertainties.",
      detail: "It had no answer in {percent(simulation.failure_rate())} of simulated experiments.",
    }
  }
}

pub fn simulated_range(budget: Budget, simulation: Simulation, unit: Str) -> Text {
  if simulation.deviations.is_empty() { return "undefined" }
  with_unit(range(budget.value + simulation.low, budget.value + simulation.high), unit)
}

pub fn approximate_range(budget: Budget, unit: Str) -> Text {
  reach = coverage * budget.uncertainty
  with_unit(range(budget.value - reach, budget.value + reach), unit)
}
