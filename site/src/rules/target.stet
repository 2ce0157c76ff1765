// Solves for how precise one measurement has to be for the result to reach a target uncertainty.
//
// With all else held, the variance is a parabola in the fraction of its uncertainty that the
// measurement keeps. The parabola proposes an answer, and the budget itself confirms it.
import ./budget { Budget }
import ./rounding { round_down }

pub type Verdict =
  | already_met
  | reachable(needed: F64)   // The measurement's new uncertainty, rounded as it's shown.
  | unreachable(floor: F64)  // The least that the result's uncertainty can be brought down to.

// An uncertainty that's only past its target by the rounding of floats has met it.
const slack = 1e-12

fn meets(uncertainty: F64, target: F64) -> Bool { uncertainty <= target * (1.0 + slack) }

pub fn solve(budget: Budget, position: Size, target: F64) -> Verdict {
  spec present = budget.model.measurements[position].uncertainty
  spec allowed = target * (1.0 + 1e-12)
  claim (result is :already_met) == (budget.uncertainty <= allowed)

  // Nobody is sent back to the bench in vain: what's asked for is an improvement, isn't perfection,
  // and does reach the target. So where no improvement does, the verdict can only be unreachable.
  claim if result is :reachable(needed) {
    0.0 < needed < present and budget.uncertainty_if(position, needed) <= allowed
  }

  if meets(budget.uncertainty, target) { return :already_met }
  current = budget.model.measurements[position].uncertainty
  if budget.effects[position] == 0.0 { return :unreachable(budget.uncertainty) }

  parabola = Parabola(budget, position)
  if parabola.largest_fraction(target) is some(fraction) {
    // Where errors cancel, too little is as bad as too much, so two figures may not be enough.
    for figures in 2..=15 {
      needed = round_down(fraction * current * (1.0 + slack), figures)
      if 0.0 < needed < current and meets(budget.uncertainty_if(position, needed), target) {
        return :reachable(needed)
      }
    }
  }

  :unreachable(parabola.floor)
}

// The fraction that every uncertainty would have to shrink to, if they all shrank together.
pub fn common_fraction(budget: Budget, target: F64) -> F64 {
  if meets(budget.uncertainty, target) { return 1.0 }
  round_down(target / budget.uncertainty * (1.0 + slack), 2)
}

// The variance is least at the fraction `vertex`. `best` is the nearest to that from 0 to 1, and
// `floor` is the result's uncertainty there.
type Parabola { effect: F64, vertex: F64, best: F64, floor: F64 }

fn Parabola.new(budget: Budget, position: Size) -> Parabola {
  var shared = 0.0
  for pair in budget.model.correlations.pairs {
    if pair.first == position { shared += pair.coefficient * budget.effects[pair.second] }
    if pair.second == position { shared += pair.coefficient * budget.effects[pair.first] }
  }

  effect = budget.effects[position]
  vertex = -shared / effect
  best = vertex.clamp(0.0, 1.0)
  floor = budget.uncertainty_if(position, best * budget.model.measurements[position].uncertainty)
  Parabola { effect, vertex, best, floor }
}

fn Parabola.largest_fraction(self, target: F64) -> F64? {
  needs_perfection = @best == 0.0 and meets(target, @floor)
  if needs_perfection or not meets(@floor, target) { return none }

  room = max((target - @floor) / @effect * ((target + @floor) / @effect), 0.0)
  fraction = @vertex + ((@best - @vertex).powi(2) + room).sqrt()
  if fraction.is_finite() { min(fraction, 1.0) } else { none }
}
