// Solves for how precise one measurement has to be for the result to reach a target uncertainty.
//
// With all else held, the variance is a parabola in the measurement's uncertainty.
// The parabola proposes an answer, and the budget itself confirms it.
import ./budget { Budget }
import ./correlations { Pair }
import ./model { Measurement }
import ./rounding { round_down, round_up, round_within }

// An offer is the least and the most that the measurement's new uncertainty may be, rounded as
// they're shown. Like that uncertainty, they're kept in the value's unit. The least is zero, unless
// a finer measurement would cancel too little.
pub type Verdict =
  | already_met
  | reachable(least: F64, most: F64)
  | unreachable(floor: F64)  // The least that the result's uncertainty can be brought down to.

// An uncertainty that's only past its target by the rounding of floats has met it.
const slack = 1e-12

// No float is nearer to a perfect measurement.
const finest = 5e-324

// Floats may put an answer that should be round on either side of that, so both sides are tried.
const nudges = [1.0 + slack, 0.999999]

fn meets(uncertainty: F64, target: F64) -> Bool { uncertainty <= target * (1.0 + slack) }

pub fn solve(budget: Budget, position: Size, target: F64) -> Verdict {
  require position < budget.effects.size

  spec present = budget.model.measurements[position].uncertainty
  spec allowed = target * (1.0 + 1e-12)
  claim (result is :already_met) == (budget.uncertainty <= allowed)

  // Nobody is sent back to the bench in vain: what's asked for is an improvement, isn't perfection,
  // and does reach the target. So where no improvement does, the verdict can only be unreachable.
  claim if result is :reachable(_, most) {
    0.0 < most < present and budget.redone_with_one(position, most) <= allowed
  }

  // Nobody does better than she was asked to, and misses the target by it.
  claim if result is :reachable(least, most) {
    0.0 <= least <= most and budget.redone_with_one(position, least) <= allowed
  }

  // Nor is she warned off a finer measurement that would do.
  spec if_perfect = budget.redone_with_one(position, 0.0)
  claim if result is :reachable(least, _) { (least == 0.0) == (if_perfect <= allowed) }

  // A target that a perfect measurement would only just meet is out of reach, unless the parabola
  // does better where it turns. Any offer would be perfection by another name.
  spec turn = turning_point(budget, position)
  spec at_turn = budget.redone_with_one(position, turn)
  spec takes_perfection = target <= if_perfect * (1.0 + 1e-12)
    and not (0.0 < turn < present and at_turn < if_perfect * (1.0 - 1e-12))
  claim if 0.0 <= if_perfect and takes_perfection { result is not :reachable(_, _) }

  // Nor is anyone told to give up in vain. A parabola is lowest where it turns or at an end, so any
  // other target is reachable if it's met at the turn, or with room to spare by a near-perfect
  // measurement.
  claim if 0.0 < turn < present and at_turn <= allowed and not takes_perfection {
    result is not :unreachable(_)
  }

  claim if 5e-324 < present
      and if_perfect <= allowed
      and if_perfect * (1.0 + 1e-12) < target
      and budget.redone_with_one(position, 5e-324) <= allowed {
    result is not :unreachable(_)
  }

  claim if result is :unreachable(floor) { is_floor(floor, budget, position) }

  if meets(budget.uncertainty, target) { return :already_met }
  measurement = budget.model.measurements[position]
  current = measurement.uncertainty
  parabola = Parabola(budget, position)
  perfect_is_best = parabola.floor >= parabola.if_perfect * (1.0 - slack)
  needs_perfection = perfect_is_best and meets(target, parabola.if_perfect)
  if needs_perfection or not meets(parabola.floor, target) { return :unreachable(parabola.floor) }
  proof slack_only_lowers(if_perfect)

  can_be_too_fine = not meets(parabola.if_perfect, target)
  if can_be_too_fine {
    for (least, most) in parabola.ranges(measurement, target) {
      if 0.0 < least < most < current
          and meets(budget.uncertainty_if(position, least), target)
          and meets(budget.uncertainty_if(position, most), target) {
        return :reachable(least, most)
      }
    }
  }

  for most in parabola.proposals(measurement, target) {
    if 0.0 < most < current and meets(budget.uncertainty_if(position, most), target) {
      return :reachable(if can_be_too_fine { most } else { 0.0 }, most)
    }
  }

  :unreachable(parabola.floor)
}

// Whether `floor` is the least of the result's uncertainties as things are, with a perfect
// measurement, and at any turn between those. None of them is below it, and one is at it.
spec fn is_floor(floor: F64, budget: Budget, position: Size) -> Bool {
  measurement = budget.model.measurements.get(position) else return false
  turn = turning_point(budget, position)
  is_between = 0.0 < turn < measurement.uncertainty
  if_perfect = budget.redone_with_one(position, 0.0)
  if budget.uncertainty < floor or if_perfect < floor { return false }
  if is_between and budget.redone_with_one(position, turn) < floor { return false }
  identical(floor, budget.uncertainty)
    or identical(floor, if_perfect)
    or (is_between and identical(floor, budget.redone_with_one(position, turn)))
}

// The uncertainty at which a measurement's effect just offsets those that are correlated with it.
spec fn turning_point(budget: Budget, position: Size) -> F64 {
  -correlated_effect(budget.model.correlations.pairs, budget.effects, position)
    / (budget.sensitivities.get(position) else 0.0)
}

spec fn correlated_effect(pairs: [Pair], effects: [F64], position: Size) -> F64 {
  pair = pairs.last() else return 0.0
  var total = correlated_effect(pairs[..pairs.size - 1], effects, position)
  if pair.first == position and effects.get(pair.second) is some(effect) {
    total += pair.coefficient * effect
  }

  if pair.second == position and effects.get(pair.first) is some(effect) {
    total += pair.coefficient * effect
  }

  total
}

// The figure for "The result can't get below…".
pub fn floor_to_show(floor: F64, target: F64) -> F64 {
  // It's never rounded up to something that can be beaten, or down by more than a hundredth.
  claim if floor >= 0.0 { result >= 0.99 * floor }
  claim if floor >= 0.0 { result <= floor * (1.0 + 1e-12) }

  // Nor is it rounded down so far that an unreachable target seems to be within reach.
  claim if 0.0 <= target <= floor { result >= target }

  round_within(floor, min((0.99 * floor).max_ignoring_nan(target), floor), floor * (1.0 + slack))
}

// The target, rounded in the direction that keeps what's said of it true.
pub fn target_to_show(target: F64, can_be_met: Bool) -> F64 {
  claim if 0.0 <= target <= F64.max_value() {
    if can_be_met { result >= target * (1.0 - 1e-12) } else { result <= target * (1.0 + 1e-12) }
  }

  // It's still the target that was asked about. "±0 is unreachable" would be true, and no use.
  claim if 0.0 <= target <= F64.max_value() {
    if can_be_met { result <= 1.01 * target } else { result >= 0.99 * target }
  }

  if can_be_met {
    round_within(target, target * (1.0 - slack), min(1.01 * target, F64.max_value()))
  } else {
    round_within(target, 0.99 * target, min(target * (1.0 + slack), F64.max_value()))
  }
}

// The fraction that every uncertainty would have to shrink to, if they all shrank together. It has
// two figures. There's none for a target that's already met, or that needs them all to be perfect.
pub fn common_fraction(budget: Budget, target: F64) -> F64? {
  // It does get there, and it asks for little more than it must.
  claim if result is some(fraction) {
    0.0 < fraction < 1.0
      and budget.redone_with(budget.model.uncertainties().map(present => fraction * present))
        <= target * (1.0 + 1e-12)
      and fraction >= 0.89 * (target / budget.uncertainty)
  }

  if meets(budget.uncertainty, target) { return none }
  exact = target / budget.uncertainty
  for nudge in nudges {
    fraction = round_down(exact * nudge, 2)
    is_close = 0.0 < fraction < 1.0 and fraction >= 0.89 * exact
    if is_close and meets(budget.uncertainty_if_scaled(fraction), target) { return fraction }
  }

  none
}

// The variance is least when the measurement's uncertainty is `vertex`. `best` is the nearest to
// that from zero to what it is now, and `floor` is the result's uncertainty there.
type Parabola { sensitivity: F64, vertex: F64, best: F64, floor: F64, if_perfect: F64 }

fn Parabola.new(budget: Budget, position: Size) -> Parabola {
  spec present = budget.model.measurements[position].uncertainty
  spec turn = turning_point(budget, position)
  claim if 0.0 < turn < present { identical(result.best, turn) }
  claim identical(result.if_perfect, budget.redone_with_one(position, 0.0))
  claim is_floor(result.floor, budget, position)

  pairs = budget.model.correlations.pairs
  var shared = 0.0
  for at, pair in pairs {
    invariant identical(shared, correlated_effect(pairs[..at], budget.effects, position))

    if pair.first == position { shared += pair.coefficient * budget.effects[pair.second] }
    if pair.second == position { shared += pair.coefficient * budget.effects[pair.first] }
  }

  sensitivity = budget.sensitivities[position]
  vertex = -shared / sensitivity
  current = budget.model.measurements[position].uncertainty
  best = if vertex > 0.0 { min(vertex, current) } else { 0.0 }

  // Where the parabola is flat, the rounding of floats can leave an end a little below the vertex.
  if_perfect = budget.uncertainty_if(position, 0.0)
  var floor = if_perfect.min_ignoring_nan(budget.uncertainty)
  if 0.0 < vertex < current {
    floor = floor.min_ignoring_nan(budget.uncertainty_if(position, vertex))
  }

  Parabola { sensitivity, vertex, best, floor, if_perfect }
}

// How far from the vertex the parabola crosses a target that isn't below the floor.
fn Parabola.reach(self, target: F64) -> F64 {
  // Nothing is squared here, so a tiny target doesn't vanish.
  room = max(target - @floor, 0.0).sqrt() * (target + @floor).sqrt() / @sensitivity
  (@best - @vertex).hypot(room)
}

// Both crossings, rounded inward, with the handiest first. A target that's at the floor has none.
fn Parabola.ranges(self, measurement: Measurement, target: F64) -> List<(F64, F64)> {
  if meets(target, @floor) { return [] }

  var found = List<(F64, F64)>()
  for nudge in nudges {
    reach = @reach(target) * nudge
    if not (@vertex + reach).is_finite() { continue }
    for figures in 2..=15 {
      found.push(
        (
          measurement.round_as_shown(@vertex - reach, least => round_up(least, figures)),
          measurement.round_as_shown(@vertex + reach, most => round_down(most, figures)),
        )
      )
    }
  }

  found
}

// The uncertainties that may reach a target that isn't below the floor, with the handiest first.
fn Parabola.proposals(self, measurement: Measurement, target: F64) -> List<F64> {
  claim result.size >= 2
    and identical(result[result.size - 2], @best)
    and identical(result[result.size - 1], finest)

  largest = @vertex + @reach(target)
  var found = List<F64>()
  for nudge in nudges {
    nudged = largest * nudge
    if not nudged.is_finite() { continue }

    // Where errors cancel, too little is as bad as too much, so two figures may not be enough.
    for figures in 2..=15 {
      found.push(measurement.round_as_shown(nudged, most => round_down(most, figures)))
    }
  }

  // If the target is too narrow for all of those, the lowest point still meets it.
  found + [@best, finest]
}

proof fn slack_only_lowers(amount: F64) {
  claim if 0.0 <= amount { amount >= amount * (1.0 - 1e-12) }
}
