// Lays out the simulated results, under the bell curve that the plus-or-minus stands for.
import ../rules/budget { Budget }
import ../rules/curvature { Simulation, coverage }
import ./point { Axis, Point }

pub const bins = 64

pub data Span { left: F64, right: F64 }

// `tops` has the top of each bar. The spans are the two 95% ranges.
pub data Histogram { tops: List<F64>, bell: List<Point>, simulated: Span, approximate: Span }

// Returns none if the results have no spread to draw.
pub fn lay_out(budget: Budget, simulation: Simulation) -> Histogram? {
  reach = coverage * budget.uncertainty
  (low, high) = (min(simulation.low, -reach), max(simulation.high, reach))
  across = Axis { start: low - 0.4 * (high - low), end: high + 0.4 * (high - low) }
  if low == high { return none }

  found = fractions_found(simulation, across)
  expected = fractions_expected(budget.uncertainty, across)
  upright = Axis { start: 1.05 * ((found + expected).max() else 1.0), end: 0.0 }
  Histogram {
    tops: found.map(fraction => upright.place(fraction)),
    bell: List.filled_by(expected.size, bin => {
      Point { x: (F64(bin) + 0.5) * 100.0 / F64(bins), y: upright.place(expected[bin]) }
    }),
    simulated: Span { left: across.place(simulation.low), right: across.place(simulation.high) },
    approximate: Span { left: across.place(-reach), right: across.place(reach) },
  }
}

fn fractions_found(simulation: Simulation, across: Axis) -> List<F64> {
  var fractions = List.filled(bins, 0.0)
  for deviation in simulation.deviations {
    place = (deviation - across.start) / (across.end - across.start) * F64(bins)
    if place.floor().to_int() is some(bin) and 0 <= bin < bins {
      fractions[bin] += 1.0 / F64(curvature.trials)
    }
  }

  fractions
}

fn fractions_expected(uncertainty: F64, across: Axis) -> List<F64> {
  if uncertainty == 0.0 { return [] }
  below = List.filled_by(bins + 1, edge => {
    deviation = across.start + (across.end - across.start) * (F64(edge) / F64(bins))
    (deviation / uncertainty / 2.0.sqrt()).erf() / 2.0
  })

  List.filled_by(bins, bin => below[bin + 1] - below[bin])
}
