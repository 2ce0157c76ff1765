// Lays out the formula along one measurement, beside the tangent that stands in for it.
import ../rules/budget { Budget }
import ../rules/curvature { deviation_along }
import ./point { Axis, Point }

// A section runs this many uncertainties to each side of the value.
const reach = 2.0
const steps = 40

// The curve is in several strokes if the formula has no answer somewhere between them.
pub data Section { strokes: List<List<Point>>, tangent: List<Point> }

// The sections share a scale, so the steepest belongs to the measurement with the largest effect.
pub fn lay_out(budget: Budget) -> List<Section> {
  curves = List.filled_by(budget.effects.size, position => {
    List.filled_by(
      steps + 1,
      step => deviation_along(budget, position, reach * (2.0 * F64(step) / F64(steps) - 1.0)),
    )
  })

  straight = reach * (budget.effects.map(effect => effect.abs()).max() else 0.0)
  curved =
    curves.flat_map(curve => curve.map(deviation => (deviation else 0.0).abs())).max() else 0.0

  // A curve that shoots off leaves the chart, or it would flatten everything else.
  top = if straight == 0.0 { curved } else { curved.clamp(straight, 4.0 * straight) }
  upright = Axis { start: top, end: -top }
  List.filled_by(curves.size, position => {
    rise = reach * budget.effects[position]
    tangent: List<Point> = [
      Point { x: 0.0, y: upright.place(-rise) },
      Point { x: 100.0, y: upright.place(rise) },
    ]
    Section { strokes: strokes(curves[position], upright), tangent }
  })
}

fn strokes(curve: [F64?], upright: Axis) -> List<List<Point>> {
  var found: List<List<Point>> = [[]]
  for step, deviation in curve {
    match deviation {
      some(height) => found[found.size - 1].push(Point {
        x: 100.0 * F64(step) / F64(steps),
        y: upright.place(height),
      })
      none => found.push([])
    }
  }

  found.filter(stroke => not stroke.is_empty())
}
