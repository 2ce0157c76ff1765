// Lays out how the result's uncertainty falls as each measurement goes from as it is to perfect.
import ../rules/budget { Budget }
import ../rules/target { Verdict }
import ./point { Axis, Point }

const steps = 50
const label_height = 9.0

// `arrival` is where the line reaches the target, and `label_y` is where its name goes.
pub data Line { points: List<Point>, arrival: Point?, label_y: F64 }

// There's a line for each measurement. A target that's above the chart has no place in it.
pub data Descent { lines: List<Line>, now_y: F64, target_y: F64? }

pub fn lay_out(budget: Budget, target: F64?, verdicts: [Verdict]) -> Descent {
  // A line can rise where errors cancel, and is then highest at its end.
  ends = List.filled_by(budget.effects.size, i => budget.uncertainty_if(i, 0.0))
  upright = Axis { start: 1.08 * max(budget.uncertainty, ends.max() else 0.0), end: 0.0 }

  var lines = List.filled_by(ends.size, i => line(budget, i, upright, verdicts.get(i)))
  spread_labels(edit lines)
  target_y = if target is some(height) and height <= upright.start {
    upright.place(height)
  } else {
    none
  }

  Descent { lines, now_y: upright.place(budget.uncertainty), target_y }
}

fn line(budget: Budget, position: Size, upright: Axis, verdict: Verdict?) -> Line {
  points = List.filled_by(
    steps + 1,
    step => point_at(budget, position, upright, 1.0 - F64(step) / F64(steps)),
  )
  var line = Line { points, arrival: none, label_y: points[steps].y }
  if verdict is some(:reachable(_, most)) {
    line.arrival =
      point_at(budget, position, upright, most / budget.model.measurements[position].uncertainty)
  }

  line
}

fn point_at(budget: Budget, position: Size, upright: Axis, kept: F64) -> Point {
  total = budget.uncertainty_if(position, kept * budget.model.measurements[position].uncertainty)
  Point { x: Axis { start: 1.0, end: 0.0 }.place(kept), y: upright.place(total) }
}

// Moves each label below the one above it, while leaving room for those that are still to come.
fn spread_labels(edit lines: List<Line>) {
  from_the_top = List.filled_by(lines.size, i => i).sorted_by(i => lines[i].label_y.ordered_bits())
  gap = min(label_height, 100.0 / F64(lines.size))
  var free = 0.0
  for rank, i in from_the_top {
    lines[i].label_y = min(max(lines[i].label_y, free), 100.0 - gap * F64(lines.size - 1 - rank))
    free = lines[i].label_y + gap
  }
}
