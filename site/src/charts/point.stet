// Every chart is drawn in a box that's 100 wide and 100 high, with y going down.
pub data Point { x: F64, y: F64 }

// The numbers at the two ends of an axis. An upright axis starts at its top.
pub data Axis { start: F64, end: F64 }

// Anything far outside the box is kept near enough for a browser to draw a line toward it.
pub fn Axis.place(self, number: F64) -> F64 {
  if @start == @end { return 50.0 }
  ((number - @start) / (@end - @start) * 100.0).clamp(-1e4, 1e4).round_to(2)
}

// The `points` of an SVG polyline.
pub fn path(points: [Point]) -> Text { points.map(point => "{point.x},{point.y}").join(" ") }
