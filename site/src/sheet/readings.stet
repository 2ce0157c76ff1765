// Turns repeated readings of one measurement into a value and its uncertainty.
import ../rules/rounding { Reported, report }
import ./fields

pub type Average =
  | too_few
  | unreadable(word: Text)
  | crowded(line: Text)
  | too_large
  | no_scatter
  | found(count: Size, mean: Reported)

// Gives the mean and its standard error. A comma only separates readings if a space follows it,
// since 1,5 may be one reading.
pub fn average(text: Str) -> Average {
  pasted = text.replace("\r", "\n")
  lines = pasted.lines().filter(line => not line.replace(";", " ").is_blank())
  var readings = List<F64>()
  for row, line in lines {
    for word in line.replace(";", " ").words() {
      readings.push(fields.number(word.strip_suffix(",") else word) catch _ {
        return :unreadable(word)
      })
    }

    // In a column, a second number may be the row's own, or the rest of the reading's figures.
    if lines.size > 1 and readings.size > row + 1 { return :crowded(line.trim()) }
  }

  if readings.size < 2 { return :too_few }
  if readings.all(reading => reading == readings[0]) { return :no_scatter }

  count = F64(readings.size)
  mean = readings.sum() / count
  var scatter = 0.0
  for reading in readings { scatter = scatter.hypot(reading - mean) }
  if not scatter.is_finite() { return :too_large }
  :found(readings.size, report(mean, scatter / (count * (count - 1.0)).sqrt(), 3))
}

fn mean_of(text: Str) -> Text? {
  if average(text) is :found(_, mean) { mean.with_unit("") } else { none }
}

// The standard deviation of these is √(32 / 7), and there are 8 of them.
expect mean_of("2, 4, 4;4 5\t5 7 9") == "5.000 ± 0.756"
expect average(each("", "3")) == :too_few
expect average("0.1 0.1 0.1") == :no_scatter
expect average("1,5 1,6") == :unreadable("1,5")
expect average("1e308 1.5e308") == :too_large
