type Count = Int where 0 <= it <= 3

// Each line has so many readings, and no two are alike.
test "there's a mean just when the readings are one row or one column" (counts: List<Count>) {
  (gap, ending) = (each(" ", "\t", ", ", ";"), each("\n", "\r\n", "\r", " \n\t\n"))
  rows = counts[..min(counts.size, 4)]
  lines = List.filled_by(rows.size, row => List.filled_by(rows[row], i => "{row}.{i}").join(gap))
  found = average(lines.join(ending))
  filled = rows.count(count => count > 0)
  if rows.sum() < 2 {
    expect found == :too_few
  } else if filled == 1 or filled == rows.sum() {
    expect found is :found(count, _) and count == rows.sum()
  } else {
    expect found
      == :crowded(lines[rows.find_where(count => count > 1) else panic("none is crowded")])
  }
}

test "a row and a column have the same mean, with or without blank lines around them" {
  (between, around) = (each(" ", "\n"), each("", "\n", "\n \u{a0}\n"))
  expect mean_of(around + ["1.902", "1.908", "1.904"].join(between) + around) == "1.90467 ± 0.00176"
}

// A word that's no number isn't called a second one.
expect average("1.902 cm\n1.908 cm") == :unreadable("cm")
