import ../rules/helpers { budget_of }

fn chart_of(text: Str) -> Histogram? {
  budget = budget_of(text, [(0.0, 0.5)])
  lay_out(budget, curvature.simulate(budget))
}

test "a straight formula's bars meet its bell" {
  chart = chart_of("3 x") else panic("no chart")
  for bin in 0..bins { expect chart.tops[bin].is_near(chart.bell[bin].y, 0.3) }
  expect chart.approximate == Span { left: 22.22, right: 77.78 }
}

test "a curved formula's results lean to the side that it rises on" {
  // The approximate range is ±0.98, and the true one is from -0.625 to 1.664.
  chart = chart_of("exp(x)") else panic("no chart")
  expect chart.simulated.left.is_near(29.69, 0.05) and chart.approximate.right.is_near(63.4, 0.05)
  expect chart.tops[10] == 100.0 and chart.tops[55] < chart.bell[55].y
}

expect chart_of("x - x") is none
