import ../rules/helpers { budget_of }

test "each line falls to what the others leave, and arrives on the target" {
  // The top of the chart is at 5.4.
  chart = lay_out(budget_of("a + b", [(1.0, 3.0), (1.0, 4.0)]), 3.4, [
    :unreachable(4.0), :reachable(0.0, 1.6),
  ])
  expect chart.now_y == 7.41 and chart.target_y == 37.04
  expect chart.lines.all(line => line.points[0] == Point { x: 0.0, y: 7.41 })
  expect chart.lines.map(line => line.points[steps].y) == [25.93, 44.44]
  expect chart.lines[0].arrival is none and chart.lines[1].arrival == Point { x: 60.0, y: 37.04 }
}

test "lines that end together have their labels apart" {
  chart = lay_out(budget_of("a + b", [(1.0, 1.0), (1.0, 1.0)]), none, [])
  expect (chart.lines[1].label_y - chart.lines[0].label_y).is_near(9.0, 1e-9)
}
