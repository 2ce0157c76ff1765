import ../rules/helpers { budget_of }

test "a square bends above its tangent, on the scale that all the sections share" {
  // From a = 0 to 2 the square moves by -1 to 3, its tangent by ±2, and -b by ∓1.5.
  found = lay_out(budget_of("a^2 - b", [(1.0, 0.5), (1.0, 0.75)]))
  expect [0, 20, 40].map(step => found[0].strokes[0][step].y) == [66.67, 50.0, 0.0]
  expect found.map(section => point.path(section.tangent)) == ["0,83.33 100,16.67", "0,25 100,75"]
}

test "the curve is broken where the formula has no answer" {
  expect lay_out(budget_of("sqrt(x^2 - 1)", [(2.0, 2.0)]))[0].strokes.size == 2
}
