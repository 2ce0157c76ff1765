import ./helpers { correlations_of }

test "three correlations are accepted just when their determinant isn't negative" {
  for a in -10..=10 {
    for b in -10..=10 {
      for c in -10..=10 {
        determinant = 1000 + 2 * a * b * c - 10 * (a * a + b * b + c * c)
        found =
          correlations_of(3, [(0, 1, F64(a) / 10.0), (2, 0, F64(b) / 10.0), (1, 2, F64(c) / 10.0)])
        expect (found is not none) == (determinant >= 0)
      }
    }
  }
}

test "mixed errors have the correlations that were asked for" {
  found = correlations_of(3, [(0, 1, 0.6), (0, 2, -0.3), (1, 2, 0.2)]) else panic("refused")
  rows = found.mixing
  expect rows.all(row => math.dot(row, row).is_near(1.0, 1e-12))
  expect math.dot(rows[0], rows[2]).is_near(-0.3, 1e-12)
  expect math.dot(rows[1], rows[2]).is_near(0.2, 1e-12)
  expect found.mix([1.0, 0.0, 0.0]) == [1.0, 0.6, -0.3]
}
