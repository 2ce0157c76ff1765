import random
import ./helpers { correlations_of }

test "three correlations are accepted just when their determinant isn't negative" {
  for a in -10..=10 {
    for b in -10..=10 {
      for c in -10..=10 {
        determinant = 1000 + 2 * a * b * c - 10 * (a * a + b * b + c * c)
        found =
          correlations_of(3, [(0, 1, F64(a) / 10.0), (2, 0, F64(b) / 10.0), (1, 2, F64(c) / 10.0)])
        expect (found is not none) == (determinant >= 0)
      }
    }
  }
}

test "mixed errors have the correlations that were asked for" {
  found = correlations_of(3, [(0, 1, 0.6), (0, 2, -0.3), (1, 2, 0.2)]) else panic("refused")
  rows = found.mixing
  expect rows.all(row => math.dot(row, row).is_near(1.0, 1e-12))
  expect math.dot(rows[0], rows[2]).is_near(-0.3, 1e-12)
  expect math.dot(rows[1], rows[2]).is_near(0.2, 1e-12)
  expect found.mix([1.0, 0.0, 0.0]) == [1.0, 0.6, -0.3]
}

test "shared effects of any sizes, in any order, leave just what they would on paper" (seed: u64) {
  var rng = random.new(seed)
  var millionths =
    List.filled_by(1 + rng.below(8), _ => (rng.below(1999) - 999) * 10.pow(rng.below(7)))
  left_over = rng.below(2)
  millionths.push(left_over - millionths.sum())
  rng.shuffle(edit millionths)

  var linked = List<(Int, Int, F64)>()
  for i in 0..millionths.size {
    for j in 0..i { linked.push((i, j, 1.0)) }
  }

  shared = correlations_of(millionths.size, linked) else panic("refused")
  total = shared.combine(millionths.map(effect => F64.from_decimal(effect, -6)))
  expect if left_over == 0 { total == 0.0 } else { total.is_near(1e-6, 1e-11) }
}
