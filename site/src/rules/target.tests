import ./helpers { budget_of, correlations_of }

fn three_four_five() -> Budget { budget_of("a + b", [(1.0, 0.3), (1.0, 0.4)]) }

test "a target is solved for, and the answer is rounded down" {
  // √(0.35² - 0.3²) is 0.1803, and √(0.49² - 0.3²) is 0.3874.
  expect solve(three_four_five(), 1, 0.35) == :reachable(0.18)
  expect solve(three_four_five(), 1, 0.49) == :reachable(0.38)
  expect solve(budget_of("3 x", [(1.0, 0.7)]), 0, 0.3) == :reachable(0.1)
}

expect solve(three_four_five(), 0, 0.5) == :already_met

test "a target that the other measurements use up is unreachable" {
  expect solve(three_four_five(), 0, 0.35) == :unreachable(0.4)
}

test "a target that needs a perfect measurement is unreachable" {
  expect solve(three_four_five(), 0, 0.4) == :unreachable(0.4)
  expect solve(budget_of("a + 3 b", [(1.0, 1.0), (1.0, 0.7)]), 0, 2.1) is :unreachable(_)
  expect solve(budget_of("x", [(1.0, 0.1)]), 0, 0.0) == :unreachable(0.0)
}

test "a measurement that's exact, or that cancels, can't help" {
  expect solve(budget_of("a + b", [(1.0, 0.0), (1.0, 0.4)]), 0, 0.3) == :unreachable(0.4)
  expect solve(budget_of("a - a + b", [(1.0, 9.0), (1.0, 0.4)]), 0, 0.3) == :unreachable(0.4)
}

test "where errors cancel, a target can be reached that a perfect measurement would miss" {
  budget = budget_of("a - b", [(1.0, 5.0), (1.0, 3.25)], linked: [(0, 1, 1.0)])
  expect solve(budget, 0, 1.0) == :reachable(4.2)
  expect solve(budget, 0, 0.015) == :reachable(3.26)
  expect solve(budget, 1, 1.0) == :unreachable(budget.uncertainty)
}

type Tenths = Int where -10 <= it <= 10
type Percent = Int where 1 <= it <= 99

test "the verdict agrees with a search" (
  sizes: (u8, u8, u8),
  links: (Tenths, Tenths),
  percent: Percent,
) {
  (r, s) = (F64(links.0) / 10.0, F64(links.1) / 10.0)
  linked = [(0, 1, r), (1, 2, s)]
  if correlations_of(3, linked) is none { return }
  (a, b, c) = (F64(sizes.0) + 1.0, F64(sizes.1) + 1.0, F64(sizes.2))
  budget = budget_of("a - 2 b + c", [(1.0, a), (1.0, b), (1.0, c)], linked: linked)
  target = budget.uncertainty * F64(percent) / 100.0

  tried = List.filled_by(1000, step => {
    u = b * F64(step + 1) / 1000.0
    (u, max(a * a + 4.0 * u * u + c * c - 4.0 * u * (r * a + s * c), 0.0).sqrt())
  })

  loosest = tried.last_where(((_, total)) => total < target * 0.999999)?.0
  verdict = solve(budget, 1, target)
  expect (verdict is :already_met) == (budget.uncertainty == 0.0)
  match verdict {
    :already_met => {}
    :reachable(needed) => expect needed >= 0.9 * (loosest else 0.0)
    :unreachable(floor) => {
      expect loosest is none
      expect floor.is_near(tried.map(((_, total)) => total).min() else 0.0, b / 499.0)
    }
  }
}
