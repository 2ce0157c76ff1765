import ./helpers { budget_of, correlations_of }
import ./plain { Experiment, experiments }

fn three_four_five() -> Budget { budget_of("a + b", [(1.0, 0.3), (1.0, 0.4)]) }

test "a target is solved for, and the answer is rounded down" {
  // √(0.35² - 0.3²) is 0.1803, and √(0.49² - 0.3²) is 0.3874.
  expect solve(three_four_five(), 1, 0.35) == :reachable(0.0, 0.18)
  expect solve(three_four_five(), 1, 0.49) == :reachable(0.0, 0.38)
  expect solve(budget_of("3 x", [(1.0, 0.7)]), 0, 0.3) == :reachable(0.0, 0.1)
}

expect solve(three_four_five(), 0, 0.5) == :already_met

test "a target that the other measurements use up is unreachable" {
  expect solve(three_four_five(), 0, 0.35) == :unreachable(0.4)
}

test "a target that needs a perfect measurement is unreachable" {
  expect solve(three_four_five(), 0, 0.4) == :unreachable(0.4)
  expect solve(budget_of("a + 3 b", [(1.0, 1.0), (1.0, 0.7)]), 0, 2.1) is :unreachable(_)
  expect solve(budget_of("x", [(1.0, 0.1)]), 0, 0.0) == :unreachable(0.0)
}

test "correlations that offset each other don't put perfection within reach" {
  // 0.6 × 0.3 is 0.45 × 0.4, so the variance is 0.25 plus that of a.
  measured = [(1.0, 1.0), (1.0, 0.3), (1.0, 0.4)]
  budget = budget_of("a + b + c", measured, linked: [(0, 1, 0.6), (0, 2, -0.45)])
  expect solve(budget, 0, 0.5) is :unreachable(_)
}

test "a measurement that's exact, or that cancels, can't help" {
  expect solve(budget_of("a + b", [(1.0, 0.0), (1.0, 0.4)]), 0, 0.3) == :unreachable(0.4)
  expect solve(budget_of("a - a + b", [(1.0, 9.0), (1.0, 0.4)]), 0, 0.3) == :unreachable(0.4)
}

test "where errors cancel, a target can be reached that a perfect measurement would miss" {
  budget = budget_of("a - b", [(1.0, 5.0), (1.0, 3.25)], linked: [(0, 1, 1.0)])
  expect solve(budget, 0, 1.0) == :reachable(2.3, 4.2)
  expect solve(budget, 0, 0.015) == :reachable(3.24, 3.26)
  expect solve(budget, 1, 1.0) == :unreachable(budget.uncertainty)
}

test "ends that are round on paper are offered as they are" {
  for b in 2..50 {
    budget = budget_of("a - b", [(1.0, 2.0), (1.0, F64(b) / 100.0)], linked: [(0, 1, 1.0)])
    for target in 1..b {
      expect solve(budget, 0, F64(target) / 100.0)
        == :reachable(F64(b - target) / 100.0, F64(b + target) / 100.0)
    }
  }
}

test "a range gets the figures that it takes to keep its ends apart" {
  budget = budget_of("a - b", [(1.0, 5.0), (1.0, 3.22)], linked: [(0, 1, 1.0)])
  expect solve(budget, 0, 0.035) == :reachable(3.19, 3.25)
}

test "a target that's at the floor on paper needs exactly one uncertainty" (size: u16, power: i8) {
  (tenths, rest) = each((6, 8), (8, 6), (10, 0))
  [a, b, exact, floor] = [25, 10, tenths, rest].map(
    times => F64.from_decimal(times * (Int(size) + 1), power)
  ) else panic("there are four")
  budget = budget_of("a - b", [(1.0, a), (1.0, b)], linked: [(0, 1, F64(tenths) / 10.0)])
  expect solve(budget, 0, floor) == :reachable(exact, exact)
}

type Tenths = Int where -10 <= it <= 10
type Percent = Int where 1 <= it <= 99

test "the verdict agrees with a search" (
  sizes: (u8, u8, u8),
  links: (Tenths, Tenths),
  percent: Percent,
) {
  (r, s) = (F64(links.0) / 10.0, F64(links.1) / 10.0)
  linked = [(0, 1, r), (1, 2, s)]
  if correlations_of(3, linked) is none { return }
  (a, b, c) = (F64(sizes.0) + 1.0, F64(sizes.1) + 1.0, F64(sizes.2))
  budget = budget_of("a - 2 b + c", [(1.0, a), (1.0, b), (1.0, c)], linked: linked)
  target = budget.uncertainty * F64(percent) / 100.0

  tried = List.filled_by(1000, step => {
    u = b * F64(step + 1) / 1000.0
    (u, max(a * a + 4.0 * u * u + c * c - 4.0 * u * (r * a + s * c), 0.0).sqrt())
  })

  loosest = tried.last_where(((_, total)) => total < target * 0.999999)?.0
  verdict = solve(budget, 1, target)
  expect (verdict is :already_met) == (budget.uncertainty == 0.0)
  match verdict {
    :already_met => {}
    :reachable(least, most) => {
      tightest = tried.first_where(((_, total)) => total < target * 0.999999)?.0
      expect most >= 0.9 * (loosest else 0.0) and least <= 1.1 * (tightest else b)
      expect least < most or tightest == loosest
    }
    :unreachable(floor) => {
      expect loosest is none
      expect floor.is_near(tried.map(((_, total)) => total).min() else 0.0, b / 499.0)
    }
  }
}

test "a target that's a hair from being met, or is very small, can still be reached" {
  // Floats put this uncertainty a few parts in 10¹² above 0.0001.
  nearly = budget_of("a - b", [(1.0, 3.0), (1.0, 2.9999)], linked: [(0, 1, 1.0)])
  expect solve(nearly, 0, 0.0001) == :reachable(2.99981, 2.99999)

  thirds = budget_of("3 a - b", [(1.0, 3.0), (1.0, 1.0)], linked: [(0, 1, 1.0)])
  expect solve(thirds, 0, 0.0) == :reachable(1.0 / 3.0, 1.0 / 3.0)
  expect solve(thirds, 0, 1e-13) == :reachable(0.3333333333333, 0.33333333333336)
  expect solve(budget_of("x", [(1.0, each(1.0, 1e200))]), 0, 1e-200) == :reachable(0.0, 1e-200)
}

// The textbook's variance, if one measurement had another uncertainty.
fn variance_if(experiment: Experiment, slopes: [F64], position: Size, uncertainty: F64) -> F64 {
  var uncertainties = copy experiment.uncertainties
  uncertainties[position] = uncertainty
  experiment.variance(slopes, uncertainties)
}

// Closes in on the least by thirds, and knows nothing of where a parabola turns.
fn least_variance(experiment: Experiment, slopes: [F64], position: Size) -> F64 {
  var low = 0.0, high = experiment.uncertainties[position]
  for _ in 0..80 {
    third = (high - low) / 3.0
    lower = variance_if(experiment, slopes, position, low + third)
    upper = variance_if(experiment, slopes, position, high - third)
    if lower < upper { high -= third } else { low += third }
  }

  max(variance_if(experiment, slopes, position, low), 0.0)
}

test "every verdict on every measurement agrees with a search of the textbook's" (seed: u64) {
  for experiment in experiments(seed)[..5] {
    (budget, slopes) = (experiment.budget(), experiment.sensitivities())
    tolerance = experiment.tolerance()
    now = experiment.variance(slopes, experiment.uncertainties)
    for position, present in experiment.uncertainties {
      least = least_variance(experiment, slopes, position)

      // Most of the targets are close to where one verdict gives way to another.
      between =
        [-0.01, 0.0, 1e-6, 0.01, 0.3, 0.999999, 1.0, 1.01].map(part => least + part * (now - least))
      for wanted in between + [0.0, 0.5 * least, 0.5 * now] {
        match solve(budget, position, max(wanted, 0.0).sqrt()) {
          :already_met => expect now <= max(wanted, 0.0) + tolerance
          :unreachable(floor) => {
            expect least >= wanted - tolerance
            expect floor.powi(2).is_near(least, tolerance)
          }
          :reachable(fine, needed) => {
            expect 0.0 < needed < present and now >= wanted - tolerance

            // Any uncertainty within the offer reaches the target.
            for part in [0.0, 0.001, 0.25, 0.5, 0.75, 0.999, 1.0] {
              expect variance_if(experiment, slopes, position, fine + part * (needed - fine))
                <= max(wanted, 0.0) + tolerance
            }

            // Rounding down to two figures asks for at most a tenth more than it must.
            looser = min(1.11 * needed, present)
            expect variance_if(experiment, slopes, position, looser) >= wanted - tolerance

            // So does rounding up.
            expect fine == 0.0
              or variance_if(experiment, slopes, position, fine / 1.1) >= wanted - tolerance
          }
        }
      }
    }
  }
}

test "a verdict doesn't depend on the size of the units" (power: i8) {
  (a, b) = (F64.from_decimal(3, 2 * Int(power)), F64.from_decimal(4, 2 * Int(power)))
  budget = budget_of("a + b", [(1.0, a), (1.0, b)])
  target = F64.from_decimal(35, 2 * Int(power) - 1)
  expect solve(budget, 0, target) == :unreachable(b)
  expect solve(budget, 1, target) == :reachable(0.0, F64.from_decimal(18, 2 * Int(power) - 1))
}

test "a floor is rounded down, but not below the target" {
  expect floor_to_show(0.019157, 0.01) == 0.0191 and floor_to_show(0.4006, 0.3) == 0.4
  expect floor_to_show(0.40067, 0.4005) == 0.4006
  expect floor_to_show(3.0 * 0.7, each(1.0, 2.1)) == 2.1 and floor_to_show(0.0, 0.0) == 0.0
}

test "a target is rounded up if it can be met, and down if it can't" {
  expect target_to_show(0.4004, true) == 0.401 and target_to_show(0.4006, false) == 0.4
  expect target_to_show(0.1 + 0.2, true) == 0.3 and target_to_show(3.0 * 0.7, false) == 2.1
}

test "any floor or target is shown close to what it is, and on the safe side" (number: F64) {
  amount = number.abs()
  if not amount.is_finite() { return }
  expect amount * (1.0 - 1e-12) <= target_to_show(amount, true) <= 1.01 * amount
  for shown in [target_to_show(amount, false), floor_to_show(amount, 0.0)] {
    expect shown.is_finite() and 0.99 * amount <= shown <= amount * (1.0 + 1e-12)
  }
}

test "every uncertainty can shrink together, unless there's no need or it takes perfection" {
  expect common_fraction(three_four_five(), 0.1) == 0.2
  expect common_fraction(three_four_five(), 0.1049) == 0.2
  expect common_fraction(three_four_five(), 0.4999) == 0.99
  expect common_fraction(three_four_five(), each(0.0, 0.5, 0.6)) is none
}

type Thousandths = Int where 1 <= it <= 999

test "retyping every uncertainty at the percentage that's shown gets there" (
  seed: u64,
  part: Thousandths,
) {
  for experiment in experiments(seed)[..5] {
    budget = experiment.budget()
    if budget.uncertainty == 0.0 { continue }
    target = budget.uncertainty * F64(part) / 1000.0
    fraction = common_fraction(budget, target) else panic("any target above zero has a fraction")
    shown = rounding.percent(fraction).replace("%", "").to_float() else panic("it isn't a number")

    uncertainties = experiment.uncertainties.map(present => present * shown / 100.0)
    after = experiment.variance(experiment.sensitivities(), uncertainties)
    tolerance = experiment.tolerance() * fraction * fraction
    expect (0.9 * target).powi(2) - tolerance <= after <= target.powi(2) + tolerance
  }
}
