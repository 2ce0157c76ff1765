import random
import ../formula/tokens { lowered }

fn reported(value: F64, uncertainty: F64, figures: Figures) -> Text {
  report(value, uncertainty, figures).with_unit("")
}

fn read_back(number: Str, power: Int) -> F64 {
  "{number.replace("−", "-")}e{power}".to_float() else panic("{number} isn't a number")
}

test "the value is rounded to where its uncertainty ends" {
  expect reported(9.81234, 0.02345, 2) == "9.812 ± 0.023"
  expect reported(9.81634, 0.02645, 1) == "9.82 ± 0.03"
  expect reported(5.0, 0.1, 2) == "5.00 ± 0.10"
  expect reported(1234.5, 12.0, 2) == "1235 ± 12"
  expect reported(-2.675, 0.01, 1) == "−2.68 ± 0.01"
}

test "a carry doesn't add a figure" {
  expect reported(1.23456, 0.0996, 2) == "1.23 ± 0.10"
  expect reported(9.996, 0.096, 1) == "10.0 ± 0.1"
  expect reported(99_996.0, 99.6, 2) == "(1.0000 ± 0.0010) × 10⁵"
}

test "a value that's lost in its uncertainty is zero, with no sign" {
  expect reported(-0.004, 0.3, 1) == "0.0 ± 0.3"
  expect reported(1e-40, 300.0, 2) == "(0.0 ± 3.0) × 10²"
  expect reported(0.0, 3e-9, 1) == "(0 ± 3) × 10⁻⁹"
}

test "large and small results share a power of ten" {
  expect reported(12_345.0, 432.0, 1) == "(1.23 ± 0.04) × 10⁴"
  expect reported(6.6743e-11, 1.5e-15, 2) == "(6.67430 ± 0.00015) × 10⁻¹¹"
  expect reported(1e20, 0.1, 1) == "(1.000000000000000000000 ± 0.000000000000000000001) × 10²⁰"
}

test "an exact result keeps its figures" {
  expect reported(0.0, 0.0, 2) == "0 ± 0"
  expect reported(0.1 + 0.2, 0.0, 2) == "0.3 ± 0.0"
  expect reported(1200.0, 0.0, 2) == "1200 ± 0"
}

expect report(2.5, 0.1, 1).with_unit("g") == "(2.5 ± 0.1) g"
expect report(2.5, 0.1, 1).with_unit("°") == "(2.5 ± 0.1)°"

expect [0.0, 0.5, -1234.0, 0.99996, 1.26e-7].map(x => brief(x))
  == ["0", "0.5", "−1230", "1", "1.26 × 10⁻⁷"]

expect [0.02, 395.0, 2e-7].map(u => plus_or_minus(u, "g"))
  == ["±0.020 g", "±400 g", "±2.0 × 10⁻⁷ g"]

expect [0.0, 0.001, -1.697].map(whole_percent) == ["0%", "≈0%", "−170%"]
expect range(2.66, 2.7384) == "2.660 to 2.738"
expect round_down(0.01299, 2) == 0.012 and round_down(0.3, 2) == 0.3

test "any floats are written to the same place" (value: F64, uncertainty: F64, figures: Figures) {
  if not value.is_finite() or not uncertainty.is_finite() { return }
  shown = report(value, uncertainty.abs(), figures)
  expect shown.value.cut('.').1?.size == shown.uncertainty.cut('.').1?.size
}

test "both numbers are within half a last place" (
  a: i32,
  b: u16,
  a_power: i8,
  gap: u8,
  is_long: Bool,
) {
  value = F64.from_decimal(a, a_power)
  uncertainty = F64.from_decimal(Int(b) + 1, Int(a_power) + Int(gap) % 12 - 2)
  figures = if is_long { 2 } else { 1 }
  shown = report(value, uncertainty, figures)

  half = F64.from_decimal(501, shown.power - (shown.value.cut('.').1?.size else 0) - 3)
  expect read_back(shown.value, shown.power).is_near(value, half)
  expect read_back(shown.uncertainty, shown.power).is_near(uncertainty, half)
  significant = shown.uncertainty.replace(".", "").to_int() else 0
  expect significant > 0 and "{significant}".size == figures
}

test "17 figures write a number just as it is" (units: Int, power: i8) {
  number = F64.from_decimal(units, power)
  (front, raised) = brief(number, figures: 17).cut_text(" × 10")
  var exponent = ""
  for c in (raised else "⁰").chars {
    exponent.push_char(lowered(c) else panic("{c} isn't raised"))
  }

  expect read_back(front, exponent.to_int() else panic("{exponent} isn't a power")) == number
}

test "a half rounds away from zero, in both numbers, whether the figure before is odd or even" {
  expect reported(1.25, 0.25, 1) == "1.3 ± 0.3" and reported(-1.25, 0.25, 1) == "−1.3 ± 0.3"
  expect reported(1.35, 0.35, 1) == "1.4 ± 0.4" and reported(-0.05, 0.1, 1) == "−0.1 ± 0.1"
  expect reported(1.2499999, 0.2499999, 1) == "1.2 ± 0.2"
}

test "a sum or a multiple is reported as if its answer had been typed" (seed: u64) {
  var rng = random.new(seed)
  (a, b) = (rng.below(200_000) - 100_000, rng.below(100_000))
  (spread, times) = (5 + 5 * rng.below(200), 1 + rng.below(9))
  value = F64(times) * (thousandths(a) - thousandths(b))
  uncertainty = F64(times) * thousandths(spread)
  for figures in 1..=2 {
    expect reported(value, uncertainty, figures)
      == reported(thousandths(times * (a - b)), thousandths(times * spread), figures)
  }

  expect plus_or_minus(1e4 * uncertainty, "") == plus_or_minus(F64(10 * times * spread), "")
}

fn thousandths(count: Int) -> F64 { F64.from_decimal(count, -3) }

// The claims start from a float's digits, and can't see that only zero's are zero.
test "no float but zero is shown as no uncertainty" (value: F64, bits: u64, figures: Figures) {
  for uncertainty in [F64.from_bits(bits).abs(), 5e-324, F64.max_value()] {
    if not value.is_finite() or not uncertainty.is_finite() { continue }
    shown = report(value, uncertainty, figures).uncertainty
    expect shown.bytes.any(c => c is '1'..='9') == (uncertainty != 0.0)
  }
}

test "a limit is rounded up only if it has more figures than were asked for" {
  expect [0.0016972, 99.01, -1.01].map(limit => round_up(limit, 2)) == [0.0017, 100.0, -1.1]
  expect [0.0, 0.2, 0.21].all(limit => round_up(limit, 2) == limit)
}
