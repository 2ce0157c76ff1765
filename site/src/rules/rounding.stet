// Rounds numbers for reporting. This works on decimal digits, so 2.675 rounds up as it does on
// paper, although the nearest float is a little less.

part proofs/rounding

pub type Figures = Int where 1 <= it <= 17

// A result as it's reported: (value ± uncertainty) × 10^power.
pub type Reported {
  pub readonly value: Text,
  pub readonly uncertainty: Text,
  pub readonly power: Int,
}
  // The result and its uncertainty end at the same decimal place.
  claim decimal_places(@value) == decimal_places(@uncertainty)

spec fn decimal_places(number: Str) -> Int {
  if number.bytes.find('.') is some(point) { number.size - point - 1 } else { 0 }
}

// What a written number counts in its last place, so "−2.70" has -270.
spec fn units_in(number: Str) -> Int {
  size = value_of_digits(number.bytes.filter(c => '0' <= c <= '9'), 10)
  if number.starts_with("−") { -size } else { size }
}

// Rounds off a whole number's last digits. Dropping fewer than none adds zeros.
spec fn rounded(units: Int, dropped: Int) -> Int {
  if dropped <= 0 { return units * 10.power(-dropped) }
  unit = 10.power(dropped)
  size = (2 * units.abs() + unit) / (2 * unit)
  if units < 0 { -size } else { size }
}

// That moves a number by at most half of its new last place, and by a half only away from zero.
pub proof fn rounds_to_the_nearest(units: Int, dropped: Int) {
  require dropped > 0

  spec unit = Int(10).power(dropped)
  spec moved = rounded(units, dropped) * unit - units
  claim if units < 0 { -unit <= 2 * moved < unit } else { -unit < 2 * moved <= unit }
}

// The number `units` × 10^`place`.
type Digits { units: Int, place: Int }

// Rounds the uncertainty to `figures` significant figures, and the value to the same place.
pub fn report(value: F64, uncertainty: F64, figures: Figures) -> Reported {
  spec exact_value = digits_of(tidied(value, uncertainty))
  spec exact_spread = digits_of(tidied(uncertainty, uncertainty))
  spec last = result.power - decimal_places(result.value)

  // Each number that's written is the true one, rounded at the place where they end.
  claim units_in(result.uncertainty) == exact_spread.units_at(last)
  claim if exact_spread.units != 0 { units_in(result.value) == exact_value.units_at(last) }

  // There the uncertainty has just the figures that were asked for. One place on, it has too many.
  claim if exact_spread.units != 0 {
    10.power(figures - 1) <= units_in(result.uncertainty).abs() < 10.power(figures)
      and exact_spread.units_at(last - 1).abs() >= 10.power(figures)
  }

  // A real uncertainty is never shown as zero, and an exact result is never given one.
  claim (units_in(result.uncertainty) == 0) == (exact_spread.units == 0)

  // An exact result has nothing to say where it ends, so it gets as many figures as a calculator.
  spec tenth = exact_value.first_place() - 9
  claim if exact_spread.units == 0 {
    rounded(units_in(result.value), tenth - last) == exact_value.units_at(tenth)
  }

  // What has canceled is written as zero, plus or minus zero.
  claim if value == 0.0 and uncertainty == 0.0 {
    units_in(result.value) == 0 and units_in(result.uncertainty) == 0
  }

  (tidy_value, tidy_spread) = (tidied(value, uncertainty), tidied(uncertainty, uncertainty))
  is_exact = digits_of(tidy_spread).units == 0
  (middle, place) = if is_exact {
    digits = shortest(tidy_value, 10)
    (digits, digits.place)
  } else {
    end = digits_of(tidy_spread).last_place(figures)
    (digits_of(tidy_value).rounded_at(end), end)
  }

  spread = digits_of(tidy_spread).rounded_at(place)
  first = max(middle.first_place(), spread.first_place())

  // 12300 ± 400 wouldn't show which of its zeros were measured, so it gets a power of ten.
  power = if (place > 0 and not is_exact) or needs_a_power(first) { first } else { 0 }
  decimals = Size(max(power - place, 0))
  prove if is_exact {
    rounded(middle.units_at(power - decimals), tenth - (power - decimals)) == middle.units_at(tenth)
  } by {
    end_zeros_round_away(middle.units, place - (power - decimals), tenth - place)
  }

  Reported {
    value: middle.written(power, decimals),
    uncertainty: spread.written(power, decimals),
    power,
  }
}

// Floats make 3 × 1.15 a little less than 3.45, which would then round the wrong way. The move is
// too small to matter beside the uncertainty, so this can try all 15 figures that a float is sure
// to keep. `round_to_figures` says why others like it stop sooner.
fn tidied(number: F64, uncertainty: F64) -> F64 {
  claim identical(result, number)
    or number - 1e-9 * uncertainty <= result <= number + 1e-9 * uncertainty
  claim (result == 0.0) == (number == 0.0)

  if number == 0.0 { return number }
  (low, high) = (number - 1e-9 * uncertainty, number + 1e-9 * uncertainty)
  for figures in 1..=15 {
    near = shortest(number, figures).to_float()
    if low <= near <= high and near.is_finite() and near != 0.0 { return near }
  }

  number
}

// Writes a measurement with all of its figures, so that a reader can repeat the calculation. An
// uncertainty keeps 15, since one that's worked out from a percentage has no more.
pub fn quote(value: F64, uncertainty: F64) -> Reported {
  (middle, spread) = (shortest(value, 17), shortest(uncertainty, 15))
  not_zero = [middle, spread].filter(digits => digits.units != 0)
  first = not_zero.map(digits => digits.first_place()).max() else 0
  last = not_zero.map(digits => digits.place).min() else 0
  power = if needs_a_power(first) { first } else { 0 }
  decimals = Size(max(power - last, 0))
  Reported {
    value: middle.written(power, decimals),
    uncertainty: spread.written(power, decimals),
    power,
  }
}

fn needs_a_power(first_place: Int) -> Bool { first_place < -3 or first_place > 9 }

pub fn Reported.with_unit(self, unit: Str) -> Text {
  pair = "{@value} ± {@uncertainty}"
  if @power == 0 and unit == "" { pair } else { with_unit("({pair}){times_ten_to(@power)}", unit) }
}

pub fn Reported.value_alone(self) -> Text { @value + times_ten_to(@power) }

pub fn with_unit(number: Str, unit: Str) -> Text {
  if unit is "" | "°" { "{number}{unit}" } else { "{number} {unit}" }
}

// Writes a number with at most `figures` significant figures, and no zeros to pad it.
pub fn brief(number: F64, figures: Figures = 3) -> Text {
  if not number.is_finite() { return "undefined" }
  digits = shortest(number, figures)
  power = if -4 <= digits.first_place() <= 5 { 0 } else { digits.first_place() }
  digits.written(power, max(power - digits.place, 0)) + times_ten_to(power)
}

// Writes an uncertainty by itself, and keeps a last zero that's significant.
pub fn plus_or_minus(uncertainty: F64, unit: Str, figures: Figures = 2) -> Text {
  shown = report(0.0, uncertainty, figures)
  is_plain = 0 < shown.power <= 5
  number = if is_plain {
    brief(tidied(uncertainty, uncertainty), figures: figures)
  } else {
    shown.uncertainty + times_ten_to(shown.power)
  }

  with_unit("±{number}", unit)
}

pub fn percent(fraction: F64) -> Text { "{brief(100.0 * fraction, figures: 2)}%" }

// A share that's too small to show still isn't nothing.
pub fn whole_percent(fraction: F64) -> Text {
  whole = (100.0 * fraction).round()
  if whole == 0.0 and fraction != 0.0 { "≈0%" } else { "{brief(whole, figures: 6)}%" }
}

// Writes both ends of a 95% range to the place that a result with such a spread would end at.
pub fn range(low: F64, high: F64) -> Text {
  ends = [low, high].map(end => report(end, (high - low) / 4.0, 2))
  ends.map(end => end.value_alone()).join(" to ")
}

// Several places move a float to the number that it would be on paper. Each keeps as many figures
// as it can trust, which depends on what the float has been through, and what checks the move.
// - 15 in `tidied`, where the uncertainty bounds the move.
// - 14 in `OwnUnit.from_bare`, which undoes a conversion, and confirms that by doing it again.
// - 12 in `rescaled` and `in_base_units`, which have only a number's shortness to go by.
// - 10 in `Budget.steadied`, which comes after a whole formula, and has no check.
pub fn round_to_figures(number: F64, figures: Figures) -> F64 {
  shortest(number, figures).to_float()
}

// Drops all but the first figures, as a limit that mustn't be passed is rounded.
pub fn round_down(number: F64, figures: Figures) -> F64 {
  digits_of(number).cut_to(figures).to_float()
}

// Rounds away from zero, as a limit that has to be reached is rounded.
pub fn round_up(number: F64, figures: Figures) -> F64 {
  cut = digits_of(number).cut_to(figures)
  if cut.to_float() == number { return number }
  Digits { ..cut, units: cut.units + cut.units.sign() }.to_float()
}

// Rounds an amount to three figures, or to as many more as it takes to stay from `low` to `high`.
pub fn round_within(amount: F64, low: F64, high: F64) -> F64 {
  claim if low <= amount <= high { low <= result <= high }

  for figures in 3..=15 {
    below = digits_of(amount).cut_to(figures)
    for digits in [shortest(amount, figures), below, Digits { ..below, units: below.units + 1 }] {
      near = digits.to_float()
      if low <= near <= high { return near }
    }
  }

  amount
}

fn times_ten_to(power: Int) -> Text {
  if power == 0 { "" } else { " × 10" + superscript(power) }
}

pub fn superscript(power: Int) -> Text {
  var text = if power < 0 { "⁻" } else { "" }
  for digit in "{power.abs()}".bytes {
    text.add(["⁰", "¹", "²", "³", "⁴", "⁵", "⁶", "⁷", "⁸", "⁹"][digit - '0'])
  }

  text
}

// Rounding can carry into a new first figure, as 0.0996 does into 0.10, and the last moves with it.
fn Digits.last_place(self, figures: Figures) -> Int {
  require 0 < @units.abs() < 100_000_000_000_000_000
  claim 10.power(figures - 1) <= @units_at(result).abs() < 10.power(figures)
  claim @units_at(result - 1).abs() >= 10.power(figures)

  place = @first_place() - figures + 1
  proof rounding_keeps_figures(@units, figures)
  proof rounding_keeps_figures(@units, figures + 1)
  if @rounded_at(place).units.abs() < 10.pow(figures) { return place }
  proof a_carry_rounds_again(@units, place - @place, 10.power(figures - 1))
  place + 1
}

fn shortest(number: F64, figures: Figures) -> Digits {
  spec last = digits_of(number).first_place() - figures + 1
  claim result.place >= last and result.units_at(last) == digits_of(number).units_at(last)
  claim if digits_of(number).units == 0 { result.units == 0 }

  exact = digits_of(number)
  var digits = exact.rounded_at(exact.first_place() - figures + 1)
  prove if exact.units != 0 { digits.units != 0 } by {
    rounding_keeps_figures(exact.units, figures)
  }

  if digits.units == 0 { return exact }
  while digits.units % 10 == 0 {
    invariant digits.place >= last and digits.units_at(last) == exact.units_at(last)

    digits = digits.without_last()
  }

  digits
}

fn digits_of(number: F64) -> Digits {
  claim number.decimal_digits() == some((result.units, result.place))
  claim if number == 0.0 { result.units == 0 }

  (units, place) = number.decimal_digits() else panic("only a finite number can be rounded")
  Digits { units, place }
}

spec fn Digits.units_at(self, place: Int) -> Int { rounded(@units, place - @place) }

fn Digits.first_place(self) -> Int {
  claim if @units != 0 {
    10.power(result - @place) <= @units.abs() < 10.power(result - @place + 1)
  } by {
    digits_count_powers(@units.abs())
  }

  @place + "{@units.abs()}".size - 1
}

fn Digits.without_last(self) -> Digits { Digits { units: @units / 10, place: @place + 1 } }
fn Digits.to_float(self) -> F64 { F64.from_decimal(@units, @place) }

fn Digits.cut_to(self, figures: Figures) -> Digits {
  var digits = self
  while digits.first_place() - digits.place >= figures { digits = digits.without_last() }
  digits
}

// A half rounds away from zero. A number that already ends sooner is left as it is.
fn Digits.rounded_at(self, place: Int) -> Digits {
  require @units.abs() < 100_000_000_000_000_000
  claim result.place >= place and result.units_at(place) == @units_at(place)
  claim if place > @place { result.place == place } else { result.units == @units }

  dropped = place - @place
  if @units == 0 or dropped > 18 { return Digits { units: 0, place } }
  if dropped <= 0 { return self }
  unit = 10.pow(dropped)
  half = if @units < 0 { -unit / 2 } else { unit / 2 }
  Digits { units: (@units + half) / unit, place }
}

// Writes the number as a multiple of 10^`power`, with zeros to fill out its decimals.
fn Digits.written(self, power: Int, decimals: Size) -> Text {
  claim decimal_places(result) == decimals
  claim if power - decimals <= @place { units_in(result) == @units_at(power - decimals) }

  figures = if @units == 0 { "" } else { "{@units.abs()}" + "0".repeat(@place - power + decimals) }
  padded = "0".repeat(max(decimals + 1 - figures.size, 0)) + figures
  proof zeros_after_multiply(decimal(@units.abs()), max(@place - power + decimals, 0))
  proof zeros_before_add_nothing(max(decimals + 1 - figures.size, 0), figures)
  prove every c in padded.bytes { '0' <= c <= '9' }
  prove if @units != 0 {
    figures.bytes == decimal(@units.abs()) + repeated_byte('0', max(@place - power + decimals, 0))
  }

  prove padded.bytes == repeated_byte('0', max(decimals + 1 - figures.size, 0)) + figures.bytes

  with_sign_and_point(padded, @units < 0, decimals)
}

fn with_sign_and_point(padded: Str, is_negative: Bool, decimals: Size) -> Text {
  proved require decimals < padded.size and every c in padded.bytes { '0' <= c <= '9' }
  claim decimal_places(result) == decimals
  claim result.bytes.filter(c => '0' <= c <= '9') == padded.bytes
  claim result.starts_with("−") == is_negative

  sign = if is_negative { "−" } else { "" }
  point = padded.size - decimals
  if decimals == 0 { sign + padded } else { sign + padded[..point] + "." + padded[point..] }
}
