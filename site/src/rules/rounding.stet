// Rounds numbers for reporting. This works on decimal digits, so 2.675 rounds up as it does on
// paper, although the nearest float is a little less.

pub type Figures = Int where 1 <= it <= 17

// A result as it's reported: (value ± uncertainty) × 10^power.
pub type Reported {
  pub readonly value: Text,
  pub readonly uncertainty: Text,
  pub readonly power: Int,
}
  // The result and its uncertainty end at the same decimal place.
  claim decimal_places(@value) == decimal_places(@uncertainty)

spec fn decimal_places(number: Str) -> Int {
  if number.bytes.find('.') is some(point) { number.size - point - 1 } else { 0 }
}

// The number `units` × 10^`place`.
type Digits { units: Int, place: Int }

// Rounds the uncertainty to `figures` significant figures, and the value to the same place.
pub fn report(value: F64, uncertainty: F64, figures: Figures) -> Reported {
  // An exact result has nothing to say where it ends, so it gets as many figures as a calculator.
  place = if uncertainty == 0.0 {
    shortest(value, 10).place
  } else {
    last_place(uncertainty, figures)
  }

  (middle, spread) = (digits_of(value).rounded_at(place), digits_of(uncertainty).rounded_at(place))
  first = max(middle.first_place(), spread.first_place())

  // 12300 ± 400 wouldn't show which of its zeros were measured, so it gets a power of ten.
  power = if (place > 0 and uncertainty != 0.0) or first < -3 or first > 9 { first } else { 0 }
  decimals = Size(max(power - place, 0))
  Reported {
    value: middle.written(power, decimals),
    uncertainty: spread.written(power, decimals),
    power,
  }
}

pub fn Reported.with_unit(self, unit: Str) -> Text {
  pair = "{@value} ± {@uncertainty}"
  if @power == 0 and unit == "" { pair } else { with_unit("({pair}){times_ten_to(@power)}", unit) }
}

pub fn with_unit(number: Str, unit: Str) -> Text {
  if unit is "" | "°" { "{number}{unit}" } else { "{number} {unit}" }
}

// Writes a number with at most `figures` significant figures, and no zeros to pad it.
pub fn brief(number: F64, figures: Figures = 3) -> Text {
  if not number.is_finite() { return "undefined" }
  digits = shortest(number, figures)
  power = if -4 <= digits.first_place() <= 5 { 0 } else { digits.first_place() }
  digits.written(power, max(power - digits.place, 0)) + times_ten_to(power)
}

// Writes an uncertainty by itself, and keeps a last zero that's significant.
pub fn plus_or_minus(uncertainty: F64, unit: Str, figures: Figures = 2) -> Text {
  shown = report(0.0, uncertainty, figures)
  is_plain = 0 < shown.power <= 5
  number = if is_plain {
    brief(uncertainty, figures: figures)
  } else {
    shown.uncertainty + times_ten_to(shown.power)
  }

  with_unit("±{number}", unit)
}

pub fn percent(fraction: F64) -> Text { "{brief(100.0 * fraction, figures: 2)}%" }

// A share that's too small to show still isn't nothing.
pub fn whole_percent(fraction: F64) -> Text {
  whole = (100.0 * fraction).round()
  if whole == 0.0 and fraction != 0.0 { "≈0%" } else { "{brief(whole, figures: 6)}%" }
}

// Writes both ends of a 95% range to the place that a result with such a spread would end at.
pub fn range(low: F64, high: F64) -> Text {
  ends = [low, high].map(end => report(end, (high - low) / 4.0, 2))
  ends.map(end => end.value + times_ten_to(end.power)).join(" to ")
}

// Drops all but the first figures, as a limit that mustn't be passed is rounded.
pub fn round_down(number: F64, figures: Figures) -> F64 {
  digits_of(number).cut_to(figures).to_float()
}

// Rounds an amount to three figures, or to as many more as it takes to stay from `low` to `high`.
pub fn round_within(amount: F64, low: F64, high: F64) -> F64 {
  claim if low <= amount <= high { low <= result <= high }

  for figures in 3..=15 {
    below = digits_of(amount).cut_to(figures)
    for digits in [shortest(amount, figures), below, Digits { ..below, units: below.units + 1 }] {
      rounded = digits.to_float()
      if low <= rounded <= high { return rounded }
    }
  }

  amount
}

// How many figures `brief` would write.
pub fn figures_in(number: F64, most: Figures) -> Figures {
  "{shortest(number, most).units.abs()}".size
}

fn times_ten_to(power: Int) -> Text {
  if power == 0 { return "" }
  var text = if power < 0 { " × 10⁻" } else { " × 10" }
  for digit in "{power.abs()}".bytes {
    text.add(["⁰", "¹", "²", "³", "⁴", "⁵", "⁶", "⁷", "⁸", "⁹"][digit - '0'])
  }

  text
}

// Rounding can carry into a new first figure, as 0.0996 does into 0.10, and the last moves with it.
fn last_place(number: F64, figures: Figures) -> Int {
  shortest(number, figures).first_place() - figures + 1
}

fn shortest(number: F64, figures: Figures) -> Digits {
  exact = digits_of(number)
  var digits = exact.rounded_at(exact.first_place() - figures + 1)
  if digits.units == 0 { return exact }
  while digits.units % 10 == 0 { digits = digits.without_last() }
  digits
}

fn digits_of(number: F64) -> Digits {
  (units, place) = number.decimal_digits() else panic("only a finite number can be rounded")
  Digits { units, place }
}

fn Digits.first_place(self) -> Int { @place + "{@units.abs()}".size - 1 }
fn Digits.without_last(self) -> Digits { Digits { units: @units / 10, place: @place + 1 } }
fn Digits.to_float(self) -> F64 { F64.from_decimal(@units, @place) }

fn Digits.cut_to(self, figures: Figures) -> Digits {
  var digits = self
  while digits.first_place() - digits.place >= figures { digits = digits.without_last() }
  digits
}

// A half rounds away from zero. A number that already ends sooner is left as it is.
fn Digits.rounded_at(self, place: Int) -> Digits {
  dropped = place - @place
  if @units == 0 or dropped > 18 { return Digits { units: 0, place } }
  if dropped <= 0 { return self }
  unit = 10.pow(dropped)
  half = if @units < 0 { -unit / 2 } else { unit / 2 }
  Digits { units: (@units + half) / unit, place }
}

// Writes the number as a multiple of 10^`power`, with zeros to fill out its decimals.
fn Digits.written(self, power: Int, decimals: Size) -> Text {
  claim decimal_places(result) == decimals

  figures = if @units == 0 { "" } else { "{@units.abs()}" + "0".repeat(@place - power + decimals) }
  padded = "0".repeat(max(decimals + 1 - figures.size, 0)) + figures
  signed = if @units < 0 { "−" + padded } else { padded }
  point = signed.size - decimals
  if decimals == 0 { signed } else { signed[..point] + "." + signed[point..] }
}
