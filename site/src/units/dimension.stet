// A kind of quantity, such as a density, whatever unit it's in.
import ../rules/rounding { round_to_figures, superscript }

table Base | symbol: Str | noun: Str {
  kilogram | "kg"        | "a mass"
  meter    | "m"         | "a length"
  second   | "s"         | "a time"
  ampere   | "A"         | "a current"
  kelvin   | "K"         | "a temperature"
  mole     | "mol"       | "an amount of substance"
  candela  | "cd"        | "a luminous intensity"
}

// The power of each SI base unit, in the order above. It needn't be whole, as a root's isn't.
pub data Dimension { powers: [F64; 7] }

pub const pure_number = Dimension { powers: [0.0; 7] }

// Powers that agree to this many figures are the same, as 0.1 + 0.2 and 0.3 are on paper.
const figures = 12

fn are_alike(a: F64, b: F64) -> Bool { a.is_near(b, 1e-12 * max(a.abs(), b.abs())) }

pub fn Dimension.is_like(self, other: Dimension) -> Bool {
  Base.all.all(base => are_alike(@powers[Int(base)], other.powers[Int(base)]))
}

pub fn Dimension.is_pure(self) -> Bool { @powers.all(power => power == 0.0) }
pub fn Dimension.is_finite(self) -> Bool { @powers.all(power => power.is_finite()) }

pub fn Dimension.times(self, other: Dimension) -> Dimension {
  var product = self
  for i, power in other.powers {
    product.powers[i] = if are_alike(@powers[i], -power) { 0.0 } else { @powers[i] + power }
  }

  product
}

pub fn Dimension.over(self, other: Dimension) -> Dimension { @times(other.raised(-1.0)) }

pub fn Dimension.raised(self, exponent: F64) -> Dimension {
  var raised = self
  for edit power in raised.powers { power *= exponent }
  raised
}

// This can be typed back in as a unit. It's blank for a pure number.
pub fn Dimension.in_base_units(self) -> Text {
  Base.all
    .filter(base => @powers[Int(base)] != 0.0)
    .map(base => base.symbol + written(@powers[Int(base)]))
    .join(" ")
}

pub fn Dimension.in_words(self) -> Text {
  if @is_pure() { return "a pure number" }
  symbols = @in_base_units()
  match Base.all.first_where(base => base.symbol == symbols) {
    some(base) => "{base.noun} ({symbols})"
    none => "a quantity in {symbols}"
  }
}

// A power is raised if it's whole, and is a fraction if its decimals would go on and on.
fn written(power: F64) -> Text {
  decimal = round_to_figures(power, figures + 1)
  if decimal == 1.0 { return "" }
  is_whole = decimal == decimal.round()
  if is_whole and decimal.to_int() is some(whole) { return superscript(whole) }
  if not is_whole and decimal != round_to_figures(power, figures / 2) {
    for below in 3..100 {
      above = (power * F64(below)).round()
      if are_alike(above / F64(below), power) { return "^({above.without_exponent()}/{below})" }
    }
  }

  "^{decimal.without_exponent()}"
}
