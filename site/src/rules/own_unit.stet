// A plus-or-minus that was typed with a unit of its own, as the 50 µm of 19.05 mm ± 50 µm is. The
// budget works with the bare number that stands for the same amount, which there is 0.05.
import ./rounding { round_to_figures }

// `amount` is in `unit`. The scales are the sizes in SI base units of that and of the bare
// number's unit.
pub data OwnUnit { amount: F64, unit: Text, scale: F64, bare_scale: F64 }

pub fn OwnUnit.to_bare(self, amount: F64) -> F64 { rescaled(amount, @scale, @bare_scale) }

// An amount that `to_bare` was given comes back with no trace of the journey in its last figures.
// Two conversions can spoil the 15th, so 14 are kept, and only if they convert back exactly.
pub fn OwnUnit.from_bare(self, bare: F64) -> F64 {
  rough = rescaled(bare, @bare_scale, @scale)
  if not rough.is_finite() { return rough }
  short = round_to_figures(rough, 14)
  if @to_bare(short) == bare { short } else { rough }
}

// Gives the very float that the amount would be if it were typed in the other unit. The powers of
// ten are kept apart, so a prefix only moves the point, and no step on the way can overflow.
fn rescaled(amount: F64, from: F64, to: F64) -> F64 {
  (some((units, place)), some((above, raised)), some((below, lowered))) =
    (amount.decimal_digits(), from.decimal_digits(), to.decimal_digits()) else return amount
  tens = place + raised - lowered
  if above == below { return F64.from_decimal(units, tens) }

  // A short number that's within the rounding of floats is what it would be on paper. One with 12
  // figures is that near by chance at most twice in a thousand times, and one with 15 often is.
  rough = F64(units) * F64(above) / F64(below)
  short = round_to_figures(rough, 12)
  tidy = if short.is_near(rough, 4.0 * F64.epsilon() * rough.abs()) { short } else { rough }
  (digits, shift) = tidy.decimal_digits() else panic("a unit's size isn't zero")
  F64.from_decimal(digits, tens + shift)
}
