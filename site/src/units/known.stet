// The units and prefixes that can be converted.
import math
import ../formula/names { with_letters_for_signs }
import ./dimension { Dimension, pure_number }

// A unit is `factor` × 10^`tens` SI base units. Those are kept apart, since floats can multiply
// whole numbers exactly. The powers are of kg, m, s, A, K, mol and cd.
pub table Known | symbol: Str | alias: Str? | has_prefixes: Bool | factor: F64 | tens: Int
    | powers: [Int; 7] {
  meter        | "m"   | none   | true  | 1.0             | 0   | [0, 1, 0, 0, 0, 0, 0]
  gram         | "g"   | none   | true  | 1.0             | -3  | [1, 0, 0, 0, 0, 0, 0]
  second       | "s"   | none   | true  | 1.0             | 0   | [0, 0, 1, 0, 0, 0, 0]
  ampere       | "A"   | none   | true  | 1.0             | 0   | [0, 0, 0, 1, 0, 0, 0]
  kelvin       | "K"   | none   | true  | 1.0             | 0   | [0, 0, 0, 0, 1, 0, 0]
  mole         | "mol" | none   | true  | 1.0             | 0   | [0, 0, 0, 0, 0, 1, 0]
  candela      | "cd"  | none   | true  | 1.0             | 0   | [0, 0, 0, 0, 0, 0, 1]
  radian       | "rad" | none   | true  | 1.0             | 0   | [0, 0, 0, 0, 0, 0, 0]
  hertz        | "Hz"  | none   | true  | 1.0             | 0   | [0, 0, -1, 0, 0, 0, 0]
  newton       | "N"   | none   | true  | 1.0             | 0   | [1, 1, -2, 0, 0, 0, 0]
  pascal       | "Pa"  | none   | true  | 1.0             | 0   | [1, -1, -2, 0, 0, 0, 0]
  joule        | "J"   | none   | true  | 1.0             | 0   | [1, 2, -2, 0, 0, 0, 0]
  watt         | "W"   | none   | true  | 1.0             | 0   | [1, 2, -3, 0, 0, 0, 0]
  coulomb      | "C"   | none   | true  | 1.0             | 0   | [0, 0, 1, 1, 0, 0, 0]
  volt         | "V"   | none   | true  | 1.0             | 0   | [1, 2, -3, -1, 0, 0, 0]
  farad        | "F"   | none   | true  | 1.0             | 0   | [-1, -2, 4, 2, 0, 0, 0]
  ohm          | "Ω"   | "ohm"  | true  | 1.0             | 0   | [1, 2, -3, -2, 0, 0, 0]
  siemens      | "S"   | none   | true  | 1.0             | 0   | [-1, -2, 3, 2, 0, 0, 0]
  weber        | "Wb"  | none   | true  | 1.0             | 0   | [1, 2, -2, -1, 0, 0, 0]
  tesla        | "T"   | none   | true  | 1.0             | 0   | [1, 0, -2, -1, 0, 0, 0]
  henry        | "H"   | none   | true  | 1.0             | 0   | [1, 2, -2, -2, 0, 0, 0]
  liter        | "L"   | none   | true  | 1.0             | -3  | [0, 3, 0, 0, 0, 0, 0]
  electronvolt | "eV"  | none   | true  | 1602176634.0    | -28 | [1, 2, -2, 0, 0, 0, 0]
  bar          | "bar" | none   | true  | 1.0             | 5   | [1, -1, -2, 0, 0, 0, 0]
  minute       | "min" | none   | false | 60.0            | 0   | [0, 0, 1, 0, 0, 0, 0]
  hour         | "h"   | none   | false | 3600.0          | 0   | [0, 0, 1, 0, 0, 0, 0]
  angstrom     | "Å"   | none   | false | 1.0             | -10 | [0, 1, 0, 0, 0, 0, 0]
  inch         | "in"  | none   | false | 254.0           | -4  | [0, 1, 0, 0, 0, 0, 0]
  foot         | "ft"  | none   | false | 3048.0          | -4  | [0, 1, 0, 0, 0, 0, 0]
  pound        | "lb"  | none   | false | 45359237.0      | -8  | [1, 0, 0, 0, 0, 0, 0]
  atmosphere   | "atm" | none   | false | 101325.0        | 0   | [1, -1, -2, 0, 0, 0, 0]
  percent      | "%"   | none   | false | 1.0             | -2  | [0, 0, 0, 0, 0, 0, 0]
  ppm          | "ppm" | none   | false | 1.0             | -6  | [0, 0, 0, 0, 0, 0, 0]
  degree       | "°"   | "deg"  | false | math.pi / 180.0 | 0   | [0, 0, 0, 0, 0, 0, 0]
  celsius      | "°C"  | "degC" | false | 1.0             | 0   | [0, 0, 0, 0, 1, 0, 0]
}

pub table Prefix | symbol: Str | alias: Str? | tens: Int {
  femto          | "f"         | none        | -15
  pico           | "p"         | none        | -12
  nano           | "n"         | none        | -9
  micro          | "μ"         | "u"         | -6
  milli          | "m"         | none        | -3
  centi          | "c"         | none        | -2
  deci           | "d"         | none        | -1
  deca           | "da"        | none        | 1
  hecto          | "h"         | none        | 2
  kilo           | "k"         | none        | 3
  mega           | "M"         | none        | 6
  giga           | "G"         | none        | 9
  tera           | "T"         | none        | 12
}

pub fn Known.dimension(self) -> Dimension {
  var dimension = pure_number
  for i, power in @powers { dimension.powers[i] = F64(power) }
  dimension
}

// Returns the unit that a word names, and the power of ten that its prefix stands for.
pub fn look_up(typed: Str) -> (Known, Int)? {
  word = with_letters_for_signs(typed).replace("℃", "°C")
  for unit in Known.all {
    before = before_symbol(word, unit) else continue
    if before == "" { return (unit, 0) }
    prefix = Prefix.all.first_where(it => it.symbol == before or it.alias == before) else continue
    if unit.has_prefixes { return (unit, prefix.tens) }
  }

  none
}

fn before_symbol(word: Str, unit: Known) -> Str? {
  if word.strip_suffix(unit.symbol) is some(before) { return before }
  word.strip_suffix(try unit.alias)
}

pub fn spellings(symbol: Str, alias: Str?) -> List<Text> {
  if alias is some(other) { [symbol, other] } else { [symbol] }
}
