// Reads a unit such as J/(mol K), and works out its size and its kind.
import scan
import ../formula/names { with_letters_for_signs }
import ../formula/tokens { lowered, read_raised }
import ./dimension { Dimension, pure_number }
import ./known { Known, look_up }

// `scale` is its size in SI base units, and `parts` are the known units that it was typed with.
pub data Unit { scale: F64, dimension: Dimension, parts: List<Known> }

pub type Unreadable = unknown(word: Text) | two_ways | malformed | out_of_range

pub fn Unreadable.reason(self) -> Text {
  match self {
    :unknown(word) => "“{word}” isn't a known unit."
    :two_ways => "This could be read two ways. Use brackets, as in J/(mol K)."
    :malformed => "Write a unit such as g/cm³, kg m^-3 or J/(mol K)."
    :out_of_range => "This unit is too large or too small for the arithmetic."
  }
}

pub fn Unreadable.message(self) -> Text {
  "{@reason()} To keep it as a label, switch off Convert units."
}

// Within a compound unit, °C is just a kelvin.
pub fn Unit.is_celsius_alone(self) -> Bool {
  @parts == [:celsius] and @dimension == Known.celsius.dimension()
}

// A blank unit is that of a pure number. This isn't recursive, so brackets can nest to any depth.
pub fn read_unit(text: Str) -> Unit fails Unreadable {
  claim terminates

  var reader = Reader { input: scan.new(text) }, group = Group {}, outer = List<Group>()
  while not reader.is_at_end() {
    decreases reader.input.remaining()

    spec left = reader.input.remaining()
    if group.is_started { group.join(edit reader) }
    while reader.eat("(") {
      decreases reader.input.remaining()
      invariant reader.input.remaining() <= left

      outer.push(replace(edit group, Group {}))
    }

    group.include(reader.word(), reader.power())
    while reader.eat(")") {
      decreases reader.input.remaining()
      invariant reader.input.remaining() < left

      inner = replace(edit group, outer.pop() else fail Unreadable.malformed)
      group.include(inner.product, reader.power())
    }
  }

  if not outer.is_empty() { fail Unreadable.malformed }
  Unit { scale: group.product.scale(), dimension: group.product.dimension, parts: reader.parts }
}

// `factor` × 10^`tens` SI base units, as in the table of known ones.
type Product { factor: F64 = 1.0, tens: F64 = 0.0, dimension: Dimension = pure_number }

// The decimal point is moved and nothing is multiplied, so that cm³ is just what 1e-6 is.
fn Product.scale(self) -> F64 fails Unreadable {
  whole = @tens.floor()
  (some((digits, place)), some(shift)) = (
    (@factor * 10.0.pow(@tens - whole)).decimal_digits(),
    whole.to_int(low: -999, high: 999),
  ) else fail Unreadable.out_of_range
  scale = F64.from_decimal(digits, place + shift)
  if not is_in_range(scale) { fail Unreadable.out_of_range }
  scale
}

fn is_in_range(size: F64) -> Bool { F64.smallest_normal() <= size <= F64.max_value() }

// What has been read so far inside one pair of brackets, or outside them all.
type Group { product: Product = Product {}, is_started: Bool = false, is_dividing: Bool = false }

// Once a group is dividing, it can only divide again.
fn Group.join(edit self, edit reader: Reader) {
  if reader.eat("/") {
    @is_dividing = true
  } else if @is_dividing {
    fail Unreadable.two_ways
  } else {
    _ = reader.eat("·") or reader.eat("⋅") or reader.eat("*")
  }
}

fn Group.include(edit self, part: Product, power: F64) {
  signed = if @is_dividing { -power } else { power }
  (size, dimension) = (part.factor.pow(power.abs()), part.dimension.raised(signed))
  @product = Product {
    factor: if signed < 0.0 { @product.factor / size } else { @product.factor * size },
    tens: @product.tens + signed * part.tens,
    dimension: @product.dimension.times(dimension),
  }

  is_finite = dimension.is_finite() and @product.dimension.is_finite()
  if not (is_finite and is_in_range(@product.factor)) { fail Unreadable.out_of_range }
  @is_started = true
}

type Reader { input: scan.Scanner, parts: List<Known> = [] }

fn Reader.is_at_end(edit self) -> Bool {
  _ = @input.eat_chars_while(c => c.is_space())
  @input.is_at_end()
}

fn Reader.eat(edit self, sign: Str) -> Bool { not @is_at_end() and @input.eat(sign) }

fn Reader.word(edit self) -> Product fails Unreadable {
  claim if succeeds { @input.remaining() < old @input.remaining() }

  if @is_at_end() { fail Unreadable.malformed }
  var word = Text(@input.eat_chars_while(c => not ends_a_word(c)))
  if word == "" { fail Unreadable.malformed }
  if word is "deg" | "°" { word += @temperature_scale() }
  if word == "1" { return Product {} }
  (unit, prefix) = look_up(word) else fail Unreadable.unknown(word)
  @parts.push(unit)
  Product { factor: unit.factor, tens: F64(unit.tens + prefix), dimension: unit.dimension() }
}

// The C of deg C is no coulomb, so a lone C, F or K is read as part of the word before it.
fn Reader.temperature_scale(edit self) -> Text {
  claim @input.remaining() <= old @input.remaining()

  var ahead = @input
  _ = ahead.eat_chars_while(c => c.is_space())
  letter = with_letters_for_signs(ahead.eat_chars_while(c => not ends_a_word(c)))
  if letter is not "C" | "F" | "K" { return "" }
  @input = ahead
  letter
}

fn ends_a_word(c: Char) -> Bool {
  c is '/' | '·' | '⋅' | '*' | '(' | ')' | '^' or c.is_space() or lowered(c) is not none
}

// A power is written as in s⁻², s^-2, m^0.5 or Hz^(1/2), and is 1 if it's left out.
fn Reader.power(edit self) -> F64 fails Unreadable {
  claim @input.remaining() <= old @input.remaining()

  raised = read_raised(edit @input)
  if raised != "" { return raised.to_float() else fail Unreadable.malformed }
  if not @eat("^") { return 1.0 }
  if not @eat("(") { return @number() }
  above = @number()
  below = if @eat("/") { @number() } else { 1.0 }
  if below == 0.0 or not @eat(")") { fail Unreadable.malformed }
  above / below
}

fn Reader.number(edit self) -> F64 fails Unreadable {
  if @is_at_end() { fail Unreadable.malformed }
  typed = @input.eat_chars_while(c => c is '0'..='9' | '.' | '+' | '-' | '−')
  typed.replace("−", "-").to_float() else fail Unreadable.malformed
}
