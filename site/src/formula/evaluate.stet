// Works out a formula together with its slope, by the chain rule. Nothing is estimated from a small
// step, so slopes that should cancel do so exactly.
import math
import ./tree { Expression, Function, Operator }

pub table Angles | in_radians: F64 {
  radians        | 1.0
  degrees        | math.pi / 180.0
}

// `slope` is how fast the value changes while each measurement changes at its own slope. `noise` is
// about how far the computer's own rounding may have moved the value. `gross` is how large the
// slope would be if its parts didn't offset each other, which is what its own rounding depends on.
pub data Traced { value: F64, slope: F64 = 0.0, noise: F64 = 0.0, gross: F64 = 0.0 }

pub fn Traced.is_finite(self) -> Bool { @value.is_finite() and @slope.is_finite() }

pub spec fn Traced.is_zero_or_undefined(self) -> Bool {
  (@value == 0.0 or @value.is_nan()) and (@slope == 0.0 or @slope.is_nan())
}

pub spec fn Traced.has_whole_slope(self, slope: Int) -> Bool {
  -400 <= slope <= 400
    and @slope == F64(slope)
    and 0.0 <= @gross <= 400.0
    and (slope != 0 or @gross == 0.0)
}

pub spec fn moves_only(position: Size, inputs: [Traced]) -> Bool {
  every i, input in inputs {
    input.has_whole_slope(if i == position { 1 } else { 0 })
  }
}

pub fn evaluate(expression: Expression, inputs: [Traced], angles: Angles) -> Traced {
  // Every use of a measurement is the same measurement.
  claim if expression is :measurement(position) { identical(result, inputs[position]) }

  // Anything that's subtracted from itself leaves exactly zero, whichever measurements change.
  claim if expression is :binary(:subtract, left, right) and identical(left, right) {
    if evaluate(left, inputs, angles).is_finite() { result.value == 0.0 and result.slope == 0.0 }
  }

  // Where that's infinite or undefined, so is the difference. It's never some other number.
  claim if expression.is_minus_itself() { result.is_zero_or_undefined() }

  // There's no slope unless a measurement that's used has one.
  claim if every position in expression.uses() {
    position >= inputs.size or inputs[position].slope == 0.0
  } {
    result.slope == 0.0
  }

  // Uses that are added and subtracted are counted exactly, in any order, and whatever is between.
  claim every position in 0..inputs.size {
    if moves_only(position, inputs)
        and expression.uses().size <= 400
        and expression.net_uses(position) is some(net) {
      result.has_whole_slope(net)
    }
  }

  match expression {
    :number(value) => Traced { value, noise: typed_noise(value) }
    :pi => Traced { value: math.pi, noise: typed_noise(math.pi) }
    :measurement(position) => inputs[position]
    :negate(inside) => {
      x = evaluate(inside, inputs, angles)
      chain(-x.value, x, -1.0)
    }
    :binary(operator, left, right) =>
      combine(operator, evaluate(left, inputs, angles), evaluate(right, inputs, angles))
    :call(function, inside) => {
      x = evaluate(inside, inputs, angles)
      (value, rate) = value_and_rate(function, x.value, angles.in_radians)
      chain(value, x, rate)
    }
  }
}

fn combine(operator: Operator, left: Traced, right: Traced) -> Traced {
  claim if operator == :subtract and identical(left, right) and left.is_finite() {
    result.value == 0.0 and result.slope == 0.0
  }

  claim if operator == :subtract and identical(left, right) { result.is_zero_or_undefined() }
  claim if left.slope == 0.0 and right.slope == 0.0 { result.has_whole_slope(0) }
  claim every m in -400..=400 {
    every n in -400..=400 {
      if left.has_whole_slope(m) and right.has_whole_slope(n) and m.abs() + n.abs() <= 400 {
        (if operator == :add { result.has_whole_slope(m + n) })
          and (if operator == :subtract { result.has_whole_slope(m - n) })
      }
    }
  }

  (a, b) = (left.value, right.value)
  (value, left_rate, right_rate) = match operator {
    :add => (a + b, 1.0, 1.0)
    :subtract => (a - b, 1.0, -1.0)
    :multiply => (a * b, b, a)
    :divide => (a / b, 1.0 / b, -(a / b) / b)
    :power => (a.pow(b), scaled(b, a.pow(b - 1.0)), scaled(a.pow(b), a.ln()))
  }

  add_slopes(value, chain(value, left, left_rate), chain(value, right, right_rate))
}

fn add_slopes(value: F64, by_left: Traced, by_right: Traced) -> Traced {
  claim every m in -400..=400 {
    every n in -400..=400 {
      if by_left.has_whole_slope(m) and by_right.has_whole_slope(n) and -400 <= m + n <= 400 {
        result.has_whole_slope(m + n)
      }
    }
  } by {
    whole_numbers_add_exactly(by_left.slope, by_right.slope, m, n)
  }

  (noise, gross) = (by_left.noise + by_right.noise, max(by_left.gross, by_right.gross))
  slope = settled(by_left.slope + by_right.slope, gross)

  // Parts that have canceled are forgotten, so that they can't swallow a small slope that follows.
  Traced { value, slope, noise, gross: if slope == 0.0 { 0.0 } else { gross } }
}

fn chain(value: F64, inside: Traced, rate: F64) -> Traced {
  claim if inside.has_whole_slope(0) { result.has_whole_slope(0) }
  claim every n in -400..=400 {
    if inside.has_whole_slope(n) {
      (if rate == 1.0 { result.has_whole_slope(n) })
        and (if rate == -1.0 { result.has_whole_slope(-n) })
    }
  } by {
    whole_numbers_negate_exactly(inside.slope, n)
  }

  // A rate that isn't finite, as for the exponent of a negative number, says nothing about noise.
  carried = if rate.is_finite() { scaled(rate.abs(), inside.noise) } else { 0.0 }
  noise = carried + value.abs() * F64.epsilon()
  gross = scaled(max(inside.gross, inside.slope.abs()), rate.abs())
  Traced { value, slope: scaled(inside.slope, rate), noise, gross }
}

// How far a float may be from the number that was typed for it.
pub fn typed_noise(value: F64) -> F64 { value.abs() * F64.epsilon() / 2.0 }

// `unit` is the size in radians of the unit that angles are in.
fn value_and_rate(function: Function, x: F64, unit: F64) -> (F64, F64) {
  match function {
    :sqrt => (x.sqrt(), 0.5 / x.sqrt())
    :cbrt => (x.cbrt(), 1.0 / (3.0 * x.cbrt().powi(2)))
    :exp => (x.exp(), x.exp())
    :ln => (x.ln(), 1.0 / x)
    :log10 => (x.log10(), 1.0 / (x * 10.0.ln()))
    :log2 => (x.log2(), 1.0 / (x * 2.0.ln()))
    :abs => (x.abs(), x.sign())
    :sin => (sine(x * unit), unit * cosine(x * unit))
    :cos => (cosine(x * unit), -unit * sine(x * unit))
    :tan => (sine(x * unit) / cosine(x * unit), unit / cosine(x * unit).powi(2))
    :asin => (x.asin() / unit, 1.0 / (unit * (1.0 - x * x).sqrt()))
    :acos => (x.acos() / unit, -1.0 / (unit * (1.0 - x * x).sqrt()))
    :atan => (x.atan() / unit, 1.0 / (unit * (1.0 + x * x)))
    :sinh => (x.sinh(), x.cosh())
    :cosh => (x.cosh(), x.sinh())
    :tanh => (x.tanh(), 1.0 / x.cosh().powi(2))
  }
}

// No float is exactly a right angle, but the cosine of 90° should still be 0.
fn sine(radians: F64) -> F64 { settled(radians.sin(), min(radians.abs(), 100.0)) }
fn cosine(radians: F64) -> F64 { settled(radians.cos(), min(radians.abs(), 100.0)) }

// A product in which nothing stays nothing, even at a rate that's infinite or undefined. That's how
// x^2 has a slope at a negative x, although the rate for its exponent is a logarithm of x.
pub fn scaled(amount: F64, rate: F64) -> F64 {
  if amount == 0.0 { 0.0 } else { amount * rate }
}

// Returns zero for what's only left over from rounding numbers as large as `scale`.
pub fn settled(remainder: F64, scale: F64) -> F64 {
  if remainder.abs() < 8.0 * F64.epsilon() * scale.abs() { 0.0 } else { remainder }
}

proof fn whole_numbers_add_exactly(a: F64, b: F64, m: Int, n: Int) {
  require -400 <= m <= 400, -400 <= n <= 400, a == F64(m), b == F64(n)
  claim a + b == F64(m + n)
  claim if m + n == 0 { a + b == 0.0 } else { (a + b).abs() >= 1.0 }

  prove F64(m) + F64(n) == F64(m + n)
  prove m == 0 or identical(a, F64(m))
  prove n == 0 or identical(b, F64(n))
  prove a + b == F64(m) + F64(n)
}

proof fn whole_numbers_negate_exactly(a: F64, n: Int) {
  require -400 <= n <= 400, a == F64(n)
  claim a * -1.0 == F64(-n)

  prove F64(n) * -1.0 == F64(-n)
}
