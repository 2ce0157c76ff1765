import random
import ../formula/evaluate { Traced }
import ../formula/parse { parse }
import ../formula/tree { Function }
import ./unit { read_unit }

// m is a mass, d and h are lengths, t is a time, and any other name is a percentage.
fn quantity(name: Str) -> Quantity {
  unit = match name {
    "m" => "g"
    "d" => "mm"
    "h" => "in"
    "t" => "min"
    else => "%"
  }

  Quantity { name, dimension: read_unit(unit).dimension }
}

// The formula's base units, or why it has none.
fn verdict(text: Str) -> Text {
  formula = parse(text)
  given = formula.names.list.map(name => quantity(name))
  found = dimension_of(formula.expression, given) catch refusal {
    return refusal.message.replace("The units don't fit: ", "")
  }

  found.in_base_units()
}

test verdict {
  "4 m / (pi d^2 h)"            => "kg m⁻³"
  "-d + abs(h) - sqrt(d h)"     => "m"
  "cbrt(d^2 h) + (d^0.1)^10"    => "m"
  "d^(1/3) t⁻² / sqrt(m)"       => "kg^-0.5 m^(1/3) s⁻²"
  "ln(d / h) + p + 1"           => ""
  "(d / h)^p + 2^(d / h) + d^0" => ""
  "m + d"                       => "m is a mass (kg) and d is a length (m), so they can't be added."
  "d h / d^3 - 0"               => "the part with d, h is a quantity in m⁻¹ and 0 is a pure number, so they can't be subtracted."
  "2 pi + t"                    => "the constant part is a pure number and t is a time (s), so they can't be added."
  "0 ln(d)"                     => "ln needs a pure number, but d is a length (m)."
  "2^d"                         => "an exponent has to be a pure number, but d is a length (m)."
  "d^(d / h)"                   => "d is a length (m), so its exponent can't contain a measurement."
  "d^(2 + p - p)"               => "d is a length (m), so its exponent can't contain a measurement."
  "(d^1e200)^1e200 / d"         => "a unit's power is too large, or has no value."
}

test "only sqrt, cbrt and abs take a quantity, and every function takes a pure number" {
  for function in Function.all {
    expect verdict("{function.name}(d)").contains("needs a pure number")
      == (function is not :sqrt | :cbrt | :abs)
    expect verdict("{function.name}(d / h)") == ""
  }
}

fn any_formula(edit rng: random.Rng, depth: Int) -> Text {
  if depth == 0 {
    return ["m", "d", "h", "d", "h", "t", "p", "2"][rng.below(8)]
  }

  shapes = [
    "A + B", "A + 3 A", "A B", "A / B", "A / B", "A^B", "A^-2", "A^1.4", "sqrt(A)", "cbrt(A)",
    "abs(-A)", "atan(A)", "ln(1 + A)",
  ]
  (a, b) = (any_formula(edit rng, depth - 1), any_formula(edit rng, rng.below(depth)))
  shapes[rng.below(shapes.size)].replace("A", "({a})").replace("B", "({b})")
}

// This is what fitting is for, and it's put without any of the rules.
test "whatever fits would mean the same if the kilogram, meter and second were other sizes" (
  seed: u64,
) {
  var rng = random.new(seed)
  for _ in 0..50 {
    formula = parse(any_formula(edit rng, 1 + rng.below(3)))
    names = formula.names.list
    found = dimension_of(formula.expression, names.map(name => quantity(name))) catch _ { continue }

    values = names.map(_ => 1.0 + rng.float())
    factors = names.map(name => match name {
      "m" => 2.0
      "d" | "h" => 3.0
      "t" => 5.0
      else => 1.0
    })

    before = evaluate(formula.expression, values.map(value => Traced { value }), :radians).value
    resized = List.filled_by(names.size, i => Traced { value: values[i] * factors[i] })
    growth = 2.0.pow(found.powers[0]) * 3.0.pow(found.powers[1]) * 5.0.pow(found.powers[2])
    expect evaluate(formula.expression, resized, :radians).value
      .is_near(before * growth, 1e-9 * before * growth)
  }
}
