import ./parse { parse }

// The first measurement is at `x` and moving, and any others stay at 0.7.
fn at(text: Str, x: F64, angles: Angles = :radians) -> Traced {
  formula = parse(text)
  others = List.filled(formula.names.list.size, Traced { value: 0.7 })
  evaluate(formula.expression, [Traced { value: x, slope: 1.0 }] + others, angles)
}

fn has_the_slope_of_a_small_step(text: Str, x: F64, angles: Angles) -> Bool {
  rise = at(text, x + 1e-6, angles: angles).value - at(text, x - 1e-6, angles: angles).value
  at(text, x, angles: angles).slope.is_near(rise / 2e-6, 1e-6)
}

test "each sign and function has the value that a calculator gives" {
  cases = [
    ("-x + 3 x^2 - 1/x", -1.75), ("π x", 1.570796), ("sqrt(x)", 0.707107), ("cbrt(x)", 0.793701),
    ("exp(x)", 1.648721), ("ln(x)", -0.693147), ("log10(x)", -0.30103), ("log2(x)", -1.0),
    ("abs(-x)", 0.5), ("sin(x)", 0.479426), ("cos(x)", 0.877583), ("tan(x)", 0.546302),
    ("asin(x)", 0.523599), ("acos(x)", 1.047198), ("atan(x)", 0.463648), ("sinh(x)", 0.521095),
    ("cosh(x)", 1.127626), ("tanh(x)", 0.462117),
  ]
  for (text, value) in cases { expect at(text, 0.5).value.is_near(value, 1e-6) }
}

test "each function's slope agrees with a small step" (function: Function, angles: Angles) {
  for x in [0.1, 0.25, 0.4] {
    expect has_the_slope_of_a_small_step("{function.name}(2 x)", x, angles)
  }
}

test "each sign's slope agrees with a small step" {
  text =
    each("x + 3x", "x - 3x", "x (x + y)", "(x + 1) / (x - y)", "x^x", "2^-x", "(-x)^3", "abs(-x)")
  expect has_the_slope_of_a_small_step(text, each(0.3, 1.9), :radians)
}

test "a measurement that cancels has no slope at all" {
  text = each(
    "x - x",
    "x / x",
    "x y / x",
    "(x + y) - x",
    "0.1 x * 3 - 0.3 x",
    "sin(x)^2 + cos(x)^2",
    "ln(exp(x)) - x",
    "sqrt(x - x)",
  )
  for step in 1..200 { expect at(text, F64(step) * 0.037).slope == 0.0 }
}

test "angles can be in degrees, and a right angle is exact" {
  expect at("sin(x)", 30.0, angles: :degrees).value.is_near(0.5, 1e-15)
  expect at("atan(x)", 1.0, angles: :degrees).value.is_near(45.0, 1e-13)
  expect at("sin(x)", 90.0, angles: :degrees).slope == 0.0
  expect not at("tan(x)", 90.0, angles: :degrees).value.is_finite()
}

expect at("x^2", 0.0).slope == 0.0 and at("x^0", 0.0).slope == 0.0
expect at("sin(x)", 1e-30).value == 1e-30
