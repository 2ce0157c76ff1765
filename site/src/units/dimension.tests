const length = Dimension { powers: [0.0, 1.0, 0.0, 0.0, 0.0, 0.0, 0.0] }
const mass = Dimension { powers: [1.0, 0.0, 0.0, 0.0, 0.0, 0.0, 0.0] }

expect mass.over(length.raised(3.0)).in_words() == "a quantity in kg m⁻³"
expect length.in_words() == "a length (m)" and length.over(length).in_words() == "a pure number"
expect pure_number.in_base_units() == ""

test "a power is written as it would be typed" {
  (power, symbols) = each(
    (12.0, "m¹²"),
    (0.1 * 30.0, "m³"),
    (-0.5, "m^-0.5"),
    (3.0 * 1.4, "m^4.2"),
    (-2.0 / 3.0, "m^(-2/3)"),
    (2.0.sqrt(), "m^1.414213562373"),
  )
  expect length.raised(power).in_base_units() == symbols
}

test "powers that are the same on paper are alike, and no others are" {
  sum = length.raised(0.1).times(length.raised(0.2))
  expect sum.is_like(length.raised(0.3)) and sum.over(length.raised(0.3)).is_pure()
  expect not length.raised(0.333333).is_like(length.raised(1.0 / 3.0))
  expect not length.raised(1e-20).is_pure() and not length.is_like(mass)
}
