// Facts about digits and powers of ten, which the claims in rounding.stet rest on.
part of rounding

proof fn digits_count_powers(number: Int) {
  require number > 0
  claim 10.power(decimal(number).size - 1) <= number < 10.power(decimal(number).size)

  decreases number

  if number >= 10 { digits_count_powers(number / 10) }
}

// A number that's rounded to so many figures has that many, unless it carries into a power of ten.
proof fn rounding_keeps_figures(units: Int, figures: Int) {
  require units != 0, figures >= 1

  spec size = decimal(units.abs()).size
  spec kept = rounded(units, size - figures).abs()
  claim 10.power(figures - 1) <= kept <= 10.power(figures)
  claim if size <= figures { kept < 10.power(figures) and units.abs() < 10.power(figures) }

  digits_count_powers(units.abs())
  if size <= figures {
    power_of_sum(10, size - 1, figures - size)
  } else {
    power_of_sum(10, figures - 1, size - figures)
  }
}

// What rounds up to 100 also rounds up to 10 at the next place.
proof fn a_carry_rounds_again(units: Int, dropped: Int, tenth: Int) {
  require dropped > 0, rounded(units, dropped).abs() == 10 * tenth
  claim rounded(units, dropped + 1).abs() == tenth

  rounds_to_the_nearest(units, dropped)
}

// Zeros at the end make no difference, if only zeros are dropped.
proof fn end_zeros_round_away(units: Int, zeros: Int, dropped: Int) {
  require zeros >= 0, dropped <= 0
  claim rounded(units * 10.power(zeros), dropped + zeros) == rounded(units, dropped)

  if dropped + zeros <= 0 {
    power_of_sum(10, zeros, -dropped - zeros)
  } else {
    power_of_sum(10, -dropped, dropped + zeros)
  }
}

proof fn zeros_after_multiply(digits: [u8], zeros: Int) {
  require zeros >= 0
  claim value_of_digits(digits + repeated_byte('0', zeros), 10)
    == value_of_digits(digits, 10) * 10.power(zeros)

  if zeros > 0 { zeros_after_multiply(digits, zeros - 1) }
}

proof fn zeros_before_add_nothing(zeros: Int, digits: [u8]) {
  require zeros >= 0
  claim value_of_digits(repeated_byte('0', zeros) + digits, 10) == value_of_digits(digits, 10)

  if digits.size > 0 {
    zeros_before_add_nothing(zeros, digits[..digits.size - 1])
  } else {
    zeros_after_multiply([], zeros)
  }
}
