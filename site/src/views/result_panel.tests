import test_tabs { BrowserTab, css, open_tab }
import ../sheet/samples { converting }
import ./helpers { open_sheet }

with test_tabs

// Conversion stays on, and so does the density's target.
fn type_over_the_density(formula: Str, value: Str, uncertainty: Str) -> BrowserTab {
  tab = open_tab("/")
  tab.type("Formula", formula)
  tab.type("Unit of the result", "")
  tab.type("Value of x", value)
  tab.type("Uncertainty of x", uncertainty)
  tab
}

test "the warning comes and goes with the curve" {
  tab = type_over_the_density("exp(x)", "1", "0.01")
  expect tab.count(css(".caveat, .rough")) == 0
  tab.type("Uncertainty of x", "0.4")

  // The true range is from exp(1 - 0.784) to exp(1 + 0.784).
  expect tab.texts(css(".caveat"))
    == ["The formula curves too much for a plus-or-minus. The simulated 95% range is 1.2 to 6.0."]
  expect tab.count(css(".details")) == 0 and tab.count(css(".rough")) == 2
  tab.type("Formula", "2 x")
  expect tab.count(css(".caveat")) == 0 and tab.is_visible("95% range")
}

test "a false zero is flagged, and a true one isn't" {
  tab = type_over_the_density("cos(x)", "0", "0.1")
  expect tab.texts(css(".caveat strong")) == ["The uncertainty isn't really zero."]
  tab.type("Formula", "x - x")
  expect tab.texts(css(".answer")) == ["0 ± 0"] and tab.count(css(".caveat")) == 0
}

test "a formula that fails near the value, or at it, says so" {
  tab = type_over_the_density("sqrt(x)", "1", "1")
  expect tab.has_text(css(".caveat"), "It had no answer in 16% of simulated experiments.")
  tab.type("Value of x", "0")
  expect tab.has_text(css(".obstacle"), "no finite slope at this value of x")
  tab.type("Value of x", "-1")
  expect tab.has_text(css(".obstacle"), "no answer at these values")
}

test "a result that floats can't work out to its uncertainty says so" {
  // This is the energy of a kilogram at 10 m/s, which is 50.0 ± 1.0.
  tab = type_over_the_density("299792458^2 (1 / sqrt(1 - (x / 299792458)^2) - 1)", "10", "0.1")
  expect tab.texts(css(".caveat strong")) == ["The last figures of this result may be wrong."]
  expect tab.count(css(".judgment")) == 0
  tab.type("Value of x", "100000")
  expect tab.count(css(".caveat")) == 0 and tab.count(css(".judgment")) == 1
}

test "a zero that floats can't vouch for says what it may hide" {
  tab = type_over_the_density("(1e17 + 5) x - 1e17 x", "1", "0.1")
  expect tab.has_text(css(".findings"), "This is zero as far as")
  tab.type("Formula", "x - x")
  expect not tab.has_text(css(".findings"), "This is zero as far as")
}

test "a half that's worked out rounds as it does on paper" {
  tab = type_over_the_density("3 x", "1.15", "0.15")
  tab.click("1 figure")
  expect tab.texts(css(".answer")) == ["3.5 ± 0.5"]
}

test "two temperatures in °C share one note, however the unit is spelled" {
  tab = open_sheet(converting("b - a", "mK", [
    ("b", "25", "400 mK", "°C"), ("a", "20", "0.3", "deg C"),
  ]))
  expect tab.texts(css(".answer")) == ["(5.00 ± 0.50) × 10³ mK"]
  expect tab.texts(css(".answer ~ p")) == [
    "A measurement in °C is taken as a temperature. So b is 298.15 K and a is 293.15 K. A difference of temperatures should be typed in K.",
  ]
}

test "grams that are divided by 1000 are converted twice, with no warning" {
  tab = open_sheet(converting("m / 1000", "", [("m", "200", "1", "g")]))
  expect tab.texts(css(".answer")) == ["(2.000 ± 0.010) × 10⁻⁴ kg"]
  expect tab.count(css(".answer ~ p")) == 0
}
