import test_tabs { css, open_tab }
import ../sheet/samples { labeled }
import ./helpers { open_sheet, open_with_labels }

with test_tabs

test "the formula is printed as it was understood" {
  tab = open_tab("/")
  tab.type("Formula", "m / d * h^3")
  expect tab.texts(css(".fraction > *")) == ["m", "d"] and tab.texts(css(".exponent")) == ["3"]
  expect tab.texts(css(".printed .tint-1")) == tab.texts(css(".measurement .tint-1"))
}

test "a broken formula is marked, shows no stale answer, and loses no numbers" {
  tab = open_with_labels()
  tab.type("Formula", "ρ = m / (d")
  expect tab.texts(css("mark")) == ["("] and tab.is_visible("This bracket is never closed.")
  expect tab.texts(css(".answer")) == ["? ± ?"] and tab.value("Value of d") == "1.905"
  tab.type("Formula", "2 h")
  expect tab.texts(css(".answer")) == ["(6.320 ± 0.020) g/cm³"]
}

test "two names that look alike are refused, and neither is renamed" {
  tab = open_sheet(labeled("2 \u{2126}", "", [("\u{2126}", "1", "0.1", "")]))
  tab.reload()
  expect tab.texts(css(".answer")) == ["2.00 ± 0.20"]

  tab.type("Formula", "\u{2126} - Omega")
  tab.type("Value of Ω", "1")
  tab.type("Uncertainty of Ω", "0.1")
  expect tab.texts(css(".answer")) == ["? ± ?"] and tab.texts(css("mark")) == ["\u{2126}"]
  expect tab.texts(css(".problem"))
    == ["\u{2126} and Ω look alike, but are different characters. Retype one of them."]
}

test "angles can be switched to degrees, where the formula has any" {
  tab = open_with_labels()
  expect not tab.is_visible("degrees")
  tab.type("Formula", "sin(a)")
  tab.type("Unit of the result", "")
  tab.type("Value of a", "30")
  tab.type("Uncertainty of a", "1")
  expect tab.texts(css(".answer")) == ["−0.99 ± 0.15"]
  tab.type("Unit of a", "deg")
  expect tab.texts(css(".problem"))
    == ["The unit of a suggests that your angles aren't in radians."]
  tab.click("degrees")
  expect tab.count(css(".problem")) == 0
  expect tab.texts(css(".answer")) == ["0.500 ± 0.015"]
}

test "a pycnometer's formula and a compound unit can be read as they were typed" {
  tab = open_tab("/")
  tab.resize(each(1280, 390), 800)
  one_line = tab.bounding_box("Formula").height
  tab.type("Formula", "rho = (m_2 - m_1) rho_w / ((m_4 - m_1) - (m_3 - m_2))")
  for field in ["Unit of the result", "Unit of ρ_w"] { tab.type(field, "J/(mol K)") }
  tab.type("Value of m_1", "52.481")
  for field in ["Formula", "Unit of the result", "Unit of ρ_w", "Value of m_1", css("html")] {
    expect not tab.overflows_horizontally(field)
  }

  expect tab.bounding_box("Formula").height > 1.5 * one_line
}

test "the formula stays one line, whatever is pressed or pasted" {
  tab = open_tab("/")
  tab.type("Formula", "m /\nd")
  tab.press_in("Formula", each("enter", "shift+enter"))
  expect tab.value("Formula") == "m / d"
}
