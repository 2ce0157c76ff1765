import test_tabs { css, open_tab }
import ./helpers { open_with_labels }

with test_tabs

test "a correlation can be typed, slid and removed" {
  tab = open_with_labels()
  tab.type("Formula", "d + h")
  tab.type("Correlation of d with h", "1")
  expect tab.texts(css(".answer")) == ["(5.065 ± 0.015) g/cm³"]
  tab.type("Slider for d with h", "-1")
  expect tab.texts(css(".answer")) == ["(5.0650 ± 0.0050) g/cm³"]
  expect tab.value("Correlation of d with h") == "-1.00" and tab.is_disabled("Add a pair")
  tab.click("Remove d with h")
  expect tab.texts(css(".answer")) == ["(5.065 ± 0.011) g/cm³"]
}

test "only new pairs are offered, and impossible correlations get no answer" {
  tab = open_tab("/")
  tab.click("Add a pair")
  expect tab.texts(css("[role=menuitem]")) == ["m with d", "m with h"]
  tab.click("m with d")
  tab.type("Correlation of m with d", "2")
  expect tab.texts(css(".problem")) == ["A correlation is between −1 and 1."]
  tab.type("Correlation of m with d", "0.95")
  expect tab.has_text(css(".obstacle"), "These correlations contradict each other")
}

test "a correlation leaves with its measurement, and comes back with it" {
  tab = open_tab("/")
  tab.type("Formula", "m / d")
  expect tab.count(css(".correlation")) == 0
  tab.type("Formula", "h / d")
  expect tab.value("Correlation of d with h") == "0.4"
}
