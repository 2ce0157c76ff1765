import test_tabs { css, open_tab }
import ../sheet/samples { converting }
import ../sheet/sheet { Link, Sheet }
import ./helpers { open_sheet, open_with_labels }

with test_tabs

test "the density's budget is as it was worked out by hand" {
  tab = open_with_labels()
  expect tab.texts(css("td")).chunks(4).map(row => row.join(" | ")) == [
    "d | −2.834 | ±0.014 g/cm³ | 50%",
    "d with h | – | – | 24%",
    "h | −0.8541 | ±0.0085 g/cm³ | 18%",
    "m | 0.111 | ±0.0056 g/cm³ | 8%",
  ]
  expect tab.texts(css(".advice"))
    == ["Measure d again. Halving its uncertainty would cut yours by 29%, to ±0.014 g/cm³."]
}

test "each segment of the bar is as wide as its share" {
  tab = open_tab("/")
  whole = tab.bounding_box(css(".adds")).width
  for i, share in [0.5002, 0.2412, 0.1818, 0.0768] {
    expect (tab.bounding_box(css(".segment:nth-child({i + 1})")).width / whole).is_near(
      share,
      0.002,
    )
  }
}

test "the advice follows the numbers, and names all that tie" {
  tab = open_with_labels()
  tab.type("Uncertainty of m", "1")
  expect tab.texts(css(".advice strong")) == ["Measure m again."]
  tab.type("Formula", "2 d + h")
  expect tab.texts(css(".advice strong")) == ["Measure d or h again."]
}

test "a correlation that cancels is drawn beneath the bar" {
  tab = open_with_labels()
  expect tab.count(css(".cancels")) == 0
  tab.type("Formula", "2 d - h")
  expect tab.texts(css("td:last-child")) == ["83%", "83%", "−67%"]
  expect tab.count(css(".adds .segment")) == 2
  expect tab.attribute(css(".cancels .segment"), "style") == "width: 40%;"
}

test "with no uncertainty there's no bar and no advice" {
  tab = open_with_labels()
  tab.type("Formula", "m - m")
  expect tab.texts(css("td")) == ["m", "0", "±0 g/cm³", "0%"]
  expect tab.count(css(".segment, .advice")) == 0
  tab.type("Formula", "2 pi")
  expect tab.is_visible("The formula has no measurements.")
}

test "a measurement that has no share, but bends the formula, is pointed out" {
  tab = open_with_labels()
  tab.type("Formula", "d + cos(x)")
  tab.type("Value of x", "0")
  tab.type("Uncertainty of x", "0.5")
  expect tab.texts(css(".rough"))[0]
    == "This leaves out the formula's curve, so x may matter more than it seems to here."
}

test "each segment has the colors of its measurements" {
  tab = open_tab("/")
  expect tab.texts(css(".segment:has(.paint.tint-0) var")) == ["m"]
  expect tab.texts(css(".segment:has(.paint.tint-2) var")) == ["h"]
  expect tab.texts(css(".segment:has(.paint.tint-1 .stripes.tint-2) var")) == ["d", "h"]
}

test "where errors mostly cancel, shares pass 100% and no measurement is worth taking again" {
  sheet = converting("a - b", "", [("a", "10", "0.5", ""), ("b", "4", "0.5", "")])
  tab = open_sheet(Sheet { ..sheet, links: [Link { first: "a", second: "b", coefficient: "0.9" }] })
  expect tab.texts(css(".answer")) == ["6.00 ± 0.22"]
  expect tab.texts(css("td:last-child")) == ["500%", "500%", "−900%"]
  expect tab.texts(css(".advice"))
    == ["These errors cancel each other, so halving any one of them wouldn't help."]
}
