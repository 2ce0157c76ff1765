import test_tabs { css, open_tab }
import ./helpers { open_with_labels }

with test_tabs

test "the density is straight enough, and its two ranges agree" {
  tab = open_tab("/")
  expect tab.texts(css(".judgment strong")) == ["Yes."]
  (simulated, approximate) =
    (tab.bounding_box(css(".simulated .span")), tab.bounding_box(css(".approximate .span")))
  expect (simulated.width / approximate.width).is_near(1.0, 0.02)
  expect tab.texts(css(".sections var")) == ["m", "d", "h"]
}

test "a reciprocal is shown to lean, and the measurement that bends it is named" {
  tab = open_with_labels()
  tab.type("Formula", "d + 1000 / p")
  tab.type("Unit of the result", "")
  tab.type("Value of p", "5")
  tab.type("Uncertainty of p", "1")
  expect tab.has_text(css(".judgment"), "don't agree with it. The formula bends most along p.")

  // With d, the ends are 1000 / (5 ± 1.96), against 200 ± 1.96 × 40.
  expect tab.texts(css(".simulated")) == ["95% of simulated results: 146 to 331"]
  expect tab.texts(css(".approximate")) == ["95% by the plus-or-minus: 124 to 280"]
  expect tab.bounding_box(css(".simulated .span")).x > tab.bounding_box(css(".approximate .span")).x
}

test "the histogram peaks in the middle, and a square bends away from its tangent" {
  tab = open_with_labels()
  tab.type("Formula", "2 m")
  (edge, middle) = (
    tab.bounding_box(css(".histogram rect:nth-child(1)")),
    tab.bounding_box(css(".histogram rect:nth-child(32)")),
  )
  expect middle.height > 50.0 * edge.height
  expect (middle.y + middle.height).is_near(edge.y + edge.height, 0.1)

  // From m = 0 to 2 the square moves by -1 to 3, and its tangent by ±2.
  tab.type("Formula", "m^2")
  tab.type("Value of m", "1")
  tab.type("Uncertainty of m", "0.5")
  curve = tab.attribute(css(".sections .curve"), "points") else ""
  expect curve.starts_with("0,66.67 ") and curve.contains(" 50,50 ") and curve.ends_with(" 100,0")
  expect tab.attribute(css(".sections .straight"), "points") == "0,83.33 100,16.67"
}
