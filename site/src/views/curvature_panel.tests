import test_tabs { css, open_tab }

with test_tabs

test "the density is straight enough, and its two ranges agree" {
  tab = open_tab("/")
  expect tab.texts(css(".judgment strong")) == ["Yes."]
  (simulated, approximate) =
    (tab.bounding_box(css(".simulated .span")), tab.bounding_box(css(".approximate .span")))
  expect (simulated.width / approximate.width).is_near(1.0, 0.02)
  expect tab.texts(css(".sections var")) == ["m", "d", "h"]
}

test "a reciprocal is shown to lean, and the measurement that bends it is named" {
  tab = open_tab("/")
  tab.type("Formula", "d + 1000 / p")
  tab.type("Unit of the result", "")
  tab.type("Value of p", "5")
  tab.type("Uncertainty of p", "1")
  expect tab.has_text(css(".judgment"), "don't agree with it. The formula bends most along p.")

  // With d, the ends are 1000 / (5 ± 1.96), against 200 ± 1.96 × 40.
  expect tab.texts(css(".simulated")) == ["95% of simulated results: 146 to 331"]
  expect tab.texts(css(".approximate")) == ["95% by the plus-or-minus: 124 to 280"]
  expect tab.bounding_box(css(".simulated .span")).x > tab.bounding_box(css(".approximate .span")).x
}
