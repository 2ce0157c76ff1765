import test_tabs { css, open_tab }
import ./sheet/examples { Example }
import ./sheet/sheet { Entry, Sheet }
import ./views/helpers { address_of, fill_row, open_sheet, open_with_labels }

with test_tabs

test "the page opens on a worked density" {
  tab = open_tab("/")
  expect tab.texts(css(".answer")) == ["ρ = (2.699 ± 0.020) g/cm³"]
  expect tab.texts(css(".details dd")) == ["0.74%", "2.660 to 2.738 g/cm³", "2.69909 ± 0.02003"]
  tab.click("1 figure")
  expect tab.texts(css(".answer")) == ["ρ = (2.70 ± 0.02) g/cm³"]
}

test "the README's worked example runs as it's shown" {
  set_time_limit(120s)
  tab = open_tab("/")
  tab.click("New")
  tab.type("Formula", "rho = 4 m / (pi d^2 h)")
  tab.type("Unit of the result", "g/cm^3")
  fill_row(tab, "m", "24.31", "0.05", "g")
  fill_row(tab, "d", "19.05", "50 um", "mm")
  fill_row(tab, "h", "3.16", "0.01", "cm")
  expect tab.texts(css(".answer")) == ["ρ = (2.699 ± 0.017) g/cm^3"]
  expect tab.texts(css(".advice"))
    == ["Measure d again. Halving its uncertainty would cut yours by 29%, to ±0.012 g/cm^3."]
  expect tab.texts(css("td:last-child")) == ["66%", "24%", "10%"]

  tab.type("Target ±", "0.5%")
  expect tab.texts(css(".summary")) == ["You can reach ±0.0135 g/cm^3 by improving d alone."]
  expect tab.texts(css(".verdicts strong")) == ["Unreachable", "Needs ±31 um", "Unreachable"]
  expect tab.texts(css(".verdicts .note"))[0] == "The result can't get below ±0.0165 g/cm^3."
}

test "a new formula asks for each number in turn, and then answers" {
  tab = open_with_labels()
  tab.type("Formula", "D = M / V")
  expect tab.is_visible("M needs a value.")
  tab.type("Value of M", "10")
  expect tab.is_visible("M needs an uncertainty. If it's exact, enter 0.")
  tab.type("Uncertainty of M", "3%")
  tab.type("Value of V", "5")
  tab.type("Uncertainty of V", "0.2")
  tab.type("Unit of the result", "kg/L")
  expect tab.texts(css(".answer")) == ["D = (2.00 ± 0.10) kg/L"]
}

test "a measurement minus itself has one row and no uncertainty" {
  tab = open_with_labels()
  tab.type("Formula", "m - m")
  expect tab.texts(css(".measurement .name")) == ["m"]
  expect tab.texts(css(".answer")) == ["(0 ± 0) g/cm³"]
}

test "the deepest and the widest formulas that are allowed can be drawn" {
  set_time_limit(120s)
  tab = open_tab("/")
  for text in [
    "-".repeat(398) + "m",
    "m" + "/1".repeat(199),
    "(".repeat(199) + "m" + ")".repeat(199),
  ] {
    sent = Sheet { ..Example.density.sheet(), formula: text }
    tab.visit(address_of(Sheet { ..sent, converts_units: false }))
    expect tab.texts(css(".answer")) == ["(24.310 ± 0.050) g/cm³"]
    tab.visit(address_of(Sheet { ..sent, unit: "mg" }))
    expect tab.texts(css(".answer")) == ["(24310 ± 50) mg"]
  }

  names = List.filled_by(40, i => "x{i}")
  entries = Map.of(names, name => (name, Entry { value: "1", uncertainty: "1" }))
  tab.visit(address_of(Sheet { formula: names.join(" + "), entries }))
  expect tab.texts(css(".answer")) == ["40.0 ± 6.3"] and tab.count(css(".caveat")) == 0
}

// As many measurements as are allowed, with every pair of them correlated.
fn crowded() -> Sheet {
  names = List.filled_by(40, i => "x{i}")
  entries = Map.of(names, name => (name, Entry { value: "1", uncertainty: "1" }))
  bare = Sheet { formula: names.join(" + "), entries }
  Sheet { ..bare, links: bare.missing_links() }
}

test "no long part of a link freezes the page, with every pair correlated or still to add" {
  set_time_limit(60s)
  var sent = crowded()
  is_linked = each(true, false)
  if not is_linked { sent.links.clear() }
  long = "+x1".repeat(50_000)
  match each("formula", "value", "target") {
    "formula" => sent.formula += long
    "value" => sent.entries["x0"].value = long
    else => sent.target = long
  }

  tab = open_sheet(sent)
  if not is_linked { tab.click("Add a pair") }
  expect tab.count(css(".ends")) == 780
}

test "no long unit freezes the page, whether or not it can be read" {
  set_time_limit(60s)
  (unit, answer) = each(
    ("m/m·".repeat(20_000), "? ± ?"),
    ("(m/m) ".repeat(20_000) + "km", "(4.00 ± 0.63) × 10⁴ m"),
    ("(".repeat(50_000) + "km" + ")".repeat(50_000), "(4.00 ± 0.63) × 10⁴ m"),
  )
  var sent = Sheet { ..crowded(), converts_units: true }
  for _, edit entry in sent.entries { entry.unit = "km" }
  sent.entries["x0"].unit = unit
  expect open_sheet(sent).texts(css(".answer")) == [answer]
}

test "no long unit on an uncertainty freezes the page, where every measurement gets an offer" {
  set_time_limit(60s)
  var sent = Sheet { ..crowded(), converts_units: true, unit: "in", target: "314 µm" }
  for _, edit entry in sent.entries {
    entry = Entry { value: "1", uncertainty: "50 µm", unit: "in" }
  }

  sent.entries["x0"].uncertainty = "50 " + "(m/m) ".repeat(20_000) + "µm"
  offers = open_sheet(sent).texts(css(".verdicts strong"))

  // √(314² - 39 × 50²) is 33.1.
  expect offers.count(offer => offer == "Needs ±33 µm") == 39
}

test "random use never breaks the page" {
  set_time_limit(120s)
  open_tab("/").run_random_steps(60)
}

test "retyping a number doesn't lose the place that the page was scrolled to" {
  tab = open_tab("/")
  tab.scroll_by(css("html"), 0, 700)
  before = tab.bounding_box(css(".descent")).y
  tab.type("Uncertainty of m", "")
  tab.type("Uncertainty of m", "0.04")
  expect before < 400.0 and tab.bounding_box(css(".descent")).y == before
}

test "the first click on the write-up after typing lands, however short the findings are" {
  tab = open_with_labels()
  for formula in ["m", "m - m", "m d h"] {
    for format in ["LaTeX", "In words"] {
      tab.type("Formula", formula)
      tab.scroll_by(css("html"), 0, 5000)
      tab.click(format)
      expect tab.attribute(format, "aria-selected") == "true"
    }
  }
}

test "the first click on the toolbar after typing lands, with the page scrolled a little" {
  tab = open_tab("/")
  tab.type("Formula", "2 +")
  tab.scroll_by(css("html"), 0, 30)
  tab.click("New")
  expect tab.value("Formula") == ""
}

test "every example fits a phone" {
  tab = open_tab("/")
  tab.resize(360, 740)
  for example in Example.all {
    tab.click("Open")
    tab.click(example.title)
    expect not tab.overflows_horizontally(css("html"))
  }
}
