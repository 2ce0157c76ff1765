import test_tabs { css, open_tab }
import ../sheet/examples { Example }
import ../sheet/samples { converting, from_datasheets, labeled }
import ../sheet/sheet { Entry, Link, Sheet }
import ./helpers { address_of, open_sheet, open_with_labels }

with test_tabs

test "each measurement gets a verdict, and following one meets the target" {
  tab = open_tab("/")
  expect tab.texts(css(".summary")) == ["You can reach ±0.0135 g/cm³ by improving d alone."]
  expect tab.texts(css(".verdicts strong")) == ["Unreachable", "Needs ±0.0021 cm", "Unreachable"]
  expect tab.texts(css(".verdicts .note")) == [
    "The result can't get below ±0.0192 g/cm³.",
    "That's 42% of its uncertainty now.",
    "The result can't get below ±0.0152 g/cm³.",
  ]
  tab.type("Uncertainty of d", "0.0022")
  expect tab.is_visible("Needs ±0.0021 cm")
  tab.type("Uncertainty of d", "0.0021")
  expect tab.texts(css(".summary")) == ["You're already within ±0.0135 g/cm³."]
}

test "the chart draws the target, and where the line of d arrives and ends" {
  tab = open_tab("/")
  expect tab.attribute(css(".descent line"), "y1") == "37.62"
  expect tab.attribute(css(".dot.tint-1"), "style") == "left: 58%; top: 38.02%;"
  expect (tab.attribute(css(".descent polyline.tint-1"), "points") else "").ends_with(",52.92")
}

test "a target that no one measurement can reach is called unreachable" {
  tab = open_tab("/")
  tab.type("Target ±", "0.005")
  expect tab.texts(css(".summary")) == [
    "±0.005 g/cm³ is unreachable by improving any one measurement. You'd get there if every uncertainty fell to 24% of what it is.",
  ]
  expect tab.count(css(".dot")) == 0
  tab.type("Target ±", "0")
  expect tab.texts(css(".summary")) == ["±0 g/cm³ is unreachable by improving any one measurement."]
}

test "a blank or mistyped target gets no verdicts" {
  tab = open_tab("/")
  tab.type("Target ±", "-1")
  expect tab.is_visible("An uncertainty can't be negative.") and tab.count(css(".verdicts")) == 0
  tab.type("Target ±", "")
  expect tab.count(css(".verdicts, .problem")) == 0 and tab.count(css(".descent polyline")) == 3
}

test "a floor or a target isn't rounded past what can be reached" {
  tab = open_with_labels()
  tab.type("Formula", "m + d")
  tab.type("Unit of the result", "")
  tab.type("Uncertainty of m", "0.5")
  tab.type("Uncertainty of d", "0.4006")
  tab.type("Target ±", "0.4005")
  expect tab.texts(css(".summary strong"))
    == ["±0.4 is unreachable by improving any one measurement."]
  expect tab.texts(css(".verdicts .note"))
    == ["The result can't get below ±0.4006.", "The result can't get below ±0.5."]
  tab.type("Uncertainty of d", "0.4002")
  tab.type("Target ±", "0.4004")
  expect tab.texts(css(".summary")) == ["You can reach ±0.401 by improving m alone."]
}

test "a target can't be a percentage of a result that is one" {
  ratio = labeled("y = 100 a / b", "%", [("a", "4.5", "0.1", "g"), ("b", "10", "1%", "g")])
  tab = open_sheet(Sheet { ..ratio, target: "1%" })
  expect tab.texts(css(".answer")) == ["y = (45.0 ± 1.1) %"] and tab.value("Target ±") == "1%"
  expect tab.count(css(".summary, .verdicts")) == 0
  expect tab.texts(css(".problem"))
    == ["The unit is a percentage too. Type 1 for percentage points, or 0.45 for 1% of the value."]
  tab.type("Target ±", "1")
  expect tab.texts(css(".verdicts strong")) == ["Needs ±0.089 g", "Unreachable"]
}

test "where a finer measurement would miss the target, the offer is a range" {
  tab = open_tab("/")
  tab.click("Open")
  tab.click("Weighing by difference")
  expect tab.texts(css(".verdicts strong")) == ["Needs ±0.0017 to ±0.0053 g", "Unreachable"]
  expect tab.is_visible(
    "That's 21% to 66% of its uncertainty now. A finer measurement would cancel less of the shared error."
  )
  for (target, offer) in [("0.0055", "Needs ±0.0076 g"), ("0.005", "Needs ±0.007 g")] {
    tab.type("Target ±", target)
    expect tab.is_visible(offer) and not tab.has_text(css(".verdicts"), "A finer measurement")
  }
}

test "a range whose ends coincide is offered as one exact uncertainty" {
  var sent = labeled("a - b", "", [("a", "1", "0.5", ""), ("b", "1", "0.3", "")])
  sent.target = "0.1"
  sent.links = [Link { first: "a", second: "b", coefficient: "1" }]
  tab = open_sheet(sent)
  expect tab.is_visible("Needs ±0.2 to ±0.4")
  tab.type("Correlation of a with b", "0.6")
  tab.type("Target ±", "0.24")
  expect tab.is_visible("Needs exactly ±0.18")
  expect tab.is_visible(
    "That's 36% of its uncertainty now. A finer measurement would cancel less of the shared error."
  )
}

test "a target may have a unit of its own, and is shown in the result's" {
  tab = open_sheet(from_datasheets())
  tab.type("Target ±", "15 kg/m^3")
  expect tab.texts(css(".summary")) == ["You can reach ±0.015 g/cm³ by improving d alone."]
  expect tab.texts(css(".verdicts strong")) == ["Unreachable", "Needs ±28 µm", "Unreachable"]
  expect tab.texts(css(".verdicts .note"))[0] == "The result can't get below ±0.0192 g/cm³."
  tab.reload()
  expect tab.value("Target ±") == "15 kg/m^3"

  tab.type("Unit of the result", "")
  tab.type("Target ±", "15 mg/mL")
  expect tab.texts(css(".summary")) == ["You can reach ±15 kg m⁻³ by improving d alone."]
}

test "a target may have a unit where the result has none" {
  tab = open_sheet(Sheet {
    ..converting("asin(x)", "", [("x", "0.5", "0.01", "")]),
    target: "0.5°",
  })

  expect tab.texts(css(".verdicts strong")) == ["Needs ±0.0075"]
}

test "a target can only be in ppm where the result is" {
  set_time_limit(120s)
  tab = open_sheet(Sheet { ..converting("x", "", [("x", "1.5", "0.001", "")]), target: "20 ppm" })
  expect tab.count(css(".summary, .verdicts")) == 0
    and tab.texts(css(".problem")) == [
      "Here ppm could be a unit or a part of the value. Type the amount itself or a percentage.",
    ]

  in_ppm = Sheet { ..converting("x", "ppm", [("x", "400", "5 ppm", "ppm")]), target: "2 ppm" }
  tab.visit(address_of(in_ppm))
  expect tab.texts(css(".verdicts strong")) == ["Needs ±2 ppm"]
}

test "a target is refused if its unit doesn't fit, or if the switch is off" {
  tab = open_tab("/")
  tab.type("Target ±", "15 kg")
  expect tab.count(css(".summary, .verdicts")) == 0
    and tab.texts(css(".problem")) == [
      "The units don't fit: this plus-or-minus is a mass (kg), but has to be a quantity in kg m⁻³.",
    ]
  tab.type("Target ±", "15 kg/m^3")
  tab.click("Convert units")
  expect tab.count(css(".summary, .verdicts")) == 0
    and tab.texts(css(".problem"))
      == ["Write the number alone, or switch on Convert units to give it a unit."]
}

test "an offer is in the unit of the uncertainty, and is rounded in that" {
  var sheet = from_datasheets()
  (value, unit) = each(("19.05", "mm"), ("0.75", "in"))
  sheet.entries["d"] = Entry { value, uncertainty: "50 µm", unit }
  tab = open_sheet(sheet)
  expect tab.texts(css(".verdicts strong")) == ["Unreachable", "Needs ±21 µm", "Unreachable"]
  expect tab.is_visible("That's 42% of its uncertainty now.")
  expect tab.attribute(css(".dot.tint-1"), "style") == "left: 58%; top: 38.02%;"
  tab.type("Uncertainty of d", "21 µm")
  expect tab.texts(css(".summary")) == ["You're already within ±0.0135 g/cm³."]
}

test "both ends of a range are in the unit of the uncertainty" {
  tab = open_sheet(Example.weighing.sheet())
  tab.type("Uncertainty of m_full", "8 mg")
  expect tab.texts(css(".answer")) == ["m = (2.3540 ± 0.0057) g"]
  expect tab.texts(css(".verdicts strong")) == ["Needs ±1.7 to ±5.3 mg", "Unreachable"]
}

test "an offer that's too fine for a float in the uncertainty's unit isn't shown as zero" {
  tab = open_sheet(Sheet { ..converting("x", "fm", [("x", "1", "1 km", "fm")]), target: "1e-310" })
  expect tab.texts(css(".verdicts strong")) == ["Needs ±5 × 10⁻³²⁴ fm"]
}

test "a result of zero has no relative uncertainty, so its target has to be an amount" {
  tab = open_sheet(converting("a - b", "", [("a", "5", "0.3", ""), ("b", "5", "0.4", "")]))
  expect tab.texts(css(".answer")) == ["0.00 ± 0.50"]
  expect tab.texts(css(".details dt")) == ["95% range", "To calculate further with"]
  tab.type("Target ±", "2%")
  expect tab.texts(css(".problem")) == ["A percentage of zero says nothing, so give an amount."]
  tab.type("Target ±", "0.45")
  expect tab.texts(css(".verdicts strong")) == ["Needs ±0.2", "Needs ±0.33"]
  expect tab.texts(css(".summary")) == ["You can reach ±0.45 by improving a or b alone."]
}
