import test_tabs { css, open_tab }
import ../sheet/samples { converting, from_datasheets, gas, labeled }
import ../sheet/sheet { Entry, Sheet }
import ./helpers { address_of, copy_address, fill_row, open_sheet }

with test_tabs

test "uncertainties are typed as their datasheets have them, and are saved and shared that way" {
  set_time_limit(60s)
  tab = open_tab("/")
  expect tab.has_text(css(".inputs"), "An uncertainty can have a unit of its own, such as 50 µm.")
  for name, entry in from_datasheets().entries {
    fill_row(tab, name, entry.value, entry.uncertainty, entry.unit)
  }

  tab.reload()
  address = copy_address(tab)
  for opened in [tab, open_tab(address, browser: "supervisor")] {
    expect opened.texts(css(".answer")) == ["ρ = (2.699 ± 0.020) g/cm³"]
    expect opened.is_visible("−0.2834 g/cm³ per mm") and opened.value("Uncertainty of d") == "50 µm"
    expect opened.has_text(css(".findings"), "d = 19.05 mm ± 50 µm;")
    opened.click("LaTeX")
    expect opened.has_text(css(".findings"), `19.05\,\mathrm{mm} \pm 50\,\mathrm{{\mu}m}`)
  }
}

test "an uncertainty that can't be used is refused beside its field, and gives no result" {
  tab = open_sheet(converting("d", "mm", [("d", "19.05", "50 µm", "mm")]))
  for (typed, reason) in [
    ("50 furlong", "“furlong” isn't a known unit."),
    ("-50 µm", "An uncertainty can't be negative."),
    ("µm", "Write a number, such as 2.5 or 3e-6."),
    (
      "0.5% mm",
      "Here % could be a unit or a part of the value. Type the amount itself or a percentage.",
    ),
    ("5 g", "The units don't fit: this plus-or-minus is a mass (kg), but has to be a length (m)."),
  ] {
    tab.type("Uncertainty of d", typed)
    expect tab.texts(css(".measurement .problem")) == [reason]
    expect tab.attribute("Uncertainty of d", "aria-invalid") == "true"
    expect tab.texts(css(".answer")) == ["? ± ?"]
  }

  tab.type("Uncertainty of d", "50 µm")
  tab.click("Convert units")
  expect tab.texts(css(".measurement .problem"))
    == ["Write the number alone, or switch on Convert units to give it a unit."]
  expect tab.texts(css(".answer")) == ["? ± ?"] and tab.value("Uncertainty of d") == "50 µm"
}

test "an uncertainty isn't blamed for a value's unit that can't be read" {
  tab = open_sheet(converting("d", "mm", [("d", "19.05", "50 µm", "furlong")]))
  expect tab.count(css("[aria-invalid=true]")) == 1
    and tab.attribute("Unit of d", "aria-invalid") == "true"
}

test "a long value can be read whole beside a long unit, on one line" {
  set_time_limit(120s)
  tab = open_sheet(gas())
  tab.resize(each(390, 1280), 800)
  expect not tab.overflows_horizontally(css("html, input"))
  expect tab.bounding_box("Value of R").y == tab.bounding_box("Unit of R").y
  expect tab.bounding_box("Unit of p").x == tab.bounding_box("Unit of T").x
}

test "an uncertainty and a target that have long units can be read whole" {
  set_time_limit(120s)
  var sheet = Sheet { ..gas(), target: "0.00000015 kg mol/g" }
  sheet.entries["R"].uncertainty = "0.000015 J/(mol K)"
  tab = open_sheet(sheet)
  tab.resize(each(390, 1280), 800)
  expect tab.texts(css(".summary")) == ["You're already within ±0.15 mmol."]
  expect not tab.overflows_horizontally(css("html, input"))
}

test "what's wider than the page is cut off inside its field" {
  set_time_limit(120s)
  long = "0".repeat(200)
  var sheet = Sheet { ..gas(), target: long }
  sheet.entries["V"] = Entry { value: long + "250", uncertainty: long, unit: "mL^{long}1" }
  tab = open_sheet(sheet)
  tab.resize(each(390, 1280), 800)
  expect not tab.overflows_horizontally(css("html"))
  for field in ["Target ±", "Value of V", "Uncertainty of V", "Unit of V"] {
    expect tab.overflows_horizontally(field)
  }
}

test "a name with a π in its subscript has its own row, and the π is lowered" {
  set_time_limit(120s)
  tab = open_sheet(converting("A = g_m r_π", "", [("g_m", "40", "1", "mS"), ("r", "1", "1", "Ω")]))
  expect tab.is_visible("r_π needs a value.")
  fill_row(tab, "r_π", "2.5", "0.1", "kΩ")
  expect tab.texts(css(".answer")) == ["A = 100.0 ± 4.7"]
  for place in [".measurement", ".printed"] { expect tab.texts(css("{place} sub")) == ["m", "π"] }
  tab.click("LaTeX")
  expect tab.has_text(css(".findings"), `A = g_{\mathrm{m}} r_{\mathrm{{\pi}}} = 100.0 \pm 4.7`)
}

test "an uncertainty's unit is refused while the value has none" {
  set_time_limit(120s)
  tab = open_tab("/")
  for (value, typed) in [("400", "5 ppm"), ("0.5", "5 mrad"), ("30", "0.5°")] {
    tab.visit(address_of(converting("sin(a)", "", [("a", value, typed, "")])))
    expect tab.texts(css(".answer")) == ["? ± ?"]
    expect tab.attribute("Uncertainty of a", "aria-invalid") == "true"
    expect tab.texts(css(".measurement .problem")) == [
      "Only the uncertainty has a unit. Give the value its unit, or if it has none, type the amount itself or a percentage.",
    ]
  }

  tab.type("Unit of a", "°")
  expect tab.texts(css(".answer")) == ["0.5000 ± 0.0076"] and tab.count(css(".problem")) == 0
}

test "a number that can't be read is explained beside its field" {
  tab = open_tab("/")
  tab.type("Value of d", "1,905")
  tab.type("Uncertainty of h", "-1")
  expect tab.texts(css(".problem"))
    == ["Use a point for decimals, and no commas.", "An uncertainty can't be negative."]
  expect tab.count(css("[aria-invalid=true]")) == 2 and tab.is_visible("d needs a value.")
}

test "a percentage of a percentage is refused, with both amounts that it might mean" {
  tab = open_sheet(labeled("H", "", [("H", "45", "2%", "%RH")]))
  for is_saved in [false, true] {
    if is_saved { tab.reload() }
    expect tab.texts(css(".answer")) == ["? ± ?"] and tab.value("Uncertainty of H") == "2%"
    expect tab.texts(css(".measurement .problem"))
      == ["The unit is a percentage too. Type 2 for percentage points, or 0.9 for 2% of the value."]
  }

  tab.type("Uncertainty of H", "2")
  expect tab.texts(css(".answer")) == ["45.0 ± 2.0"]
  tab.type("Uncertainty of H", "2%")
  tab.type("Unit of H", "g")
  expect tab.texts(css(".answer")) == ["45.00 ± 0.90"]
}
