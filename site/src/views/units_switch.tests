import test_tabs { css, open_tab, role }
import ../sheet/examples { Example }
import ../sheet/samples { converting, gas }
import ../sheet/sheet { Sheet }
import ./helpers { copy_address, fill_row, open_sheet }

with test_tabs

test "with a diameter in millimeters, each figure is in the unit that it belongs to" {
  tab = open_tab("/")
  fill_row(tab, "d", "19.05", "0.05", "mm")
  expect tab.texts(css(".answer")) == ["ρ = (2.699 ± 0.020) g/cm³"]
  expect tab.texts(css("td")).chunks(4).map(row => row.join(" | ")) == [
    "d | −0.2834 g/cm³ per mm | ±0.014 g/cm³ | 50%",
    "d with h | – | – | 24%",
    "h | −0.8541 g/cm³ per cm | ±0.0085 g/cm³ | 18%",
    "m | 0.111 g/cm³ per g | ±0.0056 g/cm³ | 8%",
  ]
  expect tab.texts(css(".verdicts strong")) == ["Unreachable", "Needs ±0.021 mm", "Unreachable"]

  tab.type("Unit of the result", "kg/m^3")
  tab.type("Target ±", "15")
  expect tab.texts(css(".answer")) == ["ρ = (2699 ± 20) kg/m^3"]
    and tab.is_visible("Needs ±0.028 mm")

  tab.type("Unit of the result", "")
  expect tab.texts(css(".answer")) == ["ρ = (2699 ± 20) kg m⁻³"]
  expect tab.is_visible("2660 to 2738 kg m⁻³") and tab.is_visible("−283.4 kg m⁻³ per mm")
  expect tab.is_visible("±14 kg m⁻³") and tab.is_visible("The result can't get below ±19.2 kg m⁻³.")

  tab.type("Unit of the result", "g/cm³")
  tab.click("Convert units")
  expect tab.texts(css(".answer")) == ["ρ = (0.02699 ± 0.00020) g/cm³"]
    and tab.is_visible("−0.002834")
  expect ["Value of d", "Uncertainty of d", "Target ±"].map(field => tab.value(field))
    == ["19.05", "0.05", "15"]
}

test "no unit in the budget is cut off" {
  tab = open_sheet(gas())
  tab.resize(each(1280, 1000, 390), 800)
  expect tab.is_visible("−1.229 mmol per J/(mol K)")
  expect not tab.overflows_horizontally(css("td, td > *"))
  tab.type("Formula", "p V R")
  tab.type("Unit of the result", "")
  expect tab.is_visible("±0.42 kg² m⁴ s⁻⁴ K⁻¹ mol⁻¹")
  expect not tab.overflows_horizontally(css("td, td > *"))
}

test "a range is offered in the unit of the measurement's value" {
  tab = open_sheet(Example.weighing.sheet())
  fill_row(tab, "m_full", "52481", "8", "mg")
  expect tab.texts(css(".answer")) == ["m = (2.3540 ± 0.0057) g"]
  expect tab.texts(css(".verdicts strong")) == ["Needs ±1.7 to ±5.3 mg", "Unreachable"]
}

test "a unit that can't be read is refused beside its field, until it's only a label" {
  (field, beside) =
    each(("Unit of x", ".measurement .problem"), ("Unit of the result", ".unit + .problem"))
  tab = open_sheet(converting("x", "km/h", [("x", "90", "1", "km/h")]))
  for (unit, reason) in [
    ("furlong", "“furlong” isn't a known unit."),
    ("J/mol K", "This could be read two ways. Use brackets, as in J/(mol K)."),
  ] {
    tab.type(field, unit)
    expect tab.texts(css(beside)) == ["{reason} To keep it as a label, switch off Convert units."]
    expect tab.texts(css(".answer")) == ["? ± ?"] and tab.attribute(field, "aria-invalid") == "true"
    tab.click("Convert units")
    expect tab.has_text(css(".answer"), "(90.0 ± 1.0)") and tab.count(css(".problem")) == 0
    tab.click("Convert units")
  }
}

test "deg C is a temperature, and deg K and deg F are refused beside their field" {
  tab = open_sheet(converting("T", "", [("T", "25", "0.5", each("deg C", "° C"))]))
  expect tab.texts(css(".answer")) == ["(298.15 ± 0.50) K"]
  expect tab.is_visible(
    "A measurement in °C is taken as a temperature. So T is 298.15 K. A difference of temperatures should be typed in K."
  )
  for letter in ["K", "F"] {
    tab.type("Unit of T", "deg {letter}")
    expect tab.texts(css(".answer")) == ["? ± ?"]
    expect tab.texts(css(".measurement .problem"))
      == ["“deg{letter}” isn't a known unit. To keep it as a label, switch off Convert units."]
  }

  tab.type("Unit of T", "deg s")
  expect tab.texts(css(".answer")) == ["(0.4363 ± 0.0087) s"]
}

test "units that don't fit get no result, and the page says which" {
  tab = open_sheet(Sheet { ..Example.density.sheet(), formula: "m + d" })
  expect tab.texts(css(".answer")) == ["? ± ?"]
  expect tab.texts(css(".obstacle"))
    == ["The units don't fit: m is a mass (kg) and d is a length (m), so they can't be added."]
}

test "the choice of angles gives way to their units, and comes back as it was" {
  tab = open_sheet(Sheet { ..Example.refraction.sheet(), converts_units: false })
  fill_row(tab, "θ_2", "0.485", "0.009", "rad")
  expect tab.count(css(".problem")) == 1
    and not tab.is_visible("An angle with no unit is in radians.")
  tab.click("Convert units")
  expect tab.is_visible("An angle with no unit is in radians.")
    and tab.count(role(:group, "Angles")) == 0
  expect tab.texts(css(".answer")) == ["n = 1.517 ± 0.029"] and tab.count(css(".problem")) == 0
  expect tab.texts(css("td:nth-child(2)")) == ["−2.878 per rad", "0.02647 per °"]
  tab.click("Convert units")
  expect tab.count(role(:group, "Angles")) == 1
    and tab.attribute("degrees", "aria-pressed") == "true"
}

test "the switch is on for a new calculation and all but one example, and each has its answer" {
  set_time_limit(60s)
  tab = open_tab("/")
  for (example, answer) in [
    (Example.density, "ρ = (2.699 ± 0.020) g/cm³"),
    (Example.pendulum, "g = (9.81 ± 0.11) m/s²"),
    (Example.refraction, "n = 1.516 ± 0.028"),
    (Example.resistors, "R = (149.9 ± 2.6) Ω"),
    (Example.weighing, "m = (2.3540 ± 0.0057) g"),
    (Example.parallax, "d = (222 ± 40) pc"),
  ] {
    tab.click("Open")
    tab.click(example.title)
    expect tab.texts(css(".answer")) == [answer]
    expect tab.is_checked("Convert units") == (example != :parallax)
  }

  tab.click("New")
  expect tab.is_checked("Convert units")
}

test "the page lists the units that it knows" {
  tab = open_tab("/")
  tab.click("Which units?")
  expect tab.texts(css(".known dd"))[..3] == [
    "m, g, s, A, K, mol, cd, rad, Hz, N, Pa, J, W, C, V, F, Ω or ohm, S, Wb, T, H, L, eV, bar",
    "f, p, n, μ or u, m, c, d, da, h, k, M, G, T",
    "min, h, Å, in, ft, lb, atm, %, ppm, ° or deg, °C or degC",
  ]
}

// The page wrote both of these before it had a switch.
const earlier_link = "/#eyJzaGVldCI6eyJmb3JtdWxhIjoieSA9IDEwMCBhIC8gYiIsInVuaXQiOiIlIiwiYW5nbGVzIjoicmFkaWFucyIsImVudHJpZXMiOnsiYSI6eyJ2YWx1ZSI6IjQuNSIsInVuY2VydGFpbnR5IjoiMC4xIiwidW5pdCI6ImciLCJyZWFkaW5ncyI6IiJ9LCJiIjp7InZhbHVlIjoiMTAiLCJ1bmNlcnRhaW50eSI6IjElIiwidW5pdCI6ImciLCJyZWFkaW5ncyI6IiJ9fSwibGlua3MiOltdLCJ0YXJnZXQiOiIiLCJmaWd1cmVzIjoyfX0"
const earlier_work = `{"current":{"formula":"y = 100 a / b","unit":"%","angles":"radians","entries":{"a":{"value":"4.5","uncertainty":"0.1","unit":"g","readings":""},"b":{"value":"10","uncertainty":"1%","unit":"g","readings":""}},"links":[],"target":"","figures":2},"earlier":[]}`

test "earlier work and links open with the switch off, and once it's on it stays on" {
  tab = open_tab("/")
  if each(true, false) {
    tab.visit(earlier_link)
  } else {
    tab.store(:local, "how-sure", earlier_work)
    tab.reload()
  }

  expect not tab.is_checked("Convert units") and tab.texts(css(".answer")) == ["y = (45.0 ± 1.1) %"]
  tab.click("Convert units")
  tab.reload()
  address = copy_address(tab)
  for opened in [tab, open_tab(address, browser: "supervisor")] {
    expect opened.is_checked("Convert units")
    expect opened.texts(css(".answer")) == ["y = (4.50 ± 0.11) × 10³ %"]
  }
}
