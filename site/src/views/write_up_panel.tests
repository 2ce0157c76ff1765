import test_tabs { BrowserTab, css, open_tab }
import ../sheet/samples { converting, gas, labeled, labeled_x }
import ./helpers { open_sheet, open_with_labels }

with test_tabs

test "the result can be copied in words" {
  tab = open_with_labels()
  tab.click("Copy code")
  expect tab.copied()
    == "The formula rho = 4 m / (pi d^2 h) gives (2.699 ± 0.020) g/cm³, where the number after ± is the "
      + "combined standard uncertainty to first order. This assumes m = (24.31 ± 0.05) g; "
      + "d = (1.905 ± 0.005) cm; h = (3.16 ± 0.01) cm; a correlation of 0.4 between d and h."
}

test "the formula and its budget can be copied as LaTeX" {
  tab = open_with_labels()
  tab.click("LaTeX")
  tab.click("Copy code")
  expect (tab.copied() else "").lines() == [
    `\[ {\rho} = \frac{4 m}{{\pi} {d}^{2} h} = (2.699 \pm 0.020)\,\mathrm{g/cm^{3}} \]`,
    "",
    `\begin{tabular}{llrr}`,
    `  Source & Value & Sensitivity & Share of variance \\ \hline`,
    `  \(m\) & \((24.31 \pm 0.05)\,\mathrm{g}\) & \(0.111\) & \(8\%\) \\`,
    `  \(d\) & \((1.905 \pm 0.005)\,\mathrm{cm}\) & \(-2.834\) & \(50\%\) \\`,
    `  \(h\) & \((3.16 \pm 0.01)\,\mathrm{cm}\) & \(-0.8541\) & \(18\%\) \\`,
    `  \(r(d, h)\) & \(0.4\) & \(\) & \(24\%\) \\`,
    `\end{tabular}`,
  ]
  tab.type("Formula", "m /")
  expect tab.is_visible("The formula can't be read yet.")
}

test "a warning is copied along with the result" {
  tab = open_tab("/")
  tab.click("Open")
  tab.click("Distance to a star")
  tab.click(each("In words", "LaTeX"))
  tab.click("Copy code")
  expect (tab.copied() else "").contains(
    "for a plus-or-minus. The simulated 95% range is 165 to 341 pc."
  )
}

test "what's copied is rounded as the result is" {
  tab = open_tab("/")
  tab.click("1 figure")
  for (format, answer) in [("In words", "(2.70 ± 0.02)"), ("LaTeX", `(2.70 \pm 0.02)`)] {
    tab.click(format)
    tab.click(css("[role=tabpanel] button"))
    expect (tab.copied() else "").contains(answer)
  }
}

// The first sentence of each warning or note by the result, all of which has to be in each
// write-up.
fn said_everywhere(tab: BrowserTab) -> List<Text> {
  said = tab.texts(css(".answer ~ p"))
  for format in ["LaTeX", "In words"] {
    tab.click(format)
    tab.click(css("[role=tabpanel] button"))
    copied = tab.copied() else panic("nothing was copied")
    expect said.all(remark => copied.contains(remark))
    expect copied.words().list().count(word => word is "Warning:" | "Note:") == said.size
  }

  said.map(remark => Text(remark.cut_text(". ").0))
}

test "an angle that's labeled in the other unit keeps its numbers, and gets a warning" {
  tab = open_sheet(labeled_x("asin(x)", "0.5", "0.01", result_unit: "°"))
  expect tab.texts(css(".answer")) == ["(0.524 ± 0.012)°"] and tab.is_visible("95% range")
  expect said_everywhere(tab) == ["This result may be in radians, although it's labeled as degrees"]
  tab.click("degrees")
  expect said_everywhere(tab) == []
  tab.type("Unit of the result", "rad")
  expect tab.texts(css(".answer")) == ["(30.00 ± 0.66) rad"]
  expect said_everywhere(tab) == ["This result may be in degrees, although it's labeled as radians"]
}

test "an angle that's converted with pi gets no warning" {
  expect said_everywhere(
    open_sheet(labeled_x("asin(x) * 180 / pi", "0.5", "0.01", result_unit: "°"))
  ) == []
}

test "one warning doesn't hide another" {
  expect said_everywhere(open_sheet(labeled_x("asin(x)", "0.9", "0.1", result_unit: "°"))) == [
    "This result may be in radians, although it's labeled as degrees",
    "The formula breaks down within these uncertainties",
  ]
}

test "a doubtful zero is written up with its note" {
  energy = labeled("m c^2 (1/sqrt(1 - v^2/c^2) - 1)", "", [
    ("m", "1", "0", ""), ("c", "299792458", "0", ""), ("v", "1", "0", ""),
  ])
  tab = open_sheet(energy)
  expect said_everywhere(tab) == ["This is zero as far as arithmetic to 16 figures can tell"]
  expect tab.count(css(".caveat")) == 0 and not (tab.copied() else "").contains("Warning")
}

test "whatever stands by the result is in both write-ups, alone or beside another" {
  set_time_limit(120s)
  tab = open_sheet(labeled_x("x", "1", "0.5"))
  for (formula, count) in [
    ("x", 0),
    ("x - x", 0),
    ("exp(x)", 1),
    ("sqrt(x)", 1),
    ("cos(x - 1)", 1),
    ("x + 1e17 - 1e17", 1),
    ("(1e17 + 5) x - 1e17 x", 1),
  ] {
    tab.type("Formula", "{formula} + asin(0)")
    for (unit, more) in [("", 0), ("deg", 1)] {
      tab.type("Unit of the result", unit)
      expect said_everywhere(tab).size == count + more
    }
  }
}

test "a zero that's only too small for the arithmetic has a note, and a true one hasn't" {
  tab = open_sheet(labeled_x("exp(-x)", "800", "1"))
  expect said_everywhere(tab)
    == ["This result and its uncertainty are too small for the arithmetic"]
  expect tab.count(css(".caveat")) == 0
  expect tab.is_visible("What contributes is too small to be worked out.")
  tab.type("Formula", "x - x")
  expect tab.texts(css(".answer")) == ["0 ± 0"] and said_everywhere(tab) == []
  tab.type("Formula", "exp(-x)")
  tab.type("Value of x", "744")
  tab.type("Uncertainty of x", "0.01")
  expect said_everywhere(tab) == ["This uncertainty is too small for the arithmetic"]
}

test "a gas is written up in the units that were typed, with the note on Celsius" {
  tab = open_sheet(gas())
  expect tab.texts(css(".answer")) == ["n = (10.216 ± 0.049) mmol"]
  expect said_everywhere(tab) == ["A measurement in °C is taken as a temperature"]
  expect (tab.copied() else "").cut_text("This assumes ").1
    == "p = (101.3 ± 0.2) kPa; V = (250 ± 1) mL; R = 8.314462618 J/(mol K) (exact); T = (25.0 ± 0.5) °C. "
      + "Units were converted. Note: A measurement in °C is taken as a temperature. So T is 298.15 K. "
      + "A difference of temperatures should be typed in K."

  tab.click("LaTeX")
  tab.click(css("[role=tabpanel] button"))
  lines = (tab.copied() else "").lines()
  expect lines[2] == "Units were converted."
    and lines[8..10] == [
      `  \(R\) & \(8.314462618\,\mathrm{J/(mol\,K)}\ \mathrm{(exact)}\) & \(-1.229\,\mathrm{mmol\,per\,J/(mol\,K)}\) & \(0\%\) \\`,
      `  \(T\) & \((25.0 \pm 0.5)\,\mathrm{{}^{\circ}C}\) & \(-0.03426\,\mathrm{mmol\,per\,{}^{\circ}C}\) & \(12\%\) \\`,
    ]

  tab.click("Convert units")
  expect said_everywhere(tab) == [] and not (tab.copied() else "").contains("converted")
}

test "a percentage that's converted by hand as well gets a warning" {
  ratio = converting("a / b", "%", [("a", "4.5", "0.1", "g"), ("b", "0.01", "1%", "kg")])
  tab = open_sheet(ratio)
  expect tab.texts(css(".answer")) == ["(45.0 ± 1.1) %"] and said_everywhere(tab) == []
  tab.type("Formula", "100 a / b")
  expect tab.texts(css(".answer")) == ["(4.50 ± 0.11) × 10³ %"] and tab.count(css(".caveat")) == 1
  expect said_everywhere(tab) == ["A percentage may be converted twice"]
}

test "an angle that's converted gets no warning, unless that's by hand as well" {
  tab = open_sheet(labeled_x("asin(x)", "0.5", "0.01", result_unit: "°"))
  tab.click("Convert units")
  expect tab.texts(css(".answer")) == ["(30.00 ± 0.66)°"] and said_everywhere(tab) == []
  expect (tab.copied() else "").contains("x = 0.50 ± 0.01; radians for an angle with no unit.")
  tab.type("Formula", "asin(x) * 180 / pi")
  expect tab.texts(css(".answer")) == ["(1719 ± 38)°"]
  expect said_everywhere(tab) == ["An angle may be converted twice"]
}
