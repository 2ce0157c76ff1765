import test_tabs { css, open_tab }

with test_tabs

test "the result can be copied in words" {
  tab = open_tab("/")
  tab.click("Copy code")
  expect tab.copied()
    == "The formula rho = 4 m / (pi d^2 h) gives (2.699 ± 0.020) g/cm³, where the number after ± is the "
      + "combined standard uncertainty to first order. This assumes m = (24.31 ± 0.05) g; "
      + "d = (1.905 ± 0.005) cm; h = (3.16 ± 0.01) cm; a correlation of 0.4 between d and h."
}

test "the formula and its budget can be copied as LaTeX" {
  tab = open_tab("/")
  tab.click("LaTeX")
  tab.click("Copy code")
  expect (tab.copied() else "").lines() == [
    `\[ {\rho} = \frac{4 m}{{\pi} {d}^{2} h} = (2.699 \pm 0.020)\,\mathrm{g/cm^{3}} \]`,
    "",
    `\begin{tabular}{llrr}`,
    `  Source & Value & Sensitivity & Share of variance \\ \hline`,
    `  \(m\) & \((24.31 \pm 0.05)\,\mathrm{g}\) & \(0.111\) & \(8\%\) \\`,
    `  \(d\) & \((1.905 \pm 0.005)\,\mathrm{cm}\) & \(-2.834\) & \(50\%\) \\`,
    `  \(h\) & \((3.16 \pm 0.01)\,\mathrm{cm}\) & \(-0.8541\) & \(18\%\) \\`,
    `  \(r(d, h)\) & \(0.4\) & \(\) & \(24\%\) \\`,
    `\end{tabular}`,
  ]
  tab.type("Formula", "m /")
  expect tab.is_visible("The formula can't be read yet.")
}

test "a warning is copied along with the result" {
  tab = open_tab("/")
  tab.click("Open")
  tab.click("Distance to a star")
  tab.click(each("In words", "LaTeX"))
  tab.click("Copy code")
  expect (tab.copied() else "").contains(
    "for a plus-or-minus. The simulated 95% range is 165 to 341 pc."
  )
}

test "what's copied is rounded as the result is" {
  tab = open_tab("/")
  tab.click("1 figure")
  for (format, answer) in [("In words", "(2.70 ± 0.02)"), ("LaTeX", `(2.70 \pm 0.02)`)] {
    tab.click(format)
    tab.click(css("[role=tabpanel] button"))
    expect (tab.copied() else "").contains(answer)
  }
}
