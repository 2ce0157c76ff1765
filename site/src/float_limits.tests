// Takes numbers at the limits of floats through the targets, every chart and both write-ups.
import ./charts/bar
import ./charts/descent
import ./charts/histogram
import ./charts/sections
import ./rules/curvature
import ./rules/target { solve }
import ./sheet/caveat { caveats_for }
import ./sheet/outcome { work_out }
import ./sheet/samples { converting }
import ./sheet/sheet { Entry, Link, Sheet }
import ./sheet/write_up { as_latex, as_prose }

test "numbers at the limits of floats are refused, or can be drawn and written up" {
  set_time_limit(120s)
  formula = each("x - y", "y / x", "x^y", "tan(x) exp(y)")
  var typed = Sheet { formula, links: [Link { first: "x", second: "y", coefficient: "1" }] }
  typed.entries["x"] = Entry {
    value: each("0", "5e-324", "-1", "1e299"),
    uncertainty: each("0", "5e-324", "1", "1e299", "1e308"),
  }

  typed.entries["y"] = Entry { value: "2", uncertainty: each("0", "1") }
  draw_and_write_up(typed)
}

test "numbers that their units take to the limits of floats are refused, or can be shown" {
  set_time_limit(120s)
  (unit, wanted) = each(("Tm^25", "fm^20 m^5"), ("fm^20", "Tm^20"), ("fm", "fm"), ("°C", "fK"))
  value = each("0", "5e-324", "-1", "1e299")
  uncertainty = each("0", "5e-324", "1", "1e299")
  draw_and_write_up(converting("x - y", wanted, [
    ("x", value, uncertainty, unit),
    ("y", "2", "1", wanted),
  ]))
}

test "an uncertainty whose own unit takes it to the limits of floats is refused, or can be shown" {
  set_time_limit(120s)
  (own, unit) = each(("Tm^25", "fm^20 m^5"), ("fm^20", "Tm^20"), ("in", "Tm"), ("°C", "fK"))
  sheet = converting("x - y", unit, [
    ("x", "1", "{each("0", "5e-324", "1", "1e299", "1.7976931348623157e308")} {own}", unit),
    ("y", "2", each("0", "1", "1e299"), unit),
  ])
  draw_and_write_up(Sheet { ..sheet, links: [Link { first: "x", second: "y", coefficient: "1" }] })
}

fn draw_and_write_up(typed: Sheet) {
  :ready(budget) = work_out(typed) else return

  simulation = curvature.simulate(budget)
  target = budget.uncertainty / 3.0
  verdicts = [solve(budget, 0, target), solve(budget, 1, target)]
  if verdicts[0] is :reachable(_, most) {
    expect 0.0 < budget.model.measurements[0].as_shown(most).0 < F64.infinity()
  }

  var points = descent.lay_out(budget, target, verdicts).lines.flat_map(line => line.points)
  points += sections.lay_out(budget).flat_map(section => section.tangent)
  if histogram.lay_out(budget, simulation) is some(chart) { points += chart.bell }
  expect points.all(point => -100.0 <= point.y <= 200.0)
  expect bar.sources(budget).all(source => 0.0 <= source.width <= 1.0)

  caveats = caveats_for(typed, budget, simulation)
  is_doubtful = simulation.finding != :holds or budget.is_blurred()
  expect as_prose(typed, budget, caveats).contains("Warning") == is_doubtful
  expect as_latex(typed, budget, caveats).contains("Warning") == is_doubtful
}
