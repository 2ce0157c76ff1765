// Sheets that several files' tests start from, and what comes of them.
import ../rules/budget { Budget }
import ./outcome { summary, work_out }
import ./sheet { Entry, Link, Sheet }

// A sheet with conversion off. A row is a name, a value, an uncertainty and a unit.
pub fn labeled(formula: Str, unit: Str, rows: [(Str, Str, Str, Str)]) -> Sheet {
  entries =
    Map.of(rows, row => (Text(row.0), Entry { value: row.1, uncertainty: row.2, unit: row.3 }))
  Sheet { formula, unit, entries }
}

// The same, with conversion on.
pub fn converting(formula: Str, unit: Str, rows: [(Str, Str, Str, Str)]) -> Sheet {
  Sheet { ..labeled(formula, unit, rows), converts_units: true }
}

// A sheet with conversion off, whose one measurement is x. `unit` is x's.
pub fn labeled_x(
  formula: Str,
  value: Str,
  uncertainty: Str,
  unit: Str = "",
  result_unit: Str = "",
) -> Sheet {
  labeled(formula, result_unit, [("x", value, uncertainty, unit)])
}

pub fn cylinder(formula: Str, unit: Str) -> Sheet {
  converting(formula, unit, [
    ("m", "24.31", "0.05", "g"), ("d", "19.05", "0.05", "mm"), ("h", "3.16", "0.01", "cm"),
  ])
}

pub fn gas() -> Sheet {
  converting("n = p V / (R T)", "mmol", [
    ("p", "101.3", "0.2", "kPa"), ("V", "250", "1", "mL"), ("R", "8.314462618", "0", "J/(mol K)"),
    ("T", "25.0", "0.5", "°C"),
  ])
}

// The opening density, with each uncertainty as its datasheet has it.
pub fn from_datasheets() -> Sheet {
  sheet = converting("rho = 4 m / (pi d^2 h)", "g/cm³", [
    ("m", "24.31", "50 mg", "g"), ("d", "19.05", "50 µm", "mm"), ("h", "3.16", "0.1 mm", "cm"),
  ])
  Sheet { ..sheet, links: [Link { first: "d", second: "h", coefficient: "0.4" }], target: "0.5%" }
}

pub fn worked_out(sheet: Sheet) -> Budget {
  :ready(budget) = work_out(sheet) else panic("{sheet.formula} has no answer")
  budget
}

// The result, or why there's none.
pub fn answer(sheet: Sheet) -> Text {
  if work_out(sheet) is :blocked(obstacle) { obstacle.message() } else { summary(sheet) }
}
