import test_tabs { BrowserTab, css, open_tab }
import ../sheet/sheet { Entry, Link, Sheet }
import ./helpers { address_of }

with test_tabs

const density = "rho = 4 m / (pi d^2 h)"
const undo = "ctrl+z"
const redo = "ctrl+shift+z"

// This goes key by key, so that the browser records undo steps.
fn erase_and_type(tab: BrowserTab, field: Str, text: Str) {
  tab.press_in(field, "ctrl+end")
  for _ in tab.value(field).chars { tab.press("backspace") }
  for key in text.chars { tab.press("{key}") }
}

fn open(tab: BrowserTab, title: Str) {
  tab.click("Open")
  tab.click(title)
}

// What a field holds after each press, as undo is pressed so many times, and then redo.
fn undone_and_redone(tab: BrowserTab, field: Str, times: Size) -> List<Text> {
  List.filled_by(2 * times, press => {
    tab.press_in(field, if press < times { undo } else { redo })
    tab.value(field)
  })
}

test "undo and redo bring nothing from the calculation that was open before" {
  set_time_limit(120s)
  (field, typed) = each(("Value of m", "25"), ("Formula", "2h"))
  tab = open_tab("/")
  tab.type("Value of m", "30")
  tab.reload()
  kept = tab.value(field)
  open(tab, "Density of a cylinder")
  erase_and_type(tab, field, typed)
  tab.click("Open")
  tab.click(css(".choice", showing: "(3.331 ± 0.024) g/cm³"))
  expect undone_and_redone(tab, field, 4).all(text => text == kept)
  tab.reload()
  expect tab.value("Value of m") == "30" and tab.value("Formula") == density
  expect tab.texts(css(".answer")) == ["ρ = (3.331 ± 0.024) g/cm³"]
}

test "undo and redo don't join a mean to what was typed before it" {
  set_time_limit(120s)
  tab = open_tab("/")
  erase_and_type(tab, "Value of d", "1.9")
  tab.click("Average readings of d")
  tab.type("Readings", "1.902 1.908 1.904")
  tab.click("Use the mean")
  expect undone_and_redone(tab, "Value of d", 6).all(text => text == "1.90467")
}

test "undo takes back ordinary typing, and redo puts it back" {
  set_time_limit(120s)
  tab = open_tab("/")
  erase_and_type(tab, "Value of m", "25")
  seen = undone_and_redone(tab, "Value of m", 4)
  expect seen[3] == "24.31" and seen[7] == "25"
}

const fields = [
  "Formula", "Unit of the result", "Value of a", "Uncertainty of a", "Unit of a",
  "Correlation of a with b", "Target ±", "Readings",
]

// The address of a calculation that has `text` in one field. Another `b` makes it another one.
fn link_with(field: Str, text: Str, b: Str) -> Text {
  [formula, unit, value, uncertainty, value_unit, coefficient, target, readings] = fields.map(
    other => if other == field { Text(text) } else { "1" }
  ) else panic("there are eight fields")
  var sheet = Sheet { formula: if field == "Formula" { formula } else { "a + b" }, unit, target }
  sheet.entries["a"] = Entry { value, uncertainty, unit: value_unit, readings }
  sheet.entries["b"] = Entry { value: b, uncertainty: "1" }
  sheet.links = [Link { first: "a", second: "b", coefficient }]
  address_of(sheet)
}

// In a calculation that's just been opened, a field has held only one text. That may be the very
// text that it had in the last one.
test "no field gets a text from another calculation, whichever tab opens the next" {
  set_time_limit(120s)
  field = fields[each(0..fields.size)]
  (tab, other) = (open_tab("/"), open_tab("/"))
  for (opener, next) in [(tab, "7"), (tab, "2"), (other, "7"), (other, "2")] {
    tab.visit(link_with(field, "0", b: "1"))
    if field == "Readings" and not tab.is_visible(field) { tab.click("Average readings of a") }
    tab.press_in(field, "ctrl+a")
    tab.press("2")
    opener.visit(link_with(field, next, b: "2"))
    expect undone_and_redone(tab, field, 2).all(text => text == next)
  }
}

test "however a field is filled, undo gives only what it has held, and works for what's typed next" {
  set_time_limit(120s)
  (field, way) = each(
    ("Uncertainty of d", "mean"),
    ("Correlation of d with h", "slider"),
    ("Formula", "line break"),
    ("Formula", "other tab"),
    ("Unit of d", "other tab"),
    ("Readings", "other tab"),
  )
  tab = open_tab("/")
  if field == "Readings" { tab.click("Average readings of d") }
  at_first = tab.value(field)
  erase_and_type(tab, field, "1")
  match way {
    "mean" => {
      tab.click("Average readings of d")
      tab.paste("Readings", "2 4")
      tab.click("Use the mean")
    }
    "slider" => tab.type("Slider for d with h", "0.25")
    "line break" => tab.paste(field, "\n+ 2")
    else => {
      other = open_tab("/")
      if field == "Readings" { other.click("Average readings of d") }
      other.type(field, "m")
    }
  }

  filled = tab.value(field)
  expect filled != "1" and tab.is_focused(field) == (way is "line break" | "other tab")
  expect undone_and_redone(tab, field, 4)
    .all(text => text == filled or text == "1" or at_first.starts_with(text))

  tab.press_in(field, "ctrl+end")
  tab.press("5")
  expect undone_and_redone(tab, field, 1) == [filled, "{filled}5"]
}

test "typing goes on from where a line break was pasted into the formula" {
  set_time_limit(120s)
  tab = open_tab("/")
  tab.press_in("Formula", "ctrl+home")
  tab.paste("Formula", "\n")
  tab.press("x")
  expect tab.value("Formula") == " x{density}"
}

test "typing in the middle of a field keeps the caret and the focus, and is undone in one step" {
  set_time_limit(120s)
  tab = open_tab("/")
  tab.press_in("Value of m", "home")
  for key in ["right", "1", "2", "3"] { tab.press(key) }
  expect tab.value("Value of m") == "21234.31" and tab.is_focused("Value of m")
  tab.press(undo)
  expect tab.value("Value of m") == "24.31"
}
