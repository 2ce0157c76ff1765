import test_tabs { BrowserTab, css, open_tab }

with test_tabs

const density = "rho = 4 m / (pi d^2 h)"
const undo = "ctrl+z"
const redo = "ctrl+shift+z"

// Backspaces over all that's in a field, and types `text` there.
fn retype(tab: BrowserTab, field: Str, text: Str) {
  tab.press_in(field, "ctrl+end")
  for _ in tab.value(field).chars { tab.press("backspace") }
  for key in text.chars { tab.press("{key}") }
}

fn open(tab: BrowserTab, title: Str) {
  tab.click("Open")
  tab.click(title)
}

// What a field holds after each press, as undo is pressed so many times, and then redo.
fn undone_and_redone(tab: BrowserTab, field: Str, times: Size) -> List<Text> {
  List.filled_by(2 * times, press => {
    tab.press_in(field, if press < times { undo } else { redo })
    tab.value(field)
  })
}

test "undo and redo bring nothing from the calculation that was open before" {
  set_time_limit(120s)
  (field, typed) = each(("Value of m", "25"), ("Formula", "2h"))
  tab = open_tab("/")
  tab.type("Value of m", "30")
  tab.reload()
  kept = tab.value(field)
  open(tab, "Density of a cylinder")
  retype(tab, field, typed)
  tab.click("Open")
  tab.click(css(".choice", showing: "(3.331 ± 0.024) g/cm³"))
  expect undone_and_redone(tab, field, 4).all(text => text == kept)
  tab.reload()
  expect tab.value("Value of m") == "30" and tab.value("Formula") == density
  expect tab.texts(css(".answer")) == ["ρ = (3.331 ± 0.024) g/cm³"]
}

test "they don't join a mean to what was typed before it" {
  set_time_limit(120s)
  tab = open_tab("/")
  retype(tab, "Value of d", "1.9")
  tab.click("Average readings of d")
  tab.type("Readings", "1.902 1.908 1.904")
  tab.click("Use the mean")
  expect undone_and_redone(tab, "Value of d", 6).all(text => text == "1.90467")
}

test "they still take back ordinary typing, and put it back" {
  set_time_limit(120s)
  tab = open_tab("/")
  retype(tab, "Value of m", "25")
  seen = undone_and_redone(tab, "Value of m", 4)
  expect seen[3] == "24.31" and seen[7] == "25"
}
