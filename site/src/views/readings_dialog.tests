import test_tabs { css, open_tab }

with test_tabs

test "readings become a value and an uncertainty, and are kept to add to" {
  tab = open_tab("/")
  tab.click("Average readings of d")
  tab.type("Readings", "1e-6 2e-6 6e-6")
  tab.click("Use the mean")
  expect ["Value", "Uncertainty", "Unit"].map(field => tab.value("{field} of d"))
    == ["3.00e-6", "1.53e-6", "cm"]
  tab.click("Average readings of d")
  expect tab.texts(css(".average")) == ["The mean of 3 readings is (3.00 ± 1.53) × 10⁻⁶."]
}

test "readings that are all alike can't be used, and Cancel changes nothing" {
  tab = open_tab("/")
  tab.click("Average readings of h")
  tab.type("Readings", "3 3 3")
  expect tab.is_disabled("Use the mean")
  tab.type("Readings", "3 4")
  tab.click("Cancel")
  expect tab.value("Value of h") == "3.16"
}

test "readings outlast a stray Escape" {
  tab = open_tab("/")
  tab.click("Average readings of d")
  tab.type("Readings", "1.902 1.908")
  tab.press("escape")
  tab.click("Average readings of d")
  expect tab.value("Readings") == "1.902 1.908"
}

test "Cancel takes back this dialog's typing, but not another tab's" {
  (one, other) = (open_tab("/"), open_tab("/"))
  one.click("Average readings of d")
  one.type("Readings", "1 2")
  other.click("Average readings of d")
  other.type("Readings", "1 2 3")
  one.click("Cancel")
  expect other.value("Readings") == "1 2 3"
  other.click("Cancel")
  one.click("Average readings of d")
  expect one.value("Readings") == "1 2"
}

test "two pasted columns have no mean, and the first such line is quoted" {
  set_time_limit(120s)
  tab = open_tab("/")
  tab.click("Average readings of d")
  for (pasted, quoted) in [
    ("1 1.902\n2 1.908\n3 1.904", "1 1.902"),
    ("1\t1.902\n2\t1.908\n3\t1.904\n", "1 1.902"),
    ("9.806 65\n9.806 71\n9.806 59", "9.806 65"),
  ] {
    tab.type("Readings", "")
    tab.paste("Readings", pasted)
    expect tab.texts(css(".average"))
      == ["“{quoted}” has more than one number. Put just one reading on each line."]
    expect tab.is_disabled("Use the mean")
  }

  tab.type("Readings", "")
  tab.paste("Readings", "\n1.902\n\n1.908\n1.904\n")
  expect tab.texts(css(".average")) == ["The mean of 3 readings is 1.90467 ± 0.00176."]
  expect tab.is_enabled("Use the mean")
}
