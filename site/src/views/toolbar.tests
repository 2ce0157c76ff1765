import test_tabs { css, open_tab }
import ../sheet/sheet { Sheet }
import ./helpers { address_of, copy_address, open_with_labels }

with test_tabs

test "work outlasts a reload, a new sheet and a look at an example" {
  tab = open_with_labels()
  tab.type("Formula", "2 h")
  tab.reload()
  expect tab.value("Formula") == "2 h"
  tab.click("New")
  tab.click("New")
  expect tab.is_focused("Formula") and tab.is_visible("Type a formula to begin.")
  tab.click("Open")
  tab.click("Gravity from a pendulum")
  expect tab.texts(css(".answer")) == ["g = (9.81 ± 0.11) m/s²"]
  tab.click("Open")
  expect tab.is_visible("(6.320 ± 0.020) g/cm³")
  tab.click("2 h")
  expect tab.texts(css(".answer")) == ["(6.320 ± 0.020) g/cm³"]
}

test "whatever is typed into any field is saved at once" {
  set_time_limit(120s)
  tab = open_with_labels()
  for field in [
    "Target ±", "Unit of the result", "Value of d", "Uncertainty of d", "Unit of d",
    "Correlation of d with h", "Readings", "Formula",
  ] {
    for is_typing in [true, false] {
      tab.reload()
      if field == "Readings" { tab.click("Average readings of d") }
      if is_typing { tab.type(field, "0.123") } else { expect tab.value(field) == "0.123" }
    }
  }
}

test "earlier work is only forgotten once that's confirmed" {
  tab = open_tab("/")
  tab.type("Formula", "2 h")
  tab.click("New")
  for answer in ["Cancel", "Forget"] {
    tab.click("Open")
    expect tab.count(css(".choice")) == 7
    tab.click("Forget these…")
    tab.click(answer)
  }

  tab.click("Open")
  expect tab.count(css(".choice")) == 6
}

test "the page still calculates when its storage is damaged or full" {
  tab = open_tab("/")
  tab.store(:local, "how-sure", "not JSON")
  tab.reload()
  tab.set_storage_full(true)
  tab.click("Convert units")
  tab.type("Formula", "2 h")
  tab.type("Value of h", "4")
  expect tab.texts(css(".answer")) == ["(8.000 ± 0.020) g/cm³"]
}

test "two tabs edit one sheet without undoing each other" {
  set_time_limit(120s)
  (one, other) = (open_with_labels(), open_tab("/"))
  one.type("Formula", "2 h")
  other.type("Value of h", "4")
  one.type("Uncertainty of h", "0.25")
  expect other.texts(css(".answer")) == ["(8.00 ± 0.50) g/cm³"]
}

test "a copied link opens in another browser, and keeps the work that was there" {
  set_time_limit(120s)
  sender = open_with_labels()
  sender.type("Formula", "d + h")
  address = copy_address(sender)

  reader = open_tab("/", browser: "supervisor")
  reader.type("Formula", "3 m")
  reader.visit(address)
  expect reader.texts(css(".answer")) == ["(5.065 ± 0.013) g/cm³"]
  reader.type("Value of h", "4")
  reader.reload()
  expect reader.value("Value of h") == "4"
  reader.click("Open")
  reader.click("3 m")
  expect reader.value("Value of m") == "24.31"
}

test "a broken link says so, and changes nothing" {
  tab = open_tab("/#eyJzaGVldCI6")
  expect tab.is_visible("That link can't be read. It may have been cut short.")
  expect tab.value("Value of m") == "24.31"
}

test "saved work that can't be read is announced until it's replaced, and a first visit isn't" {
  tab = open_tab("/")
  expect not tab.screen().contains("couldn't be read")
  tab.store(:local, "how-sure", "not JSON")
  tab.reload()
  expect tab.texts(css(".answer")) == ["ρ = (2.699 ± 0.020) g/cm³"]
  expect tab.is_visible(
    "Your saved work couldn't be read, so this is the first example. Any change will replace what was saved."
  )
  expect tab.stored(:local, "how-sure") == "not JSON"
  tab.type("Formula", "2 h")
  expect not tab.screen().contains("couldn't be read")
}

test "however saved work is damaged, and however the page is opened, she's told" {
  set_time_limit(120s)
  address = each("/", address_of(Sheet { formula: "2" }), "/#broken")
  for damaged in ["", `{"current":{"formula":"2 h`, "[]", `{"current":{"figures":0}}`] {
    before = open_tab("/")
    before.store(:local, "how-sure", damaged)
    before.close()
    tab = open_tab(address)
    expect tab.screen().contains("Your saved work couldn't be read")
    tab.close()
  }
}

test "unfinished work is kept under Open, even if it has no formula" {
  tab = open_tab("/")
  tab.type("Value of m", "")
  tab.click("New")
  expect tab.is_visible("Your last calculation is kept under Open.")
  tab.type("Unit of the result", "g")
  tab.click("New")
  tab.click("Open")
  expect tab.texts(css(".choice"))[6..]
    == ["No formula Unfinished", "rho = 4 m / (pi d^2 h) Unfinished"]
}
