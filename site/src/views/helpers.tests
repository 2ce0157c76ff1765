// Steps that several files' page tests take.
import test_tabs { BrowserTab, open_tab }
import ../sheet/sharing
import ../sheet/sheet { Sheet }

pub fn address_of(sheet: Sheet) -> Text { "/#{sharing.encode(sheet)}" }

pub fn open_sheet(sheet: Sheet) -> BrowserTab { open_tab(address_of(sheet)) }

// The opening density with conversion off, so that any formula can be typed over it.
pub fn open_with_labels() -> BrowserTab {
  tab = open_tab("/")
  tab.click("Convert units")
  tab
}

// Presses Copy link, and gives the address that it copied.
pub fn copy_address(tab: BrowserTab) -> Text {
  tab.click("Copy link")
  link = tab.copied() else panic("nothing was copied")
  "/#{link.cut('#').1 else ""}"
}

pub fn fill_row(tab: BrowserTab, name: Str, value: Str, uncertainty: Str, unit: Str) {
  tab.type("Value of {name}", value)
  tab.type("Uncertainty of {name}", uncertainty)
  tab.type("Unit of {name}", unit)
}
