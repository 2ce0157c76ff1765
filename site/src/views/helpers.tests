import test_tabs { BrowserTab, open_tab }
import ../sheet/sharing
import ../sheet/sheet { Sheet }

pub fn open_sheet(sheet: Sheet) -> BrowserTab { open_tab("/#{sharing.encode(sheet)}") }

// The opening density with conversion off, so that any formula can be typed over it.
pub fn open_with_labels() -> BrowserTab {
  tab = open_tab("/")
  tab.click("Convert units")
  tab
}
