import test_tabs { BrowserTab, open_tab }

// The opening density with conversion off, so that any formula can be typed over it.
pub fn open_with_labels() -> BrowserTab {
  tab = open_tab("/")
  tab.click("Convert units")
  tab
}
