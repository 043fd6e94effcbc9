// What the page tests of several stages share.
import test_tabs { BrowserTab, css, open_tab }

pub fn open_example() -> BrowserTab {
  tab = open_tab("/")
  tab.click("Try an example morning")
  tab
}

pub fn open_with(log: Str, calls: Str, people: Str) -> BrowserTab {
  tab = open_tab("/")
  tab.type("Connection log", log)
  tab.type("Case calls", calls)
  tab.type("Expected participants", people)
  tab
}

pub fn go(tab: BrowserTab, stage: Str) { tab.click(css(".stage-name", text: stage)) }

// Returns the statuses on one sheet, counting the sheets from 0.
pub fn verdicts(tab: BrowserTab, sheet: Int) -> List<Text> {
  tab.texts(css("#sheet-{sheet} .verdict"))
}
