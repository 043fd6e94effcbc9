import test_tabs { css, open_tab }
import ./views/steps { go, open_example }

with test_tabs

test "each stage leads to the next, and the tabs count what's left to do" {
  tab = open_example()
  expect tab.texts(css(".to-do")) == ["3 unknown", "1 kept waiting"]
  tab.click("Next: Identify")
  tab.click("Bobby's Galaxy is Robert Baptiste")
  tab.click("Next: Timeline")
  tab.click("Next: Sheets")
  expect tab.texts(css(".to-do")) == ["2 unknown", "2 kept waiting"]
  expect tab.count(css(".sheet")) == 5
}

test "every stage fits a phone" {
  tab = open_example()
  tab.resize(360, 740)
  for stage in ["Paste", "Identify", "Timeline", "Sheets"] {
    go(tab, stage)
    expect not tab.overflows_horizontally(css("html"))
    expect not tab.overflows_horizontally(css("[role=tablist]"))
  }
}

test "a printout has the sheets, a line to sign, and no buttons" {
  tab = open_example()
  go(tab, "Sheets")
  expect tab.is_visible("Download CSV") and not tab.is_visible(css("#sheet-0 .signature"))
  tab.set_printing(true)
  expect not tab.is_visible("Download CSV") and tab.is_visible(css("#sheet-0 .signature"))
}

test "with nothing pasted, each stage says what it needs" {
  tab = open_tab("/")
  go(tab, "Identify")
  expect tab.is_visible("No devices yet")
  go(tab, "Timeline")
  expect tab.is_visible("No timeline yet")
}

test "random use of the example breaks nothing" {
  tab = open_example()
  go(tab, each("Paste", "Identify", "Timeline", "Sheets"))
  tab.run_random_steps(25)
}
