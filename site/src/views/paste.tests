import test_tabs { css, open_tab }

with test_tabs

test "each text is counted as it's pasted, and is still there after a reload" {
  tab = open_tab("/")
  tab.type("Connection log", "9:00 Al joined\n9:05 Al left\n9:06 Al joined\n9:30 Al left")
  tab.type("Case calls", "9:00 A\n9:10 B\n9:20 A")
  tab.type("Expected participants", "Al, Judge, all")
  tab.reload()
  expect tab.texts(css(".count")) == ["2 connections", "2 cases", "1 person"]
  expect tab.value("Case calls") == "9:00 A\n9:10 B\n9:20 A"
}

test "an unread line is named, and can be set aside" {
  tab = open_tab("/")
  tab.type("Connection log", "9:00 Al joined\nPage 1 of 2\n9:05 Al left")
  expect tab.texts(css(".finding p")) == ["Line 2: This doesn't begin with a time."]
  tab.click("Set aside line 2")
  expect tab.value("Connection log") == "9:00 Al joined\n# Page 1 of 2\n9:05 Al left"
  expect tab.count(css(".finding")) == 0
}

test "a heap of unread lines is cut short, and can be set aside at once" {
  tab = open_tab("/")
  tab.type("Connection log", "what\n".repeat(9))
  expect tab.count(css(".finding")) == 6
  tab.click("Show all 9")
  expect tab.count(css(".finding")) == 9
  tab.click("Set aside 9 unread lines")
  expect tab.value("Connection log") == "# what\n".repeat(9)
}

test "the clerk's answers are written into the log" {
  tab = open_tab("/")
  tab.type("Case calls", "9:00-9:30 A")
  tab.type("Connection log", "9:00 iPad joined\n9:10 iPad joined\n")
  tab.click("Another device")
  tab.click("Nobody else came or left before 9:30:00")
  expect tab.value("Connection log")
    == "9:00 iPad joined\n9:10 iPad joined [another device]\n09:30:00 Meeting ended"
  expect tab.count(css(".finding")) == 0
}

test "a file only replaces what's there after a yes, and one that isn't text is refused" {
  tab = open_tab("/")
  zone = css(".source-log .drop-zone")
  tab.add_file("a.txt", "text/plain", "9:00 Al joined".bytes)
  tab.add_file("b.txt", "text/plain", "9:00 Bo joined".bytes)
  tab.add_file("c.xlsx", "application/zip", [0x50, 0x4b, 0, 0xfe])
  tab.drop_files(zone, ["a.txt"])
  tab.drop_files(zone, ["b.txt"])
  tab.click("Cancel")
  tab.drop_files(zone, ["c.xlsx"])
  expect tab.is_visible("c.xlsx isn't a text file. Save it as CSV UTF-8, and try again.")
  expect tab.value("Connection log") == "9:00 Al joined"
  tab.drop_files(zone, ["b.txt"])
  tab.click("Replace")
  expect tab.value("Connection log") == "9:00 Bo joined"
}

test "starting over asks first" {
  tab = open_tab("/")
  tab.click("Try an example morning")
  tab.click("Start over")
  tab.click("Cancel")
  expect tab.texts(css(".count")) == ["23 connections", "5 cases", "13 people"]
  tab.click("Start over")
  tab.click("Erase it all")
  expect tab.value("Connection log") == "" and tab.value("Heading for the sheets") == ""
}

test "the welcome's figure leaves out the wait and the dropout, and it goes once there's work" {
  tab = open_tab("/")
  expect tab.texts(css(".outcome p span")) == ["attended 11m 15s of her 15-minute case"]
  tab.type("Case calls", "9:00-9:30 A")
  expect not tab.is_visible("Try an example morning")
}

test "no button stretches a log over a case that was called after it stops" {
  tab = open_tab("/")
  tab.type("Case calls", "9:05-9:20 A\n11:00-11:30 B")
  tab.type("Connection log", "9:00 Al joined\n9:10 Bo joined")
  expect tab.count(css(".finding button")) == 0
  expect tab.texts(css(".finding p")) == [
    "The log stops while people are still connected. They're counted until the last case ends. Paste the rest of it, or end it with a line such as “11:30:00 Meeting ended” if nobody else came or left.",
  ]
}

test "a double click on any finding's button settles that line alone" {
  (lines, button) = each(
    ("what\nwhat", 1),
    ("9:00 Al joined\n9:01 Al joined\n9:02 Al joined", each(1, 2)),
    ("9:00 Al joined the lobby\n9:00 Al rejoined\n9:00 Al rejoined", each(1, 2)),
  )

  tab = open_tab("/")
  tab.type("Connection log", lines)
  expect tab.count(css(".finding.open")) == 2
  tab.double_click(css(".finding:first-child button:nth-child({button})"))
  expect tab.value("Connection log").lines().count(it => it.has('#') or it.has('[')) == 1
}
