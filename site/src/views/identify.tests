import test_tabs { css, open_tab }
import ./steps {
  absent, choose, figures, four_people, go, open_example, open_morning, open_with, present, stuck,
  unresolved, verdicts,
}

with test_tabs

test "only the devices that aren't sure are left for the clerk, each with what hangs on it" {
  tab = open_example()
  go(tab, "Identify")
  expect tab.texts(css(".unknown h4")) == ["Bobby's Galaxy", "Call-in User_3", "1555****162"]
  expect tab.texts(css(".unknown .when"))[0] == "9:16:55–9:31:20, during 26-CV-0113 and 26-CV-0127"
  expect tab.texts(css(".held-back")) == [
    "Leaves Robert Baptiste unresolved",
    "Leaves Tunde Adeyemi unresolved",
    "Leaves Patrick Doyle unresolved",
  ]
  expect tab.texts(css(".suggestion span"))
    == ["likely nickname", "expected then, and not seen", "the digits that show fit"]
  expect tab.texts(css(".progress")) == ["10 of 13 settled"]
}

test "taking a suggestion puts the device's time on the sheet, and outlasts a reload" {
  tab = open_example()
  go(tab, "Identify")
  tab.click("Bobby's Galaxy is Robert Baptiste")
  tab.reload()
  expect verdicts(tab, sheet: 1) == ["Present", "Present", "Present in part"]
  expect tab.texts(css("#sheet-1 .attended"))[2] == "4m 24s"
  expect tab.texts(css("#sheet-1 .notice"))
    == ["Robert Baptiste was in the waiting room for 3m 10s while this case was heard."]
}

test "two people can share a device" {
  tab = open_with("9:00 Al joined\n9:30 Al left", "9:00-9:30 A", "Al\nBo\nCy")
  go(tab, "Identify")
  choose(tab, "Al", "b", "Bo")
  expect verdicts(tab, sheet: 0) == ["Present", "Present", "Absent"]
}

test "a match that the clerk removes is unidentified again" {
  tab = open_with("9:00 Al joined\n9:30 Al left", "9:00-9:30 A", "Al\nBo")
  go(tab, "Identify")
  expect tab.texts(css(".reason")) == ["Matched by name"]
  tab.click(css(".chip-remove"))
  expect tab.count(css(".reason")) == 0
  expect verdicts(tab, sheet: 0) == ["Unresolved", "Unresolved"]
}

test "two callers with the same screen name can be told apart" {
  log = "9:00 iPad joined\n9:10 iPad left\n9:15 iPad joined\n9:30 iPad left"
  tab = open_with(log, "9:00-9:30 A", "Al\nBo\nCy")
  go(tab, "Identify")
  expect tab.count(css(".twins")) == 0
  tab.click("Decide its 2 connections separately")
  choose(tab, "iPad, connection 1", "al", "Al")
  expect verdicts(tab, sheet: 0) == ["Present in part", "Unresolved", "Unresolved"]
  go(tab, "Identify")
  choose(tab, "iPad, connection 2", "bo", "Bo")
  go(tab, "Sheets")
  expect tab.texts(css(".attended")) == ["10m 00s", "15m 00s", "0s"]
  expect verdicts(tab, sheet: 0)[2] == "Absent"
}

test "a decision doesn't pass to a later caller with the same screen name" {
  log = "9:00 iPad joined\n9:10 iPad left"
  tab = open_with(log, "9:00-9:30 A", "Al")
  go(tab, "Identify")
  tab.click("iPad is not a participant")
  go(tab, "Paste")
  tab.type("Connection log", "{log}\n9:15 iPad joined\n9:30 iPad left")
  expect verdicts(tab, sheet: 0) == ["Unresolved"]
}

test "nor to the next day's caller who joins at the same time" {
  tab = open_with("1/8/27 9:00 iPad joined\n1/8/27 9:30 iPad left", "9:00-9:30 A", "Al")
  go(tab, "Identify")
  tab.click("iPad is not a participant")
  go(tab, "Paste")
  tab.type("Connection log", "1/9/27 9:00 iPad joined\n1/9/27 9:45 iPad left")
  expect verdicts(tab, sheet: 0) == ["Unresolved"]
}

test "two tabs that decide on different devices keep both decisions" {
  first = open_example()
  second = open_tab("/")
  go(first, "Identify")
  go(second, "Identify")
  first.click("Bobby's Galaxy is Robert Baptiste")
  second.click("1555****162 is Patrick Doyle")
  expect first.texts(css(".unknown h4")) == ["Call-in User_3"]
  expect second.texts(css(".unknown h4")) == ["Call-in User_3"]
}

test "the clerk is told when two devices had one name at once" {
  tab = open_with("9:00 iPad joined\n9:05 iPad joined\n9:10 iPad left\n9:30 iPad left", "", "")
  go(tab, "Identify")
  expect tab.count(css(".twins")) == 1
}

test "a device's bar shows its waiting, its attendance and its dropout" {
  tab = open_example()
  go(tab, "Identify")
  tips = List.filled_by(4, i => {
    tab.attribute(
      css("[aria-label='For you to decide'] li:first-child .mark:nth-child({i + 1})"),
      "data-tip",
    ) else ""
  })

  expect tips == [
    "In the waiting room 9:16:55–9:26:10 (9m 15s)",
    "In the hearing 9:26:10–9:28:03 (1m 53s)",
    "Short dropout 9:28:03–9:28:29 (26s)",
    "In the hearing 9:28:29–9:31:20 (2m 51s)",
  ]
}

test "someone's interpreter or attorney isn't linked to her for a word in her role" {
  (role, caller) = each(
    ("Defendant (needs interpreter)", "Maria Ortiz's interpreter"),
    ("Defendant (needs interpreter)", "Maria Ortiz - interpreter"),
    ("Defendant with attorney", "Maria Ortiz's attorney"),
  )

  lines = ["9:00:00 Maria Ortiz joined the waiting room", "9:00:00 {caller} joined the meeting"]
  tab = open_morning(four_people.replace_first("Defendant", role), lines)
  expect figures(tab, sheet: 0) == [stuck, unresolved]
  go(tab, "Identify")
  expect tab.texts(css(".unknown h4")) == [caller]
  expect tab.texts(css(".suggestion b")) == ["Maria Ortiz?"]
}

test "her own role and her own phone still link her" {
  caller = each("Maria Ortiz (Defendant)", "Maria Ortiz's iPhone")
  list = four_people.replace_first("Defendant", "Defendant (needs interpreter)")
  tab = open_morning(list, ["9:00:00 {caller} joined the meeting"])
  expect figures(tab, sheet: 0) == [present, absent]
}
