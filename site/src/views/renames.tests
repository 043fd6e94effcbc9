// Whose a device is, if the log shows it taking a new name.
import test_tabs { BrowserTab, css }
import ./steps {
  absent, choose, figures, four_people, go, one_call, open_lines, open_morning, open_with, present,
  three_people, two_calls, unresolved, verdicts,
}

with test_tabs

fn open_renamed(first_name: Str, list: Str) -> BrowserTab {
  open_morning(
    list,
    ["9:00:00 {first_name} joined the meeting", "9:22:00 {first_name} renamed to Maria Ortiz"],
    calls: one_call,
  )
}

test "a device that may have changed hands is left to the clerk, who can share it" {
  tab = open_renamed("Ms. Reyes", three_people)
  expect figures(tab, sheet: 0) == [unresolved, unresolved]
  go(tab, "Identify")
  expect tab.texts(css("[aria-label='For you to decide'] h4")) == ["Ms. Reyes → Maria Ortiz"]
  expect tab.texts(css(".suggestion b")) == ["Maria Ortiz?", "Alma Reyes?"]
  tab.click("Ms. Reyes → Maria Ortiz is Maria Ortiz")
  choose(tab, "Ms. Reyes → Maria Ortiz", "alma", "Alma Reyes")
  expect figures(tab, sheet: 0) == [present, present]
}

test "a device whose earlier name fits its owner is linked, though it fits someone else too" {
  tab = open_renamed("Maria's iPhone", "{three_people}\nMaria Lopez, Witness, 26-CV-0113")
  expect figures(tab, sheet: 0) == [present, absent, absent]
}

test "the clerk says whose the times are from before one of two devices was renamed" {
  twins = "9:00 Al joined\n9:25 Al joined [another device]"
  tab = open_with("{twins}\n9:30 Al renamed to Bo\n10:00 Meeting ended", "9:05-9:20 A", "Al\nBo")
  expect verdicts(tab, sheet: 0) == ["Unresolved", "Unresolved"]
  go(tab, "Identify")
  expect tab.texts(css(".unknown h4")) == ["Al (before a rename)", "Al → Bo"]
  expect tab.texts(css(".twins"))
    == ["Two devices had this name until one was renamed, and the log doesn't say which."]
  tab.click("Decide its 2 connections separately")
  choose(tab, "Al (before a rename), connection 1", "bo", "Bo")
  expect verdicts(tab, sheet: 0) == ["Absent", "Present"]
}

test "a device that takes her name is hers, until the judge ends the meeting" {
  log = """
    8:55:00 Amara Okafor joined the meeting
    9:00:00 iPad joined the meeting
    9:01:00 iPad changed their name to Maria Ortiz
    9:30:00 Amara Okafor ended the meeting
    """
  tab = open_with(log, two_calls, four_people)
  expect open_lines(tab).is_empty()
  expect figures(tab, sheet: 0) == [present, absent]
  expect tab.texts(css("#sheet-0 .devices")) == ["As “iPad → Maria Ortiz”"]
  expect verdicts(tab, sheet: 1) == ["Present in part", "Unresolved"]
  expect tab.texts(css("#sheet-1 .attended")) == ["5m 00s", "0s"]
}
