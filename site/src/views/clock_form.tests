// From the pasted log to the sheet, for times in UTC.
import test_tabs { BrowserTab, css, open_tab }
import ./steps {
  absent, expect_cautions, figures, go, open_lines, open_with, present, rule_out, three_people,
  unresolved,
}

with test_tabs

const afternoon_call = "3:55-4:10, 26-CV-0113"

test "a log in UTC doesn't make someone absent from the afternoon case that they attended" {
  log = """
    14:00:00 UTC Amara Okafor joined the meeting
    20:50:00 UTC Maria Ortiz joined the meeting
    22:00:00 UTC Meeting ended
    """
  tab = open_with(log, afternoon_call, three_people)
  expect figures(tab, sheet: 0) == [unresolved, unresolved]
}

const log_in_utc = """
  2027-01-08T23:00:00Z Amara Okafor joined the meeting
  2027-01-08T23:50:00Z Maria Ortiz joined the meeting
  2027-01-09T00:30:00Z Meeting ended
  """

const clock_question = "This log has times in UTC. How far is the court's clock ahead or behind? Nothing in the log counts until you answer."

fn set_clock(tab: BrowserTab, hours: Str, minutes: Str, way: Str) {
  go(tab, "Paste")
  tab.type("Hours", hours)
  tab.type("Minutes", minutes)
  tab.type("Ahead or behind", way)
  tab.click("Move the times")
}

test "a log in UTC is moved to the court's clock, by an answer that's kept and can be changed" {
  set_time_limit(120s)
  tab = open_with(log_in_utc, afternoon_call, three_people)
  expect open_lines(tab) == [clock_question]
  expect figures(tab, sheet: 0) == [unresolved, unresolved]
  expect tab.texts(css(".notice p")) == [
    "Nobody is marked absent until the clerk says how far the court's clock is from the log's, which is in UTC.",
  ]
  set_clock(tab, "8", "", "behind UTC")
  moved = "The log's times were moved back 8 hours, wherever they were marked as UTC."
  for _ in 0..2 {
    expect open_lines(tab).is_empty()
    expect (tab.texts(css(".finding p")), tab.value("Hours")) == ([moved], "8")
    expect figures(tab, sheet: 0) == [present, absent]
    tab.reload()
  }

  expect_cautions(tab, [moved])
  set_clock(tab, "7", "40", "behind UTC")
  expect figures(tab, sheet: 0) == [absent, absent]
  expect tab.texts(css(".notice p"))
    == ["The log's times were moved back 7 hours 40 minutes, wherever they were marked as UTC."]
}

test "zero is an answer, and so is a clock that's ahead, but a blank or an hour too many isn't" {
  (hour, hours, minutes, caution) = each(
    (
      "15:50",
      "0",
      "",
      "The log's times weren't moved, since the court's clock is 0 hours from UTC.",
    ),
    (
      "10:20",
      "5",
      "30",
      "The log's times were moved forward 5 hours 30 minutes, wherever they were marked as UTC.",
    ),
  )

  tab = open_with(
    "{hour} GMT Maria Ortiz joined\n16:30 Meeting ended",
    afternoon_call,
    three_people,
  )
  expect tab.is_disabled("Move the times")
  set_clock(tab, "24", "0", "ahead of UTC")
  expect tab.texts(css(".finding.open > p")) == [clock_question]
  set_clock(tab, hours, minutes, "ahead of UTC")
  tab.reload()
  expect figures(tab, sheet: 0) == [present, absent]
  expect tab.texts(css(".notice p")) == [caution]
}

test "a new answer in one tab shows in another, and keeps the decisions about callers" {
  first = open_with(log_in_utc.replace("Maria Ortiz", "iPad"), afternoon_call, three_people)
  set_clock(first, "8", "", "behind UTC")
  second = open_tab("/")
  rule_out(first, "iPad")
  set_clock(first, "7", "50", "behind UTC")
  expect [second.value("Hours"), second.value("Minutes")] == ["7", "50"]
  expect figures(second, sheet: 0) == [absent, absent]
}

test "a log with any other zone is on the court's clock" {
  log = """
    2027-01-08T15:00:00Z Amara Okafor joined the meeting
    2027-01-08T15:50:00Z Maria Ortiz joined the meeting
    2027-01-08T16:30:00Z Meeting ended
    """
  tab = open_with(log.replace("Z", each("-05:00", " EST")), afternoon_call, three_people)
  expect tab.count(css(".finding")) == 0
  expect figures(tab, sheet: 0) == [present, absent]
  expect tab.count(css(".notice")) == 0
}
