// From the pasted log to the sheet, for tables that have the date in a column of its own.
import test_tabs { css }
import ./steps {
  absent, figures, four_people, go, open_lines, open_with, present, record, retype, stuck,
  two_calls, unresolved,
}

with test_tabs

const judges_day = """
  Date, Name, Join Time, Leave Time, In Waiting Room
  2027-01-08, Amara Okafor, 8:55:00, 10:00:00, No
  """

test "yesterday's row is pointed out, and gives no attendance today" {
  log = """
    {judges_day}
    2027-01-08, Maria Ortiz, 9:00:00, 9:30:00, Yes
    2027-01-07, Maria Ortiz, 9:00:00, 9:30:00, No
    """
  tab = open_with(log, two_calls, four_people)
  expect figures(tab, sheet: 0) == [stuck, unresolved]
  expect open_lines(tab) == ["Line 4: This is from another day than the lines above it."]
  tab.click("Set aside line 4")
  expect figures(tab, sheet: 0) == [stuck, absent]
}

test "an entry for the courtroom stays with its own day" {
  tab = open_with(judges_day, two_calls, four_people)
  go(tab, "Sheets")
  record(tab, "Alma Reyes")
  retype(tab, "Connection log", judges_day.replace("01-08", "01-11"))
  expect figures(tab, sheet: 0) == [absent, absent]
  retype(tab, "Connection log", judges_day)
  expect figures(tab, sheet: 0) == [absent, present]
}

test "a call from another day than the log is pointed out, and nobody is absent" {
  log = """
    Date, Time, Name, Event
    2027-01-07, 8:55:00, Amara Okafor, Joined the meeting
    2027-01-07, 10:00:00, Amara Okafor, Left
    """
  tab = open_with(log, "2027-01-08 {two_calls}", four_people)
  go(tab, "Sheets")
  expect tab.texts(css(".verdict")) == ["Present", "Unresolved"]
  expect open_lines(tab)
    == ["Line 1: This is from another day than the log, or the calls above it."]
}

test "work that's done on a log with no date doesn't go to one with the column" {
  tab = open_with(judges_day.replace("2027-01-08", ""), two_calls, four_people)
  go(tab, "Sheets")
  record(tab, "Alma Reyes")
  retype(tab, "Connection log", judges_day)
  tab.reload()
  expect figures(tab, sheet: 0) == [absent, absent]
}
