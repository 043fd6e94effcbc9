// From the pasted log to the sheet, for the ways in which a log shows someone who wasn't let in.
import test_tabs { BrowserTab, css }
import ./steps { go, open_with, verdicts }

with test_tabs

const call = "9:05-9:20, 26-CV-0113, Hale v. Ortiz"

// Alma never connects.
const people = """
  Amara Okafor, Judge, all
  Maria Ortiz, Defendant, 26-CV-0113
  Dana Whitfield, Counsel, 26-CV-0113
  Alma Reyes, Witness, 26-CV-0113
  """

// The first of `lines` is line 2 of the log.
fn open_morning(lines: [Str]) -> BrowserTab {
  log = "8:55:00 Amara Okafor joined the meeting\n{lines.join("\n")}\n10:00:00 Meeting ended"
  open_with(log, call, people)
}

fn open_lines(tab: BrowserTab) -> List<Text> {
  go(tab, "Paste")
  tab.texts(css(".finding.open p"))
}

// Returns a person's status and their time attended.
fn line_for(tab: BrowserTab, name: Str) -> Text {
  go(tab, "Sheets")
  row = tab.texts(css(".who b")).find(name) else panic("they're on the list")
  "{verdicts(tab, 0)[row]}, {tab.texts(css(".attended"))[row]}"
}

fn expect_maria_stuck(tab: BrowserTab) {
  expect line_for(tab, "Maria Ortiz") == "Stuck in waiting room, 0s"
  expect tab.texts(css("tr:has(.waited) .who b")) == ["Maria Ortiz"]
  expect tab.texts(css(".kept-waiting")) == [
    "Maria Ortiz was in the waiting room for 15m 00s while this case was heard, and attended none of it.",
  ]
}

test "someone who is waiting to be admitted is in the waiting room, under their own name" {
  tab = open_morning(["9:00:00 Maria Ortiz is waiting to be admitted"])
  expect open_lines(tab).is_empty()
  go(tab, "Identify")
  expect tab.texts(css(".device h4")) == ["Amara Okafor", "Maria Ortiz"]
  expect_maria_stuck(tab)
}

test "a line that says someone was not admitted is unread" {
  tab = open_morning([
    "9:00:00 Maria Ortiz is waiting to be admitted",
    "9:04:00 Maria Ortiz was not admitted",
  ])

  expect open_lines(tab)
    == ["Line 3: This doesn't say that someone joined, was admitted, was moved or left."]
  go(tab, "Identify")
  expect tab.texts(css(".device h4")) == ["Amara Okafor", "Maria Ortiz"]
  expect_maria_stuck(tab)
  expect line_for(tab, "Alma Reyes") == "Unresolved, 0s"
}

test "a stay is in the waiting room if its row says so under any heading" {
  log = """
    Name,Join Time,Leave Time,Status
    Amara Okafor,8:55,10:00,In meeting
    Maria Ortiz,9:00,9:12,In waiting room
    Maria Ortiz,9:12,9:30,In meeting
    """
  tab = open_with(log, call, people)
  notes = tab.texts(css(".finding"))
  expect line_for(tab, "Maria Ortiz") == "Present in part, 8m 00s"
  expect tab.texts(css(".remark")) == ["In the waiting room, 7m 00s: 9:05:00–9:12:00"]
  expect notes.is_empty() and tab.count(css(".notice:not(.kept-waiting)")) == 0
}

test "so is an event" {
  log = """
    Time,Name,Event,Details
    8:55,Amara Okafor,Joined,Meeting
    9:00,Maria Ortiz,Joined,Waiting room
    9:30,Maria Ortiz,Left,Waiting room
    10:00,Amara Okafor,Left,Meeting
    """
  tab = open_with(log, call, people)
  expect_maria_stuck(tab)
  expect line_for(tab, "Alma Reyes") == "Absent, 0s"
}
