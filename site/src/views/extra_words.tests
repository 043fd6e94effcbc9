// From the pasted log to the sheet, for lines that say more than who went where.
import test_tabs { css }
import ./steps {
  absent, figures, four_people, go, morning_log, open_morning, open_with, present, questions, stuck,
  two_calls, unresolved,
}

with test_tabs

const phone = "+1 555 010 4477"

test "a caller whose audio connects in the waiting room is still waiting, on one device" {
  set_time_limit(120s)
  sentences = morning_log([
    "9:00:00 {phone} joined the waiting room",
    "9:00:02 {phone} audio connected",
    "9:21:00 {phone} left",
  ])

  rows = """
    Time, Name, Event
    8:55:00, Amara Okafor, Joined the meeting
    9:00:00, {phone}, Joined the waiting room
    9:00:02, {phone}, Audio connected
    9:21:00, {phone}, Left
    10:00:00 Meeting ended
    """
  tab = open_with(each(sentences, rows), two_calls, four_people)
  expect figures(tab, sheet: 0) == [stuck, absent]
  expect tab.texts(css("tr:has(.waited) .who b")) == ["Maria Ortiz"]
  expect questions(tab).is_empty()
  go(tab, "Identify")
  expect tab.texts(css(".device h4")) == ["Amara Okafor", phone]
}

test "a caller who dialed in to the waiting room is waiting" {
  tab = open_morning(four_people, ["9:00:00 {phone} joined the waiting room (dialed in)"])
  expect figures(tab, sheet: 0) == [stuck, absent]
}

test "lines that begin with the waiting room are pointed out" {
  caller = "[Waiting room] {phone}"
  tab = open_morning(four_people, ["9:00:00 {caller} joined", "9:21:00 {caller} left"])
  expect figures(tab, sheet: 0) == [unresolved, unresolved]
  expect questions(tab) == ["Line 2", "Line 3"]
}

test "a line about the audio of a caller who isn't connected is pointed out" {
  tab = open_morning(four_people, ["9:00:02 {phone} audio connected"])
  expect figures(tab, sheet: 0) == [unresolved, unresolved]
  expect questions(tab) == ["Line 2"]
}

test "a join or a move counts though its line ends in “muted”" {
  set_time_limit(120s)
  (lines, maria) = each(
    ("9:00:00 # joined the meeting (muted)", present),
    ("9:00:00 # joined the waiting room (muted)", stuck),
    (
      "9:00:00 # joined the meeting; 9:04:00 # was moved to the waiting room and muted; 9:21:00 # left",
      stuck,
    ),
    (
      "9:00:00 # joined the waiting room; 9:05:00 # was admitted (muted); 9:06:00 # unmuted; 9:21:00 # left",
      present,
    ),
  )

  tab = open_morning(four_people, [lines.replace("#", "Maria Ortiz").replace("; ", "\n")])
  expect figures(tab, sheet: 0) == [maria, absent]
  expect questions(tab).is_empty()
}

test "a mute of someone who isn't connected is pointed out" {
  tab = open_morning(four_people, ["9:04:00 Maria Ortiz was muted"])
  expect figures(tab, sheet: 0) == [unresolved, unresolved]
  expect questions(tab) == ["Line 2"]
}
