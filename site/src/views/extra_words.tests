// From the pasted log to the sheet, for lines that say more than who went where.
import test_tabs { css }
import ./steps {
  absent, figures, four_people, go, morning_log, open_lines, open_morning, open_with, present,
  questions, stuck, two_calls, unresolved, with_marias_phone,
}

with test_tabs

const phone = "+1 555 010 4477"

test "a caller whose audio connects in the waiting room is still waiting, on one device" {
  sentences = morning_log([
    "9:00:00 {phone} joined the waiting room",
    "9:00:02 {phone} audio connected",
    "9:21:00 {phone} left",
  ])

  rows = """
    Time, Name, Event
    8:55:00, Amara Okafor, Joined the meeting
    9:00:00, {phone}, Joined the waiting room
    9:00:02, {phone}, Audio connected
    9:21:00, {phone}, Left
    10:00:00 Meeting ended
    """
  tab = open_with(each(sentences, rows), two_calls, with_marias_phone)
  expect figures(tab, sheet: 0) == [stuck, absent]
  expect tab.texts(css("tr:has(.waited) .who b")) == ["Maria Ortiz"]
  expect questions(tab).is_empty()
  go(tab, "Identify")
  expect tab.texts(css(".device h4")) == ["Amara Okafor", phone]
}

test "a caller who dialed in to the waiting room is waiting" {
  tab = open_morning(with_marias_phone, ["9:00:00 {phone} joined the waiting room (dialed in)"])
  expect figures(tab, sheet: 0) == [stuck, absent]
}

test "lines that begin with the waiting room are pointed out" {
  caller = "[Waiting room] {phone}"
  tab = open_morning(with_marias_phone, ["9:00:00 {caller} joined", "9:21:00 {caller} left"])
  expect figures(tab, sheet: 0) == [unresolved, unresolved]
  expect questions(tab) == ["Line 2", "Line 3"]
}

test "a line about the audio of a caller who isn't connected is pointed out" {
  tab = open_morning(with_marias_phone, ["9:00:02 {phone} audio connected"])
  expect figures(tab, sheet: 0) == [unresolved, unresolved]
  expect questions(tab) == ["Line 2"]
}

test "a join or a move counts though its line ends in “muted”" {
  (lines, maria) = each(
    ("9:00:00 # joined the meeting (muted)", present),
    ("9:00:00 # joined the waiting room (muted)", stuck),
    (
      "9:00:00 # joined the meeting; 9:04:00 # was moved to the waiting room and muted; 9:21:00 # left",
      stuck,
    ),
    (
      "9:00:00 # joined the waiting room; 9:05:00 # was admitted (muted); 9:06:00 # unmuted; 9:21:00 # left",
      present,
    ),
  )

  tab = open_morning(with_marias_phone, [lines.replace("#", "Maria Ortiz").replace("; ", "\n")])
  expect figures(tab, sheet: 0) == [maria, absent]
  expect questions(tab).is_empty()
}

test "a mute of someone who isn't connected is pointed out" {
  tab = open_morning(with_marias_phone, ["9:04:00 Maria Ortiz was muted"])
  expect figures(tab, sheet: 0) == [unresolved, unresolved]
  expect questions(tab) == ["Line 2"]
}

test "brackets and hyphens decide whether a line is a leave, an aside or unread" {
  (words, expected, pointed_out) = each(
    (" left (audio)", [Text("Present in part, 5m 00s"), absent], 0),
    (" left audio", [present, absent], 0),
    ("-muted", [present, absent], 0),
    ("-left", [present, unresolved], 1),
  )

  lines = ["9:00:00 Maria Ortiz joined the meeting", "9:10:00 Maria Ortiz{words}"]
  tab = open_morning(four_people, lines)
  expect figures(tab, sheet: 0) == expected
  expect open_lines(tab) == List<Text>.filled(
    pointed_out,
    "Line 3: This doesn't say that someone joined, was admitted, was moved or left.",
  )
}
