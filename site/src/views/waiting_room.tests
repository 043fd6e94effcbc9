// From the pasted log to the sheet, for the ways in which a log shows whether someone was let in.
import test_tabs { BrowserTab, css }
import ./steps {
  absent, answer, csv_cautions, figures, figures_of, five_people, four_people, go, one_call,
  open_lines, open_morning, open_with, present, questions, stuck, three_people, two_calls,
  unresolved,
}

with test_tabs

fn expect_maria_stuck(tab: BrowserTab) {
  expect figures_of(tab, "Maria Ortiz") == stuck
  expect tab.texts(css("tr:has(.waited) .who b")) == ["Maria Ortiz"]
  expect tab.texts(css(".kept-waiting")) == [
    "Maria Ortiz was in the waiting room for 15m 00s while this case was heard, and attended none of it.",
  ]
}

test "someone who is waiting to be admitted is in the waiting room, under their own name" {
  tab = open_morning(five_people, ["9:00:00 Maria Ortiz is waiting to be admitted"])
  expect open_lines(tab).is_empty()
  go(tab, "Identify")
  expect tab.texts(css(".device h4")) == ["Amara Okafor", "Maria Ortiz"]
  expect_maria_stuck(tab)
}

test "a line that says someone was not admitted is unread" {
  tab = open_morning(five_people, [
    "9:00:00 Maria Ortiz is waiting to be admitted",
    "9:04:00 Maria Ortiz was not admitted",
  ])

  expect open_lines(tab)
    == ["Line 3: This doesn't say that someone joined, was admitted, was moved or left."]
  go(tab, "Identify")
  expect tab.texts(css(".device h4")) == ["Amara Okafor", "Maria Ortiz"]
  expect_maria_stuck(tab)
  expect figures_of(tab, "Alma Reyes") == unresolved
}

test "a stay is in the waiting room if its row says so under any heading" {
  log = """
    Name,Join Time,Leave Time,Status
    Amara Okafor,8:55,10:00,In meeting
    Maria Ortiz,9:00,9:12,In waiting room
    Maria Ortiz,9:12,9:30,In meeting
    """
  tab = open_with(log, two_calls, five_people)
  notes = tab.texts(css(".finding"))
  expect figures_of(tab, "Maria Ortiz") == "Present in part, 8m 00s"
  expect tab.texts(css(".remark")) == ["In the waiting room, 7m 00s: 9:05:00–9:12:00"]
  expect notes.is_empty() and tab.count(css(".notice:not(.kept-waiting)")) == 0
}

test "an event is in the waiting room if its row says so under any heading" {
  log = """
    Time,Name,Event,Details
    8:55,Amara Okafor,Joined,Meeting
    9:00,Maria Ortiz,Joined,Waiting room
    9:30,Maria Ortiz,Left,Waiting room
    10:00,Amara Okafor,Left,Meeting
    """
  tab = open_with(log, two_calls, five_people)
  expect_maria_stuck(tab)
  expect figures_of(tab, "Alma Reyes") == absent
}

test "a table that never shows the waiting room is cautioned in every form, and allows an absence" {
  log = """
    Exported by the clerk
    Time,Name,Event
    8:55,Amara Okafor,Joined
    9:00,Maria Ortiz,Joined
    9:30,Maria Ortiz,Left
    10:00,Amara Okafor,Left
    """
  tab = open_with(log, two_calls, five_people)
  tab.click("Set aside line 1")
  expect figures_of(tab, "Maria Ortiz") == present
  expect figures_of(tab, "Alma Reyes") == absent
  cautions: List<Text> = [
    "This log can't tell waiting from attending, since a table in it never shows the waiting room.",
    "Drawn up without 1 line of the log that the clerk set aside.",
  ]

  expect tab.texts(css(".notice p")) == cautions + cautions
  tab.click("Copy 26-CV-0113 as text")
  expect tab.copied()?.ends_with(cautions.join("\n")) == true
  expect csv_cautions(tab) == List.filled(7, cautions.join(" "))
}

test "the clerk is asked about someone who reconnects from the waiting room" {
  (room, maria) = each(("Waiting room", stuck), ("Hearing", present))
  tab = open_morning(five_people, [
    "8:58:00 Maria Ortiz joined the waiting room",
    "9:03:00 Maria Ortiz disconnected",
    "9:03:30 Maria Ortiz reconnected",
  ])

  expect_maria_stuck(tab)
  expect figures_of(tab, "Alma Reyes") == unresolved
  expect questions(tab) == ["Line 4"]
  expect tab.texts(css(".to-do")) == ["1 to check", "1 kept waiting"]
  answer(tab, room)
  for _ in 0..2 {
    expect questions(tab).is_empty()
    expect (figures_of(tab, "Maria Ortiz"), figures_of(tab, "Alma Reyes")) == (maria, absent)
    tab.reload()
  }
}

test "an admission only answers for its own connection" {
  tab = open_morning(five_people, [
    "8:58:00 Maria Ortiz joined the waiting room",
    "9:06:00 Maria Ortiz left",
    "9:06:30 Maria Ortiz rejoined",
    "9:10:00 Maria Ortiz left",
    "9:10:30 Maria Ortiz rejoined",
    "9:15:00 Maria Ortiz was admitted",
  ])

  dropouts = "2 dropouts, 1m 00s: 9:06:00–9:06:30, 9:10:00–9:10:30"
  expect figures_of(tab, "Maria Ortiz") == "Present in part, 5m 00s"
  expect tab.texts(css(".remark"))
    == ["In the waiting room, 9m 00s: 9:05:00–9:06:00, 9:06:30–9:10:00, 9:10:30–9:15:00", dropouts]
  expect questions(tab) == ["Line 4"]
  answer(tab, "Hearing")
  expect figures_of(tab, "Maria Ortiz") == "Present in part, 8m 30s"
  expect tab.texts(css(".remark"))
    == ["In the waiting room, 5m 30s: 9:05:00–9:06:00, 9:10:30–9:15:00", dropouts]
}

test "if one person's plain join meant waiting, the clerk is asked about another's" {
  tab = open_morning(five_people, [
    "9:00:00 Dana Whitfield joined",
    "9:01:00 Maria Ortiz joined",
    "9:04:00 Dana Whitfield was admitted",
    "9:25:00 Maria Ortiz left",
  ])

  expect_maria_stuck(tab)
  expect figures_of(tab, "Dana Whitfield") == present
  expect figures_of(tab, "Amara Okafor") == present
  expect questions(tab) == ["Line 3"]
}

test "with nothing to suggest otherwise, a plain join is in the hearing" {
  tab = open_morning(five_people, ["9:01:00 Maria Ortiz joined", "9:25:00 Maria Ortiz left"])
  expect questions(tab).is_empty()
  expect figures_of(tab, "Maria Ortiz") == present
}

test "a plain join from the waiting room is an admission, and a rejoin after it is in the hearing" {
  tab = open_morning(five_people, [
    "8:58:00 Maria Ortiz joined the waiting room",
    "9:04:00 Maria Ortiz joined",
    "9:08:00 Maria Ortiz left (network error)",
    "9:08:30 Maria Ortiz rejoined",
  ])

  expect questions(tab).is_empty()
  expect figures_of(tab, "Maria Ortiz") == "Present, with dropouts, 14m 30s"
  expect tab.texts(css(".remark")) == ["1 dropout, 30s: 9:08:00–9:08:30"]
}

test "the clerk is asked which of two devices with one name took a new one" {
  tab = open_morning(five_people, [
    "9:00:00 iPad joined the meeting",
    "9:01:00 iPad joined the waiting room",
    "9:06:00 iPad renamed to Maria Ortiz",
    "9:25:00 iPad left",
    "9:25:00 Maria Ortiz left",
  ])

  expect open_lines(tab) == [
    "Line 4: Which room is “Maria Ortiz” in? This doesn't say, and there's a device called “iPad” in each. It counts as waiting until you answer.",
  ]
  expect_maria_stuck(tab)
  answer(tab, "Hearing")
  expect questions(tab).is_empty()
  expect figures_of(tab, "Maria Ortiz") == present
}

test "the clerk is asked which of two devices with one name left" {
  tab = open_morning(five_people, [
    "9:00:00 Maria Ortiz joined the meeting",
    "9:01:00 Maria Ortiz joined the waiting room",
    "9:02:00 Maria Ortiz left",
    "9:25:00 Maria Ortiz left",
  ])

  expect open_lines(tab) == [
    "Line 4: Which room did “Maria Ortiz” leave? This doesn't say, and there's a device with that name in each. It counts as the hearing until you answer.",
  ]
  expect_maria_stuck(tab)
  answer(tab, "Waiting room")
  expect questions(tab).is_empty()
  expect figures_of(tab, "Maria Ortiz") == present
}

test "a row's “In Waiting Room” counts, though another column names its room" {
  rows = ["Name,Joined,Left,Room,In Waiting Room", "Maria Ortiz,9:00,9:30,Courtroom,Yes"]
  expect_maria_stuck(open_with(rows.join("\n"), two_calls, five_people))
}

test "the clerk is asked about a row that speaks of waiting in other words" {
  rows = ["Name,Joined,Left,Status", "Alma Reyes,8:00,8:01,Lobby", "Maria Ortiz,9:00,9:30,Waiting"]
  tab = open_with(rows.join("\n"), two_calls, five_people)
  expect open_lines(tab) == [
    "Line 3: Which room is “Maria Ortiz” in? This doesn't say, and a cell has “Waiting”. It counts as waiting until you answer.",
  ]
  expect_maria_stuck(tab)
  answer(tab, "Hearing")
  expect figures_of(tab, "Maria Ortiz") == present
}

test "a double click doesn't let the next person in too" {
  tab = open_morning(five_people, [
    "8:58 Dana Whitfield joined the waiting room\n8:58 Maria Ortiz joined the waiting room",
    "9:03 Dana Whitfield disconnected\n9:03 Maria Ortiz disconnected",
    "9:04 Dana Whitfield reconnected\n9:04 Maria Ortiz reconnected",
  ])

  go(tab, "Paste")
  tab.double_click(css(".finding:first-child button", text: "Hearing"))
  expect figures_of(tab, "Dana Whitfield") == present
  expect_maria_stuck(tab)
}

test "a row whose event is “Admitted” is an admission, though its cell says “Waiting room”" {
  log = """
    Time,Name,Event,Location
    8:55,Amara Okafor,Joined,Meeting
    9:00,Maria Ortiz,Joined,Waiting room
    9:08,Maria Ortiz,Admitted,Waiting room
    9:30,Maria Ortiz,Left,Meeting
    10:00,Amara Okafor,Left,Meeting
    """
  tab = open_with(log, one_call, three_people)
  expect questions(tab).is_empty()
  expect figures(tab, sheet: 0) == ["Present in part, 12m 00s", absent]
  expect tab.texts(css(".remark")) == ["In the waiting room, 3m 00s: 9:05:00–9:08:00"]
}

const comes_back = """
  9:01:00 Maria Ortiz was admitted
  9:08:00 Maria Ortiz left
  9:09:00 Maria Ortiz joined
  """

test "where “joined” means waiting, the clerk is asked about a rejoin that's never admitted" {
  set_time_limit(120s)
  tab = open_morning(four_people, ["9:00:00 Maria Ortiz joined", comes_back])
  expect questions(tab) == ["Line 5"]
  expect figures(tab, sheet: 0) == ["Present in part, 3m 00s", unresolved]
  expect tab.texts(css("tr:has(.waited) .who b")) == ["Maria Ortiz"]
  expect tab.texts(css(".remark"))
    == ["In the waiting room, 11m 00s: 9:09:00–9:20:00", "1 dropout, 1m 00s: 9:08:00–9:09:00"]
  answer(tab, "Hearing")
  expect figures(tab, sheet: 0) == ["Present, with dropouts, 14m 00s", absent]
}

test "where the log names the waiting room, that rejoin is in the hearing" {
  set_time_limit(120s)
  tab = open_morning(four_people, ["9:00:00 Maria Ortiz joined the waiting room", comes_back])
  expect questions(tab).is_empty()
  expect figures(tab, sheet: 0) == ["Present, with dropouts, 14m 00s", absent]
}

test "the clerk is asked about someone who “joined” and is then still waiting" {
  tab = open_morning(four_people, [
    "9:00:00 Maria Ortiz joined",
    "9:30:00 Maria Ortiz is still waiting to be admitted",
  ])

  expect questions(tab) == ["Line 2"]
  expect figures(tab, sheet: 0) == [stuck, unresolved]
  expect tab.texts(css(".remark")) == ["In the waiting room, 15m 00s: 9:05:00–9:20:00"]
  answer(tab, "Hearing")
  expect figures(tab, sheet: 0) == [present, absent]
}

test "someone who returns from a breakout was present before it" {
  arrival = "9:00:00 Maria Ortiz {each("joined the meeting", "joined")}"
  tab = open_morning(four_people, [arrival, "9:25:00 Maria Ortiz returned to the main room"])
  expect figures(tab, sheet: 0) == [present, absent]
  expect questions(tab).is_empty()
}

test "someone who returns from the waiting room is admitted" {
  tab = open_morning(four_people, [
    "9:00:00 Maria Ortiz joined the waiting room",
    "9:10:00 Maria Ortiz returned to the main room",
  ])

  expect figures(tab, sheet: 0) == ["Present in part, 10m 00s", absent]
  expect tab.texts(css("tr:has(.waited) .who b")) == ["Maria Ortiz"]
  expect tab.texts(css(".remark")) == ["In the waiting room, 5m 00s: 9:05:00–9:10:00"]
}
