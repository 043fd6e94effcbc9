// A judge may enter a default from a sheet. These go from the pasted texts to the sheet, for the
// ways in which one could mislead them.
import test_tabs { BrowserTab, css, open_tab }
import ./steps {
  absent, answer, choose, csv_cautions, figures, figures_of, five_people, four_people, go,
  morning_log, one_call, open_lines, open_morning, open_saved, open_with, present, questions,
  retype, saved_with, stuck, three_people, unresolved, verdicts,
}

with test_tabs

test "a row whose event is “Admitted” is an admission, though its cell says “Waiting room”" {
  log = """
    Time,Name,Event,Location
    8:55,Amara Okafor,Joined,Meeting
    9:00,Maria Ortiz,Joined,Waiting room
    9:08,Maria Ortiz,Admitted,Waiting room
    9:30,Maria Ortiz,Left,Meeting
    10:00,Amara Okafor,Left,Meeting
    """
  tab = open_with(log, one_call, three_people)
  expect questions(tab).is_empty()
  expect figures(tab, sheet: 0) == ["Present in part, 12m 00s", absent]
  expect tab.texts(css(".remark")) == ["In the waiting room, 3m 00s: 9:05:00–9:08:00"]
}

const comes_back = """
  9:01:00 Maria Ortiz was admitted
  9:08:00 Maria Ortiz left
  9:09:00 Maria Ortiz joined
  """

test "where “joined” means waiting, the clerk is asked about a rejoin that's never admitted" {
  tab = open_morning(four_people, ["9:00:00 Maria Ortiz joined", comes_back])
  expect questions(tab) == ["Line 5"]
  expect figures(tab, sheet: 0) == ["Present in part, 3m 00s", unresolved]
  expect tab.texts(css("tr:has(.waited) .who b")) == ["Maria Ortiz"]
  expect tab.texts(css(".remark"))
    == ["In the waiting room, 11m 00s: 9:09:00–9:20:00", "1 dropout, 1m 00s: 9:08:00–9:09:00"]
  answer(tab, "Hearing")
  expect figures(tab, sheet: 0) == ["Present, with dropouts, 14m 00s", absent]
}

test "where the log names the waiting room, that rejoin is in the hearing" {
  tab = open_morning(four_people, ["9:00:00 Maria Ortiz joined the waiting room", comes_back])
  expect questions(tab).is_empty()
  expect figures(tab, sheet: 0) == ["Present, with dropouts, 14m 00s", absent]
}

test "the clerk is asked about someone who “joined” and is then still waiting" {
  tab = open_morning(four_people, [
    "9:00:00 Maria Ortiz joined",
    "9:30:00 Maria Ortiz is still waiting to be admitted",
  ])

  expect questions(tab) == ["Line 2"]
  expect figures(tab, sheet: 0) == [stuck, unresolved]
  expect tab.texts(css(".remark")) == ["In the waiting room, 15m 00s: 9:05:00–9:20:00"]
  answer(tab, "Hearing")
  expect figures(tab, sheet: 0) == [present, absent]
}

fn open_until(end: Str) -> BrowserTab {
  open_with("8:55:00 Amara Okafor joined the meeting\n{end} Meeting ended", one_call, three_people)
}

test "nobody is absent if the meeting ended before the call's last two minutes" {
  tab = open_until(each("9:05:10", "9:18:00"))
  expect figures(tab, sheet: 0) == [unresolved, unresolved]
  expect tab.texts(css(".notice p")) == [
    "Nobody is marked absent, since the log's meeting wasn't running in the last two minutes of a call of this case.",
  ]
}

test "a meeting that runs a second into those two minutes allows an absence" {
  tab = open_until("9:18:01")
  expect figures(tab, sheet: 0) == [absent, absent]
  expect tab.count(css(".notice")) == 0
}

fn open_renamed(first_name: Str, list: Str) -> BrowserTab {
  open_morning(
    list,
    ["9:00:00 {first_name} joined the meeting", "9:22:00 {first_name} renamed to Maria Ortiz"],
    calls: one_call,
  )
}

test "a device that may have changed hands is left to the clerk, who can share it" {
  tab = open_renamed("Ms. Reyes", three_people)
  expect figures(tab, sheet: 0) == [unresolved, unresolved]
  go(tab, "Identify")
  expect tab.texts(css("[aria-label='For you to decide'] h4")) == ["Ms. Reyes → Maria Ortiz"]
  expect tab.texts(css(".suggestion b")) == ["Maria Ortiz?", "Alma Reyes?"]
  tab.click("Ms. Reyes → Maria Ortiz is Maria Ortiz")
  choose(tab, "Ms. Reyes → Maria Ortiz", "alma", "Alma Reyes")
  expect figures(tab, sheet: 0) == [present, present]
}

test "a device whose earlier name fits its owner is linked, though it fits someone else too" {
  tab = open_renamed("Maria's iPhone", "{three_people}\nMaria Lopez, Witness, 26-CV-0113")
  expect figures(tab, sheet: 0) == [present, absent, absent]
}

fn add_witness(tab: BrowserTab, name: Str) {
  go(tab, "Paste")
  tab.type(
    "Expected participants",
    "{tab.value("Expected participants")}\n{name}, Witness, 26-CV-0113",
  )
}

fn rule_out(tab: BrowserTab, device: Str) {
  go(tab, "Identify")
  tab.click("{device} is not a participant")
}

test "“Not a participant” lapses when the caller points to someone new, and can be said again" {
  set_time_limit(120s)
  tab = open_morning(three_people, ["9:00:00 Bobby's Galaxy joined the meeting"], calls: one_call)
  rule_out(tab, "Bobby's Galaxy")
  expect figures(tab, sheet: 0) == [absent, absent]
  add_witness(tab, "Linh Nguyen")
  expect figures(tab, sheet: 0) == List.filled(3, absent)
  add_witness(tab, "Robert Baptiste")
  expect figures(tab, sheet: 0) == List.filled(4, unresolved)
  go(tab, "Identify")
  expect tab.texts(css(".unknown h4")) == ["Bobby's Galaxy"]
  rule_out(tab, "Bobby's Galaxy")
  expect figures(tab, sheet: 0) == List.filled(4, absent)
  tab.reload()
  expect figures(tab, sheet: 0) == List.filled(4, absent)
}

test "it also lapses when someone who was only suggested becomes a sure match" {
  set_time_limit(120s)
  tab = open_morning(five_people, ["9:00:00 Bobby's Galaxy joined the meeting"])
  go(tab, "Identify")
  expect tab.texts(css(".suggestion b")) == ["Robert Baptiste?"]
  rule_out(tab, "Bobby's Galaxy")
  expect figures(tab, sheet: 1)[1] == absent
  retype(tab, "Expected participants", "{five_people}, Bobby's Galaxy")
  expect figures(tab, sheet: 1)[1] == present
  rule_out(tab, "Bobby's Galaxy")
  expect figures(tab, sheet: 1)[1] == absent
}

// Such a decision doesn't say whom the caller pointed to.
test "an older page's “Not a participant” stands if the caller points to nobody" {
  (device, alma) = each(("iPad", absent), ("Ms. Reyes", unresolved))
  log = "9:00 {device} joined\n10:00 Meeting ended"
  decisions = `{"DEVICE@32400#1":{"identity":"bystander"}}`.replace("DEVICE", device)
  tab = open_saved(saved_with(log, one_call, three_people, decisions))
  expect figures(tab, sheet: 0) == [alma, alma]
}

// Expects these cautions and no others on the screen, in print, as text and on each row of the CSV.
fn expect_cautions(tab: BrowserTab, cautions: [Text]) {
  go(tab, "Sheets")
  expect tab.texts(css(".notice p")) == cautions
  tab.click("Copy 26-CV-0113 as text")
  expect tab.copied()?.ends_with("\n\n{cautions.join("\n")}") == true
  expect csv_cautions(tab) == List.filled(verdicts(tab, sheet: 0).size, cautions.join(" "))
  tab.set_printing(true)
  expect tab.texts(css(".notice p")) == cautions
  tab.set_printing(false)
}

test "slips in the calls and the list are on the sheet, and allow an absence" {
  list = three_people.replace("Defendant, 26-CV-0113", "Defendant, 26-CV-0131")
  log = morning_log(["9:00:00 Maria Ortiz joined the waiting room"])
  tab = open_with(log, one_call, "{list}\n, Clerk\n# Bo Li")
  tab.click("Set aside line 4")
  tab.type("Case calls", "{one_call}\nRecess")
  tab.click("Set aside line 2")
  expect figures_of(tab, "Alma Reyes") == absent
  expect_cautions(tab, [
    "26-CV-0131 is on the list but wasn't called.",
    "1 line of the calls and 2 of the list were set aside.",
  ])
}

const afternoon_call = "3:55-4:10, 26-CV-0113"

test "a log in UTC doesn't make someone absent from the afternoon case that they attended" {
  log = """
    14:00:00 UTC Amara Okafor joined the meeting
    20:50:00 UTC Maria Ortiz joined the meeting
    22:00:00 UTC Meeting ended
    """
  tab = open_with(log, afternoon_call, three_people)
  expect figures(tab, sheet: 0) == [unresolved, unresolved]
}

const log_in_utc = """
  2027-01-08T23:00:00Z Amara Okafor joined the meeting
  2027-01-08T23:50:00Z Maria Ortiz joined the meeting
  2027-01-09T00:30:00Z Meeting ended
  """

const clock_question = "This log has times in UTC. How far is the court's clock ahead or behind? Nothing in the log counts until you answer."

fn set_clock(tab: BrowserTab, hours: Str, minutes: Str, way: Str) {
  go(tab, "Paste")
  tab.type("Hours", hours)
  tab.type("Minutes", minutes)
  tab.type("Ahead or behind", way)
  tab.click("Move the times")
}

test "a log in UTC is moved to the court's clock, by an answer that's kept and can be changed" {
  set_time_limit(120s)
  tab = open_with(log_in_utc, afternoon_call, three_people)
  expect open_lines(tab) == [clock_question]
  expect figures(tab, sheet: 0) == [unresolved, unresolved]
  expect tab.texts(css(".notice p")) == [
    "Nobody is marked absent until the clerk says how far the court's clock is from the log's, which is in UTC.",
  ]
  set_clock(tab, "8", "", "behind UTC")
  moved = "The log's times were moved back 8 hours, wherever they were marked as UTC."
  for _ in 0..2 {
    expect open_lines(tab).is_empty()
    expect (tab.texts(css(".finding p")), tab.value("Hours")) == ([moved], "8")
    expect figures(tab, sheet: 0) == [present, absent]
    tab.reload()
  }

  expect_cautions(tab, [moved])
  set_clock(tab, "7", "40", "behind UTC")
  expect figures(tab, sheet: 0) == [absent, absent]
  expect tab.texts(css(".notice p"))
    == ["The log's times were moved back 7 hours 40 minutes, wherever they were marked as UTC."]
}

test "zero is an answer, and so is a clock that's ahead, but a blank or an hour too many isn't" {
  set_time_limit(120s)
  (hour, hours, minutes, caution) = each(
    (
      "15:50",
      "0",
      "",
      "The log's times weren't moved, since the court's clock is 0 hours from UTC.",
    ),
    (
      "10:20",
      "5",
      "30",
      "The log's times were moved forward 5 hours 30 minutes, wherever they were marked as UTC.",
    ),
  )

  tab = open_with(
    "{hour} GMT Maria Ortiz joined\n16:30 Meeting ended",
    afternoon_call,
    three_people,
  )
  expect tab.is_disabled("Move the times")
  set_clock(tab, "24", "0", "ahead of UTC")
  expect tab.texts(css(".finding.open > p")) == [clock_question]
  set_clock(tab, hours, minutes, "ahead of UTC")
  tab.reload()
  expect figures(tab, sheet: 0) == [present, absent]
  expect tab.texts(css(".notice p")) == [caution]
}

test "a new answer in one tab shows in another, and keeps the decisions about callers" {
  set_time_limit(120s)
  first = open_with(log_in_utc.replace("Maria Ortiz", "iPad"), afternoon_call, three_people)
  set_clock(first, "8", "", "behind UTC")
  second = open_tab("/")
  rule_out(first, "iPad")
  set_clock(first, "7", "50", "behind UTC")
  expect [second.value("Hours"), second.value("Minutes")] == ["7", "50"]
  expect figures(second, sheet: 0) == [absent, absent]
}

test "a log with any other zone is on the court's clock" {
  log = """
    2027-01-08T15:00:00Z Amara Okafor joined the meeting
    2027-01-08T15:50:00Z Maria Ortiz joined the meeting
    2027-01-08T16:30:00Z Meeting ended
    """
  tab = open_with(log.replace("Z", each("-05:00", " EST")), afternoon_call, three_people)
  expect tab.count(css(".finding")) == 0
  expect figures(tab, sheet: 0) == [present, absent]
  expect tab.count(css(".notice")) == 0
}
