// People who are let in as their case is called.
import test_tabs { BrowserTab, css }
import ./steps {
  copied_sheet, csv_columns, figures, five_people, open_morning, present, record_times, retype,
  stuck, two_calls,
}

with test_tabs

const maria_waits = "9:00:00 Maria Ortiz joined the waiting room"
const maria_is_admitted = "9:05:35 Maria Ortiz was admitted"

fn remarks(tab: BrowserTab) -> List<Text> { tab.texts(css("#sheet-0 .remark")) }

fn cautions(tab: BrowserTab) -> List<Text> { tab.texts(css("#sheet-0 .notice p")) }

fn highlighted(tab: BrowserTab) -> List<Text> { tab.texts(css("tr:has(.waited) .who b")) }

// The counts in the list of cases and on the stage's tab.
fn kept_waiting(tab: BrowserTab) -> List<Text> {
  tab.texts(css(".flags .badge, .to-do")).filter(it => it.ends_with("kept waiting"))
}

fn waited(name: Str, length: Str, ending: Str = "") -> Text {
  "{name} was in the waiting room for {length} while this case was heard{ending}."
}

test "someone who comes in during the first minute is plain Present, with one remark in every form" {
  tab = open_morning(five_people, [
    maria_waits,
    "9:05:00 Dana Whitfield joined the meeting",
    maria_is_admitted,
    "9:05:59 Alma Reyes joined the meeting",
  ])

  for is_printing in [true, false] {
    tab.set_printing(is_printing)
    expect figures(tab, sheet: 0) == [present, "Present, 14m 25s", "Present, 14m 01s"]
    expect remarks(tab) == ["On time, from 9:05:35", "On time, from 9:05:59"]
    expect highlighted(tab).is_empty() and cautions(tab).is_empty()
  }

  expect kept_waiting(tab).is_empty()
  expect tab.attribute(css("#sheet-0 .strip .mark-waiting"), "data-tip")
    == "In the waiting room 9:05:00–9:05:35 (35s)"
  expect copied_sheet(tab, "26-CV-0113").ends_with("""
    Dana Whitfield, Counsel: Present, attended 15m 00s
    Maria Ortiz, Defendant: Present, attended 14m 25s
      On time, from 9:05:35
    Alma Reyes, Witness: Present, attended 14m 01s
      On time, from 9:05:59
    """)
  expect csv_columns(tab, [
    "Appearance (draft)", "Seconds attended", "Seconds in waiting room", "Seconds not connected",
    "Remarks", "Cautions",
  ])[1..4]
    == [
      "Present|900|0|0||",
      "Present|865|35|0|On time, from 9:05:35|",
      "Present|841|0|59|On time, from 9:05:59|",
    ]
}

test "a whole minute is too late, and someone who is never let in is highlighted for any wait" {
  tab = open_morning(five_people, [
    maria_waits,
    "9:00:00 Alma Reyes joined the waiting room",
    "9:05:30 Alma Reyes left",
    "9:06:00 Maria Ortiz was admitted",
  ])

  expect figures(tab, sheet: 0)[1..] == ["Present in part, 14m 00s", stuck]
  expect highlighted(tab) == ["Maria Ortiz", "Alma Reyes"]
  expect cautions(tab) == [
    waited("Maria Ortiz", "1m 00s"),
    waited("Alma Reyes", "30s", ending: ", and attended none of it"),
  ]
  expect kept_waiting(tab) == ["2 kept waiting", "2 kept waiting"]
}

test "waiting after they first came in still counts, even in the first minute" {
  tab = open_morning(five_people, [
    maria_waits,
    "9:00:00 Alma Reyes joined the meeting",
    "9:05:10 Alma Reyes was moved to the waiting room",
    maria_is_admitted,
    "9:05:40 Alma Reyes was admitted",
    "9:10:00 Maria Ortiz was moved to the waiting room",
    "9:12:00 Maria Ortiz was admitted",
  ])

  expect figures(tab, sheet: 0)[1..] == ["Present in part, 12m 25s", "Present in part, 14m 30s"]
  expect highlighted(tab) == ["Maria Ortiz", "Alma Reyes"]
  expect cautions(tab) == [waited("Maria Ortiz", "2m 00s"), waited("Alma Reyes", "30s")]
  expect remarks(tab) == [
    "On time, from 9:05:35",
    "In the waiting room, 2m 00s: 9:10:00–9:12:00",
    "In the waiting room, 30s: 9:05:10–9:05:40",
  ]
  expect csv_columns(tab, ["Seconds in waiting room"])[2..4] == ["155", "30"]
}

test "leaving early is still held against someone who was on time" {
  tab = open_morning(five_people, [maria_waits, maria_is_admitted, "9:19:30 Maria Ortiz left"])
  expect figures(tab, sheet: 0)[1] == "Present in part, 13m 55s" and highlighted(tab).is_empty()
  expect remarks(tab) == ["On time, from 9:05:35", "Not connected, 30s: 9:19:30–9:20:00"]
}

test "each call has its own first minute, unless it's shorter than two" {
  set_time_limit(120s)
  tab = open_morning(five_people, [
    maria_waits,
    maria_is_admitted,
    "9:21:00 Maria Ortiz was moved to the waiting room",
    "9:45:20 Maria Ortiz was admitted",
  ])

  for (end, attended) in [("9:50", "19m 05s"), ("9:47", "16m 05s")] {
    retype(tab, "Case calls", "{two_calls}\n9:45-{end}, 26-CV-0113")
    expect figures(tab, sheet: 0)[1] == "Present, {attended}" and highlighted(tab).is_empty()
    expect remarks(tab) == ["On time, from 9:05:35 and from 9:45:20"]
  }

  retype(tab, "Case calls", "{two_calls}\n9:45-9:46, 26-CV-0113")
  expect figures(tab, sheet: 0)[1] == "Present in part, 15m 05s"
    and highlighted(tab) == ["Maria Ortiz"]
  expect cautions(tab) == [waited("Maria Ortiz", "20s")]
  expect remarks(tab) == ["On time, from 9:05:35", "In the waiting room, 20s: 9:45:00–9:45:20"]
}

test "someone can be on time in the courtroom" {
  tab = open_morning(five_people, [])
  record_times(tab, "Alma Reyes", "9:05:30", "9:20")
  expect figures(tab, sheet: 0)[2] == "Present, 14m 30s"
  expect remarks(tab) == [
    "On time, from 9:05:30",
    "In the courtroom, as entered by the clerk, 14m 30s: 9:05:30–9:20:00",
  ]
}
