import test_tabs { BrowserTab, css }
import ./steps {
  figures_of, five_people, four_people, go, morning_log, open_example, open_morning, open_with,
  paste, record, record_times, two_calls, verdicts,
}

with test_tabs

fn column(tab: BrowserTab, selector: Str) -> List<Text> {
  cells = tab.texts(css(".track {selector}"))
  names = tab.texts(css(".track .name b"))
  List.filled_by(names.size, i => "{names[i]}: {cells[i]}")
}

test "the steps take Dana's total down to her time in the hearing" {
  tab = open_example()
  go(tab, "Timeline")
  for (step, total) in [
    ("As logged", "34m 20s"),
    ("Link devices", "45m 38s"),
    ("Separate waiting", "40m 37s"),
    ("Combine overlaps", "31m 21s"),
  ] {
    tab.click(step)
    expect column(tab, ".total")[1] == "Dana Whitfield: {total}"
    expect tab.count(css(".strip .mark-dropout")) == 0
  }

  tab.click("Mark dropouts")
  expect tab.count(css(".strip .mark-dropout")) == 8
}

test "one case shows the totals on its sheet, and where everyone was at any second" {
  tab = open_example()
  go(tab, "Timeline")
  tab.click(css(".calls button", text: "26-CV-0113"))
  expect column(tab, ".total") == [
    "Amara Okafor: 16m 00s",
    "Dana Whitfield: 16m 00s",
    "Maria Ortiz: 13m 33s",
    "Sofía Marín: 16m 00s",
    "Bobby's Galaxy: 0s",
  ]

  tab.type("Moment", "{9 * 3600 + 18 * 60}")
  expect tab.texts(css(".moment")) == ["At 9:18:00"]
  expect tab.texts(css(".now")) == [
    "In the hearing",
    "In the hearing",
    "Short dropout",
    "In the hearing",
    "In the waiting room",
  ]
  tab.click(css(".calls button", text: "26-CV-0113"))
  expect tab.count(css(".track")) == 16
}

test "a case's band, a connection's bar, the axis and the cursor line up" {
  tab = open_with("9:10 Al joined\n9:20 Al left", "9:10-9:20 A", "Al")
  go(tab, "Timeline")
  (band, bar) = (tab.bounding_box(css(".band")), tab.bounding_box(css(".strip .mark")))
  tick = tab.bounding_box(css(".axis span", text: "9:10"))
  expect (band.x - bar.x).abs() < 1.0 and (band.width - bar.width).abs() < 1.0
  expect (tick.x + tick.width / 2.0 - bar.x).abs() < 1.0
  tab.type("Moment", "{9 * 3600 + 20 * 60}")
  expect (tab.bounding_box(css(".cursor")).x - bar.x - bar.width).abs() < 1.0
}

test "a shorter limit changes what a gap is called, and not the time attended" {
  tab = open_example()
  go(tab, "Timeline")
  tab.type("Longest short dropout", "1 minute")
  expect verdicts(tab, sheet: 0)[2] == "Present in part"
  expect tab.texts(css("#sheet-0 .attended"))[2] == "13m 33s"
  expect tab.texts(css("#sheet-0 .remark")) == [
    "2 dropouts, 1m 05s: 9:09:44–9:10:31, 9:14:09–9:14:27",
    "Not connected, 1m 22s: 9:17:40–9:19:02",
  ]
}

test "each limit reaches the sheets, to the second" {
  gaps = [
    ("30 seconds", "9:10:30", "9:10:31"),
    ("1 minute", "9:11:00", "9:11:01"),
    ("2 minutes", "9:12:00", "9:12:01"),
    ("5 minutes", "9:15:00", "9:15:01"),
  ]

  (limit, in_time, too_late) = each(gaps)
  log = "9:00 Al joined\n9:00 Bo joined\n9:10 Al left\n9:10 Bo left\n{in_time} Al joined\n{too_late} Bo joined"
  tab = open_with("{log}\n9:30 Meeting ended", "9:00-9:30 A", "Al\nBo")
  go(tab, "Timeline")
  tab.type("Longest short dropout", limit)
  expect verdicts(tab, sheet: 0) == ["Present, with dropouts", "Present in part"]
}

test "a log of one line can be drawn" {
  tab = open_with("00:00 Al joined", "", "")
  go(tab, "Timeline")
  expect column(tab, ".total") == ["Al: 0s"]
}

test "time in the courtroom has its own color, and is counted once beside the log's" {
  tab = open_morning(five_people, ["9:10:00 Maria Ortiz joined the meeting"])
  record_times(tab, "Maria Ortiz", "9:07", "9:14")
  go(tab, "Timeline")
  tab.type("Show", "26-CV-0113")
  expect (column(tab, ".total")[2], column(tab, ".now")[2])
    == ("Maria Ortiz: 13m 00s", "Maria Ortiz: In the courtroom")
  expect tab.attribute(css(".strip .mark-courtroom"), "data-tip")
    == "In the courtroom 9:07:00–9:14:00 (7m 00s)"
  expect tab.count(css(".legend .mark-courtroom")) == 1
  tab.click("Separate waiting")
  expect column(tab, ".total")[2] == "Maria Ortiz: 10m 00s"
    and tab.count(css(".mark-courtroom")) == 0
}

test "there's a timeline of the courtroom even if nobody called in" {
  tab = open_with("9:00 Meeting started\n10:00 Meeting ended", "9:05-9:20, 26-CV-0113", "Al")
  go(tab, "Sheets")
  record(tab, "Al")
  go(tab, "Timeline")
  expect column(tab, ".total") == ["Al: 15m 00s"]
}

test "the limit outlasts a reload, and not Start over" {
  set_time_limit(120s)
  lines = [
    "9:00:00 Maria Ortiz joined the meeting",
    "9:10:00 Maria Ortiz left",
    "9:13:00 Maria Ortiz joined the meeting",
  ]

  tab = open_morning(four_people, lines)
  expect figures_of(tab, "Maria Ortiz") == "Present in part, 12m 00s"
  go(tab, "Timeline")
  tab.type("Longest short dropout", "5 minutes")
  tab.reload()
  expect figures_of(tab, "Maria Ortiz") == "Present, with dropouts, 12m 00s"
  expect tab.texts(css(".remark")) == ["1 dropout, 3m 00s: 9:10:00–9:13:00"]
  tab.click("Start over")
  tab.click("Erase it all")
  paste(tab, morning_log(lines), two_calls, four_people)
  expect figures_of(tab, "Maria Ortiz") == "Present in part, 12m 00s"
}
