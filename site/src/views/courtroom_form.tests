import test_tabs { css }
import ./steps {
  absent, copied_sheet, csv_columns, figures, five_people, four_people, open_morning, present,
  record, record_times, remove_entry, retype, two_calls,
}

with test_tabs

test "an entry for a whole case, or for all of them, follows the calls until it's removed" {
  tab = open_morning(five_people, [])
  record(tab, "Dana Whitfield", choice: "For all of their cases")
  record(tab, "Maria Ortiz")
  expect figures(tab, sheet: 0) == [present, present, absent]
  expect figures(tab, sheet: 1) == [present, absent]
  expect csv_columns(tab, ["Participant", "Seconds attended", "Seconds in courtroom"])[..4]
    == ["Amara Okafor|900|0", "Dana Whitfield|900|900", "Maria Ortiz|900|900", "Alma Reyes|0|0"]
  tab.reload()
  retype(tab, "Case calls", two_calls.replace("9:20", "9:22"))
  expect figures(tab, sheet: 0) == ["Present, 17m 00s", "Present, 17m 00s", absent]
  remove_entry(tab, "Maria Ortiz", "for the whole of 26-CV-0113")
  expect figures(tab, sheet: 0) == ["Present, 17m 00s", absent, absent]
}

test "entries combine with the log second by second, and make no dropout" {
  set_time_limit(120s)
  tab = open_morning(five_people, [
    "9:10:00 Maria Ortiz joined the meeting",
    "9:14:00 Maria Ortiz left",
    "9:15:00 Maria Ortiz joined the meeting",
  ])

  dropout = "1 dropout, 1m 00s: 9:14:00–9:15:00"
  record_times(tab, "Maria Ortiz", "9:00", "9:08")
  expect figures(tab, sheet: 0)[1] == "Present in part, 12m 00s"
  expect tab.texts(css("#sheet-0 .remark")) == [
    "In the courtroom, as entered by the clerk, 3m 00s: 9:05:00–9:08:00",
    dropout,
    "Not connected, 2m 00s: 9:08:00–9:10:00",
  ]
  record_times(tab, "Maria Ortiz", "9:07", "9:12")
  expect figures(tab, sheet: 0)[1] == "Present, with dropouts, 14m 00s"
  expect tab.texts(css("#sheet-0 .remark"))
    == ["In the courtroom, as entered by the clerk, 7m 00s: 9:05:00–9:12:00", dropout]
  record_times(tab, "Maria Ortiz", "9:12", "9:12")
  expect tab.texts(css(".refusal")) == ["The end has to be after the start."]
  expect tab.texts(css(".entries span")) == ["Recorded for 9:00–9:08", "Recorded for 9:07–9:12"]
  tab.click("Close")
  expect tab.count(css(".notice")) == 0
  record(tab, "Maria Ortiz")
  expect figures(tab, sheet: 0)[1] == present
  expect tab.texts(css(".notice p"))
    == ["Maria Ortiz is recorded in the courtroom, and the entry covers 1m 00s of dropout."]
  record_times(tab, "Dana Whitfield", "9:15", "9:30")
  expect [figures(tab, sheet: 0)[0], figures(tab, sheet: 1)[0]]
    == List.filled(2, "Present in part, 5m 00s")
}

test "waiting that an entry covers is a caution, and every form says which time was entered" {
  set_time_limit(120s)
  tab = open_morning(five_people, ["9:00:00 Maria Ortiz joined the waiting room"])
  record_times(tab, "Maria Ortiz", "9:11", "9:20")
  cautions: List<Text> = [
    "Maria Ortiz was in the waiting room for 6m 00s while this case was heard.",
    "Maria Ortiz is recorded in the courtroom for 9m 00s that the log has in the waiting room.",
  ]

  remarks: List<Text> = [
    "In the courtroom, as entered by the clerk, 9m 00s: 9:11:00–9:20:00",
    "In the waiting room, 6m 00s: 9:05:00–9:11:00",
  ]

  for is_printing in [true, false] {
    tab.set_printing(is_printing)
    expect figures(tab, sheet: 0)[1] == "Present in part, 9m 00s"
    expect tab.texts(css("tr:has(.waited) .who b")) == ["Maria Ortiz"]
    expect (tab.texts(css(".notice p")), tab.texts(css("#sheet-0 .remark"))) == (cautions, remarks)
    expect tab.count(css(".strip .mark-courtroom")) == 1
    expect tab.is_visible("Maria Ortiz in the courtroom, 26-CV-0113") != is_printing
  }

  text = copied_sheet(tab, "26-CV-0113")
  expect text.contains("attended 9m 00s\n  {remarks.join("\n  ")}\n")
    and text.ends_with(cautions.join("\n"))
  expect csv_columns(tab, ["Seconds in waiting room", "Remarks", "Cautions"])[2]
    == "360|{remarks.join("; ")}|{cautions.join(" ")}"
  record(tab, "Maria Ortiz")
  expect figures(tab, sheet: 0)[1] == present
  expect tab.count(css(".waited, .kept-waiting")) == 0
  expect tab.texts(css(".notice p")) == [cautions[1].replace("9m", "15m")]
}

test "times outside a person's cases count for nothing, and a double click removes one entry" {
  set_time_limit(120s)
  tab = open_morning(five_people, [])
  record_times(tab, "Maria Ortiz", "9:05", "9:10")
  record_times(tab, "Maria Ortiz", "9:25", "9:30")
  tab.click("Maria Ortiz in the courtroom, 26-CV-0113")
  tab.double_click("Remove the entry for 9:05–9:10")
  expect tab.texts(css(".entries span")) == ["Recorded for 9:25–9:30, which is outside their cases"]
  expect figures(tab, sheet: 0)[1] == absent
}

test "an entry for a whole case counts in another of theirs whose call overlaps it" {
  list = four_people.replace_first("0113", "0113; 26-CV-0127")
  tab = open_morning(list, [], calls: "9:05-9:20, 26-CV-0113\n9:15-9:30, 26-CV-0127")
  record(tab, "Maria Ortiz")
  expect figures(tab) == [present, absent, "Present in part, 5m 00s", absent]
  expect tab.texts(css("#sheet-1 .remark")) == [
    "In the courtroom, as entered by the clerk, 5m 00s: 9:15:00–9:20:00",
    "Not connected, 10m 00s: 9:20:00–9:30:00",
  ]
}
