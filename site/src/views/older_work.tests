// Work that earlier versions of the page saved still opens.
import test_tabs { BrowserTab, css }
import ./steps {
  absent, asked, figures, four_people, go, morning_log, one_call, open_saved, present, relist,
  retype, saved_with, standings, three_people, two_calls, unresolved,
}

with test_tabs

test "a “Not a participant” with no `pointed_to` stands if the caller points to nobody" {
  (device, alma) = each(("iPad", absent), ("Ms. Reyes", unresolved))
  log = "9:00 {device} joined\n10:00 Meeting ended"
  decisions = `{"DEVICE@32400#1":{"identity":"bystander"}}`.replace("DEVICE", device)
  tab = open_saved(saved_with(log, one_call, three_people, decisions))
  expect figures(tab, sheet: 0) == [alma, alma]
}

test "a decision with no sighting is followed through edits too" {
  marias_line = "9:00:00 Maria Ortiz joined the meeting"
  (earlier, earliest) = ("8:58 Maria Ortiz is in the lobby", "8:56 Maria Ortiz joined the lobby")
  saved_log = morning_log(if each(true, false) { [marias_line] } else { [earlier, marias_line] })
  shared = `{"identity":{"people":["maria ortiz","alma reyes"]},"matched":"maria ortiz"}`
  decisions = `{"Maria Ortiz@32400#1":SHARED}`.replace("SHARED", shared)
  tab = open_saved(saved_with(saved_log, two_calls, four_people, decisions))
  expect figures(tab, sheet: 0) == [present, present]
  retype(tab, "Connection log", morning_log([earliest, earlier, marias_line]))
  expect figures(tab, sheet: 0) == [present, present]
}

// As the page saved it before anyone could be on time. Maria was 35 seconds into her case, and
// Robert a whole minute into his.
const before_on_time: Str = embed "older_work/before_on_time.json"

test "a sheet that was signed before anyone could be on time stays signed, unless that changes it" {
  tab = open_saved(before_on_time)
  go(tab, "Sheets")
  expect standings(tab) == ["Draft", "Checked by T. Brooks"]
  expect tab.texts(css("#sheet-0 .notice p")) == ["This sheet has changed since it was signed."]
}

// As the page saved it before it read the column. Alma shares Maria's device and has a note, Sam is
// recorded in the courtroom, and the sheet is signed.
const before_date_column: Str = embed "older_work/before_date_column.json"

fn work_shown(tab: BrowserTab) -> List<Text> {
  figures(tab, sheet: 0) + tab.texts(css(".note")) + standings(tab)
}

const finished: List<Text> = [present, present, present, "Note: Sworn", "Checked by T. Brooks"]

test "work that was saved before a Date column was read is kept, for that day alone" {
  tab = open_saved(before_date_column)
  log = tab.value("Connection log")
  expect work_shown(tab) == finished
  retype(tab, "Connection log", log.replace("01-08", "01-11"))
  tab.reload()
  expect work_shown(tab) == [present, absent, absent, "Draft"]
  retype(tab, "Connection log", log)
  expect work_shown(tab) == finished
}

test "it's kept if another day's row came first, and is then set aside" {
  yesterday = `Waiting Room\n2027-01-07, Amara Okafor, 8:00:00, 8:01:00, No`
  tab = open_saved(before_date_column.replace("Waiting Room", yesterday))
  retype(tab, "Connection log", tab.value("Connection log").replace("2027-01-07", "# 2027-01-07"))
  expect work_shown(tab) == finished[..4] + ["Draft"]
}

// As the page saved it before it kept names. Maria shares Sam's device, and the first sheet is
// signed.
const before_names: Str = embed "older_work/before_names.json"

test "a decision with no names is kept, and is asked about after a correction" {
  tab = open_saved(before_names)
  expect asked(tab).is_empty() and figures(tab) == [present, absent, present, absent]
  expect standings(tab) == ["Checked by T. Brooks", "Draft"]
  go(tab, "Paste")
  list = tab.value("Expected participants")
  relist(tab, list.replace("Maria Ortiz", "Maria L. Ortiz"))
  expect asked(tab) == ["You gave “Sam Whitfield” to Maria Ortiz, who is no longer on the list."]
  relist(tab, list)
  expect standings(tab) == ["Checked by T. Brooks", "Draft"]
}
