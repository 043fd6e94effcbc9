// How long the clerk's entries, notes and signatures last, and what an edit does to them.
import test_tabs { BrowserTab, css }
import ./steps {
  absent, figures, five_people, four_people, go, morning_log, open_lines, open_morning, open_with,
  present, record, relist, retype, set_note, sign, standings, two_calls, unresolved,
}

with test_tabs

const renamed = five_people.replace("Maria Ortiz", "Maria Vega")
const marias_entry = "entry that puts Maria Ortiz in the courtroom for the whole of 26-CV-0113"

test "an entry that loses its row is an open line, until the row is back or it's removed" {
  set_time_limit(120s)
  tab = open_morning(five_people, [])
  record(tab, "Maria Ortiz")
  relist(tab, renamed)
  expect figures(tab) == List.filled(5, unresolved)
  sign(tab, "26-CV-0113")
  sign(tab, "26-CV-0127")
  expect standings(tab) == ["Draft", "Draft"] and tab.count(css(".refusal")) == 2
  expect open_lines(tab)
    == ["Your {marias_entry} has lost its row. Mend the list or the calls, or remove it."]
  expect tab.texts(css(".to-do")) == ["1 to check"]
  relist(tab, five_people)
  expect figures(tab, sheet: 0) == [absent, present, absent]
  go(tab, "Paste")
  tab.type("Expected participants", renamed)
  tab.click("Remove the {marias_entry}")
  expect figures(tab) == List.filled(5, absent)
}

test "so is a note, though its person is still on another sheet" {
  set_time_limit(120s)
  tab = open_morning(five_people, [])
  set_note(tab, "Dana Whitfield", "Excused")
  retype(tab, "Case calls", two_calls.replace("0113", "0131"))
  expect figures(tab, sheet: 1) == List.filled(2, unresolved)
  expect open_lines(tab).size == 1
  tab.click("Remove the note “Excused” on Dana Whitfield in 26-CV-0113")
  retype(tab, "Case calls", two_calls)
  expect figures(tab, sheet: 1) == List.filled(2, absent) and tab.count(css(".note")) == 0
}

fn dated(date: Str) -> Text {
  morning_log([]).lines().map(line => "{date} {line}").join("\n")
}

// Returns Maria's figures, the notes, the first sheet's standing and its cautions.
fn paperwork(tab: BrowserTab) -> List<Text> {
  [figures(tab, sheet: 0)[1]]
    + tab.texts(css(".note"))
    + [standings(tab)[0]]
    + tab.texts(css("#sheet-0 .notice p"))
}

const finished: List<Text> = [present, "Note: Excused", "Checked by T. Brooks"]
const untouched: List<Text> = [absent, "Draft"]

fn open_finished(log: Str) -> BrowserTab {
  tab = open_with(log, two_calls, five_people)
  go(tab, "Sheets")
  record(tab, "Maria Ortiz")
  set_note(tab, "Alma Reyes", "Excused")
  sign(tab, "26-CV-0113")
  tab
}

test "entries, notes and signatures aren't for a log with another date" {
  set_time_limit(120s)
  tab = open_finished(dated("2027-01-08"))
  retype(tab, "Connection log", dated("2027-01-09"))
  expect paperwork(tab) == untouched and open_lines(tab).is_empty()
  tab.reload()
  retype(tab, "Connection log", dated("2027-01-08"))
  expect paperwork(tab) == finished
}

test "Start over erases them" {
  set_time_limit(120s)
  tab = open_finished(morning_log([]))
  expect paperwork(tab) == finished
  tab.click("Start over")
  tab.click("Erase it all")
  tab.type("Case calls", two_calls)
  tab.type("Expected participants", five_people)
  retype(tab, "Connection log", morning_log([]))
  expect paperwork(tab) == untouched
}

test "those that are made before there's a log go to the next one, and to no other" {
  set_time_limit(120s)
  tab = open_finished("")
  retype(tab, "Connection log", dated("2027-01-08"))
  expect paperwork(tab) == [present, "Note: Excused", "Draft"]
  retype(tab, "Connection log", "")
  retype(tab, "Connection log", dated("2027-01-09"))
  expect paperwork(tab) == untouched
}

test "so do those that are made before the clerk answers about the clock" {
  set_time_limit(120s)
  tab = open_finished(dated("2027-01-08").replace(":00 ", ":00 UTC "))
  go(tab, "Paste")
  tab.type("Hours", "0")
  tab.click("Move the times")
  go(tab, "Sheets")
  expect paperwork(tab)[..2] == finished[..2]
}

test "a note that's made while the log is empty replaces just that row's, once the log is back" {
  tab = open_with(dated("2027-01-08"), two_calls, four_people)
  go(tab, "Sheets")
  record(tab, "Maria Ortiz")
  set_note(tab, "Maria Ortiz", "Sworn")
  set_note(tab, "Alma Reyes", "Late")
  retype(tab, "Connection log", "")
  expect figures(tab, sheet: 0) == [unresolved, unresolved] and tab.count(css(".note")) == 0
  set_note(tab, "Alma Reyes", "Excused")
  retype(tab, "Connection log", dated("2027-01-08"))
  expect figures(tab, sheet: 0) == [present, absent]
  expect tab.texts(css(".note")) == ["Note: Sworn", "Note: Excused"]
}
