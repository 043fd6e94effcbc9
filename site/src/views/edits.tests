// What an edit to the list or the log does to the clerk's choice about a device.
import test_tabs { BrowserTab, css }
import ./steps {
  absent, add_person, figures, four_people, give, go, morning_log, open_morning, open_saved,
  present, retype, saved_with, two_calls, unresolved,
}

with test_tabs

test "someone who sits with her lawyer is still present once he's on the list" {
  set_time_limit(120s)
  tab = open_morning(four_people, ["9:00:00 Sam Whitfield joined the meeting"])
  give(tab, "Sam Whitfield", ["Maria Ortiz"])
  if each(true, false) {
    tab.click("Add a person to 26-CV-0113")
    add_person(tab, "Sam Whitfield", "Counsel")
  } else {
    retype(tab, "Expected participants", "{four_people}\nSam Whitfield, Counsel, 26-CV-0113")
  }

  expect figures(tab, sheet: 0) == [present, absent, present]
  tab.reload()
  expect figures(tab, sheet: 0) == [present, absent, present]
}

test "two who share a phone still do once its number is on the list" {
  set_time_limit(120s)
  list = four_people.replace(", (555) 010-4477", "")
  tab = open_morning(list, ["9:00:00 +1 555 010 4477 joined the meeting"])
  give(tab, "+1 555 010 4477", ["Maria Ortiz", "Alma Reyes"])
  retype(tab, "Expected participants", four_people)
  expect figures(tab, sheet: 0) == [present, present]
}

const marias_line = "9:00:00 Maria Ortiz joined the meeting"

fn open_shared() -> BrowserTab {
  tab = open_morning(four_people, [marias_line])
  give(tab, "Maria Ortiz", ["Alma Reyes"])
  tab
}

test "two who share a device still do once an earlier line about it is added" {
  set_time_limit(120s)
  tab = open_shared()
  earlier = "8:58:00 Maria Ortiz joined the waiting room"
  retype(tab, "Connection log", morning_log([earlier, marias_line]))
  expect figures(tab, sheet: 0) == [present, present]
}

test "if its time is corrected, they're unresolved until the clerk answers" {
  set_time_limit(120s)
  tab = open_shared()
  retype(tab, "Connection log", morning_log([marias_line.replace("9:00", "9:01")]))
  expect figures(tab, sheet: 0) == [unresolved, unresolved]
  go(tab, "Identify")
  expect tab.texts(css(".unknown .edited"))
    == ["The log has changed since you decided, so say again who this is."]
  give(tab, "Maria Ortiz", ["Maria Ortiz", "Alma Reyes"])
  tab.reload()
  expect figures(tab, sheet: 0) == [present, present]
}

test "a decision that the older page saved is followed through edits too" {
  set_time_limit(120s)
  (earlier, earliest) = ("8:58 Maria Ortiz is in the lobby", "8:56 Maria Ortiz joined the lobby")
  saved_log = morning_log(if each(true, false) { [marias_line] } else { [earlier, marias_line] })
  shared = `{"identity":{"people":["maria ortiz","alma reyes"]},"matched":"maria ortiz"}`
  decisions = `{"Maria Ortiz@32400#1":SHARED}`.replace("SHARED", shared)
  tab = open_saved(saved_with(saved_log, two_calls, four_people, decisions))
  expect figures(tab, sheet: 0) == [present, present]
  retype(tab, "Connection log", morning_log([earliest, earlier, marias_line]))
  expect figures(tab, sheet: 0) == [present, present]
}
