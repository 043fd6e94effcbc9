// What an edit to the list or the log does to the clerk's choice about a device.
import test_tabs { BrowserTab }
import ./steps {
  absent, add_person, choose, figures, four_people, go, morning_log, open_sheets, present, retype,
}

with test_tabs

fn give(tab: BrowserTab, device: Str, names: [Str]) {
  go(tab, "Identify")
  for name in names { choose(tab, device, name, name) }
  go(tab, "Sheets")
}

test "someone who sits with her lawyer is still present once he's on the list" {
  set_time_limit(120s)
  tab = open_sheets(morning_log(["9:00:00 Sam Whitfield joined the meeting"]))
  give(tab, "Sam Whitfield", ["Maria Ortiz"])
  if each(true, false) {
    tab.click("Add a person to 26-CV-0113")
    add_person(tab, "Sam Whitfield", "Counsel")
  } else {
    retype(tab, "Expected participants", "{four_people}\nSam Whitfield, Counsel, 26-CV-0113")
  }

  expect figures(tab, 0) == [present, absent, present]
  tab.reload()
  go(tab, "Sheets")
  expect figures(tab, 0) == [present, absent, present]
}

test "two who share a phone still do once its number is on the list" {
  set_time_limit(120s)
  log = morning_log(["9:00:00 +1 555 010 4477 joined the meeting"])
  tab = open_sheets(log, list: four_people.replace(", (555) 010-4477", ""))
  give(tab, "+1 555 010 4477", ["Maria Ortiz", "Alma Reyes"])
  retype(tab, "Expected participants", four_people)
  expect figures(tab, 0) == [present, present]
}
