// An edit to the list that may have cost someone a device is asked about.
import test_tabs { BrowserTab, css }
import ./steps {
  absent, figures, give, go, morning_log, open_lines, open_sheets, present, retype, sign, standings,
  stuck, unresolved,
}

with test_tabs

const without_sam = """
  Amara Okafor, Judge, all
  Maria Ortiz, Defendant, 26-CV-0113
  Alma Reyes, Witness, 26-CV-0113
  Robert Baptiste, Defendant, 26-CV-0127
  """

const with_sam = "{without_sam}\nSam Whitfield, Counsel, 26-CV-0113"
const with_initial = with_sam.replace("Maria Ortiz", "Maria L. Ortiz")
const with_samuel = with_sam.replace("Sam ", "Samuel ")
const sams_line = "9:00:00 Sam Whitfield joined the meeting"

// Opens the sheets, once Sam's device has been given to Maria.
fn open_shared(list: Str = with_sam, lines: [Str] = [sams_line]) -> BrowserTab {
  tab = open_sheets(morning_log(lines), list: list)
  give(tab, "Sam Whitfield", ["Maria Ortiz"])
  tab
}

fn relist(tab: BrowserTab, list: Str) { retype(tab, "Expected participants", list) }

// Returns the figures of those on the first sheet, such as Maria, Alma and Sam, and then Robert's.
fn everyone(tab: BrowserTab) -> List<Text> {
  go(tab, "Sheets")
  figures(tab, 0) + figures(tab, 1)
}

test "once her name is corrected, nobody is absent and no sheet can be signed" {
  set_time_limit(120s)
  tab = open_shared()
  relist(tab, with_sam.replace("Maria Ortiz", each("Maria L. Ortiz", "María Ortiz")))
  expect everyone(tab) == [unresolved, unresolved, present, unresolved]
  tab.reload()
  expect everyone(tab) == [unresolved, unresolved, present, unresolved]
  sign(tab, "26-CV-0113")
  sign(tab, "26-CV-0127")
  expect standings(tab) == ["Draft", "Draft"]
  expect tab.texts(css(".refusal"))
    == List.filled(2, "This sheet can't be signed with 1 line still open under Paste.")
}

test "giving her the device again settles it, and so does putting her old name back" {
  set_time_limit(120s)
  tab = open_shared()
  relist(tab, with_initial)
  if each(true, false) {
    give(tab, "Sam Whitfield", ["Maria L. Ortiz"])
  } else {
    relist(tab, with_sam)
  }

  expect everyone(tab) == [present, absent, present, absent] and open_lines(tab).is_empty()
}

test "if they were stuck in the waiting room, her highlight comes back with the device" {
  set_time_limit(120s)
  tab = open_shared(lines: ["9:00:00 Sam Whitfield joined the waiting room"])
  relist(tab, with_initial)
  expect everyone(tab) == [unresolved, unresolved, stuck, unresolved]
  give(tab, "Sam Whitfield", ["Maria L. Ortiz"])
  expect everyone(tab) == [stuck, absent, stuck, absent]
  expect tab.texts(css("#sheet-0 .notice"))
    .has("Maria L. Ortiz was in the waiting room for 15m 00s while this case was heard.")
}

test "someone new whom the device's name points to isn't absent" {
  set_time_limit(120s)
  tab = open_shared(list: without_sam)
  relist(tab, with_samuel)
  expect everyone(tab) == [present, unresolved, unresolved, unresolved]
}

test "nor is either of them, if a name is corrected after a sure match joined her" {
  set_time_limit(120s)
  tab = open_shared(list: without_sam)
  relist(tab, with_sam)
  expect everyone(tab) == [present, absent, present, absent] and open_lines(tab).is_empty()
  (list, maria, sam) = each((with_samuel, present, unresolved), (with_initial, unresolved, present))
  relist(tab, list)
  expect everyone(tab) == [maria, unresolved, sam, unresolved]
}

test "deciding about another caller doesn't settle it" {
  set_time_limit(120s)
  tab = open_shared(lines: [sams_line, "9:00:00 iPad joined the meeting"])
  relist(tab, with_initial)
  go(tab, "Identify")
  tab.click("iPad is not a participant")
  expect everyone(tab) == [unresolved, unresolved, present, unresolved]
}

test "new capitals, a new role and an unrelated person raise no question" {
  set_time_limit(120s)
  tab = open_shared()
  recased = with_sam.replace("Maria Ortiz, Defendant", "MARIA ORTIZ, Tenant")
  relist(tab, "{recased}\nLena Park, Witness, 26-CV-0127")
  expect everyone(tab) == [present, absent, present, absent, absent] and open_lines(tab).is_empty()
}
