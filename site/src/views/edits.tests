// What an edit to the list or the log does to the clerk's choice about a device.
import test_tabs { BrowserTab, css, open_tab }
import ./steps {
  absent, add_person, asked, figures, figures_of, four_people, give, go, morning_log, open_lines,
  open_morning, present, relist, retype, set_note, sign, standings, stuck, unresolved,
  with_marias_phone,
}

with test_tabs

test "someone who sits with her lawyer is still present once he's on the list" {
  set_time_limit(120s)
  tab = open_morning(four_people, ["9:00:00 Sam Whitfield joined the meeting"])
  give(tab, "Sam Whitfield", ["Maria Ortiz"])
  if each(true, false) {
    tab.click("Add a person to 26-CV-0113")
    add_person(tab, "Sam Whitfield", "Counsel")
  } else {
    relist(tab, "{four_people}\nSam Whitfield, Counsel, 26-CV-0113")
  }

  expect figures(tab, sheet: 0) == [present, absent, present]
  tab.reload()
  expect figures(tab, sheet: 0) == [present, absent, present]
}

test "two who share a phone still do once its number is on the list" {
  tab = open_morning(four_people, ["9:00:00 +1 555 010 4477 joined the meeting"])
  give(tab, "+1 555 010 4477", ["Maria Ortiz", "Alma Reyes"])
  relist(tab, with_marias_phone)
  expect figures(tab, sheet: 0) == [present, present]
}

const marias_line = "9:00:00 Maria Ortiz joined the meeting"

fn open_marias_shared() -> BrowserTab {
  tab = open_morning(four_people, [marias_line])
  give(tab, "Maria Ortiz", ["Alma Reyes"])
  tab
}

test "two who share a device still do once an earlier line about it is added" {
  tab = open_marias_shared()
  earlier = "8:58:00 Maria Ortiz joined the waiting room"
  retype(tab, "Connection log", morning_log([earlier, marias_line]))
  expect figures(tab, sheet: 0) == [present, present]
}

test "if its time is corrected, they're unresolved until the clerk answers" {
  tab = open_marias_shared()
  retype(tab, "Connection log", morning_log([marias_line.replace("9:00", "9:01")]))
  expect figures(tab, sheet: 0) == [unresolved, unresolved]
  go(tab, "Identify")
  expect tab.texts(css(".unknown .edited"))
    == ["The log has changed since you decided, so say again who this is."]
  give(tab, "Maria Ortiz", ["Maria Ortiz", "Alma Reyes"])
  tab.reload()
  expect figures(tab, sheet: 0) == [present, present]
}

const with_sam = "{four_people}\nSam Whitfield, Counsel, 26-CV-0113"
const with_initial = with_sam.replace("Maria Ortiz", "Maria L. Ortiz")
const with_samuel = with_sam.replace("Sam ", "Samuel ")
const sams_line = "9:00:00 Sam Whitfield joined the meeting"

// Opens the sheets, once Sam's device has been given to Maria.
fn open_shared(list: Str = with_sam, lines: [Str] = [sams_line]) -> BrowserTab {
  tab = open_morning(list, lines)
  give(tab, "Sam Whitfield", ["Maria Ortiz"])
  tab
}

const maria_gone: Text = "You gave “Sam Whitfield” to Maria Ortiz, who is no longer on the list."
const samuel_left_out: Text = "“Sam Whitfield” now points to Samuel Whitfield, who doesn't have it."

test "once her name is corrected, nobody is absent and no sheet can be signed" {
  set_time_limit(120s)
  tab = open_shared()
  relist(tab, with_sam.replace("Maria Ortiz", each("Maria L. Ortiz", "María Ortiz")))
  expect figures(tab) == [unresolved, unresolved, present, unresolved]
  tab.reload()
  expect asked(tab) == [maria_gone]
  expect figures(tab) == [unresolved, unresolved, present, unresolved]
  sign(tab, "26-CV-0113")
  sign(tab, "26-CV-0127")
  expect standings(tab) == ["Draft", "Draft"]
  expect tab.texts(css(".refusal"))
    == List.filled(2, "This sheet can't be signed with 1 line still open under Paste.")
}

test "giving her the device again settles it, and so does putting her old name back" {
  set_time_limit(120s)
  tab = open_shared()
  relist(tab, with_initial)
  if each(true, false) {
    give(tab, "Sam Whitfield", ["Maria L. Ortiz"])
  } else {
    relist(tab, with_sam)
  }

  expect figures(tab) == [present, absent, present, absent] and open_lines(tab).is_empty()
}

test "if they were stuck in the waiting room, her highlight comes back with the device" {
  tab = open_shared(lines: ["9:00:00 Sam Whitfield joined the waiting room"])
  relist(tab, with_initial)
  expect figures(tab) == [unresolved, unresolved, stuck, unresolved]
  give(tab, "Sam Whitfield", ["Maria L. Ortiz"])
  expect figures(tab) == [stuck, absent, stuck, absent]
  expect tab.texts(css("#sheet-0 .notice"))[0]
    == "Maria L. Ortiz was in the waiting room for 15m 00s while this case was heard, and attended none of it."
}

const without_maria = with_sam.replace("Maria Ortiz, Defendant, 26-CV-0113\n", "")
const keep = "Keep Sam Whitfield as it is"

test "once she's deleted, one press keeps the device as it is" {
  set_time_limit(120s)
  tab = open_shared()
  relist(tab, without_maria)
  expect figures(tab) == [unresolved, present, unresolved] and asked(tab) == [maria_gone]
  go(tab, each("Paste", "Identify"))
  tab.click(keep)
  expect figures(tab) == [absent, present, absent] and asked(tab).is_empty()
  tab.reload()
  expect figures(tab) == [absent, present, absent] and asked(tab).is_empty()
}

test "if she's then put back she has it again, and correcting her name is asked about afresh" {
  set_time_limit(120s)
  tab = open_shared()
  go(tab, "Paste")
  tab.type("Expected participants", without_maria)
  tab.click(keep)
  tab.reload()
  relist(tab, with_sam)
  expect figures(tab) == [present, absent, present, absent] and asked(tab).is_empty()
  relist(tab, with_initial)
  expect asked(tab) == [maria_gone]
}

test "someone new whom the device's name points to isn't absent" {
  set_time_limit(120s)
  tab = open_shared(list: four_people)
  relist(tab, with_samuel)
  expect figures(tab) == [present, unresolved, unresolved, unresolved]
  expect asked(tab) == [samuel_left_out]
}

test "nor is either of them, if a name is corrected after a sure match joined her" {
  set_time_limit(120s)
  tab = open_shared(list: four_people)
  relist(tab, with_sam)
  expect figures(tab) == [present, absent, present, absent] and open_lines(tab).is_empty()
  (list, maria, sam) = each((with_samuel, present, unresolved), (with_initial, unresolved, present))
  relist(tab, list)
  expect figures(tab) == [maria, unresolved, sam, unresolved]
  expect asked(tab) == [if sam == present { maria_gone } else { samuel_left_out }]
}

test "deciding about another caller doesn't settle it" {
  set_time_limit(120s)
  tab = open_shared(lines: [sams_line, "9:00:00 iPad joined the meeting"])
  relist(tab, with_initial)
  go(tab, "Identify")
  tab.click("iPad is not a participant")
  expect tab.texts(css(".progress")) == ["2 of 3 settled"]
  expect figures(tab) == [unresolved, unresolved, present, unresolved]
  expect asked(tab) == [maria_gone]
}

test "new capitals, a new role and an unrelated person raise no question" {
  set_time_limit(120s)
  tab = open_shared()
  recased = with_sam.replace("Maria Ortiz, Defendant", "MARIA ORTIZ, Tenant")
  relist(tab, "{recased}\nLena Park, Witness, 26-CV-0127")
  expect figures(tab) == [present, absent, present, absent, absent] and open_lines(tab).is_empty()
}

test "a device is one open line, which names everyone as the list spelled them" {
  set_time_limit(120s)
  rejoins = [sams_line, "9:21:00 Sam Whitfield left", "9:22:00 Sam Whitfield joined the meeting"]
  tab = open_shared(list: with_sam.replace("Alma Reyes", "Alma de la Cruz-Rey"), lines: rejoins)
  give(tab, "Sam Whitfield", ["Alma de la Cruz-Rey"])
  relist(tab, "{with_initial}\nDana Whitfield, Counsel, all\nSam Li, Witness, all")
  expect asked(tab) == [
    "You gave “Sam Whitfield” to Maria Ortiz and Alma de la Cruz-Rey, who are no longer on the list. "
      + "“Sam Whitfield” now points to Dana Whitfield and Sam Li, who don't have it.",
  ]
  expect tab.texts(css(".to-do")) == ["1 to check"]
}

test "a device with nobody left on it is just unidentified" {
  set_time_limit(120s)
  tab = open_shared(list: four_people)
  relist(tab, four_people.replace("Maria Ortiz", "Maria L. Ortiz"))
  expect asked(tab).is_empty() and tab.texts(css(".to-do")) == ["1 unknown"]
  expect figures(tab) == [unresolved, unresolved, unresolved]
}

test "a connection that was never decided on isn't asked about" {
  set_time_limit(120s)
  first = [sams_line, "9:21:00 Sam Whitfield left"]
  tab = open_shared(lines: first)
  retype(tab, "Connection log", morning_log(first + ["9:22:00 Sam Whitfield joined the meeting"]))
  relist(tab, with_initial)
  expect asked(tab) == ["{maria_gone} This is only about its connection 1."]
  tab.click(keep)
  relist(tab, "{with_initial}\nDana Whitfield, Counsel, all")
  expect asked(tab) == [
    "“Sam Whitfield” now points to Dana Whitfield, who doesn't have it. This is only about its connection 1.",
  ]
}

test "two tabs that each answer about a device keep both answers" {
  set_time_limit(120s)
  first = open_shared(lines: [sams_line, "9:00:00 Alma Reyes joined the meeting"])
  give(first, "Alma Reyes", ["Maria Ortiz"])
  relist(first, with_initial)
  second = open_tab("/")
  go(first, "Identify")
  expect second.texts(css(".to-do")) == ["2 to check"]
  second.click(keep)
  give(first, "Alma Reyes", ["Maria L. Ortiz"])
  expect asked(first).is_empty() and figures(second) == [present, present, present, absent]
}

test "a device and a note are each an open line, and both come back with her old name" {
  set_time_limit(120s)
  tab = open_shared()
  set_note(tab, "Maria Ortiz", "Sworn")
  relist(tab, with_initial)
  expect tab.texts(css(".to-do")) == ["2 to check"]
  sign(tab, "26-CV-0113")
  expect tab.texts(css(".refusal"))
    == ["This sheet can't be signed with 2 lines still open under Paste."]
  go(tab, "Paste")
  tab.click(keep)
  expect tab.texts(css(".to-do")) == ["1 to check"]
  expect figures_of(tab, "Maria L. Ortiz") == unresolved
  relist(tab, with_sam)
  expect figures(tab, sheet: 0) == [present, absent, present]
  expect tab.texts(css("#sheet-0 tr:has(.note) .who b")) == ["Maria Ortiz"]
  expect tab.texts(css(".note")) == ["Note: Sworn"] and open_lines(tab).is_empty()
}
