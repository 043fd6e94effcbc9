import csv
import test_tabs { css, open_tab }
import ./steps {
  absent, copied_sheet, csv_cautions, expect_cautions, figures_of, go, morning_log, one_call,
  open_example, open_with, three_people, verdicts,
}

with test_tabs

test "a sheet counts two devices once, and lists each dropout" {
  tab = open_example()
  go(tab, "Sheets")
  expect tab.texts(css("#sheet-0 .called")) == ["Case 26-CV-0113 · Heard 9:05–9:21"]
  expect tab.texts(css("#sheet-0 .who b"))
    == ["Amara Okafor", "Dana Whitfield", "Maria Ortiz", "Sofía Marín"]
  expect verdicts(tab, sheet: 0) == ["Present", "Present", "Present, with dropouts", "Present"]
  expect tab.texts(css("#sheet-0 .attended")) == ["16m 00s", "16m 00s", "13m 33s", "16m 00s"]
  expect tab.texts(css("#sheet-0 .devices"))[1]
    == "As “Dana Whitfield” and “Dana Whitfield's iPhone”"
  expect tab.texts(css("#sheet-0 .remark"))
    == ["3 dropouts, 2m 27s: 9:09:44–9:10:31, 9:14:09–9:14:27, 9:17:40–9:19:02"]
}

test "someone who was stuck in the waiting room is highlighted, and attended nothing" {
  tab = open_example()
  go(tab, "Sheets")
  expect tab.texts(css(".kept-waiting")) == [
    "Linh Nguyen was in the waiting room for 10m 31s while this case was heard, and attended none of it.",
  ]
  expect tab.texts(css("tr:has(.waited) .who b")) == ["Linh Nguyen"]
  expect verdicts(tab, sheet: 2) == ["Present", "Stuck in waiting room", "Present", "Absent"]
  expect tab.texts(css("#sheet-2 .attended")) == ["11m 00s", "0s", "11m 00s", "0s"]
  expect tab.texts(css(".flags .badge"))
    == ["1 unresolved", "1 kept waiting", "1 absent", "1 unresolved", "1 unresolved"]
}

test "the bar puts each stretch where it happened, and a dropout of one second still shows" {
  log =
    "9:00 Al joined the lobby\n10:00 Al admitted\n12:00 Al left\n12:00:01 Al joined\n13:00 Al left"
  tab = open_with(log, "9:00-13:00 A", "Al")
  go(tab, "Sheets")
  bar = tab.bounding_box(css(".strip"))
  waiting = tab.bounding_box(css(".strip .mark-waiting"))
  dropout = tab.bounding_box(css(".strip .mark-dropout"))
  expect (waiting.x - bar.x).abs() < 1.0 and (waiting.width - bar.width / 4.0).abs() < 1.0
  expect (dropout.x - bar.x - bar.width * 0.75).abs() < 1.0 and dropout.width >= 3.0
}

test "an unread line holds back an absence until it's set aside" {
  tab = open_with("9:00 Al joined\n9:05 Bo showed up\n9:30 Al left", "9:00-9:30 A", "Al\nBo")
  expect tab.texts(css(".to-do")) == ["1 to check"]
  expect verdicts(tab, sheet: 0) == ["Present", "Unresolved"]
  tab.click("Check the text")
  tab.click("Set aside line 2")
  expect verdicts(tab, sheet: 0) == ["Present", "Absent"]
  expect tab.texts(css(".set-aside"))
    == ["Drawn up without 1 line of the log that the clerk set aside."]
}

test "those who sat in, and those whose case wasn't called, are named" {
  tab = open_with("9:00 Bo joined\n9:30 Bo left", "9:00-9:30 A", "Al,,A\nBo,,B")
  go(tab, "Sheets")
  expect tab.texts(css(".onlookers")) == ["Also in the hearing: Bo"]
  expect tab.texts(css(".left-out")) == ["On no sheet, since no case of theirs was called: Bo."]
}

test "a long sheet leaves nobody off" {
  tab = open_with("", "9:00-9:30 A", "")
  tab.paste("Expected participants", List.filled_by(137, i => "Juror {i}").join("\n"))
  expect verdicts(tab, sheet: 0).size == 137
}

test "with no cases, the page says what's missing" {
  tab = open_tab("/")
  go(tab, "Sheets")
  tab.click("Paste the case calls")
  expect tab.is_visible("Paste the session")
}

test "a sheet is copied as text for the minutes" {
  tab = open_example()
  go(tab, "Sheets")
  tab.click("Copy 26-SC-0348 as text")
  expect tab.copied() == """
    DRAFT APPEARANCES
    Harlow County Court, Department 4 · January 8, 2027
    Case 26-SC-0348 Nguyen v. Castle Auto Repair
    Heard 9:33–9:44

    Amara Okafor, Judge: Present, attended 11m 00s
    Linh Nguyen, Plaintiff: Stuck in waiting room
      In the waiting room, 10m 31s: 9:33:00–9:38:52, 9:39:21–9:44:00
      1 dropout, 29s: 9:38:52–9:39:21
    Greg Castle, Defendant: Present, attended 11m 00s
    Alma Reyes, Witness: Absent

    Linh Nguyen was in the waiting room for 10m 31s while this case was heard, and attended none of it.
    """
}

test "the spreadsheet has each figure in its column, and can't run a screen name as a formula" {
  log = "9:00 =Al joined the lobby\n9:02 =Al admitted\n9:05 =Al left\n9:06 =Al joined\n9:07 iPad joined\n9:10 Meeting ended"
  tab = open_with(log, "9:00-9:15 A, Li v. Roe", "Al, Witness")
  go(tab, "Sheets")
  tab.click("Download CSV")
  [file] = tab.downloads() else panic("one file was downloaded")
  [headings, cells] = csv.rows(file.text(), ',') else panic("there's one row")
  expect List.filled_by(headings.size, i => "{headings[i]}={cells[i]}") == [
    "Case=A",
    "Title=Li v. Roe",
    "Heard=9:00–9:15",
    "Participant=Al",
    "Role=Witness",
    "Appearance (draft)=Present in part",
    "Seconds attended=420",
    "Seconds in waiting room=120",
    "Seconds in dropouts=60",
    "Seconds not connected=300",
    "Devices='=Al",
    "Remarks=In the waiting room, 2m 00s: 9:00:00–9:02:00; 1 dropout, 1m 00s: 9:05:00–9:06:00; Not connected, 5m 00s: 9:10:00–9:15:00",
    "Cautions=Al was in the waiting room for 2m 00s while this case was heard. Not yet identified: “iPad”. Nobody is marked absent, since the log's meeting wasn't running in the last two minutes of a call of this case.",
    "Seconds in courtroom=0",
    "Note=",
    "Checked by=",
  ]
}

test "the copied text and the spreadsheet say that lines were set aside" {
  tab = open_with("9:00 Al joined\n# 9:05 Bo showed up\n9:30 Al left", "9:00-9:30 A", "Al\nBo")
  go(tab, "Sheets")
  caution = "Drawn up without 1 line of the log that the clerk set aside."
  expect copied_sheet(tab, "A").ends_with("Bo: Absent\n\n{caution}")
  expect csv_cautions(tab) == [caution, caution]
}

// Whatever the printout says in a paragraph of its own, around the table, is a caution.
test "a sheet has the same cautions in print, as text and in the spreadsheet" {
  (log, people) = each(
    ("9:00 Al joined the lobby\n9:01 iPad joined the lobby\nwhat\n# one\n# two", "Al\nBo"),
    ("Name,Joined,Left\nAl,9:00,", "Al\nBo"),
    ("14:00 Al joined\n14:30 Al left", "Al"),
    ("9:00 Al joined\n9:10 Al left", "Al"),
    ("9:00 UTC Al joined\n9:30 UTC Al left", "Al"),
    ("9:00 iPad joined the lobby\n9:30 iPad left", ""),
  )

  tab = open_with(log, "9:00-9:30 A", people)
  go(tab, "Sheets")
  (text, cells) = (copied_sheet(tab, "A"), csv_cautions(tab))
  tab.set_printing(true)
  printed = tab.texts(css(".sheet > .notice p, .sheet > p:not(.signature, .onlookers)"))
  expect not printed.is_empty()
  expect text.split_text("\n\n").list().last() == printed.join("\n")
  expect cells == List.filled(max(1, people.lines().size), printed.join(" "))
}

test "each sheet has the session's heading, and the role that a person has in that case" {
  tab = open_with("", "9:00-9:10 A, Li v. Roe\n9:10-9:20 B", "Al, Plaintiff, A\nAl, Witness, B")
  tab.type("Heading for the sheets", "Department 2")
  go(tab, "Sheets")
  expect tab.texts(css(".court")) == ["Department 2", "Department 2"]
  expect tab.texts(css(".sheet h3")) == ["Li v. Roe", "B"]
  expect tab.texts(css(".who small")) == ["Plaintiff", "Witness"]
}

test "slips in the calls and the list are on the sheet, and allow an absence" {
  list = three_people.replace("Defendant, 26-CV-0113", "Defendant, 26-CV-0131")
  log = morning_log(["9:00:00 Maria Ortiz joined the waiting room"])
  tab = open_with(log, one_call, "{list}\n, Clerk\n# Bo Li")
  tab.click("Set aside line 4")
  tab.type("Case calls", "{one_call}\nRecess")
  tab.click("Set aside line 2")
  expect figures_of(tab, "Alma Reyes") == absent
  expect_cautions(tab, [
    "26-CV-0131 is on the list but wasn't called.",
    "1 line of the calls and 2 of the list were set aside.",
  ])
}
