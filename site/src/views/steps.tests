// What the page tests share: some mornings to paste, the clerk's steps, and ways to read the page.
//
// The page needs Chromium, where every step is slow, and a run of a test gets 30 seconds. So one
// that `stet test -v` shows taking 10 or more begins with `set_time_limit(120s)`, in case it meets
// a busier machine. Stet only accepts that line in the test itself, so it can't be shared from
// here.
import csv
import json
import test_tabs { BrowserTab, css, open_blank_tab, open_tab }

pub const one_call = "9:05-9:20, 26-CV-0113, Hale v. Ortiz"
pub const two_calls = "9:05-9:20, 26-CV-0113\n9:25-9:40, 26-CV-0127"

// This list is for `one_call`, and the others are for `two_calls`.
pub const three_people = """
  Amara Okafor, Judge, all
  Maria Ortiz, Defendant, 26-CV-0113
  Alma Reyes, Witness, 26-CV-0113
  """

pub const four_people = """
  Amara Okafor, Judge, all
  Maria Ortiz, Defendant, 26-CV-0113
  Alma Reyes, Witness, 26-CV-0113
  Robert Baptiste, Defendant, 26-CV-0127
  """

pub const with_marias_phone = four_people.replace_first("0113", "0113, (555) 010-4477")

pub const five_people = """
  Amara Okafor, Judge, all
  Dana Whitfield, Counsel, 26-CV-0113; 26-CV-0127
  Maria Ortiz, Defendant, 26-CV-0113
  Alma Reyes, Witness, 26-CV-0113
  Robert Baptiste, Defendant, 26-CV-0127
  """

// The judge is in the hearing from 8:55 until it ends at 10:00. The first of `lines` is line 2.
pub fn morning_log(lines: [Str]) -> Text {
  between = lines.map(line => "{line}\n").join("")
  "8:55:00 Amara Okafor joined the meeting\n{between}10:00:00 Meeting ended"
}

pub fn open_example() -> BrowserTab {
  tab = open_tab("/")
  tab.click("Try an example morning")
  tab
}

// Pastes the three texts, and stays on Paste.
pub fn open_with(log: Str, calls: Str, list: Str) -> BrowserTab {
  tab = open_tab("/")
  paste(tab, log, calls, list)
  tab
}

// Pastes a morning whose log has these lines, and goes on to its sheets.
pub fn open_morning(list: Str, lines: [Str], calls: Str = two_calls) -> BrowserTab {
  tab = open_with(morning_log(lines), calls, list)
  go(tab, "Sheets")
  tab
}

// Opens the page in a browser that has this work saved.
pub fn open_saved(saved: Str) -> BrowserTab {
  tab = open_blank_tab()
  tab.store(:local, "appearances", saved)
  tab.visit("/")
  tab
}

// Returns saved work that has nothing but the three texts and the JSON of some decisions.
pub fn saved_with(log: Str, calls: Str, list: Str, decisions: Str) -> Text {
  texts = json.fill(`{"log":?,"docket":?,"roster":?}`, log, calls, list)
  "{texts.trim_suffix("}")},\"decisions\":{decisions}}"
}

// The clerk's steps.

pub fn go(tab: BrowserTab, stage: Str) { tab.click(css(".stage-name", text: stage)) }

pub fn paste(tab: BrowserTab, log: Str, calls: Str, list: Str) {
  tab.type("Connection log", log)
  tab.type("Case calls", calls)
  tab.type("Expected participants", list)
}

// Replaces one of the three texts, and goes back to the sheets.
pub fn retype(tab: BrowserTab, field: Str, text: Str) {
  go(tab, "Paste")
  tab.type(field, text)
  go(tab, "Sheets")
}

pub fn relist(tab: BrowserTab, list: Str) { retype(tab, "Expected participants", list) }

pub fn answer(tab: BrowserTab, room: Str) {
  go(tab, "Paste")
  tab.click(room)
}

pub fn choose(tab: BrowserTab, device: Str, typed: Str, name: Str) {
  tab.type("Who is {device}?", typed)
  tab.click(css("[role=option]", text: name))
}

pub fn give(tab: BrowserTab, device: Str, names: [Str]) {
  go(tab, "Identify")
  for name in names { choose(tab, device, name, name) }
  go(tab, "Sheets")
}

pub fn rule_out(tab: BrowserTab, device: Str) {
  go(tab, "Identify")
  tab.click("{device} is not a participant")
}

// Fills in the open form for someone who wasn't expected.
pub fn add_person(tab: BrowserTab, name: Str, role: Str, case: Str? = none) {
  if case is some(number) {
    tab.type("Their cases", number)
    tab.click(css("[role=option]", text: number))
  }

  tab.type("Name", name)
  tab.type("Role", role)
  tab.click("Add")
}

pub fn sign(tab: BrowserTab, number: Str, name: Str = "T. Brooks") {
  tab.type("Your name, to sign {number}", name)
  tab.click("Sign {number}")
}

// These steps use a person's row on the sheet for 26-CV-0113.

pub fn record(tab: BrowserTab, name: Str, choice: Str = "For this whole case") {
  tab.click("{name} in the courtroom, 26-CV-0113")
  tab.click(choice)
  tab.click("Record")
}

pub fn record_times(tab: BrowserTab, name: Str, from: Str, until: Str) {
  tab.click("{name} in the courtroom, 26-CV-0113")
  tab.click("Between two times")
  tab.type("From", from)
  tab.type("Until", until)
  tab.click("Record")
}

pub fn remove_entry(tab: BrowserTab, name: Str, when: Str) {
  tab.click("{name} in the courtroom, 26-CV-0113")
  tab.click("Remove the entry {when}")
  tab.click("Close")
}

pub fn set_note(tab: BrowserTab, name: Str, text: Str) {
  tab.click("Note on {name}, 26-CV-0113")
  tab.type("Note", text)
  tab.click("Save")
}

// The rest read the page.

data SheetRow { name: Text, status: Text, attended: Text }

fn SheetRow.figures(self) -> Text { "{@status}, {@attended}" }

// Goes to the sheets, and reads the rows of one, counting from 0, or else those of them all.
fn rows_on(tab: BrowserTab, sheet: Int?) -> List<SheetRow> {
  if tab.count(css(".desk")) == 0 { go(tab, "Sheets") }
  within = if sheet is some(number) { "#sheet-{number}" } else { ".sheet" }
  statuses = tab.texts(css("{within} .verdict"))
  (names, times) = (tab.texts(css("{within} .who b")), tab.texts(css("{within} .attended")))
  List.filled_by(names.size, i => SheetRow {
    name: names[i],
    status: statuses[i],
    attended: times[i],
  })
}

// Returns everyone's status.
pub fn verdicts(tab: BrowserTab, sheet: Int? = none) -> List<Text> {
  rows_on(tab, sheet).map(it => it.status)
}

// Returns the status and the time attended of everyone but the judge.
pub fn figures(tab: BrowserTab, sheet: Int? = none) -> List<Text> {
  rows_on(tab, sheet).filter(it => it.name != "Amara Okafor").map(it => it.figures())
}

// Likewise for one person on the first sheet.
pub fn figures_of(tab: BrowserTab, name: Str) -> Text {
  rows_on(tab, 0).first_where(it => it.name == name)?.figures() else panic("they're on the sheet")
}

// What `figures` gives for a case of 15 minutes.
pub const present: Text = "Present, 15m 00s"
pub const stuck: Text = "Stuck in waiting room, 0s"
pub const absent: Text = "Absent, 0s"
pub const unresolved: Text = "Unresolved, 0s"

// Returns each sheet's mark as a draft, or else the line that says who checked it.
pub fn standings(tab: BrowserTab) -> List<Text> { tab.texts(css(".stamp, .checked")) }

pub fn open_lines(tab: BrowserTab) -> List<Text> {
  go(tab, "Paste")
  tab.texts(css(".finding.open p"))
}

pub fn questions(tab: BrowserTab) -> List<Text> { open_lines(tab).map(it => Text(it.cut(':').0)) }

// Returns what Identify asks, having checked that just the same is open under Paste.
pub fn asked(tab: BrowserTab) -> List<Text> {
  go(tab, "Identify")
  questions = tab.texts(css(".unknown .question"))
  expect open_lines(tab) == questions.map(it => "{it} Check who has it under Identify.")
  questions
}

pub fn copied_sheet(tab: BrowserTab, number: Str) -> Text {
  tab.click("Copy {number} as text")
  tab.copied() else panic("the sheet was copied")
}

// Downloads the CSV, and returns the cells under some of its headings, with a | between them.
pub fn csv_columns(tab: BrowserTab, headings: [Text]) -> List<Text> {
  before = tab.downloads().size
  tab.click("Download CSV")
  downloads = tab.downloads()
  [file] = downloads[before..] else panic("one file was downloaded")
  rows = csv.rows(file.text(), ',')
  expect rows.all(cells => cells.size == rows[0].size)
  places = headings.map(heading => rows[0].find(heading) else panic("there's such a column"))
  rows[1..].map(cells => places.map(at => cells[at]).join("|"))
}

pub fn csv_cautions(tab: BrowserTab) -> List<Text> { csv_columns(tab, ["Cautions"]) }

// Expects these cautions and no others on the screen, in print, as text and on each row of the CSV.
pub fn expect_cautions(tab: BrowserTab, cautions: [Text]) {
  go(tab, "Sheets")
  expect tab.texts(css(".notice p")) == cautions
  tab.click("Copy 26-CV-0113 as text")
  expect tab.copied()?.ends_with("\n\n{cautions.join("\n")}") == true
  expect csv_cautions(tab) == List.filled(verdicts(tab, sheet: 0).size, cautions.join(" "))
  tab.set_printing(true)
  expect tab.texts(css(".notice p")) == cautions
  tab.set_printing(false)
}
