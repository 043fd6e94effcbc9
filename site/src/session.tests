import ./example/example
import ./helpers { callers_of }
import ./reading/log { read_log }
import ./rules/clock { time_text }
import ./rules/linking { Decision, Identity }

fn sheets_for(log_text: Str, docket_text: Str, roster_text: Str) -> List<Sheet> {
  session = Session(read_log(log_text), docket_text, roster_text)
  session.sheets(callers_of(session), 120)
}

fn outline(sheet: Sheet) -> List<Text> {
  sheet.appearances.map(it => {
    "{it.person.name}: {it.status.name} {it.tally.attending}/{it.tally.waiting}/{it.tally.dropout}"
  })
}

test "every line of the example is read" {
  session = Session(read_log(example.log), example.docket, example.roster)
  expect session.findings.is_empty()
  expect (session.connections.size, session.people.size, session.cases.size) == (23, 13, 5)
}

// The figures are seconds attending, waiting and in dropouts, worked out by hand from the log.
test "the example's sheets, before the clerk has decided anything" {
  expect sheets_for(example.log, example.docket, example.roster).map(outline) == [
    [
      "Amara Okafor: present 960/0/0",
      "Dana Whitfield: present 960/0/0",
      "Maria Ortiz: present_with_dropouts 813/0/147",
      "Sofía Marín: present 960/0/0",
    ],
    [
      "Amara Okafor: present 480/0/0",
      "Dana Whitfield: present 480/0/0",
      "Robert Baptiste: unresolved 0/0/0",
    ],
    [
      "Amara Okafor: present 660/0/0",
      "Linh Nguyen: stuck 0/631/29",
      "Greg Castle: present 660/0/0",
      "Alma Reyes: absent 0/0/0",
    ],
    [
      "Amara Okafor: present 600/0/0",
      "Leon Park: present_with_dropouts 567/0/33",
      "Tunde Adeyemi: unresolved 0/0/0",
    ],
    [
      "Amara Okafor: present 840/0/0",
      "Erin Doyle: present_with_dropouts 783/0/57",
      "Priya Raman: present 840/0/0",
      "Patrick Doyle: unresolved 0/0/0",
    ],
  ]
}

test "nobody is absent on the word of a log that may be missing something" {
  (log_text, doubt) = each(
    ("9:00 Al joined\n9:12 Bo appeared\n9:30 Al left", Doubt.open_lines),
    ("14:00 Al joined\n14:30 Al left", Doubt.outside_log),
    ("", Doubt.outside_log),
    ("9:00 Al joined", Doubt.log_stops_early),
  )

  [sheet] = sheets_for(log_text, "9:10-9:20 A", "Al\nBo") else panic("there's one case")
  expect sheet.doubt == doubt
  expect sheet.appearances[1].status == :unresolved
}

test "someone who never leaves is taken to have stayed" {
  expect outline(sheets_for("9:00 Al joined", "9:10-9:20 A", "Al")[0]) == ["Al: present 600/0/0"]
}

test "a log that ends when everyone has left is complete" {
  expect outline(sheets_for("9:00 Al joined\n9:19 Al left", "9:10-9:20 A", "Al\nBo")[0])
    == ["Al: partly_present 540/0/0", "Bo: absent 0/0/0"]
}

// Returns the doubt about a case that's heard from 9:05 to 9:20. Al is the judge, and Bo never
// connects, so Bo has to be absent just if there's no doubt.
fn doubt_after(lines: Str) -> Doubt? {
  sheet = sheets_for(lines.replace("; ", "\n"), "9:05-9:20 A", "Al\nBo")[0]
  expect sheet.appearances[1].status == if sheet.doubt is none { :absent } else { :unresolved }
  sheet.doubt
}

test "a log that only meets a call's edge doesn't cover it" {
  expect doubt_after("9:20:00 Al joined; 9:40 Al left") == :outside_log
  expect doubt_after("8:50 Al joined; 9:05:00 Al left") == :outside_log
  expect doubt_after("Name,Joined,Left; Al,{each("9:20:00,9:40", "8:50,9:05:00")}") == :outside_log
  expect doubt_after("9:10 Meeting started") == :outside_log
}

test "a log that begins two minutes or more into a call doesn't cover it" {
  before = each("", "8:00 Al joined; 9:00 Meeting ended; ")
  expect doubt_after("{before}9:06:59 Al joined; 9:40 Al left") is none
  expect doubt_after("{before}{each("9:07:00", "9:19:59")} Al joined; 9:40 Al left") == :outside_log
}

test "nor does one whose meeting is over for all of the call's last two minutes" {
  lines = each(
    "9:05:00 Al joined; 9:05:01 Al left",
    "9:00 Al joined; 9:18:00 Al left",
    "9:00 Al joined; 9:18:00 Meeting ended; 9:20:00 Meeting started; 9:40 Meeting ended",
    "9:00 Al joined; 9:10 Meeting ended; 9:11 Al joined the lobby; 9:40 Al left",
  )

  expect doubt_after(lines) == :ends_early
}

test "a brief call isn't covered by a log that begins as it ends" {
  (start, doubt) = each(("9:05:59", none), ("9:06:00", some(Doubt.outside_log)))
  expect sheets_for("{start} Al joined\n9:40 Al left", "9:05-9:06 A", "Al")[0].doubt == doubt
}

test "a log doesn't cover a call between two of its meetings" {
  between = each(
    "9:00 Meeting ended; 9:30 Meeting started",
    "9:05:00 Meeting ended; 9:20:00 Meeting started",
    "9:00 Meeting ended",
    "9:00 Al left; 9:30 Meeting started",
    "9:00 Meeting ended; 9:00:01 Al left; 9:00:02 Recording stopped",
    "9:00 Meeting ended; 9:01 Al joined the lobby; 9:25 Al left; 9:30 Meeting started",
  )

  expect doubt_after("8:00 Al joined; {between}; 9:30 Al joined the hearing; 10:00 Al left")
    == :outside_log
}

test "nor one from before its meeting started, though someone was already waiting" {
  expect doubt_after("9:00 Al joined the lobby; 9:30 Meeting started; 9:40 Al left") == :outside_log
}

test "a meeting that was running covers a call, even if nobody came" {
  lines = each(
    "9:05:00 Al joined; 9:18:01 Al left",
    "9:00 Meeting started; 9:30 Meeting ended",
    "8:00 Al joined; 8:30 Al left; 9:30 Al joined; 9:40 Al left",
    "8:00 Meeting ended; 9:00 Meeting started; 9:30 Meeting ended; 9:40 Meeting started",
    "8:00 Meeting ended; 8:30 Al joined; 8:40 Al left; 9:30 Meeting ended",
    "9:00 Al joined; 9:10 Meeting ended; 9:12 Meeting started; 9:12 Al joined; 9:30 Al left",
    "8:00 Al joined; 9:05 Meeting ended; 9:05 Meeting started; 9:05 Al joined; 9:30 Al left",
    "9:00 Al joined; 9:25 Meeting started; 9:30 Al left",
  )

  expect doubt_after(lines) is none
}

test "a log stops early if it stops a second before the call does, with someone connected" {
  expect doubt_after("9:00 Al joined; 9:19:59 Al was muted") == :log_stops_early
  expect doubt_after("9:00 Al joined; 9:20:00 Al was muted") is none
}

test "the log has to cover every call of a case, and each case is judged alone" {
  docket_text = "9:05-9:20 A\n9:25-9:30 B\n10:00-10:10 A"
  expect sheets_for("9:00 Al joined\n9:40 Al left", docket_text, "Al").map(it => it.doubt)
    == [some(Doubt.outside_log), none]
}

// Either of the two could be the one who was there from 9:00.
test "nobody is absent on a guess at which of two devices took their name" {
  twins = "9:00 iPad joined\n9:25 iPad joined [another device]"
  log_text = "{twins}\n9:30 iPad renamed to Bo\n9:31 iPad renamed to Al\n10:00 Meeting ended"
  expect sheets_for(log_text, "9:05-9:20 A\n9:40-9:50 B", "Al\nBo").map(outline) == [
    ["Al: unresolved 0/0/0", "Bo: unresolved 0/0/0"],
    ["Al: present 600/0/0", "Bo: present 600/0/0"],
  ]
}

test "a call with no end isn't over just because the log stops with people connected" {
  session = Session(read_log("9:00 Al joined\n9:06 Al was muted"), "9:05 A", "Al\nBo")
  expect session.findings_in(:docket).map(it => it.message)
    == ["This call needs an end time, since the log stops before it ends."]
}

type Minute = Int where 0 <= it < 60

fn past_nine(minute: Int) -> Text { time_text(32_400 + 60 * minute) }

// Al is the judge, and is connected throughout.
test "someone who came is never absent because the end of the log is missing" (
  calls: List<(Minute, Minute?)>,
  arrival: Minute,
  cut: Minute,
) {
  var docket_text = ""
  for i, (start, length) in calls.first_items(4) {
    end = if length is some(minutes) { "-{past_nine(start + minutes + 1)}" } else { "" }
    docket_text.add("{past_nine(start)}{end} C-{i}\n")
  }

  (start, bo_joins) =
    ("9:00 Al joined\n{past_nine(cut)} Al was muted", "\n{past_nine(arrival)} Bo joined")
  whole = sheets_for("{start}{bo_joins}\n11:00 Meeting ended", docket_text, "Al\nBo")
  for sheet in sheets_for(
    start + if arrival <= cut { bo_joins } else { "" },
    docket_text,
    "Al\nBo",
  ) {
    if sheet.appearances[1].status != :absent { continue }
    expect whole.any(it => it.case.id == sheet.case.id and it.appearances[1].status == :absent)
  }
}

test "someone who came when their case was called again isn't absent from it" {
  docket_text = "9:05-9:20, 2026 CV 113, Roe v. Li\n10:10-10:16, 2026 CV 113"
  log_text = "9:00 Al joined\n10:00 Bo joined\n11:00 Meeting ended"
  expect sheets_for(log_text, docket_text, "Al,,B\nBo,,2026 CV 113").map(outline)
    == [["Bo: partly_present 360/0/0"]]
}

test "nobody is absent from one day's case on the word of another day's log" {
  log_text = "1/8/27 9:00 Al joined\n1/8/27 9:30 Al left"
  session = Session(read_log(log_text), "1/7/27 9:05-9:20 A\n2027-01-08 9:20-9:30 B", "Al\nBo")
  expect session.cases.map(it => it.number) == ["B"]
  expect session.findings_in(:docket).map(it => (it.line, it.severity)) == [(1, :unread)]
}

type Month = Int where 1 <= it <= 3
type DayOfMonth = Int where 1 <= it <= 28
data Day { month: Month, day: DayOfMonth }

fn Day.spellings(self) -> List<Text> {
  month = ["January", "Feb", "Mar"][@month - 1]
  [
    "{@month}/{@day}/27",
    "{@day.zero_pad(2)}.{@month.zero_pad(2)}.2027",
    "2027-{@month.zero_pad(2)}-{@day.zero_pad(2)}",
    "Mon, {month} {@day}, 2027",
  ]
}

test "a call is used just if it's from the session's day, however that's written" (
  day: Day,
  other: Day,
  is_log_dated: Bool,
) {
  // Nothing says which of two such numbers is the month.
  if (other.month, other.day) == (day.day, day.month) { return }
  for written in day.spellings() {
    log = read_log("{if is_log_dated { written } else { "" }} 9:00 Al joined\n9:30 Al left")
    calls = day.spellings().map(it => "{it} 9:05-9:10 A")
      + other.spellings().map(it => "{it} 9:15-9:20 B")
    session = Session(log, calls.join("\n"), "")
    expect session.cases.map(it => it.calls.size).sum() == if other == day { 8 } else { 4 }
    expect session.open_lines([], Paperwork {}) == if other == day { 0 } else { 4 }
  }
}

// Rules out the one caller with one list, and returns who they are with another.
fn ruled_out(name: Str, before: Str, after: Str) -> Identity {
  log = read_log("9:00 {name} joined")
  (then, now) = (Session(log, "", before), Session(log, "", after))
  caller = then.connections[0]
  made = Decision(:bystander, caller, then.matches().get(caller.label()), then.profiles)
  callers_of(now, decisions: Map.of([made], it => (caller.id, it)))[0].identity
}

test ruled_out {
  "Bobby", "Al Roe", "Al Roe\nRobert Li"                         => :unidentified
  "Bobby", "Robert Li", "Robert Li\nRobert Roe"                  => :unidentified
  "Clerk", "Al Roe", "Al Roe, Clerk"                             => :unidentified
  "1555****162", "Al Roe", "Al Roe,,,555-010-8162"               => :unidentified
  "Al Roe", "Al Roe", "Al Roe\nBo Roe"                           => :unidentified
  "Al Roe", "Bo Li", "Bo Li\nAl Roe"                             => :people(["al roe"])
  "Al Roe", "Al Roe", "Al Roe\nBo Li"                            => :bystander
  "Bobby", "Robert Li\nRobert Roe", "Al Roe\nRobert Li, Witness" => :bystander
  "Bobby", "Robert Li", "Robert Li,,,Bobby"                      => :people(["robert li"])
  "Bobby", "Robert Li,,,Bobby", "Robert Li"                      => :bystander
  "Al Roe", "Al Roe\nAl Bo Roe", "Al Roe"                        => :people(["al roe"])
}
