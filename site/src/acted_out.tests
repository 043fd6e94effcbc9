// Compares the sheet from an acted-out session's log with what really happened in it.
import ./acting { Acted, Form, Move, Pause, Spell, act, busy_moves, clock }
import ./exports { minute_entry, spreadsheet }
import ./helpers { callers_of }
import ./paper { Paper, write_up }
import ./paperwork { Paperwork }
import ./reading/lines { add_to_line }
import ./reading/log { read_log }
import ./reading/questions { Answer, room_tag }
import ./rules/clock as time_rules { Span, length_text }
import ./rules/courtroom { Entry, Extent }
import ./rules/linking { Decision }
import ./rules/presence { Presence }
import ./rules/sheet { Sheet, Status }
import ./session { Session }
import ./signing { Signatures }

const roster = "Al Roe,,A,555-010-4477\nBo Li,,A"

// Whom the page can tell that a device belongs to, by the name that it ends up with.
table owner_of(name: Str) -> Str {
  "Al Roe" or "Al Roe's iPhone"               => "Al Roe"
  "+1 555 010 4477" or "Al Roe (phone)"       => "Al Roe"
  "Bo Li" or "Bo Li's iPad" or "Bo Li (iPad)" => "Bo Li"
  else                                        => ""
}

type Start = Int where 0 <= it <= 100
type Length = Int where 1 <= it <= 150
data Call { start: Start, length: Length }

data Setting { call: Call, second_call: Call?, limit: Pause, rules_out_strangers: Bool }

// An entry for the courtroom. One with no times is for the whole case, or for all of their cases.
data Recorded { is_al: Bool, times: Call?, is_for_all: Bool }

fn Recorded.name(self) -> Str {
  if @is_al { "Al Roe" } else { "Bo Li" }
}

fn Recorded.entry(self) -> Entry {
  extent: Extent = match @times {
    some(it) => :between(Span { start: 32_400 + it.start, end: 32_400 + it.end() })
    none => if @is_for_all { :all_cases } else { :whole_case("a", "A") }
  }

  Entry { person_id: @name().lower_ascii(), name: @name(), extent }
}

fn Call.end(self) -> Int { @start + @length }

fn Call.has(self, second: Int) -> Bool { @start <= second < @end() }

fn Setting.calls(self) -> List<Call> { [some(@call), @second_call].filter_map(it => it) }

fn Setting.seconds(self) -> List<Int> {
  calls = @calls()
  List.filled_by(250, i => i).filter(second => calls.any(call => call.has(second)))
}

// The clerk answers truthfully. This log's bare arrivals are all in the hearing, and it shows every
// leave, so a second arrival is another device.
fn answered_log(acted: Acted) -> Text {
  var text = acted.lines.join("\n")
  loop {
    question = read_log(text).findings.first_where(it => it.severity is :which_device | :which_room)
      else return text
    room = acted.rooms.get(question.line) else :hearing
    tag = if question.severity == :which_room { room_tag(room) } else { Answer.another_device.tag }
    text = add_to_line(text, question.line, tag)
  }
}

fn sheet_for(log_text: Str, setting: Setting, recorded: [Recorded]) -> Sheet {
  docket = setting.calls().map(call => "{clock(call.start)}-{clock(call.end())} A").join("\n")
  session = Session(read_log(log_text), docket, roster)
  matches = session.matches()
  var decisions = Map<Text, Decision>()
  for connection in session.connections {
    // A clerk who can't say whose a connection was doesn't rule it out.
    if connection.is_mixed_up or matches.has(connection.label()) { continue }
    if setting.rules_out_strangers {
      decisions[connection.id] = Decision(:bystander, connection, none, session.profiles)
    }
  }

  callers = callers_of(session, decisions: decisions)
  session.sheets(callers, setting.limit, paperwork: Paperwork {
    entries: recorded.map(it => it.entry()),
  })[0]
}

// The rest of these functions are a slow model of the rules in README.md.

fn spells_of(acted: Acted, owner: Str) -> List<Spell> {
  acted.visits.filter(visit => owner_of(visit.name) == owner).flat_map(visit => visit.spells)
}

fn whereabouts(spells: [Spell], second: Int, limit: Int) -> Presence {
  rooms = spells.filter(it => it.from <= second < it.to).map(it => it.room)
  if not rooms.is_empty() {
    return if rooms.has(:hearing) { :attending } else { :waiting }
  }

  is_short_gap = spells.any(before => {
    spells.any(after => before.to <= second < after.from <= before.to + limit)
  })

  if is_short_gap { :dropout } else { :away }
}

// Where the person was in each second of the case.
fn course_of(name: Str, acted: Acted, setting: Setting, recorded: [Recorded]) -> List<Presence> {
  spells = spells_of(acted, name)
  setting.seconds().map(second => {
    is_recorded = recorded.any(it => it.name() == name and it.times?.has(second) != false)
    if is_recorded { :courtroom } else { whereabouts(spells, second, setting.limit) }
  })
}

// The second at which someone first attends a call, if that's on time.
fn on_time_from(call: Call, course: [Presence], seconds: [Int]) -> Int? {
  first = try List.filled_by(course.size, i => i).first_where(i => {
    call.has(seconds[i]) and course[i] is :attending | :courtroom
  })

  if call.length >= 120 and seconds[first] < call.start + 60 { seconds[first] } else { none }
}

// Their course, without the seconds that come before they were on time for each call that has them.
fn judged_course(course: [Presence], setting: Setting) -> List<Presence> {
  seconds = setting.seconds()
  calls = setting.calls().map(call => (call, on_time_from(call, course, seconds) else call.start))
  List
    .filled_by(course.size, i => i)
    .filter(i => calls.any(((call, from)) => from <= seconds[i] < call.end()))
    .map(i => course[i])
}

fn allows_absence(acted: Acted, setting: Setting) -> Bool {
  strangers = if setting.rules_out_strangers { [] } else { spells_of(acted, "") }
  setting.calls().all(call => {
    slack = max(0, setting.limit - call.length)
    opening_end = min(call.end(), call.start + 120)
    closing_start = max(call.start, call.end() - 120)
    acted.meetings.any(((from, to)) => max(from, call.start) < min(to, opening_end))
      and acted.meetings.any(((from, to)) => max(from, closing_start) < min(to, call.end()))
      and strangers.all(it => it.to < call.start - slack or call.end() + slack < it.from)
  })
}

fn status_of(whole: [Presence], spells: [Spell], acted: Acted, setting: Setting) -> Status {
  course = judged_course(whole, setting)
  if course.all(it => it is :attending | :courtroom) { return :present }
  if course.has(:attending) or course.has(:courtroom) {
    missed_more = course.has(:waiting) or course.has(:away)
    return if missed_more { :partly_present } else { :present_with_dropouts }
  }

  if course.has(:waiting) { return :stuck }
  if course.has(:dropout) or spells.any(it => setting.seconds().has(it.from)) {
    return :dropped_out
  }

  if allows_absence(acted, setting) { :absent } else { :unresolved }
}

fn expect_true_to(sheet: Sheet, acted: Acted, setting: Setting, recorded: [Recorded]) {
  expect sheet.appearances.map(it => it.person.name) == ["Al Roe", "Bo Li"]
  paper = write_up(sheet, "", "", [], [], [])
  minutes = minute_entry(paper, Signatures())
  for row, appearance in sheet.appearances {
    spells = spells_of(acted, appearance.person.name)
    course = course_of(appearance.person.name, acted, setting, recorded)
    tally = appearance.tally
    expect [
      tally.attending - tally.courtroom,
      tally.courtroom,
      tally.waiting,
      tally.dropout,
      tally.away,
    ] == Presence.all.map(presence => course.count(it => it == presence))
    expect appearance.stretches.flat_map(it => List.filled(it.span.length(), it.presence)) == course
    expect appearance.status == status_of(course, spells, acted, setting)
    judged = judged_course(course, setting)
    expect appearance.judged.flat_map(it => List.filled(it.span.length(), it.presence)) == judged
    expect appearance.was_kept_waiting() == judged.has(:waiting)

    // The minutes warn of each wait, and give the times of each wait and dropout, unless it's
    // excused.
    warning = "{appearance.person.name} was in the waiting room"
    waited = judged.count(it => it == :waiting)
    expect minutes.contains(warning) == (waited > 0)
    expect waited == 0 or minutes.contains("{warning} for {length_text(waited)} while")
    for stretch in appearance.judged.filter(it => it.presence is :waiting | :dropout) {
      expect minutes.contains(stretch.span.text())
    }

    expect_on_time_shown(paper.rows[row].remarks, course, setting)
    logged = course_of(appearance.person.name, acted, setting, [])
    expect_entries_shown(paper, row, course, logged)
  }
}

// One remark stands for the excused seconds, and no dropout is lost among them.
fn expect_on_time_shown(remarks: [Text], course: [Presence], setting: Setting) {
  judged = judged_course(course, setting)
  on_time = remarks.filter(it => it.starts_with("On time"))
  expect on_time.size == if judged.size < course.size { 1 } else { 0 }
  remark = on_time.first() else return
  arrivals = setting.calls().filter_map(call => on_time_from(call, course, setting.seconds()))
  expect arrivals.any(it => remark.starts_with("On time, from {clock(it)}"))
  expect remark.contains("dropout")
    == (judged.count(it => it == :dropout) < course.count(it => it == :dropout))
}

// The minutes and the spreadsheet give just the times that the clerk entered, and what they cover.
fn expect_entries_shown(paper: Paper, at: Int, course: [Presence], logged: [Presence]) {
  row = paper.rows[at]
  entered = List.filled_by(course.size, i => i).filter(i => course[i] == :courtroom)
  times = row.stretches.filter(it => it.presence == :courtroom).map(it => it.span.text())
  remark =
    "In the courtroom, as entered by the clerk, {length_text(entered.size)}: {times.join(", ")}"
  expect row.remarks.filter(it => it.contains("courtroom"))
    == if entered.is_empty() { [] } else { [remark] }
  expect minute_entry(paper, Signatures()).contains(remark) == not entered.is_empty()
  expect spreadsheet([paper], Signatures()).lines()[at + 1].contains(remark)
    == not entered.is_empty()

  caution =
    paper.cautions.first_where(it => it.text.starts_with("{row.name} is recorded"))?.text else ""
  for (presence, words) in [
    (Presence.waiting, "that the log has in the waiting"),
    (:dropout, "of dropout"),
  ] {
    seconds = entered.count(i => logged[i] == presence)
    expect if seconds == 0 {
      not caution.contains(words)
    } else {
      caution.contains(" {length_text(seconds)} {words}")
    }
  }
}

// Until `known_from` the log can't say who was who. Nobody is given a second that wasn't theirs, or
// is called absent unless they were, and from then on each room is exact.
fn expect_no_guess(
  sheet: Sheet,
  acted: Acted,
  setting: Setting,
  recorded: [Recorded],
  known_from: Int,
) {
  for appearance in sheet.appearances {
    spells = spells_of(acted, appearance.person.name)
    course = course_of(appearance.person.name, acted, setting, recorded)
    shown = appearance.stretches.flat_map(it => List.filled(it.span.length(), it.presence))
    for i, second in setting.seconds() {
      expect (shown[i] == :courtroom) == (course[i] == :courtroom)
      if shown[i] == :attending { expect course[i] == :attending }
      if second >= known_from and course[i] is :attending | :waiting {
        expect shown[i] == course[i]
      }
    }

    if appearance.status == :absent { expect status_of(course, spells, acted, setting) == :absent }
  }
}

// If the log can't say whose past a renamed device has, the clerk has to be told.
fn expect_true_or_pointed_out(acted: Acted, setting: Setting, recorded: [Recorded] = []) {
  log_text = answered_log(acted)
  sheet = sheet_for(log_text, setting, recorded)
  unclear = acted.renamings.filter(it => it.has_met_twin)
  last = unclear.last() else return expect_true_to(sheet, acted, setting, recorded)
  expect read_log(log_text).findings.any(it => it.line == unclear[0].line)
  expect_no_guess(sheet, acted, setting, recorded, last.time)
}

test "the sheet from any form of log agrees with what really happened" (
  moves: List<(Move, Pause)>,
  form: Form,
  setting: Setting,
) {
  expect_true_or_pointed_out(act(moves, form), setting)
}

test "so does the sheet from a long, busy session" (seed: u32, setting: Setting) {
  for form in Form.all {
    expect_true_or_pointed_out(act(busy_moves(seed), form), setting)
  }
}

// Few generated calls are long enough to be on time for, so these last about two minutes or more.
test "and one whose calls can be joined on time" (seed: u32, start: Start, later: Start?) {
  setting = Setting {
    call: Call { start, length: Length(118 + seed % 5) },
    second_call: later.map(it => Call { start: it, length: if seed % 2 == 0 { 150 } else { 10 } }),
    limit: 20,
    rules_out_strangers: true,
  }

  expect_true_or_pointed_out(act(busy_moves(seed), :sentences), setting)
}

test "and so does one with entries for the courtroom" (
  moves: List<(Move, Pause)>,
  setting: Setting,
  recorded: List<Recorded>,
) {
  expect_true_or_pointed_out(act(moves, :sentences), setting, recorded: recorded.first_items(4))
}
