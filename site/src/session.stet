// Puts the three pasted texts together into one session of the court.
import ./paperwork { Paperwork, adds_entries, has_all_its_rows }
import ./reading/docket { read_docket }
import ./reading/lines { Finding, count_set_aside }
import ./reading/log { ConnectionLog }
import ./reading/roster { read_roster }
import ./rules/caveats { Caveats }
import ./rules/clock { Second, Span, hull }
import ./rules/connection { Connection, held_until, is_held_over }
import ./rules/court { Case, Person }
import ./rules/courtroom { visits_for }
import ./rules/coverage { LogTimes, has_anyone_heard, is_covered_by_rule }
import ./rules/linking { Caller, Decision, link }
import ./rules/matching { Profile, sure_clue }
import ./rules/sheet { Doubt, Sheet, draw_up, keeps_the_rules, was_already_absent }

pub table Source | label: Str {
  log            | "Connection log"
  docket         | "Case calls"
  roster         | "Expected participants"
}

pub data Session {
  connections: List<Connection>,
  people: List<Person>,
  profiles: List<Profile>,
  cases: List<Case>,
  log_times: LogTimes,
  caveats: Caveats,
  findings: List<(Source, Finding)>,
}

pub fn Session.new(log: ConnectionLog, docket_text: Str, roster_text: Str) -> Session {
  // Nothing that the log's reader found is lost on the way to the sheets.
  claim result.log_times == log.times
  claim every finding in log.findings {
    any it in result.findings { it.1 == finding }
  }

  // Nor is anything that the other two found, so their open lines hold back an absence too.
  spec log_stops = if log.connections.any(it => it.is_left_open) {
    none
  } else {
    log.times.span?.end
  }

  spec called = read_docket(docket_text, log_stops, log_date: log.date)
  spec listed = read_roster(roster_text, called.cases)
  claim result.cases == called.cases and result.people == listed.people
  claim every finding in called.findings + listed.findings {
    any it in result.findings { it.1 == finding }
  }

  // The log's caveats are kept, and the slips in the other two texts are added.
  claim result.caveats == Caveats {
    ..log.caveats,
    uncalled: listed.uncalled,
    calls_set_aside: count_set_aside(docket_text),
    list_set_aside: count_set_aside(roster_text),
  }

  claim result.connections.size == log.connections.size
  claim every i, held in result.connections { is_held_over(log.connections[i], held) }

  // A log that stops with people still connected doesn't show when the last call ended.
  is_cut_short = log.connections.any(it => it.is_left_open)
  log_end = if is_cut_short { none } else { log.times.span?.end }
  docket = read_docket(docket_text, log_end, log_date: log.date)
  roster = read_roster(roster_text, docket.cases)
  last_call_end = hull(docket.cases.flat_map(case => case.calls))?.end else 0
  Session {
    connections: held_until(log.connections, last_call_end),
    people: roster.people,
    profiles: roster.people.map(person => Profile(person)),
    cases: docket.cases,
    log_times: log.times,
    caveats: Caveats {
      ..log.caveats,
      uncalled: roster.uncalled,
      calls_set_aside: count_set_aside(docket_text),
      list_set_aside: count_set_aside(roster_text),
    },
    findings: log.findings.map(it => (Source.log, it))
      + docket.findings.map(it => (Source.docket, it))
      + roster.findings.map(it => (Source.roster, it)),
  }
}

pub fn Session.findings_in(self, source: Source) -> List<Finding> {
  @findings.filter(it => it.0 == source).map(it => it.1)
}

// How many lines the clerk still has to mend, answer for or set aside. An entry or a note that has
// lost its row counts as one, and so does a device that's in question.
pub fn Session.open_lines(self, callers: [Caller], paperwork: Paperwork) -> Int {
  claim result >= 0 and (result > 0) == has_open_line(self, callers, paperwork)

  in_question = callers.filter(it => it.is_in_question()).map(it => it.connection.label())
  @findings.count(it => it.1.severity != :note)
    + paperwork.strays(@people, @cases).size
    + Set.of(in_question).size
}

spec fn has_open_line(session: Session, callers: [Caller], paperwork: Paperwork) -> Bool {
  (any finding in session.findings { finding.1.severity != :note })
    or (any caller in callers { caller.is_in_question() })
    or not has_all_its_rows(paperwork, session.people, session.cases)
}

// From the first thing that happened to the last.
pub fn Session.span(self) -> Span? {
  hull(@connections.map(it => it.span()) + @cases.flat_map(case => case.calls))
}

spec fn is_sure_match(session: Session, label: Text, person_id: Text) -> Bool {
  any it in session.connections {
    it.label() == label and sure_clue(it, session.profiles)?.person_id == person_id
  }
}

// Returns the id of the person who surely goes with each label that has one.
pub fn Session.matches(self) -> Map<Text, Text> {
  claim every label, id in result { is_sure_match(self, label, id) }

  var matches = Map<Text, Text>()
  for label, connections in @connections.group_by(it => it.label()) {
    prove connections[0].label() == label and @connections.has(connections[0])
    if sure_clue(connections[0], @profiles) is some(clue) { matches[label] = clue.person_id }
  }

  matches
}

// If the log stops during a call with people still connected, this is when the last call ends.
pub fn Session.assumed_end(self) -> Second? {
  log_end = try @log_times.span?.end
  end = try hull(@cases.flat_map(case => case.calls))?.end
  if end > log_end and @connections.any(it => it.is_left_open) { end } else { none }
}

// Returns the assumed end, if the clerk may confirm it with one press.
pub fn Session.end_to_confirm(self) -> Second? {
  // That press mustn't vouch for a call that the log has nothing of.
  claim if result is not none {
    @log_times.span is some(span) and every case in @cases {
      every call in case.calls { call.start < span.end }
    }
  }

  log_end = try @log_times.span?.end
  has_every_start = @cases.all(case => case.calls.all(call => call.start < log_end))
  if has_every_start { @assumed_end() } else { none }
}

// The log can be trusted about a case if no line is open, it covers each of the case's calls, and
// it doesn't stop before one ends with people still connected.
spec fn is_beyond_doubt(
  session: Session,
  case: Case,
  callers: [Caller],
  paperwork: Paperwork,
) -> Bool {
  is_anyone_left = any connection in session.connections { connection.is_left_open }
  not has_open_line(session, callers, paperwork)
    and session.log_times.span is some(span)
    and every call in case.calls {
      is_covered_by_rule(session.log_times, session.connections, call)
        and not (is_anyone_left and span.end < call.end)
    }
}

// The harm, said without the rule. The log begins two minutes or more into a call, or it stops that
// long before the call ends, or its meeting does and there's no sign of another in time.
spec fn misses_an_end(session: Session, call: Span) -> Bool {
  times = session.log_times
  span = times.span else return true
  span.start >= call.start + 120 or span.end <= call.end - 120 or any end in times.ends {
    end <= call.end - 120
      and not (any start in times.starts { end < start < call.end })
      and not has_anyone_heard(session.connections, end, call.end)
  }
}

fn Session.doubt_about(self, case: Case, has_open_lines: Bool) -> Doubt? {
  if @findings.any(it => it.1.severity == :in_utc) { return :clock_unknown }
  if has_open_lines { return :open_lines }
  logged = @log_times.span else return :outside_log
  runs_on = case.calls.any(call => call.end > logged.end)
  if runs_on and @connections.any(it => it.is_left_open) { return :log_stops_early }
  if not case.calls.all(call => @log_times.covers_start(call, @connections)) { return :outside_log }
  if case.calls.all(call => @log_times.covers_end(call, @connections)) { none } else { :ends_early }
}

pub fn Session.sheets(
  self,
  callers: [Caller],
  dropout_limit: Int,
  paperwork: Paperwork = Paperwork {},
) -> List<Sheet> {
  claim result.map(sheet => sheet.case) == @cases
  claim every sheet in result { sheet.caveats == @caveats }
  claim every sheet in result {
    keeps_the_rules(
      sheet,
      @people,
      callers,
      visits_for(paperwork.entries, @people, @cases),
      dropout_limit,
    )
  }

  claim every sheet in result {
    (sheet.doubt is none) == is_beyond_doubt(self, sheet.case, callers, paperwork)
  }

  // A line that couldn't be read might be the very one that shows someone arriving, and one
  // with a question about it might put them in either room. An entry with no row might be theirs,
  // and so might a device that's in question.
  claim if has_open_line(self, callers, paperwork) {
    every sheet in result {
      every appearance in sheet.appearances { appearance.status != :absent }
    }
  }

  // Someone may have come in the part of a call that the log misses.
  claim every sheet in result {
    if any call in sheet.case.calls { misses_an_end(self, call) } {
      every appearance in sheet.appearances { appearance.status != :absent }
    }
  }

  has_open_lines = @open_lines(callers, paperwork) > 0
  visits = visits_for(paperwork.entries, @people, @cases)
  @cases.map(
    case => draw_up(
      case,
      @people,
      callers,
      visits,
      dropout_limit,
      @doubt_about(case, has_open_lines),
      @caveats,
    )
  )
}

// The rule about absence, from the session's connections to its sheets. Nobody is marked absent if
// one that's neither matched nor decided was on during the case, in either room, whoever has been
// recorded in the courtroom.
pub proof fn strangers_hold_back_absences(
  session: Session,
  matches: Map<Text, Text>,
  decisions: Map<Text, Decision>,
  dropout_limit: Second,
  paperwork: Paperwork,
  at: Int,
) {
  require 0 <= at < session.connections.size

  spec stranger = session.connections[at]

  require not matches.has(stranger.label()) and not decisions.has(stranger.id)

  spec callers = link(session.connections, session.people, session.profiles, matches, decisions)
  claim every sheet in session.sheets(callers, dropout_limit, paperwork: paperwork) {
    if stranger.stays.any(stay => sheet.case.calls.any(call => call.touches(stay.span))) {
      every appearance in sheet.appearances { appearance.status != :absent }
    }
  }
}

// A corrected name can't be told from a deleted person, and anyone on the list may be that person.
// So if someone who was given a device isn't on the list, nobody is marked absent from a case that
// it was on for, whoever else has it.
pub proof fn corrections_make_nobody_absent(
  session: Session,
  matches: Map<Text, Text>,
  decisions: Map<Text, Decision>,
  dropout_limit: Second,
  paperwork: Paperwork,
  at: Int,
  person_id: Text,
) {
  require 0 <= at < session.connections.size

  spec device = session.connections[at]

  require decisions.get(device.id)?.identity is some(:people(chosen)) and chosen.has(person_id)
  require every person in session.people { person.id != person_id }

  spec callers = link(session.connections, session.people, session.profiles, matches, decisions)
  claim every sheet in session.sheets(callers, dropout_limit, paperwork: paperwork) {
    if device.stays.any(stay => sheet.case.calls.any(call => call.touches(stay.span))) {
      every appearance in sheet.appearances { appearance.status != :absent }
    }
  }
}

// Recording someone in the courtroom never makes anyone absent, on any row of any sheet.
pub proof fn entries_make_nobody_absent(
  session: Session,
  callers: [Caller],
  dropout_limit: Second,
  earlier: Paperwork,
  later: Paperwork,
  at: Int,
  row: Int,
) {
  require adds_entries(earlier, later) and 0 <= at < session.cases.size

  spec before = session.sheets(callers, dropout_limit, paperwork: earlier)[at]
  spec after = session.sheets(callers, dropout_limit, paperwork: later)[at]

  require 0 <= row < after.appearances.size and after.appearances[row].status == :absent

  claim row < before.appearances.size and before.appearances[row].status == :absent

  spec fewer = visits_for(earlier.entries, session.people, session.cases)
  spec more = visits_for(later.entries, session.people, session.cases)
  was_already_absent(before, after, session.people, callers, fewer, more, dropout_limit, row)
}
