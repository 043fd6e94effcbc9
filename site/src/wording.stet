// Puts a sheet into words, once for the screen, the printout and the exports alike.
import ./rules/caveats { Caveats }
import ./rules/clock { Offset, Second, Span, hull, length_text, minute_text, time_text, whole_day }
import ./rules/connection { Connection }
import ./rules/court { Case, Person, distinct }
import ./rules/courtroom { Extent }
import ./rules/linking { Caller, stays_of }
import ./rules/presence { Presence, combine, seconds_spent }
import ./rules/sheet { Appearance, Covered, Doubt, Sheet, is_near }

pub table presence_label(presence: Presence) -> Str {
  :attending => "In the hearing"
  :courtroom => "In the courtroom"
  :waiting   => "In the waiting room"
  :dropout   => "Short dropout"
  :away      => "Not connected"
}

// As in "9:47–9:51 and 10:10–10:16".
pub fn calls_text(case: Case) -> Text { and_list(case.calls.map(call => short_text(call))) }

fn short_text(span: Span) -> Text {
  if span.start % 60 != 0 or span.end % 60 != 0 { return span.text() }
  "{minute_text(span.start)}–{minute_text(span.end)}"
}

// As in "for 9:00–9:08".
pub fn extent_text(extent: Extent) -> Text {
  match extent {
    :whole_case(_, number) => "for the whole of {number}"
    :all_cases => "for all of their cases"
    :between(span) => "for {short_text(span)}"
  }
}

pub fn and_list(items: [Text]) -> Text {
  last = items.last() else return ""
  if items.size == 1 { last } else { "{items[..items.size - 1].join(", ")} and {last}" }
}

pub fn labels_of(connections: [Connection]) -> List<Text> {
  distinct(connections.map(it => it.label()))
}

// The devices that the person had on the call during the case.
pub fn devices_of(person: Person, case: Case, callers: [Caller]) -> List<Text> {
  theirs = callers.filter(it => it.is_used_by(person.id) and is_near(it.connection.stays, case))
  labels_of(theirs.map(it => it.connection))
}

// Accounts for every second of the case that the person didn't attend by video.
pub fn remarks_on(appearance: Appearance, callers: [Caller]) -> List<Text> {
  if appearance.status is :absent | :unresolved {
    all_day = combine(stays_of(callers, appearance.person.id), 0, [whole_day])
    times = all_day.filter(it => it.presence != :away).map(it => it.span)
    return if hull(times) is some(span) {
      ["Only seen outside this case, within {span.text()}"]
    } else {
      []
    }
  }

  timed = [Presence.courtroom, :waiting, :dropout, :away].filter_map(presence => {
    times = appearance.judged.filter(it => it.presence == presence).map(it => it.span.text())
    if times.is_empty() { return none }
    what: Text = match presence {
      :courtroom => "{presence_label(presence)}, as entered by the clerk"
      :dropout => times.size.with_noun("dropout", "dropouts")
      else => presence_label(presence)
    }

    "{what}, {length_text(seconds_spent(appearance.judged, presence))}: {times.join(", ")}"
  })

  drops = brief_dropouts(appearance, callers)
  remarks = on_time_remark(appearance, drops) + timed
  brief = distinct(drops.filter(time => not appearance.is_excused(time)).map(it => time_text(it)))
  if brief.is_empty() { return remarks }
  count = brief.size.with_noun("dropout", "dropouts")
  remarks + ["{count} too brief for the log to time: {brief.join(", ")}"]
}

// Gives at most one remark, for all of the excused seconds. It owns up to a dropout among them,
// since the copied text has no bar or column in which that would remain visible.
fn on_time_remark(appearance: Appearance, brief_drops: [Second]) -> List<Text> {
  dropouts = appearance.stretches.filter(it => it.presence == :dropout)
  var has_dropout_by_arrival = Map<Second, Bool>()
  for lead_in in appearance.lead_ins {
    for second in lead_in.start..lead_in.end {
      if not appearance.is_excused(second) { continue }
      edit has_dropout = has_dropout_by_arrival.get_or_insert(lead_in.end, false)
      if brief_drops.has(second) or dropouts.any(it => it.span.has(second)) { has_dropout = true }
    }
  }

  times = has_dropout_by_arrival.map((arrival, has_dropout) => {
    "from {time_text(arrival)}{if has_dropout { " (after a dropout)" } else { "" }}"
  })

  if times.is_empty() { [] } else { ["On time, {and_list(times)}"] }
}

// The times when the person left and was back at once, which no stretch shows. In a log with no
// seconds, that can hide most of a minute.
fn brief_dropouts(appearance: Appearance, callers: [Caller]) -> List<Second> {
  theirs = callers.filter(it => it.is_used_by(appearance.person.id)).map(it => it.connection)
  leaves = theirs.filter(it => not it.is_mixed_up).map(it => it.span().end)

  // An entry hides whether they were connected, so the log is asked again.
  logged = if appearance.tally.courtroom == 0 {
    appearance.stretches
  } else {
    combine(theirs.flat_map(it => it.stays), 0, appearance.stretches.map(it => it.span))
  }

  connected = logged.filter(it => it.presence is :attending | :waiting)
  leaves.sorted().filter(time => {
    connected.any(it => it.span.start < time < it.span.end)
      and not theirs.any(it => it.span().start < time < it.span().end)
  })
}

pub type Concern =
  | kept_waiting
  | covered
  | unidentified
  | doubt
  | hidden_waiting
  | moved
  | uncalled
  | set_aside
  | changed

pub data Caution { concern: Concern, text: Text }

// Every form of a sheet takes its cautions from here, so that all of its readers see the same ones.
pub fn cautions(sheet: Sheet) -> List<Caution> {
  // Each person who was kept waiting is named in a caution, and there's no other caution like it.
  claim result.count(it => it.concern == :kept_waiting)
    == sheet.appearances.count(it => it.was_kept_waiting())
  claim every appearance in sheet.appearances {
    if appearance.was_kept_waiting() {
      any it in result {
        it.concern == :kept_waiting and it.text.starts_with(appearance.person.name)
      }
    }
  }

  // The same goes for each person whose entries cover waiting or a dropout.
  claim result.count(it => it.concern == :covered)
    == sheet.appearances.count(it => it.has_covered_time())
  claim every appearance in sheet.appearances {
    if appearance.covered.waiting > 0 or appearance.covered.dropout > 0 {
      any it in result {
        it.concern == :covered and it.text.starts_with(appearance.person.name)
      }
    }
  }

  // Whatever holds back an absence is given as a caution.
  claim result.any(it => it.concern == :unidentified) == not sheet.unidentified.is_empty()
  claim result.any(it => it.concern == :doubt) == (sheet.doubt is not none)

  // So are a move of the log's times, and the slips that hold back nothing.
  claim result.any(it => it.concern == :moved) == (sheet.caveats.moved_by is not none)
  claim result.any(it => it.concern == :uncalled) == not sheet.caveats.uncalled.is_empty()
  claim result.any(it => it.concern == :set_aside)
    == (sheet.caveats.log_set_aside > 0
      or sheet.caveats.calls_set_aside > 0
      or sheet.caveats.list_set_aside > 0)

  waiting = waiting_warnings(sheet).map(text => Caution { concern: :kept_waiting, text })
  covered = covered_cautions(sheet)
  doubts = doubt_cautions(sheet)
  caveats = cautions_for(sheet.caveats)
  prove waiting.count(it => it.concern == :covered) == 0
  prove covered.count(it => it.concern == :covered) == covered.size
  prove doubts.count(it => it.concern == :covered) == 0
  prove caveats.count(it => it.concern == :covered) == 0
  prove covered.count(it => it.concern == :kept_waiting) == 0
  prove doubts.count(it => it.concern == :kept_waiting) == 0
  prove caveats.count(it => it.concern == :kept_waiting) == 0
  waiting + covered + doubts + caveats
}

fn doubt_cautions(sheet: Sheet) -> List<Caution> {
  claim every it in result { it.concern is :unidentified | :doubt }
  claim result.any(it => it.concern == :unidentified) == not sheet.unidentified.is_empty()
  claim result.any(it => it.concern == :doubt) == (sheet.doubt is not none)

  var all = List<Caution>()
  if unidentified_warning(sheet) is some(text) {
    all.push(Caution { concern: :unidentified, text })
  }

  if sheet.doubt is some(doubt) {
    all.push(Caution { concern: :doubt, text: doubt_warning(doubt) })
  }

  all
}

fn cautions_for(caveats: Caveats) -> List<Caution> {
  claim every it in result {
    it.concern is :hidden_waiting | :moved | :uncalled | :set_aside
  }

  claim result.any(it => it.concern == :moved) == (caveats.moved_by is not none)
  claim result.any(it => it.concern == :uncalled) == not caveats.uncalled.is_empty()
  claim result.any(it => it.concern == :set_aside)
    == (caveats.log_set_aside > 0 or caveats.calls_set_aside > 0 or caveats.list_set_aside > 0)

  var all = List<Caution>()
  if caveats.hides_waiting {
    text = "This log can't tell waiting from attending, since a table in it never shows the waiting room."
    all.push(Caution { concern: :hidden_waiting, text })
  }

  if caveats.moved_by is some(minutes) {
    all.push(Caution { concern: :moved, text: move_text(minutes) })
  }

  if not caveats.uncalled.is_empty() {
    all.push(Caution { concern: :uncalled, text: uncalled_warning(caveats.uncalled) })
  }

  if caveats.log_set_aside > 0 {
    lines = caveats.log_set_aside.with_noun("line", "lines")
    text = "Drawn up without {lines} of the log that the clerk set aside."
    all.push(Caution { concern: :set_aside, text })
  }

  if set_aside_warning(caveats) is some(text) { all.push(Caution { concern: :set_aside, text }) }

  all
}

pub fn move_text(minutes_ahead: Offset) -> Text {
  if minutes_ahead == 0 {
    return "The log's times weren't moved, since the court's clock is 0 hours from UTC."
  }

  (hours, minutes) = (minutes_ahead.abs() / 60, minutes_ahead.abs() % 60)
  var words: List<Text> = [if minutes_ahead < 0 { "back" } else { "forward" }]
  if hours > 0 { words.push(hours.with_noun("hour", "hours")) }
  if minutes > 0 { words.push(minutes.with_noun("minute", "minutes")) }
  "The log's times were moved {words.join(" ")}, wherever they were marked as UTC."
}

fn uncalled_warning(numbers: [Text]) -> Text {
  if numbers.size == 1 { return "{numbers[0]} is on the list but wasn't called." }
  "{and_list(numbers)} are on the list but weren't called."
}

fn set_aside_warning(caveats: Caveats) -> Text? {
  (calls, list) = (caveats.calls_set_aside, caveats.list_set_aside)
  if calls > 0 and list > 0 {
    return "{calls.with_noun("line", "lines")} of the calls and {list} of the list were set aside."
  }

  (count, text) = if calls > 0 { (calls, "the calls") } else { (list, "the list") }
  if count <= 0 { return none }
  "{count.with_noun("line", "lines")} of {text} {if count == 1 { "was" } else { "were" }} set aside."
}

fn waiting_warnings(sheet: Sheet) -> List<Text> {
  sheet.appearances.filter(it => it.was_kept_waiting()).map(appearance => {
    ending = if appearance.status == :stuck { ", and attended none of it" } else { "" }
    "{appearance.person.name} was in the waiting room for {length_text(appearance.judged_tally.waiting)} while this case was heard{ending}."
  })
}

fn covered_cautions(sheet: Sheet) -> List<Caution> {
  claim result.size == sheet.appearances.count(it => it.has_covered_time())
  claim every it in result { it.concern == :covered }
  claim every appearance in sheet.appearances {
    if appearance.has_covered_time() {
      any it in result { it.text.starts_with(appearance.person.name) }
    }
  }

  sheet.appearances.filter(it => it.has_covered_time()).map(appearance => {
    text = "{appearance.person.name} is recorded in the courtroom{covered_text(appearance.covered)}"
    Caution { concern: :covered, text }
  })
}

fn covered_text(covered: Covered) -> Text {
  dropout = "covers {length_text(covered.dropout)} of dropout."
  if covered.waiting <= 0 { return ", and the entry {dropout}" }
  waiting = " for {length_text(covered.waiting)} that the log has in the waiting room."
  if covered.dropout > 0 { "{waiting} The entry also {dropout}" } else { waiting }
}

fn unidentified_warning(sheet: Sheet) -> Text? {
  if sheet.unidentified.is_empty() { return none }
  callers = labels_of(sheet.unidentified).map(label => {
    stays = sheet.unidentified.filter(it => it.label() == label).flat_map(it => it.stays)
    waited = seconds_spent(combine(stays, 0, sheet.case.calls), :waiting)
    if waited == 0 { "“{label}”" } else { "“{label}” ({length_text(waited)} in the waiting room)" }
  })

  is_holding_back = sheet.appearances.any(it => it.status == :unresolved)
  ending = if is_holding_back { " Nobody is marked absent until that's settled." } else { "" }
  "Not yet identified: {and_list(callers)}.{ending}"
}

table doubt_warning(doubt: Doubt) -> Str {
  :clock_unknown   => "Nobody is marked absent until the clerk says how far the court's clock is from the log's, which is in UTC."
  :open_lines      => "Nobody is marked absent while some of the pasted lines are unsettled."
  :outside_log     => "Nobody is marked absent, since the log doesn't cover a time when this case was called."
  :ends_early      => "Nobody is marked absent, since the log's meeting wasn't running in the last two minutes of a call of this case."
  :log_stops_early => "Nobody is marked absent, since the log stops before this case ends. Anyone still connected is counted as staying."
}

// Those who were in the hearing during the case without being expected at it.
pub fn onlookers(case: Case, people: [Person], callers: [Caller]) -> List<Text> {
  inside = callers.filter(caller => caller.connection.stays.any(stay => {
    stay.room == :hearing and case.calls.any(call => call.overlaps(stay.span))
  }))

  others = people.filter(person => {
    not person.is_expected_at(case) and inside.any(it => it.is_used_by(person.id))
  })

  bystanders = inside.filter(it => it.identity == :bystander).map(it => it.connection)
  others.map(it => it.name) + labels_of(bystanders).map(label => "“{label}” (not a participant)")
}
