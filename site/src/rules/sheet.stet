// Draws up the appearance sheet for one case.
import ./clock { Offset, Span, day_length }
import ./connection { Connection }
import ./court { Case, Person }
import ./courtroom { Visit, is_in_courtroom, times_in_courtroom }
import ./linking { Caller, has_device_in, stays_of }
import ./on_time { are_the_lead_ins, is_judged, judged_parts, lead_ins_of }
import ./presence {
  Presence, Stay, Stretch, combine, is_during, is_faithful, presence_by_rule, seconds_by_rule,
  seconds_spent, total_length,
}

pub table Status        | label: Str {
  present               | "Present"
  present_with_dropouts | "Present, with dropouts"
  partly_present        | "Present in part"
  stuck                 | "Stuck in waiting room"
  dropped_out           | "Dropped out"
  unresolved            | "Unresolved"
  absent                | "Absent"
}

// How many seconds of a case a person spent in each way. Those in the `courtroom` are among those
// `attending`.
pub data Tally { attending: Int, courtroom: Int, waiting: Int, dropout: Int, away: Int }

// How many of a person's seconds in the courtroom the log has as waiting, or as dropouts.
pub data Covered { waiting: Int, dropout: Int }

pub data Appearance {
  person: Person,
  status: Status,
  tally: Tally,
  covered: Covered,
  stretches: List<Stretch>,
  // The times from the start of a call until they came in on time.
  lead_ins: List<Span>,
  // The stretches and the tally without the seconds that being on time excuses.
  judged: List<Stretch>,
  judged_tally: Tally,
}

// Why the log can't yet be trusted to show everyone who came.
pub type Doubt = clock_unknown | open_lines | outside_log | ends_early | log_stops_early

// What a sheet's reader should know about the three texts. Unlike a Doubt, it doesn't hold back an
// absence.
pub data Caveats {
  hides_waiting: Bool = false,
  // How far the log's times in UTC were moved, if it has any.
  moved_by: Offset? = none,
  // The case numbers that are on the list, but weren't called.
  uncalled: List<Text> = [],
  log_set_aside: Int = 0,
  calls_set_aside: Int = 0,
  list_set_aside: Int = 0,
}

pub data Sheet {
  case: Case,
  appearances: List<Appearance>,
  // The callers from the time of the case, in either room, who might be anyone.
  unidentified: List<Connection>,
  doubt: Doubt?,
  caveats: Caveats,
}

pub fn Appearance.was_kept_waiting(self) -> Bool { @judged_tally.waiting > 0 }

pub fn Appearance.is_excused(self, second: Int) -> Bool {
  @lead_ins.any(it => it.has(second)) and not @judged.any(it => it.span.has(second))
}

pub fn Appearance.has_covered_time(self) -> Bool { @covered.waiting > 0 or @covered.dropout > 0 }

// The next functions are the rules for a line of the sheet, in the brief's own terms.

spec fn attends(callers: [Caller], visits: [Visit], person_id: Text, second: Int) -> Bool {
  is_in_courtroom(visits, person_id, second) or has_device_in(callers, person_id, :hearing, second)
}

// A second counts once if they were in the courtroom, or any of their devices was in the hearing.
// Otherwise it counts as waiting if one was in the waiting room.
spec fn is_counted_fairly(
  appearance: Appearance,
  case: Case,
  callers: [Caller],
  visits: [Visit],
) -> Bool {
  id = appearance.person.id
  appearance.tally.attending == range_list(0, day_length).count(second => {
    is_during(case.calls, second) and attends(callers, visits, id, second)
  })
    and appearance.tally.courtroom == range_list(0, day_length).count(second => {
      is_during(case.calls, second) and is_in_courtroom(visits, id, second)
    })
    and appearance.tally.waiting == range_list(0, day_length).count(second => {
      is_during(case.calls, second)
        and has_device_in(callers, id, :waiting_room, second)
        and not attends(callers, visits, id, second)
    })
}

// A caller is from a case's period if they were on during a call, or so close to a brief one that a
// short dropout of theirs could have covered it.
spec fn has_unidentified_caller(case: Case, callers: [Caller], limit: Int) -> Bool {
  any caller in callers {
    caller.identity == :unidentified and any stay in caller.connection.stays {
      any call in case.calls {
        (stay.span.start <= call.end or stay.span.start - call.start <= limit)
          and (call.start <= stay.span.end or call.end - stay.span.end <= limit)
      }
    }
  }
}

// Whether one of their devices came into a room during the case, if only for no time at all.
spec fn has_arrived(person_id: Text, case: Case, callers: [Caller]) -> Bool {
  any caller in callers {
    caller.is_used_by(person_id)
      and any stay in caller.connection.stays { is_during(case.calls, stay.span.start) }
  }
}

// What each status promises about the figures beside it. Someone who attended goes by their judged
// seconds. No two rows can both hold, and which of the last two statuses it is depends on the rest
// of the sheet.
spec fn fits_its_figures(appearance: Appearance, case: Case, callers: [Caller]) -> Bool {
  Tally { attending, waiting, dropout, .. } = appearance.tally
  judged = appearance.judged_tally
  has_left_a_trace = dropout > 0 or has_arrived(appearance.person.id, case, callers)
  match appearance.status {
    :present => attending > 0 and judged.waiting == 0 and judged.dropout == 0 and judged.away == 0
    :present_with_dropouts =>
      attending > 0 and judged.waiting == 0 and judged.dropout > 0 and judged.away == 0
    :partly_present => attending > 0 and (judged.waiting > 0 or judged.away > 0)
    :stuck => attending == 0 and waiting > 0
    :dropped_out => attending == 0 and waiting == 0 and has_left_a_trace
    :unresolved | :absent => attending == 0 and waiting == 0 and not has_left_a_trace
  }
}

// The harms, said without the figures. Nobody who came is called absent, and nobody who neither
// connected nor was recorded in the courtroom is called anything else, unless it's unresolved.
spec fn wrongs_nobody(
  appearance: Appearance,
  case: Case,
  callers: [Caller],
  visits: [Visit],
) -> Bool {
  id = appearance.person.id
  if appearance.status is :absent | :unresolved {
    every second in 0..day_length {
      not is_during(case.calls, second)
        or not (attends(callers, visits, id, second)
          or has_device_in(callers, id, :waiting_room, second))
    }
  } else {
    (any caller in callers { caller.is_used_by(id) })
      or any visit in visits { visit.person_id == id }
  }
}

// One second of the case in the waiting room is enough, unless they were also attending then, or it
// was before they came in on time.
spec fn is_highlighted_fairly(
  appearance: Appearance,
  case: Case,
  callers: [Caller],
  visits: [Visit],
) -> Bool {
  id = appearance.person.id
  stays = stays_of(callers, id)
  entered = times_in_courtroom(visits, id)
  appearance.was_kept_waiting() == any second in 0..day_length {
    is_judged(case.calls, stays, entered, second)
      and has_device_in(callers, id, :waiting_room, second)
      and not attends(callers, visits, id, second)
  }
}

// The judged stretches and their tally add up to the case without the seconds that being on time
// excuses.
spec fn is_judged_fairly(
  appearance: Appearance,
  case: Case,
  callers: [Caller],
  visits: [Visit],
  limit: Int,
) -> Bool {
  stays = stays_of(callers, appearance.person.id)
  entered = times_in_courtroom(visits, appearance.person.id)
  are_the_lead_ins(appearance.lead_ins, case.calls, stays, entered)
    and appearance.judged_tally.waiting == total_length(appearance.judged, :waiting)
    and appearance.judged_tally.dropout == total_length(appearance.judged, :dropout)
    and appearance.judged_tally.away == total_length(appearance.judged, :away)
    and every presence: Presence {
      total_length(appearance.judged, presence)
        == seconds_judged(stays, entered, limit, case, presence)
    }
}

spec fn seconds_judged(
  stays: [Stay],
  entered: [Span],
  limit: Int,
  case: Case,
  presence: Presence,
) -> Int {
  range_list(0, day_length).count(second => {
    is_judged(case.calls, stays, entered, second)
      and presence_by_rule(stays, entered, limit, second) == presence
  })
}

// The harms of being on time, said without its rule. Someone who waited during a call and attended
// none of it is highlighted, and someone who is plain Present missed no second of a short call, and
// none after a longer one's first minute.
spec fn excuses_no_more(
  appearance: Appearance,
  case: Case,
  callers: [Caller],
  visits: [Visit],
) -> Bool {
  id = appearance.person.id
  every call in case.calls {
    has_waited = any second in call.start..call.end {
      has_device_in(callers, id, :waiting_room, second)
    }

    has_attended = any second in call.start..call.end { attends(callers, visits, id, second) }
    missed_little = every second in call.start..call.end {
      attends(callers, visits, id, second)
        or (second < call.start + 60 and call.end - call.start >= 120)
    }

    (appearance.was_kept_waiting() or has_attended or not has_waited)
      and (appearance.status != :present or missed_little)
  }
}

// Every second of a dropout, or in the courtroom, is tallied and lies in a stretch that's shown as
// one. Whatever waiting or dropout the log has and the tally doesn't is given as covered.
spec fn hides_nothing(
  appearance: Appearance,
  case: Case,
  callers: [Caller],
  visits: [Visit],
  limit: Int,
) -> Bool {
  stays = stays_of(callers, appearance.person.id)
  entered = times_in_courtroom(visits, appearance.person.id)
  appearance.tally.dropout
      == seconds_by_rule(stays, entered, limit, case.calls, :dropout, day_length)
    and appearance.tally.dropout == total_length(appearance.stretches, :dropout)
    and appearance.tally.courtroom == total_length(appearance.stretches, :courtroom)
    and appearance.tally.away
      == seconds_by_rule(stays, entered, limit, case.calls, :away, day_length)
    and appearance.covered.waiting == seconds_covered(stays, entered, limit, case, :waiting)
    and appearance.covered.dropout == seconds_covered(stays, entered, limit, case, :dropout)
    and every stretch in appearance.stretches {
      is_faithful(stretch, stays, entered, limit, case.calls)
    }
}

// How many seconds of the case the clerk entered, and the log alone has in one way.
spec fn seconds_covered(
  stays: [Stay],
  entered: [Span],
  limit: Int,
  case: Case,
  logged: Presence,
) -> Int {
  range_list(0, day_length).count(second => {
    is_during(case.calls, second)
      and is_during(entered, second)
      and presence_by_rule(stays, [], limit, second) == logged
  })
}

// An absence is held back just if the sheet gives a reason, and an unidentified caller is one.
spec fn holds_back_absences(sheet: Sheet, callers: [Caller], limit: Int) -> Bool {
  has_stranger = has_unidentified_caller(sheet.case, callers, limit)
  sheet.unidentified.is_empty() == not has_stranger and every appearance in sheet.appearances {
    match appearance.status {
      :absent => sheet.doubt is none and not has_stranger
      :unresolved => sheet.doubt is not none or has_stranger
      else => true
    }
  }
}

// All of the rules, for everyone who is expected at the sheet's case.
pub spec fn keeps_the_rules(
  sheet: Sheet,
  people: [Person],
  callers: [Caller],
  visits: [Visit],
  limit: Int,
) -> Bool {
  case = sheet.case
  sheet.appearances.map(it => it.person) == people.filter(it => it.is_expected_at(case))
    and holds_back_absences(sheet, callers, limit)
    and every appearance in sheet.appearances {
      is_counted_fairly(appearance, case, callers, visits)
        and hides_nothing(appearance, case, callers, visits, limit)
        and fits_its_figures(appearance, case, callers)
        and wrongs_nobody(appearance, case, callers, visits)
        and is_highlighted_fairly(appearance, case, callers, visits)
        and is_judged_fairly(appearance, case, callers, visits, limit)
        and excuses_no_more(appearance, case, callers, visits)
    }
}

pub fn draw_up(
  case: Case,
  people: [Person],
  callers: [Caller],
  visits: [Visit],
  dropout_limit: Int,
  doubt: Doubt?,
  caveats: Caveats,
) -> Sheet {
  claim result.case == case and result.doubt == doubt and result.caveats == caveats
  claim keeps_the_rules(result, people, callers, visits, dropout_limit)

  unidentified = callers
    .filter(
      caller => caller.identity == :unidentified and could_appear(caller, case, dropout_limit)
    )
    .map(caller => caller.connection)
  is_settled = unidentified.is_empty() and doubt is none
  appearances = people
    .filter(person => person.is_expected_at(case))
    .map(person => appearance_of(person, case, callers, visits, dropout_limit, is_settled))
  Sheet { case, appearances, unidentified, doubt, caveats }
}

fn could_appear(caller: Caller, case: Case, dropout_limit: Int) -> Bool {
  caller.connection.stays.any(stay => case.calls.any(call => {
    distance = max(stay.span.start - call.end, call.start - stay.span.end)
    distance <= max(0, dropout_limit - call.length())
  }))
}

// Even a connection that only meets a call's edge, or lasts no time at all, is near it.
pub fn is_near(stays: [Stay], case: Case) -> Bool {
  stays.any(stay => case.calls.any(call => call.touches(stay.span)))
}

fn appearance_of(
  person: Person,
  case: Case,
  callers: [Caller],
  visits: [Visit],
  dropout_limit: Int,
  is_settled: Bool,
) -> Appearance {
  claim result.person == person
  claim is_counted_fairly(result, case, callers, visits) and fits_its_figures(result, case, callers)
  claim wrongs_nobody(result, case, callers, visits)
  claim is_highlighted_fairly(result, case, callers, visits)
  claim is_judged_fairly(result, case, callers, visits, dropout_limit)
  claim excuses_no_more(result, case, callers, visits)
  claim hides_nothing(result, case, callers, visits, dropout_limit)
  claim if result.status == :absent { is_settled }
  claim if result.status == :unresolved { not is_settled }

  stays = stays_of(callers, person.id)
  entered = times_in_courtroom(visits, person.id)
  stretches = combine(stays, dropout_limit, case.calls, entered: entered)
  tally = tally_of(stretches)
  lead_ins = lead_ins_of(case.calls, stays, entered)
  judged = if lead_ins.is_empty() {
    stretches
  } else {
    judged_stretches(stays, entered, dropout_limit, case)
  }

  judged_tally = tally_of(judged)
  was_seen = stays.any(stay => case.calls.any(call => call.has(stay.span.start)))
  appearance = Appearance {
    person,
    status: status_for(tally, judged_tally, was_seen, is_settled),
    tally,
    covered: covered_by(entered, stays, dropout_limit, case),
    stretches,
    lead_ins,
    judged,
    judged_tally,
  }

  // The search is long without this step.
  prove was_seen == has_arrived(person.id, case, callers)
  proof if appearance.lead_ins.is_empty() { counts_as_judged(stays, entered, dropout_limit, case) }
  proof counts_by_device(appearance, case, callers, visits, dropout_limit)
  proof figures_wrong_nobody(appearance, case, callers, visits, dropout_limit)
  proof judged_seconds_show(appearance, case, callers, visits, dropout_limit)
  appearance
}

fn judged_stretches(stays: [Stay], entered: [Span], limit: Int, case: Case) -> List<Stretch> {
  claim every presence: Presence {
    total_length(result, presence) == seconds_judged(stays, entered, limit, case, presence)
  }

  combine(stays, limit, judged_parts(case.calls, stays, entered), entered: entered)
}

// If no second is excused, the whole case's figures are the judged ones.
proof fn counts_as_judged(stays: [Stay], entered: [Span], limit: Int, case: Case) {
  require every second: Int {
    is_during(case.calls, second) == is_judged(case.calls, stays, entered, second)
  }

  claim every presence: Presence {
    seconds_by_rule(stays, entered, limit, case.calls, presence, day_length)
      == seconds_judged(stays, entered, limit, case, presence)
  }
}

fn covered_by(entered: [Span], stays: [Stay], limit: Int, case: Case) -> Covered {
  claim result.waiting == seconds_covered(stays, entered, limit, case, :waiting)
  claim result.dropout == seconds_covered(stays, entered, limit, case, :dropout)

  logged = combine(stays, limit, in_common(entered, case.calls))
  Covered { waiting: seconds_spent(logged, :waiting), dropout: seconds_spent(logged, :dropout) }
}

fn in_common(ones: [Span], others: [Span]) -> List<Span> {
  claim every second: Int {
    is_during(result, second) == (is_during(ones, second) and is_during(others, second))
  }

  var shared = List<Span>()
  for i, one in ones {
    for j, other in others {
      invariant every second: Int {
        is_during(shared, second)
          == ((is_during(ones[..i], second) and is_during(others, second))
            or (one.has(second) and is_during(others[..j], second)))
      }

      (start, end) = (max(one.start, other.start), min(one.end, other.end))
      if start < end { shared.push(Span { start, end }) }
    }
  }

  shared
}

// To count a person's seconds in all of their stays together is to count them device by device.
proof fn counts_by_device(
  appearance: Appearance,
  case: Case,
  callers: [Caller],
  visits: [Visit],
  limit: Int,
) {
  spec stays = stays_of(callers, appearance.person.id)
  spec entered = times_in_courtroom(visits, appearance.person.id)

  require appearance.tally.courtroom
    == seconds_by_rule(stays, entered, limit, case.calls, :courtroom, day_length)
  require appearance.tally.attending - appearance.tally.courtroom
    == seconds_by_rule(stays, entered, limit, case.calls, :attending, day_length)
  require appearance.tally.waiting
    == seconds_by_rule(stays, entered, limit, case.calls, :waiting, day_length)

  claim is_counted_fairly(appearance, case, callers, visits)
}

// A count is zero just if no second is counted, so true figures rule out the harms.
proof fn figures_wrong_nobody(
  appearance: Appearance,
  case: Case,
  callers: [Caller],
  visits: [Visit],
  limit: Int,
) {
  require is_counted_fairly(appearance, case, callers, visits)
    and fits_its_figures(appearance, case, callers)
  require hides_nothing(appearance, case, callers, visits, limit)
  claim wrongs_nobody(appearance, case, callers, visits)
}

// Likewise, a judged second that they missed shows in their highlight or their status.
proof fn judged_seconds_show(
  appearance: Appearance,
  case: Case,
  callers: [Caller],
  visits: [Visit],
  limit: Int,
) {
  spec id = appearance.person.id
  spec stays = stays_of(callers, id)
  spec entered = times_in_courtroom(visits, id)

  require stays_of(callers, id) returns _ and times_in_courtroom(visits, id) returns _
  require is_judged_fairly(appearance, case, callers, visits, limit)
    and fits_its_figures(appearance, case, callers)

  claim is_highlighted_fairly(appearance, case, callers, visits)
  claim excuses_no_more(appearance, case, callers, visits)

  is_counted_if_any(stays, entered, limit, case, :waiting)
  is_counted_if_any(stays, entered, limit, case, :dropout)
  is_counted_if_any(stays, entered, limit, case, :away)
}

proof fn is_counted_if_any(
  stays: [Stay],
  entered: [Span],
  limit: Int,
  case: Case,
  presence: Presence,
) {
  claim (seconds_judged(stays, entered, limit, case, presence) > 0) == any second in 0..day_length {
    is_judged(case.calls, stays, entered, second)
      and presence_by_rule(stays, entered, limit, second) == presence
  }
}

// Someone who is absent from a sheet was absent from one with no more visits and no more doubt.
pub proof fn was_already_absent(
  before: Sheet,
  after: Sheet,
  people: [Person],
  callers: [Caller],
  fewer: [Visit],
  more: [Visit],
  limit: Int,
  row: Int,
) {
  require keeps_the_rules(before, people, callers, fewer, limit)
    and keeps_the_rules(after, people, callers, more, limit)
  require before.case == after.case and (before.doubt is none or after.doubt is not none)
  require every id: Text {
    every second: Int {
      if is_in_courtroom(fewer, id, second) { is_in_courtroom(more, id, second) }
    }
  }

  require 0 <= row < after.appearances.size and after.appearances[row].status == :absent
  claim row < before.appearances.size
    and before.appearances[row].person == after.appearances[row].person
  claim before.appearances[row].status == :absent

  is_untouched(
    before.appearances[row],
    after.appearances[row],
    after.case,
    callers,
    fewer,
    more,
    limit,
  )
}

// They have no second in the courtroom either way, so both rows have the log's own figures.
proof fn is_untouched(
  before: Appearance,
  after: Appearance,
  case: Case,
  callers: [Caller],
  fewer: [Visit],
  more: [Visit],
  limit: Int,
) {
  spec id = after.person.id

  require before.person == after.person and after.status == :absent
  require every second: Int {
    if is_in_courtroom(fewer, id, second) { is_in_courtroom(more, id, second) }
  }

  require wrongs_nobody(after, case, callers, more)
    and hides_nothing(after, case, callers, more, limit)
  require is_counted_fairly(before, case, callers, fewer)
    and hides_nothing(before, case, callers, fewer, limit)

  claim before.tally.attending == 0 and before.tally.waiting == 0
  claim before.tally.dropout == after.tally.dropout
}

fn tally_of(stretches: [Stretch]) -> Tally {
  courtroom = seconds_spent(stretches, :courtroom)
  Tally {
    attending: seconds_spent(stretches, :attending) + courtroom,
    courtroom,
    waiting: seconds_spent(stretches, :waiting),
    dropout: seconds_spent(stretches, :dropout),
    away: seconds_spent(stretches, :away),
  }
}

// Someone can have been seen with nothing to tally, if they joined and left in the same second.
fn status_for(tally: Tally, judged: Tally, was_seen: Bool, is_settled: Bool) -> Status {
  if tally.attending > 0 {
    if judged.waiting > 0 or judged.away > 0 { return :partly_present }
    return if judged.dropout > 0 { :present_with_dropouts } else { :present }
  }

  if tally.waiting > 0 { return :stuck }
  if tally.dropout > 0 or was_seen { return :dropped_out }
  if is_settled { :absent } else { :unresolved }
}
