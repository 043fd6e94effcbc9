// Draws up the appearance sheet for one case. `appearance_of` works out a row, and `status_for` its
// status. The claims' rules are in sheet_spec.stet, and their lemmas in sheet_proofs.stet.
import ./caveats { Caveats }
import ./clock { Span, day_length }
import ./connection { Connection }
import ./court { Case, Person }
import ./courtroom { Visit, is_in_courtroom, times_in_courtroom }
import ./linking { Caller, has_device_in, stays_of }
import ./on_time { are_the_lead_ins, is_judged, judged_parts, lead_ins_of }
import ./presence {
  Presence, Stay, Stretch, combine, in_common, is_during, is_faithful, presence_by_rule,
  seconds_by_rule, seconds_spent, total_length,
}

part sheet_spec, sheet_proofs

pub table Status        | label: Str {
  present               | "Present"
  present_with_dropouts | "Present, with dropouts"
  partly_present        | "Present in part"
  stuck                 | "Stuck in waiting room"
  dropped_out           | "Dropped out"
  unresolved            | "Unresolved"
  absent                | "Absent"
}

// How many seconds of a case a person spent in each way. Those in the `courtroom` are among those
// `attending`.
pub data Tally { attending: Int, courtroom: Int, waiting: Int, dropout: Int, away: Int }

// How many of a person's seconds in the courtroom the log has as waiting, or as dropouts.
pub data Covered { waiting: Int, dropout: Int }

pub data Appearance {
  person: Person,
  status: Status,
  tally: Tally,
  covered: Covered,
  stretches: List<Stretch>,
  // The times from the start of a call until they came in on time.
  lead_ins: List<Span>,
  // The stretches and the tally without the seconds that being on time excuses.
  judged: List<Stretch>,
  judged_tally: Tally,
}

// Why the log can't yet be trusted to show everyone who came.
pub type Doubt = clock_unknown | open_lines | outside_log | ends_early | log_stops_early

pub data Sheet {
  case: Case,
  appearances: List<Appearance>,
  // The callers from the time of the case, in either room, who might be anyone.
  unidentified: List<Connection>,
  doubt: Doubt?,
  caveats: Caveats,
}

pub fn Appearance.was_kept_waiting(self) -> Bool { @judged_tally.waiting > 0 }

pub fn Appearance.is_excused(self, second: Int) -> Bool {
  @lead_ins.any(it => it.has(second)) and not @judged.any(it => it.span.has(second))
}

pub fn Appearance.has_covered_time(self) -> Bool { @covered.waiting > 0 or @covered.dropout > 0 }

pub fn draw_up(
  case: Case,
  people: [Person],
  callers: [Caller],
  visits: [Visit],
  dropout_limit: Int,
  doubt: Doubt?,
  caveats: Caveats,
) -> Sheet {
  claim result.case == case and result.doubt == doubt and result.caveats == caveats
  claim keeps_the_rules(result, people, callers, visits, dropout_limit)

  unidentified = callers
    .filter(
      caller => caller.identity == :unidentified and could_appear(caller, case, dropout_limit)
    )
    .map(caller => caller.connection)
  is_settled = unidentified.is_empty() and doubt is none
  appearances = people
    .filter(person => person.is_expected_at(case))
    .map(person => appearance_of(person, case, callers, visits, dropout_limit, is_settled))
  Sheet { case, appearances, unidentified, doubt, caveats }
}

fn appearance_of(
  person: Person,
  case: Case,
  callers: [Caller],
  visits: [Visit],
  dropout_limit: Int,
  is_settled: Bool,
) -> Appearance {
  claim result.person == person
  claim is_counted_fairly(result, case, callers, visits) and fits_its_figures(result, case, callers)
  claim wrongs_nobody(result, case, callers, visits)
  claim is_highlighted_fairly(result, case, callers, visits)
  claim is_judged_fairly(result, case, callers, visits, dropout_limit)
  claim excuses_no_more(result, case, callers, visits)
  claim hides_nothing(result, case, callers, visits, dropout_limit)
  claim if result.status == :absent { is_settled }
  claim if result.status == :unresolved { not is_settled }

  stays = stays_of(callers, person.id)
  entered = times_in_courtroom(visits, person.id)
  stretches = combine(stays, dropout_limit, case.calls, entered: entered)
  tally = tally_of(stretches)
  lead_ins = lead_ins_of(case.calls, stays, entered)
  judged = if lead_ins.is_empty() {
    stretches
  } else {
    judged_stretches(stays, entered, dropout_limit, case)
  }

  judged_tally = tally_of(judged)
  was_seen = stays.any(stay => case.calls.any(call => call.has(stay.span.start)))
  appearance = Appearance {
    person,
    status: status_for(tally, judged_tally, was_seen, is_settled),
    tally,
    covered: covered_by(entered, stays, dropout_limit, case),
    stretches,
    lead_ins,
    judged,
    judged_tally,
  }

  // The search is long without this step.
  prove was_seen == has_arrived(person.id, case, callers)
  proof if appearance.lead_ins.is_empty() { counts_as_judged(stays, entered, dropout_limit, case) }
  proof counts_by_device(appearance, case, callers, visits, dropout_limit)
  proof figures_wrong_nobody(appearance, case, callers, visits, dropout_limit)
  proof judged_seconds_show(appearance, case, callers, visits, dropout_limit)
  appearance
}

// Someone can have been seen with nothing to tally, if they joined and left in the same second.
fn status_for(tally: Tally, judged: Tally, was_seen: Bool, is_settled: Bool) -> Status {
  if tally.attending > 0 {
    if judged.waiting > 0 or judged.away > 0 { return :partly_present }
    return if judged.dropout > 0 { :present_with_dropouts } else { :present }
  }

  if tally.waiting > 0 { return :stuck }
  if tally.dropout > 0 or was_seen { return :dropped_out }
  if is_settled { :absent } else { :unresolved }
}

fn tally_of(stretches: [Stretch]) -> Tally {
  courtroom = seconds_spent(stretches, :courtroom)
  Tally {
    attending: seconds_spent(stretches, :attending) + courtroom,
    courtroom,
    waiting: seconds_spent(stretches, :waiting),
    dropout: seconds_spent(stretches, :dropout),
    away: seconds_spent(stretches, :away),
  }
}

fn judged_stretches(
  stays: [Stay],
  entered: [Span],
  dropout_limit: Int,
  case: Case,
) -> List<Stretch> {
  claim every presence: Presence {
    total_length(result, presence) == seconds_judged(stays, entered, dropout_limit, case, presence)
  }

  combine(stays, dropout_limit, judged_parts(case.calls, stays, entered), entered: entered)
}

fn covered_by(entered: [Span], stays: [Stay], dropout_limit: Int, case: Case) -> Covered {
  claim result.waiting == seconds_covered(stays, entered, dropout_limit, case, :waiting)
  claim result.dropout == seconds_covered(stays, entered, dropout_limit, case, :dropout)

  logged = combine(stays, dropout_limit, in_common(entered, case.calls))
  Covered { waiting: seconds_spent(logged, :waiting), dropout: seconds_spent(logged, :dropout) }
}

fn could_appear(caller: Caller, case: Case, dropout_limit: Int) -> Bool {
  caller.connection.stays.any(stay => case.calls.any(call => {
    distance = max(stay.span.start - call.end, call.start - stay.span.end)
    distance <= max(0, dropout_limit - call.length())
  }))
}

// Even a connection that only meets a call's edge, or lasts no time at all, is near it.
pub fn is_near(stays: [Stay], case: Case) -> Bool {
  stays.any(stay => case.calls.any(call => call.touches(stay.span)))
}
