// The rules for a sheet, in the brief's own terms, which `keeps_the_rules` gathers at the end. They
// never run, and are kept apart from the code in sheet.stet that's proved to meet them.
part of sheet

spec fn attends(callers: [Caller], visits: [Visit], person_id: Text, second: Int) -> Bool {
  is_in_courtroom(visits, person_id, second) or has_device_in(callers, person_id, :hearing, second)
}

// A second counts once if they were in the courtroom, or any of their devices was in the hearing.
// Otherwise it counts as waiting if one was in the waiting room.
spec fn is_counted_fairly(
  appearance: Appearance,
  case: Case,
  callers: [Caller],
  visits: [Visit],
) -> Bool {
  id = appearance.person.id
  appearance.tally.attending == range_list(0, day_length).count(second => {
    is_during(case.calls, second) and attends(callers, visits, id, second)
  })
    and appearance.tally.courtroom == range_list(0, day_length).count(second => {
      is_during(case.calls, second) and is_in_courtroom(visits, id, second)
    })
    and appearance.tally.waiting == range_list(0, day_length).count(second => {
      is_during(case.calls, second)
        and has_device_in(callers, id, :waiting_room, second)
        and not attends(callers, visits, id, second)
    })
}

// A caller is from a case's period if they were on during a call, or so close to a brief one that a
// short dropout of theirs could have covered it.
spec fn has_unidentified_caller(case: Case, callers: [Caller], dropout_limit: Int) -> Bool {
  any caller in callers {
    caller.identity == :unidentified and any stay in caller.connection.stays {
      any call in case.calls {
        (stay.span.start <= call.end or stay.span.start - call.start <= dropout_limit)
          and (call.start <= stay.span.end or call.end - stay.span.end <= dropout_limit)
      }
    }
  }
}

// Whether one of their devices came into a room during the case, if only for no time at all.
spec fn has_arrived(person_id: Text, case: Case, callers: [Caller]) -> Bool {
  any caller in callers {
    caller.is_used_by(person_id)
      and any stay in caller.connection.stays { is_during(case.calls, stay.span.start) }
  }
}

// What each status promises about the figures beside it. Someone who attended goes by their judged
// seconds. No two rows can both hold, and which of the last two statuses it is depends on the rest
// of the sheet.
spec fn fits_its_figures(appearance: Appearance, case: Case, callers: [Caller]) -> Bool {
  Tally { attending, waiting, dropout, .. } = appearance.tally
  judged = appearance.judged_tally
  has_left_a_trace = dropout > 0 or has_arrived(appearance.person.id, case, callers)
  match appearance.status {
    :present => attending > 0 and judged.waiting == 0 and judged.dropout == 0 and judged.away == 0
    :present_with_dropouts =>
      attending > 0 and judged.waiting == 0 and judged.dropout > 0 and judged.away == 0
    :partly_present => attending > 0 and (judged.waiting > 0 or judged.away > 0)
    :stuck => attending == 0 and waiting > 0
    :dropped_out => attending == 0 and waiting == 0 and has_left_a_trace
    :unresolved | :absent => attending == 0 and waiting == 0 and not has_left_a_trace
  }
}

// The harms, said without the figures. Nobody who came is called absent, and nobody who neither
// connected nor was recorded in the courtroom is called anything else, unless it's unresolved.
spec fn wrongs_nobody(
  appearance: Appearance,
  case: Case,
  callers: [Caller],
  visits: [Visit],
) -> Bool {
  id = appearance.person.id
  if appearance.status is :absent | :unresolved {
    every second in 0..day_length {
      not is_during(case.calls, second)
        or not (attends(callers, visits, id, second)
          or has_device_in(callers, id, :waiting_room, second))
    }
  } else {
    (any caller in callers { caller.is_used_by(id) })
      or any visit in visits { visit.person_id == id }
  }
}

// One second of the case in the waiting room is enough, unless they were also attending then, or it
// was before they came in on time.
spec fn is_highlighted_fairly(
  appearance: Appearance,
  case: Case,
  callers: [Caller],
  visits: [Visit],
) -> Bool {
  id = appearance.person.id
  stays = stays_of(callers, id)
  entered = times_in_courtroom(visits, id)
  appearance.was_kept_waiting() == any second in 0..day_length {
    is_judged(case.calls, stays, entered, second)
      and has_device_in(callers, id, :waiting_room, second)
      and not attends(callers, visits, id, second)
  }
}

// The judged stretches and their tally add up to the case without the seconds that being on time
// excuses.
spec fn is_judged_fairly(
  appearance: Appearance,
  case: Case,
  callers: [Caller],
  visits: [Visit],
  dropout_limit: Int,
) -> Bool {
  stays = stays_of(callers, appearance.person.id)
  entered = times_in_courtroom(visits, appearance.person.id)
  are_the_lead_ins(appearance.lead_ins, case.calls, stays, entered)
    and appearance.judged_tally.waiting == total_length(appearance.judged, :waiting)
    and appearance.judged_tally.dropout == total_length(appearance.judged, :dropout)
    and appearance.judged_tally.away == total_length(appearance.judged, :away)
    and every presence: Presence {
      total_length(appearance.judged, presence)
        == seconds_judged(stays, entered, dropout_limit, case, presence)
    }
}

spec fn seconds_judged(
  stays: [Stay],
  entered: [Span],
  dropout_limit: Int,
  case: Case,
  presence: Presence,
) -> Int {
  range_list(0, day_length).count(second => {
    is_judged(case.calls, stays, entered, second)
      and presence_by_rule(stays, entered, dropout_limit, second) == presence
  })
}

// The harms of being on time, said without its rule. Someone who waited during a call and attended
// none of it is highlighted, and someone who is plain Present missed no second of a short call, and
// none after a longer one's first minute.
spec fn excuses_no_more(
  appearance: Appearance,
  case: Case,
  callers: [Caller],
  visits: [Visit],
) -> Bool {
  id = appearance.person.id
  every call in case.calls {
    has_waited = any second in call.start..call.end {
      has_device_in(callers, id, :waiting_room, second)
    }

    has_attended = any second in call.start..call.end { attends(callers, visits, id, second) }
    missed_little = every second in call.start..call.end {
      attends(callers, visits, id, second)
        or (second < call.start + 60 and call.end - call.start >= 120)
    }

    (appearance.was_kept_waiting() or has_attended or not has_waited)
      and (appearance.status != :present or missed_little)
  }
}

// Every second of a dropout, or in the courtroom, is tallied and lies in a stretch that's shown as
// one. Whatever waiting or dropout the log has and the tally doesn't is given as covered.
spec fn hides_nothing(
  appearance: Appearance,
  case: Case,
  callers: [Caller],
  visits: [Visit],
  dropout_limit: Int,
) -> Bool {
  stays = stays_of(callers, appearance.person.id)
  entered = times_in_courtroom(visits, appearance.person.id)
  appearance.tally.dropout
      == seconds_by_rule(stays, entered, dropout_limit, case.calls, :dropout, day_length)
    and appearance.tally.dropout == total_length(appearance.stretches, :dropout)
    and appearance.tally.courtroom == total_length(appearance.stretches, :courtroom)
    and appearance.tally.away
      == seconds_by_rule(stays, entered, dropout_limit, case.calls, :away, day_length)
    and appearance.covered.waiting == seconds_covered(stays, entered, dropout_limit, case, :waiting)
    and appearance.covered.dropout == seconds_covered(stays, entered, dropout_limit, case, :dropout)
    and every stretch in appearance.stretches {
      is_faithful(stretch, stays, entered, dropout_limit, case.calls)
    }
}

// How many seconds of the case the clerk entered, and the log alone has in one way.
spec fn seconds_covered(
  stays: [Stay],
  entered: [Span],
  dropout_limit: Int,
  case: Case,
  logged: Presence,
) -> Int {
  range_list(0, day_length).count(second => {
    is_during(case.calls, second)
      and is_during(entered, second)
      and presence_by_rule(stays, [], dropout_limit, second) == logged
  })
}

// An absence is held back just if the sheet gives a reason, and an unidentified caller is one.
spec fn holds_back_absences(sheet: Sheet, callers: [Caller], dropout_limit: Int) -> Bool {
  has_stranger = has_unidentified_caller(sheet.case, callers, dropout_limit)
  sheet.unidentified.is_empty() == not has_stranger and every appearance in sheet.appearances {
    match appearance.status {
      :absent => sheet.doubt is none and not has_stranger
      :unresolved => sheet.doubt is not none or has_stranger
      else => true
    }
  }
}

// All of the rules, for everyone who is expected at the sheet's case.
pub spec fn keeps_the_rules(
  sheet: Sheet,
  people: [Person],
  callers: [Caller],
  visits: [Visit],
  dropout_limit: Int,
) -> Bool {
  case = sheet.case
  sheet.appearances.map(it => it.person) == people.filter(it => it.is_expected_at(case))
    and holds_back_absences(sheet, callers, dropout_limit)
    and every appearance in sheet.appearances {
      is_counted_fairly(appearance, case, callers, visits)
        and hides_nothing(appearance, case, callers, visits, dropout_limit)
        and fits_its_figures(appearance, case, callers)
        and wrongs_nobody(appearance, case, callers, visits)
        and is_highlighted_fairly(appearance, case, callers, visits)
        and is_judged_fairly(appearance, case, callers, visits, dropout_limit)
        and excuses_no_more(appearance, case, callers, visits)
    }
}
