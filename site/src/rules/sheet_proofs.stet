// The steps of proof that lead from sheet.stet's code to the rules in sheet_spec.stet.
part of sheet

// If no second is excused, the whole case's figures are the judged ones.
proof fn counts_as_judged(stays: [Stay], entered: [Span], dropout_limit: Int, case: Case) {
  require every second: Int {
    is_during(case.calls, second) == is_judged(case.calls, stays, entered, second)
  }

  claim every presence: Presence {
    seconds_by_rule(stays, entered, dropout_limit, case.calls, presence, day_length)
      == seconds_judged(stays, entered, dropout_limit, case, presence)
  }
}

// To count a person's seconds in all of their stays together is to count them device by device.
proof fn counts_by_device(
  appearance: Appearance,
  case: Case,
  callers: [Caller],
  visits: [Visit],
  dropout_limit: Int,
) {
  spec stays = stays_of(callers, appearance.person.id)
  spec entered = times_in_courtroom(visits, appearance.person.id)

  require appearance.tally.courtroom
    == seconds_by_rule(stays, entered, dropout_limit, case.calls, :courtroom, day_length)
  require appearance.tally.attending - appearance.tally.courtroom
    == seconds_by_rule(stays, entered, dropout_limit, case.calls, :attending, day_length)
  require appearance.tally.waiting
    == seconds_by_rule(stays, entered, dropout_limit, case.calls, :waiting, day_length)

  claim is_counted_fairly(appearance, case, callers, visits)
}

// A count is zero just if no second is counted, so true figures rule out the harms.
proof fn figures_wrong_nobody(
  appearance: Appearance,
  case: Case,
  callers: [Caller],
  visits: [Visit],
  dropout_limit: Int,
) {
  require is_counted_fairly(appearance, case, callers, visits)
    and fits_its_figures(appearance, case, callers)
  require hides_nothing(appearance, case, callers, visits, dropout_limit)
  claim wrongs_nobody(appearance, case, callers, visits)
}

// Likewise, a judged second that they missed shows in their highlight or their status.
proof fn judged_seconds_show(
  appearance: Appearance,
  case: Case,
  callers: [Caller],
  visits: [Visit],
  dropout_limit: Int,
) {
  spec id = appearance.person.id
  spec stays = stays_of(callers, id)
  spec entered = times_in_courtroom(visits, id)

  require stays_of(callers, id) returns _ and times_in_courtroom(visits, id) returns _
  require is_judged_fairly(appearance, case, callers, visits, dropout_limit)
    and fits_its_figures(appearance, case, callers)

  claim is_highlighted_fairly(appearance, case, callers, visits)
  claim excuses_no_more(appearance, case, callers, visits)

  is_counted_if_any(stays, entered, dropout_limit, case, :waiting)
  is_counted_if_any(stays, entered, dropout_limit, case, :dropout)
  is_counted_if_any(stays, entered, dropout_limit, case, :away)
}

proof fn is_counted_if_any(
  stays: [Stay],
  entered: [Span],
  dropout_limit: Int,
  case: Case,
  presence: Presence,
) {
  claim (seconds_judged(stays, entered, dropout_limit, case, presence) > 0)
    == any second in 0..day_length {
      is_judged(case.calls, stays, entered, second)
        and presence_by_rule(stays, entered, dropout_limit, second) == presence
    }
}

// Someone who is absent from a sheet was absent from one with no more visits and no more doubt.
pub proof fn was_already_absent(
  before: Sheet,
  after: Sheet,
  people: [Person],
  callers: [Caller],
  fewer: [Visit],
  more: [Visit],
  dropout_limit: Int,
  row: Int,
) {
  require keeps_the_rules(before, people, callers, fewer, dropout_limit)
    and keeps_the_rules(after, people, callers, more, dropout_limit)
  require before.case == after.case and (before.doubt is none or after.doubt is not none)
  require every id: Text {
    every second: Int {
      if is_in_courtroom(fewer, id, second) { is_in_courtroom(more, id, second) }
    }
  }

  require 0 <= row < after.appearances.size and after.appearances[row].status == :absent
  claim row < before.appearances.size
    and before.appearances[row].person == after.appearances[row].person
  claim before.appearances[row].status == :absent

  is_untouched(
    before.appearances[row],
    after.appearances[row],
    after.case,
    callers,
    fewer,
    more,
    dropout_limit,
  )
}

// They have no second in the courtroom either way, so both rows have the log's own figures.
proof fn is_untouched(
  before: Appearance,
  after: Appearance,
  case: Case,
  callers: [Caller],
  fewer: [Visit],
  more: [Visit],
  dropout_limit: Int,
) {
  spec id = after.person.id

  require before.person == after.person and after.status == :absent
  require every second: Int {
    if is_in_courtroom(fewer, id, second) { is_in_courtroom(more, id, second) }
  }

  require wrongs_nobody(after, case, callers, more)
    and hides_nothing(after, case, callers, more, dropout_limit)
  require is_counted_fairly(before, case, callers, fewer)
    and hides_nothing(before, case, callers, fewer, dropout_limit)

  claim before.tally.attending == 0 and before.tally.waiting == 0
  claim before.tally.dropout == after.tally.dropout
}
