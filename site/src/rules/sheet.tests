import ./clock { Second }
import ./court { Role }
import ./linking { Identity }
import ./presence { Room }

fn caller(identity: Identity, room: Room, start: Second, end: Second) -> Caller {
  stays: List<Stay> = [Stay { span: Span { start, end }, room }]
  Caller { connection: Connection { names: ["iPad"], stays }, identity }
}

fn bo(room: Room, start: Second, end: Second) -> Caller {
  caller(:people(["bo"]), room, start, end)
}

// Bo's case is heard from 100 to 200, and a dropout lasts up to 120 seconds. Al has another case.
fn sheet_with(callers: [Caller], doubt: Doubt? = none, visits: [Visit] = []) -> Sheet {
  case = Case { id: "a", number: "A", title: "", calls: [Span { start: 100, end: 200 }] }
  people = [("al", "b"), ("bo", "a")].map(((id, case_id)) => {
    Person { id, name: id, roles: [Role { case_id, title: "" }], aliases: [] }
  })

  draw_up(case, people, callers, visits, 120, doubt, Caveats {})
}

fn outcome(callers: [Caller]) -> (Status, Int, Int, Int) {
  [only] = sheet_with(callers).appearances else panic("only Bo is expected")
  (only.status, only.tally.attending, only.tally.waiting, only.tally.dropout)
}

expect outcome([bo(:hearing, 0, 170), bo(:hearing, 120, 300)]) == (:present, 100, 0, 0)

expect outcome([bo(:hearing, 0, 120), bo(:hearing, 150, 300)])
  == (:present_with_dropouts, 70, 0, 30)

expect outcome([bo(:waiting_room, 0, 140), bo(:hearing, 140, 300)]) == (:partly_present, 60, 40, 0)
expect outcome([bo(:hearing, 0, 199)]) == (:partly_present, 99, 0, 0)
expect outcome([bo(:waiting_room, 0, 200), bo(:hearing, 200, 300)]) == (:stuck, 0, 100, 0)
expect outcome([bo(:hearing, 0, 95), bo(:hearing, 205, 300)]) == (:dropped_out, 0, 0, 100)
expect outcome([bo(:hearing, 150, 150)]) == (:dropped_out, 0, 0, 0)
expect outcome([bo(:hearing, 0, 100), bo(:hearing, 221, 300)]) == (:absent, 0, 0, 0)
expect outcome([caller(:people(["al", "bo"]), :hearing, 0, 300)]) == (:present, 100, 0, 0)

test "an unidentified caller in either room holds back an absence, however brief the call" {
  (start, end) = each((0, 100), (150, 150), (200, 300), (0, 300))
  expect outcome([caller(:unidentified, each(Room.all), Second(start), Second(end))]).0
    == :unresolved
}

// Were the caller to prove to be Bo, the gap of 120 seconds would be a dropout and not an absence.
test "so does one whose short dropout could have covered a brief case" {
  expect outcome([bo(:hearing, 0, 100), caller(:unidentified, :hearing, 220, 300)]).0 == :unresolved
  expect outcome([caller(:unidentified, :hearing, 0, 80), bo(:hearing, 200, 300)]).0 == :unresolved
}

test "a caller from another time, a bystander and someone else don't hold it back" {
  callers = [
    caller(:unidentified, :hearing, 0, 79),
    caller(:unidentified, :hearing, 221, 300),
    caller(:bystander, :hearing, 0, 300),
    caller(:people(["al"]), :hearing, 0, 300),
  ]

  expect outcome(callers).0 == :absent
}

expect sheet_with([], doubt: each(Doubt.all)).appearances[0].status == :unresolved

fn in_courtroom(start: Second, end: Second, callers: [Caller]) -> (Status, Tally, Covered) {
  visit = Visit { person_id: "bo", span: Span { start, end } }
  [only] = sheet_with(callers, visits: [visit]).appearances else panic("only Bo is expected")
  (only.status, only.tally, only.covered)
}

test "a second in the courtroom and in the hearing counts once" {
  (status, tally, _) = in_courtroom(50, 160, [bo(:hearing, 140, 300)])
  expect (status, tally.attending, tally.courtroom) == (:present, 100, 60)
}

test "the time between an entry and a connection isn't a dropout" {
  (status, tally, _) = in_courtroom(100, 140, [bo(:hearing, 150, 300)])
  expect (status, tally.dropout, tally.away) == (:partly_present, 0, 10)
}

test "the waiting and the dropout that an entry covers are given apart from the tally" {
  (_, tally, covered) = in_courtroom(110, 140, [bo(:waiting_room, 0, 130), bo(:hearing, 160, 300)])
  expect tally == Tally { attending: 70, courtroom: 30, waiting: 10, dropout: 20, away: 0 }
  expect covered == Covered { waiting: 20, dropout: 10 }
}

expect in_courtroom(0, 100, []).0 == :absent

// Bo waits from the start of the day until he's admitted. Returns his status, how long he was kept
// waiting, and his whole time in the waiting room.
fn admitted_at(time: Second, calls: [(Second, Second)]) -> (Status, Int, Int) {
  spans = calls.map(((start, end)) => Span { start, end })
  case = Case { id: "a", number: "A", title: "", calls: spans }
  person = Person { id: "bo", name: "Bo", roles: [], aliases: [] }
  row = appearance_of(
    person,
    case,
    [bo(:waiting_room, 0, time), bo(:hearing, time, 900)],
    [],
    120,
    true,
  )
  (row.status, row.judged_tally.waiting, row.tally.waiting)
}

expect admitted_at(159, [(100, 220)]) == (:present, 0, 59)
expect admitted_at(160, [(100, 220)]) == (:partly_present, 60, 60)
expect admitted_at(101, [(100, 219)]) == (:partly_present, 1, 1)

test "being on time for one call excuses no second of another" {
  expect admitted_at(330, [(100, 300), (300, 500)]) == (:partly_present, 200, 230)
  expect admitted_at(135, [(100, 120), (100, 500)]) == (:partly_present, 20, 35)
  expect admitted_at(170, [(100, 500), (130, 500)]) == (:partly_present, 70, 70)
  expect admitted_at(135, [(100, 500), (100, 500)]) == (:present, 0, 35)
}

test "to come and go within a second isn't to be on time" {
  case = Case { id: "a", number: "A", title: "", calls: [Span { start: 100, end: 400 }] }
  person = Person { id: "bo", name: "Bo", roles: [], aliases: [] }
  callers = [bo(:waiting_room, 0, 130), bo(:hearing, 130, 130)]
  row = appearance_of(person, case, callers, [], 120, true)
  expect (row.status, row.judged_tally.waiting) == (:stuck, 30)
}
