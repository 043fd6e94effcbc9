// Checks the rooms that arrivals are put in, and the questions about them, on generated logs.
import ../rules/clock { time_text }
import ../rules/presence { Room }
import ./log { ConnectionLog, read_log }

type Name = al | bo | cy

table Arrival | words: Str                | room: Room? {
  joined      | "joined"                  | none
  rejoined    | "rejoined"                | none
  dialed_in   | "dialed in"               | none
  to_hearing  | "joined the meeting"      | :hearing
  to_wait     | "joined the waiting room" | :waiting_room
}

// What the log says of a connection after 20 seconds, and whether it admits it after 40.
table Sequel         | words: Str?                       | admits: Bool {
  nothing            | none                              | false
  admitted           | none                              | true
  moved              | "was moved to the waiting room"   | false
  moved_and_admitted | "was moved to the waiting room"   | true
  waits              | "is still waiting to be admitted" | false
  waits_and_admitted | "is waiting to be admitted"       | true
  gives_up           | "left the waiting room"           | false
}

table Gap | seconds: Int {
  two     | 2
  three   | 3
  long    | 60
}

// One connection, which has a minute. It begins `gap` after the last one with that name had.
data Visit { name: Name, gap: Gap, arrival: Arrival, sequel: Sequel, answer: Room? }

table tag_for(answer: Room?) -> Str {
  some(:waiting_room) => " [clerk: waiting room]"
  some(:hearing)      => " [clerk: hearing]"
  none                => ""
}

fn room_at(log: ConnectionLog, name: Name, second: Int) -> Room? {
  stays = log.connections.filter(it => it.names == [name.name]).flat_map(it => it.stays)
  stays.first_where(stay => stay.span.has(second))?.room
}

fn open_lines(log: ConnectionLog) -> List<Int> {
  log.findings.filter(it => it.severity != :note).map(it => Int(it.line))
}

fn Visit.is_followed_by_admission(self) -> Bool { @sequel is :admitted | :waits_and_admitted }

// A slow model of the rules in README.md. It's told how each visit ends, where the reader has to
// find that out. `last` is the room that the name left, and how long ago. Returns the arrival's
// room, or none if it's asked about.
fn room_by_rule(visit: Visit, last: (Room, Int)?, all: [Visit]) -> Room? {
  if visit.sequel == :admitted { return :waiting_room }
  if visit.arrival.room is some(named) { return named }
  (last_room, gap) = last else (Room.hearing, 0)
  is_admission = last_room == :waiting_room and visit.arrival == :joined and gap <= 2
  if visit.sequel == :waits_and_admitted and not is_admission { return :waiting_room }
  if visit.answer is none and last_room == :waiting_room and not is_admission { return none }
  if visit.sequel == :gives_up { return :waiting_room }
  if visit.answer is some(answered) { return answered }
  if is_admission { return :hearing }
  means_waiting = all.any(it => it.arrival.room is none and it.is_followed_by_admission())
  if means_waiting or visit.sequel == :waits { none } else { :hearing }
}

test "every arrival's room, and every question, agrees with a slow model" (drawn: List<Visit>) {
  // Someone who "joined the meeting" can't leave the waiting room, and an admission needs no
  // answer.
  visits = drawn.first_items(30).map(visit => Visit {
    ..visit,
    sequel: if visit.sequel == :gives_up and visit.arrival == :to_hearing {
      :nothing
    } else {
      visit.sequel
    },
    answer: if visit.arrival.room is none and not visit.is_followed_by_admission() {
      visit.answer
    } else {
      none
    },
  })

  var lines = List<Text>(), questions = List<Int>(), expected = List<(Name, Int, Room)>()
  var clocks = Map<Name, Int>(), leaves = Map<Name, (Room, Int)>()
  for visit in visits {
    name = visit.name
    start = (clocks.get(name) else 32_400) + visit.gap.seconds
    lines.push("{time_text(start)} {name.name} {visit.arrival.words}{tag_for(visit.answer)}")
    judged = room_by_rule(visit, leaves.get(name).map(it => (it.0, start - it.1)), visits)
    if judged is none { questions.push(lines.size) }

    var room = judged else :waiting_room
    expected.push((name, start, room))
    if visit.sequel.words is some(words) {
      lines.push("{time_text(start + 20)} {name.name} {words}")
      room = :waiting_room
    }

    clocks[name] = start + 60
    if visit.sequel == :gives_up {
      leaves[name] = (room, start + 20)
      continue
    }

    expected.push((name, start + 39, room))
    if visit.sequel.admits {
      lines.push("{time_text(start + 40)} {name.name} was admitted")
      room = :hearing
    }

    expected.push((name, start + 59, room))
    lines.push("{time_text(start + 60)} {name.name} left")
    leaves[name] = (room, start + 60)
  }

  log = read_log(lines.join("\n"))
  expect open_lines(log) == questions
  for (name, second, room) in expected { expect room_at(log, name, second) == room }
}

// The harm, said without the rule. Here every arrival really is in the waiting room, though no line
// says so, and `host` shows that. Nobody is back within two seconds, which would be an admission.
test "where every arrival has to be admitted, nobody attends until they are" (
  visits: List<(Name, Arrival, Bool)>,
  host: Arrival,
  is_host_first: Bool,
) {
  if host.room is not none { return }
  hosts = if is_host_first { "8:00" } else { "12:00" }
  var text = "{hosts}:00 Host joined the meeting\n{hosts}:10 Host left\n"
  text.add("{hosts}:20 Host {host.words}\n{hosts}:40 Host was admitted\n{hosts}:50 Host left\n")
  var admissions = List<Int>()
  for i, (name, arrival, is_admitted) in visits.first_items(30) {
    if arrival == :to_hearing { continue }
    start = 32_400 + 100 * i
    text.add("{time_text(start)} {name.name} {arrival.words}\n")
    if is_admitted {
      text.add("{time_text(start + 30)} {name.name} was admitted\n")
      admissions.push(start + 30)
    }

    text.add("{time_text(start + 60)} {name.name} left\n")
  }

  stays = read_log(text).connections.filter(it => it.names != ["Host"]).flat_map(it => it.stays)
  expect stays.filter(it => it.room == :hearing).map(it => Int(it.span.start)) == admissions
}

// None of these says that anyone was let in.
table Mishap  | words: Str {
  left        | "left"
  dropped     | "disconnected (network error)"
  gave_up     | "left the waiting room"
  rejoined    | "rejoined"
  reconnected | "reconnected"
  entered     | "entered"
  called_in   | "called in"
  to_wait     | "joined the waiting room"
  moved       | "was moved to the waiting room"
  still_there | "is waiting to be admitted"
  turned_down | "was not admitted"
}

test "someone who is never let in from the waiting room attends nothing" (
  arrival: Arrival,
  first_wait: Gap,
  steps: List<(Mishap, Gap)>,
) {
  if arrival.room == :hearing { return }
  var text = "9:00 Bo {arrival.words}\n", now = 32_400 + first_wait.seconds

  // After a bare arrival, it's only the leave that shows where they were.
  if arrival.room is none { text.add("{time_text(now)} Bo left the waiting room\n") }
  for (mishap, gap) in steps.first_items(60) {
    now += gap.seconds
    text.add("{time_text(now)} Bo {mishap.words}\n")
  }

  stays = read_log("{text}11:00 Meeting ended").connections.flat_map(it => it.stays)
  expect stays.all(stay => stay.room == :waiting_room)
}

type Twin = first | second | third

// No line says which room was left.
table words_for(from: Room?, to: Room?) -> Str {
  _    | none                => "left"
  none | some(:hearing)      => "joined"
  _    | some(:hearing)      => "was admitted"
  none | some(:waiting_room) => "joined the waiting room"
  _    | some(:waiting_room) => "was moved to the waiting room"
}

// These lines come too close together to be told apart, so the reader can't be exact.
test "a shared name only attends while one of its devices really does" (
  steps: List<(Twin, Room?, Gap?)>,
) {
  var text = "", now = 32_400, rooms = Map<Twin, Room>(), attended = Set<Int>()
  for (twin, to, gap) in steps.first_items(60) {
    from = rooms.get(twin)
    if from != to { text.add("{time_text(now)} Bo {words_for(from, to)}\n") }
    if to is some(room) { rooms[twin] = room } else { _ = rooms.swap_remove(twin) }
    for _ in 0..(gap?.seconds else 0) {
      if rooms.values().has(:hearing) { attended.add(now) }
      now += 1
    }
  }

  log = read_log("{text}{time_text(now)} Meeting ended")
  for stay in log.connections.flat_map(it => it.stays).filter(it => it.room == :hearing) {
    for second in stay.span.start..stay.span.end { expect attended.has(second) }
  }
}

table Return | words: Str {
  returned   | "returned to the main room"
  to_meeting | "has returned to the meeting"
  moved_back | "was moved back to the main room"
  sent_back  | "was sent back to the main session"
}

// Each visit has 100 seconds, and may be admitted after 50. One of them has a return too.
test "a return admits a name that counts as waiting, and changes nothing for anyone else" (
  visits: List<(Name, Arrival, Bool)>,
  returning: u8,
  said: Return,
) {
  few = visits.first_items(6)
  if few.is_empty() { return }
  var text = ""
  for i, (name, arrival, is_admitted) in few {
    start = 32_400 + 100 * i
    text.add("{time_text(start)} {name.name} {arrival.words}\n")
    if is_admitted {
      text.add("{time_text(start + 50)} {name.name} was admitted\n")
    }

    text.add("{time_text(start + 60)} {name.name} left\n")
  }

  at = Int(returning) % few.size
  (name, _, is_admitted) = few[at]
  second = 32_400 + 100 * at + if is_admitted { 55 } else { each(5, 40) }
  line = "{time_text(second)} {name.name}"
  (plain, log) = (read_log(text), read_log("{text}{line} {said.words}"))
  is_waiting = room_at(plain, name, second) == :waiting_room
  expected = if is_waiting { read_log("{text}{line} was admitted") } else { plain }
  expect log.connections == expected.connections and open_lines(log) == open_lines(expected)
}
