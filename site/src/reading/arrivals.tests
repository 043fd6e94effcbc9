// Checks the rooms that arrivals are put in, and the questions about them, on generated logs.
import ../rules/clock { time_text }
import ../rules/presence { Room }
import ./log { ConnectionLog, read_log }

type Name = al | bo | cy

table Arrival | words: Str                | room: Room? {
  joined      | "joined"                  | none
  rejoined    | "rejoined"                | none
  dialed_in   | "dialed in"               | none
  to_hearing  | "joined the meeting"      | :hearing
  to_wait     | "joined the waiting room" | :waiting_room
}

type Sequel = nothing | admitted | moved | moved_and_admitted

table Gap | seconds: Int {
  two     | 2
  three   | 3
  long    | 60
}

// One connection, which lasts a minute. It begins `gap` after the last one with that name.
data Visit { name: Name, gap: Gap, arrival: Arrival, sequel: Sequel, answer: Room? }

table tag_for(answer: Room?) -> Str {
  some(:waiting_room) => " [clerk: waiting room]"
  some(:hearing)      => " [clerk: hearing]"
  none                => ""
}

fn room_at(log: ConnectionLog, name: Name, second: Int) -> Room? {
  stays = log.connections.filter(it => it.names == [name.name]).flat_map(it => it.stays)
  stays.first_where(stay => stay.span.has(second))?.room
}

fn open_lines(log: ConnectionLog) -> List<Int> {
  log.findings.filter(it => it.severity != :note).map(it => Int(it.line))
}

// A slow model of the rules in README.md. It's told how each visit ends, where the reader has to
// find that out. Returns the arrival's room, or none if it's doubtful.
fn room_by_rule(visit: Visit, last_room: Room?, all: [Visit]) -> Room? {
  if visit.sequel == :admitted { return :waiting_room }
  if visit.arrival.room is some(named) { return named }
  if visit.answer is some(answered) { return answered }
  if last_room == :waiting_room {
    return if visit.arrival == :joined and visit.gap.seconds <= 2 { :hearing } else { none }
  }

  is_shown_by_another = Name.all.any(other => {
    other != visit.name
      and all.first_where(it => it.name == other) is some(first)
      and first.arrival.room is none
      and first.sequel == :admitted
  })

  if last_room is none and is_shown_by_another { none } else { :hearing }
}

test "every arrival's room, and every question, agrees with a slow model" (drawn: List<Visit>) {
  visits = drawn.first_items(30)
  var lines = List<Text>(), questions = List<Int>(), expected = List<(Name, Int, Room)>()
  var clocks = Map<Name, Int>(), last_rooms = Map<Name, Room>()
  for visit in visits {
    name = visit.name
    start = (clocks.get(name) else 32_400) + visit.gap.seconds
    is_answered = visit.arrival.room is none and visit.sequel != :admitted
    tag = if is_answered { tag_for(visit.answer) } else { "" }
    lines.push("{time_text(start)} {name.name} {visit.arrival.words}{tag}")
    judged = room_by_rule(visit, last_rooms.get(name), visits)
    if judged is none { questions.push(lines.size) }

    var room = judged else :waiting_room
    expected.push((name, start, room))
    if visit.sequel is :moved | :moved_and_admitted {
      lines.push("{time_text(start + 20)} {name.name} was moved to the waiting room")
      room = :waiting_room
    }

    expected.push((name, start + 39, room))
    if visit.sequel is :admitted | :moved_and_admitted {
      lines.push("{time_text(start + 40)} {name.name} was admitted")
      room = :hearing
    }

    expected.push((name, start + 59, room))
    lines.push("{time_text(start + 60)} {name.name} left")
    clocks[name] = start + 60
    last_rooms[name] = room
  }

  log = read_log(lines.join("\n"))
  expect open_lines(log) == questions
  for (name, second, room) in expected { expect room_at(log, name, second) == room }
}

// None of these says that anyone was let in.
table Mishap  | words: Str {
  left        | "left"
  dropped     | "disconnected (network error)"
  gave_up     | "left the waiting room"
  rejoined    | "rejoined"
  reconnected | "reconnected"
  entered     | "entered"
  called_in   | "called in"
  to_wait     | "joined the waiting room"
  moved       | "was moved to the waiting room"
  still_there | "is waiting to be admitted"
  turned_down | "was not admitted"
}

test "someone who is never let in from the waiting room attends nothing" (
  arrival: Arrival,
  first_wait: Gap,
  steps: List<(Mishap, Gap)>,
) {
  if arrival.room == :hearing { return }
  var text = "9:00 Bo {arrival.words}\n", now = 32_400 + first_wait.seconds

  // After a bare arrival, it's only the leave that shows where they were.
  if arrival.room is none { text.add("{time_text(now)} Bo left the waiting room\n") }
  for (mishap, gap) in steps.first_items(60) {
    now += gap.seconds
    text.add("{time_text(now)} Bo {mishap.words}\n")
  }

  stays = read_log("{text}11:00 Meeting ended").connections.flat_map(it => it.stays)
  expect stays.all(stay => stay.room == :waiting_room)
}

type Twin = first | second | third

// No line says which room was left.
table words_for(from: Room?, to: Room?) -> Str {
  _    | none                => "left"
  none | some(:hearing)      => "joined"
  _    | some(:hearing)      => "was admitted"
  none | some(:waiting_room) => "joined the waiting room"
  _    | some(:waiting_room) => "was moved to the waiting room"
}

// These lines come too close together to be told apart, so the reader can't be exact.
test "a shared name only attends while one of its devices really does" (
  steps: List<(Twin, Room?, Gap?)>,
) {
  var text = "", now = 32_400, rooms = Map<Twin, Room>(), attended = Set<Int>()
  for (twin, to, gap) in steps.first_items(60) {
    from = rooms.get(twin)
    if from != to { text.add("{time_text(now)} Bo {words_for(from, to)}\n") }
    if to is some(room) { rooms[twin] = room } else { _ = rooms.swap_remove(twin) }
    for _ in 0..(gap?.seconds else 0) {
      if rooms.values().has(:hearing) { attended.add(now) }
      now += 1
    }
  }

  log = read_log("{text}{time_text(now)} Meeting ended")
  for stay in log.connections.flat_map(it => it.stays).filter(it => it.room == :hearing) {
    for second in stay.span.start..stay.span.end { expect attended.has(second) }
  }
}
