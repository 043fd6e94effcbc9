// Turns the rows of a table that has join and leave times into connections.
import ../rules/clock { Second, Span }
import ../rules/connection { Connection, held_until, in_order_of_joining }
import ../rules/presence { Room, Stay }
import ./events { Event, handover_seconds }
import ./lines { Finding, Line }
import ./questions { another_was_admitted, last_seen_waiting, room_question }

// A table's row for one stay. `room` is the one that it names.
pub data StayRow { line: Line, connection: Connection, room: Room?, answered_room: Room? }

// Each of the `stays` is one row's, with its room and its end settled.
pub data Placed { stays: List<Connection>, questions: List<Finding> }

// `events` are the log's other lines, in order, which say when its meetings start and end.
pub fn place(rows: [StayRow], events: [Event], log_end: Second) -> Placed {
  starts_and_ends = events.filter(it => it.action is :meeting_starts | :meeting_ends)
  ended = rows
    .sorted_by(it => (it.connection.span().start, it.connection.span().end))
    .map(it => StayRow { ..it, connection: with_an_end(it.connection, starts_and_ends, log_end) })

  // The admission may come late in the table, and it bears on the rows before it too.
  var rooms = in_their_rooms(ended)
  if rooms.has_admitted_bare { rooms = in_their_rooms(ended, admits_bare: true) }
  Placed { stays: rooms.stays, questions: rooms.questions.values() }
}

// A row with no leave time lasts until its meeting ends, or is still open when the log does. If
// one meeting gives way to another just as it begins, it's in the new one.
fn with_an_end(row: Connection, starts_and_ends: [Event], log_end: Second) -> Connection {
  joined = row.span().start
  from = starts_and_ends.find_last_where(it => it.time <= joined) else 0
  end = starts_and_ends[from..].first_where(
    it => it.action == :meeting_ends and it.time >= joined
  )?.time
  held = held_until([row], end else log_end)[0]
  Connection { ..held, is_left_open: row.is_left_open and end is none }
}

data Rooms {
  stays: List<Connection> = [],
  // These go by their lines.
  questions: Map<Size, Finding> = Map(),
  // Whether a row that names no room was followed by an admission.
  has_admitted_bare: Bool = false,
}

// A row that names no room is a bare arrival. It's asked about if that name's last stay was in the
// waiting room, and ended too long before for this to be the admission. In a table that
// `admits_bare`, so is any that isn't itself an admission.
fn in_their_rooms(rows: [StayRow], admits_bare: Bool = false) -> Rooms {
  var rooms = Rooms {}, latest = Map<Text, (Stay, StayRow)>()
  for row in rows {
    var connection = copy row.connection
    name = row.connection.names[0]
    edit stay = connection.stays[0]
    var why_ask: Str? = if admits_bare { another_was_admitted } else { none }
    if latest.get(name) is some((last, last_row)) and last.room == :waiting_room {
      gap = stay.span.start - last.span.end
      if gap >= 0 {
        why_ask = if gap > handover_seconds { last_seen_waiting } else { none }
      }

      if row.room == :hearing and 0 <= gap <= handover_seconds {
        // This is an admission, which settles any question about the stay before it.
        _ = rooms.questions.swap_remove(last_row.line.number)
        if last_row.room is none { rooms.has_admitted_bare = true }
      }
    }

    if row.room is none and row.answered_room is some(room) {
      stay.room = room
    } else if row.room is none and why_ask is some(reason) {
      stay.room = :waiting_room
      rooms.questions[row.line.number] = room_question(row.line, name, reason)
    }

    if stay.span.end >= (latest.get(name)?.0.span.end else 0) { latest[name] = (stay, row) }
    rooms.stays.push(connection)
  }

  rooms
}

// Joins the row for the waiting room to the row for the admission that ended it.
pub fn stitched(connections: [Connection]) -> List<Connection> {
  var whole = List<Connection>()
  for next in in_order_of_joining(connections) {
    if whole.find_last_where(earlier => hands_over(earlier, next)) is some(at) {
      edit earlier = whole[at]
      earlier.stays[earlier.stays.size - 1].span.end = next.span().start
      earlier.stays.extend(next.stays)
      earlier.is_left_open = next.is_left_open
    } else {
      whole.push(next)
    }
  }

  whole
}

fn hands_over(earlier: Connection, next: Connection) -> Bool {
  (last, first) = (earlier.stays[earlier.stays.size - 1], next.stays[0])
  0 <= first.span.start - last.span.end <= handover_seconds
    and (last.room, first.room) == (:waiting_room, :hearing)
    and earlier.label() == next.label()
}

// A replay knows nothing of a table's stays, so it would take those names for unconnected.
pub fn without_asides_about(stays: [Connection], events: [Event]) -> List<Event> {
  events.filter(event => {
    moment = Span { start: event.time, end: event.time }
    event.action != :changes_nothing
      or not stays.any(it => it.names[0] == event.name and it.span().touches(moment))
  })
}
