// Reads a whole log, whose lines are sentences or the rows of a table, into connections.
import ../rules/clock { Offset, Second, Span, hull }
import ../rules/connection { Connection }
import ../rules/coverage { LogTimes }
import ../rules/presence { Room, Stay }
import ../rules/sheet { Caveats }
import ./court_clock { CourtClock }
import ./events { Action, Event, handover_seconds, in_order, without_handovers }
import ./lines { Finding, Line, Unreadable, count_set_aside, lines_of }
import ./questions { another_was_admitted, last_seen_waiting, read_tags, room_question }
import ./replay { replay }
import ./report { Heading, Row, read_heading }
import ./sentences { Happening, read_event, read_happening }
import ./stamp { read_stamp }

// A line or a row that has a connection come into a room. A new answer about the court's clock
// changes `time`, and not `as_logged`.
pub data Arrival { time: Second, as_logged: Second }

// The older page didn't read a Date column, so it saved the clerk's work under `older_date`. That
// work may be for any of the `days`, which include those of the rows that are pointed out.
pub data DateColumn { older_date: Text, days: List<Text> }

pub data ConnectionLog {
  connections: List<Connection>,
  // These go by the connections' ids, and each begins with the one that it joined by.
  arrivals: Map<Text, List<Arrival>> = Map(),
  // As in a Stamp, but on the court's clock.
  date: Text,
  date_column: DateColumn? = none,
  times: LogTimes,
  findings: List<Finding>,
  caveats: Caveats,
}

// A table's row for one stay. `room` is the one that it names.
data StayRow { line: Line, connection: Connection, room: Room?, answered_room: Room? }

data Reader {
  clock: CourtClock,
  heading: Heading? = none,
  // The tables that haven't yet shown the waiting room, each with its heading's line.
  blind_tables: List<(Heading, Line)> = [],
  // The days that the lines so far could all be from, as in a CourtTime.
  dates: List<Text> = [],
  // Every row's date, with whether it's from a Date column.
  row_dates: Set<(Text, Bool)> = Set(),
  events: List<Event> = [],
  // The screen names that the events so far are about.
  names: Set<Text> = Set(),
  rows: List<StayRow> = [],
  findings: List<Finding> = [],
}

// `minutes_ahead` is the clerk's answer about the court's clock, if there is one.
pub fn read_log(text: Str, minutes_ahead: Offset? = none) -> ConnectionLog {
  var reader = Reader { clock: CourtClock(minutes_ahead else 0) }
  for line in lines_of(text) {
    reader.read_line(line) catch e { reader.findings.push(line.unread(e.reason)) }
    if minutes_ahead is none and reader.clock.has_seen_utc() { return awaiting_clock(text, line) }
  }

  date = reader.dates.first() else ""
  moments = reader.events.map(event => Span { start: event.time, end: event.time })
  span = hull(moments + reader.rows.map(row => row.connection.span()))
  times = LogTimes {
    span,
    starts: reader.times_of(:meeting_starts),
    ends: reader.times_of(:meeting_ends),
  }

  end = span?.end else 0
  events = in_order(reader.events)
  starts_and_ends = events.filter(it => it.action is :meeting_starts | :meeting_ends)
  (placed, questions) = in_their_rooms(reader.rows, starts_and_ends, end)
  replayed = replay(without_handovers(without_asides_about(placed, events)), end)
  connections =
    with_ids(in_order_of_joining(replayed.connections + stitched(placed)), date, reader.clock)
  notes = reader.blind_tables
    .filter(it => it.0.lists_stays())
    .map(it => it.1.note("No column shows the waiting room, so every row counts as attending."))
  ConnectionLog {
    connections,
    arrivals: arrivals_of(connections, events, reader.clock),
    date,
    date_column: reader.date_column(),
    times,
    findings: (reader.findings + notes + questions + replayed.findings).sorted_by(it => it.line),
    caveats: Caveats {
      hides_waiting: not reader.blind_tables.is_empty(),
      moved_by: if reader.clock.has_seen_utc() { minutes_ahead } else { none },
      log_set_aside: count_set_aside(text),
    },
  }
}

// Until its times have moved, a log can't say when anyone came, or which of its lines are amiss.
fn awaiting_clock(text: Str, first_in_utc: Line) -> ConnectionLog {
  message = "This log has times in UTC. How far is the court's clock ahead or behind? Nothing in the log counts until you answer."
  ConnectionLog {
    connections: [],
    date: "",
    times: LogTimes { span: none, starts: [], ends: [] },
    findings: [Finding { line: first_in_utc.number, severity: :in_utc, message }],
    caveats: Caveats { log_set_aside: count_set_aside(text) },
  }
}

// Whether a connection is as the log has it, except that one with no leave may stay on in its last
// room.
pub spec fn is_held_over(logged: Connection, held: Connection) -> Bool {
  held == Connection { ..logged, stays: held.stays }
    and held.stays.size == logged.stays.size
    and every i, stay in logged.stays {
      kept = held.stays[i]
      may_run_on = logged.is_left_open and i == logged.stays.size - 1
      kept.room == stay.room
        and kept.span.start == stay.span.start
        and (kept.span.end == stay.span.end or may_run_on and kept.span.end > stay.span.end)
    }
}

// Keeps each connection that has no leave until `end`.
pub fn held_until(connections: [Connection], end: Second) -> List<Connection> {
  claim result.size == connections.size
  claim every i, held in result { is_held_over(connections[i], held) }
  claim every i, held in result {
    if held.is_left_open and connections[i].stays.last() is some(stay) {
      held.stays.last()?.span.end == max(stay.span.end, end)
    }
  }

  var held = connections.list()
  for edit connection in held {
    if connection.is_left_open and edit connection.stays.last() is some(stay) {
      stay.span.end = max(stay.span.end, end)
    }
  }

  held
}

fn Reader.read_line(edit self, line: Line) {
  if read_heading(line) is some(heading) {
    if heading != @heading and not heading.shows_waiting { @blind_tables.push((heading, line)) }
    @heading = heading
    return
  }

  (untagged, answer, answered_room) = read_tags(line.text)
  Row { begins, is_dated_apart, entry, room, shows_waiting, unclear_cell } =
    @read_row(Line { ..line, text: untagged }, answered_room)
  if not begins.dates.is_empty() {
    for date in begins.dates { @row_dates.add((date, is_dated_apart)) }
    shared = begins.dates.filter(date => @dates.is_empty() or @dates.has(date))
    if shared.is_empty() {
      fail Unreadable { reason: "This is from another day than the lines above it." }
    }

    @dates = shared
  }

  name = match entry {
    :stay(connection) => {
      @rows.push(StayRow { line, connection, room, answered_room })
      connection.names[0]
    }
    :event(named, words) => {
      happening = @read_happening(named, words, room)

      // A row that names its room has already said which of two devices is renamed, or leaves.
      needs_no_answer = happening.action is :is_renamed(_) | :leaves and room is not none

      // An unclear cell may say that an admission is yet to come.
      is_pending =
        happening.action == :is_admitted and unclear_cell is not none and room != :hearing
      @events.push(Event {
        line,
        time: begins.time,
        name: happening.name,
        action: if is_pending { :joins_waiting_room } else { happening.action },
        answer,
        answered_room: if needs_no_answer { room } else { answered_room },
      })

      happening.name
    }
  }

  if unclear_cell is some(cell) and answered_room is none {
    @findings.push(room_question(line, name, "a cell has “{cell}”"))
  }

  if shows_waiting { @blind_tables.retain(it => it.0 != @heading) }
}

fn Reader.read_happening(edit self, named: Text?, words: Str, room: Room?) -> Happening {
  found = match named {
    some(name) => read_event(name, words, room)
    none => read_happening(words, names: @names)
  }

  happening = found else fail Unreadable {
    reason: "This doesn't say that someone joined, was admitted, was moved or left.",
  }

  @names.add(if happening.action is :is_renamed(name) { name } else { happening.name })
  happening
}

fn Reader.date_column(self) -> DateColumn? {
  dates = @row_dates.keys()
  if not dates.any(it => it.1) { return none }
  DateColumn {
    older_date: dates.first_where(it => not it.1)?.0 else "",
    days: dates.map(it => it.0),
  }
}

fn Reader.times_of(self, action: Action) -> List<Second> {
  @events.filter(event => event.action == action).map(event => event.time)
}

// A sentence such as "10:45 Meeting ended" may follow a table.
fn Reader.read_row(edit self, line: Line, answered_room: Room?) -> Row {
  if @heading is some(heading) and heading.could_have(line) {
    return heading.read_row(line, answered_room, edit @clock)
  }

  (stamp, sentence) = read_stamp(line.text)
    else fail Unreadable { reason: "This doesn't begin with a time." }
  Row { begins: @clock.convert(stamp), entry: :event(none, sentence) }
}

// A replay knows nothing of a table's stays, so it would take those names for unconnected.
fn without_asides_about(stays: [Connection], events: [Event]) -> List<Event> {
  events.filter(event => {
    moment = Span { start: event.time, end: event.time }
    event.action != :changes_nothing
      or not stays.any(it => it.names[0] == event.name and it.span().touches(moment))
  })
}

// A row that names no room is a bare arrival. It's asked about if that name's last stay was in the
// waiting room, and ended too long before for this to be the admission. Once such a row is followed
// by an admission, the rows are placed again, and any that isn't itself an admission is asked
// about.
fn in_their_rooms(
  rows: [StayRow],
  starts_and_ends: [Event],
  log_end: Second,
  admits_bare: Bool = false,
) -> (List<Connection>, List<Finding>) {
  var placed = List<Connection>(), questions = Map<Size, Finding>()
  var latest = Map<Text, (Stay, StayRow)>()
  for row in rows.sorted_by(it => (it.connection.span().start, it.connection.span().end)) {
    var connection = with_an_end(row.connection, starts_and_ends, log_end)
    name = row.connection.names[0]
    edit stay = connection.stays[0]
    var why_ask: Str? = if admits_bare { another_was_admitted } else { none }
    if latest.get(name) is some((last, last_row)) and last.room == :waiting_room {
      gap = stay.span.start - last.span.end
      if gap >= 0 {
        why_ask = if gap > handover_seconds { last_seen_waiting } else { none }
      }

      if row.room == :hearing and 0 <= gap <= handover_seconds {
        // This is an admission, which settles any question about the stay before it.
        _ = questions.swap_remove(last_row.line.number)
        if last_row.room is none and not admits_bare {
          return in_their_rooms(rows, starts_and_ends, log_end, admits_bare: true)
        }
      }
    }

    if row.room is none and row.answered_room is some(room) {
      stay.room = room
    } else if row.room is none and why_ask is some(reason) {
      stay.room = :waiting_room
      questions[row.line.number] = room_question(row.line, name, reason)
    }

    if stay.span.end >= (latest.get(name)?.0.span.end else 0) { latest[name] = (stay, row) }
    placed.push(connection)
  }

  (placed, questions.values())
}

// A row with no leave time lasts until its meeting ends, or is still open when the log does. If
// one meeting gives way to another just as it begins, it's in the new one.
fn with_an_end(row: Connection, starts_and_ends: [Event], log_end: Second) -> Connection {
  joined = row.span().start
  from = starts_and_ends.find_last_where(it => it.time <= joined) else 0
  end = starts_and_ends[from..].first_where(
    it => it.action == :meeting_ends and it.time >= joined
  )?.time
  held = held_until([row], end else log_end)[0]
  Connection { ..held, is_left_open: row.is_left_open and end is none }
}

fn in_order_of_joining(connections: [Connection]) -> List<Connection> {
  connections.sorted_by(it => (it.span().start, it.span().end))
}

// Joins a report's row for the waiting room to the row for the admission that ended it.
fn stitched(connections: [Connection]) -> List<Connection> {
  var whole = List<Connection>()
  for next in in_order_of_joining(connections) {
    if whole.find_last_where(earlier => hands_over(earlier, next)) is some(at) {
      edit earlier = whole[at]
      earlier.stays[earlier.stays.size - 1].span.end = next.span().start
      earlier.stays.extend(next.stays)
      earlier.is_left_open = next.is_left_open
    } else {
      whole.push(next)
    }
  }

  whole
}

fn hands_over(earlier: Connection, next: Connection) -> Bool {
  (last, first) = (earlier.stays[earlier.stays.size - 1], next.stays[0])
  0 <= first.span.start - last.span.end <= handover_seconds
    and (last.room, first.room) == (:waiting_room, :hearing)
    and earlier.label() == next.label()
}

// The date keeps a decision from passing to a caller in another day's log. The time is the
// log's own, so that a new answer about the court's clock neither loses one nor passes it on.
fn with_ids(connections: [Connection], date: Str, clock: CourtClock) -> List<Connection> {
  var seen = Map<(Text, Second), Int>(), named = connections.list()
  for edit connection in named {
    joined = clock.as_logged(connection.span().start)
    edit count = seen.get_or_insert((connection.label(), joined), 0)
    count += 1
    connection.id = id_for(date, connection.label(), joined, count)
  }

  named
}

// `count` tells apart those that joined under one name in one second.
pub fn id_for(date: Str, label: Str, joined: Second, count: Int) -> Text {
  "{date} {label}@{joined}#{count}".trim_start()
}

fn arrivals_of(
  connections: [Connection],
  events: [Event],
  clock: CourtClock,
) -> Map<Text, List<Arrival>> {
  by_name = events
    .filter(it => it.action is not :leaves | :leaves_waiting_room | :changes_nothing)
    .group_by(it => it.name)
  Map.of(connections, connection => {
    span = connection.span()
    lines = connection.names.flat_map(name => by_name.get(name)?.map(it => it.time) else [])
    times = Set.of(connection.stays.map(it => it.span.start) + lines.filter(it => span.has(it)))
    (connection.id, times.map(time => Arrival { time, as_logged: clock.as_logged(time) }))
  })
}
