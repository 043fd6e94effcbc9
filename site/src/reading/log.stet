// Reads a whole log, whose lines are sentences or the rows of a table. Its events go to replay.stet
// and its stays to stays.stet, which each make connections of them.
import ../rules/caveats { Caveats }
import ../rules/clock { Offset, Second, Span, hull }
import ../rules/connection { Connection, in_order_of_joining }
import ../rules/coverage { LogTimes }
import ../rules/presence { Room }
import ./court_clock { CourtClock }
import ./events { Action, Event, in_order, without_handovers }
import ./ids { Arrival, arrivals_of, with_ids }
import ./lines { Finding, Line, Unreadable, count_set_aside, lines_of }
import ./questions { read_tags, room_question }
import ./replay { replay }
import ./sentences { Happening, read_event, read_happening }
import ./stamp { read_stamp }
import ./stays { Placed, StayRow, place, stitched, without_asides_about }
import ./tables { Heading, LogRow, read_heading }

pub data ConnectionLog {
  connections: List<Connection>,
  // These go by the connections' ids, and each begins with the one that it joined by.
  arrivals: Map<Text, List<Arrival>> = Map(),
  // As in a Stamp, but on the court's clock.
  date: Text,
  times: LogTimes,
  findings: List<Finding>,
  caveats: Caveats,
}

data Reader {
  clock: CourtClock,
  heading: Heading? = none,
  // The tables that haven't yet shown the waiting room, each with its heading's line.
  blind_tables: List<(Heading, Line)> = [],
  // The days that the lines so far could all be from, as in a CourtTime.
  dates: List<Text> = [],
  events: List<Event> = [],
  // The screen names that the events so far are about.
  names: Set<Text> = Set(),
  rows: List<StayRow> = [],
  findings: List<Finding> = [],
}

// `minutes_ahead` is the clerk's answer about the court's clock, if there is one.
pub fn read_log(text: Str, minutes_ahead: Offset? = none) -> ConnectionLog {
  var reader = Reader { clock: CourtClock(minutes_ahead else 0) }
  for line in lines_of(text) {
    reader.read_line(line) catch e { reader.findings.push(line.unread(e.reason)) }
    if minutes_ahead is none and reader.clock.has_seen_utc() { return awaiting_clock(text, line) }
  }

  date = reader.dates.first() else ""
  moments = reader.events.map(event => Span { start: event.time, end: event.time })
  span = hull(moments + reader.rows.map(row => row.connection.span()))
  times = LogTimes {
    span,
    starts: reader.times_of(:meeting_starts),
    ends: reader.times_of(:meeting_ends),
  }

  end = span?.end else 0
  events = in_order(reader.events)
  Placed { stays, questions } = place(reader.rows, events, end)
  replayed = replay(without_handovers(without_asides_about(stays, events)), end)
  connections =
    with_ids(in_order_of_joining(replayed.connections + stitched(stays)), date, reader.clock)
  notes = reader.blind_tables
    .filter(it => it.0.lists_stays())
    .map(it => it.1.note("No column shows the waiting room, so every row counts as attending."))
  ConnectionLog {
    connections,
    arrivals: arrivals_of(connections, events, reader.clock),
    date,
    times,
    findings: (reader.findings + notes + questions + replayed.findings).sorted_by(it => it.line),
    caveats: Caveats {
      hides_waiting: not reader.blind_tables.is_empty(),
      moved_by: if reader.clock.has_seen_utc() { minutes_ahead } else { none },
      log_set_aside: count_set_aside(text),
    },
  }
}

// Until its times have moved, a log can't say when anyone came, or which of its lines are amiss.
fn awaiting_clock(text: Str, first_in_utc: Line) -> ConnectionLog {
  message = "This log has times in UTC. How far is the court's clock ahead or behind? Nothing in the log counts until you answer."
  ConnectionLog {
    connections: [],
    date: "",
    times: LogTimes { span: none, starts: [], ends: [] },
    findings: [Finding { line: first_in_utc.number, severity: :in_utc, message }],
    caveats: Caveats { log_set_aside: count_set_aside(text) },
  }
}

fn Reader.read_line(edit self, line: Line) {
  if read_heading(line) is some(heading) {
    if heading != @heading and not heading.shows_waiting { @blind_tables.push((heading, line)) }
    @heading = heading
    return
  }

  (untagged, answer, answered_room) = read_tags(line.text)
  LogRow { begins, content, room, shows_waiting, unclear_cell } =
    read_row(Line { ..line, text: untagged }, @heading, answered_room, edit @clock)
  if not begins.dates.is_empty() {
    shared = begins.dates.filter(date => @dates.is_empty() or @dates.has(date))
    if shared.is_empty() {
      fail Unreadable { reason: "This is from another day than the lines above it." }
    }

    @dates = shared
  }

  name = match content {
    :stay(connection) => {
      @rows.push(StayRow { line, connection, room, answered_room })
      connection.names[0]
    }
    :event(named, words) => {
      happening = @read_happening(named, words, room)

      // A row that names its room has already said which of two devices is renamed, or leaves.
      needs_no_answer = happening.action is :is_renamed(_) | :leaves and room is not none

      // An unclear cell may say that an admission is yet to come.
      is_pending =
        happening.action == :is_admitted and unclear_cell is not none and room != :hearing
      @events.push(Event {
        line,
        time: begins.time,
        name: happening.name,
        action: if is_pending { :joins_waiting_room } else { happening.action },
        answer,
        answered_room: if needs_no_answer { room } else { answered_room },
      })

      happening.name
    }
  }

  if unclear_cell is some(cell) and answered_room is none {
    @findings.push(room_question(line, name, "a cell has “{cell}”"))
  }

  if shows_waiting { @blind_tables.retain(it => it.0 != @heading) }
}

fn Reader.read_happening(edit self, named: Text?, words: Str, room: Room?) -> Happening {
  found = match named {
    some(name) => read_event(name, words, room)
    none => read_happening(words, names: @names)
  }

  happening = found else fail Unreadable {
    reason: "This doesn't say that someone joined, was admitted, was moved or left.",
  }

  @names.add(if happening.action is :is_renamed(name) { name } else { happening.name })
  happening
}

fn Reader.times_of(self, action: Action) -> List<Second> {
  @events.filter(event => event.action == action).map(event => event.time)
}

// `under` is the last heading above the line. A sentence such as "10:45 Meeting ended" may follow a
// table.
pub fn read_row(
  line: Line,
  under: read Heading?,
  answered_room: Room?,
  edit clock: CourtClock,
) -> LogRow {
  if under is some(heading) and heading.could_have(line) {
    return heading.read_row(line, answered_room, edit clock)
  }

  (stamp, sentence) = read_stamp(line.text)
    else fail Unreadable { reason: "This doesn't begin with a time." }
  LogRow { begins: clock.convert(stamp), content: :event(none, sentence) }
}
