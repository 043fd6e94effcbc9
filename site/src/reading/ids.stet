// Gives a log's connections the ids and the times by which a decision can find them again.
import ../rules/clock { Second }
import ../rules/connection { Connection }
import ./court_clock { CourtClock }
import ./events { Event }

// The date keeps a decision from passing to a caller in another day's log. The time is the
// log's own, so that a new answer about the court's clock neither loses one nor passes it on.
pub fn with_ids(connections: [Connection], date: Str, clock: CourtClock) -> List<Connection> {
  var seen = Map<(Text, Second), Int>(), named = connections.list()
  for edit connection in named {
    joined = clock.as_logged(connection.span().start)
    edit count = seen.get_or_insert((connection.label(), joined), 0)
    count += 1
    connection.id = id_for(date, connection.label(), joined, count)
  }

  named
}

// `count` tells apart those that joined under one name in one second.
pub fn id_for(date: Str, label: Str, joined: Second, count: Int) -> Text {
  "{date} {label}@{joined}#{count}".trim_start()
}

// A line or a row that has a connection come into a room. A new answer about the court's clock
// changes `time`, and not `as_logged`.
pub data Arrival { time: Second, as_logged: Second }

pub fn arrivals_of(
  connections: [Connection],
  events: [Event],
  clock: CourtClock,
) -> Map<Text, List<Arrival>> {
  by_name = events
    .filter(it => it.action is not :leaves | :leaves_waiting_room | :changes_nothing)
    .group_by(it => it.name)
  Map.of(connections, connection => {
    span = connection.span()
    lines = connection.names.flat_map(name => by_name.get(name)?.map(it => it.time) else [])
    times = Set.of(connection.stays.map(it => it.span.start) + lines.filter(it => span.has(it)))
    (connection.id, times.map(time => Arrival { time, as_logged: clock.as_logged(time) }))
  })
}
