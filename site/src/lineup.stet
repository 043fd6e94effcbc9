// Finds a connection again once the log has been edited, from a sighting of it as it was.
import ./reading/log { ConnectionLog }
import ./reading/stamp { could_be_same_day }
import ./rules/clock { Second, day_length }
import ./rules/connection { Connection }
import ./rules/matching { Profile }

// A connection as it was when the clerk decided on it.
pub data Sighting {
  date: Text,
  names: List<Text> where not it.is_empty(),
  email: Text,
  is_mixed_up: Bool,
  // This is the log's own time, as in an id.
  joined: Second,
  // There's none if it hadn't left.
  length: Second?,
  // The labels of other connections that it might later be taken for.
  others: List<Text>,
}

// What has become of a connection. `same` is the one that it surely is now, and `unclear` has any
// others that it may be.
pub data Fate { same: Text? = none, unclear: List<Text> = [] }

// The log's connections as they are now, with the ways to look one up.
pub type Lineup {
  pub readonly log: ConnectionLog,
  pub readonly profiles: List<Profile>,
  matches: Map<Text, Text>,
  pub readonly by_id: Map<Text, Connection>,
  by_name: Map<Text, List<Connection>>,
  by_joining: Map<Second, List<Connection>>,
  by_match: Map<Text?, List<Connection>>,
}

pub fn Lineup.new(log: ConnectionLog, profiles: [Profile], matches: Map<Text, Text>) -> Lineup {
  var by_name = Map<Text, List<Connection>>()
  for connection in log.connections {
    for name in Set.of(connection.names) { by_name.get_or_insert(name, []).push(connection) }
  }

  Lineup {
    log,
    profiles,
    matches,
    by_id: Map.of(log.connections, it => (it.id, it)),
    by_name,
    by_joining: log.connections.group_by(it => log.arrivals[it.id][0].as_logged),
    by_match: log.connections.group_by(it => matches.get(it.label())),
  }
}

pub fn Lineup.match_for(self, id: Text) -> Text? { @matches.get(@by_id[id].label()) }

// `matched` is whom the connection was matched with when the clerk decided, here and below.
pub fn Lineup.sighting_of(self, id: Text, matched: Text?) -> Sighting {
  connection = @by_id[id]
  joined = @log.arrivals[id][0].as_logged
  others = @lookalikes(joined, matched).filter(it => {
    @matches.has(it.label()) or it.names.any(name => connection.names.has(name))
  })

  Sighting {
    date: @log.date,
    names: connection.names,
    email: connection.email,
    is_mixed_up: connection.is_mixed_up,
    joined,
    length: length_of(connection),
    others: Set.of(others.map(it => it.label())).filter(it => it != connection.label()).keys(),
  }
}

// An id already has the date, the names and the start, so only the length is left to compare.
pub fn Lineup.is_unchanged(self, id: Text, seen: read Sighting?) -> Bool {
  connection = @by_id.get(id) else return false
  before = seen else return true
  before.length == length_of(connection)
}

// Returns none unless one connection still has the line with which the sighted one began.
pub fn Lineup.follow(self, id: Text, seen: Sighting) -> Fate? {
  (connection, joined) = try @successor(id, seen)

  // If it now leaves sooner, the rest of the time that the clerk saw may be under another id.
  (left, until) = (end_of(connection), joined + (seen.length else day_length))
  rest = @named(seen.names + connection.names)
    .filter(it => left < end_of(it) and max(left, it.span().start) < until)
  Fate { same: connection.id, unclear: rest.map(it => it.id) }
}

// Returns the ids of those that a connection might have become, if its first line was changed.
pub fn Lineup.guesses_for(self, seen: Sighting, matched: Text?) -> List<Text> {
  if not could_be_same_day(seen.date, @log.date) { return [] }
  renamed = @lookalikes(seen.joined, matched).filter(it => not seen.others.has(it.label()))
  (@named(seen.names) + renamed).map(it => it.id)
}

// Returns the one connection that has the line with which the sighted one began, and that line's
// time. Lines that are added can give it an earlier start, or more names.
fn Lineup.successor(self, id: Text, seen: Sighting) -> (Connection, Second)? {
  if @by_id.get(id) is some(connection) { return (connection, connection.span().start) }
  if seen.date != @log.date { return none }
  fitting = @named(seen.names[..1]).filter_map(connection => {
    arrivals = @log.arrivals[connection.id]
    line = try arrivals.first_where(it => it.as_logged == seen.joined)
    is_twin = line == arrivals[0] and connection.names == seen.names
    fits = seen.names.all(name => connection.names.has(name))
      and (connection.email, connection.is_mixed_up) == (seen.email, seen.is_mixed_up)
      and not seen.others.has(connection.label())
    if fits and not is_twin { (connection, line.time) } else { none }
  })

  [only] = fitting else return none
  only
}

fn Lineup.named(self, names: [Text]) -> List<Connection> {
  names.flat_map(name => @by_name.get(name) else [])
}

// Those that a connection could have become if its name was corrected.
fn Lineup.lookalikes(self, joined: Second, matched: Text?) -> List<Connection> {
  same_match = if matched is none { [] } else { @by_match.get(matched) else [] }
  (@by_joining.get(joined) else []) + same_match
}

fn length_of(connection: Connection) -> Second? {
  if connection.is_left_open { none } else { connection.span().length() }
}

// One with no leave is taken to stay on.
fn end_of(connection: Connection) -> Second {
  if connection.is_left_open { day_length } else { connection.span().end }
}
