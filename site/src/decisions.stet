// Follows the clerk's decisions about callers through edits to the log. Each is saved under its
// connection's id, with a sighting by which to know that connection again.
import ./reading/log { ConnectionLog, id_for }
import ./reading/stamp { could_be_same_day }
import ./rules/clock { Second, day_length }
import ./rules/connection { Connection, Sighting }
import ./rules/linking { Caller, Decision, Identity }
import ./rules/matching { Profile, clues_for }

// The log's connections as they are now, with the ways to look one up.
pub type Lineup {
  log: ConnectionLog,
  profiles: List<Profile>,
  matches: Map<Text, Text>,
  by_id: Map<Text, Connection>,
  by_name: Map<Text, List<Connection>>,
  by_joining: Map<Second, List<Connection>>,
  by_match: Map<Text?, List<Connection>>,
}

pub fn Lineup.new(log: ConnectionLog, profiles: [Profile], matches: Map<Text, Text>) -> Lineup {
  var by_name = Map<Text, List<Connection>>()
  for connection in log.connections {
    for name in Set.of(connection.names) { by_name.get_or_insert(name, []).push(connection) }
  }

  Lineup {
    log,
    profiles,
    matches,
    by_id: Map.of(log.connections, it => (it.id, it)),
    by_name,
    by_joining: log.connections.group_by(it => log.arrivals[it.id][0].as_logged),
    by_match: log.connections.group_by(it => matches.get(it.label())),
  }
}

// Returns the decisions that hold now, by their connections' ids. Where it's unclear which holds,
// there's one that leaves the caller unidentified.
pub fn Lineup.in_force(self, saved: Map<Text, Decision>) -> Map<Text, Decision> {
  fates = saved.map((id, made) => (made, @fate_of(id, made)))
  var found = Map<Text, Decision>()
  for (made, fate) in fates {
    id = fate.same else continue
    is_clear = (found.get(id)?.identity else made.identity) == made.identity
      and not made.is_in_doubt
      and not @has_changed_hands(id, made)
    found[id] = if is_clear { made } else { @in_doubt(id) }
  }

  for (made, fate) in fates {
    for id in fate.unclear {
      if found.get(id)?.identity != made.identity { found[id] = @in_doubt(id) }
    }
  }

  // Nothing casts doubt on a connection that's just as it was when the clerk decided on it.
  for id, made in saved {
    if @is_unchanged(id, made) and not made.is_in_doubt { found[id] = made }
  }

  found
}

pub fn Lineup.decide(self, edit saved: Map<Text, Decision>, ids: [Text], identity: Identity) {
  @save(edit saved, Map.of(ids, id => (id, @decision_on(id, identity))))
}

// Settles each of these callers that's in question on those who have it now.
pub fn Lineup.keep(self, edit saved: Map<Text, Decision>, callers: [Caller]) {
  holding = @in_force(saved)
  var answers = Map<Text, Decision>()
  for caller in callers.filter(it => it.is_in_question()) {
    id = caller.connection.id
    made = holding.get(id) else continue  // Another tab has started over.
    unlisted = made.given_to().filter(person_id => not caller.is_used_by(person_id))
    answers[id] = Decision { ..@decision_on(id, caller.identity), unlisted }
  }

  @save(edit saved, answers)
}

fn Lineup.decision_on(self, id: Text, identity: Identity) -> Decision {
  Decision(identity, @by_id[id], @match_for(id), @profiles)
}

// Saves the clerk's answers. The other decisions are saved afresh as they hold now, so that none of
// them can contradict one after another edit.
fn Lineup.save(self, edit saved: Map<Text, Decision>, answers: Map<Text, Decision>) {
  var holding = @in_force(saved)
  for id, made in copy saved {
    fate = @fate_of(id, made)
    if fate.same is not none {
      _ = saved.swap_remove(id)
    } else if fate.unclear.any(it => holding[it].is_in_doubt) {
      saved[id].is_superseded = true
    }
  }

  for id, made in answers { holding[id] = made }
  for id, made in holding { saved[id] = @sighted(id, made) }
}

// Gives a sighting to each of the older page's decisions that's about one of these connections.
pub fn Lineup.take_over(self, edit saved: Map<Text, Decision>) {
  holding = @in_force(saved)
  for id, _ in @by_id {
    for older_id in if holding.has(id) { [id] } else { @older_ids(id) } {
      made = copy saved.get(older_id) else continue
      if made.seen is not none { continue }
      _ = saved.swap_remove(older_id)
      saved[id] = @sighted(id, made)
      break
    }
  }
}

// The older page may not have read a connection's first lines, or the log's date.
fn Lineup.older_ids(self, id: Text) -> List<Text> {
  later = @log.arrivals[id][1..]
    .map(it => id_for(@log.date, @by_id[id].label(), it.as_logged, 1))
    .filter(it => not @by_id.has(it))
  older_date = @log.date_column?.older_date else return later
  ([id] + later).map(it => Text("{older_date}{it.trim_prefix(@log.date)}".trim_start()))
}

fn Lineup.match_for(self, id: Text) -> Text? { @matches.get(@by_id[id].label()) }

fn Lineup.in_doubt(self, id: Text) -> Decision {
  Decision { identity: :unidentified, matched: @match_for(id), is_in_doubt: true }
}

fn Lineup.sighted(self, id: Text, made: Decision) -> Decision {
  connection = @by_id[id]
  joined = @log.arrivals[id][0].as_logged
  others = @lookalikes(joined, made.matched).filter(it => {
    @matches.has(it.label()) or it.names.any(name => connection.names.has(name))
  })

  seen = Sighting {
    date: @log.date,
    names: connection.names,
    email: connection.email,
    is_mixed_up: connection.is_mixed_up,
    joined,
    length: length_of(connection),
    others: Set.of(others.map(it => it.label())).filter(it => it != connection.label()).keys(),
  }

  Decision { ..made, seen, is_superseded: false }
}

fn length_of(connection: Connection) -> Second? {
  if connection.is_left_open { none } else { connection.span().length() }
}

// One with no leave is taken to stay on.
fn end_of(connection: Connection) -> Second {
  if connection.is_left_open { day_length } else { connection.span().end }
}

fn Lineup.is_unchanged(self, id: Text, made: Decision) -> Bool {
  connection = @by_id.get(id) else return false
  seen = made.seen else return true
  seen.length == length_of(connection)
}

// `same` is the connection that a decision is surely about, and `unclear` has any others that it
// may be about.
data Fate { same: Text? = none, unclear: List<Text> = [] }

fn Lineup.fate_of(self, id: Text, made: Decision) -> Fate {
  if @is_unchanged(id, made) { return Fate { same: id } }
  seen = made.seen else return Fate {}
  if @successor(id, seen) is some((connection, joined)) {
    // If it now leaves sooner, the rest of the time that the clerk saw may be under another id.
    (left, until) = (end_of(connection), joined + (seen.length else day_length))
    rest = @named(seen.names + connection.names)
      .filter(it => left < end_of(it) and max(left, it.span().start) < until)
    return Fate { same: connection.id, unclear: rest.map(it => it.id) }
  }

  if made.is_superseded or not could_be_same_day(seen.date, @log.date) { return Fate {} }
  renamed = @lookalikes(seen.joined, made.matched).filter(it => not seen.others.has(it.label()))
  Fate { unclear: (@named(seen.names) + renamed).map(it => it.id) }
}

// Returns the one connection that has the line with which the sighted one began, and that line's
// time. Lines that are added can give it an earlier start, or more names.
fn Lineup.successor(self, id: Text, seen: Sighting) -> (Connection, Second)? {
  if @by_id.get(id) is some(connection) { return (connection, connection.span().start) }
  if seen.date != @log.date { return none }
  fitting = @named(seen.names[..1]).filter_map(connection => {
    arrivals = @log.arrivals[connection.id]
    line = try arrivals.first_where(it => it.as_logged == seen.joined)
    is_twin = line == arrivals[0] and connection.names == seen.names
    fits = seen.names.all(name => connection.names.has(name))
      and (connection.email, connection.is_mixed_up) == (seen.email, seen.is_mixed_up)
      and not seen.others.has(connection.label())
    if fits and not is_twin { (connection, line.time) } else { none }
  })

  [only] = fitting else return none
  only
}

fn Lineup.named(self, names: [Text]) -> List<Connection> {
  names.flat_map(name => @by_name.get(name) else [])
}

// Those that a connection could have become if its name was corrected.
fn Lineup.lookalikes(self, joined: Second, matched: Text?) -> List<Connection> {
  same_match = if matched is none { [] } else { @by_match.get(matched) else [] }
  (@by_joining.get(joined) else []) + same_match
}

// Whether the connection has gained a name that points only to people whom the decision leaves out.
// A name that fits one of those who were chosen still does once theirs is corrected on the list.
fn Lineup.has_changed_hands(self, id: Text, made: Decision) -> Bool {
  seen = made.seen else return false
  @by_id[id].names.filter(name => not seen.names.has(name)).any(name => {
    alone = Connection { names: [name], stays: [] }
    clues = clues_for(alone, @profiles) + clues_for(alone, made.chosen_profiles())
    people = clues.map(it => it.person_id)
    is_allowed_for = people.any(person => {
      made.pointed_to.has(person)
        or person == @match_for(id)
        or made.identity is :people(chosen) and chosen.has(person)
    })

    not people.is_empty() and not is_allowed_for
  })
}
