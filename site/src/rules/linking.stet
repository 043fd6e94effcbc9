// Settles who was on each connection, from the sure matches and the clerk's decisions.
import json { Json }
import ./connection { Connection }
import ./court { Person }
import ./presence { Room, Stay, is_in }

// Several people may share one device. A `bystander` is known not to be anyone on the list.
pub type Identity = unidentified | bystander | people(ids: List<Text>)

// `matched` is whom the page had matched when the clerk decided. If a change to the list later
// matches someone else, the decision was made without knowing that, and lapses.
pub data Decision { identity: Identity, matched: Text? = none }
pub Decision is Json

pub data Caller { connection: Connection, identity: Identity }

pub fn Caller.is_used_by(self, person_id: Text) -> Bool {
  @identity is :people(ids) and ids.has(person_id)
}

// `matches` has a person's id for each label that's sure, and `decisions` goes by connection ids.
pub fn link(
  connections: [Connection],
  people: [Person],
  matches: Map<Text, Text>,
  decisions: Map<Text, Decision>,
) -> List<Caller> {
  claim result.size == connections.size
  claim every i, caller in result { caller.connection == connections[i] }

  // A caller is never settled on someone who isn't on the list, and so on nobody's sheet.
  claim every caller in result { names_only(caller.identity, people) }

  connections.map(connection => {
    identity = identify(matches.get(connection.label()), decisions.get(connection.id))
    Caller {
      connection,
      identity: if names_only(identity, people) { identity } else { :unidentified },
    }
  })
}

fn identify(matched: Text?, decision: read Decision?) -> Identity {
  if decision is some(made) and (matched is none or matched == made.matched) {
    return made.identity
  }

  if matched is some(id) { :people([id]) } else { :unidentified }
}

pub fn names_only(identity: Identity, people: [Person]) -> Bool {
  :people(ids) = identity else return true
  not ids.is_empty() and ids.all(id => people.any(person => person.id == id))
}

// Whether any of the person's devices was in the room.
pub spec fn has_device_in(callers: [Caller], person_id: Text, room: Room, second: Int) -> Bool {
  any caller in callers {
    caller.is_used_by(person_id) and is_in(caller.connection.stays, room, second)
  }
}

pub fn stays_of(callers: [Caller], person_id: Text) -> List<Stay> {
  claim result == callers.filter(it => it.is_used_by(person_id)).flat_map(it => it.connection.stays)
  claim every room: Room {
    every second: Int {
      is_in(result, room, second) == has_device_in(callers, person_id, room, second)
    }
  }

  var stays = List<Stay>()
  for caller in callers {
    if caller.is_used_by(person_id) { stays.extend(caller.connection.stays) }
  }

  stays
}
