// Settles who was on each connection, from the sure matches and the clerk's decisions.
import json { Json }
import ./connection { Connection }
import ./court { Person, name_from }
import ./matching { Clue, Profile, clues_by_names, clues_for }
import ./presence { Room, Stay, is_in }

// Several people may share one device. A `bystander` is known not to be anyone on the list.
pub type Identity = unidentified | bystander | people(ids: List<Text>)

// The clerk's answer about a caller, with what they had in view. A change to the list can then show
// that it was given without knowing of someone.
pub data Decision {
  identity: Identity,
  // Whom the page had matched.
  matched: Text? = none,
  // Everyone whom the caller's names and number pointed to.
  pointed_to: List<Text> = [],
  // The names of the people who were chosen, by their ids, to say who has since left the list.
  names: Map<Text, Text> = Map(),
}

pub Decision is Json

pub fn Decision.new(
  identity: Identity,
  connection: Connection,
  matched: Text?,
  profiles: [Profile],
) -> Decision {
  // The clerk can always rule a caller out again.
  claim result.identity == identity and knew_of_everyone(result, connection, matched, profiles)

  // It holds nobody else, whose arrival on the list would then go unnoticed.
  claim result.matched == matched and every id in result.pointed_to {
    any clue in clues_for(connection, profiles) { clue.person_id == id }
  }

  pointed_to = clues_for(connection, profiles).map(clue => clue.person_id)
  chosen = profiles.filter(it => identity is :people(ids) and ids.has(it.id))
  Decision { identity, matched, pointed_to, names: Map.of(chosen, it => (it.id, it.name)) }
}

// `names` has only those who were on the list, and a kept device remembers others by their ids.
pub fn Decision.name_of(self, person_id: Text) -> Text {
  @names.get(person_id) else name_from(person_id)
}

spec fn knew_of(made: Decision, person_id: Text) -> Bool {
  made.matched == person_id or any id in made.pointed_to { id == person_id }
}

// Whether the caller has no new match, and points to nobody new, since the decision was made.
spec fn knew_of_everyone(
  made: Decision,
  connection: Connection,
  matched: Text?,
  profiles: [Profile],
) -> Bool {
  if matched is not none and matched != made.matched { return false }
  every clue in clues_for(connection, profiles) { knew_of(made, clue.person_id) }
}

pub data Caller {
  connection: Connection,
  identity: Identity,
  // The names of those whom the clerk gave it to, and who are no longer on the list.
  gone: List<Text> = [],
  // The names of those whom it has come to point to since then, and who don't have it.
  left_out: List<Text> = [],
}

pub fn Caller.is_in_question(self) -> Bool { not @gone.is_empty() or not @left_out.is_empty() }

pub fn Caller.is_used_by(self, person_id: Text) -> Bool {
  claim result == match @identity {
    :people(ids) => any id in ids { id == person_id }
    :unidentified | :bystander => false
  }

  @identity is :people(ids) and ids.has(person_id)
}

// Who was on a connection. If the clerk chose people, it's those of them who are on the list, and
// anyone who has been matched since. Any other decision stands unless someone new has been matched,
// and failing that a match does. "Not a participant" also lapses if the caller points to someone
// new, but then a match that was ruled out doesn't return.
pub spec fn is_linked_fairly(
  caller: Caller,
  people: [Person],
  profiles: [Profile],
  matches: Map<Text, Text>,
  decisions: Map<Text, Decision>,
) -> Bool {
  matched = matches.get(caller.connection.label())
  if decisions.get(caller.connection.id) is some(made) {
    if made.identity is :people(chosen) {
      return caller.identity != :bystander and every person in people {
        is_new_match = matched == person.id and matched != made.matched
        caller.is_used_by(person.id) == (is_new_match or any id in chosen { id == person.id })
      }
    }

    if made.identity == :bystander {
      if knew_of_everyone(made, caller.connection, matched, profiles) {
        return caller.identity == :bystander
      }

      if matched == made.matched { return caller.identity == :unidentified }
    } else if matched is none or matched == made.matched {
      return caller.identity == :unidentified
    }
  }

  if matched is some(id) and any person in people { person.id == id } {
    caller.identity is :people(ids) and ids.size == 1 and ids[0] == id
  } else {
    caller.identity == :unidentified
  }
}

// A corrected name can't be told from a deleted person and a new one. So the clerk is asked about a
// caller who was given to people and still has some, if one of those people has left the list, or
// it has come to point to someone who doesn't have it.
spec fn needs_asking(
  caller: Caller,
  people: [Person],
  profiles: [Profile],
  decisions: Map<Text, Decision>,
) -> Bool {
  made = decisions.get(caller.connection.id) else return false
  :people(chosen) = made.identity else return false
  if caller.identity is not :people(_) { return false }
  (any id in chosen {
    every person in people { person.id != id }
  })
    or any clue in clues_for(caller.connection, profiles) {
      not caller.is_used_by(clue.person_id) and not knew_of(made, clue.person_id)
    }
}

spec fn is_listed(identity: Identity, people: [Person]) -> Bool {
  match identity {
    :people(ids) => ids.size > 0 and every id in ids {
      any person in people { person.id == id }
    }
    :unidentified | :bystander => true
  }
}

// `matches` has a person's id for each label that's sure, and `decisions` goes by connection ids.
pub fn link(
  connections: [Connection],
  people: [Person],
  profiles: [Profile],
  matches: Map<Text, Text>,
  decisions: Map<Text, Decision>,
) -> List<Caller> {
  claim result.size == connections.size
  claim every i, caller in result { caller.connection == connections[i] }
  claim every caller in result {
    is_linked_fairly(caller, people, profiles, matches, decisions)
  }

  claim every caller in result {
    caller.is_in_question() == needs_asking(caller, people, profiles, decisions)
  }

  // The rule about absence rests on this: nothing but a match or a decision settles a caller.
  claim every caller in result {
    if not matches.has(caller.connection.label()) and not decisions.has(caller.connection.id) {
      caller.identity == :unidentified
    }
  }

  // Only the clerk can rule a caller out.
  claim every caller in result {
    if caller.identity == :bystander {
      decisions.get(caller.connection.id) is some(made) and made.identity == :bystander
    }
  }

  // A caller only stays ruled out while they point to nobody whom the clerk didn't have in view.
  claim every caller in result {
    if caller.identity == :bystander and decisions.get(caller.connection.id) is some(made) {
      every clue in clues_for(caller.connection, profiles) { knew_of(made, clue.person_id) }
    }
  }

  // Nor once they have a sure match that the clerk didn't overrule, even one that was suggested.
  claim every caller in result {
    if caller.identity == :bystander and matches.get(caller.connection.label()) is some(id) {
      decisions.get(caller.connection.id) is some(made) and made.matched == id
    }
  }

  // The harm is a sheet that loses someone whom the clerk said was there. However the list and its
  // matches change, the device stays with each of them who is on it.
  claim every caller in result {
    if decisions.get(caller.connection.id) is some(made) and made.identity is :people(chosen) {
      every person in people {
        if any id in chosen { id == person.id } { caller.is_used_by(person.id) }
      }
    }
  }

  // A caller is never settled on someone who isn't on the list, and so on nobody's sheet.
  claim every caller in result { is_listed(caller.identity, people) }

  clues = clues_by_names(connections.filter(it => decisions.has(it.id)), profiles)
  connections.map(connection => {
    caller = settle(connection, people, profiles, matches, decisions)
    made = decisions.get(connection.id) else return caller
    its_clues = clues[(copy connection.names, connection.email)]
    Caller { ..caller, gone: made.gone_from(caller), left_out: made.left_out_of(caller, its_clues) }
  })
}

fn settle(
  connection: Connection,
  people: [Person],
  profiles: [Profile],
  matches: Map<Text, Text>,
  decisions: Map<Text, Decision>,
) -> Caller {
  claim result.connection == connection and not result.is_in_question()
  claim is_linked_fairly(result, people, profiles, matches, decisions)
  claim is_listed(result.identity, people)

  matched = matches.get(connection.label())
  identity = identify(connection, profiles, matched, decisions.get(connection.id))
  Caller { connection, identity: only_listed(identity, people) }
}

fn Decision.gone_from(self, caller: Caller) -> List<Text> {
  claim result.is_empty()
    == if @identity is :people(chosen) and caller.identity is :people(_) {
      every id in chosen { caller.is_used_by(id) }
    } else {
      true
    }

  (:people(chosen), :people(_)) = (@identity, caller.identity) else return []
  chosen.filter(id => not caller.is_used_by(id)).map(id => @name_of(id))
}

fn Decision.left_out_of(self, caller: Caller, clues: [Clue]) -> List<Text> {
  claim result.is_empty()
    == if @identity is :people(_) and caller.identity is :people(_) {
      every clue in clues {
        caller.is_used_by(clue.person_id) or knew_of(self, clue.person_id)
      }
    } else {
      true
    }

  if @identity is not :people(_) or caller.identity is not :people(_) { return [] }
  clues
    .filter(clue => not caller.is_used_by(clue.person_id) and not @had_in_view(clue.person_id))
    .map(clue => clue.name)
}

// An answer settles a caller on just the people whom it names, and leaves nothing to ask.
pub proof fn answers_settle(
  connections: [Connection],
  people: [Person],
  profiles: [Profile],
  matches: Map<Text, Text>,
  decisions: Map<Text, Decision>,
  at: Int,
  ids: List<Text>,
) {
  require 0 <= at < connections.size and is_listed(:people(ids), people)

  spec connection = connections[at]

  require decisions.get(connection.id) is some(made)
    and made.identity == :people(ids)
    and knew_of_everyone(made, connection, matches.get(connection.label()), profiles)

  spec caller = link(connections, people, profiles, matches, decisions)[at]
  claim not caller.is_in_question()
  claim every person in people { caller.is_used_by(person.id) == ids.has(person.id) }
}

fn identify(
  connection: Connection,
  profiles: [Profile],
  matched: Text?,
  decision: read Decision?,
) -> Identity {
  by_match: Identity = if matched is some(id) { :people([id]) } else { :unidentified }
  made = decision else return by_match
  if matched is some(id) and matched != made.matched {
    :people(chosen) = made.identity else return by_match
    return :people(if chosen.has(id) { chosen } else { chosen + [id] })
  }

  if made.identity != :bystander { return made.identity }
  stands = clues_for(connection, profiles).all(clue => made.had_in_view(clue.person_id))
  if stands { :bystander } else { :unidentified }
}

fn Decision.had_in_view(self, person_id: Text) -> Bool {
  @matched == person_id or @pointed_to.has(person_id)
}

fn only_listed(identity: Identity, people: [Person]) -> Identity {
  :people(ids) = identity else return identity
  listed = ids.filter(id => people.any(person => person.id == id))
  if listed.is_empty() { :unidentified } else { :people(listed) }
}

// Whether any of the person's devices was in the room.
pub spec fn has_device_in(callers: [Caller], person_id: Text, room: Room, second: Int) -> Bool {
  any caller in callers {
    caller.is_used_by(person_id) and is_in(caller.connection.stays, room, second)
  }
}

pub fn stays_of(callers: [Caller], person_id: Text) -> List<Stay> {
  claim result == callers.filter(it => it.is_used_by(person_id)).flat_map(it => it.connection.stays)
  claim every room: Room {
    every second: Int {
      is_in(result, room, second) == has_device_in(callers, person_id, room, second)
    }
  }

  var stays = List<Stay>()
  for caller in callers {
    if caller.is_used_by(person_id) { stays.extend(caller.connection.stays) }
  }

  stays
}
