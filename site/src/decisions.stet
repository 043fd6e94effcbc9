// Keeps the clerk's decisions about callers, and says what an edit does to them.
//
// - After an edit to the log, `ruling_on` says whether a connection keeps a decision, or the clerk
//   is asked again.
// - An edit to the list changes no decision, except that `take_back` gives a kept device back to
//   someone who returns. `link` then weighs each decision against the list as it now is.
import format { Flat }
import json { Json }
import ./lineup { Fate, Lineup, Sighting }
import ./rules/connection { Connection }
import ./rules/court { Person }
import ./rules/linking { Caller, Decision, Identity }
import ./rules/matching { Profile, clues_for }

// A decision as it's saved, with what it takes to follow it through edits.
pub data Record {
  decision: Flat<Decision>,
  // Those who had been chosen, and were off the list when the clerk kept the device as it was.
  unlisted: List<Text> = [],
  // Without this, which older_work.stet supplies, a record is only known by its id.
  seen: Sighting? = none,
  // Whether this is a saved `:ask_again`, and not an answer of the clerk's.
  asks_again: Bool = false,
  // Whether its connection has gone, and those that it might have become have their own by now.
  is_superseded: Bool = false,
}

pub Record is Json { asks_again as "is_in_doubt" }

// Each record is under the id that its connection had when it was saved.
pub type Records = Map<Text, Record>

// What holds for a connection in the log as it is now.
type Ruling = stands(Record) | ask_again

// These go by the connections' present ids. `link` leaves those `to_ask_again` unidentified.
pub data InForce { decisions: Map<Text, Decision>, to_ask_again: Set<Text> }

pub fn in_force(saved: Records, lineup: Lineup) -> InForce {
  var now = InForce { decisions: Map(), to_ask_again: Set() }
  for id, ruling in rulings(saved, lineup) {
    if ruling is :stands(record) {
      now.decisions[id] = record.decision.value
    } else {
      now.decisions[id] = left_unidentified(id, lineup)
      now.to_ask_again.add(id)
    }
  }

  now
}

// This overrules even a sure match, since the clerk's own answer may have done so.
fn left_unidentified(id: Text, lineup: Lineup) -> Decision {
  Decision { identity: :unidentified, matched: lineup.match_for(id) }
}

// The saved ids of the records that are surely about one connection, and of those that may be.
data Candidates { sure: List<Text> = [], possible: List<Text> = [] }

// There's one for each connection that any record is about, or may be.
fn rulings(saved: Records, lineup: Lineup) -> Map<Text, Ruling> {
  fates = saved.map((saved_id, record) => (saved_id, record.fate(saved_id, lineup)))
  var found = Map<Text, Candidates>()
  for (saved_id, fate) in fates {
    if fate.same is some(id) { found.get_or_insert(id, Candidates {}).sure.push(saved_id) }
  }

  for (saved_id, fate) in fates {
    for id in fate.unclear {
      found.get_or_insert(id, Candidates {}).possible.push(saved_id)
    }
  }

  var all = Map<Text, Ruling>()
  for id, candidates in found { all[id] = ruling_on(id, candidates, saved, lineup) }
  all
}

fn ruling_on(id: Text, candidates: Candidates, saved: Records, lineup: Lineup) -> Ruling {
  // An answer about a connection that's just as the clerk saw it outranks any other.
  if saved.get(id) is some(own) and not own.asks_again and lineup.is_unchanged(id, own.seen) {
    return :stands(own)
  }

  // Otherwise it needs an answer that's surely about it. There are several if an edit has made one
  // connection of two, and then each has to agree with the ruling so far.
  var ruling = Ruling.ask_again
  for i, saved_id in candidates.sure {
    record = saved[saved_id]
    agrees = i == 0 or record.identity() == ruling.identity()
    holds = agrees and not record.asks_again and not record.has_changed_hands(id, lineup)
    ruling = if holds { :stands(record) } else { :ask_again }
  }

  // And no record that may be about it can say otherwise.
  is_disputed = candidates.possible.any(it => saved[it].identity() != ruling.identity())
  if is_disputed { :ask_again } else { ruling }
}

fn Ruling.identity(self) -> Identity {
  if self is :stands(record) { record.identity() } else { :unidentified }
}

fn Record.identity(self) -> Identity { @decision.value.identity }

fn Record.fate(self, saved_id: Text, lineup: Lineup) -> Fate {
  if lineup.is_unchanged(saved_id, @seen) { return Fate { same: saved_id } }
  seen = @seen else return Fate {}
  if lineup.follow(saved_id, seen) is some(fate) { return fate }
  if @is_superseded { return Fate {} }
  Fate { unclear: lineup.guesses_for(seen, @decision.value.matched) }
}

// Whether the connection has gained a name that points only to people whom the decision leaves out.
// A name that fits one of those who were chosen still does once theirs is corrected on the list.
fn Record.has_changed_hands(self, id: Text, lineup: Lineup) -> Bool {
  seen = @seen else return false
  made = @decision.value
  lineup.by_id[id].names.filter(name => not seen.names.has(name)).any(name => {
    alone = Connection { names: [name], stays: [] }
    clues = clues_for(alone, lineup.profiles) + clues_for(alone, @chosen_profiles())
    people = clues.map(it => it.person_id)
    is_allowed_for = people.any(person => {
      made.pointed_to.has(person)
        or person == lineup.match_for(id)
        or made.identity is :people(chosen) and chosen.has(person)
    })

    not people.is_empty() and not is_allowed_for
  })
}

// Returns everyone who was given the device, whether or not they're on the list.
fn Record.given_to(self) -> List<Text> {
  if @identity() is :people(chosen) { chosen + @unlisted } else { [] }
}

// Returns those people, by the names that they had then.
fn Record.chosen_profiles(self) -> List<Profile> {
  @given_to().map(id => {
    Profile(Person { id, name: @decision.value.name_of(id), roles: [], aliases: [] })
  })
}

pub fn awaits_anyone(saved: Records) -> Bool { saved.any((_, it) => not it.unlisted.is_empty()) }

// Keeping a device as it is takes it from nobody, so whoever is back on the list has it again. The
// result has to be saved, so that the clerk is asked again if they leave the list once more.
pub fn take_back(edit saved: Records, people: [Person]) {
  for _, edit record in saved { record.take_back(people) }
}

fn Record.take_back(edit self, people: [Person]) {
  claim every person in people {
    (@decision.value.identity is :people(now) and now.has(person.id))
      == (old @decision.value.identity is :people(chosen)
        and (chosen.has(person.id) or old @unlisted.has(person.id)))
  }

  :people(chosen) = @identity() else return
  back = people.filter(person => @unlisted.has(person.id))
  edit made = @decision.value
  made.identity = :people(chosen + back.map(person => person.id))
  for person in back { made.names[person.id] = person.name }
  @unlisted.retain(id => not back.any(person => person.id == id))
}

// A decision is kept for each connection, so it never passes to a later caller with the same name.
pub fn decide(edit saved: Records, lineup: Lineup, ids: [Text], identity: Identity) {
  save(edit saved, lineup, Map.of(ids, id => (id, record_of(identity, id, lineup))))
}

// Settles each of these callers that's in question on those who have it now.
pub fn keep(edit saved: Records, lineup: Lineup, callers: [Caller]) {
  holding = rulings(saved, lineup)
  var answers = Records()
  for caller in callers.filter(it => it.is_in_question()) {
    id = caller.connection.id
    ruling = holding.get(id) else continue  // Another tab has started over.
    given = if ruling is :stands(record) { record.given_to() } else { [] }
    unlisted = given.filter(person_id => not caller.is_used_by(person_id))
    answers[id] = Record { ..record_of(caller.identity, id, lineup), unlisted }
  }

  save(edit saved, lineup, answers)
}

fn record_of(identity: Identity, id: Text, lineup: Lineup) -> Record {
  made = Decision(identity, lineup.by_id[id], lineup.match_for(id), lineup.profiles)
  Record { decision: Flat(made) }
}

// Saves the clerk's answers. The other rulings are saved afresh as they hold now, so that none of
// them can contradict one after another edit.
fn save(edit saved: Records, lineup: Lineup, answers: Records) {
  var holding = rulings(saved, lineup)
  for saved_id, record in copy saved {
    fate = record.fate(saved_id, lineup)
    if fate.same is not none {
      _ = saved.swap_remove(saved_id)
    } else if fate.unclear.any(it => holding[it] is :ask_again) {
      saved[saved_id].is_superseded = true
    }
  }

  for id, record in answers { holding[id] = :stands(record) }
  for id, ruling in holding { saved[id] = ruling.to_save(id, lineup) }
}

fn Ruling.to_save(self, id: Text, lineup: Lineup) -> Record {
  if self is :stands(record) { return record.sighted(id, lineup) }
  unanswered = Record { decision: Flat(left_unidentified(id, lineup)), asks_again: true }
  unanswered.sighted(id, lineup)
}

// Returns the record as it's to be saved under this connection's id.
pub fn Record.sighted(self, id: Text, lineup: Lineup) -> Record {
  Record { ..self, seen: lineup.sighting_of(id, @decision.value.matched), is_superseded: false }
}
