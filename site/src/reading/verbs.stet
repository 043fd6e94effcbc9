// Reads the verb and the place that a clause ends with, as in "moved to the waiting room".
import ../rules/presence { Room }
import ./events { Action }
import ./phrases { name_in, take_phrase }

// The verbs are tried in this order, so "waiting to join" is found before "join".
pub type Verb = wait | join | connect | admit | move | leave | be

// `waiting_room` is that room with no "to" or "from" before it.
pub type Place =
  | unsaid
  | waiting_room
  | to_waiting_room
  | from_waiting_room
  | to_hearing
  | from_hearing

table action_for(verb: Verb, place: Place) -> Action? {
  :wait                       | _                                   => :is_waiting
  :be                         | :to_waiting_room                    => :is_waiting
  :be                         | _                                   => none
  :join or :connect or :admit | :waiting_room or :to_waiting_room   => :joins_waiting_room
  :leave                      | :waiting_room or :from_waiting_room => :leaves_waiting_room
  :leave or :move             | :waiting_room or :to_waiting_room   => :is_sent_to_wait
  :leave                      | _                                   => :leaves
  :join                       | :unsaid                             => :joins(:plain_join)
  :connect                    | :unsaid                             => :joins(:other_bare)
  :join or :connect           | :to_hearing                         => :joins(:names_hearing)
  :admit                      | :unsaid                             => :is_admitted
  _                           | :to_hearing or :from_waiting_room   => :is_admitted
  _                           | _                                   => none
}

// A row that's in the waiting room happens there, unless its words say which way someone went.
table place_in(room: Room?, verb: Verb, said: Place) -> Place {
  some(:waiting_room) | :admit            | :unsaid or :to_hearing                  => :from_waiting_room
  some(:waiting_room) | _                 | :unsaid or :to_hearing or :from_hearing => :waiting_room
  some(:hearing)      | :join or :connect | :unsaid                                 => :to_hearing
  _                   | _                 | _                                       => said
}

pub table phrases_for(verb: Verb) -> Str {
  :wait    => "waiting to be admitted,waiting to join"
  :join    => "joined,join"
  :connect => "rejoined,entered,connected,reconnected,dialed in,called in"
  :admit   => "admitted,admit"
  :move    => "moved,sent,put,placed,returned"
  :leave   => "left,leave,disconnected,dropped,removed,hung up,lost connection,timed out"
  :be      => "is waiting,is"
}

const waiting_rooms = "waiting room,waiting-room,lobby"
const hearings = "main room,main session,meeting,hearing,courtroom,call"

// Returns the words before the last verb, and what that says happened.
pub fn read_last_verb(sentence: Str, room: Room?) -> (Str, Action)? {
  var rest = sentence
  said = take_place(edit rest)
  for verb in Verb.all {
    with_verb = rest
    if not take_phrase(edit rest, phrases_for(verb)) { continue }
    is_to_come = verb != :wait and looks_ahead(rest, with_verb[rest.size..])
    if name_in(rest).is_empty() or denies_verb(rest) or is_to_come { return none }
    place = place_in(room, verb, said)
    is_return = (verb, place) == (:move, :to_hearing) and says_back(sentence[rest.size..])
    return (rest, if is_return { :returns } else { try action_for(verb, place) })
  }

  none
}

pub fn take_place(edit rest: Str) -> Place {
  is_waiting_room = take_phrase(edit rest, waiting_rooms)
  if not is_waiting_room and not take_phrase(edit rest, hearings) { return :unsaid }
  _ = take_phrase(edit rest, "the")
  if take_phrase(edit rest, "from,out of") {
    return if is_waiting_room { :from_waiting_room } else { :from_hearing }
  }

  says_to = take_phrase(edit rest, "back to,back in,to,into,in")
  if not is_waiting_room { return :to_hearing }
  if says_to { :to_waiting_room } else { :waiting_room }
}

fn says_back(words: Str) -> Bool {
  words.lower_ascii().split_in(non_letters).any(word => word is "returned" | "back")
}

const not_yet =
  "is being,will be,to be,asked to,failed to,requested to,tried to,trying to,unable to"

// Whether the words before a verb say that it hasn't happened, as in "was not admitted". They would
// otherwise pass for the end of a name.
fn denies_verb(before: Str) -> Bool {
  var rest = before
  if take_phrase(edit rest, not_yet) { return true }
  _ = take_phrase(edit rest, "yet been,yet,been,be")
  take_phrase(edit rest, "not,never,cannot")
    or ["n't", "n’t"].any(ending => rest.trim_end().lower_ascii().ends_with(ending))
}

// Whether the verb is only in prospect, as in "wants to join" or "may be admitted". Capitals tell
// these words from names, such as Linh To and Will.
fn looks_ahead(before: Str, verb: Str) -> Bool {
  word = before.words().list().last() else return false
  if word is "be" | "being" { return true }
  var rest = verb
  take_phrase(edit rest, "join,leave,admit")
    and word is "to" | "will" | "may" | "can" | "might" | "could" | "would" | "should" | "must"
}

pub fn has_verb(text: Str, verbs: [Verb]) -> Bool {
  words = " {text.lower_ascii().split_in(non_letters).join(" ")} "
  verbs.any(verb => phrases_for(verb).split(',').any(phrase => words.contains(" {phrase} ")))
}

pub fn speaks_of_waiting(text: Str) -> Bool {
  words = text.lower_ascii()
  words.split_in(non_letters).any(word => word is "waiting" | "waitingroom" | "lobby")
}

const non_letters = ascii_set_where(c => c is not 'a'..='z')
