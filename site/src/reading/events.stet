// Reads what a line of the log says happened, as in "Maria's iPhone was moved to the waiting room".
// The words are read from the end, since a screen name can be anything.
import unicode
import ../rules/presence { Room }
import ./asides { before_asides, without_joints }

// An arrival is bare unless its words or its row name a room. Of the bare ones, only the plain word
// "joined" can be an admission, and not "rejoined" or "dialed in".
pub type Wording = names_hearing | plain_join | other_bare

pub type Action =
  | joins(Wording)
  | joins_waiting_room
  | is_admitted
  | is_sent_to_wait
  | is_waiting
  | leaves
  | leaves_waiting_room
  | is_renamed(to: Text)
  | meeting_starts
  | meeting_ends
  | changes_nothing

pub data Happening { name: Text, action: Action }

// The verbs are tried in this order, so "waiting to join" is found before "join".
type Verb = wait | join | connect | admit | move | leave | be | other

// `waiting_room` is that room with no "to" or "from" before it.
type Place = unsaid | waiting_room | to_waiting_room | from_waiting_room | to_hearing | from_hearing

table action_for(verb: Verb, place: Place) -> Action? {
  :other                      | _                                   => :changes_nothing
  :wait                       | _                                   => :is_waiting
  :be                         | :to_waiting_room                    => :is_waiting
  :be                         | _                                   => none
  :join or :connect or :admit | :waiting_room or :to_waiting_room   => :joins_waiting_room
  :leave                      | :waiting_room or :from_waiting_room => :leaves_waiting_room
  :leave or :move             | :waiting_room or :to_waiting_room   => :is_sent_to_wait
  :leave                      | _                                   => :leaves
  :join                       | :unsaid                             => :joins(:plain_join)
  :connect                    | :unsaid                             => :joins(:other_bare)
  :join or :connect           | :to_hearing                         => :joins(:names_hearing)
  :admit                      | :unsaid                             => :is_admitted
  _                           | :to_hearing or :from_waiting_room   => :is_admitted
  _                           | _                                   => none
}

// A row that's in the waiting room happens there, unless its words say which way someone went.
table place_in(room: Room?, verb: Verb, said: Place) -> Place {
  some(:waiting_room) | :admit            | :unsaid or :to_hearing                  => :from_waiting_room
  some(:waiting_room) | _                 | :unsaid or :to_hearing or :from_hearing => :waiting_room
  some(:hearing)      | :join or :connect | :unsaid                                 => :to_hearing
  _                   | _                 | _                                       => said
}

table phrases_for(verb: Verb) -> Str {
  :wait    => "waiting to be admitted,waiting to join"
  :join    => "joined,join"
  :connect => "rejoined,entered,connected,reconnected,dialed in,called in"
  :admit   => "admitted,admit"
  :move    => "moved,sent,put,placed,returned"
  :leave   => "left,leave,disconnected,dropped,removed,hung up,lost connection,timed out"
  :be      => "is waiting,is"
  :other   => "muted,unmuted,raised hand,lowered hand"
}

const waiting_rooms = "waiting room,waiting-room,lobby"
const hearings = "main room,main session,meeting,hearing,courtroom,call"
const renamings = [" renamed to ", " changed name to ", " changed their name to "]
const punctuation = ascii_set(" \t,;:|-\".")

// `room` is the one that the rest of a table's row names, and `names` are the screen names so far.
pub fn read_happening(text: Str, room: Room? = none, names: Set<Text> = Set()) -> Happening? {
  sentence = text.trim_chars(punctuation).trim_prefix("–").trim_prefix("—")

  // This comes first, since a new name can end in any words.
  if read_renaming(sentence) is some(renaming) { return renaming }
  if about_the_meeting(sentence) is some(action) { return Happening { name: "", action } }
  happening = try read_with_asides(sentence, room, names)

  // Words that weren't understood are taken for part of the name, and may say where it really is.
  if happening.action is :joins(_) and speaks_of_waiting(sentence) { none } else { happening }
}

// Reads a table's cell for the event. A stand-in keeps the name's words from being read as its own.
pub fn read_event(name: Str, words: Str, room: Room?) -> Happening? {
  happening = read_happening("{stand_in} {words}", room: room) else {
    action = try about_the_meeting("{name} {words}".trim_chars(punctuation))
    return Happening { name: "", action }
  }

  extra_words = happening.name.strip_prefix(stand_in) else return happening
  Happening { ..happening, name: name_in("{name}{extra_words}") }
}

const stand_in = "_"

pub fn speaks_of_waiting(text: Str) -> Bool {
  words = text.lower_ascii()
  words.split_in(non_letters).any(word => word is "waiting" | "waitingroom" | "lobby")
}

const non_letters = ascii_set_where(c => c is not 'a'..='z')

fn read_with_asides(sentence: Str, room: Room?, names: Set<Text>) -> Happening? {
  if before_asides(sentence, names) is some(rest) {
    return read_with_details(without_joints(rest), room) else about_nothing_more(rest)
  }

  // An aside may say where it happened, but "the video call" is only a place.
  var unplaced = sentence
  if take_place(edit unplaced) != :unsaid and sentence[unplaced.size..].words().count() > 1 {
    if before_asides(unplaced.trim_end_chars(phrase_edges), names) is some(rest) {
      return about_nothing_more(rest)
    }
  }

  read_with_details(sentence, room)
}

// If there's more here than a name, then no such name is connected, and the line is pointed out.
fn about_nothing_more(text: Str) -> Happening? {
  name = name_in(text)
  if name.is_empty() { none } else { Happening { name, action: :changes_nothing } }
}

fn read_with_details(sentence: Str, room: Room?) -> Happening? {
  // In "joined the waiting room (dialed in)", the last words only say how.
  var before_how = sentence
  if take_phrase(edit before_how, "dialed in,called in")
      and read_movement(without_joints(before_how), room) is some(movement)
      and movement.action is not :leaves | :leaves_waiting_room {
    return movement
  }

  if read_movement(sentence, room) is some(movement) { return movement }

  // A reason may follow a leave, as in "left (network error)". After any other verb, what's in the
  // brackets might be a room that isn't known here, so it can't be passed over.
  (before_reason, some(_)) = sentence.cut_last('(') else return none
  movement = try read_movement(before_reason, room)
  if movement.action is :leaves | :leaves_waiting_room { movement } else { none }
}

fn about_the_meeting(sentence: Str) -> Action? {
  var rest = sentence
  if take_phrase(edit rest, "ended the meeting,meeting ended,hearing ended,meeting has ended") {
    return :meeting_ends
  }

  if take_phrase(edit rest, "meeting started") { return :meeting_starts }
  is_aside = take_phrase(edit rest, "recording started,recording stopped")
  if is_aside { :changes_nothing } else { none }
}

fn read_renaming(sentence: Str) -> Happening? {
  for phrase in renamings {
    at = sentence.lower_ascii().find_bytes(phrase) else continue
    new_name = name_in(sentence[at + phrase.size..])
    name = name_in(sentence[..at])
    if name.is_empty() or new_name.is_empty() { return none }
    return Happening { name, action: :is_renamed(new_name) }
  }

  none
}

fn read_movement(sentence: Str, room: Room?) -> Happening? {
  var rest = sentence
  said = take_place(edit rest)
  for verb in Verb.all {
    with_verb = rest
    if not take_phrase(edit rest, phrases_for(verb)) { continue }
    name = name_in(rest)
    is_to_come = verb != :wait and looks_ahead(rest, with_verb[rest.size..])
    return if name.is_empty() or denies_verb(rest) or is_to_come {
      none
    } else {
      Happening { name, action: try action_for(verb, place_in(room, verb, said)) }
    }
  }

  none
}

const not_yet =
  "is being,will be,to be,asked to,failed to,requested to,tried to,trying to,unable to"

// Whether the words before a verb say that it hasn't happened, as in "was not admitted". They would
// otherwise pass for the end of a name.
fn denies_verb(before: Str) -> Bool {
  var rest = before
  if take_phrase(edit rest, not_yet) { return true }
  _ = take_phrase(edit rest, "yet been,yet,been,be")
  take_phrase(edit rest, "not,never,cannot")
    or ["n't", "n’t"].any(ending => rest.trim_end().lower_ascii().ends_with(ending))
}

// Whether the verb is only in prospect, as in "wants to join" or "may be admitted". Capitals tell
// these words from names, such as Linh To and Will.
fn looks_ahead(before: Str, verb: Str) -> Bool {
  word = before.words().list().last() else return false
  if word is "be" | "being" { return true }
  var rest = verb
  take_phrase(edit rest, "join,leave,admit")
    and word is "to" | "will" | "may" | "can" | "might" | "could" | "would" | "should" | "must"
}

fn take_place(edit rest: Str) -> Place {
  is_waiting_room = take_phrase(edit rest, waiting_rooms)
  if not is_waiting_room and not take_phrase(edit rest, hearings) { return :unsaid }
  _ = take_phrase(edit rest, "the")
  if take_phrase(edit rest, "from,out of") {
    return if is_waiting_room { :from_waiting_room } else { :from_hearing }
  }

  says_to = take_phrase(edit rest, "back to,back in,to,into,in")
  if not is_waiting_room { return :to_hearing }
  if says_to { :to_waiting_room } else { :waiting_room }
}

// If the text ends with one of the phrases, which have commas between them, this takes that off.
fn take_phrase(edit rest: Str, phrases: Str) -> Bool {
  text = rest.trim_end_chars(phrase_edges)
  lower = text.lower_ascii()
  for phrase in phrases.split(',') {
    before = lower.strip_suffix(phrase) else continue
    if before.bytes.last() is some(byte) and not phrase_edges.has(byte) { continue }
    rest = text[..before.size]
    return true
  }

  false
}

const phrase_edges = ascii_set(" \t,;:|\"()")

fn name_in(text: Str) -> Text {
  var rest = text
  _ = take_phrase(edit rest, "has been,has,was,is still,is")
  name = unicode.words(rest.trim_chars(name_edges)).map(word => Text(word)).join(" ")
  name.trim_suffix(" -").trim_suffix(" –").trim_suffix(" —")
}

const name_edges = ascii_set(" \t,;:|\"")
