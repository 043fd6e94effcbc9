// Reads what a line of the log says happened, as in "Maria's iPhone was moved to the waiting room".
// The words are read from the end, since a screen name can be anything.
import unicode
import ../rules/presence { Room }
import ./asides { before_asides, without_joints }
import ./events { Action }

pub data Happening { name: Text, action: Action }

// The verbs are tried in this order, so "waiting to join" is found before "join".
type Verb = wait | join | connect | admit | move | leave | be

// `waiting_room` is that room with no "to" or "from" before it.
type Place = unsaid | waiting_room | to_waiting_room | from_waiting_room | to_hearing | from_hearing

table action_for(verb: Verb, place: Place) -> Action? {
  :wait                       | _                                   => :is_waiting
  :be                         | :to_waiting_room                    => :is_waiting
  :be                         | _                                   => none
  :join or :connect or :admit | :waiting_room or :to_waiting_room   => :joins_waiting_room
  :leave                      | :waiting_room or :from_waiting_room => :leaves_waiting_room
  :leave or :move             | :waiting_room or :to_waiting_room   => :is_sent_to_wait
  :leave                      | _                                   => :leaves
  :join                       | :unsaid                             => :joins(:plain_join)
  :connect                    | :unsaid                             => :joins(:other_bare)
  :join or :connect           | :to_hearing                         => :joins(:names_hearing)
  :admit                      | :unsaid                             => :is_admitted
  _                           | :to_hearing or :from_waiting_room   => :is_admitted
  _                           | _                                   => none
}

// A row that's in the waiting room happens there, unless its words say which way someone went.
table place_in(room: Room?, verb: Verb, said: Place) -> Place {
  some(:waiting_room) | :admit            | :unsaid or :to_hearing                  => :from_waiting_room
  some(:waiting_room) | _                 | :unsaid or :to_hearing or :from_hearing => :waiting_room
  some(:hearing)      | :join or :connect | :unsaid                                 => :to_hearing
  _                   | _                 | _                                       => said
}

table phrases_for(verb: Verb) -> Str {
  :wait    => "waiting to be admitted,waiting to join"
  :join    => "joined,join"
  :connect => "rejoined,entered,connected,reconnected,dialed in,called in"
  :admit   => "admitted,admit"
  :move    => "moved,sent,put,placed,returned"
  :leave   => "left,leave,disconnected,dropped,removed,hung up,lost connection,timed out"
  :be      => "is waiting,is"
}

const waiting_rooms = "waiting room,waiting-room,lobby"
const hearings = "main room,main session,meeting,hearing,courtroom,call"
const renamings = [" renamed to ", " changed name to ", " changed their name to "]
const punctuation = ascii_set(" \t,;:|-\".")

// `room` is the one that the rest of a table's row names, and `names` are the screen names so far.
pub fn read_happening(text: Str, room: Room? = none, names: Set<Text> = Set()) -> Happening? {
  sentence = text.trim_chars(punctuation).trim_prefix("–").trim_prefix("—")

  // This comes first, since a new name can end in any words.
  if read_renaming(sentence) is some(renaming) {
    return if ends_in_a_move(sentence) { none } else { renaming }
  }

  if about_the_meeting(sentence) is some(action) { return Happening { name: "", action } }
  happening = try read_with_asides(sentence, room, names)

  // Words that weren't understood are taken for part of the name, and may say where it really is.
  if happening.action is :joins(_) and speaks_of_waiting(sentence) { none } else { happening }
}

// Reads a table's cell for the event. A stand-in keeps the name's words from being read as its own.
pub fn read_event(name: Str, words: Str, room: Room?) -> Happening? {
  happening = read_happening("{stand_in} {words}", room: room) else {
    action = try about_the_meeting("{name} {words}".trim_chars(punctuation))
    return Happening { name: "", action }
  }

  extra_words = happening.name.strip_prefix(stand_in) else return happening
  Happening { ..happening, name: name_in("{name}{extra_words}") }
}

const stand_in = "_"

pub fn speaks_of_waiting(text: Str) -> Bool {
  words = text.lower_ascii()
  words.split_in(non_letters).any(word => word is "waiting" | "waitingroom" | "lobby")
}

const non_letters = ascii_set_where(c => c is not 'a'..='z')

fn read_with_asides(sentence: Str, room: Room?, names: Set<Text>) -> Happening? {
  if before_asides(sentence, names) is some(rest) {
    return read_with_details(without_joints(rest), room) else about_nothing_more(rest)
  }

  // An aside may say where it happened, but "the video call" is only a place.
  var unplaced = sentence
  if take_place(edit unplaced) != :unsaid and sentence[unplaced.size..].words().count() > 1 {
    if before_asides(unplaced.trim_end_chars(phrase_edges), names) is some(rest) {
      return about_nothing_more(rest)
    }
  }

  read_with_details(sentence, room)
}

// If there's more here than a name, then no such name is connected, and the line is pointed out.
fn about_nothing_more(text: Str) -> Happening? {
  name = name_in(text)
  if name.is_empty() { none } else { Happening { name, action: :changes_nothing } }
}

fn read_with_details(sentence: Str, room: Room?) -> Happening? {
  // In "joined the waiting room (dialed in)", the last words only say how.
  var before_how = sentence
  if take_phrase(edit before_how, "dialed in,called in")
      and read_movement(without_joints(before_how), room) is some(movement)
      and movement.action is not :leaves | :leaves_waiting_room {
    return movement
  }

  if read_movement(sentence, room) is some(movement) { return movement }

  // A reason may follow a leave, as in "left (network error)". After any other verb, what's in the
  // brackets might be a room that isn't known here, so it can't be passed over.
  (before_reason, some(reason)) = sentence.cut_last('(') else return none
  if read_clause(sentence, room) is not none or is_more_than_a_reason(reason) { return none }
  movement = try read_movement(before_reason, room)
  if movement.action is :leaves | :leaves_waiting_room { movement } else { none }
}

// "Rejoined at 9:12" tells of another move, and "not admitted" doesn't.
fn is_more_than_a_reason(after_bracket: Str) -> Bool {
  (inside, after) = after_bracket.cut(')')
  has_verb("{inside.cut(' ').0} {after else ""}", [:join, :connect, :admit, :move])
}

fn about_the_meeting(sentence: Str) -> Action? {
  var rest = sentence
  action: Action = if take_phrase(edit rest, endings) {
    :meeting_ends
  } else if take_phrase(edit rest, "meeting started") {
    :meeting_starts
  } else if take_phrase(edit rest, "recording started,recording stopped") {
    :changes_nothing
  } else {
    return none
  }

  // Everyone leaves at the end, but any other move on the line would be lost.
  lost = Verb.all.filter(verb => verb != :leave or action != :meeting_ends)
  if has_verb(after_first_word(rest), lost) { none } else { action }
}

const endings = "ended the meeting,meeting ended,hearing ended,meeting has ended"

fn read_renaming(sentence: Str) -> Happening? {
  for phrase in renamings {
    at = sentence.lower_ascii().find_bytes(phrase) else continue
    new_name = name_in(sentence[at + phrase.size..])
    name = name_in(sentence[..at])
    if name.is_empty() or new_name.is_empty() { return none }
    return Happening { name, action: :is_renamed(new_name) }
  }

  none
}

// Whether a line goes on to a move, as in "Bo renamed to Al and left".
fn ends_in_a_move(sentence: Str) -> Bool {
  main = before_asides(sentence, Set()).map(it => without_joints(it)) else sentence
  (before, _) =
    read_clause(main, none) else (read_clause(main.cut_last('(').0, none) else return false)
  between = before[without_joints(before).size..]
  ends_in_joint(before) or between.bytes.any(byte => clause_ends.has(byte))
}

fn read_movement(sentence: Str, room: Room?) -> Happening? {
  (before, action) = try read_clause(sentence, room)
  if not has_a_clause(before) { return Happening { name: name_in(before), action } }

  // The only two that are read as one are as in "joined and was put in the waiting room".
  (name, first) = try read_clause(without_joints(before), room)
  is_one_arrival = first is :joins(_) | :joins_waiting_room
    and action is :joins_waiting_room | :is_sent_to_wait | :is_waiting
    and not has_a_clause(name)
  if is_one_arrival {
    Happening { name: name_in(name), action: :joins_waiting_room }
  } else {
    none
  }
}

// Whether the words before a verb say something of their own, as in "Bo was muted, then". They
// would otherwise pass for the name of another device.
fn has_a_clause(before: Str) -> Bool {
  if ends_in_joint(before) { return true }
  at = before.bytes.find_last_where(byte => clause_ends.has(byte)) else return false
  front = before[..at]
  has_verb(after_first_word(front), Verb.all)
    or before_asides(front, Set()) is not none
    or about_the_meeting(front) is not none
}

const clause_ends = ascii_set(",;([-")

fn ends_in_joint(before: Str) -> Bool {
  var rest = before
  _ = take_phrase(edit rest, "has been,has,was,is")
  take_phrase(edit rest, "and,then,but")
}

// A name may begin with any word, as Left Bank does.
fn after_first_word(text: Str) -> Str { text.trim_start().cut_in(phrase_edges).1 else "" }

fn has_verb(text: Str, verbs: [Verb]) -> Bool {
  words = " {text.lower_ascii().split_in(non_letters).join(" ")} "
  verbs.any(verb => phrases_for(verb).split(',').any(phrase => words.contains(" {phrase} ")))
}

// Returns the words before the last verb, and what that says happened.
fn read_clause(sentence: Str, room: Room?) -> (Str, Action)? {
  var rest = sentence
  said = take_place(edit rest)
  for verb in Verb.all {
    with_verb = rest
    if not take_phrase(edit rest, phrases_for(verb)) { continue }
    is_to_come = verb != :wait and looks_ahead(rest, with_verb[rest.size..])
    if name_in(rest).is_empty() or denies_verb(rest) or is_to_come { return none }
    place = place_in(room, verb, said)
    is_return = (verb, place) == (:move, :to_hearing) and says_back(sentence[rest.size..])
    return (rest, if is_return { :returns } else { try action_for(verb, place) })
  }

  none
}

fn says_back(words: Str) -> Bool {
  words.lower_ascii().split_in(non_letters).any(word => word is "returned" | "back")
}

const not_yet =
  "is being,will be,to be,asked to,failed to,requested to,tried to,trying to,unable to"

// Whether the words before a verb say that it hasn't happened, as in "was not admitted". They would
// otherwise pass for the end of a name.
fn denies_verb(before: Str) -> Bool {
  var rest = before
  if take_phrase(edit rest, not_yet) { return true }
  _ = take_phrase(edit rest, "yet been,yet,been,be")
  take_phrase(edit rest, "not,never,cannot")
    or ["n't", "n’t"].any(ending => rest.trim_end().lower_ascii().ends_with(ending))
}

// Whether the verb is only in prospect, as in "wants to join" or "may be admitted". Capitals tell
// these words from names, such as Linh To and Will.
fn looks_ahead(before: Str, verb: Str) -> Bool {
  word = before.words().list().last() else return false
  if word is "be" | "being" { return true }
  var rest = verb
  take_phrase(edit rest, "join,leave,admit")
    and word is "to" | "will" | "may" | "can" | "might" | "could" | "would" | "should" | "must"
}

fn take_place(edit rest: Str) -> Place {
  is_waiting_room = take_phrase(edit rest, waiting_rooms)
  if not is_waiting_room and not take_phrase(edit rest, hearings) { return :unsaid }
  _ = take_phrase(edit rest, "the")
  if take_phrase(edit rest, "from,out of") {
    return if is_waiting_room { :from_waiting_room } else { :from_hearing }
  }

  says_to = take_phrase(edit rest, "back to,back in,to,into,in")
  if not is_waiting_room { return :to_hearing }
  if says_to { :to_waiting_room } else { :waiting_room }
}

// If the text ends with one of the phrases, which have commas between them, this takes that off.
fn take_phrase(edit rest: Str, phrases: Str) -> Bool {
  text = rest.trim_end_chars(phrase_edges)
  lower = text.lower_ascii()
  for phrase in phrases.split(',') {
    before = lower.strip_suffix(phrase) else continue
    if before.bytes.last() is some(byte) and not phrase_edges.has(byte) { continue }
    rest = text[..before.size]
    return true
  }

  false
}

const phrase_edges = ascii_set(" \t,;:|\"()")

fn name_in(text: Str) -> Text {
  var rest = text
  _ = take_phrase(edit rest, "has been,has,was,is still,is")
  name = unicode.words(rest.trim_chars(name_edges)).map(word => Text(word)).join(" ")
  name.trim_suffix(" -").trim_suffix(" –").trim_suffix(" —")
}

const name_edges = ascii_set(" \t,;:|\"")
