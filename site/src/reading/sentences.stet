// Reads what a line of the log says happened. The words are read from the end, since a screen name
// can be anything, and each layer deals with one thing and hands the rest to the next.
//
// 1. `read_happening`: a line that's no move, such as a rename or the meeting's end.
// 2. `read_past_asides`: words that move nobody, as in "joined (muted)". asides.stet finds them.
// 3. `read_past_how_or_why`: how someone came or why they left, as in "left (network error)".
// 4. `read_name_and_move`: whether what's before the last verb is a name, or has another clause.
// 5. `read_last_verb`, in verbs.stet: that verb and its place, as in "moved to the lobby".
import ../rules/presence { Room }
import ./asides { before_asides }
import ./events { Action }
import ./phrases {
  clause_ends, ends_in_conjunction, name_in, phrase_edges, sentence_edges, take_phrase,
  without_joints,
}
import ./verbs { Verb, has_verb, read_last_verb, speaks_of_waiting, take_place }

pub data Happening { name: Text, action: Action }

// Reads a table's cell for the event. A stand-in keeps the name's words from being read as its own.
pub fn read_event(name: Str, words: Str, room: Room?) -> Happening? {
  happening = read_happening("{stand_in} {words}", room: room) else {
    action = try about_the_meeting("{name} {words}".trim_chars(sentence_edges))
    return Happening { name: "", action }
  }

  extra_words = happening.name.strip_prefix(stand_in) else return happening
  Happening { ..happening, name: name_in("{name}{extra_words}") }
}

const stand_in = "_"

// `room` is the one that the rest of a table's row names, and `names` are the screen names so far.
pub fn read_happening(text: Str, room: Room? = none, names: Set<Text> = Set()) -> Happening? {
  sentence = text.trim_chars(sentence_edges).trim_prefix("–").trim_prefix("—")

  // This comes first, since a new name can end in any words.
  if read_renaming(sentence) is some(renaming) {
    return if ends_in_a_move(sentence) { none } else { renaming }
  }

  if about_the_meeting(sentence) is some(action) { return Happening { name: "", action } }
  happening = try read_past_asides(sentence, room, names)

  // Words that weren't understood are taken for part of the name, and may say where it really is.
  if happening.action is :joins(_) and speaks_of_waiting(sentence) { none } else { happening }
}

const renamings = [" renamed to ", " changed name to ", " changed their name to "]

fn read_renaming(sentence: Str) -> Happening? {
  for phrase in renamings {
    at = sentence.lower_ascii().find_bytes(phrase) else continue
    new_name = name_in(sentence[at + phrase.size..])
    name = name_in(sentence[..at])
    if name.is_empty() or new_name.is_empty() { return none }
    return Happening { name, action: :is_renamed(new_name) }
  }

  none
}

// Whether a line goes on to a move, as in "Bo renamed to Al and left".
fn ends_in_a_move(sentence: Str) -> Bool {
  main = before_asides(sentence, Set()).map(it => without_joints(it)) else sentence
  (before, _) =
    read_last_verb(main, none) else (read_last_verb(main.cut_last('(').0, none) else return false)
  between = before[without_joints(before).size..]
  ends_in_conjunction(before) or between.bytes.any(byte => clause_ends.has(byte))
}

fn about_the_meeting(sentence: Str) -> Action? {
  var rest = sentence
  action: Action = if take_phrase(edit rest, endings) {
    :meeting_ends
  } else if take_phrase(edit rest, "meeting started") {
    :meeting_starts
  } else if take_phrase(edit rest, "recording started,recording stopped") {
    :changes_nothing
  } else {
    return none
  }

  // Everyone leaves at the end, but any other move on the line would be lost.
  lost = Verb.all.filter(verb => verb != :leave or action != :meeting_ends)
  if has_verb(after_first_word(rest), lost) { none } else { action }
}

const endings = "ended the meeting,meeting ended,hearing ended,meeting has ended"

fn read_past_asides(sentence: Str, room: Room?, names: Set<Text>) -> Happening? {
  if before_asides(sentence, names) is some(rest) {
    return read_past_how_or_why(without_joints(rest), room) else about_nothing_more(rest)
  }

  // An aside may say where it happened, but "the video call" is only a place.
  var unplaced = sentence
  if take_place(edit unplaced) != :unsaid and sentence[unplaced.size..].words().count() > 1 {
    if before_asides(unplaced.trim_end_chars(phrase_edges), names) is some(rest) {
      return about_nothing_more(rest)
    }
  }

  read_past_how_or_why(sentence, room)
}

// If there's more here than a name, then no such name is connected, and the line is pointed out.
fn about_nothing_more(text: Str) -> Happening? {
  name = name_in(text)
  if name.is_empty() { none } else { Happening { name, action: :changes_nothing } }
}

fn read_past_how_or_why(sentence: Str, room: Room?) -> Happening? {
  // In "joined the waiting room (dialed in)", the last words only say how.
  var before_how = sentence
  if take_phrase(edit before_how, "dialed in,called in")
      and read_name_and_move(without_joints(before_how), room) is some(movement)
      and movement.action is not :leaves | :leaves_waiting_room {
    return movement
  }

  if read_name_and_move(sentence, room) is some(movement) { return movement }

  // A reason may follow a leave, as in "left (network error)". After any other verb, what's in the
  // brackets might be a room that isn't known here, so it can't be passed over.
  (before_reason, some(reason)) = sentence.cut_last('(') else return none
  if read_last_verb(sentence, room) is not none or is_more_than_a_reason(reason) { return none }
  movement = try read_name_and_move(before_reason, room)
  if movement.action is :leaves | :leaves_waiting_room { movement } else { none }
}

// "Rejoined at 9:12" tells of another move, and "not admitted" doesn't.
fn is_more_than_a_reason(after_bracket: Str) -> Bool {
  (inside, after) = after_bracket.cut(')')
  has_verb("{inside.cut(' ').0} {after else ""}", [:join, :connect, :admit, :move])
}

fn read_name_and_move(sentence: Str, room: Room?) -> Happening? {
  (before, action) = try read_last_verb(sentence, room)
  if not has_a_clause(before) { return Happening { name: name_in(before), action } }

  // The only two that are read as one are as in "joined and was put in the waiting room".
  (name, first) = try read_last_verb(without_joints(before), room)
  is_one_arrival = first is :joins(_) | :joins_waiting_room
    and action is :joins_waiting_room | :is_sent_to_wait | :is_waiting
    and not has_a_clause(name)
  if is_one_arrival {
    Happening { name: name_in(name), action: :joins_waiting_room }
  } else {
    none
  }
}

// Whether the words before a verb say something of their own, as in "Bo was muted, then". They
// would otherwise pass for the name of another device.
fn has_a_clause(before: Str) -> Bool {
  if ends_in_conjunction(before) { return true }
  at = before.bytes.find_last_where(byte => clause_ends.has(byte)) else return false
  front = before[..at]
  has_verb(after_first_word(front), Verb.all)
    or before_asides(front, Set()) is not none
    or about_the_meeting(front) is not none
}

// A name may begin with any word, as Left Bank does.
fn after_first_word(text: Str) -> Str { text.trim_start().cut_in(phrase_edges).1 else "" }
