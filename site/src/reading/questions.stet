// What the clerk is asked about a line of the log, and the tags that put the answers on that line.
import ../rules/presence { Room }
import ./lines { Finding, Line }

// This is for an arrival under a name that's already connected.
pub fn device_question(line: Line, name: Str) -> Finding {
  message = "“{name}” arrives while already connected, and no later line shows both leaving."
  Finding { line: line.number, severity: :which_device, message }
}

pub fn room_question(line: Line, name: Str, reason: Str) -> Finding {
  message = "Which room is “{name}” in? This doesn't say, and {reason}. It counts as waiting until you answer."
  Finding { line: line.number, severity: :which_room, message }
}

// These two reasons are given both for events and for a table's stays.
pub const last_seen_waiting = "they were last in the waiting room"
pub const another_was_admitted = "another arrival that named no room had to be admitted"

pub fn leave_question(line: Line, name: Str) -> Finding {
  message = "Which room did “{name}” leave? This doesn't say, and there's a device with that name in each. It counts as the hearing until you answer."
  Finding { line: line.number, severity: :which_room, message }
}

// The answers to a `device_question`.
pub table Answer | tag: Str {
  same_device    | "[same device]"
  another_device | "[another device]"
}

// The answers to the other two.
pub table room_tag(room: Room) -> Str {
  :waiting_room => "[clerk: waiting room]"
  :hearing      => "[clerk: hearing]"
}

// Takes the clerk's answers off the end of a line. It can have both kinds, in either order.
pub fn read_tags(text: Str) -> (Str, Answer?, Room?) {
  var rest = text.trim_end(), answer: Answer? = none, room: Room? = none
  loop {
    if Answer.all.first_where(it => rest.ends_with(it.tag)) is some(given) {
      answer = given
      rest = rest.trim_suffix(given.tag).trim_end()
    } else if Room.all.first_where(it => rest.ends_with(room_tag(it))) is some(given) {
      room = given
      rest = rest.trim_suffix(room_tag(given)).trim_end()
    } else {
      return (rest, answer, room)
    }
  }
}
