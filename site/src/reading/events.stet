// What a log's lines say happened, and how they're lined up before they're replayed.
import ../rules/clock { Second }
import ../rules/presence { Room }
import ./lines { Line }
import ./questions { Answer }

// An arrival is bare unless its words or its row name a room. Of the bare ones, only the plain word
// "joined" can be an admission, and not "rejoined" or "dialed in".
pub type Wording = names_hearing | plain_join | other_bare

pub type Action =
  | joins(Wording)
  | joins_waiting_room
  | is_admitted
  // To the hearing, which may be from a breakout room and not from the waiting room.
  | returns
  | is_sent_to_wait
  | is_waiting
  | leaves
  | leaves_waiting_room
  | is_renamed(to: Text)
  | meeting_starts
  | meeting_ends
  | changes_nothing

pub data Event {
  line: Line,
  time: Second,
  name: Text,
  action: Action,
  answer: Answer? = none,
  answered_room: Room? = none,
  // Whether the log has only just said that this name left the waiting room.
  is_handover: Bool = false,
}

// Events in the same second keep their order, so a log that mostly runs backward is turned round.
pub fn in_order(events: [Event]) -> List<Event> {
  var direction = 0
  for i in 1..events.size {
    direction += (events[i].time - events[i - 1].time).clamp(-1, 1)
  }

  forward = if direction < 0 { events.reversed() } else { events.list() }
  forward.sorted_by(event => event.time)
}

// A log may show an admission as leaving the waiting room and then entering the hearing, up to this
// much later.
pub const handover_seconds = 2

// Drops each "left the waiting room" that's only the first half of an admission, and marks the
// second half. The moment between the two counts as waiting, since nobody dropped out.
pub fn without_handovers(events: [Event]) -> List<Event> {
  var kept = List<Event>(), second_halves = Set<Size>()
  for i, event in events {
    next = if event.action == :leaves_waiting_room {
      events[i + 1..].first_where(it => it.name == event.name and it.action != :changes_nothing)
    } else {
      none
    }

    if next is some(it)
        and it.action is :joins(:plain_join | :names_hearing) | :is_admitted | :returns
        and it.time - event.time <= handover_seconds {
      second_halves.add(it.line.number)
    } else {
      kept.push(Event { ..event, is_handover: second_halves.has(event.line.number) })
    }
  }

  kept
}
