// One device's time on the call, from when it joined until it left.
import ./clock { Second, Span, hull }
import ./presence { Stay }

pub data Connection {
  // This stays the same when other callers' lines change, so a decision can refer to it.
  key id: Text = "",
  // Its screen names, in the order that it used them.
  names: List<Text>,
  email: Text = "",
  stays: List<Stay>,
  // Whether the log stops before it says that this connection left.
  is_left_open: Bool = false,
  // Whether this might be either of two devices that had one name, until one of them took another.
  is_mixed_up: Bool = false,
}

pub fn Connection.label(self) -> Text {
  names = @names.join(" → ") + if @is_mixed_up { " (before a rename)" } else { "" }
  if @email.is_empty() { names } else { "{names} <{@email}>" }
}

pub fn Connection.span(self) -> Span {
  hull(@stays.map(stay => stay.span)) else panic("every connection has a stay")
}

pub fn in_order_of_joining(connections: [Connection]) -> List<Connection> {
  connections.sorted_by(it => (it.span().start, it.span().end))
}

// Whether a connection is as the log has it, except that one with no leave may stay on in its last
// room.
pub spec fn is_held_over(logged: Connection, held: Connection) -> Bool {
  held == Connection { ..logged, stays: held.stays }
    and held.stays.size == logged.stays.size
    and every i, stay in logged.stays {
      kept = held.stays[i]
      may_run_on = logged.is_left_open and i == logged.stays.size - 1
      kept.room == stay.room
        and kept.span.start == stay.span.start
        and (kept.span.end == stay.span.end or may_run_on and kept.span.end > stay.span.end)
    }
}

// Keeps each connection that has no leave until `end`.
pub fn held_until(connections: [Connection], end: Second) -> List<Connection> {
  claim result.size == connections.size
  claim every i, held in result { is_held_over(connections[i], held) }
  claim every i, held in result {
    if held.is_left_open and connections[i].stays.last() is some(stay) {
      held.stays.last()?.span.end == max(stay.span.end, end)
    }
  }

  var held = connections.list()
  for edit connection in held {
    if connection.is_left_open and edit connection.stays.last() is some(stay) {
      stay.span.end = max(stay.span.end, end)
    }
  }

  held
}
