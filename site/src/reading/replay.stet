// Plays a log's events in order, to find each connection and the rooms that it was in.
//
// A log only gives screen names, and two devices can have the same one. Where an event could be
// about either, it's taken in the way that counts less attendance.
import ../rules/clock { Second, Span, time_text }
import ../rules/connection { Connection }
import ../rules/presence { Room, Stay }
import ./events { Action }
import ./lines { Finding, Line }

// The clerk answers for an arrival under a name that's already connected by ending its line with a
// tag.
pub table Answer | tag: Str {
  same_device    | "[same device]"
  another_device | "[another device]"
}

pub data Event { line: Line, time: Second, name: Text, action: Action, answer: Answer? = none }

pub data Replayed { connections: List<Connection>, findings: List<Finding> }

// Some logs have two lines for one move, such as "admitted" and then "joined". A second line that
// comes within this many seconds is taken for such an echo.
const echo_seconds = 10

// A connection that hasn't left yet. `came_by` is what put it in its room, until that has echoed.
data Open { names: List<Text>, stays: List<Stay>, room: Room, since: Second, came_by: Action? }

data Replay {
  open: List<Open> = [],
  closed: List<Connection> = [],
  findings: List<Finding> = [],
  last_left: Map<Text, Second> = Map(),
  // The arrivals that were taken for second devices, until enough leaves have borne that out.
  unconfirmed: List<Event> = [],
}

// The events are in order of time. Whatever is still connected after the last is closed at `end`.
pub fn replay(events: [Event], end: Second) -> Replayed {
  // A second arrival with no second leave may really be a move or a rejoin. Taking it for another
  // device could count waiting as attendance, so it's the same device until the clerk answers.
  doubtful = play_all(events).unconfirmed
  var state = play_all(events.map(event => {
    is_doubtful = doubtful.any(it => it.line.number == event.line.number)
    Event { ..event, answer: if is_doubtful { :same_device } else { event.answer } }
  }))

  for event in doubtful {
    state.findings.push(
      event.line.ambiguous(
        "“{event.name}” arrives while already connected, and no later line shows both leaving."
      )
    )
  }

  left_open = state.open.map(open => Connection { ..open.closed_at(end), is_left_open: true })
  Replayed { connections: state.closed + left_open, findings: state.findings }
}

fn play_all(events: [Event]) -> Replay {
  var state = Replay {}
  for event in events { state.play(event) }

  state
}

fn Replay.play(edit self, event: Event) {
  match event.action {
    :joins_waiting_room => @connect(event, :waiting_room)
    :joins => @join(event)
    :is_admitted => @admit(event)
    :is_sent_to_wait => @send_to_wait(event)
    :is_waiting => if @find_in(:waiting_room, event) is none { @send_to_wait(event) }
    :leaves => @leave(event)
    :leaves_waiting_room => @leave_waiting_room(event)
    :is_renamed(name) => @rename(event, name)
    :meeting_ends => while not @open.is_empty() { @disconnect(0, event.time) }
    :changes_nothing => {}
  }
}

fn Replay.join(edit self, event: Event) {
  if @find_echoed(event, :is_admitted) is some(at) {
    @open[at].came_by = none
  } else if @find_in(:waiting_room, event) is some(at) {
    @open[at].move_to(:hearing, event)
  } else {
    @connect(event, :hearing)
  }
}

fn Replay.admit(edit self, event: Event) {
  if @find_echoed(event, :joins) is some(at) and not @open[at].only_joined() {
    @open[at].came_by = none
  } else if @find_in(:waiting_room, event) is some(at) {
    @open[at].move_to(:hearing, event)
  } else if @open.find_where(open => open.is_named(event.name) and open.only_joined()) is some(at) {
    // Nobody is admitted from the hearing, so in this log "joined" meant the waiting room.
    since = time_text(@open[at].since)
    @findings.push(
      event.line.note(
        "“{event.name}” joined at {since} and is only admitted here, so that time counts as waiting."
      )
    )
    @open[at].room = :waiting_room
    @open[at].move_to(:hearing, event)
  } else {
    @connect(event, :hearing)
  }
}

fn Replay.send_to_wait(edit self, event: Event) {
  if @find_in(:hearing, event) is some(at) {
    @open[at].move_to(:waiting_room, event)
  } else if @find_in(:waiting_room, event) is none {
    @connect(event, :waiting_room)
  }
}

fn Replay.leave(edit self, event: Event) {
  if @find_in(:hearing, event) is some(at) { return @see_off(at, event) }
  if @find_in(:waiting_room, event) is some(at) { return @see_off(at, event) }
  if not @has_just_left(event) { @report_stray(event, "connected") }
}

fn Replay.leave_waiting_room(edit self, event: Event) {
  if @find_in(:waiting_room, event) is some(at) { return @see_off(at, event) }
  was_just_let_in = @open.any(open => open.is_named(event.name) and open.has_just_moved(event))
  if not was_just_let_in and not @has_just_left(event) {
    @report_stray(event, "in the waiting room")
  }
}

// People rename themselves as they arrive, so of two with one name, this takes the later.
fn Replay.rename(edit self, event: Event, name: Text) {
  at = @open.find_last_where(open => open.is_named(event.name))
    else return @report_stray(event, "connected")
  @open[at].names.push(name)
  @confirm_if_gone(event)
}

fn Replay.connect(edit self, event: Event, room: Room) {
  if @find_named(event) is some(at) {
    match event.answer {
      some(:same_device) => @disconnect(at, event.time)
      some(:another_device) => {}
      none => @unconfirmed.push(event)
    }
  }

  @open.push(Open {
    names: [event.name],
    stays: [],
    room,
    since: event.time,
    came_by: event.action,
  })
}

fn Replay.see_off(edit self, at: Int, event: Event) {
  @disconnect(at, event.time)
  @confirm_if_gone(event)
}

fn Replay.confirm_if_gone(edit self, event: Event) {
  if @find_named(event) is none { @unconfirmed.retain(arrival => arrival.name != event.name) }
}

fn Replay.disconnect(edit self, at: Int, time: Second) {
  open = @open.remove(at)
  @last_left[open.name()] = time
  @closed.push(open.closed_at(time))
}

fn Replay.report_stray(edit self, event: Event, place: Str) {
  @findings.push(event.line.unread("No earlier line shows “{event.name}” {place}."))
}

fn Replay.find_named(self, event: Event) -> Int? {
  @open.find_where(open => open.is_named(event.name))
}

fn Replay.find_in(self, room: Room, event: Event) -> Int? {
  @open.find_where(open => open.room == room and open.is_named(event.name))
}

fn Replay.find_echoed(self, event: Event, first: Action) -> Int? {
  @open.find_where(open => {
    open.is_named(event.name) and open.came_by == first and open.has_just_moved(event)
  })
}

fn Replay.has_just_left(self, event: Event) -> Bool {
  @last_left.get(event.name) is some(time) and event.time - time <= echo_seconds
}

fn Open.name(self) -> Str { @names[@names.size - 1] }

fn Open.is_named(self, name: Str) -> Bool { @name() == name }

fn Open.only_joined(self) -> Bool { @came_by == :joins and @stays.is_empty() }

fn Open.has_just_moved(self, event: Event) -> Bool { event.time - @since <= echo_seconds }

fn Open.current_stay(self, end: Second) -> Stay {
  Stay { span: Span { start: @since, end }, room: @room }
}

fn Open.move_to(edit self, room: Room, event: Event) {
  @stays.push(@current_stay(event.time))
  (@room, @since, @came_by) = (room, event.time, event.action)
}

fn Open.closed_at(self, end: Second) -> Connection {
  Connection { names: @names, stays: @stays + [@current_stay(end)] }
}
