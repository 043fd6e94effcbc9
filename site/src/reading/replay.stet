// Plays a log's events in order, to find each connection and the rooms that it was in.
//
// A log only gives screen names, and two devices can have the same one. Where an event could be
// about either, it's taken in the way that counts less attendance.
import ../rules/clock { Second, Span, time_text }
import ../rules/connection { Connection }
import ../rules/presence { Room, Stay }
import ./events { Action, Event, Wording, handover_seconds }
import ./lines { Finding }
import ./questions {
  another_was_admitted, device_question, last_seen_waiting, leave_question, room_question,
}
import ./verbs { speaks_of_waiting }

pub data Replayed { connections: List<Connection>, findings: List<Finding> }

// Some logs have two lines for one move, such as "admitted" and then "joined". A second line that
// comes within this many seconds is taken for such an echo.
const echo_seconds = 10

// A connection that hasn't left yet.
data Open {
  names: List<Text>,
  stays: List<Stay>,
  room: Room,
  since: Second,
  // What put it in its room, until that has echoed.
  came_by: Action?,
  // Whether it has had a bare arrival since it was last moved.
  has_arrived_bare: Bool,
  // The bare arrival that it began with, if no earlier line bears on its room and it hasn't been
  // moved.
  unplaced: Event?,
  // Its lines whose room has been asked since it was last moved, which an admission would settle.
  asked_lines: List<Size> = [],
  // Whether it has shared a room with another of its name, after which lines can't tell them apart.
  has_met_twin: Bool = false,
  // The last time when it or a twin was renamed, and the names that it had then.
  mixed_up: (Second, List<Text>)? = none,
}

data Replay {
  // Whether any bare arrival is followed by an admission. That may come late in the log, so one
  // playing finds it, and the next is told.
  admits_bare: Bool,
  open: List<Open> = [],
  // Those that have left, each with the time when it did.
  closed: List<(Open, Second)> = [],
  findings: List<Finding> = [],
  // The questions about rooms, by their lines.
  questions: Map<Size, Finding> = Map(),
  last_left: Map<Text, Second> = Map(),
  last_room: Map<Text, Room> = Map(),
  // The arrivals that were taken for second devices, until enough leaves have borne that out.
  unconfirmed: List<Event> = [],
}

// The events are in order of time. Whatever is still connected after the last is closed at `end`.
pub fn replay(events: [Event], end: Second) -> Replayed {
  admits_bare = play_all(events, false).admits_bare

  // A second arrival with no second leave may really be a move or a rejoin. Taking it for another
  // device could count waiting as attendance, so it's the same device until the clerk answers.
  unconfirmed = play_all(events, admits_bare).unconfirmed
  assumed = events.map(event => {
    is_unconfirmed = unconfirmed.any(it => it.line.number == event.line.number)
    Event { ..event, answer: if is_unconfirmed { :same_device } else { event.answer } }
  })

  var state = play_all(assumed, admits_bare)
  for event in unconfirmed { state.findings.push(device_question(event.line, event.name)) }

  Replayed {
    connections: state.closed.flat_map(((gone, left)) => gone.parts(left, is_left_open: false))
      + state.open.flat_map(open => open.parts(end, is_left_open: true)),
    findings: state.findings + state.questions.values(),
  }
}

fn play_all(events: [Event], admits_bare: Bool) -> Replay {
  var state = Replay { admits_bare }
  for event in events { state.play(event) }

  state
}

fn Replay.play(edit self, event: Event) {
  match event.action {
    :joins_waiting_room => @connect(event, :waiting_room)
    :joins(wording) => @join(event, wording)
    :is_admitted => @admit(event)
    :returns => @come_back(event)
    :is_sent_to_wait => @send_to_wait(event)
    :is_waiting => @keep_waiting(event)
    :leaves => @leave(event)
    :leaves_waiting_room => @leave_waiting_room(event)
    :is_renamed(name) => @rename(event, name)
    :meeting_ends => while not @open.is_empty() { @disconnect(0, event.time) }
    :meeting_starts => {}
    :changes_nothing => @pass_over(event)
  }
}

// A line that moves nobody still shows that its name was there, so an arrival may be missing.
fn Replay.pass_over(edit self, event: Event) {
  if not event.name.is_empty() and @find_named(event) is none { @report_stray(event, "connected") }
}

fn Replay.join(edit self, event: Event, wording: Wording) {
  if @find_echoed(event) is some(at) {
    @open[at].came_by = none
  } else if @find_awaiting(event) is some(at) {
    if wording == :other_bare { @open[at].has_arrived_bare = true }
    match event.answered_room {
      some(:waiting_room) => {}
      some(:hearing) => @move(at, :hearing, event)
      none if wording == :other_bare => @ask(at, event, last_seen_waiting)
      none => @let_in(at, event)
    }
  } else if event.is_handover {
    @admit(event)
  } else if event.answered_room is some(room) {
    @connect(event, room)
  } else if @reason_to_ask(event, wording) is some(reason) {
    @connect(event, :waiting_room)
    @ask(@open.size - 1, event, reason)
  } else {
    @connect(event, :hearing)
  }
}

fn Replay.reason_to_ask(self, event: Event, wording: Wording) -> Text? {
  if wording == :names_hearing { return none }
  if @open.first_where(open => open.is_waiting_number_in(event.name)) is some(open) {
    return "“{open.name()}” is in the waiting room"
  }

  match @last_room.get(event.name) {
    some(:waiting_room) if wording == :plain_join and @left_within(handover_seconds, event) => none
    some(:waiting_room) => last_seen_waiting
    some(:hearing) | none => if @admits_bare { another_was_admitted } else { none }
  }
}

fn Replay.ask(edit self, at: Int, event: Event, reason: Str) {
  @open[at].asked_lines.push(event.line.number)
  @questions[event.line.number] = room_question(event.line, event.name, reason)
}

fn Replay.admit(edit self, event: Event) {
  if @find_echoed(event) is some(at) and not @open[at].only_joined() {
    @open[at].came_by = none
    return
  }

  at = @find_in(:waiting_room, event)
    else @open.find_where(open => open.is_named(event.name) and open.only_joined())
    else return @arrive_admitted(event)

  // Nobody is admitted from the hearing, so in this log "joined" meant the waiting room.
  if @open[at].only_joined() or @open[at].unplaced is not none {
    @count_as_waiting(at, event, "is only admitted here")
  }

  @let_in(at, event)
}

// Someone who is already in the hearing has only been in a breakout room.
fn Replay.come_back(edit self, event: Event) {
  is_outside = @find_in(:waiting_room, event) is not none or @find_named(event) is none
  if is_outside or event.is_handover { return @admit(Event { ..event, action: :is_admitted }) }
  @findings.push(
    event.line.note("“{event.name}” was already in the hearing, so this changes nothing.")
  )
}

// A name such as "Bo is in the lobby until" is really a line that was misread.
fn Replay.arrive_admitted(edit self, event: Event) {
  if speaks_of_waiting(event.name) { return @report_stray(event, "in the waiting room") }
  @connect(event, :hearing)
}

// Puts all of a connection's time so far in the waiting room.
fn Replay.count_as_waiting(edit self, at: Int, event: Event, reason: Str) {
  edit open = @open[at]
  since = time_text(open.stays.first()?.span.start else open.since)
  @findings.push(
    event.line.note(
      "“{event.name}” joined at {since} and {reason}, so that time counts as waiting."
    )
  )
  for edit stay in open.stays { stay.room = :waiting_room }
  open.room = :waiting_room
}

fn Replay.let_in(edit self, at: Int, event: Event) {
  if @open[at].has_arrived_bare { @admits_bare = true }
  @settle_questions(at)
  @move(at, :hearing, event)
}

// A line settles no question if it might be about a twin.
fn Replay.settle_questions(edit self, at: Int) {
  if @open[at].has_met_twin { return }
  for line in @open[at].asked_lines { _ = @questions.swap_remove(line) }
}

fn Replay.send_to_wait(edit self, event: Event) {
  if @find_in(:hearing, event) is some(at) { return @move(at, :waiting_room, event) }
  at = @find_in(:waiting_room, event) else return @connect(event, :waiting_room)

  // A later admission would end this wait, and say nothing of where a bare arrival had been.
  if @open[at].has_arrived_bare or not @open[at].asked_lines.is_empty() {
    @move(at, :waiting_room, event)
  }
}

fn Replay.keep_waiting(edit self, event: Event) {
  at = @find_in(:waiting_room, event) else return @start_waiting(event)
  @open[at].came_by = event.action
}

// If the last that was heard of them was a bare arrival, they may have been waiting ever since.
fn Replay.start_waiting(edit self, event: Event) {
  for at in reverse 0..@open.size {
    arrival = @open[at].unplaced else continue
    if not @open[at].is_named(event.name) or arrival.answered_room is not none { continue }
    @open[at].room = :waiting_room
    @move(at, :waiting_room, event)
    return @ask(at, arrival, "line {event.line.number} says that they're waiting")
  }

  @send_to_wait(event)
}

fn Replay.leave(edit self, event: Event) {
  if @is_in_both_rooms(event) and event.answered_room is none {
    @questions[event.line.number] = leave_question(event.line, event.name)
  }

  room = event.answered_room else :hearing
  if @find_in(room, event) is some(at) { return @see_off(at, event) }
  if @find_named(event) is some(at) { return @see_off(at, event) }
  if not @has_just_left(event) { @report_stray(event, "connected") }
}

fn Replay.leave_waiting_room(edit self, event: Event) {
  if @find_in(:waiting_room, event) is some(at) {
    if @open[at].is_only_presumed_waiting() {
      @count_as_waiting(at, event, "leaves the waiting room here")
      @settle_questions(at)
    }

    return @see_off(at, event)
  }

  was_just_let_in = @open.any(open => {
    open.is_named(event.name) and open.has_just_moved(event) and not open.is_bare()
  })

  if was_just_let_in or @has_just_left(event) { return }
  at = @open.find_last_where(open => open.is_named(event.name) and open.is_bare())
    else return @report_stray(event, "in the waiting room")
  @count_as_waiting(at, event, "leaves the waiting room here")
  @see_off(at, event)
}

// A new name takes the connection's past with it, unless that might be a twin's. Of two with one
// name in one room, this takes the later.
fn Replay.rename(edit self, event: Event, name: Text) {
  is_in_both = @is_in_both_rooms(event)
  room = event.answered_room else :waiting_room
  at = @open.find_last_where(
    open => open.is_named(event.name) and (not is_in_both or open.room == room)
  ) else return @report_stray(event, "connected")
  if is_in_both and event.answered_room is none {
    @ask(at, Event { ..event, name }, "there's a device called “{event.name}” in each")
  }

  if @open[at].has_met_twin {
    @findings.push(
      event.line.note(
        "Two devices were called “{event.name}” at once, so say under Identify whose the times before this are."
      )
    )
    for edit open in @open { open.mix_up(event) }
    for edit it in @closed { it.0.mix_up(event) }
  }

  @open[at].names.push(name)
  @note_twins(at)
  @last_room[name] = @open[at].room
  @confirm_if_gone(event)
}

fn Replay.connect(edit self, event: Event, room: Room) {
  if @find_named(event) is some(at) {
    match event.answer {
      some(:same_device) => @disconnect(at, event.time)
      some(:another_device) => {}
      none => @unconfirmed.push(event)
    }
  }

  is_bare = event.action is :joins(:plain_join | :other_bare)
  was_waiting = event.is_handover or @last_room.get(event.name) == :waiting_room
  @open.push(Open {
    names: [event.name],
    stays: [],
    room,
    since: event.time,
    came_by: event.action,
    has_arrived_bare: is_bare,
    unplaced: if is_bare and not was_waiting { event } else { none },
  })

  @note_twins(@open.size - 1)
  @last_room[event.name] = room
}

fn Replay.move(edit self, at: Int, room: Room, event: Event) {
  @open[at].move_to(room, event)
  @note_twins(at)
  @last_room[event.name] = room
}

fn Replay.note_twins(edit self, at: Int) {
  for other in 0..@open.size {
    if other != at
        and @open[other].room == @open[at].room
        and @open[other].is_named(@open[at].name()) {
      @open[other].has_met_twin = true
      @open[at].has_met_twin = true
    }
  }
}

fn Replay.see_off(edit self, at: Int, event: Event) {
  @disconnect(at, event.time)
  @confirm_if_gone(event)
}

fn Replay.confirm_if_gone(edit self, event: Event) {
  if @find_named(event) is none { @unconfirmed.retain(arrival => arrival.name != event.name) }
}

fn Replay.disconnect(edit self, at: Int, time: Second) {
  open = @open.remove(at)
  @last_left[open.name()] = time
  @last_room[open.name()] = open.room
  @closed.push((open, time))
}

fn Replay.report_stray(edit self, event: Event, place: Str) {
  @findings.push(event.line.unread("No earlier line shows “{event.name}” {place}."))
}

fn Replay.find_named(self, event: Event) -> Int? {
  @open.find_where(open => open.is_named(event.name))
}

fn Replay.find_in(self, room: Room, event: Event) -> Int? {
  @open.find_where(open => open.room == room and open.is_named(event.name))
}

fn Replay.is_in_both_rooms(self, event: Event) -> Bool {
  Room.all.all(room => @find_in(room, event) is not none)
}

fn Replay.find_echoed(self, event: Event) -> Int? {
  @open.find_where(open => {
    open.is_named(event.name)
      and (open.came_by, event.action) is (some(:is_admitted), :joins(_))
        | (some(:joins(_)), :is_admitted)
      and open.has_just_moved(event)
  })
}

// The wording that raised a question about a connection can't also let it in, so that's another
// arrival. Nor can a plain "joined" let in one that no line has shown waiting.
fn Replay.find_awaiting(self, event: Event) -> Int? {
  @open.find_where(open => {
    needs_more = event.action == :joins(:plain_join) and open.is_only_presumed_waiting()
    open.room == :waiting_room
      and open.is_named(event.name)
      and (open.asked_lines.is_empty() or open.came_by != event.action and not needs_more)
  })
}

fn Replay.has_just_left(self, event: Event) -> Bool { @left_within(echo_seconds, event) }

fn Replay.left_within(self, seconds: Int, event: Event) -> Bool {
  @last_left.get(event.name) is some(time) and event.time - time <= seconds
}

fn Open.name(self) -> Str { @names[@names.size - 1] }

fn Open.is_named(self, name: Str) -> Bool { @name() == name }

// A phone number links a device whatever words are around it, so those can't make it another.
fn Open.is_waiting_number_in(self, longer_name: Str) -> Bool {
  @room == :waiting_room
    and longer_name != @name()
    and longer_name.contains(@name())
    and @name().bytes.count(byte => byte.is_digit()) >= shortest_number
}

const shortest_number = 7

fn Open.only_joined(self) -> Bool { @came_by is some(:joins(_)) and @stays.is_empty() }

fn Open.is_bare(self) -> Bool { @only_joined() and @came_by != Action.joins(:names_hearing) }

// Whether it counts as waiting for no reason but that another bare arrival was admitted.
fn Open.is_only_presumed_waiting(self) -> Bool {
  @room == :waiting_room and @is_bare() and @unplaced is some(it) and it.answered_room is none
}

fn Open.has_just_moved(self, event: Event) -> Bool { event.time - @since <= echo_seconds }

fn Open.current_stay(self, end: Second) -> Stay {
  Stay { span: Span { start: @since, end }, room: @room }
}

fn Open.move_to(edit self, room: Room, event: Event) {
  @stays.push(@current_stay(event.time))
  (@room, @since, @came_by) = (room, event.time, event.action)
  @asked_lines.clear()

  // To say that someone is waiting isn't to say that they were ever anywhere else.
  if event.action != :is_waiting { (@has_arrived_bare, @unplaced) = (false, none) }
}

fn Open.mix_up(edit self, renaming: Event) {
  if @has_met_twin and @is_named(renaming.name) { @mixed_up = (renaming.time, @names) }
}

// Any time that may be a twin's is a connection of its own, for the clerk to decide on.
fn Open.parts(self, end: Second, is_left_open: Bool) -> List<Connection> {
  stays = @stays + [@current_stay(end)]
  (cut, names) = @mixed_up else return [Connection { names: @names, stays, is_left_open }]
  before = Connection { names, stays: within(stays, 0, cut), is_mixed_up: true }
  if end <= cut and not is_left_open { return [before] }
  [before, Connection { names: @names, stays: within(stays, cut, end), is_left_open }]
}

fn within(stays: [Stay], from: Second, to: Second) -> List<Stay> {
  stays.filter(it => it.span.start <= to and from <= it.span.end).map(stay => {
    Stay { ..stay, span: Span { start: max(from, stay.span.start), end: min(to, stay.span.end) } }
  })
}
