// Reads a log that's a table with a heading. A row is either one event, or one stay with the times
// that it began and ended.
import csv
import ../rules/clock { Span }
import ../rules/connection { Connection }
import ../rules/court { id_of }
import ../rules/presence { Room, Stay }
import ./court_clock { CourtClock, CourtTime }
import ./lines { Line, Unreadable, cells_of, separator_of }
import ./stamp { Stamp, could_be_same_day, read_date, read_stamp }
import ./verbs { speaks_of_waiting }

pub type Column = name | email | date | joined | left | time | action | room | waiting

fn column_headed(title: Str) -> Column? {
  if mentions_waiting(title) { return :waiting }
  if title.contains("email") { return :email }
  match title {
    "name" | "full name" | "display name" | "screen name" | "user name" | "name original name" =>
      :name
    "participant" | "user" | "attendee" | "device" => :name
    "date" => :date
    "join" | "joined" | "join time" | "time joined" => :joined
    "leave" | "left" | "leave time" | "time left" => :left
    "time" | "timestamp" | "date and time" => :time
    "action" | "user action" | "event" => :action
    "room" | "location" => :room
    else => none
  }
}

fn mentions_waiting(cell: Str) -> Bool {
  lower = cell.lower_ascii()
  lower.contains("waiting") or lower.contains("lobby")
}

pub type Heading {
  separator: csv.Separator,
  columns: List<Column?>,
  pub readonly shows_waiting: Bool,
}

// An event has no `name` if that's among its words, as in a sentence.
pub type Content = stay(Connection) | event(name: Text?, words: Text)

// A table's row, or a sentence with its time. `room` is the one that it names. A stay in none is
// given the hearing.
pub data LogRow {
  begins: CourtTime,
  content: Content,
  room: Room? = none,
  shows_waiting: Bool = false,
  // A cell that speaks of waiting in words that aren't known here, so the clerk gives the room.
  unclear_cell: Text? = none,
}

pub fn read_heading(line: Line) -> Heading? {
  if line.text.bytes.any(byte => byte.is_digit()) { return none }
  separator = separator_of(line.text)
  cells = cells_of(line.text, separator) catch _ { return none }
  columns = cells.map(cell => column_headed(id_of(cell)))
  heading = Heading { separator, columns, shows_waiting: columns.has(:waiting) }
  lists_events = heading.has(:time) and heading.has(:action)
  if heading.has(:name) and (heading.lists_stays() or lists_events) { heading } else { none }
}

pub fn Heading.has(self, column: Column) -> Bool { @columns.has(column) }

pub fn Heading.lists_stays(self) -> Bool { @has(:joined) and @has(:left) }

pub fn Heading.could_have(self, line: Line) -> Bool { line.text.has(@separator) }

pub fn Heading.read_row(self, line: Line, answered_room: Room?, edit clock: CourtClock) -> LogRow {
  cells = @cells_of(line)
  if cells.size > @columns.size and cells[@columns.size..].any(cell => not cell.is_empty()) {
    fail Unreadable { reason: "This row has more cells than the heading." }
  }

  name = @cell(cells, :name)
  if name.is_empty() { fail Unreadable { reason: "This row has no name." } }
  var room = @room_of(cells)
  unclear_cell = if room == :waiting_room { none } else { @cell_about_waiting(cells) }
  if unclear_cell is not none { room = answered_room else :waiting_room }
  begins = with_date(@start_in(cells), @cell(cells, :date), edit clock)
  if not @lists_stays() {
    action = @cell(cells, :action)
    words = if room_named(action) == :waiting_room { "is in the waiting room" } else { action }
    return LogRow {
      begins,
      content: :event(name, words),
      room,
      shows_waiting: room == :waiting_room or mentions_waiting(action),
      unclear_cell,
    }
  }

  is_left_open = @cell(cells, :left).is_empty()
  left = if is_left_open { begins } else { clock.convert(stamp_in(@cell(cells, :left))) }
  is_same_day = left.dates.is_empty() or left.dates.any(date => begins.dates.has(date))
  if left.time < begins.time or not is_same_day {
    fail Unreadable { reason: "This row has to end after it starts, and on the same day." }
  }

  span = Span { start: begins.time, end: left.time }
  stays: List<Stay> = [Stay { span, room: room else :hearing }]
  connection = Connection { names: [name], email: @cell(cells, :email), stays, is_left_open }
  LogRow {
    begins,
    content: :stay(connection),
    room,
    shows_waiting: room == :waiting_room,
    unclear_cell,
  }
}

pub fn Heading.cells_of(self, line: Line) -> List<Text> { cells_of(line.text, @separator) }

// Returns when a row begins, as its time's own cell has it.
pub fn Heading.start_in(self, cells: [Text]) -> Stamp {
  stamp_in(@cell(cells, if @lists_stays() { :joined } else { :time }))
}

// Gives a time the date in its row's Date cell, unless it has its own.
fn with_date(stamp: Stamp, cell: Str, edit clock: CourtClock) -> CourtTime {
  if cell.is_empty() { return clock.convert(stamp) }
  date = read_date(cell) else fail Unreadable { reason: "“{cell}” isn't a date." }
  if stamp.date.is_empty() { return clock.convert(Stamp { ..stamp, date }) }

  // Beside a time in UTC, the column may have the court's date.
  start = clock.convert(stamp)
  if not ([stamp.date] + start.dates).any(it => could_be_same_day(it, date)) {
    fail Unreadable { reason: "This row has two different dates." }
  }

  start
}

// Any cell but the name can name the row's room, and the waiting room outranks the hearing.
fn Heading.room_of(self, cells: [Text]) -> Room? {
  var room: Room? = none
  for at, cell in cells {
    if at == @columns.find(:name) { continue }
    is_about_room = @columns.get(at) is some(some(:room | :waiting))
    room = (if is_about_room { room_in(cell) } else { room_named(cell) }) else continue
    if room == :waiting_room { return room }
  }

  column = [Column.waiting, :room].first_where(it => @has(it)) else return room
  room_in(@cell(cells, column))
    else fail Unreadable { reason: "This row doesn't say whether it was in the waiting room." }
}

// An event whose own words speak of waiting is read by those. A name only counts with a tag, as in
// "[Waiting room] Bo".
fn Heading.cell_about_waiting(self, cells: [Text]) -> Text? {
  name = @cell(cells, :name)
  if name.split_in(opening)[1..].any(tag => speaks_of_waiting(tag.cut_in(closing).0)) {
    return name
  }

  if not @lists_stays() and mentions_waiting(@cell(cells, :action)) { return none }
  for at, cell in cells {
    is_about_who = at == @columns.find(:name) or at == @columns.find(:email)
    if mentions_waiting(cell) and not is_about_who { return cell }
  }

  none
}

const opening = ascii_set("([")
const closing = ascii_set(")]")

fn Heading.cell(self, cells: [Text], column: Column) -> Text {
  cells.get(@columns.find(column) else return "") else ""
}

fn stamp_in(cell: Str) -> Stamp {
  if read_stamp(cell) is some((stamp, rest)) and rest.is_blank() { return stamp }
  fail Unreadable { reason: "“{cell}” isn't a time." }
}

fn room_named(cell: Str) -> Room? {
  // Nearly every cell of a table comes here, and `id_of` is slow.
  words = if mentions_waiting(cell) { id_of(cell) } else { cell.lower_ascii() }
  match words.trim_prefix("in ").trim_prefix("the ") {
    "waiting room" | "lobby" => :waiting_room
    "meeting" | "hearing" | "main room" | "main session" | "courtroom" => :hearing
    else => none
  }
}

// Reads a cell of a column that's headed as the room's, or the waiting room's.
fn room_in(cell: Str) -> Room? {
  words = id_of(cell)
  match words {
    "yes" | "y" | "true" | "waiting" => :waiting_room
    "no" | "n" | "false" => :hearing
    else => room_named(words)
  }
}
