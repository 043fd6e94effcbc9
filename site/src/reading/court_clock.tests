// Writes one session's log on the court's clock and in UTC, and compares how they're read.
import time
import zone
import ../rules/caveats { Caveats }
import ../rules/clock { time_text }
import ./log { ConnectionLog, read_log }

// The ways to write a time. A "#" stands for the mark, which the court's own times don't have.
table Style     | pattern: Str             | mark: Str {
  iso           | "%Y-%m-%dT%H:%M:%S#"     | "Z"
  iso_offset    | "%Y-%m-%dT%H:%M:%S.250#" | "+00:00"
  spaced        | "%Y-%m-%d %H:%M:%S#"     | "Z"
  spaced_offset | "%Y-%m-%d %H:%M:%S#"     | " +00:00"
  month_first   | "%m/%d/%y %I:%M:%S %p#"  | " UTC"
  day_first     | "%d.%m.%Y %H:%M:%S#"     | " GMT+0"
  with_weekday  | "%a %d %b %Y %H:%M:%S#"  | " GMT"
  undated       | "[%H:%M:%S#]"            | " UTC"
  short_hour    | "%-H:%M:%S#"             | " (UTC)"
}

type Form = sentences | event_rows | stay_rows

// The days include the ends of a year, and of February in a leap year.
type Day = Int where 0 <= it <= 70
type Hours = Int where -12 <= it <= 14
type Working = Second where 7 * 3600 <= it <= 20 * 3600

data Sitting { day: Day, start: Working, style: Style, form: Form, hours: Hours, has_half: Bool }

fn Sitting.minutes_ahead(self) -> Offset {
  60 * @hours + if @has_half { 30 } else { 0 }
}

// Writes the time that's some minutes into the sitting.
fn Sitting.stamp(self, minutes: Int, is_utc: Bool) -> Text {
  first = time.parse("2027-12-30T00:00:00Z") else panic("that's a time")
  shift = if is_utc { @minutes_ahead() } else { 0 }
  moment = first + 24h * @day + 1s * Int(@start) + 1m * (minutes - shift)
  zone.format(@style.pattern, moment).replace("#", if is_utc { @style.mark } else { "" })
}

// Any of the five times may be in UTC.
fn Sitting.log(self, in_utc: [Bool]) -> Text {
  [a, b, c, d, e] = List.filled_by(5, i => @stamp(45 * i, in_utc[i])) else panic("there are five")
  match @form {
    :sentences =>
      "{a} Al joined\n{b} Bo joined the lobby\n{c} Bo admitted\n{d} Bo left\n{e} Meeting ended"
    :event_rows => "Time,Name,Event\n{a},Al,Joined\n{b},Bo,Joined lobby\n{c},Bo,Admitted\n{d},Bo,Left\n{e},Al,Left"
    :stay_rows => "Name,Joined,Left,Lobby\nAl,{a},{e},No\nBo,{b},{c},Yes\nBo,{c},{d},No"
  }
}

test "a log with any time in UTC shows nobody anywhere, and has one question" (sitting: Sitting) {
  marked = each(0..6)
  log = read_log(sitting.log(List.filled_by(5, i => marked == 5 or i == marked)))
  expect log.connections.is_empty() and log.times.span is none
  expect log.findings.size == 1 and log.findings[0].severity != :note
}

test "the same log on the court's clock has none" (sitting: Sitting) {
  log = read_log(sitting.log([false; 5]))
  expect log.connections.size == 2 and log.findings.is_empty()
  expect read_log(sitting.log([false; 5]), minutes_ahead: sitting.minutes_ahead()) == log
}

fn without_ids(log: ConnectionLog) -> ConnectionLog {
  var plain = ConnectionLog { ..log, arrivals: Map() }
  for edit connection in plain.connections { connection.id = "" }
  plain
}

test "once the clerk has answered, it reads just as it would on the court's clock" (
  sitting: Sitting,
  marks: (Bool, Bool, Bool, Bool),
) {
  in_utc = each([true; 5], [marks.0, marks.1, true, marks.2, marks.3])
  moved = read_log(sitting.log(in_utc), minutes_ahead: sitting.minutes_ahead())
  own = read_log(sitting.log([false; 5]))
  expect without_ids(moved) == ConnectionLog {
    ..without_ids(own),
    // If every date moves, and either number could be the month, the first is taken for it.
    date: if sitting.style == :day_first { moved.date } else { own.date },
    caveats: Caveats { ..own.caveats, moved_by: sitting.minutes_ahead() },
  }
}

test "a new answer leaves each caller's id as it was, so that no decision is lost or passed on" {
  text = """
    2027-01-08T17:00Z iPad joined
    2027-01-08T17:30Z iPad left
    2027-01-08T18:00Z iPad joined
    2027-01-08 12:00 Pixel joined
    """
  ids = read_log(text, minutes_ahead: each(-480, -420, 0)).connections.map(it => it.id)
  expect ids.sorted()
    == ["2027/1/8 Pixel@43200#1", "2027/1/8 iPad@61200#1", "2027/1/8 iPad@64800#1"]
}

fn joined_at(written: Str, minutes_ahead: Offset) -> Text {
  log = read_log("{written} Al joined", minutes_ahead: minutes_ahead)
  if log.findings.first() is some(finding) { return finding.message }
  "{log.date} {time_text(log.connections[0].span().start)}".trim()
}

test joined_at {
  "1:30 UTC", -480            => "17:30:00"
  "1:30 GMT", 0               => "13:30:00"
  "1:30 GMT", 60              => "14:30:00"
  "2027-01-08T23:00Z", 600    => "2027/1/9 9:00:00"
  "1/9/27 00:30 UTC", -480    => "1/8/27 16:30:00"
  "Sat Jan 9 00:30 UTC", -480 => "This date has to move to another day, so write it as in 2027-01-09."
}

test "a line that's still from another day once it has moved is unread" {
  log = read_log("2027-01-08T23:00Z Al joined\n2027-01-09T09:00Z Al left", minutes_ahead: -480)
  expect log.findings.map(it => (it.line, it.severity)) == [(2, :unread)]
}
