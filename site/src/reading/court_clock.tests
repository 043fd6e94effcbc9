// Writes one session's log on the court's clock and in UTC, and compares how they're read.
import time
import zone
import ../rules/clock { Second }
import ./log { read_log }

// The ways to write a time. A "#" stands for the mark, which the court's own times don't have.
table Style     | pattern: Str             | mark: Str {
  iso           | "%Y-%m-%dT%H:%M:%S#"     | "Z"
  iso_offset    | "%Y-%m-%dT%H:%M:%S.250#" | "+00:00"
  spaced        | "%Y-%m-%d %H:%M:%S#"     | "Z"
  spaced_offset | "%Y-%m-%d %H:%M:%S#"     | " +00:00"
  month_first   | "%m/%d/%y %I:%M:%S %p#"  | " UTC"
  day_first     | "%d.%m.%Y %H:%M:%S#"     | " GMT+0"
  with_weekday  | "%a %d %b %Y %H:%M:%S#"  | " GMT"
  undated       | "[%H:%M:%S#]"            | " UTC"
  short_hour    | "%-H:%M:%S#"             | " (UTC)"
}

type Form = sentences | event_rows | stay_rows

// The days include the ends of a year, and of February in a leap year.
type Day = Int where 0 <= it <= 70
type Hours = Int where -12 <= it <= 14
type Working = Second where 7 * 3600 <= it <= 20 * 3600

data Sitting { day: Day, start: Working, style: Style, form: Form, hours: Hours, has_half: Bool }

fn Sitting.minutes_ahead(self) -> Int {
  60 * @hours + if @has_half { 30 } else { 0 }
}

// Writes the time that's some minutes into the sitting.
fn Sitting.stamp(self, minutes: Int, is_utc: Bool) -> Text {
  first = time.parse("2027-12-30T00:00:00Z") else panic("that's a time")
  shift = if is_utc { @minutes_ahead() } else { 0 }
  moment = first + 24h * @day + 1s * Int(@start) + 1m * (minutes - shift)
  zone.format(@style.pattern, moment).replace("#", if is_utc { @style.mark } else { "" })
}

// Any of the five times may be in UTC.
fn Sitting.log(self, in_utc: [Bool]) -> Text {
  [a, b, c, d, e] = List.filled_by(5, i => @stamp(45 * i, in_utc[i])) else panic("there are five")
  match @form {
    :sentences =>
      "{a} Al joined\n{b} Bo joined the lobby\n{c} Bo admitted\n{d} Bo left\n{e} Meeting ended"
    :event_rows => "Time,Name,Event\n{a},Al,Joined\n{b},Bo,Joined lobby\n{c},Bo,Admitted\n{d},Bo,Left\n{e},Al,Left"
    :stay_rows => "Name,Joined,Left,Lobby\nAl,{a},{e},No\nBo,{b},{c},Yes\nBo,{c},{d},No"
  }
}

test "a log with any time in UTC shows nobody anywhere, and has one question" (sitting: Sitting) {
  marked = each(0..6)
  log = read_log(sitting.log(List.filled_by(5, i => marked == 5 or i == marked)))
  expect log.connections.is_empty() and log.times.span is none
  expect log.findings.size == 1 and log.findings[0].severity != :note
}

test "the same log on the court's clock has none" (sitting: Sitting) {
  log = read_log(sitting.log([false; 5]))
  expect log.connections.size == 2 and log.findings.is_empty()
}
