// Puts a log's times on the court's clock. Only those that are marked as UTC have to move.
import ../rules/clock { Offset, Second, day_length, noon }
import ./lines { Unreadable }
import ./stamp { Stamp, dates_after, is_too_early_for_court }

// `dates` is empty if the stamp has none. It has two if it moved to another day, and doesn't show
// which number is the month.
pub data CourtTime { dates: List<Text>, time: Second }

pub type CourtClock {
  minutes_ahead: Offset,
  // Each time that was moved, with what the log had for it.
  moved: Map<Second, Second> = Map(),
}

pub fn CourtClock.new(minutes_ahead: Offset) -> CourtClock { CourtClock { minutes_ahead } }

pub fn CourtClock.has_seen_utc(self) -> Bool { not @moved.is_empty() }

pub fn CourtClock.as_logged(self, time: Second) -> Second { @moved.get(time) else time }

pub fn CourtClock.convert(edit self, stamp: Stamp) -> CourtTime {
  own_dates: List<Text> = if stamp.date.is_empty() { [] } else { [stamp.date] }
  if not stamp.is_utc { return CourtTime { dates: own_dates, time: stamp.time } }

  // A bare 1:30 is only in the afternoon if the court's clock would make it too early otherwise.
  var seconds: Int = stamp.time + 60 * @minutes_ahead
  early_hour = (seconds - noon).floor_mod(day_length) / 3600
  if stamp.is_taken_for_afternoon and not is_too_early_for_court(early_hour) { seconds -= noon }

  (days, time) = (seconds.floor_div(day_length), Second(seconds.floor_mod(day_length)))
  @moved[time] = stamp.time
  if days == 0 or own_dates.is_empty() { return CourtTime { dates: own_dates, time } }
  dates = dates_after(stamp.date, days)
  if dates.is_empty() {
    fail Unreadable {
      reason: "This date has to move to another day, so write it as in 2027-01-09.",
    }
  }

  CourtTime { dates, time }
}
