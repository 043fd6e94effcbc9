// Times of day, to the second, and spans of them. A session lies within one day.

pub const day_length = 86_400
pub const noon = 43_200

// The seconds since midnight.
pub type Second = Int where 0 <= it <= day_length

// How many minutes the court's clock is ahead of UTC. It's negative if that's behind.
pub type Offset = Int where -24 * 60 < it < 24 * 60

// A span has the second at its start, and not the one at its end. It may be empty.
pub data Span { start: Second, end: Second } where start <= end

pub const whole_day = Span { start: 0, end: day_length }

pub fn Span.length(self) -> Second { @end - @start }

pub fn Span.has(self, second: Int) -> Bool { @start <= second < @end }

// Whether the two have a second in common.
pub fn Span.overlaps(self, other: Span) -> Bool {
  claim result == any second in 0..day_length { @has(second) and other.has(second) }

  first = max(@start, other.start)
  @has(first) and other.has(first)
}

// Whether the two overlap or meet. Unlike `overlaps`, this also sees an empty span.
pub fn Span.touches(self, other: Span) -> Bool { @start <= other.end and other.start <= @end }

// Returns the shortest span that holds them all.
pub fn hull(spans: [Span]) -> Span? {
  start = try spans.map(span => span.start).min()
  end = try spans.map(span => span.end).max()
  Span { start, end }
}

// As in "9:05:30".
pub fn time_text(time: Second) -> Text { "{minute_text(time)}:{(time % 60).zero_pad(2)}" }

// As in "9:05", with any seconds left off.
pub fn minute_text(time: Second) -> Text { "{time / 3600}:{(time / 60 % 60).zero_pad(2)}" }

// As in "9:05:30–9:20:00".
pub fn Span.text(self) -> Text { "{time_text(@start)}–{time_text(@end)}" }

// As in "1h 02m 05s", "2m 05s" or "5s". It's never rounded, so that figures add up.
pub fn length_text(seconds: Int) -> Text {
  if seconds < 60 { return "{seconds}s" }
  rest = "{(seconds % 60).zero_pad(2)}s"
  if seconds < 3600 { return "{seconds / 60}m {rest}" }
  "{seconds / 3600}h {(seconds / 60 % 60).zero_pad(2)}m {rest}"
}
