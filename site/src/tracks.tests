import ./helpers { callers_of }
import ./reading/log { read_log }
import ./rules/clock { minute_text, whole_day }
import ./session { Session }

// Al waits for 5 minutes, and then attends for 20 on a laptop and for 10 of those on a phone.
fn tracks(step: Step) -> List<Track> {
  log = read_log("""
    9:00 Al joined the lobby
    9:05 Al admitted
    9:10 Al's phone joined
    9:12 Pixel joined
    9:13 Pixel joined
    9:14 Pixel left
    9:15 Pixel left
    9:20 Al's phone left
    9:25 Al left
    """)
  session = Session(log, "", "Al\nBo")
  tracks_at(step, session.people, callers_of(session))
}

fn outline(step: Step) -> List<Text> {
  tracks(step).map(track => {
    "{track.name}: {track.lanes(step, 120, whole_day).size} for {track.seconds(step, [whole_day]) / 60}"
  })
}

test "each step brings the lanes and the minutes closer to the record" {
  expect outline(:logged) == ["Al: 1 for 25", "Al's phone: 1 for 10", "Pixel: 2 for 4"]
  expect outline(:linked) == ["Al: 2 for 35", "Bo: 1 for 0", "Pixel: 2 for 4"]
  expect outline(:separated) == ["Al: 2 for 30", "Bo: 1 for 0", "Pixel: 2 for 4"]
  expect outline(:combined) == ["Al: 1 for 20", "Bo: 1 for 0", "Pixel: 1 for 3"]
  expect outline(:marked) == outline(:combined)
}

expect ticks_in(Span { start: 32_399, end: 34_200 }).map(minute_text)
  == ["9:00", "9:05", "9:10", "9:15", "9:20", "9:25"]

test "any span gets a window that holds it, and a readable axis" (span: Span) {
  window = window_around(span)
  expect window.start <= span.start and span.end <= window.end and window.length() > 0
  expect 1 <= ticks_in(window).size <= most_ticks
}
