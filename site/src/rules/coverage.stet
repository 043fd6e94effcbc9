// Says when a log can vouch that someone didn't come, which is only while its meeting was running.
import ./clock { Second, Span }
import ./connection { Connection }

// `span` runs from the first time in the log to the last. `starts` and `ends` are the times of its
// "Meeting started" and "Meeting ended" lines, which many logs don't have.
pub data LogTimes { span: Span?, starts: List<Second>, ends: List<Second> }

// Whether anyone was in the hearing between two times.
pub spec fn has_anyone_heard(connections: [Connection], from: Int, to: Int) -> Bool {
  any connection in connections {
    any stay in connection.stays {
      stay.room == :hearing and stay.span.start < to and from < stay.span.end
    }
  }
}

// After a meeting ends, none is running until the log shows a start or someone in the hearing.
// Likewise, none was running before a start, as far back as the last end or anyone in the hearing.
pub spec fn is_running_by_rule(times: LogTimes, connections: [Connection], second: Int) -> Bool {
  is_over = any end in times.ends {
    end <= second
      and not (any start in times.starts { end < start <= second })
      and not has_anyone_heard(connections, end, second + 1)
  }

  is_yet_to_start = any start in times.starts {
    second < start
      and not (any end in times.ends { second < end < start })
      and not has_anyone_heard(connections, second, start)
  }

  times.span is some(span) and span.start <= second < span.end and not (is_over or is_yet_to_start)
}

// A log covers a call if its meeting was running at some time in the call's first two minutes, and
// at some time in its last two.
pub spec fn is_covered_by_rule(times: LogTimes, connections: [Connection], call: Span) -> Bool {
  is_start_covered(times, connections, call) and is_end_covered(times, connections, call)
}

spec fn is_start_covered(times: LogTimes, connections: [Connection], call: Span) -> Bool {
  any second in call.start..call.end {
    second < call.start + 120 and is_running_by_rule(times, connections, second)
  }
}

spec fn is_end_covered(times: LogTimes, connections: [Connection], call: Span) -> Bool {
  any second in call.start..call.end {
    call.end - 120 <= second and is_running_by_rule(times, connections, second)
  }
}

// Clerks round their times, so a log may begin a little after a call does, or stop a little before
// it ends. If it misses any more, someone may have come and gone in the part that's missing.
const rounding_seconds = 120

pub fn LogTimes.covers_start(self, call: Span, connections: [Connection]) -> Bool {
  claim result == is_start_covered(self, connections, call)

  // It never covers a call that's over when it begins, or that only starts as it stops.
  claim if result {
    @span is some(span) and span.start < call.end and call.start < span.end
  }

  // Nor one that comes after a meeting's end, with no sign of another until the call is over.
  claim every end in @ends {
    if result and end <= call.start {
      (any start in @starts { end < start < call.end })
        or has_anyone_heard(connections, end, call.end)
    }
  }

  // It always covers one that's called within it, with someone in the hearing.
  claim if @span is some(span) and span.has(call.start) and call.start < call.end {
    result or not has_anyone_heard(connections, call.start, call.start + 1)
  }

  for second in call.start..min(call.end, call.start + rounding_seconds) {
    if @is_running_at(second, connections) { return true }
  }

  false
}

pub fn LogTimes.covers_end(self, call: Span, connections: [Connection]) -> Bool {
  claim result == is_end_covered(self, connections, call)

  for second in max(call.start, call.end - rounding_seconds)..call.end {
    if @is_running_at(second, connections) { return true }
  }

  false
}

// Only the nearest end and the nearest start can matter.
fn LogTimes.is_running_at(self, second: Second, connections: [Connection]) -> Bool {
  claim result == is_running_by_rule(self, connections, second)

  span = @span else return false
  if not span.has(second) { return false }
  if @ends.filter(it => it <= second).max() is some(end) {
    has_restarted = @starts.any(it => end < it <= second)
    if not has_restarted and not was_in_use(connections, end, second + 1) { return false }
  }

  start = @starts.filter(it => second < it).min() else return true
  @ends.any(it => second < it < start) or was_in_use(connections, second, start)
}

fn was_in_use(connections: [Connection], from: Int, to: Int) -> Bool {
  connections.any(connection => connection.stays.any(stay => {
    stay.room == :hearing and stay.span.start < to and from < stay.span.end
  }))
}
