// Combines all of one person's connections, and the times that the clerk `entered` for them in the
// courtroom, into one account of where they were, second by second.
import ./clock { Second, Span, day_length }

pub type Room = waiting_room | hearing

// A stretch of time that one connection spent in one room.
pub data Stay { span: Span, room: Room }

// Only the clerk can put someone in the `courtroom`. A `dropout` is a short gap between two
// connections, and any other time off the call is `away`.
pub type Presence = attending | courtroom | waiting | dropout | away

pub data Stretch { span: Span, presence: Presence }

// The spec functions below are the rules, said as plainly as they can be. Most are about one
// second.

pub spec fn is_in(stays: [Stay], room: Room, second: Int) -> Bool {
  any stay in stays {
    stay.room == room and stay.span.start <= second < stay.span.end
  }
}

pub spec fn is_in_short_gap(stays: [Stay], dropout_limit: Int, second: Int) -> Bool {
  any earlier in stays {
    any later in stays {
      earlier.span.end <= second < later.span.start
        and later.span.start - earlier.span.end <= dropout_limit
    }
  }
}

// A gap is only ever measured between two connections, so an entry can't make a dropout.
pub spec fn presence_by_rule(
  stays: [Stay],
  entered: [Span],
  dropout_limit: Int,
  second: Int,
) -> Presence {
  if is_during(entered, second) { return :courtroom }
  if is_in(stays, :hearing, second) { return :attending }
  if is_in(stays, :waiting_room, second) { return :waiting }
  if is_in_short_gap(stays, dropout_limit, second) { :dropout } else { :away }
}

pub spec fn is_during(periods: [Span], second: Int) -> Bool {
  any period in periods { period.start <= second < period.end }
}

// How many seconds of the periods the person spent in one way. Each second of the day is looked at
// once, however many connections or periods hold it.
pub spec fn seconds_by_rule(
  stays: [Stay],
  entered: [Span],
  dropout_limit: Int,
  periods: [Span],
  presence: Presence,
  until: Int,
) -> Int {
  range_list(0, until).count(second => {
    is_during(periods, second)
      and presence_by_rule(stays, entered, dropout_limit, second) == presence
  })
}

pub fn presence_at(
  stays: [Stay],
  dropout_limit: Int,
  second: Second,
  entered: [Span] = [],
) -> Presence {
  claim result == presence_by_rule(stays, entered, dropout_limit, second)

  if entered.any(span => span.has(second)) { return :courtroom }
  if stays.any(stay => stay.room == :hearing and stay.span.has(second)) { return :attending }
  if stays.any(stay => stay.span.has(second)) { return :waiting }

  left = stays.map(stay => stay.span.end).filter(end => end <= second).max() else return :away
  back = stays.map(stay => stay.span.start).filter(start => start > second).min() else return :away
  if back - left <= dropout_limit { :dropout } else { :away }
}

// Returns the times that are in both.
pub fn in_common(ones: [Span], others: [Span]) -> List<Span> {
  claim every second: Int {
    is_during(result, second) == (is_during(ones, second) and is_during(others, second))
  }

  var shared = List<Span>()
  for i, one in ones {
    for j, other in others {
      invariant every second: Int {
        is_during(shared, second)
          == ((is_during(ones[..i], second) and is_during(others, second))
            or (one.has(second) and is_during(others[..j], second)))
      }

      (start, end) = (max(one.start, other.start), min(one.end, other.end))
      if start < end { shared.push(Span { start, end }) }
    }
  }

  shared
}

pub spec fn total_length(stretches: [Stretch], presence: Presence) -> Int {
  stretches.sum(it => if it.presence == presence { it.span.end - it.span.start } else { 0 })
}

pub fn seconds_spent(stretches: [Stretch], presence: Presence) -> Int {
  claim result == total_length(stretches, presence)

  var seconds = 0
  for stretch in stretches {
    if stretch.presence == presence { seconds += stretch.span.length() }
  }

  seconds
}

// Whether a stretch lies within the periods, and is true of every second in it.
pub spec fn is_faithful(
  stretch: Stretch,
  stays: [Stay],
  entered: [Span],
  dropout_limit: Int,
  periods: [Span],
) -> Bool {
  every second in stretch.span.start..stretch.span.end {
    is_during(periods, second)
      and presence_by_rule(stays, entered, dropout_limit, second) == stretch.presence
  }
}

pub spec fn is_in_order(stretches: [Stretch]) -> Bool {
  every i in 1..stretches.size { stretches[i - 1].span.end <= stretches[i].span.start }
}

// Returns where the person was throughout the periods. Both the stays and the periods may overlap,
// and may come in any order.
pub fn combine(
  stays: [Stay],
  dropout_limit: Int,
  periods: [Span],
  entered: [Span] = [],
) -> List<Stretch> {
  // The totals count each second once.
  claim every presence: Presence {
    total_length(result, presence)
      == seconds_by_rule(stays, entered, dropout_limit, periods, presence, day_length)
  }

  // No stretch papers over a dropout, or over a spell in the waiting room.
  claim every stretch in result { is_faithful(stretch, stays, entered, dropout_limit, periods) }
  claim is_in_order(result)

  var stretches = List<Stretch>()
  var now: Second = 0
  while now < day_length {
    invariant every presence: Presence {
      total_length(stretches, presence)
        == seconds_by_rule(stays, entered, dropout_limit, periods, presence, now)
    }

    invariant every stretch in stretches {
      is_faithful(stretch, stays, entered, dropout_limit, periods)
    }

    invariant is_in_order(stretches) and every stretch in stretches { stretch.span.end <= now }

    if periods.any(period => period.has(now)) {
      stretch = stretch_from(now, stays, entered, dropout_limit, periods)
      proof counts_its_length(stretch, stays, entered, dropout_limit, periods)
      extend(edit stretches, stretch)
      now = stretch.span.end
    } else {
      next = next_edge(periods, now)
      proof counts_nothing(now, next, stays, entered, dropout_limit, periods)
      now = next
    }
  }

  stretches
}

// Nothing changes until a stay, an entry or a period next starts or ends, so one look is enough.
fn stretch_from(
  now: Second,
  stays: [Stay],
  entered: [Span],
  dropout_limit: Int,
  periods: [Span],
) -> Stretch {
  proved require is_during(periods, now)
  claim result.span.start == now < result.span.end
  claim is_faithful(result, stays, entered, dropout_limit, periods)

  next_move = min(next_edge(stays.map(stay => stay.span), now), next_edge(entered, now))
  span = Span { start: now, end: min(next_edge(periods, now), next_move) }
  Stretch { span, presence: presence_at(stays, dropout_limit, now, entered: entered) }
}

// Returns the first time after `now` at which a span starts or ends, or else the end of the day.
fn next_edge(spans: [Span], now: Second) -> Second {
  require now < day_length
  claim now < result
  claim every span in spans {
    not (now < span.start < result) and not (now < span.end < result)
  }

  var edge: Second = day_length
  for span in spans {
    if now < span.start { edge = min(edge, span.start) }
    if now < span.end { edge = min(edge, span.end) }
  }

  edge
}

// Adds a stretch, or lengthens the last one if the new one only carries it on.
fn extend(edit stretches: List<Stretch>, next: Stretch) {
  claim every presence: Presence {
    total_length(stretches, presence)
      == total_length(old stretches, presence)
        + if presence == next.presence { next.span.length() } else { 0 }
  }

  if edit stretches.last() is some(last)
      and last.presence == next.presence
      and last.span.end == next.span.start {
    last.span.end = next.span.end
  } else {
    stretches.push(next)
  }
}

proof fn counts_its_length(
  stretch: Stretch,
  stays: [Stay],
  entered: [Span],
  dropout_limit: Int,
  periods: [Span],
) {
  require is_faithful(stretch, stays, entered, dropout_limit, periods)
  claim every presence: Presence {
    seconds_by_rule(stays, entered, dropout_limit, periods, presence, stretch.span.end)
      == seconds_by_rule(stays, entered, dropout_limit, periods, presence, stretch.span.start)
        + if presence == stretch.presence { stretch.span.length() } else { 0 }
  }

  // The seconds up to its end are those before it, and then its own.
  range_list_join(0, stretch.span.start, stretch.span.end)
}

proof fn counts_nothing(
  from: Second,
  to: Second,
  stays: [Stay],
  entered: [Span],
  dropout_limit: Int,
  periods: [Span],
) {
  require from <= to, every second in from..to { not is_during(periods, second) }
  claim every presence: Presence {
    seconds_by_rule(stays, entered, dropout_limit, periods, presence, to)
      == seconds_by_rule(stays, entered, dropout_limit, periods, presence, from)
  }

  // The count splits at `from`, and no second after that is counted.
  range_list_join(0, from, to)
}
