fn span(start: Second, end: Second) -> Span { Span { start, end } }

fn stay(room: Room, start: Second, end: Second) -> Stay { Stay { span: span(start, end), room } }

fn outline(stretches: [Stretch]) -> List<Text> {
  stretches.map(it => "{it.presence.name} {it.span.start}-{it.span.end}")
}

test "two devices in the hearing count once for each second" {
  stretches = combine([stay(:hearing, 30, 90), stay(:hearing, 10, 60)], 5, [span(0, 100)])
  expect outline(stretches) == ["away 0-10", "attending 10-90", "away 90-100"]
  expect seconds_spent(stretches, :attending) == 80
}

test "a second device in the waiting room takes nothing from one in the hearing" {
  stretches = combine([stay(:waiting_room, 0, 50), stay(:hearing, 20, 30)], 5, [span(0, 50)])
  expect outline(stretches) == ["waiting 0-20", "attending 20-30", "waiting 30-50"]
}

test "a gap is a dropout up to the limit, and time away beyond it" {
  stays = [stay(:hearing, 0, 10), stay(:hearing, 15, 20), stay(:hearing, 26, 30)]
  expect outline(combine(stays, 5, [span(0, 30)]))
    == ["attending 0-10", "dropout 10-15", "attending 15-20", "away 20-26", "attending 26-30"]
}

test "a gap is judged by its whole length, and not by the part inside the period" {
  stays = [stay(:hearing, 0, 10), stay(:hearing, 40, 50)]
  expect outline(combine(stays, 5, [span(38, 45)])) == ["away 38-40", "attending 40-45"]
}

test "overlapping periods count once, and the time between periods doesn't count" {
  periods = [span(50, 60), span(0, 20), span(10, 30)]
  expect outline(combine([stay(:hearing, 0, 99)], 5, periods))
    == ["attending 0-30", "attending 50-60"]
}

expect combine([stay(:hearing, 0, 99)], 5, []).is_empty()
expect outline(combine([], 5, [span(3, 9)])) == ["away 3-9"]

type Tick = Int where 0 <= it <= 40

// The model paints a strip of seconds, and then looks for the short holes in the paint.
test "combining agrees with painting each second" (drawn: List<(Tick, Tick, Room)>, limit: Tick) {
  stays = drawn.filter(it => it.0 != it.1).map(((a, b, room)) => stay(room, min(a, b), max(a, b)))
  var strip = List.filled(41, Presence.away)
  for (room, paint) in [(Room.waiting_room, Presence.waiting), (:hearing, :attending)] {
    for one in stays {
      if one.room == room { strip[one.span.start..one.span.end].fill(paint) }
    }
  }

  var last_seen: Int? = none
  for second in 0..41 {
    if strip[second] == :away { continue }
    if last_seen is some(seen) and second - seen - 1 <= limit {
      strip[seen + 1..second].fill(:dropout)
    }

    last_seen = second
  }

  stretches = combine(stays, limit, [span(0, 41)])
  expect stretches.flat_map(it => List.filled(it.span.length(), it.presence)) == strip
  for i in 1..stretches.size { expect stretches[i - 1].presence != stretches[i].presence }
}
