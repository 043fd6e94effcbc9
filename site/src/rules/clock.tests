expect time_text(0) == "0:00:00"
expect time_text(13 * 3600 + 5 * 60 + 9) == "13:05:09"
expect [0, 59, 60, 3599, 3725].map(length_text) == ["0s", "59s", "1m 00s", "59m 59s", "1h 02m 05s"]

test "spans that only meet touch, but don't overlap" {
  (early, late) = (Span { start: 0, end: 10 }, Span { start: 10, end: 20 })
  expect early.touches(late) and late.touches(early)
  expect not early.overlaps(late)
  expect not early.touches(Span { start: 11, end: 20 })
}

expect hull([]) is none
expect hull([Span { start: 5, end: 30 }, Span { start: 2, end: 9 }]) == Span { start: 2, end: 30 }
