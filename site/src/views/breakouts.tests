// From the pasted log to the sheet, for someone who returns to the main room.
import test_tabs { css }
import ./steps { absent, figures, four_people, open_morning, present, questions }

with test_tabs

test "someone who returns from a breakout was present before it" {
  set_time_limit(120s)
  arrival = "9:00:00 Maria Ortiz {each("joined the meeting", "joined")}"
  tab = open_morning(four_people, [arrival, "9:25:00 Maria Ortiz returned to the main room"])
  expect figures(tab, sheet: 0) == [present, absent]
  expect questions(tab).is_empty()
}

test "someone who returns from the waiting room is admitted" {
  tab = open_morning(four_people, [
    "9:00:00 Maria Ortiz joined the waiting room",
    "9:10:00 Maria Ortiz returned to the main room",
  ])

  expect figures(tab, sheet: 0) == ["Present in part, 10m 00s", absent]
  expect tab.texts(css("tr:has(.waited) .who b")) == ["Maria Ortiz"]
  expect tab.texts(css(".remark")) == ["In the waiting room, 5m 00s: 9:05:00–9:10:00"]
}
