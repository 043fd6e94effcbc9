import ../rules/clock

fn reads(text: Str) -> Text {
  (stamp, rest) = read_stamp(text) else return "none"
  "{stamp.date}|{clock.time_text(stamp.time)}|{rest}"
}

expect reads("9:05 Amy joined") == "|9:05:00|Amy joined"
expect reads("[09:05:07.250] Pmax left") == "|9:05:07|Pmax left"
expect reads("01/08/2027 01:05:07 PM") == "1/8/2027|13:05:07|"
expect reads("1/8/27, 9:05a.m. EST Bo") == "1/8/27|9:05:00|Bo"
expect reads("Jan 8, 2027 12:05 am") == "jan/8/2027|0:05:00|"
expect reads("2027-01-08T09:05:07-05:00 555") == "2027/1/8|9:05:07|555"
expect reads("9:05-9:20") == "|9:05:00|-9:20"

test "an early hour with no AM or PM is in the afternoon, unless it has a leading zero" {
  expect ["1:30", "6:59", "7:00", "01:30", "12:10", "12:10 PM"].map(reads)
    == ["|13:30:00|", "|18:59:00|", "|7:00:00|", "|1:30:00|", "|12:10:00|", "|12:10:00|"]
}

test "what isn't a time is refused" {
  text = each("", "9", "9:5", "9:60", "24:00", "109:05", "9:05:7", "13:00 AM", "Mark 9:05")
  expect reads(text) == "none"
}

test "every time that the page writes with a leading zero reads back" (time: Second) {
  if time == clock.day_length { return }
  expect read_stamp(clock.time_text(time).pad_start(8, '0'))?.0.time == time
}

test "a time is marked as UTC in several ways, and the mark isn't part of the name" {
  written = each("9:05", "09:05:00.250", "2027-01-08T09:05:00", "1/8/27 9:05 AM")
  mark =
    each(" UTC", " GMT", " utc", " (UTC)", " GMT+0", " UTC+00:00", "+00:00", " +0000 UTC", "+00")
  (stamp, rest) = read_stamp("{written}{mark} +1 555 joined") else panic("that's a time")
  expect (stamp.is_utc, stamp.time, rest) == (true, 32_700, "+1 555 joined")
}

expect read_stamp(each("9:05Z Bo", "2027-01-08T09:05:00.5Z", "9:05 Z", "[9:05 Z] Bo"))?.0.is_utc
  == true

test "another zone isn't UTC, and nor is a name or a number" {
  ending = each(
    "",
    "-05:00",
    "+01:00",
    "+00:30",
    " EST",
    " GMT-5",
    " UTC+01:00",
    " Zoe",
    " Z Flip",
    " UTCH",
    " +00 44 20",
  )
  expect read_stamp("{each("9:05", "2027-01-08T09:05:00")}{ending}")?.0.is_utc == false
}

test dates_after {
  "2027/1/1", -1     => ["2026/12/31"]
  "mon/feb/28/28", 1 => ["tue/feb/29/28"]
  "1/31/2027", 1     => ["2/1/2027"]
  "1/9/27", -1       => ["1/8/27", "31/8/27"]
  "fri/jan/8", 1     => []
  "2027/2/30", 1     => []
}
