import ./lines { Line }
import ./sentences { read_happening }

// Plays lines such as "10 Bo joined", which begin with a number of seconds.
fn played(script: Str) -> Replayed {
  var events = List<Event>()
  for index, step in script.split_text("; ") {
    (seconds, words) = step.cut(' ')
    happening = read_happening(words else "") else panic("the script is readable")
    time = Second(seconds.to_int() else panic("the script has times"))
    line = Line { number: index + 1, text: step }
    events.push(Event { line, time, name: happening.name, action: happening.action })
  }

  replay(events, 999)
}

fn outline(script: Str) -> List<Text> {
  played(script).connections.map(connection => {
    stays =
      connection.stays.map(it => "{it.room.name.first_chars(4)} {it.span.start}-{it.span.end}")
    "{connection.label()}: {stays.join(", ")}"
  })
}

fn findings(script: Str) -> List<Text> {
  played(script).findings.map(it => "{it.line} {it.severity.name}")
}

test "a connection follows its device between the rooms, and through a new name" {
  script = "0 iPad joined the lobby; 10 iPad admitted; 15 iPad renamed to Bo; 20 Bo moved to lobby; 30 Bo left"
  expect outline(script) == ["iPad → Bo: wait 0-10, hear 10-20, wait 20-30"]
  expect findings(script).is_empty()
}

test "when one of two devices with the same name leaves, the other stays" {
  script = "0 Bo joined; 50 Bo joined; 60 Bo left; 90 Bo left"
  expect outline(script) == ["Bo: hear 0-60", "Bo: hear 50-90"]
  expect findings(script).is_empty()
}

test "a leave that could be from either room is taken from the hearing until the clerk answers" {
  expect outline("0 Bo joined; 50 Bo joined the lobby; 60 Bo left; 70 Bo left")
    == ["Bo: hear 0-60", "Bo: wait 50-70"]
}

test "a new name that could be from either room counts as waiting, and is asked about" {
  start = "0 iPad joined; 20 iPad joined the lobby; 40 iPad renamed to Bo"
  expect outline("{start}; 50 Bo left; 60 iPad left")[0] == "iPad → Bo: wait 20-50"
  expect findings("{start}; 50 Bo left; 60 iPad left") == ["3 which_room"]
  expect findings("{start}; 50 Bo admitted; 60 iPad left").is_empty()
}

test "someone who is waiting doesn't get their twin's attendance by taking a new name" {
  script =
    "0 iPad joined; 20 iPad joined; 30 iPad moved to lobby; 40 iPad renamed to Bo; 50 Bo left"
  expect outline("{script}; 60 iPad left") == [
    "iPad (before a rename): hear 0-30, wait 30-40",
    "iPad → Bo: wait 40-50",
    "iPad (before a rename): hear 20-40",
    "iPad: hear 40-60",
  ]
}

test "a new name is only pointed out if its device has been in a room with its twin" {
  (second, finding) = each(("joined", "4 note"), ("joined the lobby", "3 which_room"))
  script = "0 iPad joined; 20 iPad {second}; 30 iPad left; 40 iPad renamed to Bo; 50 Bo left"
  expect findings(script) == [finding]
}

test "a second arrival with no second leave is the same device, until the clerk answers" {
  script = "0 Bo joined; 50 Bo entered the lobby; 80 Bo admitted; 90 Bo left"
  expect outline(script) == ["Bo: hear 0-50", "Bo: wait 50-80, hear 80-90"]
  expect findings(script) == ["2 which_device"]
}

test "two lines for one move make one connection" {
  moves = each(
    "20 Bo admitted; 22 Bo joined",
    "20 Bo joined; 22 Bo admitted",
    "20 Bo admitted; 20 Bo left the lobby",
  )

  script = "0 Bo joined the lobby; {moves}; 60 Bo left; 61 Bo left"
  expect outline(script) == ["Bo: wait 0-20, hear 20-60"]
  expect findings(script).is_empty()
}

test "the time between a plain join and an admission is waiting" {
  script = "0 Bo joined; 300 Bo admitted; 400 Bo left"
  expect outline(script) == ["Bo: wait 0-300, hear 300-400"]
  expect findings(script) == ["2 note"]
}

test "a line that says someone is waiting puts them there, or leaves them there" {
  expect outline("0 Bo is waiting to join; 9 Bo is in the lobby; 20 Bo left") == ["Bo: wait 0-20"]
  expect outline("0 Bo joined the meeting; 9 Bo is in the lobby; 20 Bo left")
    == ["Bo: hear 0-9, wait 9-20"]
  expect outline("0 Bo joined; 5 Bo entered lobby; 9 Bo is in the lobby; 20 Bo left; 30 Bo left")
    == ["Bo: hear 0-20", "Bo: wait 5-30"]
}

test "a bare arrival that's next said to be waiting is asked about, whatever lines move nobody" {
  between = each("", "5 Al joined the meeting; ", "5 Bo was muted; ", "5 Bo renamed to Bo; ")
  script = "0 Bo joined; {between}9 Bo is in the lobby; 20 Bo left"
  expect outline(script)[0].ends_with("Bo: wait 0-9, wait 9-20")
  expect findings(script) == ["1 which_room"]
}

test "a plain join that's an admission stays one, whatever else the log shows" {
  moves = each("50 Bo joined", "49 Bo left; 50 Bo joined", "50 Bo admitted; 52 Bo joined")

  script = "0 Al joined; 5 Al admitted; 10 Bo joined the lobby; {moves}; 70 Bo is in the lobby"
  expect outline(script).last()?.ends_with("hear 50-70, wait 70-999") == true
  expect findings(script) == ["2 note"]
}

test "a reconnection that's then admitted raises a question about other bare arrivals" {
  script = "0 Al joined; 10 Bo joined the lobby; 50 Bo reconnected; 70 Bo admitted"
  expect findings(script) == ["1 which_room"]
}

test "to reconnect while still waiting isn't to be admitted" {
  start = "0 Bo joined the lobby; 50 Bo reconnected"
  expect outline("{start}; 90 Bo left") == ["Bo: wait 0-90"]
  expect findings("{start}; 90 Bo left") == ["2 which_room"]
  admitted = "{start}; 70 Bo {each("admitted", "joined", "entered the hearing")}; 90 Bo left"
  expect outline(admitted) == ["Bo: wait 0-70, hear 70-90"]
  expect findings(admitted).is_empty()
}

test "a twin's admission doesn't settle the question of an arrival's room" {
  start = "0 Bo joined the lobby; 9 Bo left; 50 Bo rejoined"
  rest = each("80 Bo admitted; 90 Bo left", "75 Bo renamed to Al; 80 Bo admitted; 90 Al left")
  expect findings("{start}; 70 Bo joined the lobby; {rest}; 99 Bo left").has("3 which_room")
}

test "a name was last in the waiting room if it was given or taken there" {
  name = each("iPad", "Bo")
  script = "0 iPad joined the lobby; 5 iPad renamed to Bo; 9 Bo left; 50 {name} rejoined"
  expect findings(script) == ["4 which_room"]
}

test "someone whose own join had to be admitted is asked about when they rejoin, under any name" {
  script = "0 Al joined; 20 Al admitted; 30 Al renamed to Bo; 40 Bo left; 50 Bo rejoined"
  expect findings(script) == ["2 note", "5 which_room"]
}

test "a first arrival is asked about however late the log shows that such a one was waiting" {
  between = each("", "110 Al is waiting to be admitted; ", "110 Al renamed to Al; ")
  script = "0 Bo joined; 50 Bo left; 100 Al joined; {between}200 Al admitted; 300 Al left"
  expect outline(script)[0] == "Bo: wait 0-50"
  expect findings(script).filter(it => not it.ends_with("note")) == ["1 which_room"]
  expect played(script).connections[1].stays
    .all(it => it.room == :waiting_room or it.span.start == 200)
}

test "a plain join doesn't admit someone whose first plain join is being asked about" {
  script = "0 Al joined; 20 Al admitted; 30 Bo joined; 60 Bo joined; 80 Al left; 90 Bo left"
  expect outline(script) == ["Bo: wait 30-60", "Al: wait 0-20, hear 20-80", "Bo: wait 60-90"]
  expect findings(script).sorted() == ["2 note", "3 which_room", "4 which_device", "4 which_room"]
}

test "nor someone whose other bare arrival is being asked about, for no reason but another's admission" {
  script = "0 Bo joined; 20 Bo admitted; 30 Bo left; 40 Bo reconnected; 60 Bo joined; 90 Bo left"
  expect outline(script) == ["Bo: wait 0-20, hear 20-30", "Bo: wait 40-60", "Bo: wait 60-90"]
  expect findings(script).sorted() == ["2 note", "4 which_room", "5 which_device", "5 which_room"]
}

test "the end of the meeting closes every connection" {
  replayed =
    played("0 Al joined; 5 Bo joined the lobby; 60 Meeting ended; 61 Al left; 70 Cy joined")
  expect replayed.connections.map(it => (it.span().end, it.is_left_open))
    == [(60, false), (60, false), (999, true)]
  expect replayed.findings.is_empty()
}

test "a line about a device that isn't there has to be looked at" {
  expect findings("0 Al left; 1 Bo renamed to Cy; 2 Di joined the meeting; 99 Di left the lobby")
    == ["1 unread", "2 unread", "4 unread"]
}

type Name = al | bo

test "only a join, an admission or a return starts time in the hearing" (
  steps: List<(u8, Name, Action)>,
) {
  var events = List<Event>(), time: Second = 0
  for (pause, name, action) in steps.first_items(200) {
    time += pause
    events.push(Event { line: Line { number: 1, text: "" }, time, name: name.name, action })
  }

  connections = replay(events, time).connections
  set_apart = connections.filter(it => it.is_mixed_up).flat_map(it => it.stays)
  for stay in connections.flat_map(it => it.stays).filter(stay => stay.room == :hearing) {
    // A stay that a twin's rename cut in two began with its first half.
    if set_apart.any(it => it.room == :hearing and it.span.start < it.span.end == stay.span.start) {
      continue
    }

    expect events.any(
      it => it.time == stay.span.start and it.action is :joins(_) | :is_admitted | :returns
    )
  }
}

test "the time between a plain join and leaving the waiting room is waiting" {
  left = each(8, 300)
  script = "0 Bo joined; {left} Bo left the waiting room"
  expect outline(script) == ["Bo: wait 0-{left}"]
  expect findings(script) == ["2 note"]
}

test "a leave from the waiting room that echoes one twin's admission isn't the other's" {
  script = "0 Bo joined; 50 Bo joined the lobby; 60 Bo admitted; 61 Bo left the lobby"
  expect outline("{script}; 80 Bo left; 90 Bo left")
    == ["Bo: hear 0-80", "Bo: wait 50-60, hear 60-90"]
}

test "a return that changes nothing gets a note, and one by a name that has left is an arrival" {
  back = "50 Bo returned to the meeting; 60 Bo left"
  expect findings("0 Bo joined; {back}") == ["2 note"]
  expect outline("0 Bo joined; 20 Bo left; {back}") == ["Bo: hear 0-20", "Bo: hear 50-60"]
}
