import ./lines { Severity }
import ./questions { Answer, room_tag }

fn outline(text: Str) -> List<Text> {
  read_log(text).connections.map(connection => {
    stays = connection.stays.map(it => "{it.room.name.first_chars(4)} {it.span.text()}")
    "{connection.label()}: {stays.join(", ")}"
  })
}

fn findings(text: Str) -> List<Text> {
  read_log(text).findings.map(it => "{it.line} {it.severity.name}: {it.message}")
}

test "one visit reads the same in every form of log" {
  text = each(
    "9:00:00 Bo joined the waiting room\n9:05:01 Bo was admitted\n9:20:00 Bo left",
    "9:20:00 Bo left\n9:05:01 Bo joined\n9:05:01 Bo left the lobby\n9:00:00 Bo joined the lobby",
    "9:05:01,Bo,admitted\n9:20:00,Bo,left\n9:00:00,Bo,entered lobby",
    "Full Name\tUser Action\tTimestamp\nBo\tJoined lobby\t1/8/27, 9:00 AM\nBo\tAdmitted\t1/8/27, 9:05:01 AM\nBo\tLeft\t1/8/27, 9:20 AM",
    "Time,Name,Event,Room\n9:00,Bo,Joined,Lobby\n9:05:01,Bo,Joined,Meeting\n9:20,Bo,Left,Meeting",
    "Name (Original Name),Join Time,Leave Time,In Waiting Room\nBo,9:05:01,9:20:00,No\nBo,9:00:00,9:05:00,Yes",
  )

  expect outline(text) == ["Bo: wait 9:00:00–9:05:01, hear 9:05:01–9:20:00"]
  expect findings(text).is_empty()
}

test "a log with the newest first still reads once a line is added at its foot" {
  text = "9:20 Bo left\n9:05 Bo moved to the lobby\n9:05 Bo joined\n9:00 Meeting started\n9:30 Meeting ended"
  expect outline(text) == ["Bo: hear 9:05:00–9:05:00, wait 9:05:00–9:20:00"]
}

test "a moment's gap is only bridged if the log says that it was the waiting room that was left" {
  (start, end) = ("9:00 Bo joined the lobby", "9:05:01 Bo joined\n9:20 Bo left")
  expect outline("{start}\n9:05 Bo left the lobby\n{end}")
    == ["Bo: wait 9:00:00–9:05:01, hear 9:05:01–9:20:00"]
  expect outline("{start}\n9:05 Bo left\n{end}")
    == ["Bo: wait 9:00:00–9:05:00", "Bo: hear 9:05:01–9:20:00"]
}

// Returns ways to say that someone has yet to get in.
fn not_in_yet() -> List<Text> {
  pending = ["is waiting to", "is still waiting to", "asked to", "is trying to", "failed to"]
  refused = ["could not", "couldn't", "cannot", "did not", "didn’t", "was unable to"]
  denied = ["was not", "wasn't", "was never", "has not been", "has not yet been", "not", "never"]
  (pending.list() + refused.list()).flat_map(it => ["{it} join", "{it} be admitted"])
    + denied.flat_map(it => ["{it} admitted", "{it} connected", "{it} moved"])
    + ["is waiting", "is", "is not", "has not joined", "is being admitted", "will be admitted"]
}

test "a line that doesn't say someone got in leaves them waiting, and makes no other device" {
  places = ["", " the meeting", " to the hearing", " in the lobby", " from the waiting room"]
  for words in not_in_yet() {
    for place in places {
      line = "9:05 Bo Li {words}{place}"
      expect (line, outline("9:00 Bo Li joined the lobby\n{line}\n9:30 Meeting ended"))
        == (line, ["Bo Li: wait 9:00:00–9:30:00"])
    }
  }
}

// Whatever leads up to these, nothing has happened yet.
table Prospect | words: Str {
  to_join      | "to join"
  to_leave     | "to leave"
  may_join     | "may join"
  will_join    | "will join"
  be_admitted  | "be admitted"
  being_moved  | "being moved"
}

test "a line about what might happen changes nothing" (letters: List<u8>, prospect: Prospect) {
  lead = letters.first_items(12).map(it => "{Char('a' + it % 26)}").join("")
  line = "9:05 Bo Li {lead} {prospect.words}{each("", " the meeting", " to the hearing")}"
  expect outline("9:00 Bo Li joined the lobby\n{line}\n9:30 Meeting ended")
    == ["Bo Li: wait 9:00:00–9:30:00"]
}

// A column that a table has beside those that it needs.
table Extra | title: Str        | otherwise: Str {
  details   | "Details"         | ""
  status    | "Status"          | "In meeting"
  location  | "Location"        | "In meeting"
  flag      | "In Waiting Room" | "No"
  untitled  | ""                | "Guest"
}

table Marking | cell: Str {
  plain       | "Waiting room"
  phrase      | "In Waiting Room"
  lobby       | "LOBBY"
}

// A table with one column that marks Bo's rows, at some position among others.
data Layout { lists_stays: Bool, others: List<Extra>, marked: Extra, position: u8 }

// Whoever is in the hearing is called Lobby, since a name says nothing about a room.
fn Layout.text(self, marking: Str) -> Text {
  var rows: List<List<Text>> = if @lists_stays {
    [["Name", "Joined", "Left"], ["Lobby", "9:00", "9:30"], ["Bo", "9:01", "9:20"]]
  } else {
    [
      ["Time", "Name", "Event"],
      ["9:00", "Lobby", "Joined"],
      ["9:30", "Lobby", "Left"],
      ["9:01", "Bo", "Joined"],
      ["9:20", "Bo", "Left (network error)"],
    ]
  }

  for edit row in rows {
    (is_heading, is_bo) = (row.has("Name"), row.has("Bo"))
    for extra in @others.first_items(3) {
      row.push(if is_heading { extra.title } else { extra.otherwise })
    }

    cell = if is_heading { @marked.title } else if is_bo { marking } else { @marked.otherwise }
    row.insert(Int(@position) % (row.size + 1), cell)
  }

  rows.map(row => row.join(",")).join("\n")
}

test "a row's own cell decides its room, wherever that is and whatever it's headed" (
  layout: Layout,
  marking: Marking,
) {
  text = layout.text(if layout.marked == :flag { each(marking.cell, "Yes") } else { marking.cell })
  expect outline(text) == ["Lobby: hear 9:00:00–9:30:00", "Bo: wait 9:01:00–9:20:00"]
  expect findings(text).is_empty()
}

test "a row that speaks of waiting in any other way is never attendance" (layout: Layout) {
  text = layout.text(each("Waiting", "Waiting for host", "Left from the lobby", "WAITING_ROOM"))
  expect outline(text).filter(it => it.contains("hear")) == ["Lobby: hear 9:00:00–9:30:00"]
  expect outline(text).has("Bo: wait 9:01:00–9:20:00")
    or read_log(text).findings.any(it => it.severity == :unread)
}

test "a row in the waiting room is read whatever its words add" {
  start = "Time,Name,Event,Details\n9:00,Bo,{each("Joined meeting,Lobby", "Joined lobby,Lobby", "Lobby,")}"
  text = "{start}\n9:01,Bo,Renamed to Al,Lobby\n9:05,Al,Admitted from lobby,Lobby\n9:20,Al,Left,"
  expect outline(text) == ["Bo → Al: wait 9:00:00–9:05:00, hear 9:05:00–9:20:00"]
}

// Bo waits from 9:00, and the row for 9:05 is the one in question.
fn with_row(title: Str, event: Str, cell: Str) -> Text {
  "Time,Name,Event,{title}\n9:00,Bo,Joined,Lobby\n9:05,Bo,{event},{cell}\n9:20 Meeting ended"
}

// A log may give the room that someone was admitted from, or the one that they were admitted to.
test "a row that says someone was admitted lets them in, whichever room it's marked with" (
  column: Extra,
  marking: Marking,
) {
  event =
    each("Admitted", "was admitted", "ADMIT", "Admitted to the meeting", "Admitted from lobby")
  cell = each(marking.cell, column.otherwise, if column == :flag { "Yes" } else { "Meeting" })
  text = with_row(column.title, event, cell)
  expect outline(text) == ["Bo: wait 9:00:00–9:05:00, hear 9:05:00–9:20:00"]
  expect findings(text).is_empty()
}

test "no other row in the waiting room lets anyone in" (column: Extra, marking: Marking) {
  event = each("Admitted to lobby", "Not admitted", "Joined meeting", "Moved to the meeting")
  expect not outline(with_row(column.title, event, marking.cell)).any(it => it.contains("hear"))
}

test "an admission whose row speaks of waiting in other words is the clerk's to confirm" {
  (tag, is_let_in) = each(("", false), (room_tag(:waiting_room), false), (room_tag(:hearing), true))
  text = with_row("Status", "Admitted", "Waiting for host {tag}")
  expect outline(text).any(it => it.contains("hear")) == is_let_in
  expect read_log(text).findings.any(it => it.severity == :which_room) == tag.is_empty()
}

test "a row with no leave time stays until the log ends" {
  text = "Name,Email,Joined,Left,Lobby\nBo,bo@example.com,9:00,,no\nAl,,9:10,9:30,no"
  expect outline(text) == ["Bo <bo@example.com>: hear 9:00:00–9:30:00", "Al: hear 9:10:00–9:30:00"]
  expect read_log(text).connections.map(it => it.is_left_open) == [true, false]
}

test "a row with no leave time ends with its own meeting" {
  rows = "Name,Joined,Left,Lobby\nBo,9:00,,no\nAl,9:30,,no\nCy,9:50,,no"
  text = "{rows}\n9:10 Meeting ended\n9:30 Meeting started\n9:40 Meeting ended"
  expect outline(text)
    == ["Bo: hear 9:00:00–9:10:00", "Al: hear 9:30:00–9:40:00", "Cy: hear 9:50:00–9:50:00"]
  expect read_log(text).connections.map(it => it.is_left_open) == [false, false, true]
}

test "a row that begins as the meeting starts again belongs to the new one" {
  text = "Name,Joined,Left,Lobby\nBo,9:04,,no\n9:04 Meeting ended\n9:04 Meeting started"
  expect outline("{text}\n9:30 Meeting ended") == ["Bo: hear 9:04:00–9:30:00"]
}

type Minutes = Int where 0 <= it <= 3

test "a row with no leave time lasts as long as the meeting that it joined" (
  meetings: List<(Minutes, Minutes, Minutes)>,
) {
  var text = "Name,Joined,Left,Lobby", now = 10, expected = List<Text>()
  for (recess, before, after) in meetings.first_items(4) {
    (start, joined, end) = (now + recess, now + recess + before, now + recess + before + after + 1)
    text.add("\n9:{start} Meeting started\nBo,9:{joined},,no\n9:{end} Meeting ended")
    expected.push("Bo: hear 9:{joined}:00–9:{end}:00")
    now = end
  }

  expect outline(text) == expected
}

test "the clerk's answer settles a second arrival" {
  start = "9:00 Bo joined\n9:10 Bo entered the lobby"
  end = "\n9:30 Meeting ended"
  expect read_log(start + end).findings.map(it => it.severity) == [:which_device]
  expect outline("{start} [same device]{end}")
    == ["Bo: hear 9:00:00–9:10:00", "Bo: wait 9:10:00–9:30:00"]
  expect outline("{start} [another device]{end}")
    == ["Bo: hear 9:00:00–9:30:00", "Bo: wait 9:10:00–9:30:00"]
  expect findings("{start} {each(Answer.all).tag}{end}").is_empty()
}

test "one line can hold an answer about its device and another about its room" {
  start = "9:00 Bo joined the hearing\n9:01 Bo entered the lobby\n9:02 Bo left the lobby\n9:10 Bo rejoined"
  tags = [Answer.another_device.tag, room_tag(:hearing)]
  text = "{start} {each(tags.join(" "), tags.reversed().join(" "))}\n9:20 Bo left\n9:30 Bo left"
  expect findings(text).is_empty()
  expect outline(text).last() == "Bo: hear 9:10:00–9:30:00"
}

test "the clerk's answer, or the row's room, says which twin took a new name" {
  (ending, stay, questions) = each(
    ("", "wait 9:05:00", 1),
    (" [clerk: waiting room]", "wait 9:05:00", 0),
    ("Lobby", "wait 9:05:00", 0),
    (" [clerk: hearing]", "hear 9:00:00", 0),
    ("In meeting", "hear 9:00:00", 0),
  )

  twins = "Time,Name,Event,Details\n9:00,iPad,Joined,Meeting\n9:05,iPad,Joined,Lobby"
  text = "{twins}\n9:10,iPad,Renamed to Bo,{ending}\n9:20,Bo,Left,\n9:30,iPad,Left,"
  expect outline(text).has("iPad → Bo: {stay}–9:20:00")
  expect findings(text).size == questions
}

test "the clerk's answer settles a reconnection by someone who is still waiting" {
  (room, stays) = each(
    (Room.waiting_room, "wait 9:00:00–9:20:00"),
    (Room.hearing, "wait 9:00:00–9:05:00, hear 9:05:00–9:20:00"),
  )

  text = "9:00 Bo joined the lobby\n9:05 Bo reconnected {room_tag(room)}\n9:20 Bo left"
  expect outline(text) == ["Bo: {stays}"]
  expect findings(text).is_empty()
}

test "only a plain join, or one that names the hearing, completes a handover" {
  start = "9:00 Bo {each("joined the lobby", "joined")}\n9:05 Bo left the lobby"
  text = "{start}\n9:05:02 Bo {each("joined", "entered the hearing", "returned to the hearing")}\n9:20 Bo left"
  expect outline(text) == ["Bo: wait 9:00:00–9:05:02, hear 9:05:02–9:20:00"]
  expect read_log(text).findings.all(it => it.severity == :note)
  expect outline(
    "9:00 Bo joined the lobby\n9:05 Bo left the lobby\n9:05:02 Bo rejoined\n9:20 Bo left"
  ) == ["Bo: wait 9:00:00–9:05:00", "Bo: wait 9:05:02–9:20:00"]
}

test "an event isn't bare if its row names a room" {
  start = "Time,Name,Event,Details\n9:00,Bo,Joined,Lobby\n9:03,Bo,Left,Lobby\n9:04,Bo,Rejoined,"
  (cell, room, questions) =
    each(("In meeting", "hear", 0), ("Guest", "wait", 1), (" [clerk: hearing]", "hear", 0))
  text = "{start}{cell}\n9:20,Bo,Left,"
  expect outline(text)[1] == "Bo: {room} 9:04:00–9:20:00"
  expect findings(text).size == questions
}

const waited = "Name,Joined,Left,Status\nBo,9:00,9:03,Lobby"

test "a stay that names no room is asked about after one in the waiting room" {
  (ending, room, questions) = each(
    ("", "wait", 1),
    ("In meeting", "hear", 0),
    (" [clerk: hearing]", "hear", 0),
    (" [clerk: waiting room]", "wait", 0),
  )

  text = "{waited}\nAl,9:00,9:30,\nBo,9:03:03,9:20,{ending}"
  expect outline(text)
    == ["Bo: wait 9:00:00–9:03:00", "Al: hear 9:00:00–9:30:00", "Bo: {room} 9:03:03–9:20:00"]
  expect read_log(text).findings.map(it => (it.line, it.severity))
    == List.filled(questions, (4, Severity.which_room))
}

test "a stay is judged with the answer about the one before it in place" {
  (tag, questions) = each(("", 2), (room_tag(:waiting_room), 1), (room_tag(:hearing), 0))
  expect findings("{waited}\nBo,9:11,9:20,\nBo,9:04,9:10, {tag}").size == questions
}

test "a stay isn't asked about if it's the admission, or the admission follows it" {
  rows =
    each("Bo,9:03:02,9:20,", "Bo,9:02,9:20,\nBo,9:21,9:30,", "Bo,9:04,9:10,\nBo,9:10,9:20,Meeting")
  expect findings("{waited}\n{rows}").is_empty()
  expect outline("{waited}\n{rows}").last()?.contains("hear") == true
}

test "once a stay that names no room has been admitted, every other such stay is asked about" {
  (tag, room, questions) = each(("", "wait", 1), (room_tag(:hearing), "hear", 0))
  admitted = "Bo,9:04,9:10, {each("", room_tag(:waiting_room))}\nBo,9:10,9:20,Meeting"
  text = "{waited}\n{admitted}\n{each("Al", "Bo")},9:30,9:40, {tag}"
  expect outline(text).last()?.ends_with(": {room} 9:30:00–9:40:00") == true
  expect findings(text).size == questions

  // One that's itself the admission stays so.
  text_with_cy = "{text}\nCy,9:50,9:51,Lobby\nCy,9:51:02,9:55,"
  expect outline(text_with_cy).last() == "Cy: wait 9:50:00–9:51:02, hear 9:51:02–9:55:00"
  expect findings(text_with_cy).size == questions
}

test "no line is dropped without a word" {
  expect findings("Report\n1/8/27 9:00 Bo joined\n9:01 Bo waved\n1/9/27 9:02 Bo left") == [
    "1 unread: This doesn't begin with a time.",
    "3 unread: This doesn't say that someone joined, was admitted, was moved or left.",
    "4 unread: This is from another day than the lines above it.",
  ]

  rows = "Bo,9:00,8:00,no\n,9:00,9:10,no\nBo,9:00,soon,no\nBo,9:00,9:10,\nLi, Bo,9:00,9:10,no"
  expect findings("Name,Joined,Left,Waiting\n{rows}") == [
    "2 unread: This row has to end after it starts, and on the same day.",
    "3 unread: This row has no name.",
    "4 unread: “soon” isn't a time.",
    "5 unread: This row doesn't say whether it was in the waiting room.",
    "6 unread: This row has more cells than the heading.",
  ]
}

expect findings("Name,Joined,Left,Waiting\nBo,1/8/27 9:00,1/9/27 9:10,no")
  == ["2 unread: This row has to end after it starts, and on the same day."]

expect findings("Name,Joined,Left")
  == ["1 note: No column shows the waiting room, so every row counts as attending."]

test "twins get different ids, which later lines don't change" {
  twins = "9:00 iPad joined\n9:00 iPad joined\n9:10 iPad left\n9:20 iPad left"
  ids = read_log(twins).connections.map(it => it.id)
  expect ids.size == 2 and ids[0] != ids[1]
  expect read_log("{twins}\n9:30 iPad joined").connections.map(it => it.id).starts_with(ids)
}

// A caller, as far as a log can tell one from another.
data Sighting { day: Bool, minute: Bool, name: Bool, is_row: Bool }

fn Sighting.id(self) -> Text {
  (name, time) =
    ("iPad {@name}", "1/{if @day { 8 } else { 9 }}/27 9:0{if @minute { 0 } else { 1 }}")
  text = if @is_row { "Name,Joined,Left\n{name},{time}," } else { "{time} {name} joined" }
  read_log(text).connections[0].id
}

test "callers in two logs share an id just if they share a day, a time and a name" (
  one: Sighting,
  other: Sighting,
) {
  expect (one.id() == other.id()) == (one == Sighting { ..other, is_row: one.is_row })
}

test "no text makes the reader panic" (text: Text) {
  _ = read_log("{text}\n9:00 {text} joined\nName,Joined,Left\n{text},{text},9:00")
}

fn hides_waiting(text: Str) -> Bool { read_log(text).caveats.hides_waiting }

test hides_waiting {
  "9:00 Bo joined"                                        => false
  "Name,Joined,Left\nLobby,9:00,9:10\n9:30 Meeting ended" => true
  "Name,Joined,Left,Room\nBo,9:00,9:10,Meeting"           => true
  "Name,Joined,Left,In Waiting Room\nBo,9:00,9:10,No"     => false
  "Name,Joined,Left,Status\nBo,9:00,9:10,\nAl,9:00,9:10,Lobby" => false
  "Name,Joined,Left,Status\nAl,9:00,9:10,Lobby\nName,Joined,Left,Status\nBo,9:00,9:10," => false
  "Name,Joined,Left\nBo,9:00,9:10\nName,Joined,Left,Status\nAl,9:00,9:10,Lobby" => true
  "Time,Name,Event\n9:00,Lobby,Joined"                    => true
  "Time,Name,Event\n9:00,Bo,Joined the waiting room"      => false
  "Time,Name,Event,Details\n9:00,Bo,Joined,Lobby"         => false
}

test "a new screen name can't end the meeting" {
  text = "9:00 Al joined\n9:00 Bo joined\n9:01 Al renamed to text me when meeting ended\n9:30 Meeting ended"
  expect outline(text).has("Bo: hear 9:00:00–9:30:00")
}
