// Adds words to a log's lines, and checks that they give nobody attendance and hide no move.
import ../rules/presence { Room }
import ./log { ConnectionLog, read_log }

table Caller | name: Str {
  phone      | "+1 555 010 4477"
  person     | "Bo Li"
}

type Form = sentences | rows

// Writes a log in which one caller does each of these, a minute apart from 9:00.
fn log_of(form: Form, caller: Caller, events: [Str]) -> ConnectionLog {
  var text = if form == :rows { "Time\tName\tEvent\n" } else { "" }
  for minute, words in events {
    text.add(["9:0{minute}", caller.name, words].join(if form == :rows { "\t" } else { " " }))
    text.add("\n")
  }

  read_log("{text}9:30 Meeting ended")
}

fn attends(log: ConnectionLog) -> Bool {
  log.connections.any(it => it.stays.any(stay => stay.room == Room.hearing))
}

fn open_lines(log: ConnectionLog) -> Int { log.findings.count(it => it.severity != :note) }

table Wait | words: Str {
  joined   | "joined the waiting room"
  entered  | "entered the lobby"
  moved    | "was moved to the waiting room"
  is_there | "is in the waiting room"
  tagged   | "[Waiting room]"
  labeled  | "in lobby"
  pending  | "is waiting for the host"
}

// None of these says that anyone was let in.
table Extra | words: Str {
  dialed    | "dialed in"
  connected | "connected"
  entered   | "entered"
  joined    | "joined"
  call      | "joined the call"
  audio     | "audio connected"
  video     | "started video"
  muted     | "muted"
  by_phone  | "by phone"
  until     | "until admitted"
  recording | "recording started"
}

table Joint | pattern: Str {
  space     | " #"
  comma     | ", #"
  dash      | " - #"
  round     | " (#)"
  square    | " [#]"
  with_and  | " and #"
}

fn Joint.around(self, words: Str) -> Text { @pattern.replace("#", words) }

test "a line that puts someone in the waiting room gives no attendance, whatever else it says" (
  form: Form,
  caller: Caller,
  wait: Wait,
  before: Extra?,
  after: List<(Joint, Extra)>,
) {
  start = if before is some(extra) { "{extra.words} " } else { "" }
  end = after.first_items(3).map(((joint, extra)) => joint.around(extra.words)).join("")
  expect not attends(log_of(form, caller, ["{start}{wait.words}{end}"]))
}

// Returns ways to tell of nothing but someone's audio or video.
fn about_media() -> List<Text> {
  ["audio", "video", "computer audio", "camera"].flat_map(it => [
    "{it} connected",
    "{it} disconnected",
    "{it} reconnected",
    "{it} joined",
    "{it} was turned off",
    "{it} connected to the meeting",
    "{it} connected in the waiting room",
    "- {it.upper_ascii()} CONNECTED",
    "({it} on)",
    "connected to {it}",
    "joined {it}",
    "left {it}",
    "turned on their {it}",
  ])
}

test "a line about audio or video moves nobody, and is only passed over for a connected name" {
  (form, caller, words) = (each(Form.all), each(Caller.all), each(about_media()))
  arrival = each("joined the waiting room", "joined the meeting")
  log = log_of(form, caller, [arrival, words])
  expect log.connections == log_of(form, caller, [arrival]).connections and log.findings.is_empty()
  alone = log_of(form, caller, [words])
  expect alone.connections.is_empty() and open_lines(alone) == 1
}

test "no other word before an arrival lets in a number that's waiting" (
  form: Form,
  letters: List<u8>,
  joint: Joint,
) {
  word = "x" + letters.first_items(8).map(it => "{Char('a' + it % 26)}").join("")
  line = "{joint.around(word).trim()} {each("connected", "joined", "dialed in")}"
  log = log_of(form, :phone, ["joined the waiting room", line])
  expect not attends(log) and open_lines(log) > 0
}

test "a device whose name ends in such a word still comes and goes" {
  (name, arrival) = (each("Court Video", "Courtroom 4 Audio"), each("joined", "joined the call"))
  for leave in ["left", "disconnected"] {
    text = "9:00 {name} {arrival}\n9:05 {name} was muted\n9:10 {name} {leave}"
    log = read_log(text)
    expect log.connections.map(it => (it.label(), it.span().length())) == [(Text(name), 600)]
    expect log.findings.is_empty()
  }
}

test "a line about audio is passed over during a table's stay, or in the middle of an admission" {
  text = each(
    "Name,Joined,Left,Lobby\nBo,9:00,9:05:01,Yes\nBo,9:05:01,9:20,No\n9:05 Bo audio connected",
    "9:00 Bo joined the lobby\n9:05 Bo left the lobby\n9:05 Bo audio connected\n9:05:01 Bo joined\n9:20 Bo left",
  )

  log = read_log(text)
  expect log.connections.map(it => it.stays.size) == [2] and log.findings.is_empty()
}

test "a row whose name is tagged with the waiting room counts as waiting, and is asked about" {
  log = read_log(
    each(
      "Name,Joined,Left,Lobby\n[Waiting room] Bo,9:00,9:20,No",
      "Time,Name,Event\n9:00,Bo (lobby),Joined",
    )
  )

  expect not attends(log) and log.findings.map(it => it.severity) == [:which_room]
}

test "a table can still say that the meeting ended in two cells" {
  expect read_log("Time,Name,Event\n9:30,Meeting,Ended").times.ends == [34_200]
}

// `after` is the line that has to come first, if any does.
table Move | words: Str                      | after: Str? {
  joins    | "joined the meeting"            | none
  bare     | "joined"                        | none
  waits    | "joined the waiting room"       | none
  admitted | "was admitted"                  | "joined the waiting room"
  moved    | "was moved to the waiting room" | "joined the meeting"
  leaves   | "left"                          | "joined the meeting"
  cut_off  | "left (network error)"          | "joined the meeting"
  gives_up | "left the waiting room"         | "joined the waiting room"
}

fn Move.log(self, form: Form, caller: Caller, line: Str?) -> ConnectionLog {
  log_of(form, caller, [@after, line].filter_map(it => it))
}

table Aside | words: Str {
  muted     | "muted"
  was_muted | "was muted"
  unmuted   | "unmuted"
  by_itself | "auto-muted"
  mic       | "mic muted"
  video     | "video off"
  hand      | "raised hand"
}

test "a join, a move or a leave counts just as it does without a mute after it" (
  form: Form,
  caller: Caller,
  move: Move,
  asides: List<(Joint, Aside)>,
) {
  end = asides.first_items(3).map(((joint, aside)) => joint.around(aside.words)).join("")
  expect move.log(form, caller, "{move.words}{end}") == move.log(form, caller, move.words)
}

// Whatever else a line could tell of.
table Clause | words: Str {
  muted      | "was muted"
  video      | "started video"
  recording  | "recording started"
  started    | "meeting started"
  renamed    | "was renamed to Al Roe"
  left       | "left"
  rejoined   | "rejoined"
  admitted   | "was admitted"
  moved      | "was moved to the waiting room"
}

test "a line that tells of a join, a move or a leave is never passed over in silence" (
  form: Form,
  caller: Caller,
  move: Move,
  clause: Clause,
  is_move_first: Bool,
) {
  (first, second) = if is_move_first {
    (move.words, clause.words)
  } else {
    (clause.words, move.words)
  }

  log = move.log(form, caller, "{first}{each(", ", " and ", " and then ", "; ")}{second}")
  if open_lines(log) > 0 { return }

  // Two moves are only read as one if that's an arrival which goes straight to the waiting room.
  is_two_moves = clause is :left | :rejoined | :admitted | :moved
  expect not is_two_moves or second.contains("waiting")
  alone = if is_two_moves { Move.waits.words } else { move.words }
  expect log.connections == move.log(form, caller, alone).connections
}

expect open_lines(log_of(:rows, :person, ["joined", "renamed to Al, left (network error)"])) == 1
