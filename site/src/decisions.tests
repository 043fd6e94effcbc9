// Makes a decision about a caller in one log, and looks for it once the log has been edited.
import json
import ./helpers { callers_of }
import ./reading/log { read_log }
import ./rules/clock { time_text }
import ./session { Session }

const list = "Maria Ortiz\nAlma Reyes\nRobert Baptiste"
const alma = "alma reyes"

fn session_for(log_text: Str) -> Session { Session(read_log(log_text), "9:00-10:00 A", list) }

fn lineup_for(log_text: Str) -> Lineup {
  session = session_for(log_text)
  Lineup(read_log(log_text), session.profiles, session.matches())
}

fn give(edit saved: Records, log_text: Str, at: Int, person_id: Text) {
  lineup = lineup_for(log_text)
  decide(edit saved, lineup, [lineup.log.connections[at].id], :people([person_id]))
}

fn callers_in(log_text: Str, saved: Records) -> List<Caller> {
  callers_of(session_for(log_text), decisions: in_force(saved, lineup_for(log_text)).decisions)
}

// Gives one of the first log's connections to Alma, and returns the second log's callers.
fn callers_after(before: Str, at: Int, after: Str) -> List<Caller> {
  var saved = Records()
  give(edit saved, before, at, alma)
  callers_in(after, saved)
}

table Name | text: Str {
  maria    | "Maria Ortiz"
  tablet   | "iPad"
}

table Step  | words: Str {
  joins     | "joined the meeting"
  waits     | "joined the waiting room"
  admitted  | "was admitted"
  moved     | "was moved to the waiting room"
  leaves    | "left"
  to_maria  | "renamed to Maria Ortiz"
  to_robert | "renamed to Robert Baptiste"
}

type Edit = kept | added | removed
type Minute = Int where 0 <= it < 12

data Drawn { minute: Minute, name: Name, step: Step, change: Edit }

fn log_without(lines: [Drawn], change: Edit, ending: Str) -> Text {
  kept = lines.first_items(12).filter(it => it.change != change).sorted_by(it => it.minute)
  kept.map(it => "{time_text(32_400 + 60 * it.minute)} {it.name.text} {it.step.words}\n").join("")
    + ending
}

// The harm is an absence that only comes of losing the decision.
test "after any edit, a device's time is still its user's or is unidentified" (
  first: Name,
  lines: List<Drawn>,
  is_ended: Bool,
) {
  all = [Drawn { minute: 3, name: first, step: :joins, change: each(Edit.kept, Edit.removed) }]
    + lines
  before = log_without(all, :added, if is_ended { "9:30 Meeting ended" } else { "" })
  after = log_without(all, :removed, "9:30 Meeting ended")
  for at, given in session_for(before).connections {
    callers = callers_after(before, at, after)
    for minute in 0..12 {
      second = 32_400 + 60 * minute
      on = callers.filter(it => {
        it.connection.span().has(second) and it.connection.names.any(name => given.names.has(name))
      })

      if not given.span().has(second) or on.is_empty() { continue }
      expect on.any(it => it.is_used_by(alma) or it.identity == :unidentified)
    }

    // Nor does it pass to a caller who wasn't on when that one joined.
    for caller in callers.filter(it => it.is_used_by(alma)) {
      expect caller.connection.span().start <= given.span().start <= caller.connection.span().end
    }
  }
}

test "a decision stands whatever earlier lines are added about its connection" (name: Name) {
  earlier = each(
    "8:58 # joined the waiting room",
    "8:50 # joined the meeting\n8:55 # was moved to the waiting room",
    "8:50 Guest joined the waiting room\n8:55 Guest renamed to #",
    "8:58 # joined the waiting room\n8:59:59 # left the waiting room",
    "8:40 # joined the meeting\n8:45 # left\n8:58 # is waiting to join",
  )

  first = each("joined the meeting", "joined", "was admitted", "is waiting to be admitted")
  if earlier.contains("left the waiting") and first.contains("waiting") { return }
  before = "9:00 {name.text} {first}\n9:30 Meeting ended"
  callers = callers_after(before, 0, "{earlier.replace("#", name.text)}\n{before}")
  expect callers.map(it => it.is_used_by(alma)).ends_with([true])
  expect callers.count(it => it.is_used_by(alma)) == 1
}

// Returns whose each connection is, by their first names.
fn outline(callers: [Caller]) -> Text {
  callers
    .map(caller => match caller.identity {
      :people(ids) => ids.map(id => Text(id.cut(' ').0)).join("+")
      :unidentified => "?"
      :bystander => "nobody"
    })
    .join(" ")
}

// In these logs, M and R stand for two names, and a semicolon ends a line.
fn spelled(short: Str) -> Text {
  short.replace("M ", "Maria Ortiz ").replace("R ", "Robert Baptiste ").replace("; ", "\n")
}

// The first connection is given to Alma.
fn after_edit(before: Str, after: Str) -> Text {
  outline(callers_after(spelled(before), 0, spelled(after)))
}

test after_edit {
  "9:00 M joined", "9:00 M joined; 9:20 M left"                     => "alma"
  "9:00 M joined", "8:59 M joined"                                  => "?"
  "9:00 M joined; 9:10 M left", "9:20 M joined; 9:30 M left"        => "?"
  "9:00 M joined; 9:10 M left", "9:00 M joined; 9:10 M left; 9:15 M joined" => "alma maria"
  "9:00 M joined; 9:10 M left", "9:00 M joined; 9:02 M left; 9:03 M joined" => "alma ?"
  "9:00 M joined; 9:00 R joined", "9:01 M joined; 9:00 R joined"    => "robert ?"
  "9:00 M joined; 9:00 R joined", "9:00 R joined"                   => "robert"
  "9:00 iPad joined; 9:00 R joined", "9:00 M joined; 9:00 R joined" => "? robert"
  "9:00 M joined", "9:01 Ortiz, Maria joined"                       => "?"
  "9:00 M joined", "9:00 M joined; 9:10 M renamed to Guest"         => "alma"
  "9:00 M joined", "9:00 M joined; 9:10 M renamed to Mr. Baptiste"  => "?"
  "9:00 iPad joined", "9:00 iPad joined; 9:10 iPad renamed to M "   => "alma+maria"
  "9:00 M joined", "1/8/27 8:58 R joined; 9:00 M joined"            => "robert ?"
  "1/8/27 9:00 M joined", "1/9/27 9:00 M joined"                    => "maria"
}

test "an answer settles a caller who was asked about again, and stands through the next edit" {
  var saved = Records()
  give(edit saved, spelled("9:00 M joined"), 0, alma)
  corrected = spelled("9:01 M joined; 9:10 M left; 9:15 M joined; 9:20 M left")
  expect outline(callers_in(corrected, saved)) == "? ?"
  give(edit saved, corrected, 0, "robert baptiste")
  expect outline(callers_in(corrected, saved)) == "robert ?"
  longer = spelled("8:58 M joined the lobby; {corrected}; 9:40 M joined")
  expect outline(callers_in(longer, saved)) == "robert ? maria"
  expect outline(callers_in(spelled("9:00 M joined"), saved)) == "alma"
}

test "two connections that become one keep their decision only if it's the same" {
  (second, expected) = each((alma, "alma"), ("robert baptiste", "?"))
  apart = spelled("9:00 M joined; 9:10 M left; 9:15 M joined; 9:20 M left")
  var saved = Records()
  give(edit saved, apart, 0, alma)
  give(edit saved, apart, 1, second)
  expect outline(callers_in(spelled("9:00 M joined; 9:20 M left"), saved)) == expected
}

test "a decision follows an earlier row of a table, and a new answer about the clock" {
  (heading, row) = ("Name,Joined,Left,Lobby", "Maria Ortiz,17:00 UTC,17:30 UTC,No")
  before = Lineup(read_log("{heading}\n{row}", minutes_ahead: -480), [], Map())
  longer = "{heading}\nMaria Ortiz,16:58 UTC,17:00 UTC,Yes\n{row}"
  after = Lineup(read_log(longer, minutes_ahead: each(-480, -420)), [], Map())
  var saved = Records()
  decide(edit saved, before, before.by_id.keys(), :people([alma]))
  expect in_force(saved, after).decisions.map((id, made) => (id, made.identity))
    == [(after.log.connections[0].id, Identity.people([alma]))]
}

test "an answer about an unchanged connection outranks one that may be about it" {
  apart = spelled("9:00 M joined; 9:10 M left; 9:15 M joined; 9:20 M left")
  var saved = Records()
  give(edit saved, apart, 0, alma)
  give(edit saved, apart, 1, "robert baptiste")
  expect outline(callers_in(spelled("9:15 M joined; 9:20 M left"), saved)) == "robert"
  expect outline(callers_in(spelled("9:15 M joined; 9:21 M left"), saved)) == "?"
}

test "a caller who is to be asked about again still is, once that has been saved and read back" {
  var saved = Records()
  give(edit saved, spelled("9:00 M joined"), 0, alma)
  corrected = spelled("9:01 M joined; 9:02 R joined")
  give(edit saved, corrected, 1, "robert baptiste")
  text = json.encode(saved)
  expect text.contains(`"Maria Ortiz@32460#1":{"identity":"unidentified"`)
    and text.contains(`"is_in_doubt":true`)
  now = in_force(json.decode<Records>(text), lineup_for(corrected))
  expect now.to_ask_again.keys() == ["Maria Ortiz@32460#1"]
}
