// Makes a decision about a caller in one log, and looks for it once the log has been edited.
import ./reading/log { read_log }
import ./rules/clock { time_text }
import ./rules/linking { Caller, Decision, link }
import ./session { Session }

const list = "Maria Ortiz\nAlma Reyes\nRobert Baptiste"
const alma = "alma reyes"

fn session_for(log_text: Str) -> Session { Session(read_log(log_text), "9:00-10:00 A", list) }

// Gives one of the first log's connections to Alma, and returns the second log's callers.
fn callers_after(before: Str, at: Int, after: Str) -> List<Caller> {
  (then, now) = (session_for(before), session_for(after))
  given = then.connections[at]
  made = Decision(:people([alma]), given, then.matches().get(given.label()), then.profiles)
  link(
    now.connections,
    now.people,
    now.profiles,
    now.matches(),
    Map.of([made], it => (given.id, it)),
  )
}

table Name | text: Str {
  maria    | "Maria Ortiz"
  tablet   | "iPad"
}

table Step  | words: Str {
  joins     | "joined the meeting"
  waits     | "joined the waiting room"
  admitted  | "was admitted"
  moved     | "was moved to the waiting room"
  leaves    | "left"
  to_maria  | "renamed to Maria Ortiz"
  to_robert | "renamed to Robert Baptiste"
}

type Edit = kept | added | removed
type Minute = Int where 0 <= it < 12

data Drawn { minute: Minute, name: Name, step: Step, change: Edit }

fn log_without(lines: [Drawn], change: Edit, ending: Str) -> Text {
  kept = lines.first_items(12).filter(it => it.change != change).sorted_by(it => it.minute)
  kept.map(it => "{time_text(32_400 + 60 * it.minute)} {it.name.text} {it.step.words}\n").join("")
    + ending
}

// The harm is an absence that only comes of losing the decision.
test "after any edit, a device's time is still its user's or is unidentified" (
  first: Name,
  lines: List<Drawn>,
  is_ended: Bool,
) {
  all = [Drawn { minute: 3, name: first, step: :joins, change: each(Edit.kept, Edit.removed) }]
    + lines
  before = log_without(all, :added, if is_ended { "9:30 Meeting ended" } else { "" })
  after = log_without(all, :removed, "9:30 Meeting ended")
  for at, given in session_for(before).connections {
    callers = callers_after(before, at, after)
    for minute in 0..12 {
      second = 32_400 + 60 * minute
      on = callers.filter(it => {
        it.connection.span().has(second) and it.connection.names.any(name => given.names.has(name))
      })

      if not given.span().has(second) or on.is_empty() { continue }
      expect on.any(it => it.is_used_by(alma) or it.identity == :unidentified)
    }

    // Nor does it pass to a caller who wasn't on when that one joined.
    for caller in callers.filter(it => it.is_used_by(alma)) {
      expect caller.connection.span().start <= given.span().start <= caller.connection.span().end
    }
  }
}

test "a decision stands whatever earlier lines are added about its connection" (name: Name) {
  earlier = each(
    "8:58 # joined the waiting room",
    "8:50 # joined the meeting\n8:55 # was moved to the waiting room",
    "8:50 Guest joined the waiting room\n8:55 Guest renamed to #",
    "8:58 # joined the waiting room\n8:59:59 # left the waiting room",
    "8:40 # joined the meeting\n8:45 # left\n8:58 # is waiting to join",
  )

  first = each("joined the meeting", "joined", "was admitted", "is waiting to be admitted")
  if earlier.contains("left the waiting") and first.contains("waiting") { return }
  before = "9:00 {name.text} {first}\n9:30 Meeting ended"
  callers = callers_after(before, 0, "{earlier.replace("#", name.text)}\n{before}")
  expect callers.map(it => it.is_used_by(alma)).ends_with([true])
  expect callers.count(it => it.is_used_by(alma)) == 1
}
