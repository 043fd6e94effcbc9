import ./verbs { phrases_for }

fn action_of(words: Str) -> Action? {
  happening = try read_happening("Bo Li {words}")
  expect happening.name == "Bo Li"
  happening.action
}

expect action_of(each("joined", "has joined", "- JOIN")) == :joins(:plain_join)
expect action_of(each("rejoined", "reconnected", "dialed in")) == :joins(:other_bare)
expect action_of(each("has joined the meeting.", "rejoined the hearing")) == :joins(:names_hearing)

expect action_of(each("joined the waiting room", "joined (waiting room)", "admitted to the lobby"))
  == :joins_waiting_room

expect action_of(each("was admitted", "admitted from the lobby", "moved to the main room"))
  == :is_admitted

expect action_of(each("returned to the meeting", "moved back to the main room")) == :returns
expect action_of("returned from the waiting room") == :is_admitted
expect action_of("returned to the waiting room") == :is_sent_to_wait

expect action_of(each("was moved to the waiting room", "put in lobby", "removed to lobby"))
  == :is_sent_to_wait

expect action_of(each("left", "left the call (network error)", "was removed from the meeting"))
  == :leaves

test "each way to say that someone is waiting" {
  words = each(
    "is waiting to be admitted",
    "is waiting to join",
    "is waiting in the lobby",
    "is in the waiting room",
    "is waiting to join the meeting",
  )

  expect action_of(words) == :is_waiting
}

expect action_of(each("was not admitted", "is not in the lobby", "is in the meeting")) is none

expect read_happening("Bo Li {each("attempted to join", "is waiting for the host to join")}")
  is none

expect action_of(each("left the waiting room", "removed from lobby")) == :leaves_waiting_room
expect action_of("left the lobby (not admitted)") == :leaves_waiting_room
expect action_of(each("left (rejoined at 9:12)", "left (network error) and rejoined later")) is none
expect action_of("was renamed to Robert Li") == :is_renamed("Robert Li")
expect action_of("was muted") == :changes_nothing

test "what can't be placed isn't guessed at" {
  expect action_of(each("moved", "joined (on hold)", "joined breakout 2", "waved", "")) is none
  expect read_happening("joined") is none
}

test "a screen name keeps its own punctuation and words" {
  name = each(
    "(555) 010-4477",
    "***-***-4477",
    "Left Bank, LLC",
    "Zoë’s iPad (2)",
    "Joined",
    "Al B.",
    "Linh To",
    "Will",
  )
  expect read_happening("- {name} joined") == Happening { name, action: :joins(:plain_join) }
  expect read_happening("{name} Join") == Happening { name, action: :joins(:plain_join) }
  expect read_happening(",\"{name}\",left") == Happening { name, action: :leaves }
}

expect read_happening("Meeting started")?.action == :meeting_starts
expect read_happening("Recording started")?.action == :changes_nothing
expect read_happening("Meeting ended")?.action == :meeting_ends

test "no text makes the reader panic" (text: Text) {
  _ = read_happening(text)
  _ = read_happening("{text} renamed to {text} joined")
}

test "a new name is only a name, whatever else its words could say" (verb: Verb) {
  about_all: List<Str> = [
    "meeting ended", "ended the meeting", "meeting started", "recording stopped", "muted",
    "unmuted", "raised hand", "lowered hand", "started video", "stopped video",
  ]
  for phrase in about_all + phrases_for(verb).split(',').list() {
    happening = read_happening("Bo renamed to Al {phrase}")
    expect happening?.name == "Bo" and happening?.action is some(:is_renamed(_))
  }
}
