// Gathers the callers by what the log calls them, so that the clerk decides once for each device.
import ./rules/court { Person, distinct }
import ./rules/linking { Caller, Identity }
import ./rules/matching { Profile, clues_for, earlier_users }
import ./rules/sheet { Sheet }
import ./wording { and_list }

pub data Device { key label: Text, callers: List<Caller> }

pub data Suggestion { key person_id: Text, name: Text, why: Text }

const most_suggestions = 3

pub fn devices_in(callers: [Caller]) -> List<Device> {
  callers
    .group_by(it => it.connection.label())
    .map((label, group) => Device { label, callers: group })
}

// Returns none if its connections have been given to different people.
pub fn Device.identity(self) -> Identity? {
  first = @callers[0].identity
  if @callers.all(it => it.identity == first) { first } else { none }
}

pub fn Device.is_unresolved(self) -> Bool { @callers.any(it => it.identity == :unidentified) }

pub fn Device.is_settled(self) -> Bool {
  not @is_unresolved() and not @callers.any(it => it.is_in_question())
}

// Says why the device is in question, if it is.
pub fn Device.question(self) -> Text? {
  var numbers = List<Text>()
  for i, caller in @callers {
    if caller.is_in_question() { numbers.push("{i + 1}") }
  }

  if numbers.is_empty() { return none }
  gone = distinct(@callers.flat_map(it => it.gone))
  left_out = distinct(@callers.flat_map(it => it.left_out))
  var sentences = List<Text>()
  if not gone.is_empty() {
    verb = if gone.size == 1 { "is" } else { "are" }
    sentences.push("You gave “{@label}” to {and_list(gone)}, who {verb} no longer on the list.")
  }

  if not left_out.is_empty() {
    verb = if left_out.size == 1 { "doesn't" } else { "don't" }
    sentences.push("“{@label}” now points to {and_list(left_out)}, who {verb} have it.")
  }

  if numbers.size < @callers.size {
    noun = if numbers.size == 1 { "connection" } else { "connections" }
    sentences.push("This is only about its {noun} {and_list(numbers)}.")
  }

  sentences.join(" ")
}

// Whether two connections had this name at once. The callers are in the order that they joined.
pub fn Device.has_overlaps(self) -> Bool {
  for i in 1..@callers.size {
    if @callers[i].connection.span().start < @callers[i - 1].connection.span().end { return true }
  }

  false
}

// The people who can't be marked absent while these callers are unidentified.
pub fn held_back_by(callers: [Caller], sheets: [Sheet]) -> List<Person> {
  ids = Set.of(callers.map(it => it.connection.id))
  unresolved = sheets
    .filter(sheet => sheet.unidentified.any(it => ids.has(it.id)))
    .flat_map(sheet => sheet.appearances.filter(it => it.status == :unresolved))
  Map.of(unresolved, it => (it.person.id, it.person)).values()
}

// Those whose name or number is like the device's, or else those who were missing at the time.
pub fn suggestions_for(callers: [Caller], people: [Profile], sheets: [Sheet]) -> List<Suggestion> {
  missing = held_back_by(callers, sheets)
  clues = clues_for(callers[0].connection, people)
    .sorted_by(clue => (Int(clue.reason), not missing.any(it => it.id == clue.person_id)))
  if clues.is_empty() {
    return missing.first_items(most_suggestions)
      .map(it => Suggestion { person_id: it.id, name: it.name, why: "expected then, and not seen" })
  }

  // If the device changed hands, those who share the new name mustn't crowd out its earlier user.
  earlier = earlier_users(callers[0].connection, people, clues[0].person_id)
  of_earlier = clues.filter(it => earlier.has(it.person_id)).first_items(most_suggestions)
  clues
    .filter(it => clues.first_items(most_suggestions).has(it) or of_earlier.has(it))
    .map(it => Suggestion { person_id: it.person_id, name: it.name, why: it.reason.label })
}
