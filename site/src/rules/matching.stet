// Works out whom a screen name or a phone number might belong to.
import text_search
import unicode
import ./connection { Connection }
import ./court { Person }

// The best reasons come first. Only a sure one can link a device without the clerk.
pub table Reason | is_sure: Bool | label: Str {
  phone          | true          | "phone number"
  alias          | true          | "a name from your list"
  full_name      | true          | "name"
  both_names     | false         | "first and last name"
  phone_digits   | false         | "the digits that show fit"
  initial        | false         | "initial and last name"
  last_name      | false         | "last name"
  first_name     | false         | "first name"
  nickname       | false         | "likely nickname"
  role           | false         | "role"
}

pub data Clue { person_id: Text, name: Text, reason: Reason }

// These say nothing about who is calling.
const fillers = "iphone ipad android galaxy pixel phone mobile cell tablet laptop desktop pc macbook pro air hon dr esq"
const generations = "jr sr ii iii iv"

// Each group has a name and its short forms. Those that only shorten it, as Chris does, are found
// without this.
const nicknames = [
  "robert bob bobby", "william bill billy liam", "richard dick rick", "james jim jimmy",
  "john jack johnny", "margaret peggy maggie meg", "elizabeth liz beth betty", "michael mike",
  "katherine kate kathy katie", "thomas tom tommy", "anthony tony", "joseph joe joey",
  "edward ted eddie", "charles chuck charlie", "david dave", "stephen steve", "andrew andy drew",
  "susan sue", "jennifer jenny", "francisco paco pancho", "jose pepe", "guadalupe lupe",
]

// A person's names, taken apart once, since they're compared with every device's.
pub type Profile {
  pub readonly id: Text,
  pub readonly name: Text,
  words: List<Text>,
  first: Text,
  last: Text,
  nicknames: List<Text>,
  role_words: List<Text>,
  // Those that aren't in brackets, as "interpreter" is in "Defendant (needs interpreter)".
  title_words: List<Text>,
  aliases: List<Shown>,
}

pub fn Profile.new(person: Person) -> Profile {
  name = person.name.trim_prefix("Hon. ").trim_prefix("Dr. ").trim_suffix(", Esq.")

  // "Ortiz, Maria" has the last name first, and "Sam Li, Jr." doesn't.
  (before_comma, after_comma) = name.cut(',')
  names =
    words_of("{after_comma else ""} {before_comma}").filter(it => not is_among(it, generations))
  first = names.first() else ""
  Profile {
    id: person.id,
    name: person.name,
    words: words_of(name),
    first,
    last: names.last() else "",
    nicknames: nicknames.filter(group => is_among(first, group)).flat_map(group => words_of(group)),
    role_words: person.roles.flat_map(role => words_of(role.title)),
    title_words: person.roles.flat_map(role => words_of(outside_brackets(role.title))),
    aliases: person.aliases.map(alias => Shown(alias)),
  }
}

fn outside_brackets(title: Str) -> Text {
  var outside = "", depth = 0
  for c in title.chars {
    if c is '(' | '[' { depth += 1 }
    outside.push_char(if depth == 0 { c } else { ' ' })
    if c is ')' | ']' and depth > 0 { depth -= 1 }
  }

  outside
}

// Returns the best clue for each person whom the connection might be, with the best first.
pub fn clues_for(connection: Connection, people: [Profile]) -> List<Clue> {
  shown = (connection.names + [connection.email]).map(name => Shown(name))
  clues = people.filter_map(person => {
    reason = try shown.filter_map(it => it.reason_for(person)).min_by(reason => Int(reason))
    Clue { person_id: person.id, name: person.name, reason }
  })

  clues.sorted_by(clue => Int(clue.reason))
}

// Returns the clues for these connections, by their names and email. A device that keeps rejoining
// only has them worked out once.
pub fn clues_by_names(
  connections: [Connection],
  people: [Profile],
) -> Map<(List<Text>, Text), List<Clue>> {
  claim every it in connections { result.get((it.names, it.email)) == clues_for(it, people) }

  Map.of(Set.of(connections.map(it => (it.names, it.email))).keys(), ((names, email)) => {
    ((names, email), clues_for(Connection { names, email, stays: [] }, people))
  })
}

// The clues in one screen name, taken alone.
fn clues_in(name: Text, people: [Profile]) -> List<Clue> {
  clues_for(Connection { names: [name], stays: [] }, people)
}

// Whether a screen name points to the person, or else to nobody.
spec fn allows(name: Text, people: [Profile], person_id: Text) -> Bool {
  clues = clues_in(name, people)
  clues.is_empty() or any clue in clues { clue.person_id == person_id }
}

// Returns the ids of those who may have had the device before this person did. An earlier name
// points to them, and not to this person.
pub fn earlier_users(connection: Connection, people: [Profile], person_id: Text) -> List<Text> {
  claim if result.is_empty() {
    every i in 0..connection.names.size - 1 { allows(connection.names[i], people, person_id) }
  }

  var users = List<Text>()
  for at in 0..connection.names.size - 1 {
    // While nobody has been found, each name so far points to this person or to nobody.
    invariant not users.is_empty()
      or every i in 0..at { allows(connection.names[i], people, person_id) }

    clues = clues_in(connection.names[at], people)
    if not clues.any(it => it.person_id == person_id) {
      users.extend(clues.map(it => it.person_id))
    }
  }

  users
}

// Returns the clue that settles who this is, if there's one and nobody else comes close. A name
// that the device has since given up doesn't settle it.
pub fn sure_clue(connection: Connection, people: [Profile]) -> Clue? {
  claim if result is some(clue) { clue.reason is :phone | :alias | :full_name }
  claim if connection.is_mixed_up { result is none }

  // Nobody else has a clue as good as both of their names.
  claim if result is some(clue) {
    every other in clues_for(connection, people) {
      other.person_id == clue.person_id
        or other.reason is not :phone | :alias | :full_name | :both_names
    }
  }

  // It hasn't changed hands, since each earlier name that points to anybody points to them.
  claim if result is some(clue) {
    every i in 0..connection.names.size - 1 { allows(connection.names[i], people, clue.person_id) }
  }

  if connection.is_mixed_up { return none }
  close = clues_for(connection, people).filter(it => it.reason.is_sure or it.reason == :both_names)
  [clue] = close else return none
  if not earlier_users(connection, people, clue.person_id).is_empty() { return none }
  latest = Connection { ..connection, names: connection.names.last_items(1) }
  them = people.filter(it => it.id == clue.person_id)
  clues_for(latest, them).first_where(it => it.reason.is_sure)
}

// A screen name, as the words and the digits that it has. The `telling` words aren't fillers.
data Shown { words: List<Text>, telling: List<Text>, belongings: List<Belonging>, digits: List<u8> }

// In "Ortiz's lawyer", the `owner` is "ortiz" and the `word` is "lawyer".
data Belonging { owner: Text, word: Text }

fn Shown.new(name: Str) -> Shown {
  words = words_of(name)
  Shown {
    words,
    telling: words.filter(word => not is_among(word, fillers)),
    belongings: belongings_in(name),
    digits: digits_of(name),
  }
}

// What follows an "'s" runs to the next punctuation, so "Ortiz's iPhone (defendant)" has only the
// phone, which is a filler.
fn belongings_in(name: Str) -> List<Belonging> {
  plain = name.lower_ascii().replace("’", "'").replace("s' ", "s's ")
  parts = plain.split_text("'s ")
  var belongings = List<Belonging>()
  for i in 1..parts.size {
    owner = copy words_of(parts[i - 1]).last() else continue
    (_, rest) = unicode.split_prefix_where(parts[i], c => not unicode.is_word_char(c))
    (phrase, _) = unicode.split_prefix_where(rest, c => unicode.is_word_char(c) or c == ' ')
    for word in words_of(phrase) {
      if not is_among(word, fillers) { belongings.push(Belonging { owner, word }) }
    }
  }

  belongings
}

fn Shown.reason_for(self, person: Profile) -> Reason? {
  by_alias = person.aliases.filter_map(alias => @reason_by_alias(alias))
  (by_alias + [@reason_by_name(person)].filter_map(it => it)).min_by(reason => Int(reason))
}

fn Shown.reason_by_alias(self, alias: Shown) -> Reason? {
  agreeing = agreeing_digits(@digits, alias.digits)
  if agreeing == full_number { return :phone }
  says_no_name = alias.telling.all(word => word.bytes.all(byte => byte.is_digit()))
  is_alias = @telling == alias.telling and alias.words.all(word => @words.has(word))
  if is_alias and not says_no_name { return :alias }
  if agreeing >= 3 { :phone_digits } else { none }
}

fn Shown.reason_by_name(self, person: Profile) -> Reason? {
  (name, role, first, last) =
    (person.words[..], person.role_words[..], person.first[..], person.last[..])
  if first.is_empty() { return none }

  // "Maria Ortiz (defendant)" is Maria, but "Maria Ortiz's lawyer" isn't, whatever her role.
  has_every_name = name.all(word => @words.count(it => it == word) >= name.count(it => it == word))
  is_full_name = has_every_name
    and @telling.all(word => name.has(word) or person.title_words.has(word))
    and not @belongings.any(it => name.has(it.owner) and not name.has(it.word))
  if is_full_name { return :full_name }

  initial = first.first_chars(1)
  if @has(first) and @has(last) or @has(first + last) { return :both_names }
  if @has(initial) and @has(last) or @has(initial + last) { return :initial }
  if @has(last) { return :last_name }
  if @has(first) { return :first_name }
  if @words.any(word => person.is_called(word)) { return :nickname }
  if not @telling.is_empty() and @telling.all(word => role.has(word)) { :role } else { none }
}

fn Shown.has(self, word: Str) -> Bool { @words.any(it => it == word) }

fn Profile.is_called(self, word: Text) -> Bool {
  word.size >= 3 and @first.starts_with(word) or @nicknames.has(word)
}

fn words_of(name: Str) -> List<Text> {
  plain = "{text_search.fold(name).replace("’", "'")} ".replace("'s ", " ").replace("'", "")
  words = unicode.split_where(plain, c => not unicode.is_word_char(c) or c == '_')
  words.filter_map(word => if word.is_empty() { none } else { Text(word) })
}

fn is_among(word: Str, words: Str) -> Bool { words.words().any(it => it == word) }

// A number is compared without its country code.
const full_number = 10

// Returns the longest number that no letter interrupts. A star stands for a digit that the log
// hides.
fn digits_of(name: Str) -> List<u8> {
  numbers = unicode.split_where(name, unicode.is_letter)
    .map(part => part.bytes.filter(byte => byte.is_digit() or byte == '*'))
  (numbers.max_by(it => it.size) else []).last_items(full_number)
}

// Lines two numbers up from the right. Returns how many digits agree, or 0 if any differ.
fn agreeing_digits(one: [u8], other: [u8]) -> Int {
  var agreeing = 0
  for back in 1..=min(one.size, other.size) {
    (a, b) = (one[one.size - back], other[other.size - back])
    if a == '*' or b == '*' { continue }
    if a != b { return 0 }
    agreeing += 1
  }

  agreeing
}
