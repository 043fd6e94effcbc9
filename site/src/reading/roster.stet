// Reads and adds to the expected participants, in lines such as
// "Maria Ortiz, Defendant, 26-CV-0113; 26-CV-0127, (555) 010-4477".
import ../rules/court { Case, Person, Role, id_of }
import ./lines { Finding, Line, Unreadable, cells_of, lines_of, on_one_line, separator_of }

// `uncalled` has the case numbers on the list that aren't among the cases, as they're first
// written.
pub data Roster { people: List<Person>, uncalled: List<Text>, findings: List<Finding> }

pub fn read_roster(text: Str, cases: [Case]) -> Roster {
  var people = Map<Text, Person>(), uncalled = Map<Text, Text>(), findings = List<Finding>()
  for index, line in lines_of(text) {
    if index == 0 and is_heading(line) { continue }
    (person, unknown) = read_person(line, cases, edit findings) catch e {
      findings.push(line.unread(e.reason))
      continue
    }

    for number in unknown {
      findings.push(line.note("“{number}” isn't among the cases that were called."))
      _ = uncalled.get_or_insert(id_of(number), number)
    }

    if edit people.get(person.id) is some(known) {
      findings.push(
        line.note(
          "{person.name} is listed above too. If these are two people, give them different names."
        )
      )
      known.roles.extend(person.roles)
      known.aliases.extend(person.aliases)
    } else {
      people[person.id] = person
    }
  }

  Roster { people: people.values(), uncalled: uncalled.values(), findings }
}

fn is_heading(line: Line) -> Bool {
  id_of(line.text.cut(separator_of(line.text)).0) is "name" | "full name" | "participant"
}

// Also returns the line's case numbers that weren't called.
fn read_person(line: Line, cases: [Case], edit findings: List<Finding>) -> (Person, List<Text>) {
  cells = cells_of(line.text, separator_of(line.text))
  name = cells.first() else ""
  if id_of(name).is_empty() { fail Unreadable { reason: "Begin with the person's name." } }
  title = cells.get(1) else ""

  // Case numbers are often written with commas, which puts them among the aliases.
  var numbers = items_of(cells.get(2) else ""), aliases = List<Text>()
  for item in cells[min(3, cells.size)..].flat_map(cell => items_of(cell)) {
    if cases.any(case => case.id == id_of(item)) { numbers.push(item) } else { aliases.push(item) }
  }

  if numbers.is_empty() {
    numbers.push("all")
    if cases.size > 1 {
      findings.push(line.note("With no case, {name} is expected at them all."))
    }
  }

  var roles = List<Role>(), unknown = List<Text>()
  for number in numbers {
    id = id_of(number)
    is_all = id is "all" | "all cases"
    if not is_all and not cases.is_empty() and not cases.any(case => case.id == id) {
      unknown.push(number)
    }

    roles.push(Role { case_id: if is_all { none } else { id }, title })
  }

  // A slip in a number that follows a comma leaves it among the aliases.
  for alias in aliases {
    shape = shape_of(id_of(alias))
    if shape.has('9') and cases.any(case => shape_of(case.id) == shape) { unknown.push(alias) }
  }

  (Person { id: id_of(name), name, roles, aliases }, unknown)
}

// "26 cv 0113" has the shape "9 aa 9". With no letter to tell it from a phone number, each of an
// id's digits counts.
fn shape_of(id: Str) -> Text {
  has_letter = id.bytes.any(byte => not byte.is_digit() and byte != ' ')
  var shape = "", follows_digit = false
  for byte in id.bytes {
    if not (has_letter and follows_digit and byte.is_digit()) {
      shape.add(if byte.is_digit() { "9" } else if byte == ' ' { " " } else { "a" })
    }

    follows_digit = byte.is_digit()
  }

  shape
}

fn items_of(cell: Str) -> List<Text> {
  cell.split_in(item_separators).map(item => Text(item.trim())).filter(item => not item.is_empty())
}

const item_separators = ascii_set(";,")

// Someone who wasn't expected, as the clerk typed them.
pub data Newcomer { name: Text, role: Text, case_ids: List<Text> }

// Returns the list with a line for the newcomer at its end.
pub fn with_newcomer(text: Str, newcomer: Newcomer, cases: [Case]) -> Text {
  name = on_one_line(newcomer.name)
  theirs = cases.filter(case => newcomer.case_ids.has(case.id))
  if id_of(name).is_empty() { fail Unreadable { reason: "Give the person's name." } }
  if theirs.is_empty() { fail Unreadable { reason: "Choose at least one case." } }

  // A semicolon would split a number in two, and a space in its place leaves the id as it is.
  numbers = theirs.map(case => case.number.replace(";", " ")).join("; ")
  cells = [name, on_one_line(newcomer.role), numbers].map(cell => quoted(cell))
  line = cells.join(if cells.any(cell => cell.has('|')) { "\t" } else { ", " })
  longer = if text.is_empty() or text.ends_with("\n") { "{text}{line}" } else { "{text}\n{line}" }

  // Someone called "Name" would pass for a heading, at the top of a list.
  is_read_back = read_roster(longer, cases).people.any(person => {
    person.id == id_of(newcomer.name) and theirs.all(case => person.is_expected_at(case))
  })

  if not is_read_back {
    fail Unreadable { reason: "The list can't take this name as it's written." }
  }

  longer
}

// A line that began with a # would be set aside.
fn quoted(cell: Str) -> Text {
  if cell.has(',') or cell.has('"') or cell.starts_with("#") {
    "\"{cell.replace("\"", "\"\"")}\""
  } else {
    cell
  }
}
