// Reads the expected participants, from lines such as
// "Maria Ortiz, Defendant, 26-CV-0113; 26-CV-0127, (555) 010-4477".
import ../rules/court { Case, Person, Role, id_of }
import ./lines { Finding, Line, Unreadable, cells_of, lines_of, separator_of }

pub data Roster { people: List<Person>, findings: List<Finding> }

pub fn read_roster(text: Str, cases: [Case]) -> Roster {
  var people = Map<Text, Person>(), findings = List<Finding>()
  for index, line in lines_of(text) {
    if index == 0 and is_heading(line) { continue }
    person = read_person(line, cases, edit findings) catch e {
      findings.push(line.unread(e.reason))
      continue
    }

    if edit people.get(person.id) is some(known) {
      findings.push(
        line.note(
          "{person.name} is listed above too. If these are two people, give them different names."
        )
      )
      known.roles.extend(person.roles)
      known.aliases.extend(person.aliases)
    } else {
      people[person.id] = person
    }
  }

  Roster { people: people.values(), findings }
}

fn is_heading(line: Line) -> Bool {
  id_of(line.text.cut(separator_of(line.text)).0) is "name" | "full name" | "participant"
}

fn read_person(line: Line, cases: [Case], edit findings: List<Finding>) -> Person {
  cells = cells_of(line.text, separator_of(line.text))
  name = cells.first() else ""
  if id_of(name).is_empty() { fail Unreadable { reason: "Begin with the person's name." } }
  title = cells.get(1) else ""

  // Case numbers are often written with commas, which puts them among the aliases.
  var numbers = items_of(cells.get(2) else ""), aliases = List<Text>()
  for item in cells[min(3, cells.size)..].flat_map(cell => items_of(cell)) {
    if cases.any(case => case.id == id_of(item)) { numbers.push(item) } else { aliases.push(item) }
  }

  if numbers.is_empty() {
    numbers.push("all")
    if cases.size > 1 {
      findings.push(line.note("With no case, {name} is expected at them all."))
    }
  }

  var roles = List<Role>()
  for number in numbers {
    id = id_of(number)
    is_all = id is "all" | "all cases"
    if not is_all and not cases.is_empty() and not cases.any(case => case.id == id) {
      findings.push(line.note("“{number}” isn't among the cases that were called."))
    }

    roles.push(Role { case_id: if is_all { none } else { id }, title })
  }

  Person { id: id_of(name), name, roles, aliases }
}

fn items_of(cell: Str) -> List<Text> {
  cell.split_in(item_separators).map(item => Text(item.trim())).filter(item => not item.is_empty())
}

const item_separators = ascii_set(";,")
