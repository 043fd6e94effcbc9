import ./docket { read_docket }

fn roster_of(text: Str) -> Roster {
  read_roster(text, read_docket("9:00 A-1\n9:10 B-2", 36_000).cases)
}

fn outline(text: Str) -> List<Text> {
  roster_of(text).people.map(person => {
    roles = person.roles.map(role => "{role.title}@{role.case_id else "all"}")
    "{person.name}|{roles.join(" ")}|{person.aliases.join("+")}"
  })
}

fn findings(text: Str) -> List<Text> {
  roster_of(text).findings.map(it => "{it.line} {it.severity.name}: {it.message}")
}

test "a person has a role, cases and other names" {
  text = each(
    "Bo Li, Counsel, A-1; B-2, 555-0100; Bobby",
    "Bo Li, Counsel, a 1, B-2, 555-0100, Bobby",
    "Name\tRole\tCases\nBo Li\tCounsel\tA-1, B-2\t555-0100\tBobby",
  )

  expect outline(text) == ["Bo Li|Counsel@a 1 Counsel@b 2|555-0100+Bobby"]
  expect findings(text).is_empty()
}

expect outline(`"Li, Bo", Judge, All`) == ["Li, Bo|Judge@all|"]

test "a name that's listed twice is one person, and the clerk is told" {
  text = "Bo Li, Plaintiff, A-1\nbo  li, Witness, B-2, Bobby"
  expect outline(text) == ["Bo Li|Plaintiff@a 1 Witness@b 2|Bobby"]
  expect findings(text)
    == ["2 note: bo  li is listed above too. If these are two people, give them different names."]
}

test "a missing name, a missing case and an unknown case are reported" {
  expect findings(", Judge\nAnn Roe\nBo Li, Witness, C-3") == [
    "1 unread: Begin with the person's name.",
    "2 note: With no case, Ann Roe is expected at them all.",
    "3 note: “C-3” isn't among the cases that were called.",
  ]
}

test "an alias is only taken for a case number that wasn't called if it's shaped like one that was" {
  cases = read_docket("9:00 26-0113\n9:10 CV-2\n9:20 Other", 36_000).cases
  roster = read_roster("Bo,,CV-2, 26-0131, SC-14, 555-0100, Room 4, Bobby\nAl,,sc 14", cases)
  expect roster.uncalled == ["26-0131", "SC-14"]
}

table Piece  | text: Str {
  word       | "Li"
  space      | " "
  comma      | ","
  quote      | "\""
  bar        | "|"
  tab        | "\t"
  semicolon  | ";"
  hash       | "#"
  line_break | "\n"
  number     | "A-1"
}

test "a newcomer is read back as typed, and the rest of the list as it was" (
  name_pieces: List<Piece>,
  role_pieces: List<Piece>,
  has_both: Bool,
) {
  cases = read_docket("9:00 A-1\n9:10 B;2", 36_000).cases
  text = each("", "Al Roe, Judge, all", "Name\tRole\nAl Roe\tJudge\tall\r\n")
  (name, role) = (name_pieces.map(it => it.text).join(""), role_pieces.map(it => it.text).join(""))
  case_ids: List<Text> = if has_both { ["a 1", "b 2"] } else { ["b 2"] }
  longer = with_newcomer(text, Newcomer { name, role, case_ids }, cases) catch e {
    expect id_of(name).is_empty() and e.reason == "Give the person's name."
    return
  }

  roles = case_ids.map(case_id => Role { case_id, title: on_one_line(role) })
  added = Person { id: id_of(name), name: on_one_line(name), roles, aliases: [] }
  expect read_roster(longer, cases)
    == Roster { people: read_roster(text, cases).people + [added], uncalled: [], findings: [] }
}

test "a newcomer who would pass for a heading is refused" {
  newcomer = Newcomer { name: "Participant", role: "", case_ids: ["a"] }
  expect with_newcomer("", newcomer, read_docket("9:00 A", 36_000).cases) fails Unreadable { .. }
}
