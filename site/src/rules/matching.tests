import ./court { Role, id_of }

fn person(name: Str, title: Str, aliases: List<Text> = []) -> Profile {
  Profile(Person { id: id_of(name), name, roles: [Role { case_id: none, title }], aliases })
}

fn people() -> List<Profile> {
  [
    person("María Ortiz", "Defendant", aliases: ["(555) 010-4477", "Mari O", "iPhone"]),
    person("Robert O'Neil", "Judge", aliases: ["bench@example.com"]),
    person("Sam Li", "Witness", aliases: ["555-010-9000"]),
    person("Sam Li, Jr.", "Interpreter", aliases: ["555-010-9000"]),
  ]
}

fn named(names: Str) -> Connection {
  Connection { names: names.split_text(" → ").map(name => Text(name)), stays: [] }
}

fn linked(names: Str) -> Text? { sure_clue(named(names), people())?.name }

fn suggested(names: Str) -> List<Text> {
  clues_for(named(names), people()).map(clue => "{clue.name}: {clue.reason.name}")
}

test "a full name, a listed name or a whole phone number links a device" {
  name =
    each("maria ortiz", "Ortiz, Maria (Defendant)", "Maria Ortiz’s iPad", "MARI O", "+15550104477")
  expect linked(name) == "María Ortiz"
  expect linked("iPad → Judge Robert ONeil") == "Robert O'Neil"
  expect sure_clue(Connection { ..named("Room 4"), email: "Bench@example.com" }, people())?.name
    == "Robert O'Neil"
}

test "a phone stays linked when it's given its owner's full name" {
  expect sure_clue(named("+15550104477 → Maria Ortiz"), people())?.reason == :full_name
}

test "a likeness is only a suggestion" {
  (name, suggestion) = each(
    ("Maria Ortiz's lawyer", "María Ortiz: both_names"),
    ("1555****477", "María Ortiz: phone_digits"),
    ("010-4477", "María Ortiz: phone_digits"),
    ("mortiz-laptop", "María Ortiz: initial"),
    ("M. Ortiz", "María Ortiz: initial"),
    ("Mr. Ortiz", "María Ortiz: last_name"),
    ("Maria's iPhone", "María Ortiz: first_name"),
    ("Bobby", "Robert O'Neil: nickname"),
    ("Interpreter", "Sam Li, Jr.: role"),
    ("Maria Ortiz → Guest", "María Ortiz: full_name"),
  )

  expect linked(name) is none
  expect suggested(name) == [suggestion]
}

test "a name or a number that fits two people links neither" {
  name = each("Sam Li", "5550109000", "Maria Ortiz → Robert O'Neil")
  expect linked(name) is none
  expect suggested(name).size == 2
}

test "a device's own name, or someone else's number, suggests nobody" {
  expect suggested(each("iPhone", "Call-in User_7", "(556) 010-4477", "**********", "")).is_empty()
}

test "a title isn't part of a name, but a name that looks like one is" {
  names = [person("Hon. Ann Roe, Esq.", "Judge"), person("Amy Hon", "Witness")]
  expect ["Ann Roe", "Amy Hon", "Amy's iPhone"].map(name => sure_clue(named(name), names)?.name)
    == [some("Hon. Ann Roe, Esq."), some("Amy Hon"), none]
}

test "a listed screen name doesn't claim every device with the same first name" {
  names = [person("Amy Roe", "Witness", aliases: ["Amy's iPhone"])]
  expect ["Amy’s iPhone", "Amy's iPad", "Amy"].map(name => sure_clue(named(name), names)?.name)
    == [some("Amy Roe"), none, none]
}

test "one name isn't the full name of someone who has it twice" {
  names = [person("Mohamed Mohamed", "Plaintiff"), person("Mohamed Hassan", "Defendant")]
  expect ["Mohamed's iPhone", "Mohamed Mohamed"].map(name => sure_clue(named(name), names)?.name)
    == [none, some("Mohamed Mohamed")]
}

// A case that wasn't called is among a person's other names, if the list has commas between cases.
test "a case number isn't a phone number" {
  names = [person("Amy Roe", "Counsel", aliases: ["2026-CV-000114"])]
  expect sure_clue(named("Witness in 2026-CV-000114"), names) is none
}

type Word = ali | wei | roe

test "a name links a device just if it has each of the person's names, as often as they do" (
  own: List<Word>,
  shown: List<Word>,
) {
  (names, words) = (own.first_items(3).map(it => it.name), shown.first_items(3).map(it => it.name))
  is_linked = sure_clue(named(words.join(" ")), [person(names.join(" "), "")]) is not none
  if is_linked {
    var spare = words.map(it => Text(it))
    for name in names {
      _ = spare.remove(spare.find(name) else panic("{name} isn't shown"))
    }
  } else {
    expect names.is_empty() or names.sorted() != words.sorted()
  }
}

test "ten digits are a phone number just if no letters come between them" {
  (at, between) = (each(1..10), each(" ", "-", ") ", ".", "-CV-", "x"))
  number = "{"2026000114"[..at]}{between}{"2026000114"[at..]}"
  clue = sure_clue(named("Caller {number}"), [person("Amy Roe", "", aliases: ["2026000114"])])
  expect (clue?.reason == :phone) == (between is not "-CV-" | "x")
}

type Calling = defendant | interpreter | counsel

// How a screen name has a role's word, and whether that makes it someone of hers.
table Mention | pattern: Str             | is_hers: Bool {
  bracketed   | "Amy Reyes (#)"          | false
  dashed      | "Amy Reyes - #"          | false
  before      | "# Amy Reyes"            | false
  after_phone | "Amy Reyes's iPhone (#)" | false
  hers        | "Amy Reyes's #"          | true
  curly       | "AMY REYES’S #"          | true
  bare        | "Amy Reyes' #"           | true
  by_phone    | "Amy Reyes's phone #"    | true
  set_apart   | "Amy Reyes's (#)"        | true
}

test "a role's word links a device just if it says who she is herself" (
  role: List<(Calling, Bool)>,
  word: Calling,
  mention: Mention,
) {
  (open, close) = each(("(", ")"), ("[", "]"))
  title = role.map(((it, is_aside)) => if is_aside {
    "{open}needs {it.name}{close}"
  } else {
    "{it.name}"
  })

  (them, caller) =
    ([person("Amy Reyes", title.join(" "))], named(mention.pattern.replace("#", word.name)))
  expect (sure_clue(caller, them) is not none) == (role.has((word, false)) and not mention.is_hers)
  expect clues_for(caller, them).size == 1
}

test "a role that has its own “'s” still links a device" {
  them = [person("Amy Roe", "Plaintiff's counsel")]
  name = each("Amy Roe (Plaintiff's counsel)", "Plaintiff's counsel Amy Roe")
  expect sure_clue(named(name), them)?.name == "Amy Roe"
}
