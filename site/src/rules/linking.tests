fn linked(matched: Text?, decision: Decision?) -> Identity {
  people = ["al", "bo"].map(id => Person { id, name: id, roles: [], aliases: [] })
  var matches = Map<Text, Text>(), decisions = Map<Text, Decision>()
  if matched is some(id) { matches["iPad"] = id }
  if decision is some(made) { decisions["iPad@9"] = made }
  link(
    [Connection { id: "iPad@9", names: ["iPad"], stays: [] }],
    people,
    people.map(person => Profile(person)),
    matches,
    decisions,
  )[0].identity
}

expect linked(none, none) == :unidentified
expect linked("al", none) == :people(["al"])
expect linked(none, Decision { identity: :people(["al", "bo"]) }) == :people(["al", "bo"])

test "the clerk can overrule a match" {
  identity = each(Identity.unidentified, Identity.bystander, Identity.people(["bo"]))
  expect linked("al", Decision { identity, matched: "al" }) == identity
}

test "a bystander who is then put on the list is matched" {
  expect linked("al", Decision { identity: :bystander }) == :people(["al"])
}

test "a new match joins those whom the clerk chose" {
  chosen: List<Text> = each("bo", "bo al", "cy bo").words().map(id => Text(id))
  expect linked("al", Decision { identity: :people(chosen) }) == :people(["bo", "al"])
}

test "a device stays with those who are still on the list, and is unidentified if none is" {
  expect linked(none, Decision { identity: :people(["al", "cy"]) }) == :people(["al"])
  expect linked(none, Decision { identity: :people(["cy"]) }) == :unidentified
  expect linked(none, Decision { identity: :people([]) }) == :unidentified
}
