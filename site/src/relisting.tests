// Gives a device to some people on one list, and looks at the sheet once the list has been edited.
import ./decisions { Lineup }
import ./reading/log { read_log }
import ./rules/court { id_of }
import ./rules/linking { Caller, Decision, link }
import ./session { Session }

// Every spelling but the last has something of the person's screen name in it.
table Human | screen_name: Str | spellings: Str {
  maria     | "Maria Ortiz"    | "Maria Ortiz;María Ortiz;Maria L. Ortiz;Luz Vega"
  sam       | "Sam Whitfield"  | "Sam Whitfield;SAM WHITFIELD;Samuel Whitfield;Lee Park"
  alma      | "Alma Reyes"     | "Alma Reyes;Reyes Alma;A. Reyes;Jo Roe"
}

type Spelling = Int where 0 <= it < 4

// How each person is spelled, if they're on the list.
data Listing { maria: Spelling?, sam: Spelling?, alma: Spelling? }

fn Listing.spelling(self, human: Human) -> Spelling? { [@maria, @sam, @alma][Int(human)] }

fn Listing.name(self, human: Human) -> Text? {
  Text(human.spellings.split(';').list()[try @spelling(human)])
}

fn Listing.id(self, human: Human) -> Text? { id_of(try @name(human)) }

// What the page holds, with one device that's on throughout the one case.
data Desk { log: Text, listing: Listing, saved: Map<Text, Decision> = Map() }

fn Desk.new(owner: Human, listing: Listing) -> Desk {
  Desk { log: "9:00 {owner.screen_name} joined\n9:30 Meeting ended", listing }
}

fn Desk.session(self) -> Session {
  list = Human.all.filter_map(human => @listing.name(human)).join("\n")
  Session(read_log(@log), "9:05-9:20 A", list)
}

fn Desk.lineup(self) -> Lineup {
  session = @session()
  Lineup(read_log(@log), session.profiles, session.matches())
}

fn Desk.callers(self) -> List<Caller> {
  now = @session()
  link(now.connections, now.people, now.profiles, now.matches(), @lineup().in_force(@saved))
}

fn Desk.give(edit self, ids: [Text]) {
  (lineup, device) = (@lineup(), @session().connections[0])
  lineup.decide(edit @saved, [device.id], :people(ids))
}

test "no edit to the list makes anyone absent who was given the device, or newly fits its name" (
  owner: Human,
  users: List<Human>,
  before: Listing,
  after: Listing,
) {
  given = Human.all.filter(it => users.has(it) and before.name(it) is not none)
  if given.is_empty() { return }
  var desk = Desk(owner, before)
  desk.give(given.filter_map(it => before.id(it)))
  desk.listing = after
  rows = desk.session().sheets(desk.callers(), 120)[0].appearances
  for human in Human.all {
    row = rows.first_where(it => it.person.id == after.id(human)) else continue
    is_respelled = after.id(human) != before.id(human)
    if given.has(human) and not is_respelled { expect row.status == :present }
    if given.has(human) { expect row.status != :absent }
    if human == owner and is_respelled and after.spelling(human) != 3 {
      expect row.status != :absent
    }
  }
}
