// Gives a device to some people on one list, and looks at the sheet once the list has been edited.
import ./decisions { Records, decide, in_force, keep, take_back }
import ./helpers { callers_of }
import ./lineup { Lineup }
import ./paperwork { Paperwork }
import ./reading/log { read_log }
import ./rules/court { id_of }
import ./rules/linking { Caller }
import ./rules/matching { clues_for }
import ./session { Session }

// Every spelling but the last has something of the person's screen name in it.
table Human | screen_name: Str | spellings: Str {
  maria     | "Maria Ortiz"    | "Maria Ortiz;María Ortiz;Maria L. Ortiz;Luz Vega"
  sam       | "Sam Whitfield"  | "Sam Whitfield;SAM WHITFIELD;Samuel Whitfield;Lee Park"
  alma      | "Alma Reyes"     | "Alma Reyes;Reyes Alma;A. Reyes;Jo Roe"
}

type Spelling = Int where 0 <= it < 4

// How each person is spelled, if they're on the list.
data Listing { maria: Spelling?, sam: Spelling?, alma: Spelling? }

fn Listing.spelling(self, human: Human) -> Spelling? { [@maria, @sam, @alma][Int(human)] }

fn Listing.name(self, human: Human) -> Text? {
  Text(human.spellings.split(';').list()[try @spelling(human)])
}

fn Listing.id(self, human: Human) -> Text? { id_of(try @name(human)) }

// What the page holds, with one device that's on throughout the one case.
data Desk { log: Text, listing: Listing, saved: Records = Map() }

fn Desk.new(owner: Human, listing: Listing) -> Desk {
  Desk { log: "9:00 {owner.screen_name} joined\n9:30 Meeting ended", listing }
}

fn Desk.session(self) -> Session {
  list = Human.all.filter_map(human => @listing.name(human)).join("\n")
  Session(read_log(@log), "9:05-9:20 A", list)
}

fn Desk.lineup(self) -> Lineup {
  session = @session()
  Lineup(read_log(@log), session.profiles, session.matches())
}

fn Desk.callers(self) -> List<Caller> {
  callers_of(@session(), decisions: in_force(@saved, @lineup()).decisions)
}

fn Desk.give(edit self, ids: [Text]) {
  (lineup, device) = (@lineup(), @session().connections[0])
  decide(
    edit @saved,
    lineup,
    [device.id],
    if ids.is_empty() { :unidentified } else { :people(ids) },
  )
}

// The log is pasted again, and now shows the device taking another name.
fn Desk.rename(edit self, name: Str) {
  @log = @log.replace("\n", "\n9:10 {@session().connections[0].label()} renamed to {name}\n")
}

test "no edit to the list makes anyone absent who was given the device, or newly fits its name" (
  owner: Human,
  users: List<Human>,
  renamed_for: Human?,
  before: Listing,
  after: Listing,
) {
  given = Human.all.filter(it => users.has(it) and before.name(it) is not none)
  if given.is_empty() { return }
  var desk = Desk(owner, before)
  desk.give(given.filter_map(it => before.id(it)))
  if renamed_for is some(user) and given.has(user) and before.name(user) is some(name) {
    desk.rename("{name}'s iPad")
  }

  desk.listing = after
  rows = desk.session().sheets(desk.callers(), 120)[0].appearances
  for human in Human.all {
    row = rows.first_where(it => it.person.id == after.id(human)) else continue
    is_respelled = after.id(human) != before.id(human)
    if given.has(human) and not is_respelled { expect row.status == :present }
    if given.has(human) { expect row.status != :absent }
    if human == owner and is_respelled and after.spelling(human) != 3 {
      expect row.status != :absent
    }
  }
}

type Step = respell(Human, Spelling?) | toggle(Human) | keep | decide_another

fn Desk.respell(edit self, human: Human, spelling: Spelling?) {
  match human {
    :maria => @listing.maria = spelling
    :sam => @listing.sam = spelling
    :alma => @listing.alma = spelling
  }

  people = @session().people
  take_back(edit @saved, people)
}

fn Desk.pointed_to(self) -> List<Text> {
  now = @session()
  clues_for(now.connections[0], now.profiles).map(it => it.person_id)
}

fn Desk.users(self) -> List<Text> {
  caller = @callers()[0]
  Human.all.filter_map(it => @listing.id(it)).filter(id => caller.is_used_by(id))
}

test "a line is open just while a user is gone or someone new is left out, through any edits and answers" (
  owner: Human,
  first: Human,
  start: Listing,
  steps: List<Step>,
) {
  var desk = Desk(owner, start), given = List<Text>(), in_view = List<Text>()
  var kept_without = List<Text>()
  for step in [Step.toggle(first)] + steps.first_items(12) {
    users = desk.users()
    match step {
      :respell(human, spelling) => desk.respell(human, spelling)
      :toggle(human) => if desk.listing.id(human) is some(id) {
        given = if users.has(id) { users.filter(it => it != id) } else { users + [id] }
        (kept_without, in_view) = ([], desk.pointed_to())
        desk.give(given)
      }
      :keep => if desk.callers()[0].is_in_question() {
        given += users
        (kept_without, in_view) = (given.filter(id => not users.has(id)), desk.pointed_to())
        keep(edit desk.saved, desk.lineup(), desk.callers())
        expect desk.users() == users
      }
      :decide_another => decide(edit desk.saved, desk.lineup(), [], :bystander)
    }

    (listed, now) = (desk.session().people.map(it => it.id), desk.users())
    expect given.all(id => now.has(id) or not listed.has(id))
    kept_without.retain(id => not listed.has(id))
    has_changed = given.any(id => not listed.has(id) and not kept_without.has(id))
      or desk.pointed_to().any(id => not now.has(id) and not in_view.has(id))
    is_open = not given.is_empty() and not now.is_empty() and has_changed
    expect desk.session().open_lines(desk.callers(), Paperwork {}) == if is_open { 1 } else { 0 }
  }
}

test "a device that has since taken her name stays with him when hers is corrected" {
  var desk = Desk(:sam, Listing { maria: 0, sam: 0, alma: 0 })
  desk.give(["maria ortiz", "sam whitfield"])
  desk.rename("Ms. Ortiz")
  expect desk.users() == ["maria ortiz", "sam whitfield"]
  desk.respell(:maria, 2)
  expect desk.users() == ["sam whitfield"] and desk.callers()[0].gone == ["Maria Ortiz"]
}
