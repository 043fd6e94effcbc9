// Acts out a session for acted_out.tests. It writes the log in one of its forms, and keeps its own
// note of where each device really was. Times are the seconds since 9:00.
import random
import ./rules/clock { time_text }
import ./rules/presence { Room }

pub type Form = sentences | event_rows | stay_rows

// Each device joins under its first name. Those that have the same one are twins.
pub table Gadget | first_name: Str   | later_name: Str {
  laptop         | "Al Roe"          | "Witness 2"
  spare          | "Al Roe"          | "Al Roe's iPhone"
  phone          | "+1 555 010 4477" | "Al Roe (phone)"
  own_tablet     | "Bo Li's iPad"    | "Bo Li (iPad)"
  tablet         | "iPad"            | "Bo Li"
  guest          | "iPad"            | "Guest"
}

// A move to none leaves the call.
pub type Move = go(Gadget, Room?) | rename(Gadget) | recess
pub type Pause = Int where 0 <= it <= 20

pub data Spell { room: Room, from: Int, to: Int }

// One device's time on the call. Once it has been in a room with its twin, no line can say which of
// the two it's about.
pub data Visit { gadget: Gadget, name: Text, spells: List<Spell>, has_met_twin: Bool = false }

pub data Renaming { line: Int, time: Int, has_met_twin: Bool }

pub data Acted {
  lines: List<Text> = [],
  visits: List<Visit> = [],
  meetings: List<(Int, Int)> = [],
  renamings: List<Renaming> = [],
  // The room that each rename or leave happened in, by its line.
  rooms: Map<Int, Room> = Map(),
}

data Stage {
  form: Form,
  now: Int = 0,
  meeting_start: Int = 0,
  present: Map<Gadget, Visit> = Map(),
  // When each device may next do something.
  free_at: Map<Gadget, Int> = Map(),
  acted: Acted = Acted {},
}

pub fn clock(seconds: Int) -> Text { time_text(32_400 + seconds) }

table heading_for(form: Form) -> Str {
  :sentences  => ""
  :event_rows => "Time,Name,Event,Details"
  :stay_rows  => "Name,Join Time,Leave Time,In Waiting Room"
}

pub fn act(moves: [(Move, Pause)], form: Form) -> Acted {
  var stage = Stage { form }
  stage.acted.lines = [heading_for(form), "9:00 Meeting started"]
  for (move, pause) in moves.first_items(40) {
    match move {
      :go(gadget, to) => stage.go(gadget, to)
      :rename(gadget) => stage.rename(gadget)
      :recess => stage.recess(pause + 1)
    }

    stage.now += pause
  }

  stage.end_meeting()
  stage.acted
}

// Generated lists are mostly short, and full of recesses. This one is neither.
pub fn busy_moves(seed: u32) -> List<(Move, Pause)> {
  var rng = random.new(seed), moves = List<(Move, Pause)>()
  for _ in 0..40 {
    gadget = Gadget.all[rng.below(Gadget.all.size)]
    move: Move = match rng.below(40) {
      0 => :recess
      1..=5 => :rename(gadget)
      else => :go(gadget, Room.all.get(rng.below(3)))
    }

    moves.push((move, Pause(if rng.below(2) == 0 { rng.below(4) } else { rng.below(21) })))
  }

  moves
}

table words_for(from: Room?, to: Room?) -> Str {
  _    | none                => "left"
  none | some(:hearing)      => "joined"
  _    | some(:hearing)      => "was admitted"
  none | some(:waiting_room) => "joined the waiting room"
  _    | some(:waiting_room) => "was moved to the waiting room"
}

table cells_for(from: Room?, to: Room?) -> Str {
  some(:waiting_room) | none                => "Left,Waiting room"
  _                   | none                => "Left,In meeting"
  none                | some(:hearing)      => "Joined,In meeting"
  _                   | some(:hearing)      => "Admitted,"
  none                | some(:waiting_room) => "Joined,Waiting room"
  _                   | some(:waiting_room) => "Moved to waiting room,"
}

fn Visit.room(self) -> Room { @spells[@spells.size - 1].room }

fn Stage.go(edit self, gadget: Gadget, to: Room?) {
  from = @present.get(gadget)?.room()
  if from == to { return }
  name = @present.get(gadget)?.name else Text(gadget.first_name)
  has_twin = @present.any((other, visit) => other != gadget and visit.name == name)

  // A join straight into the hearing would be read as the admission of a twin who is waiting.
  if has_twin and from is none and to == :hearing { @go(gadget, :waiting_room) }
  @step(gadget, to, has_twin)
}

// Lines within ten seconds of each other can be two lines for one move, so twins keep further
// apart.
fn Stage.take_turn(edit self, gadget: Gadget) {
  @now = max(@now, @free_at.get(gadget) else 0)
  for other in Gadget.all {
    if other != gadget and other.first_name == gadget.first_name { @free_at[other] = @now + 11 }
  }
}

fn Stage.rename(edit self, gadget: Gadget) {
  if @present.get(gadget)?.name != gadget.first_name { return }
  @take_turn(gadget)
  edit visit = @present[gadget]
  visit.name = gadget.later_name
  if @form == :stay_rows { return }
  between = if @form == :sentences { " " } else { "," }
  @acted.lines.push([clock(@now), gadget.first_name, "renamed to {visit.name}"].join(between))
  @acted.rooms[@acted.lines.size] = visit.room()
  @acted.renamings.push(Renaming {
    line: @acted.lines.size,
    time: @now,
    has_met_twin: visit.has_met_twin,
  })
}

fn Stage.step(edit self, gadget: Gadget, to: Room?, has_twin: Bool) {
  @take_turn(gadget)
  from = @present.get(gadget)?.room()
  var visit = @present.swap_remove(gadget)
    else Visit { gadget, name: gadget.first_name, spells: [] }
  names_the_room = @form != :sentences or (has_twin and @now % 2 == 0)
  gives_up = from == :waiting_room and to is none and names_the_room
  words = if gives_up { "left the waiting room" } else { words_for(from, to) }
  match @form {
    :sentences => @acted.lines.push("{clock(@now)} {visit.name} {words}")
    :event_rows => @acted.lines.push("{clock(@now)},{visit.name},{cells_for(from, to)}")
    :stay_rows => {}
  }

  if @form != :stay_rows and to is none { @acted.rooms[@acted.lines.size] = visit.room() }
  if edit visit.spells.last() is some(spell) { spell.to = @now }
  if to is some(room) {
    visit.spells.push(Spell { room, from: @now, to: @now })
    for _, edit other in @present {
      if other.name == visit.name and other.room() == room {
        (other.has_met_twin, visit.has_met_twin) = (true, true)
      }
    }

    @present[gadget] = visit
    return
  }

  // To leave the waiting room and be back within two seconds is how a log shows an admission.
  if gives_up { @free_at[gadget] = @now + 3 }
  @record(visit, is_cut_off: false)
}

// A table of stays has no leave time for someone whom the end of the meeting cut off.
fn Stage.record(edit self, visit: Visit, is_cut_off: Bool) {
  @acted.visits.push(visit)
  if @form != :stay_rows { return }
  for i, spell in visit.spells {
    left = if is_cut_off and i == visit.spells.size - 1 { "" } else { clock(spell.to) }
    flag = if spell.room == :waiting_room { "Yes" } else { "No" }
    @acted.lines.push("{visit.name},{clock(spell.from)},{left},{flag}")
  }
}

fn Stage.end_meeting(edit self) {
  var cut_off = @present.values()
  for edit visit in cut_off {
    visit.spells[visit.spells.size - 1].to = @now
    @record(visit, is_cut_off: true)
  }

  @present.clear()
  @acted.lines.push("{clock(@now)} Meeting ended")
  @acted.meetings.push((@meeting_start, @now))
}

fn Stage.recess(edit self, seconds: Int) {
  @end_meeting()
  @now += seconds + 2
  @meeting_start = @now
  @acted.lines.push("{clock(@now)} Meeting started")
}
