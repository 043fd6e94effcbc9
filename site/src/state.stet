// What the clerk has pasted and decided, which is saved in the browser, and all that follows from
// it.
import storage
import ./decisions { in_force }
import ./devices { Device, devices_in }
import ./example/example
import ./lineup { Lineup }
import ./older_work
import ./paper { Paper, write_up }
import ./paperwork { Note, Paperwork, Stray }
import ./reading/lines
import ./reading/log { read_log }
import ./reading/questions { Answer, room_tag }
import ./reading/roster { Newcomer, with_newcomer }
import ./rules/clock { Offset, Second, time_text }
import ./rules/connection { Connection }
import ./rules/court { id_of }
import ./rules/courtroom { Entry, visits_for }
import ./rules/linking { Identity, link }
import ./rules/presence { Room }
import ./saved { DropoutLimit, Saved }
import ./session { Session, Source }

pub table Stage | label: Str {
  paste         | "Paste"
  identify      | "Identify"
  timeline      | "Timeline"
  sheets        | "Sheets"
}

live store = storage.slot("appearances", Saved {})

pub var stage = Stage.paste

pub live dropout_limit = @store.value.dropout_limit
pub live minutes_ahead = @store.value.minutes_ahead
pub live title = @store.value.title
pub live is_blank = @store.value.is_blank()

// Each text has a live value of its own, so that a long log isn't read again when another changes.
live log_text = @store.value.log
live docket_text = @store.value.docket
live roster_text = @store.value.roster
live saved_decisions = @store.value.decisions
live connection_log = read_log(@log_text, minutes_ahead: @minutes_ahead)

pub live log_date = @connection_log.date
live has_log = @connection_log.times.span is not none

pub live paperwork = if @has_log {
  @store.value.paperwork_by_date.get(@log_date) else Paperwork {}
} else {
  @store.value.early_paperwork
}

pub live session = Session(@connection_log, @docket_text, @roster_text)
pub live matches = @session.matches()
live lineup = Lineup(@connection_log, @session.profiles, @matches)
pub live decided = in_force(@saved_decisions, @lineup)

pub live callers =
  link(@session.connections, @session.people, @session.profiles, @matches, @decided.decisions)

pub live open_lines = @session.open_lines(@callers, @paperwork)
pub live devices = devices_in(@callers)
pub live visits = visits_for(@paperwork.entries, @session.people, @session.cases)
pub live sheets = @session.sheets(@callers, @dropout_limit.seconds, paperwork: @paperwork)

pub live papers = @sheets.map(
  sheet => write_up(
    sheet, @title, @dropout_limit.label, @session.people, @callers, @paperwork.notes,
  )
)

task catch_up_older_work {
  restart on @log_text, @minutes_ahead

  if not @has_log or not older_work.is_behind(@store.value) { return }
  (now, text, ahead) = (@lineup, @log_text, @minutes_ahead)
  @store.change(saved => older_work.catch_up(edit saved, now, text, ahead))
}

pub fn go_to(next: Stage) {
  @stage = next
  Window.scroll_to("top")
}

pub fn text_of(source: Source) -> Text {
  match source {
    :log => @log_text
    :docket => @docket_text
    :roster => @roster_text
  }
}

pub fn set_text(source: Source, text: Text) {
  @store.change(saved => match source {
    :log => saved.log = text
    :docket => saved.docket = text
    :roster => saved.roster = text
  })

  if source == :roster and decisions.awaits_anyone(@saved_decisions) {
    people = @session.people
    @store.change(saved => decisions.take_back(edit saved.decisions, people))
  }

  date_early_paperwork()
}

pub fn set_title(text: Text) { @store.change(saved => saved.title = text) }

pub fn set_dropout_limit(chosen: DropoutLimit) {
  @store.change(saved => saved.dropout_limit = chosen)
}

pub fn set_clock(ahead: Offset) {
  @store.change(saved => saved.minutes_ahead = ahead)
  date_early_paperwork()
}

pub fn set_aside(source: Source, numbers: [Size]) {
  set_text(source, lines.set_aside(text_of(source), numbers))
}

pub fn answer(line: Size, given: Answer) {
  set_text(:log, lines.add_to_line(@log_text, line, given.tag))
}

pub fn answer_room(line: Size, room: Room) {
  set_text(:log, lines.add_to_line(@log_text, line, room_tag(room)))
}

pub fn end_meeting(time: Second) {
  set_text(:log, "{@log_text.trim_end()}\n{time_text(time).pad_start(8, '0')} Meeting ended")
}

pub fn decide(connections: [Connection], identity: Identity) {
  (now, ids) = (@lineup, connections.map(it => it.id))
  @store.change(saved => decisions.decide(edit saved.decisions, now, ids, identity))
}

pub fn keep(device: Device) {
  now = @lineup
  @store.change(saved => decisions.keep(edit saved.decisions, now, device.callers))
}

// The list changes first, so that the decision is made with the new line in view.
pub fn add_person(newcomer: Newcomer, connections: [Connection]) {
  set_text(:roster, with_newcomer(@roster_text, newcomer, @session.cases))
  decide(connections, :people([id_of(newcomer.name)]))
}

pub fn record(entry: Entry) { change_paperwork(it => it.record(entry)) }

pub fn remove_entry(entry: Entry) { change_paperwork(it => it.remove_entry(entry)) }

pub fn set_note(note: Note) { change_paperwork(it => it.set_note(note)) }

pub fn remove_stray(stray: Stray) { change_paperwork(it => it.remove_stray(stray)) }

pub fn sign(paper: Paper, name: Str) {
  still_open = @open_lines
  change_paperwork(it => it.signatures.sign(paper, name, still_open))
}

pub fn withdraw_signature(case_id: Text) { change_paperwork(it => it.signatures.withdraw(case_id)) }

fn change_paperwork(change: pure fn(edit Paperwork)) {
  (date, is_early) = (@log_date, not @has_log)
  @store.change(saved => if is_early {
    change(edit saved.early_paperwork)
  } else {
    change(edit saved.paperwork_by_date.get_or_insert(date, Paperwork {}))
  })
}

// The clerk may fill in the courtroom during the hearing, and only paste the log afterward.
fn date_early_paperwork() {
  if @store.value.early_paperwork == Paperwork {} or not @has_log { return }
  date = @log_date
  @store.change(saved => {
    early = replace(edit saved.early_paperwork, Paperwork {})
    saved.paperwork_by_date.get_or_insert(date, Paperwork {}).take_in(early)
  })
}

pub fn load_example() {
  @store.set(Saved {
    title: example.title,
    log: example.log,
    docket: example.docket,
    roster: example.roster,
  })
}

pub fn erase() {
  @store.set(Saved {})
  go_to(:paste)
}
