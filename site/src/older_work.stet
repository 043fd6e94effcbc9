// Opens work that earlier versions of the page saved. Nothing here is a rule of today's page.
//
// Every form that was ever saved still opens, and most just take a new field's default. The numbers
// are those of the files in saved/, at the project's top.
//
// - Before 0002, a decision had no `pointed_to`. It opens with none, so it's taken to have been
//   made with only its match in view.
// - Before 0005, a decision had no sighting, and its id may leave out a connection's first lines.
//   `add_sightings` finds its connection.
// - Before 0006, a Date column wasn't read, so work was saved without that date. `date_paperwork`
//   and `older_ids` move it to the log's own.
// - Before 0007, a decision had no `names`. It opens with none, so each is spelled from its id.
import ./decisions { Records, in_force }
import ./lineup { Lineup }
import ./paperwork { Paperwork }
import ./reading/court_clock { CourtClock }
import ./reading/ids { id_for }
import ./reading/lines { Line, lines_of }
import ./reading/log { read_row }
import ./reading/questions { read_tags }
import ./reading/tables { Heading, read_heading }
import ./rules/clock { Offset }
import ./saved { Saved }

// Whether `catch_up` has anything left to do.
pub fn is_behind(work: Saved) -> Bool { not work.has_caught_up or lacks_sightings(work.decisions) }

fn lacks_sightings(records: Records) -> Bool { records.any((_, it) => it.seen is none) }

// Brings the work up to date, once there's a log to go by. The lineup is that of this text, on this
// clock.
pub fn catch_up(edit work: Saved, lineup: Lineup, log_text: Str, minutes_ahead: Offset?) {
  // Only the paperwork that's there when the first log is read can be from before 0006.
  needs_dates = not replace(edit work.has_caught_up, true) and not work.paperwork_by_date.is_empty()
  needs_sightings = lacks_sightings(work.decisions) and might_find_any(work.decisions, lineup)
  if not needs_dates and not needs_sightings { return }

  column = date_column_in(log_text, minutes_ahead)
  if needs_dates and column is some(dates) { date_paperwork(edit work.paperwork_by_date, dates) }
  if needs_sightings {
    add_sightings(edit work.decisions, lineup, column?.older_date)
  }
}

// A record whose connection has gone stays unsighted, and mustn't have the log read again for its
// dates after every edit. So this looks for a record's label and time, with or without a date.
fn might_find_any(records: Records, lineup: Lineup) -> Bool {
  arrivals = Set.of(lineup.log.connections.flat_map(connection => {
    lineup.log.arrivals[connection.id].map(it => "{connection.label()}@{it.as_logged}")
  }))

  records.any((id, record) => {
    uncounted = id.cut_last('#').0
    record.seen is none and (arrivals.has(uncounted) or arrivals.has(uncounted.cut(' ').1 else ""))
  })
}

// `older_date` is the date that the log has without its Date column. Work that was saved under that
// may be for any of the `days`, which include those of the rows that are pointed out.
data DateColumn { older_date: Text, days: List<Text> }

// Returns none unless such a column gives some row its date.
fn date_column_in(log_text: Str, minutes_ahead: Offset?) -> DateColumn? {
  lines = lines_of(log_text)
  if not lines.any(line => read_heading(line)?.has(:date) == true) { return none }

  var heading: Heading? = none, clock = CourtClock(minutes_ahead else 0)
  var days = Set<Text>(), older_date: Text? = none, is_used = false
  for line in lines {
    if read_heading(line) is some(next) {
      heading = next
      continue
    }

    (text, _, answered_room) = read_tags(line.text)
    untagged = Line { ..line, text }
    row = read_row(untagged, heading, answered_room, edit clock) catch _ { continue }
    first = row.begins.dates.first() else continue
    for date in row.begins.dates { days.add(date) }
    if heading is some(it) and it.could_have(untagged) and has_undated_time(untagged, it) {
      is_used = true
    } else if older_date is none {
      older_date = first
    }
  }

  if is_used {
    DateColumn { older_date: older_date else "", days: days.keys() }
  } else {
    none
  }
}

fn has_undated_time(line: Line, heading: Heading) -> Bool {
  start = heading.start_in(heading.cells_of(line)) catch _ { panic("this row has been read") }
  start.date.is_empty()
}

fn date_paperwork(edit by_date: Map<Text, Paperwork>, column: DateColumn) {
  older = by_date.swap_remove(column.older_date) else return
  for day in column.days { by_date.get_or_insert(day, Paperwork {}).take_in(older) }
}

// Saves each record with no sighting afresh, if it's about one of these connections.
fn add_sightings(edit records: Records, lineup: Lineup, older_date: Text?) {
  holding = in_force(records, lineup).decisions
  for id, _ in lineup.by_id {
    for older_id in if holding.has(id) { [id] } else { older_ids(id, lineup, older_date) } {
      record = copy records.get(older_id) else continue
      if record.seen is not none { continue }
      _ = records.swap_remove(older_id)
      records[id] = record.sighted(id, lineup)
      break
    }
  }
}

// Returns the ids that the connection may have had while its first lines, or a Date column, weren't
// read.
fn older_ids(id: Text, lineup: Lineup, older_date: Text?) -> List<Text> {
  log = lineup.log
  later = log.arrivals[id][1..]
    .map(it => id_for(log.date, lineup.by_id[id].label(), it.as_logged, 1))
    .filter(it => not lineup.by_id.has(it))
  date = older_date else return later
  ([id] + later).map(it => Text("{date}{it.trim_prefix(log.date)}".trim_start()))
}
