import ./helpers { callers_of }
import ./paperwork { Paperwork }
import ./reading/log { read_log }
import ./rules/courtroom { Entry }
import ./session { Session }

// Al's case is heard from 9:10 to 9:20. Bo has another.
fn sheet_for(log_text: Str) -> (Sheet, List<Caller>, List<Person>) {
  session = Session(read_log("{log_text}\n10:00 Meeting ended"), "9:10-9:20 A", "Al,,A\nBo,,B")
  callers = callers_of(session)
  (session.sheets(callers, 120)[0], callers, session.people)
}

fn remarks(log_text: Str) -> List<Text> {
  (sheet, callers, _) = sheet_for(log_text)
  remarks_on(sheet.appearances[0], callers)
}

expect and_list(["a", "b", "c"]) == "a, b and c"
expect remarks("9:00 Al joined").is_empty()
expect remarks("9:30 Al joined") == ["Only seen outside this case, within 9:30:00–10:00:00"]

test "the remarks give the times of everything but attendance" {
  log_text = "9:11 Al joined the lobby\n9:12 Al admitted\n9:13 Al left\n9:13:20 Al joined\n9:15 Al left\n9:16 Al joined"
  expect remarks(log_text) == [
    "In the waiting room, 1m 00s: 9:11:00–9:12:00",
    "2 dropouts, 1m 20s: 9:13:00–9:13:20, 9:15:00–9:16:00",
    "Not connected, 1m 00s: 9:10:00–9:11:00",
  ]
}

expect remarks("9:00 Al joined\n9:12 Al left\n9:12 Al rejoined")
  == ["1 dropout too brief for the log to time: 9:12:00"]

test "a dropout before someone is on time is told of in that one remark" {
  expect remarks("9:00 Al joined\n9:09:50 Al left\n9:10:20 Al rejoined")
    == ["On time, from 9:10:20 (after a dropout)"]
  brief =
    "9:00 Al joined the lobby\n9:10:10 Al left\n9:10:10 Al joined the lobby\n9:10:35 Al admitted"
  expect remarks(brief) == ["On time, from 9:10:35 (after a dropout)"]
  expect remarks("9:10:20 Al joined\n9:10:30 Al left\n9:10:40 Al rejoined")
    == ["On time, from 9:10:20", "1 dropout, 10s: 9:10:30–9:10:40"]
}

type Minutes = Int where 0 <= it <= 2

test "the remarks give the time of each dropout during the case, unless another device stayed on" (
  drops: List<(Minutes, Minutes)>,
  has_phone: Bool,
) {
  var log_text = "9:00 Al joined", now = 0, times = List<Text>()
  if has_phone { log_text.add("\n9:00 Al's iPhone joined") }
  for (before, gap) in drops.first_items(3) {
    now += before + 1
    log_text.add("\n9:{10 + now} Al left\n9:{10 + now + gap} Al rejoined")
    if now < 10 { times.push("9:{10 + now}:00") }
    now += gap
  }

  shown = remarks(log_text).join("\n")
  expect if has_phone or times.is_empty() {
    shown.is_empty()
  } else {
    times.all(it => shown.contains(it))
  }
}

test "an unidentified caller who was kept waiting is pointed out" {
  expect unidentified_warning(sheet_for("9:00 iPad joined\n9:18 Pixel joined the lobby").0)
    == "Not yet identified: “iPad” and “Pixel” (2m 00s in the waiting room). Nobody is marked absent until that's settled."
  expect unidentified_warning(sheet_for("9:00 iPad joined\n9:00 Al joined").0)
    == "Not yet identified: “iPad”."
}

test "someone who waits for their own case isn't an onlooker at this one" {
  (how, expected) = each(("joined", 1), ("joined the lobby", 0))
  (sheet, callers, people) = sheet_for("9:00 Al joined\n9:00 Bo {how}")
  expect onlookers(sheet.case, people, callers) == List.filled(expected, "Bo")
}

// The first two are called, and the rest are slips for them.
table Number      | text: Str {
  first           | "26-CV-0113"
  second          | "26-SC-0348"
  swapped_digits  | "26-CV-0131"
  swapped_letters | "26-CS-0348"
  short           | "26-CV-113"
}

// Everything after a person's first case is set off by a semicolon, or by a comma like their phone.
data Listing { first: Number, others: List<Number>, has_commas: Bool }

type Few = Int where 0 <= it <= 3

test "every sheet tells of each listed case that has none, and of each line that was set aside" (
  listings: List<Listing>,
  calls_aside: Few,
  list_aside: Few,
) {
  var list = "# Cy\n".repeat(list_aside)
  for i, listing in listings.first_items(4) {
    numbers = ([listing.first] + listing.others.first_items(2)).map(it => it.text)
    list.add(
      "Al {i}, Witness, {numbers.join(if listing.has_commas { ", " } else { "; " })}, 555-010-4477, iPad 2\n"
    )
  }

  calls = "9:10-9:20 26-CV-0113\n9:20-9:30 26-SC-0348" + "\n# Recess".repeat(calls_aside)
  session = Session(read_log("9:00 Meeting started\n10:00 Meeting ended"), calls, list)
  sheets = session.sheets([], 120)
  expect sheets.size == 2
  for sheet in sheets {
    words = cautions(sheet).map(it => it.text).join(" ")
    for number in Number.all {
      is_uncalled = list.contains(number.text) and not calls.contains(number.text)
      expect words.split_text(number.text).list().size - 1 == if is_uncalled { 1 } else { 0 }
    }

    counts = words.replace(" lines", "").replace(" line", "")
    for (count, text) in [(calls_aside, "of the calls"), (list_aside, "of the list")] {
      expect if count == 0 { not words.contains(text) } else { counts.contains("{count} {text}") }
    }

    expect not words.contains("555") and not words.contains("iPad")
    expect sheet.appearances.all(it => it.status == :absent)
  }
}

test move_text {
  -480 => "The log's times were moved back 8 hours, wherever they were marked as UTC."
  61   => "The log's times were moved forward 1 hour 1 minute, wherever they were marked as UTC."
  -30  => "The log's times were moved back 30 minutes, wherever they were marked as UTC."
  0    => "The log's times weren't moved, since the court's clock is 0 hours from UTC."
}

test "a dropout too brief to time stays in the remarks beside an entry, and a leave isn't one" {
  log = read_log(
    "9:00 Al joined\n9:12 Al left\n9:12 Al rejoined\n9:15 Al left\n10:00 Meeting ended"
  )
  session = Session(log, "9:10-9:20 A", "Al")
  callers = callers_of(session)
  entry = Entry { person_id: "al", name: "Al", extent: :all_cases }
  expect remarks_on(
    session.sheets(callers, 120, paperwork: Paperwork { entries: [entry] })[0].appearances[0],
    callers,
  )
    == [
      "In the courtroom, as entered by the clerk, 10m 00s: 9:10:00–9:20:00",
      "1 dropout too brief for the log to time: 9:12:00",
    ]
}

expect covered_text(Covered { waiting: 61, dropout: 5 })
  == " for 1m 01s that the log has in the waiting room. The entry also covers 5s of dropout."
