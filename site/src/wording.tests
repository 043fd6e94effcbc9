import ./reading/log { read_log }
import ./rules/linking { link }
import ./session { Session }

// Al's case is heard from 9:10 to 9:20. Bo has another.
fn sheet_for(log_text: Str) -> (Sheet, List<Caller>, List<Person>) {
  session = Session(read_log("{log_text}\n10:00 Meeting ended"), "9:10-9:20 A", "Al,,A\nBo,,B")
  callers = link(session.connections, session.people, session.profiles, session.matches(), Map())
  (session.sheets(callers, 120)[0], callers, session.people)
}

fn remarks(log_text: Str) -> List<Text> {
  (sheet, callers, _) = sheet_for(log_text)
  remarks_on(sheet.appearances[0], callers)
}

expect and_list(["a", "b", "c"]) == "a, b and c"
expect remarks("9:00 Al joined").is_empty()
expect remarks("9:30 Al joined") == ["Only seen outside this case, within 9:30:00–10:00:00"]

test "the remarks give the times of everything but attendance" {
  log_text = "9:11 Al joined the lobby\n9:12 Al admitted\n9:13 Al left\n9:13:20 Al joined\n9:15 Al left\n9:16 Al joined"
  expect remarks(log_text) == [
    "In the waiting room, 1m 00s: 9:11:00–9:12:00",
    "2 dropouts, 1m 20s: 9:13:00–9:13:20, 9:15:00–9:16:00",
    "Not connected, 1m 00s: 9:10:00–9:11:00",
  ]
}

expect remarks("9:00 Al joined\n9:12 Al left\n9:12 Al rejoined")
  == ["1 dropout too brief for the log to time: 9:12:00"]

type Minutes = Int where 0 <= it <= 2

test "the remarks give the time of each dropout during the case, unless another device stayed on" (
  drops: List<(Minutes, Minutes)>,
  has_phone: Bool,
) {
  var log_text = "9:00 Al joined", now = 0, times = List<Text>()
  if has_phone { log_text.add("\n9:00 Al's iPhone joined") }
  for (before, gap) in drops.first_items(3) {
    now += before + 1
    log_text.add("\n9:{10 + now} Al left\n9:{10 + now + gap} Al rejoined")
    if now < 10 { times.push("9:{10 + now}:00") }
    now += gap
  }

  shown = remarks(log_text).join("\n")
  expect if has_phone or times.is_empty() {
    shown.is_empty()
  } else {
    times.all(it => shown.contains(it))
  }
}

test "an unidentified caller who was kept waiting is pointed out" {
  expect unidentified_warning(sheet_for("9:00 iPad joined\n9:18 Pixel joined the lobby").0)
    == "Not yet identified: “iPad” and “Pixel” (2m 00s in the waiting room). Nobody is marked absent until that's settled."
  expect unidentified_warning(sheet_for("9:00 iPad joined\n9:00 Al joined").0)
    == "Not yet identified: “iPad”."
}

test "someone who waits for their own case isn't an onlooker at this one" {
  (how, expected) = each(("joined", 1), ("joined the lobby", 0))
  (sheet, callers, people) = sheet_for("9:00 Al joined\n9:00 Bo {how}")
  expect onlookers(sheet.case, people, callers) == List.filled(expected, "Bo")
}
