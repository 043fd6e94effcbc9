// Whether a log covers enough of a call for anyone to be absent from it.
import test_tabs { BrowserTab, css }
import ./steps { absent, figures, one_call, open_with, three_people, unresolved, verdicts }

with test_tabs

test "nobody is absent from a case that the log doesn't cover, and the sheet says why" {
  log = each(
    "9:20:00 Al joined\n9:40 Al left",
    "8:30 Al joined\n9:00 Meeting ended\n9:30 Meeting started\n9:30 Al joined\n9:40 Al left",
  )

  tab = open_with(log, "9:05-9:20 A\n9:30-9:40 B", "Al, Judge, all\nBo, Witness, all")
  expect verdicts(tab, sheet: 0) == ["Unresolved", "Unresolved"]
  expect verdicts(tab, sheet: 1) == ["Present", "Absent"]
  expect tab.texts(css(".notice p"))
    == ["Nobody is marked absent, since the log doesn't cover a time when this case was called."]
}

fn open_until(end: Str) -> BrowserTab {
  open_with("8:55:00 Amara Okafor joined the meeting\n{end} Meeting ended", one_call, three_people)
}

test "nobody is absent if the meeting ended before the call's last two minutes" {
  tab = open_until(each("9:05:10", "9:18:00"))
  expect figures(tab, sheet: 0) == [unresolved, unresolved]
  expect tab.texts(css(".notice p")) == [
    "Nobody is marked absent, since the log's meeting wasn't running in the last two minutes of a call of this case.",
  ]
}

test "a meeting that runs a second into those two minutes allows an absence" {
  tab = open_until("9:18:01")
  expect figures(tab, sheet: 0) == [absent, absent]
  expect tab.count(css(".notice")) == 0
}
