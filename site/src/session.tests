import ./example/example
import ./reading/log { read_log }
import ./rules/linking { link }

fn sheets_for(log_text: Str, docket_text: Str, roster_text: Str) -> List<Sheet> {
  session = Session(read_log(log_text), docket_text, roster_text)
  session.sheets(link(session.connections, session.people, session.matches(), Map()), 120)
}

fn outline(sheet: Sheet) -> List<Text> {
  sheet.appearances.map(it => {
    "{it.person.name}: {it.status.name} {it.tally.attending}/{it.tally.waiting}/{it.tally.dropout}"
  })
}

test "every line of the example is read" {
  session = Session(read_log(example.log), example.docket, example.roster)
  expect session.findings.is_empty()
  expect (session.connections.size, session.people.size, session.cases.size) == (23, 13, 5)
}

// The figures are seconds attending, waiting and in dropouts, worked out by hand from the log.
test "the example's sheets, before the clerk has decided anything" {
  expect sheets_for(example.log, example.docket, example.roster).map(outline) == [
    [
      "Amara Okafor: present 960/0/0",
      "Dana Whitfield: present 960/0/0",
      "Maria Ortiz: present_with_dropouts 813/0/147",
      "Sofía Marín: present 960/0/0",
    ],
    [
      "Amara Okafor: present 480/0/0",
      "Dana Whitfield: present 480/0/0",
      "Robert Baptiste: unresolved 0/0/0",
    ],
    [
      "Amara Okafor: present 660/0/0",
      "Linh Nguyen: stuck 0/631/29",
      "Greg Castle: present 660/0/0",
      "Alma Reyes: absent 0/0/0",
    ],
    [
      "Amara Okafor: present 600/0/0",
      "Leon Park: present_with_dropouts 567/0/33",
      "Tunde Adeyemi: unresolved 0/0/0",
    ],
    [
      "Amara Okafor: present 840/0/0",
      "Erin Doyle: present_with_dropouts 783/0/57",
      "Priya Raman: present 840/0/0",
      "Patrick Doyle: unresolved 0/0/0",
    ],
  ]
}

test "nobody is absent on the word of a log that may be missing something" {
  (log_text, doubt) = each(
    ("9:00 Al joined\n9:12 Bo appeared\n9:30 Al left", Doubt.open_lines),
    ("14:00 Al joined\n14:30 Al left", Doubt.outside_log),
    ("", Doubt.outside_log),
    ("9:00 Al joined", Doubt.log_stops_early),
  )

  [sheet] = sheets_for(log_text, "9:10-9:20 A", "Al\nBo") else panic("there's one case")
  expect sheet.doubt == doubt
  expect sheet.appearances[1].status == :unresolved
}

test "someone who never leaves is taken to have stayed" {
  expect outline(sheets_for("9:00 Al joined", "9:10-9:20 A", "Al")[0]) == ["Al: present 600/0/0"]
}

test "a log that ends when everyone has left is complete" {
  expect outline(sheets_for("9:00 Al joined\n9:19 Al left", "9:10-9:20 A", "Al\nBo")[0])
    == ["Al: partly_present 540/0/0", "Bo: absent 0/0/0"]
}
