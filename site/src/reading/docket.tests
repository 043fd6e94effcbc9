const ten_o_clock = 36_000

fn outline(text: Str) -> List<Text> {
  read_docket(text, ten_o_clock).cases.map(case => {
    "{case.number}|{case.title}|{case.calls.map(call => call.text()).join(" ")}"
  })
}

fn findings(text: Str) -> List<Text> {
  read_docket(text, ten_o_clock).findings.map(it => "{it.line} {it.severity.name}: {it.message}")
}

test "a call can be written in several ways" {
  line = each(
    "9:05-9:20, CV-1, Acme, Inc. v. Li",
    "9:05 AM – 9:20 AM CV-1 Acme, Inc. v. Li",
    "09:05:00\t09:20:00\tCV-1\tAcme, Inc. v. Li",
    "9:05 to 9:20 | CV-1 - Acme, Inc. v. Li",
    "Start,End,Case,Title\n9:05,9:20,CV-1,\"Acme, Inc. v. Li\"",
  )

  expect outline(line) == ["CV-1|Acme, Inc. v. Li|9:05:00–9:20:00"]
  expect findings(line).is_empty()
}

test "a number and a title read back, however they're put together" {
  number =
    each("A", "113", "26-CV-0113", "2026 CV 113", "2026 CV 113A", "CR 26-113", "Case No. 115")
  title = each("", "Hale v. Ortiz", "Li vs 3M", "Li v. Studio 54, LLC", "In re Unit 4")
  between = each(", ", "\t", " | ", " - ", " ")
  line = ["9:05-9:20", number, title].filter(it => not it.is_empty()).join(between)
  expect outline(line) == ["{number}|{title}|9:05:00–9:20:00"]
}

expect outline("9:05-9:20 26-CV-0113 12 Main LLC v. Li")
  == ["26-CV-0113|12 Main LLC v. Li|9:05:00–9:20:00"]

expect outline("9:05-9:20, 2026 CV 113, Li") == ["2026 CV 113|Li|9:05:00–9:20:00"]
expect outline("7:00-7:30 PM A") == ["A||19:00:00–19:30:00"]
expect outline("11:50-12:10 PM A") == ["A||11:50:00–12:10:00"]

test "a call with no end runs to the next later call, or to the end of the log" {
  expect outline("9:30 C\n9:00 A\n9:00 B")
    == ["A||9:00:00–9:30:00", "B||9:00:00–9:30:00", "C||9:30:00–10:00:00"]
}

test "a case that's called again has both calls" {
  expect outline("9:00 CV-1\n9:10 B\n9:40-9:45 cv-1 Li")
    == ["CV-1|Li|9:00:00–9:10:00 9:40:00–9:45:00", "B||9:10:00–9:40:00"]
}

test "each mistake is reported on its own line" {
  text = "9:00-9:20 A\n9:10-9:15 B\nlater C\n9:30-9:30 D\n9:40\n9:45-9:5 E\n10:00 F"
  expect findings(text) == [
    "1 note: This runs past the next call, at 9:10:00.",
    "3 unread: Begin with the time, as in “9:05-9:20, 26-CV-0113”.",
    "4 unread: This call has to end after it starts.",
    "5 unread: Put the case number after the time.",
    "6 unread: “9:5” isn't a time or a case number.",
    "7 unread: This call needs an end time, since the log stops before it ends.",
  ]
}

expect findings("Li v. Roe") == ["1 unread: Begin with the time, as in “9:05-9:20, 26-CV-0113”."]

fn span_between(from: Str, until: Str) -> Text {
  span = read_span(from, until, "2027/1/8") catch e { return e.reason }
  span.text()
}

test span_between {
  " 9:05", "9:20:30 "      => "9:05:00–9:20:30"
  "11:50", "1:30"          => "11:50:00–13:30:00"
  "7:00", "7:30\u{202f}PM" => "19:00:00–19:30:00"
  "1/8/27 9:05", "9:20"    => "9:05:00–9:20:00"
  "1/9/27 9:05", "9:20"    => "“1/9/27 9:05” is from another day than the log."
  "9:12", "9:12"           => "The end has to be after the start."
  "9:12", "9:11"           => "The end has to be after the start."
  "9:05", ""               => "Write each time as in the calls, such as 9:05 or 1:30 PM."
  "9:05-9:10", "9:20"      => "Write each time as in the calls, such as 9:05 or 1:30 PM."
}
