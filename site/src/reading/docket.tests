const ten_o_clock = 36_000

fn outline(text: Str) -> List<Text> {
  read_docket(text, ten_o_clock).cases.map(case => {
    "{case.number}|{case.title}|{case.calls.map(call => call.text()).join(" ")}"
  })
}

fn findings(text: Str) -> List<Text> {
  read_docket(text, ten_o_clock).findings.map(it => "{it.line} {it.severity.name}: {it.message}")
}

test "a call can be written in several ways" {
  line = each(
    "9:05-9:20, CV-1, Acme, Inc. v. Li",
    "9:05 AM – 9:20 AM CV-1 Acme, Inc. v. Li",
    "09:05:00\t09:20:00\tCV-1\tAcme, Inc. v. Li",
    "9:05 to 9:20 | CV-1 - Acme, Inc. v. Li",
    "Start,End,Case,Title\n9:05,9:20,CV-1,\"Acme, Inc. v. Li\"",
  )

  expect outline(line) == ["CV-1|Acme, Inc. v. Li|9:05:00–9:20:00"]
  expect findings(line).is_empty()
}

test "a number and a title read back, however they're put together" {
  number =
    each("A", "113", "26-CV-0113", "2026 CV 113", "2026 CV 113A", "CR 26-113", "Case No. 115")
  title = each("", "Hale v. Ortiz", "Li vs 3M", "Li v. Studio 54, LLC", "In re Unit 4")
  between = each(", ", "\t", " | ", " - ", " ")
  line = ["9:05-9:20", number, title].filter(it => not it.is_empty()).join(between)
  expect outline(line) == ["{number}|{title}|9:05:00–9:20:00"]
}

expect outline("9:05-9:20 26-CV-0113 12 Main LLC v. Li")
  == ["26-CV-0113|12 Main LLC v. Li|9:05:00–9:20:00"]

expect outline("9:05-9:20, 2026 CV 113, Li") == ["2026 CV 113|Li|9:05:00–9:20:00"]
expect outline("7:00-7:30 PM A") == ["A||19:00:00–19:30:00"]
expect outline("11:50-12:10 PM A") == ["A||11:50:00–12:10:00"]

test "a call with no end runs to the next later call, or to the end of the log" {
  expect outline("9:30 C\n9:00 A\n9:00 B")
    == ["A||9:00:00–9:30:00", "B||9:00:00–9:30:00", "C||9:30:00–10:00:00"]
}

test "a case that's called again has both calls" {
  expect outline("9:00 CV-1\n9:10 B\n9:40-9:45 cv-1 Li")
    == ["CV-1|Li|9:00:00–9:10:00 9:40:00–9:45:00", "B||9:10:00–9:40:00"]
}

test "each mistake is reported on its own line" {
  text = "9:00-9:20 A\n9:10-9:15 B\nlater C\n9:30-9:30 D\n9:40\n9:45-9:5 E\n10:00 F"
  expect findings(text) == [
    "1 note: This runs past the next call, at 9:10:00.",
    "3 unread: Begin with the time, as in “9:05-9:20, 26-CV-0113”.",
    "4 unread: This call has to end after it starts.",
    "5 unread: Put the case number after the time.",
    "6 unread: “9:5” isn't a time or a case number.",
    "7 unread: This call needs an end time, since the log stops before it ends.",
  ]
}

expect findings("Li v. Roe") == ["1 unread: Begin with the time, as in “9:05-9:20, 26-CV-0113”."]

fn span_between(from: Str, until: Str) -> Text {
  span = read_span(from, until, "2027/1/8") catch e { return e.reason }
  span.text()
}

test span_between {
  " 9:05", "9:20:30 "      => "9:05:00–9:20:30"
  "11:50", "1:30"          => "11:50:00–13:30:00"
  "7:00", "7:30\u{202f}PM" => "19:00:00–19:30:00"
  "1/8/27 9:05", "9:20"    => "9:05:00–9:20:00"
  "1/9/27 9:05", "9:20"    => "“1/9/27 9:05” is from another day than the log."
  "9:12", "9:12"           => "The end has to be after the start."
  "9:12", "9:11"           => "The end has to be after the start."
  "9:05", ""               => "Write each time as in the calls, such as 9:05 or 1:30 PM."
  "9:05-9:10", "9:20"      => "Write each time as in the calls, such as 9:05 or 1:30 PM."
}

type Office = Int where 1 <= it <= 12
type Year = Int where 0 <= it <= 99
type Letter = Int where 0 <= it < 26

table Shape | pattern: Str {
  dashes    | "YY-CR-0113"
  spaces    | "20YY CF 113"
  federal   | "O:YY-cv-00127"
  judge     | "O:YY-CR-113-ABC"
  tight     | "O:YYcv127"
  long_year | "O:20YY-cv-127"
  no_kind   | "O:YY-00127"
}

test "a number of any shape reads back whole, and leaves the call's times alone" (
  shape: Shape,
  office: Office,
  year: Year,
  letter: Letter?,
  has_end: Bool,
) {
  number = shape.pattern.replace("O", "{office}").replace("YY", year.zero_pad(2))
    + (letter.map(it => " {Char(u8('A' + it))}") else "")
  (between, title) = (each(", ", "\t"), each("", "State v. Li"))
  (times, end) = if has_end { ("9:05-9:20", "9:20") } else { ("9:05", "10:00") }
  line = [times, number, title].filter(it => not it.is_empty()).join(between)
  expect outline(line) == ["{number}|{title}|9:05:00–{end}:00"]

  // With no time before it, it isn't a call.
  expect outline("{number}{between}{title}").is_empty()
}

test "a letter is still the title's if more of that follows, and a time is still a time" {
  expect outline("9:05-9:20 CV-1 A v. B") == ["CV-1|A v. B|9:05:00–9:20:00"]
  expect outline("9:05-9:20, CV-1, A") == ["CV-1|A|9:05:00–9:20:00"]
  times = each("9:05am-9:20am ", "9:05AM-9:20AM-", "9:05-9:20-", "9:05EST-9:20EST,", "9:05,9:20,")
  expect outline("{times}26-CV-1") == ["26-CV-1||9:05:00–9:20:00"]
}
