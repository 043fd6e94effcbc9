test "blank lines and those set aside are skipped, but keep their numbers" {
  expect lines_of("one\r\n\r\n# three\n#4 phone")
    == [Line { number: 1, text: "one" }, Line { number: 4, text: "#4 phone" }]
}

test "setting a line aside twice marks it once" {
  once = set_aside("a\nb\nc", [2, 3])
  expect once == "a\n# b\n# c"
  expect set_aside(once, [2]) == once
  expect count_set_aside(once) == 2
}

expect cells_of(`Ann , "Acme, Inc.",,Bob "Bo" Li`, ',') == ["Ann", "Acme, Inc.", "", `Bob "Bo" Li`]
expect cells_of("\tLi, Bo\tx", separator_of("\tLi, Bo\tx")) == ["", "Li, Bo", "x"]
expect cells_of(`"Ann, Bob`, ',') fails Unreadable { .. }

expect add_to_line("a\r\nb\r\nc", 2, "[x]") == "a\r\nb [x]\r\nc"

expect decode([0xff, 0xfe, 'Z', 0, 0xeb, 0]) == "Zë"
expect decode("\u{feff}Zë") == "Zë"
expect decode([0x50, 0x4b, 3, 4, 0]) is none

expect cells_of(`"Li, ""Bo""", "", "a, b"`, ',') == [`Li, "Bo"`, "", "a, b"]
