// What ruling a caller out does, and when that lapses.
import test_tabs { BrowserTab, css }
import ./steps {
  absent, figures, five_people, four_people, go, one_call, open_example, open_morning, open_with,
  present, relist, rule_out, three_people, unresolved, verdicts,
}

with test_tabs

test "ruling a caller out allows an absence, and taking that back withdraws it" {
  tab = open_example()
  for expected in ["Absent", "Unresolved"] {
    go(tab, "Identify")
    tab.click("Call-in User_3 is not a participant")
    expect verdicts(tab, sheet: 3)[2] == expected
  }
}

test "a double click rules a caller out, and doesn't take that back" {
  tab = open_with("9:00 iPad joined\n9:30 iPad left", "9:00-9:30 A", "Al")
  go(tab, "Identify")
  tab.double_click("iPad is not a participant")
  expect tab.texts(css(".progress")) == ["1 of 1 settled"]
}

fn add_witness(tab: BrowserTab, name: Str) {
  go(tab, "Paste")
  tab.type(
    "Expected participants",
    "{tab.value("Expected participants")}\n{name}, Witness, 26-CV-0113",
  )
}

test "“Not a participant” lapses when the caller points to someone new, and can be said again" {
  set_time_limit(120s)
  tab = open_morning(three_people, ["9:00:00 Bobby's Galaxy joined the meeting"], calls: one_call)
  rule_out(tab, "Bobby's Galaxy")
  expect figures(tab, sheet: 0) == [absent, absent]
  add_witness(tab, "Linh Nguyen")
  expect figures(tab, sheet: 0) == List.filled(3, absent)
  add_witness(tab, "Robert Baptiste")
  expect figures(tab, sheet: 0) == List.filled(4, unresolved)
  go(tab, "Identify")
  expect tab.texts(css(".unknown h4")) == ["Bobby's Galaxy"]
  rule_out(tab, "Bobby's Galaxy")
  expect figures(tab, sheet: 0) == List.filled(4, absent)
  tab.reload()
  expect figures(tab, sheet: 0) == List.filled(4, absent)
}

test "it also lapses when someone who was only suggested becomes a sure match" {
  set_time_limit(120s)
  tab = open_morning(five_people, ["9:00:00 Bobby's Galaxy joined the meeting"])
  go(tab, "Identify")
  expect tab.texts(css(".suggestion b")) == ["Robert Baptiste?"]
  rule_out(tab, "Bobby's Galaxy")
  expect figures(tab, sheet: 1)[1] == absent
  relist(tab, "{five_people}, Bobby's Galaxy")
  expect figures(tab, sheet: 1)[1] == present
  rule_out(tab, "Bobby's Galaxy")
  expect figures(tab, sheet: 1)[1] == absent
}

test "a caller who is ruled out is named on the sheet of each case that they heard" {
  tab = open_morning(four_people, ["9:00:00 iPad joined the meeting", "9:22:00 iPad left"])
  rule_out(tab, "iPad")
  expect figures(tab, sheet: 0) == [absent, absent]
  expect tab.texts(css("#sheet-0 .onlookers"))
    == ["Also in the hearing: “iPad” (not a participant)"]
  expect tab.count(css("#sheet-1 .onlookers")) == 0
}
