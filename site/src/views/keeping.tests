// How long the clerk's entries, notes and signatures last, and what an edit does to them.
import test_tabs { css }
import ./steps {
  figures, five_people, go, open_lines, open_two_cases, record, retype, set_note, sign, standings,
  two_calls,
}

with test_tabs

const renamed = five_people.replace("Maria Ortiz", "Maria Vega")
const marias_entry = "entry that puts Maria Ortiz in the courtroom for the whole of 26-CV-0113"

test "an entry that loses its row is an open line, until the row is back or it's removed" {
  set_time_limit(120s)
  tab = open_two_cases([])
  record(tab, "Maria Ortiz")
  retype(tab, "Expected participants", renamed)
  expect figures(tab, 0) + figures(tab, 1) == List.filled(5, "Unresolved, 0s")
  sign(tab, "26-CV-0113")
  sign(tab, "26-CV-0127")
  expect standings(tab) == ["Draft", "Draft"] and tab.count(css(".refusal")) == 2
  expect open_lines(tab)
    == ["Your {marias_entry} has lost its row. Mend the list or the calls, or remove it."]
  expect tab.texts(css(".to-do")) == ["1 to check"]
  retype(tab, "Expected participants", five_people)
  expect figures(tab, 0) == ["Absent, 0s", "Present, 15m 00s", "Absent, 0s"]
  go(tab, "Paste")
  tab.type("Expected participants", renamed)
  tab.click("Remove the {marias_entry}")
  go(tab, "Sheets")
  expect figures(tab, 0) + figures(tab, 1) == List.filled(5, "Absent, 0s")
}

test "so is a note, though its person is still on another sheet" {
  set_time_limit(120s)
  tab = open_two_cases([])
  set_note(tab, "Dana Whitfield", "Excused")
  retype(tab, "Case calls", two_calls.replace("0113", "0131"))
  expect figures(tab, 1) == List.filled(2, "Unresolved, 0s")
  expect open_lines(tab).size == 1
  tab.click("Remove the note “Excused” on Dana Whitfield in 26-CV-0113")
  retype(tab, "Case calls", two_calls)
  expect figures(tab, 1) == List.filled(2, "Absent, 0s") and tab.count(css(".note")) == 0
}
