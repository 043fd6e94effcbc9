// The example in README.md can be pasted as it's shown, and gives the sheet that it shows.
import test_tabs
import ./steps { copied_sheet, figures_of, go, open_lines, open_with, rule_out, unresolved }

with test_tabs

const readme: Str = embed "../../../README.md"

test "the example in README.md gives the sheet that it shows" {
  [_, log, _, calls, _, list, _, sheet, _] =
    readme.split_text("```").map(it => Text(it.trim())) else panic("it has four blocks")
  tab = open_with(log, calls, list)
  expect open_lines(tab).is_empty() and figures_of(tab, "Robert Baptiste") == unresolved
  rule_out(tab, "iPad")
  go(tab, "Sheets")
  expect copied_sheet(tab, "26-CV-0113") == sheet
}
