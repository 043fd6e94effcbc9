// From the pasted calls to the sheets, for case numbers that are easily cut short.
import test_tabs { BrowserTab, css }
import ./steps { open_morning }

with test_tabs

fn open_calls(calls: Str, marias: Str, roberts: Str) -> BrowserTab {
  list = "Amara Okafor, Judge, all\nMaria Ortiz, Defendant, {marias}\nRobert Baptiste, Defendant, {roberts}"
  open_morning(list, [], calls: calls)
}

// Returns each sheet's heading and its people.
fn sheets(tab: BrowserTab) -> List<Text> {
  List.filled_by(tab.count(css(".sheet")), i => {
    (tab.texts(css("#sheet-{i} hgroup > *")) + tab.texts(css("#sheet-{i} .who b"))).join("|")
  })
}

test "cases that differ in a last letter have a sheet each" {
  calls = "9:05-9:20, 26-CR-0113 A, State v. Ortiz\n9:25-9:40, 26-CR-0113 B, State v. Baptiste"
  expect sheets(open_calls(calls, "26-CR-0113 A", "26-CR-0113 B")) == [
    "State v. Ortiz|Case 26-CR-0113 A · Heard 9:05–9:20|Amara Okafor|Maria Ortiz",
    "State v. Baptiste|Case 26-CR-0113 B · Heard 9:25–9:40|Amara Okafor|Robert Baptiste",
  ]
}

test "so do those with no titles" {
  calls = "9:05-9:20, 2026 CF 113 A\n9:25-9:40, 2026 CF 113 B"
  expect sheets(open_calls(calls, "2026 CF 113 A", "2026 CF 113 B")) == [
    "2026 CF 113 A|Case 2026 CF 113 A · Heard 9:05–9:20|Amara Okafor|Maria Ortiz",
    "2026 CF 113 B|Case 2026 CF 113 B · Heard 9:25–9:40|Amara Okafor|Robert Baptiste",
  ]
}

test "a number with a colon isn't a time" {
  calls = "9:05-9:20, 2:26-cv-00113\n9:25, 2:26-cv-00127"
  expect sheets(open_calls(calls, "2:26-cv-00113", "2:26-cv-00127")) == [
    "2:26-cv-00113|Case 2:26-cv-00113 · Heard 9:05–9:20|Amara Okafor|Maria Ortiz",
    "2:26-cv-00127|Case 2:26-cv-00127 · Heard 9:25–10:00|Amara Okafor|Robert Baptiste",
  ]
}
