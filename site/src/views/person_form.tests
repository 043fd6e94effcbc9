import test_tabs { BrowserTab, css }
import ./steps {
  absent, add_person, figures, five_people, four_people, go, open_lines, open_morning, present,
  record, sign, standings, unresolved,
}

with test_tabs

fn list(tab: BrowserTab) -> Text {
  go(tab, "Paste")
  tab.value("Expected participants")
}

test "someone who is added from a caller is on the list under their whole name, and has that caller" {
  tab = open_morning(five_people, ["9:00:00 iPad joined the meeting"])
  record(tab, "Maria Ortiz")
  expect figures(tab, sheet: 0)[1..] == [present, unresolved]
  go(tab, "Identify")
  tab.click("iPad is someone new")
  add_person(tab, "Owen Pike, Jr.", "Counsel", case: "26-CV-0113")
  expect list(tab) == "{five_people}\n\"Owen Pike, Jr.\", Counsel, 26-CV-0113"
  go(tab, "Sheets")
  expect tab.texts(css("#sheet-0 .who b"))[4] == "Owen Pike, Jr."
  expect tab.texts(css(".devices")) == ["As “iPad”"]
  expect figures(tab, sheet: 0)[2..] == [absent, present]
  expect figures(tab, sheet: 1).size == 2
  sign(tab, "26-CV-0113")
  expect standings(tab) == ["Checked by T. Brooks", "Draft"]
}

test "someone who is added from a sheet is in that case, and absent until they're recorded" {
  tab = open_morning(five_people, [])
  tab.click("Add a person to 26-CV-0127")
  add_person(tab, "Linh Nguyen", "Witness")
  expect figures(tab, sheet: 0).size == 3 and figures(tab, sheet: 1)[2] == absent
  tab.click("Linh Nguyen in the courtroom, 26-CV-0127")
  tab.click("Record")
  expect figures(tab, sheet: 1)[2] == present
  expect list(tab) == "{five_people}\nLinh Nguyen, Witness, 26-CV-0127"
}

test "a blank name or no case is refused, and a name that's on the list is pointed out" {
  tab = open_morning(five_people, ["9:00:00 iPad joined the meeting"])
  go(tab, "Identify")
  tab.click("iPad is someone new")
  add_person(tab, "alma reyes", "Witness")
  expect tab.texts(css(".refusal")) == ["Choose at least one case."]
  expect tab.has_text(css(".namesake"), "Alma Reyes is already on the list")
  add_person(tab, " ", "Witness", case: "26-CV-0113")
  expect tab.texts(css(".refusal")) == ["Give the person's name."]
  tab.click("Close")
  expect tab.texts(css(".unknown h4")) == ["iPad"] and list(tab) == five_people
}

test "someone who is added from one of a device's connections is only given that one" {
  tab = open_morning(five_people, ["9:00 iPad joined", "9:10 iPad left", "9:15 iPad joined"])
  go(tab, "Identify")
  tab.click("Decide its 2 connections separately")
  tab.click("iPad, connection 2 is someone new")
  add_person(tab, "Owen Pike", "", case: "26-CV-0113")
  expect figures(tab, sheet: 0)[2..] == [unresolved, "Present in part, 5m 00s"]
}

test "someone who is already on the list gains the role and the case" {
  tab = open_morning(four_people, ["9:00:00 Alma Reyes joined the meeting"])
  tab.click("Add a person to 26-CV-0127")
  add_person(tab, "alma reyes", "Interpreter")
  expect figures(tab) == [absent, present, present, absent]
  expect tab.texts(css(".who b"))[2..5] == ["Alma Reyes", "Amara Okafor", "Alma Reyes"]
  expect tab.texts(css(".who small"))[2..5] == ["Witness", "Judge", "Interpreter"]
  expect open_lines(tab).is_empty()
  expect tab.texts(css(".finding p")) == [
    "Line 5: alma reyes is listed above too. If these are two people, give them different names.",
  ]
}
