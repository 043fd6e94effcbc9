import test_tabs { css }
import ./steps { absent, copied_sheet, csv_columns, figures, five_people, open_morning, set_note }

with test_tabs

test "a note is on one row of one sheet, in every form, and changes no status" {
  tab = open_morning(five_people, [])
  note = `Excused, said "ill"`
  set_note(tab, "Dana Whitfield", " {note} ")
  set_note(tab, "Alma Reyes", "=1+1")
  expect figures(tab, sheet: 0) == List.filled(3, absent)
  expect copied_sheet(tab, "26-CV-0113").contains("Counsel: Absent\n  Note: {note}\nMaria")
  expect csv_columns(tab, ["Note"]) == ["", note, "", "'=1+1", "", "", ""]
  tab.set_printing(true)
  expect tab.texts(css(".note")) == ["Note: {note}", "Note: =1+1"]
}

test "a note can be edited, left as it was, or cleared" {
  tab = open_morning(five_people, [])
  set_note(tab, "Alma Reyes", "Late")
  set_note(tab, "Alma Reyes", "Excused")
  tab.click("Note on Alma Reyes, 26-CV-0113")
  expect tab.value("Note") == "Excused"
  tab.type("Note", "Ill")
  tab.click("Close")
  expect tab.texts(css(".note")) == ["Note: Excused"]
  set_note(tab, "Alma Reyes", " ")
  expect tab.count(css(".note")) == 0
}

test "printing with a form open prints the sheets" {
  tab = open_morning(five_people, [])
  tab.click("Note on Alma Reyes, 26-CV-0113")
  expect tab.is_visible("Save")
  tab.set_printing(true)
  expect not tab.is_visible("Save") and tab.is_visible(css("#sheet-0 .signature"))
}
