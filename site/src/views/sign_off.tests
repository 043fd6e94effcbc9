import test_tabs { css, open_tab }
import ./steps {
  copied_sheet, csv_columns, five_people, go, morning_log, open_morning, open_with, record, retype,
  set_note, sign, standings,
}

with test_tabs

const maria_joins = "9:00:00 Maria Ortiz joined the meeting"
const changed = "This sheet has changed since it was signed."

test "a signed sheet says who checked it, and isn't a draft, in every form" {
  tab = open_morning(five_people, [maria_joins])
  set_note(tab, "Alma Reyes", `Excused, said "ill"`)
  sign(tab, "26-CV-0113")
  sign(tab, "26-CV-0127")
  tab.reload()
  go(tab, "Sheets")
  expect tab.texts(css(".index .signed")) == ["Signed", "Signed"]
  for is_printing in [true, false] {
    tab.set_printing(is_printing)
    expect standings(tab) == ["Checked by T. Brooks", "Checked by T. Brooks"]
    expect not tab.texts(css(".sheet")).any(it => it.lower_ascii().contains("draft"))
    expect tab.is_visible("Withdraw the signature from 26-CV-0113") != is_printing
  }

  expect copied_sheet(tab, "26-CV-0113") == """
    APPEARANCES
    Case 26-CV-0113
    Heard 9:05–9:20

    Amara Okafor, Judge: Present, attended 15m 00s
    Dana Whitfield, Counsel: Absent
    Maria Ortiz, Defendant: Present, attended 15m 00s
    Alma Reyes, Witness: Absent
      Note: Excused, said "ill"

    Checked by T. Brooks
    """
  expect csv_columns(tab, ["Note", "Checked by"]) == List<Text>.filled_by(7, i => if i == 3 {
    `Excused, said "ill"|T. Brooks`
  } else {
    "|T. Brooks"
  })
}

test "a sheet that changes is a draft that says so, until it reads as before" {
  set_time_limit(120s)
  tab = open_morning(five_people, [maria_joins])
  set_note(tab, "Alma Reyes", "Excused")
  sign(tab, "26-CV-0113")
  sign(tab, "26-CV-0127")
  steps_out = [maria_joins, "9:18:00 Maria Ortiz left", "9:24:00 Maria Ortiz joined the meeting"]
  retype(tab, "Connection log", morning_log(steps_out))
  tab.set_printing(true)
  expect standings(tab) == ["Draft", "Checked by T. Brooks"] and tab.is_visible(changed)
  expect not tab.is_visible("Sign 26-CV-0113")
  tab.set_printing(false)
  expect tab.texts(css(".index .signed, .index .changed")) == ["Changed since signed", "Signed"]
  text = copied_sheet(tab, "26-CV-0113")
  expect text.starts_with("DRAFT") and text.ends_with(changed) and not text.contains("Brooks")
  expect csv_columns(tab, ["Cautions", "Checked by"])
    == List.filled(4, "{changed}|") + List.filled(3, "|T. Brooks")
  retype(tab, "Connection log", morning_log([maria_joins]))
  expect standings(tab) == List.filled(2, "Checked by T. Brooks") and not tab.is_visible(changed)
  set_note(tab, "Alma Reyes", "Not excused")
  expect standings(tab) == ["Draft", "Checked by T. Brooks"] and tab.is_visible(changed)
}

test "a name that drops off “Also in the hearing” makes a draft, until it's back" {
  set_time_limit(120s)
  tab = open_morning(five_people, [maria_joins])
  sign(tab, "26-CV-0127")
  expect tab.texts(css(".onlookers")) == ["Also in the hearing: Maria Ortiz"]
  retype(tab, "Connection log", morning_log([maria_joins, "9:18:00 Maria Ortiz left"]))
  for is_printing in [true, false] {
    tab.set_printing(is_printing)
    expect standings(tab)[1] == "Draft" and tab.texts(css("#sheet-1 .notice p")) == [changed]
    expect not tab.has_text(css("#sheet-1"), "Maria")
  }

  expect copied_sheet(tab, "26-CV-0127").ends_with(changed)
  expect csv_columns(tab, ["Cautions", "Checked by"])[4..] == List.filled(3, "{changed}|")
  retype(tab, "Connection log", morning_log([maria_joins]))
  expect standings(tab)[1] == "Checked by T. Brooks" and not tab.is_visible(changed)
  expect tab.texts(css(".onlookers")) == ["Also in the hearing: Maria Ortiz"]
}

test "a changed sheet can be signed again, and a signature withdrawn" {
  tab = open_morning(five_people, [])
  tab.type("Your name, to sign 26-CV-0113", "T. Brooks")
  tab.double_click("Sign 26-CV-0113")
  record(tab, "Maria Ortiz")
  expect tab.is_visible(changed)
  sign(tab, "26-CV-0113", name: " R. Cole ")
  expect standings(tab) == ["Checked by R. Cole", "Draft"]
  tab.click("Withdraw the signature from 26-CV-0113")
  expect standings(tab) == ["Draft", "Draft"] and not tab.is_visible(changed)
}

test "the heading, the legend, a device's name and someone new in the hearing all change what's signed" {
  set_time_limit(120s)
  tab = open_morning(five_people, [maria_joins])
  sign(tab, "26-CV-0113")
  log = morning_log([maria_joins])
  for (stage, field, edited, as_before) in [
    ("Paste", "Heading for the sheets", "Department 2", ""),
    ("Timeline", "Longest short dropout", "1 minute", "2 minutes"),
    ("Paste", "Connection log", log.replace("Ortiz", "Ortiz's iPad"), log),
    ("Paste", "Connection log", "{log}\n9:10 Robert Baptiste joined the meeting", log),
  ] {
    for (text, standing) in [(edited, "Draft"), (as_before, "Checked by T. Brooks")] {
      go(tab, stage)
      tab.type(field, text)
      go(tab, "Sheets")
      expect standings(tab)[0] == standing
    }
  }
}

test "signing is refused while anyone is unresolved, and the signed sheet keeps its cautions" {
  set_time_limit(120s)
  tab = open_morning(five_people, ["9:00:00 iPad joined the meeting"])
  record(tab, "Maria Ortiz")
  sign(tab, "26-CV-0113")
  expect tab.texts(css(".refusal"))
    == ["This sheet can't be signed while Dana Whitfield and Alma Reyes are Unresolved."]
  record(tab, "Dana Whitfield")
  record(tab, "Alma Reyes")
  expect standings(tab) == ["Draft", "Draft"] and tab.count(css(".refusal")) == 0
  sign(tab, "26-CV-0113", name: " ")
  expect tab.texts(css(".refusal")) == ["Type your name to sign."]
  sign(tab, "26-CV-0113")
  expect tab.texts(css("#sheet-0 .notice p")) == ["Not yet identified: “iPad”."]
  expect copied_sheet(tab, "26-CV-0113").ends_with("“iPad”.\n\nChecked by T. Brooks")
}

test "it's refused while a line is open, though everyone is present" {
  tab = open_with("9:00 Al joined\nwhat\n9:30 Al left", "9:05-9:20 A", "Al")
  go(tab, "Sheets")
  sign(tab, "A")
  expect tab.texts(css(".refusal"))
    == ["This sheet can't be signed with 1 line still open under Paste."]
  expect tab.count(css(".checked")) == 0
}

test "a signed sheet with nobody on it has a row in the CSV" {
  tab = open_with("9:00 Meeting started\n9:30 Meeting ended", "9:05-9:20 A", "")
  go(tab, "Sheets")
  sign(tab, "A")
  expect csv_columns(tab, ["Case", "Participant", "Checked by"]) == ["A||T. Brooks"]
}

test "two tabs keep each other's work, and one's entry undoes the other's signature" {
  first = open_morning(five_people, [])
  second = open_tab("/")
  go(second, "Sheets")
  second.click("Maria Ortiz in the courtroom, 26-CV-0113")
  sign(first, "26-CV-0113")
  sign(first, "26-CV-0127")
  second.click("Record")
  for tab in [first, second] { expect standings(tab) == ["Draft", "Checked by T. Brooks"] }
}
