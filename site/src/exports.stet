// The sheets as text to paste into the minutes, and as a spreadsheet.
import csv
import ./rules/clock { length_text }
import ./rules/linking { Caller }
import ./rules/sheet { Appearance, Sheet }
import ./wording { calls_text, cautions, devices_of, remarks_on }

pub fn minute_entry(sheet: Sheet, title: Str, callers: [Caller]) -> Text {
  heading: List<Text> = [
    "DRAFT APPEARANCES",
    title.trim(),
    "Case {sheet.case.number} {sheet.case.title}".trim(),
    "Heard {calls_text(sheet.case)}",
  ]

  paragraphs: List<List<Text>> = [
    heading.filter(line => not line.is_empty()),
    sheet.appearances.flat_map(appearance => lines_for(appearance, sheet, callers)),
    cautions(sheet).map(it => it.text),
  ]

  paragraphs.filter(it => not it.is_empty()).map(it => it.join("\n")).join("\n\n")
}

fn lines_for(appearance: Appearance, sheet: Sheet, callers: [Caller]) -> List<Text> {
  role = appearance.person.role_at(sheet.case)
  who = if role.is_empty() { appearance.person.name } else { "{appearance.person.name}, {role}" }
  seconds = appearance.tally.attending
  attended = if seconds > 0 { ", attended {length_text(seconds)}" } else { "" }
  ["{who}: {appearance.status.label}{attended}"]
    + remarks_on(appearance, callers).map(remark => "  {remark}")
}

const headings: List<Text> = [
  "Case", "Title", "Heard", "Participant", "Role", "Appearance (draft)", "Seconds attended",
  "Seconds in waiting room", "Seconds in dropouts", "Seconds not connected", "Devices", "Remarks",
  "Cautions", "Seconds in courtroom",
]

pub fn spreadsheet(sheets: [Sheet], callers: [Caller]) -> Text {
  var writer = csv.Writer.for_people(',', [:words, :words, :words])
  writer.write_row(headings)
  for sheet in sheets {
    case = sheet.case
    caution_text = cautions(sheet).map(it => it.text).join(" ")

    // A case with nobody on the list has no other row for its cautions.
    if sheet.appearances.is_empty() and not caution_text.is_empty() {
      writer.write_row(headings.map(heading => match heading {
        "Case" => case.number
        "Title" => case.title
        "Heard" => calls_text(case)
        "Cautions" => caution_text
        else => ""
      }))
    }

    for appearance in sheet.appearances {
      (person, tally) = (appearance.person, appearance.tally)
      writer.write_row([
        case.number,
        case.title,
        calls_text(case),
        person.name,
        person.role_at(case),
        appearance.status.label,
        "{tally.attending}",
        "{tally.waiting}",
        "{tally.dropout}",
        "{tally.away}",
        devices_of(person, case, callers).join("; "),
        remarks_on(appearance, callers).join("; "),
        caution_text,
        "{tally.courtroom}",
      ])
    }
  }

  // Excel needs the mark to read accents.
  "\u{feff}{writer.take_text()}"
}
