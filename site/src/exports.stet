// The sheets as text to paste into the minutes, and as a spreadsheet.
import csv
import ./paper { Paper, Row }
import ./rules/clock { length_text }

pub fn minute_entry(paper: Paper) -> Text {
  heading: List<Text> = [
    "DRAFT APPEARANCES",
    paper.heading,
    "Case {paper.number} {paper.title}".trim(),
    "Heard {paper.heard}",
  ]

  paragraphs: List<List<Text>> = [
    heading.filter(line => not line.is_empty()),
    paper.rows.flat_map(row => lines_for(row)),
    paper.cautions.map(it => it.text),
  ]

  paragraphs.filter(it => not it.is_empty()).map(it => it.join("\n")).join("\n\n")
}

fn lines_for(row: Row) -> List<Text> {
  who = if row.role.is_empty() { row.name } else { "{row.name}, {row.role}" }
  seconds = row.tally.attending
  attended = if seconds > 0 { ", attended {length_text(seconds)}" } else { "" }
  var lines = ["{who}: {row.status.label}{attended}"] + row.remarks.map(remark => "  {remark}")
  if not row.note.is_empty() { lines.push("  Note: {row.note}") }
  lines
}

const headings: List<Text> = [
  "Case", "Title", "Heard", "Participant", "Role", "Appearance (draft)", "Seconds attended",
  "Seconds in waiting room", "Seconds in dropouts", "Seconds not connected", "Devices", "Remarks",
  "Cautions", "Seconds in courtroom", "Note",
]

// A spreadsheet mustn't take these for numbers or dates.
table format_for(heading: Str) -> csv.ColumnFormat {
  "Case" or "Title" or "Heard" or "Note" => :words
  else                                   => :general
}

pub fn spreadsheet(papers: [Paper]) -> Text {
  var writer = csv.Writer.for_people(',', headings.map(heading => format_for(heading)))
  writer.write_row(headings)
  for paper in papers {
    caution_text = paper.cautions.map(it => it.text).join(" ")

    // A case with nobody on the list has no other row for its cautions.
    if paper.rows.is_empty() and not caution_text.is_empty() {
      writer.write_row(headings.map(heading => match heading {
        "Case" => paper.number
        "Title" => paper.title
        "Heard" => paper.heard
        "Cautions" => caution_text
        else => ""
      }))
    }

    for row in paper.rows {
      tally = row.tally
      writer.write_row([
        paper.number,
        paper.title,
        paper.heard,
        row.name,
        row.role,
        row.status.label,
        "{tally.attending}",
        "{tally.waiting}",
        "{tally.dropout}",
        "{tally.away}",
        row.devices.join("; "),
        row.remarks.join("; "),
        caution_text,
        "{tally.courtroom}",
        row.note,
      ])
    }
  }

  // Excel needs the mark to read accents.
  "\u{feff}{writer.take_text()}"
}
