// The sheets as text to paste into the minutes, and as a spreadsheet.
import csv
import ./paper { Paper, Row }
import ./rules/clock { length_text }
import ./signing { Signatures, cautions_on }

pub fn minute_entry(paper: Paper, signatures: Signatures) -> Text {
  standing = signatures.standing_of(paper)
  heading: List<Text> = [
    if standing is :signed(_) { "APPEARANCES" } else { "DRAFT APPEARANCES" },
    paper.heading,
    "Case {paper.number} {paper.title}".trim(),
    "Heard {paper.heard}",
  ]

  paragraphs: List<List<Text>> = [
    heading.filter(line => not line.is_empty()),
    paper.rows.flat_map(row => lines_for(row)),
    cautions_on(paper, standing).map(it => it.text),
    if standing is :signed(by) { ["Checked by {by}"] } else { [] },
  ]

  paragraphs.filter(it => not it.is_empty()).map(it => it.join("\n")).join("\n\n")
}

fn lines_for(row: Row) -> List<Text> {
  who = if row.role.is_empty() { row.name } else { "{row.name}, {row.role}" }
  seconds = row.tally.attending
  attended = if seconds > 0 { ", attended {length_text(seconds)}" } else { "" }
  var lines = ["{who}: {row.status.label}{attended}"] + row.remarks.map(remark => "  {remark}")
  if not row.note.is_empty() { lines.push("  Note: {row.note}") }
  lines
}

const headings: List<Text> = [
  "Case", "Title", "Heard", "Participant", "Role", "Appearance (draft)", "Seconds attended",
  "Seconds in waiting room", "Seconds in dropouts", "Seconds not connected", "Devices", "Remarks",
  "Cautions", "Seconds in courtroom", "Note", "Checked by",
]

// A spreadsheet mustn't take these for numbers or dates.
table format_for(heading: Str) -> csv.ColumnFormat {
  "Case" or "Title" or "Heard" or "Note" or "Checked by" => :words
  else => :general
}

pub fn spreadsheet(papers: [Paper], signatures: Signatures) -> Text {
  var writer = csv.Writer.for_people(',', headings.map(heading => format_for(heading)))
  writer.write_row(headings)
  for paper in papers {
    standing = signatures.standing_of(paper)
    checked_by = standing.signer() else ""
    caution_text = cautions_on(paper, standing).map(it => it.text).join(" ")

    // A case with nobody on the list has no other row for its cautions, or its signature.
    if paper.rows.is_empty() and not (caution_text.is_empty() and checked_by.is_empty()) {
      writer.write_row(headings.map(heading => match heading {
        "Case" => paper.number
        "Title" => paper.title
        "Heard" => paper.heard
        "Cautions" => caution_text
        "Checked by" => checked_by
        else => ""
      }))
    }

    for row in paper.rows {
      tally = row.tally
      writer.write_row([
        paper.number,
        paper.title,
        paper.heard,
        row.name,
        row.role,
        row.status.label,
        "{tally.attending}",
        "{tally.waiting}",
        "{tally.dropout}",
        "{tally.away}",
        row.devices.join("; "),
        row.remarks.join("; "),
        caution_text,
        "{tally.courtroom}",
        row.note,
        checked_by,
      ])
    }
  }

  // Excel needs the mark to read accents.
  "\u{feff}{writer.take_text()}"
}
