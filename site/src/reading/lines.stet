// What the three readers share: the lines of a pasted text, and what there is to say about them.
import csv
import unicode

// Lines are numbered from 1, as the clerk sees them.
pub data Line { number: Size, text: Text }

// Every finding but a note is an open line.
pub type Severity =
  // The line plays no part in the record, so it has to be mended or set aside.
  | unread
  // The clerk has to say whether it's about a second device.
  | which_device
  // The clerk has to say which room it's about.
  | which_room
  // The clerk has to say how far off the court's clock is.
  | in_utc
  // This only says how a line was taken.
  | note

pub data Finding { line: Size, severity: Severity, message: Text }

// A reader fails with this to say why it can't use a line.
pub data Unreadable { reason: Text }

pub fn Line.unread(self, message: Str) -> Finding {
  Finding { line: @number, severity: :unread, message }
}

pub fn Line.note(self, message: Str) -> Finding {
  Finding { line: @number, severity: :note, message }
}

const aside_mark = "# "

// Returns the lines that aren't blank or set aside.
pub fn lines_of(text: Str) -> List<Line> {
  var lines = List<Line>()
  for index, line in text.lines() {
    // Spreadsheets put a no-break space before AM and PM.
    plain = line.replace("\u{a0}", " ").replace("\u{202f}", " ").replace("\u{feff}", "")
    if plain.starts_with(aside_mark) or unicode.words(plain).is_empty() { continue }
    lines.push(Line { number: index + 1, text: plain })
  }

  lines
}

// Returns what was typed in a field, with single plain spaces between its words and none around
// them.
pub fn on_one_line(typed: Str) -> Text { unicode.words(typed).join(" ") }

// Marks lines so that they're no longer read. They stay in the text, where the clerk can see them.
pub fn set_aside(text: Str, numbers: [Size]) -> Text {
  var marked = ""
  for index, line in text.split_inclusive('\n') {
    if numbers.has(index + 1) and not line.starts_with(aside_mark) { marked.add(aside_mark) }
    marked.add(line)
  }

  marked
}

pub fn count_set_aside(text: Str) -> Int {
  text.lines().count(line => line.starts_with(aside_mark))
}

// Cells that come from a spreadsheet have tabs between them, and may then hold commas.
pub fn separator_of(line: Str) -> csv.Separator {
  if line.has('\t') { '\t' } else if line.has('|') { '|' } else { ',' }
}

pub fn cells_of(line: Str, separator: csv.Separator) -> List<Text> {
  tight = tightened(line.trim_chars(spaces))
  repaired = csv.repair(tight, separator, csv.Leniency { quotes: :allow_bare })
  rows = csv.rows(repaired, separator) catch _ {
    fail Unreadable { reason: "The quotation marks on this line don't pair up." }
  }

  rows.flatten().map(cell => Text(cell.trim()))
}

// A quote only opens a cell if it comes straight after the separator. A doubled one inside a cell
// opens nothing, so the space before that stays.
fn tightened(line: Str) -> Text {
  var tight = "", quotes = 0
  for i, piece in line.split_text(", \"").list() {
    if i > 0 {
      tight.add(if quotes % 2 == 1 and piece.starts_with("\"") { ", \"" } else { ",\"" })
      quotes += 1
    }

    tight.add(piece)
    quotes += piece.bytes.count(byte => byte == '"')
  }

  tight
}

const spaces = ascii_set(" ")

pub fn add_to_line(text: Str, number: Size, ending: Str) -> Text {
  var changed = ""
  for index, line in text.split_inclusive('\n') {
    words = line.trim_end()
    changed.add(if index + 1 == number { "{words} {ending}{line[words.size..]}" } else { line })
  }

  changed
}

// Windows saves some exports as UTF-16. Returns none for a file that isn't text.
pub fn decode(bytes: [u8]) -> Text? {
  if bytes.strip_prefix([0xff, 0xfe]) is some(rest) {
    return Text.from_utf16(
      List.filled_by(rest.size / 2, i => u16(rest[2 * i]) | (u16(rest[2 * i + 1]) << 8))
    )
  }

  if bytes.has(0) { none } else { Text(try bytes.utf8()).trim_prefix("\u{feff}") }
}
