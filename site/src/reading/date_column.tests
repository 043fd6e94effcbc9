// Writes one table with its dates in a column of their own and in its times' cells, and compares
// how they're read.
import ./log { ConnectionLog, read_log }

table Style | pattern: Str {
  iso       | "2027-01-0#"
  slashes   | "1/#/27"
  in_words  | "Jan # 2027"
}

type Day = Int where 7 <= it <= 8
type Hour = Int where 0 <= it <= 22

// A row with no day has no date.
data Visit { day: Day?, hour: Hour, is_waiting: Bool }

data Export { lists_stays: Bool, style: Style, is_utc: Bool, position: u8, visits: List<Visit> }

fn Export.read(self, has_column: Bool) -> ConnectionLog {
  var rows: List<Text> = ["Name,Lobby,{if @lists_stays { "Joined,Left" } else { "Time,Event" }}"]
  var dates: List<Text> = ["Date"]
  for i, visit in @visits.first_items(5) {
    date = visit.day.map(day => @style.pattern.replace("#", "{day}")) else ""
    (start, zone) = (if has_column { "" } else { date }, if @is_utc { " UTC" } else { "" })
    hour = "{start} {visit.hour.zero_pad(2)}"
    last = if @lists_stays { "{hour}:30{zone}" } else { "Joined" }
    rows.push("Caller {i},{if visit.is_waiting { "Yes" } else { "No" }},{hour}:00{zone},{last}")
    dates.push(date)
  }

  var text = ""
  for i, row in rows {
    var cells = row.split(',').map(cell => Text(cell))
    if has_column { cells.insert(Int(@position) % 5, dates[i]) }
    text.add("{cells.join(",")}\n")
  }

  read_log(text, minutes_ahead: -480)
}

test "a Date column does all that a date in the time's cell does" (export: Export) {
  expect export.read(true) == export.read(false)
}

// Returns the date of a table with one row, or else what's said about that.
fn date_of(cell: Str, joined: Str) -> Text {
  log = read_log("Date\tName\tJoined\tLeft\tLobby\n{cell}\tBo\t{joined}\t\tNo", minutes_ahead: -480)
  log.findings.first()?.message else log.date
}

test date_of {
  "", "9:00"                        => ""
  "Fri, Jan 8", "9:00"              => "fri/jan/8"
  "1/8/2027 12:00:00 AM", "9:00"    => "1/8/2027"
  "1/8/27", "2027-01-08 9:00"       => "2027/1/8"
  "2027-01-08", "2027-01-09T00:30Z" => "2027/1/8"
  "2027-01-07", "2027-01-08 9:00"   => "This row has two different dates."
  "today", "9:00"                   => "“today” isn't a date."
  "-", "9:00"                       => "“-” isn't a date."
  "9:00", "9:00"                    => "“9:00” isn't a date."
  "2027-13-45", "9:00"              => "“2027-13-45” isn't a date."
}
