// Writes one table with its dates in a column of their own and in its times' cells, and compares
// how they're read.
import ./log { ConnectionLog, read_log }

table Style | pattern: Str {
  iso       | "2027-01-0#"
  slashes   | "1/#/27"
  in_words  | "Jan # 2027"
}

type Day = Int where 7 <= it <= 8
type Hour = Int where 0 <= it <= 22

// A row with no day has no date.
data Visit { day: Day?, hour: Hour, is_waiting: Bool }

data Export { lists_stays: Bool, style: Style, is_utc: Bool, position: u8, visits: List<Visit> }

fn Export.read(self, has_column: Bool) -> ConnectionLog {
  var rows: List<Text> = ["Name,Lobby,{if @lists_stays { "Joined,Left" } else { "Time,Event" }}"]
  var dates: List<Text> = ["Date"]
  for i, visit in @visits.first_items(5) {
    date = visit.day.map(day => @style.pattern.replace("#", "{day}")) else ""
    (start, zone) = (if has_column { "" } else { date }, if @is_utc { " UTC" } else { "" })
    hour = "{start} {visit.hour.zero_pad(2)}"
    last = if @lists_stays { "{hour}:30{zone}" } else { "Joined" }
    rows.push("Caller {i},{if visit.is_waiting { "Yes" } else { "No" }},{hour}:00{zone},{last}")
    dates.push(date)
  }

  var text = ""
  for i, row in rows {
    var cells = row.split(',').map(cell => Text(cell))
    if has_column { cells.insert(Int(@position) % 5, dates[i]) }
    text.add("{cells.join(",")}\n")
  }

  read_log(text, minutes_ahead: -480)
}

test "a Date column does all that a date in the time's cell does" (export: Export) {
  expect export.read(true) == export.read(false)
}
