// Finds the dates that a log had before its Date column was read. views/older_work.tests opens
// whole saves.

fn dates_in(rows: Str) -> Text {
  column = date_column_in(rows.replace("; ", "\n"), none) else return "no column"
  "“{column.older_date}” for {column.days.join(" and ")}"
}

test dates_in {
  "1/8/27 9:00 Bo joined"                                   => "no column"
  "Date,Name,Joined,Left; ,Bo,9:00,"                        => "no column"
  "Date,Name,Joined,Left; 1/8/27,Bo,1/8/27 9:00,"           => "no column"
  "Date,Name,Joined,Left; 1/8/27,Bo,9:00, [clerk: hearing]" => "“” for 1/8/27"
  "Date,Name,Joined,Left; 1/7/27,Bo,9:00,; 1/8/27,Al,9:00,; 1/9/27,,9:00," => "“” for 1/7/27 and 1/8/27"
  "Date,Name,Joined,Left; 1/8/27,Bo,9:00,; 1/8/27 9:30 Meeting ended" => "“1/8/27” for 1/8/27"
}
