// All that's kept in the browser. older_work.stet has the earlier forms of it that still open.
import json { Json }
import ./decisions { Records }
import ./paperwork { Paperwork }
import ./rules/clock { Offset }

// The longest gap that counts as a short dropout. The rules are given its `seconds`.
pub table DropoutLimit | seconds: Int | label: Str {
  half_minute          | 30           | "30 seconds"
  one_minute           | 60           | "1 minute"
  two_minutes          | 120          | "2 minutes"
  five_minutes         | 300          | "5 minutes"
}

pub data Saved {
  title: Text = "",
  log: Text = "",
  docket: Text = "",
  roster: Text = "",
  decisions: Records = Map(),
  dropout_limit: DropoutLimit = :two_minutes,
  // How far the court's clock is from UTC, once the clerk has said.
  minutes_ahead: Offset? = none,
  // This goes by the log's date, as a decision does, so that it never passes to another day.
  paperwork_by_date: Map<Text, Paperwork> = Map(),
  // What was done with no log to go by. It's for the next one that's read.
  early_paperwork: Paperwork = Paperwork {},
  // This is only for older_work.stet.
  has_caught_up: Bool = false,
}

pub Saved is Json {
  dropout_limit as "grace"
  has_caught_up as "has_read_log"
}

// Whether there's nothing of the clerk's in it.
pub fn Saved.is_blank(self) -> Bool { Saved { ..self, has_caught_up: false } == Saved {} }
