// What a sheet's reader should know about the three texts. Unlike a doubt about the log, none of it
// holds back an absence.
import ./clock { Offset }

pub data Caveats {
  hides_waiting: Bool = false,
  // How far the log's times in UTC were moved, if it has any.
  moved_by: Offset? = none,
  // The case numbers that are on the list, but weren't called.
  uncalled: List<Text> = [],
  log_set_aside: Int = 0,
  calls_set_aside: Int = 0,
  list_set_aside: Int = 0,
}
