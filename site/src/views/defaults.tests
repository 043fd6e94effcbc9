// A judge may enter a default from a sheet. These go from the pasted texts to the sheet, for the
// ways in which one could mislead them.
import test_tabs { BrowserTab, css }
import ./steps { line_for, open_with, questions }

with test_tabs

const call = "9:05-9:20, 26-CV-0113, Hale v. Ortiz"

const people = """
  Amara Okafor, Judge, all
  Maria Ortiz, Defendant, 26-CV-0113
  Alma Reyes, Witness, 26-CV-0113
  """

// Returns what the sheet says of Maria and of Alma.
fn parties(tab: BrowserTab) -> List<Text> {
  [line_for(tab, "Maria Ortiz"), line_for(tab, "Alma Reyes")]
}

test "a row whose event is “Admitted” is an admission, though its cell says “Waiting room”" {
  log = """
    Time,Name,Event,Location
    8:55,Amara Okafor,Joined,Meeting
    9:00,Maria Ortiz,Joined,Waiting room
    9:08,Maria Ortiz,Admitted,Waiting room
    9:30,Maria Ortiz,Left,Meeting
    10:00,Amara Okafor,Left,Meeting
    """
  tab = open_with(log, call, people)
  expect questions(tab).is_empty()
  expect parties(tab) == ["Present in part, 12m 00s", "Absent, 0s"]
  expect tab.texts(css(".remark")) == ["In the waiting room, 3m 00s: 9:05:00–9:08:00"]
}
