import ./helpers { callers_of }
import ./reading/log { read_log }
import ./session { Session }

// Each of these points to Alma Reyes.
table Earlier | text: Str {
  last_name   | "Ms. Reyes"
  first_name  | "Alma's iPad"
  initial     | "areyes"
  digits      | "1555****162"
  role        | "Interpreter"
}

// Someone else on the list, who may share a name with Maria Ortiz.
type First = maria | jose | ana
type Last = ortiz | lopez | park

test "a device that was someone else's is never linked, and both people are suggested" (
  earlier: Earlier,
  others: List<(First, Last)>,
  has_name_between: Bool,
) {
  listed = others.map(((first, last)) => "{first.name} {last.name}").join("\n")
  list = "{listed}\nMaria Ortiz\nAlma Reyes, Interpreter, all, 555-010-8162"
  last_name = if has_name_between { "Guest" } else { earlier.text }
  log = read_log("""
    9:00 {earlier.text} joined
    9:01 {earlier.text} renamed to {last_name}
    9:02 {last_name} renamed to Maria Ortiz
    """)
  session = Session(log, "", list)
  callers = callers_of(session)
  expect callers.map(it => it.identity) == [:unidentified]
  suggested = suggestions_for(callers, session.profiles, []).map(it => it.person_id)
  expect suggested.has("maria ortiz") and suggested.has("alma reyes")
}
