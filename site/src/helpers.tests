// What the tests of a whole session share. The page tests have views/steps.tests.
import ./rules/linking { Caller, Decision, link }
import ./session { Session }

// Links the session's connections to its people, as the page does.
pub fn callers_of(session: Session, decisions: Map<Text, Decision> = Map()) -> List<Caller> {
  link(session.connections, session.people, session.profiles, session.matches(), decisions)
}
