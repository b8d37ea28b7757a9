// Helpers that play sessions, for the other tests.
import ./criteria { Criteria }
import ./session { Session }

// Runs one trial, in which the baby looks for this many milliseconds and then turns away.
pub fn run_trial(edit session: Session, looking: Size) {
  session.go_on()
  session.start_clocks()
  session.pass(looking, true)
  session.pass(300_000, false)
}

pub fn session_with(criteria: Criteria, times: [Size]) -> Session {
  var session = Session(criteria)
  for looking in times { run_trial(edit session, looking) }
  session
}
