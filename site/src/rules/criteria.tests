import ./habituation { has_habituated }
import ./session { Session }

// No baby does better than one who stares through the baseline, and then looks just enough to
// count.
fn can_be_met(criteria: Criteria) -> Bool {
  var session = Session(criteria)
  for trial in 0..2 * criteria.window {
    if session.step() != :trial(:habituation) { return false }
    session.go_on()
    session.start_clocks()
    session.pass(
      if trial < criteria.window { 300_000 } else { criteria.least_looking.units * 100 },
      true,
    )
    session.pass(300_000, false)
  }

  has_habituated(session.trials, criteria)
}

test "criteria are refused just if no baby could meet them" (criteria: Criteria) {
  expect (criteria.conflict() is none) == can_be_met(criteria)
}
