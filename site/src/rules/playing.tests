// Helpers that play sessions, for the other tests.
import ./criteria { Criteria }
import ./session { Outcome, Session }
import ./study { Condition, Study }
import ./visit { Visit }

// Runs one trial, in which the baby looks for this many milliseconds and then turns away.
pub fn run_trial(edit session: Session, looking: Size) {
  session.go_on()
  session.start_clocks()
  session.pass(looking, true)
  session.pass(300_000, false)
}

pub fn session_with(criteria: Criteria, times: [Size]) -> Session {
  var session = Session(criteria)
  for looking in times { run_trial(edit session, looking) }
  session
}

// These looking times habituate, under the default criteria.
pub const habituating: List<Size> = [4000, 4000, 4000, 2000, 2000, 2000]

// A visit of a sample, whose id is its code. It has this outcome, or with none is unfinished.
pub fn visit_in(sample: Int, code: Str, condition: Condition, outcome: Outcome?) -> Visit {
  var visit = Visit.in_sample(code, code, Moment.epoch(), Study {}, sample, condition)
  visit.session = match outcome {
    some(:completed) => session_with(Criteria {}, habituating + [6000, 2000, 6000, 2000])
    some(:never_habituated) => session_with(Criteria { at_limit: :stop }, [4000; 14])
    some(:out_of_breaks) => session_with(Criteria { most_breaks: 0 }, [0, 0])
    else => Session(Criteria {})
  }

  if outcome is not none { visit.session.end() }
  visit
}

// A visit of sample 1, in which each test trial gets this much looking for its picture.
pub fn completed_visit(
  code: Str,
  condition: Condition,
  before_test: [Size],
  novel: Size = 2000,
  familiar: Size = 2000,
) -> Visit {
  pair: List<Size> = if condition.is_novel_first { [novel, familiar] } else { [familiar, novel] }
  var visit = visit_in(1, code, condition, none)
  for looking in before_test + pair + pair { run_trial(edit visit.session, looking) }
  visit.session.end()
  visit
}

// Kept babies of sample 1, one in each condition. Their shares are 75%, 60%, 50% and 55%.
pub fn four_kept() -> List<Visit> {
  [
    completed_visit("P01", :novel_first, habituating, novel: 6000, familiar: 2000),
    completed_visit("P02", :familiar_first, habituating, novel: 3000, familiar: 2000),
    completed_visit("P03", :swapped_novel_first, habituating, novel: 2000, familiar: 2000),
    completed_visit("P04", :swapped_familiar_first, habituating, novel: 2200, familiar: 1800),
  ]
}
