// Plays a whole session with a made-up baby and a sharp observer, to show what the criteria do.
import ./practice { Practice }
import ./report { Report, report_on }
import ./study { Study }
import ./visit { Visit }

const reaction_ms = 100

// This always ends, since kept trials and breaks are both limited, and exclusions lead to breaks.
pub fn rehearse(study: Study, practice: Practice, now: Moment) -> Report {
  var visit =
    Visit("", practice.baby.called, now, study, practice.seed % 2 == 0, practice: copy practice)
  while visit.session.outcome() is none {
    visit.go_on()
    while visit.session.is_running() { observe(edit visit) }
  }

  report_on(visit) else panic("the session has ended")
}

fn observe(edit visit: Visit) {
  pose = visit.pose(0s)
  if pose is :crying {
    visit.session.stop_trial(:fussy)
  } else {
    visit.session.pass(reaction_ms, pose is :looking)
  }
}
