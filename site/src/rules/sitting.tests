import ./practice { Practice }
import ./study { Study }

fn until(end: Int, is_looking: Bool) -> Stretch { Stretch { end: F64(end), is_looking } }

fn start_trial(practice: Practice? = none) -> Sitting {
  visit = Visit("id", "P01", Moment.epoch(), Study {}, true, practice: practice)
  var sitting = Sitting(visit, "tab", 0.0)
  sitting.go_on()
  sitting
}

// The picture is up at once, the baby looks for 3 s, and the trial ends at 5 s.
fn end_trial(practice: Practice? = none) -> Sitting {
  var sitting = start_trial(practice: practice)
  sitting.hear_of_picture("tab/1", until(0, true), :still_up)
  _ = sitting.pass(until(3000, true))
  _ = sitting.pass(until(6000, false))
  sitting
}

test "a trial that hears late of its picture is given what the key has done since then" {
  var sitting = start_trial()
  _ = sitting.pass(until(1500, true))
  _ = sitting.pass(until(2000, false))
  sitting.hear_of_picture("tab/1", until(400, false), :still_up)
  gaze = sitting.visit.session.gaze_so_far()
  expect gaze.looking_time() == 1100 and gaze.elapsed == 1600
}

test "a trial that has ended is in doubt until its own picture is off, and nothing else can happen" {
  var sitting = end_trial()
  before = copy sitting
  sitting.go_on()
  sitting.rest()
  sitting.end()
  sitting.lose_keyboard()
  sitting.hear_of_picture("tab/1", until(0, false), :still_up)
  sitting.hear_of_picture("other tab/1", until(0, false), :taken_down)
  expect sitting.is_in_doubt() and sitting == before

  (fate, is_kept) = each<(PictureFate, Bool)>(
    (:taken_down, true),
    (:went_off(5000), true),
    (:went_off(4999), false),
  )
  sitting.hear_of_picture("tab/1", until(0, false), fate)
  expect sitting.is_trial_final() and sitting.visit.session.trials[0].is_kept() == is_kept
}

test "a practice trial is final as soon as it ends, and so is one whose picture never came" {
  expect end_trial(practice: Practice(:ada, 1)).is_trial_final()
  var sitting = start_trial()
  _ = sitting.pass(until(3000, true))
  expect sitting.is_trial_final()
}
