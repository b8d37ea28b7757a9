test "a glance away neither ends the trial nor counts as looking" {
  var gaze = Gaze()
  expect gaze.pass(3000, true, Criteria {}) is none
  expect gaze.pass(1999, false, Criteria {}) is none
  expect gaze.pass(500, true, Criteria {}) is none
  expect gaze.pass(1999, false, Criteria {}) is none
  expect gaze.pass(1, false, Criteria {}) == :looked_away
  expect gaze.looks == [Look { start: 0, end: 3000 }, Look { start: 4999, end: 5499 }]
  expect gaze.looking_time() == 3500 and gaze.elapsed == 7499
}

test "a baby who hasn't looked yet gets longer than a look away" {
  var gaze = Gaze()
  expect gaze.pass(7999, false, Criteria {}) is none
  expect gaze.pass(60_000, false, Criteria {}) == :never_looked
  expect gaze.elapsed == 8000
}

test "looking stops counting at the time limit, however late the clock is read" {
  var gaze = Gaze()
  expect gaze.pass(1000, false, Criteria {}) is none
  expect gaze.pass(86_400_000, true, Criteria {}) == :time_up
  expect gaze.looking_time() == 19_000 and gaze.elapsed == 20_000
}

test "the time limit can cut a look away short" {
  var gaze = Gaze()
  expect gaze.pass(19_000, true, Criteria {}) is none
  expect gaze.pass(5000, false, Criteria {}) == :time_up
  expect gaze.elapsed == 20_000
}

// The model goes a tenth of a second at a time, and gives the length, the looking and the ending.
fn count_tenths(tenths: [Bool], criteria: Criteria) -> (Int, Int, Ending?) {
  var looking = 0, away = 0
  for i, is_looking in tenths {
    if is_looking { looking += 1 }
    away = if is_looking { 0 } else { away + 1 }
    if looking > 0 and away == criteria.look_away.units { return (i + 1, looking, :looked_away) }
    if looking == 0 and away == criteria.first_look_wait.units { return (i + 1, 0, :never_looked) }
    if i + 1 == criteria.longest_trial.units { return (i + 1, looking, :time_up) }
  }

  (tenths.size, looking, none)
}

test "the timer agrees with counting every tenth" (
  stretches: List<(u8, Bool)>,
  criteria: Criteria,
) {
  var gaze = Gaze(), ending: Ending? = none
  for (tenths, is_looking) in stretches {
    if ending is none { ending = gaze.pass(Int(tenths) * 100, is_looking, criteria) }
  }

  samples = stretches.flat_map(((tenths, is_looking)) => List.filled(tenths, is_looking))
  (length, looking, expected) = count_tenths(samples, criteria)
  expect (gaze.elapsed, gaze.looking_time(), ending) == (length * 100, looking * 100, expected)
}
