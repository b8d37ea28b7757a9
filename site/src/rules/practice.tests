const script = Script { looks: [Look { start: 0, end: 3000 }, Look { start: 4000, end: 9000 }] }

test "agreement leaves out looking that was missed, and looking that was imagined" {
  var coded = Gaze()
  for (time, is_looking) in [(500, false), (4500, true), (2000, false)] {
    _ = coded.pass(time, is_looking, Criteria {})
  }

  // The key was right from 0.5 s to 3 s, and from 4 s to 5 s.
  expect script.time_agreed(coded) == 3500
}

expect script.looks_until(4000).size == 1
expect script.looks_until(5000).last() == Look { start: 4000, end: 5000 }

test "the baby's pose follows the script" {
  expect [2999, 3000, 3999, 4000].map(time => script.pose_at(time))
    == [:looking, :left, :left, :looking]
  expect Script { ..script, cries_at: 9000 }.pose_at(9000) == :crying
}

test "a made-up glance never ends a trial" (baby: Baby, seed: Int, criteria: Criteria) {
  var practice = Practice { baby, seed }
  practice.plan_trial(0, criteria)
  looks = practice.scripts[0].looks
  for i in 1..looks.size {
    expect 0 < looks[i].start - looks[i - 1].end < milliseconds(criteria.look_away)
  }
}

test "a baby looks less at a picture that has been shown often" (baby: Baby, seed: Int) {
  var practice = Practice { baby, seed }
  practice.plan_trial(0, Criteria {})
  practice.plan_trial(10, Criteria {})
  totals = practice.scripts.map(it => it.time_looking(0, 300_000))
  expect totals[1] * 2 < totals[0]
}
