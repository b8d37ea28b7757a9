import ./gaze { Gaze }
import ./trial

// Makes a trial for each looking time, in milliseconds. A negative one is an excluded trial.
fn trials_of(times: [Int]) -> List<Trial> {
  List.filled_by(times.size, i => {
    var gaze = Gaze()
    _ = gaze.pass(times[i].abs(), true, Criteria {})
    exclusion: trial.Exclusion? = if times[i] < 0 { :mishap(:fussy) } else { none }
    Trial { number: i + 1, kind: :habituation, gaze, ending: :looked_away, exclusion }
  })
}

fn numbers(times: [Int], criteria: Criteria) -> Text {
  Windows { baseline, recent } = windows(trials_of(times), criteria)
  "{baseline.map(it => "{it.number}").join(" ")} | {recent.map(it => "{it.number}").join(" ")}"
}

test "looking that falls at once still needs two separate windows" {
  expect numbers([9000, 9000], Criteria {}) == " | "
  expect numbers([20_000, 20_000, 1000, 1000, 1000], Criteria {}) == "1 2 3 | "
  expect not has_habituated(trials_of([20_000, 20_000, 1000, 1000, 1000]), Criteria {})
  expect has_habituated(trials_of([20_000, 20_000, 1000, 1000, 1000, 1000]), Criteria {})
}

test "exactly the percentage is enough, and a millisecond more isn't" {
  criteria = Criteria { window: 2, percent: 65 }
  expect has_habituated(trials_of([12_000, 8000, 7000, 6000]), criteria)
  expect not has_habituated(trials_of([12_000, 8000, 7000, 6001]), criteria)
}

test "both windows step over excluded trials" {
  expect numbers([9000, -20_000, 8000, 7000, 3000, -100, 3000, 3000, -100], Criteria {})
    == "1 3 4 | 5 7 8"
}

test "the longest baseline moves to a later peak, and the comparison waits for it" {
  longest = Criteria { window: 2, baseline: :longest }
  expect numbers([5000, 5000, 4000, 4000], longest) == "1 2 | 3 4"
  expect numbers([5000, 5000, 4000, 4000, 9000, 1000], longest) == "4 5 | "
  expect numbers([5000, 5000, 4000, 4000, 9000, 1000, 1000], longest) == "4 5 | 6 7"
  expect numbers([5000, 5000, 5000, 5000], longest) == "1 2 | 3 4"
}

test "a window slides at every trial, but a block has to fill" {
  blocks = Criteria { window: 2, stride: :blocks }
  expect numbers([5000; 5], Criteria { window: 2 }) == "1 2 | 4 5"
  expect numbers([5000; 5], blocks) == "1 2 | "
  expect numbers([5000; 6], blocks) == "1 2 | 5 6"
}

test "excluded trials don't use up the limit" {
  criteria = Criteria { window: 1, most_trials: 3 }
  expect not is_time_to_switch(trials_of([5000, -5000, 5000]), criteria)
  expect is_time_to_switch(trials_of([5000, -5000, 5000, 5000]), criteria)
  expect not is_time_to_switch(trials_of([5000; 3]), Criteria { ..criteria, at_limit: :stop })
}
