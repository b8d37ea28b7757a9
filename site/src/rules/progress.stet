// Describes how far a session has come. The decisions themselves are made in habituation.stet.
import ./criteria { Criteria, milliseconds }
import ./habituation { Windows, counted, has_habituated, is_time_to_switch, total_looking, windows }
import ./session { Session }
import ./trial { Trial }
import ./wording { in_seconds, seconds }

// What a trial is used for.
pub table Part | label: Str {
  baseline     | "Baseline"
  counted      | "Counted"
  compared     | "Compared"
  tested       | "Test"
  excluded     | "Excluded"
}

pub fn parts(session: Session) -> List<Part> {
  Windows { baseline, recent } = windows(session.trials, session.criteria)
  session.trials.map(trial => {
    if not trial.is_kept() { return Part.excluded }
    if trial.kind is :test(_) { return Part.tested }
    if baseline.has(trial) { return Part.baseline }
    if recent.has(trial) { Part.compared } else { Part.counted }
  })
}

pub fn mean_seconds(trials: [Trial]) -> F64? {
  if trials.is_empty() { none } else { in_seconds(total_looking(trials)) / F64(trials.size) }
}

// The mean that looking has to fall to, once there's a baseline.
pub fn target_seconds(session: Session) -> F64? {
  baseline = try mean_seconds(windows(session.trials, session.criteria).baseline)
  baseline * F64(session.criteria.percent) / 100.0
}

// Says where the session stands against the study's criterion.
pub fn describe_standing(session: Session) -> Text {
  (trials, criteria) = (session.trials, session.criteria)
  Windows { baseline, recent } = windows(trials, criteria)
  (some(baseline_mean), some(target)) = (mean_seconds(baseline), target_seconds(session)) else {
    missing = criteria.window - counted(trials).size
    return "The baseline is {missing.with_noun("trial", "trials")} short."
  }

  var goal = "The baseline ({numbers(baseline)}) is {seconds(baseline_mean)}, so the target is {seconds(target)}."
  if is_target_too_low(baseline, criteria) {
    goal += " That's below the least looking, so no counted trial can meet it."
  }

  recent_mean = mean_seconds(recent) else return "{goal} There's no full window to compare with it."
  verdict = if has_habituated(trials, criteria) { "meets it" } else { "is above it" }
  "{goal} Recent looking ({numbers(recent)}) is {seconds(recent_mean)}, which {verdict}."
}

// The mean is multiplied out, as it is in the decision, so that nothing is rounded.
fn is_target_too_low(baseline: [Trial], criteria: Criteria) -> Bool {
  total_looking(baseline) * criteria.percent
    < 100 * milliseconds(criteria.least_looking) * baseline.size
}

fn numbers(trials: [Trial]) -> Text {
  noun = if trials.size == 1 { "trial" } else { "trials" }
  "{noun} {trials.map(trial => "{trial.number}").join(", ")}"
}

pub fn stage(session: Session) -> Text {
  (trials, criteria) = (session.trials, session.criteria)
  if is_time_to_switch(trials, criteria) {
    return "Test: {session.tests_kept()} of {2 * criteria.test_pairs} done"
  }

  "Habituation: {counted(trials).size} counted, of {criteria.most_trials} at most"
}
