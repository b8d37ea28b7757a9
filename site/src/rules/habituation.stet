// Decides whether looking has fallen enough, by comparing the latest trials with a baseline.
import ./criteria { Criteria, WindowSize }
import ./trial { Trial }

pub fn counted(trials: [Trial]) -> List<Trial> { trials.filter(trial => trial.counts()) }

pub fn total_looking(trials: [Trial]) -> Int { trials.sum(trial => trial.gaze.looking_time()) }

// Each window is empty until there are enough counted trials to fill it.
pub data Windows { baseline: List<Trial> = [], recent: List<Trial> = [] }

pub spec fn is_in_order(trials: [Trial]) -> Bool {
  every later in 0..trials.size {
    every earlier in 0..later { trials[earlier].number < trials[later].number }
  }
}

pub fn windows(trials: [Trial], criteria: Criteria) -> Windows {
  // The windows never overlap, since every baseline trial comes before every recent one.
  claim if is_in_order(trials) {
    every early in result.baseline {
      every late in result.recent { early.number < late.number }
    }
  }

  claim every trial in result.baseline { trial.exclusion is none and trial.kind is :habituation }
  claim every trial in result.recent { trial.exclusion is none and trial.kind is :habituation }
  claim if not result.recent.is_empty() {
    result.baseline.size == criteria.window and result.recent.size == criteria.window
  }

  // With the usual criteria, the first and the last counted trials are compared as soon as they can
  // be.
  spec all = counted(trials)
  claim if criteria.baseline is :first
      and criteria.stride is :sliding
      and all.size >= 2 * criteria.window {
    result.baseline == all[..criteria.window] and result.recent == all[all.size - criteria.window..]
  }

  kept = counted(trials)
  size = criteria.window
  if kept.size < size { return Windows {} }

  start = if criteria.baseline is :first { 0 } else { start_of_longest(kept, size) }
  baseline = kept[start..start + size]
  since_baseline = kept.size - (start + size)
  is_due = since_baseline >= size and (criteria.stride is :sliding or since_baseline % size == 0)
  if is_due { Windows { baseline, recent: kept[kept.size - size..] } } else { Windows { baseline } }
}

// Finds the run of trials that has the most looking. The earliest wins a tie.
fn start_of_longest(trials: [Trial], size: WindowSize) -> Size {
  require size <= trials.size
  claim result + size <= trials.size
  claim every other in 0..=trials.size - size {
    total_looking(trials[other..other + size]) <= total_looking(trials[result..result + size])
  }

  var best: Size = 0
  for start in 0..=trials.size - size {
    if total_looking(trials[start..start + size]) > total_looking(trials[best..best + size]) {
      best = start
    }
  }

  best
}

pub fn has_habituated(trials: [Trial], criteria: Criteria) -> Bool {
  Windows { baseline, recent } = windows(trials, criteria)
  not recent.is_empty()
    and total_looking(recent) * 100 <= total_looking(baseline) * criteria.percent
}

pub fn is_at_limit(trials: [Trial], criteria: Criteria) -> Bool {
  counted(trials).size >= criteria.most_trials
}

pub fn is_time_to_switch(trials: [Trial], criteria: Criteria) -> Bool {
  has_habituated(trials, criteria)
    or (is_at_limit(trials, criteria) and criteria.at_limit is :go_on)
}

// The decision is the one that would have been made if the excluded trials had never been run.
pub proof fn exclusions_never_count(trials: [Trial], criteria: Criteria) {
  spec others = trials.filter(trial => trial.exclusion is none)
  claim has_habituated(trials, criteria) == has_habituated(others, criteria)
  claim is_at_limit(trials, criteria) == is_at_limit(others, criteria)
  claim is_time_to_switch(trials, criteria) == is_time_to_switch(others, criteria)

  same_trials_are_counted(trials)
}

proof fn same_trials_are_counted(trials: [Trial]) {
  claim identical(counted(trials), counted(trials.filter(trial => trial.exclusion is none)))

  if trials.size > 0 { same_trials_are_counted(trials[..trials.size - 1]) }
}
