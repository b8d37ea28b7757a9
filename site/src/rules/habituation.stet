// Decides whether looking has fallen enough, by comparing the latest trials with a baseline.
import ./criteria { Criteria, WindowSize }
import ./trial { Trial }

pub fn counted(trials: [Trial]) -> List<Trial> {
  claim result == trials.filter(trial => trial.kind is :habituation and trial.exclusion is none)

  trials.filter(trial => trial.counts())
}

pub fn total_looking(trials: [Trial]) -> Int { trials.sum(trial => trial.gaze.looking_time()) }

// Each window is empty until there are enough counted trials to fill it.
pub data Windows { baseline: List<Trial> = [], recent: List<Trial> = [] }

pub spec fn is_in_order(trials: [Trial]) -> Bool {
  every later in 0..trials.size {
    every earlier in 0..later { trials[earlier].number < trials[later].number }
  }
}

// Whether the study's baseline is the run of counted trials that begins at `start`.
spec fn is_baseline_at(all: [Trial], start: Int, criteria: Criteria) -> Bool {
  size = criteria.window
  if start < 0 or start + size > all.size { return false }
  if criteria.baseline is :first { return start == 0 }

  most = total_looking(all[start..start + size])
  (every other in 0..start { total_looking(all[other..other + size]) < most })
    and (every other in start..=all.size - size { total_looking(all[other..other + size]) <= most })
}

pub fn windows(trials: [Trial], criteria: Criteria) -> Windows {
  // The windows never overlap, since every baseline trial comes before every recent one.
  claim if is_in_order(trials) {
    every early in result.baseline {
      every late in result.recent { early.number < late.number }
    }
  }

  claim every trial in result.baseline { trial.exclusion is none and trial.kind is :habituation }
  claim every trial in result.recent { trial.exclusion is none and trial.kind is :habituation }
  claim if not result.recent.is_empty() {
    result.baseline.size == criteria.window and result.recent.size == criteria.window
  }

  // Under any criteria, the baseline is the run that the study names. The last counted trials are
  // compared with it exactly when a whole window, or a whole number of blocks, has followed it.
  spec all = counted(trials)
  spec width = criteria.window
  claim if all.size < width {
    result.baseline.is_empty()
  } else {
    any at in 0..=all.size - width {
      following = all.size - (at + width)
      is_full = following >= width and (criteria.stride is :sliding or following % width == 0)
      is_baseline_at(all, at, criteria)
        and result.baseline == all[at..at + width]
        and (if is_full {
          result.recent == all[all.size - width..]
        } else {
          result.recent.is_empty()
        })
    }
  }

  kept = counted(trials)
  size = criteria.window
  if kept.size < size { return Windows {} }

  start = if criteria.baseline is :first { 0 } else { start_of_longest(kept, size) }
  baseline = kept[start..start + size]
  since_baseline = kept.size - (start + size)
  is_due = since_baseline >= size and (criteria.stride is :sliding or since_baseline % size == 0)
  if is_due { Windows { baseline, recent: kept[kept.size - size..] } } else { Windows { baseline } }
}

// Finds the run of trials that has the most looking. The earliest wins a tie.
fn start_of_longest(trials: [Trial], size: WindowSize) -> Size {
  require size <= trials.size
  claim result + size <= trials.size
  claim every other in 0..=trials.size - size {
    total_looking(trials[other..other + size]) <= total_looking(trials[result..result + size])
  }

  claim every other in 0..result {
    total_looking(trials[other..other + size]) < total_looking(trials[result..result + size])
  }

  var best: Size = 0
  for start in 0..=trials.size - size {
    if total_looking(trials[start..start + size]) > total_looking(trials[best..best + size]) {
      best = start
    }
  }

  best
}

pub fn has_habituated(trials: [Trial], criteria: Criteria) -> Bool {
  // Mean looking in a full recent window is at most the study's percentage of the baseline's mean.
  // The means are multiplied out, so that nothing is rounded.
  spec found = windows(trials, criteria)
  spec early = found.baseline.sum(trial => trial.gaze.looking_time())
  spec late = found.recent.sum(trial => trial.gaze.looking_time())
  claim result
    == (found.recent.size == criteria.window
      and 100 * late * found.baseline.size <= criteria.percent * early * found.recent.size)

  // No baby is called bored before two windows' worth of trials, or while looking as much as ever.
  claim if result { counted(trials).size >= 2 * criteria.window }
  claim if result and late > 0 { late < early }

  Windows { baseline, recent } = windows(trials, criteria)
  not recent.is_empty()
    and total_looking(recent) * 100 <= total_looking(baseline) * criteria.percent
}

pub fn is_at_limit(trials: [Trial], criteria: Criteria) -> Bool {
  claim result
    == (trials.count(trial => trial.kind is :habituation and trial.exclusion is none)
      >= criteria.most_trials)

  counted(trials).size >= criteria.most_trials
}

pub fn is_time_to_switch(trials: [Trial], criteria: Criteria) -> Bool {
  claim if has_habituated(trials, criteria) { result }

  // A baby who's still interested is only tested at the limit, and only if the study says so.
  claim if not has_habituated(trials, criteria) {
    result == (criteria.at_limit is :go_on and counted(trials).size >= criteria.most_trials)
  }

  has_habituated(trials, criteria)
    or (is_at_limit(trials, criteria) and criteria.at_limit is :go_on)
}

// The decision is the one that would have been made if the excluded trials had never been run.
pub proof fn exclusions_never_count(trials: [Trial], criteria: Criteria) {
  spec others = trials.filter(trial => trial.exclusion is none)
  claim has_habituated(trials, criteria) == has_habituated(others, criteria)
  claim is_at_limit(trials, criteria) == is_at_limit(others, criteria)
  claim is_time_to_switch(trials, criteria) == is_time_to_switch(others, criteria)

  same_trials_are_counted(trials)
}

proof fn same_trials_are_counted(trials: [Trial]) {
  claim identical(counted(trials), counted(trials.filter(trial => trial.exclusion is none)))

  if trials.size > 0 { same_trials_are_counted(trials[..trials.size - 1]) }
}
