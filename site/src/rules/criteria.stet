// What the experimenter decides before a session. The defaults are common in the literature.
import fields
import json { Json }

pub type Tenths = Decimal(1)
pub type Seconds = Tenths where 0.1 <= it <= 300.0, "Enter 0.1 to 300 seconds."
pub type WindowSize = Int where 1 <= it <= 6, "Enter 1 to 6 trials."
pub type Percent = Int where 1 <= it <= 99, "Enter 1 to 99 percent."
pub type TrialLimit = Int where 2 <= it <= 40, "Enter 2 to 40 trials."
pub type PairCount = Int where 1 <= it <= 6, "Enter 1 to 6 pairs."
pub type RunLength = Int where 1 <= it <= 9, "Enter 1 to 9 trials."
pub type BreakCount = Int where 0 <= it <= 9, "Enter 0 to 9 breaks."

// Which run of counted trials the later ones are compared with.
pub type Baseline = first | longest

// A sliding window is compared after every trial, and a block only once it's full.
pub type Stride = sliding | blocks

// What happens to a baby who reaches the most trials without losing interest.
pub type AtLimit = go_on | stop

pub data Criteria {
  look_away: Seconds = 2.0,
  longest_trial: Seconds = 20.0,
  first_look_wait: Seconds = 8.0,
  least_looking: Seconds = 1.0,
  window: WindowSize = 3,
  percent: Percent = 50,
  baseline: Baseline = :first,
  stride: Stride = :sliding,
  most_trials: TrialLimit = 14,
  at_limit: AtLimit = :go_on,
  test_pairs: PairCount = 2,
  exclusions_for_break: RunLength = 2,
  most_breaks: BreakCount = 2,
}

pub Criteria is Json
pub Criteria is fields.Fields

// The rules count time in whole milliseconds, so that no decision depends on rounding.
pub fn milliseconds(seconds: Seconds) -> Int { seconds.units * 100 }

// Says why no baby could meet these criteria, although each makes sense by itself.
pub fn Criteria.conflict(self) -> Text? {
  if @most_trials < 2 * @window {
    return "Two separate windows of {@window} need {2 * @window} trials, but only {@most_trials} are allowed."
  }

  if @least_looking > @longest_trial {
    return "A trial needs {@least_looking} s of looking, but may only last {@longest_trial} s."
  }

  if 100 * @least_looking.units > @percent * @longest_trial.units {
    target = "{@percent}% of {@longest_trial} s or less"
    return "Looking would have to fall to {target}, but a trial needs {@least_looking} s to count."
  }

  none
}

expect Criteria {}.conflict() is none
expect Criteria { window: 3, most_trials: 6, least_looking: 10.0 }.conflict() is none
expect Criteria { window: 3, most_trials: 5 }.conflict() is not none
expect Criteria { least_looking: 10.1 }.conflict() is not none
expect Criteria { least_looking: 20.1 }.conflict() is not none
