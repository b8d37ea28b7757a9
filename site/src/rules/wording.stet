// How times and trials are written, wherever they appear.
import ./criteria { Criteria }
import ./gaze { Ending }
import ./trial { Kind }

// This stands for whatever would give away a condition, while its sample is open.
pub const sealed = "Sealed"

pub fn in_seconds(milliseconds: Int) -> F64 { F64(milliseconds) / 1000.0 }

pub fn seconds(amount: F64) -> Text { "{amount.to_fixed(2)} s" }

pub fn percentage(share: F64) -> Text { "{share.to_fixed(0)}%" }

// A sample's figures have one decimal place.
pub fn share_label(share: F64?) -> Text {
  share.map(it => "{it.round_to(1).to_fixed(1)}%") else "–"
}

// This rounds down as a stopwatch does, so a limit never seems to be reached before it is.
pub fn tenths(milliseconds: Int) -> Text { "{milliseconds / 1000}.{milliseconds % 1000 / 100}" }

pub fn stopwatch(milliseconds: Int) -> Text { "{tenths(milliseconds)} s" }

pub fn kind_label(kind: Kind) -> Text {
  if kind is :test(slot) { "Test {slot + 1}" } else { "Habituation" }
}

pub table ending_label(ending: Ending) -> Str {
  :looked_away  => "Looked away"
  :never_looked => "No look"
  :time_up      => "Time limit"
  :stopped      => "Cut short"
}

pub fn criteria_summary(criteria: Criteria) -> Text {
  window = criteria.window.with_noun("trial", "trials")
  recent = if criteria.stride is :sliding { "the last {window}" } else { "a block of {window}" }
  ending = "A trial ends after {criteria.look_away} s away, or at {criteria.longest_trial} s."
  target = "{criteria.percent}% of the {criteria.baseline.name} {criteria.window}"
  "{ending} The test begins when looking in {recent} falls to {target}."
}

expect stopwatch(999) == "0.9 s" and stopwatch(12_000) == "12.0 s"
expect share_label(-0.04) == "0.0%" and share_label(61.25) == "61.3%"
