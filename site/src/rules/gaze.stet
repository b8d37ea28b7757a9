// Times the looking in one trial, and decides when that trial is over.
import json { Json }
import ./criteria { Criteria, milliseconds }

// A time since the picture appeared. No trial can last more than five minutes.
pub type Milliseconds = Int where 0 <= it <= 300_000

pub data Look { start: Milliseconds, end: Milliseconds } where start < end

pub fn Look.length(self) -> Int { @end - @start }

pub type Gaze { pub readonly looks: List<Look> = [], pub readonly elapsed: Milliseconds = 0 }
  claim every look in @looks { look.end <= @elapsed }
  // There's a real gap between any two looks, so no moment is counted twice.
  claim every i in 1..@looks.size { @looks[i - 1].end < @looks[i].start }
  claim @looks.sum(look => look.length()) <= @elapsed

pub Gaze is Json

pub fn Gaze.new() -> Gaze { Gaze {} }

pub fn Gaze.looking_time(self) -> Milliseconds { @looks.sum(look => look.length()) }

// How long it has been since the last look, or since the picture appeared if there was none.
pub fn Gaze.time_away(self) -> Int { @elapsed - (@looks.last()?.end else 0) }

// How long the baby may stay away before the trial ends.
pub fn Gaze.allowed_away(self, criteria: Criteria) -> Int {
  milliseconds(if @looks.is_empty() { criteria.first_look_wait } else { criteria.look_away })
}

pub type Ending = looked_away | never_looked | time_up | stopped

// Lets time pass with the baby looking, or not. If the trial ends meanwhile, its clock stops at
// that exact moment, so the result doesn't depend on how often this is called.
pub fn Gaze.pass(edit self, time: Size, is_looking: Bool, criteria: Criteria) -> Ending? {
  // Time away is never counted, however brief, and time spent looking always is.
  claim if not is_looking { @looks == old @looks }
  claim if is_looking {
    @looking_time() == old @looking_time() + @elapsed - old @elapsed
  }

  claim old @elapsed <= @elapsed <= old @elapsed + time

  // A trial ends when a look away has lasted long enough, and no sooner.
  claim if result is some(:looked_away) {
    not is_looking and @time_away() >= milliseconds(criteria.look_away)
  }

  claim if result is none and not is_looking and not @looks.is_empty() {
    @time_away() < milliseconds(criteria.look_away)
  }

  claim if result is some(:never_looked) {
    @looks.is_empty() and @elapsed >= milliseconds(criteria.first_look_wait)
  }

  claim if result is none and not is_looking and @looks.is_empty() {
    @elapsed < milliseconds(criteria.first_look_wait)
  }

  // A trial runs up to its time limit, and never past it.
  spec limit = milliseconds(criteria.longest_trial)
  claim if result is some(:time_up) { @elapsed >= limit }
  claim if result is none { @elapsed < limit }
  claim @elapsed <= max(old @elapsed, limit)
  claim result is not some(:stopped)
  claim if result is none { @elapsed == old @elapsed + time }

  until_time_up = max(0, milliseconds(criteria.longest_trial) - @elapsed)
  until_too_long_away = max(0, @allowed_away(criteria) - @time_away())
  if not is_looking and until_too_long_away <= min(time, until_time_up) {
    @elapsed += until_too_long_away
    return if @looks.is_empty() { :never_looked } else { :looked_away }
  }

  end = @elapsed + min(time, until_time_up)
  if is_looking { @look_until(end) } else { @elapsed = end }
  if time >= until_time_up { :time_up } else { none }
}

fn Gaze.look_until(edit self, end: Milliseconds) {
  if end <= @elapsed { return }
  var start = @elapsed
  if @looks.last() is some(last) and last.end == @elapsed {
    start = last.start
    _ = @looks.pop()
  }

  @looks.push(Look { start, end })
  @elapsed = end
}
