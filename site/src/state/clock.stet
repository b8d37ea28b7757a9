// The clock that trials are timed by. It's the one that events are stamped by, in milliseconds.
import browser

// This only sets how soon the screens follow. A look's times come from its press and its release.
const tick = 40ms

pub fn now() -> F64 { window.performance.now() }

// What this clock read at a time of day, which is all that two windows can compare.
pub fn reading_at(moment: Moment) -> F64 { now() - F64((Clock.now() - moment).ms()) }

// Waits a tick, and gives the time that it was due. If it wakes late, keys may be waiting that say
// what the baby did since then.
pub fn next_tick() -> F64 {
  due = now() + F64(tick.ms())
  await sleep(tick)
  due
}
