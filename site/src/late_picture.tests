// Real trials whose picture is slow to come. Once a screen wakes, it takes a few frames to draw.
import test_tabs { BrowserTab, css, wait }
import ./fake_line { FakeLine }
import ./observing { end_session, headline, look, start_session, text_of, verdict }
import ./state/line { Line }

with test_tabs, Line = FakeLine {}

const drawing_ms = 70

fn start_stalled_trial() -> BrowserTab {
  tab = start_session()
  Line.is_screen_stalled = true
  tab.press("enter")
  tab
}

// Ends the session, and gives its one trial's looking and length in milliseconds.
fn recorded(tab: BrowserTab) -> (Int, Int) {
  end_session(tab)
  (time_in(tab, 5), time_in(tab, 6))
}

fn time_in(tab: BrowserTab, column: Int) -> Int {
  seconds = text_of(tab, ".trials tbody td:nth-child({column})")
  seconds.replace(".", "").to_int() else panic("that column has a time")
}

test "a key that's held before the picture comes counts from the picture" {
  tab = start_stalled_trial()
  tab.key_down("space")
  wait(2s)
  Line.is_screen_stalled = false
  wait(3s)
  tab.key_up("space")
  wait(1950ms)
  expect headline(tab) == "Trial 1 · Habituation"
  wait(100ms)
  expect headline(tab) == "Ready for trial 2" and tab.count(css(".bar.part-counted")) == 1

  (looking, length) = recorded(tab)
  expect 3000 - drawing_ms <= looking <= 3000 and length == looking + 2000
  expect tab.count(css(".look")) == 1 and tab.attribute(css(".look"), "x") == "0"
}

test "a look that's over before the picture comes is no look" {
  tab = start_stalled_trial()
  wait(500ms)
  look(tab, 1s)
  wait(500ms)
  Line.is_screen_stalled = false
  wait(7990ms)
  expect headline(tab) == "Trial 1 · Habituation"
  wait(110ms)
  expect verdict(tab) == "Trial 1 is excluded. Never looked."
  expect recorded(tab) == (0, 8000)
}

test "a trial whose screen stalls for 5 s is excluded for good, with no looking" {
  tab = start_stalled_trial()
  tab.key_down("space")
  wait(3s)
  expect verdict(tab) == "Trial 1 is excluded. Baby's screen was closed or hidden."
  wait(2s)
  Line.is_screen_stalled = false
  wait(600ms)
  tab.press("u")
  expect verdict(tab) == "Trial 1 is excluded. Baby's screen was closed or hidden."
  expect headline(tab) == "Ready for trial 2" and recorded(tab) == (0, 0)
}

// Whether the key is held, for each stretch of 200 ms. These are too short for a trial to time out.
type Keys = List<Bool> where it.size <= 9

fn play(tab: BrowserTab, keys: Keys) {
  for is_held in keys {
    if is_held { look(tab, 200ms) } else { wait(200ms) }
  }
}

test "whatever the key does before the picture comes, a trial has just the time after it" (
  before: Keys,
  is_held_as_it_comes: Bool,
  after: Keys,
) {
  set_time_limit(5m)
  tab = start_stalled_trial()
  play(tab, before)
  Line.is_screen_stalled = false
  play(tab, [is_held_as_it_comes])
  play(tab, after)
  tab.press("m")

  (looking, length) = recorded(tab)
  first_stretch = length - 200 * after.size
  expect 200 - drawing_ms <= first_stretch <= 200
  expect looking
    == 200 * after.count(it => it) + (if is_held_as_it_comes { first_stretch } else { 0 })
}
