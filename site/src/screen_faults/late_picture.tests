// Real trials whose picture is slow to come. In a page test, drawing it takes no time.
import random { Rng }
import test_tabs { BrowserTab, becomes_true, css, wait }
import ./fake_line { FakeLine }
import ../observing { end_session, headline, look, run_trial, start_session, text_of, verdict }
import ../state/line { Line }

with test_tabs, Line = FakeLine {}

fn start_stalled_trial() -> BrowserTab {
  tab = start_session()
  expect becomes_true(1s, () => headline(tab) == "Ready for trial 1")
  Line.is_screen_stalled = true
  tab.press("enter")
  tab
}

// The fake line only hands over what it has been holding at the start or the end of a wait.
fn wake_screen() {
  Line.is_screen_stalled = false
  wait(0s)
}

// Ends the session, and gives its one trial's looking and length in milliseconds.
fn recorded(tab: BrowserTab) -> (Int, Int) {
  end_session(tab)
  (time_in(tab, 5), time_in(tab, 6))
}

fn time_in(tab: BrowserTab, column: Int) -> Int {
  seconds = text_of(tab, ".trials tbody td:nth-child({column})")
  seconds.replace(".", "").to_int() else panic("that column has a time")
}

test "a key that's held before the picture comes counts from the picture" {
  tab = start_stalled_trial()
  tab.key_down("space")
  wait(2s)
  expect headline(tab) == "Trial 1 is starting…"
  expect text_of(tab, ".clocks dd") == "0.0 s | 0.0 s of 8.0 s | 0.0 s of 20.0 s"
  wake_screen()
  wait(3s)
  tab.key_up("space")
  wait(1950ms)
  expect headline(tab) == "Trial 1 · Habituation"
  wait(100ms)
  expect headline(tab) == "Ready for trial 2" and tab.count(css(".bar.part-counted")) == 1

  expect recorded(tab) == (3000, 5000)
  expect tab.count(css(".look")) == 1 and tab.attribute(css(".look"), "x") == "0"
}

test "a look that's over before the picture comes is no look" {
  tab = start_stalled_trial()
  wait(500ms)
  look(tab, 1s)
  wait(500ms)
  wake_screen()
  wait(7990ms)
  expect headline(tab) == "Trial 1 · Habituation"
  wait(110ms)
  expect verdict(tab) == "Trial 1 is excluded. Never looked."
  expect recorded(tab) == (0, 8000)
}

test "a trial whose screen stalls for 5 s is excluded for good, with no looking" {
  tab = start_stalled_trial()
  tab.key_down("space")
  wait(3s)
  expect verdict(tab) == "Trial 1 is excluded. Baby's screen didn't show the picture in time."
  wait(2s)
  wake_screen()
  wait(600ms)
  tab.press("u")
  expect verdict(tab) == "Trial 1 is excluded. Baby's screen didn't show the picture in time."
  expect headline(tab) == "Ready for trial 2" and recorded(tab) == (0, 0)
}

test "whatever excludes a running trial excludes one that's starting, and no other key acts" {
  set_time_limit(120s)
  tab = start_stalled_trial()
  look(tab, 1s)
  for key in ["enter", "b", "e"] { tab.press(key) }
  expect headline(tab) == "Trial 1 is starting…"

  (cause, reason) = each(
    ("f", "Baby was fussy"),
    ("d", "Distraction in the room"),
    ("blur", "Observer's window lost the keyboard"),
    ("reload", "Page was closed during the trial"),
  )
  match cause {
    "blur" => {
      tab.hide()
      tab.show()
    }
    "reload" => {
      tab.reload()
      tab.click("Continue P01")
    }
    else => tab.press(cause)
  }

  wake_screen()
  wait(600ms)
  tab.press("u")
  expect verdict(tab) == "Trial 1 is excluded. {reason}." and recorded(tab) == (0, 0)
}

test "a trial doesn't start on the word that the last one's picture was up" {
  tab = start_session()
  run_trial(tab, 2s)
  Line.is_screen_deaf = true
  tab.press("enter")
  look(tab, 2900ms)
  expect headline(tab) == "Trial 2 is starting…"
  wait(140ms)
  expect verdict(tab) == "Trial 2 is excluded. Baby's screen didn't show the picture in time."
}

// Holds the key or leaves it, at random, for up to nine stretches of 200 ms. That's too short for a
// trial to time out. Gives for how many milliseconds it was held, and how many passed.
fn play(tab: BrowserTab, edit dice: Rng) -> (Int, Int) {
  keys = List.filled_by(dice.below(10), _ => dice.chance(0.5))
  for is_held in keys {
    if is_held { look(tab, 200ms) } else { wait(200ms) }
  }

  (200 * keys.count(it => it), 200 * keys.size)
}

test "whatever the key does before the picture comes, a trial has just the time after it" {
  set_time_limit(120s)
  var dice = random.new(each(0..24))
  tab = start_stalled_trial()
  _ = play(tab, edit dice)
  wake_screen()
  after_picture = play(tab, edit dice)
  tab.press("m")
  expect recorded(tab) == after_picture
}
