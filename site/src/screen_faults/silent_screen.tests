// Real trials in which the observer stops hearing from the baby's screen.
import test_tabs { BrowserTab, css, wait }
import ./fake_line { FakeLine }
import ../observing { headline, look, run_trial, start_session, text_of, verdict }
import ../state/line { Line }

with test_tabs, Line = FakeLine {}

test "a screen that falls silent stops the trial, and no other starts until it's heard again" {
  tab = start_session()
  tab.press("enter")
  tab.key_down("space")
  wait(4s)
  Line.is_cut = true
  wait(2400ms)
  expect headline(tab) == "Trial 1 · Habituation"
  wait(700ms)
  expect verdict(tab) == "Trial 1 is excluded. Baby's screen was closed or hidden."
  tab.press("enter")
  expect headline(tab) == "Open the baby's screen"

  Line.is_cut = false
  wait(600ms)
  expect headline(tab) == "Ready for trial 2"
}

// The screen dies, so the baby turns away, and that ends trial 2 before the silence is long enough
// to be noticed.
fn end_trial_in_silence() -> BrowserTab {
  tab = start_session()
  run_trial(tab, 2s)
  tab.press("enter")
  look(tab, 2s)
  Line.is_cut = true
  wait(2100ms)
  tab
}

test "a trial that ends while the screen is silent is excluded for good, and no other is" {
  tab = end_trial_in_silence()
  for key in ["enter", "b", "e"] { tab.press(key) }
  expect headline(tab) == "Ready for trial 3" and tab.is_disabled("End session")
  wait(1s)
  tab.press("u")
  expect verdict(tab) == "Trial 2 is excluded. Baby's screen was closed or hidden."
  expect text_of(tab, ".stage") == "Habituation: 1 counted, of 14 at most"

  Line.is_cut = false
  wait(600ms)
  run_trial(tab, 3s)
  expect verdict(tab) == "Trial 3 had 3.0 s of looking."
}

test "a reload doesn't rescue a trial that ended while the screen was silent" {
  tab = end_trial_in_silence()
  tab.reload()
  tab.click("Continue P01")
  expect verdict(tab) == "Trial 2 is excluded. Page was closed during the trial."
}

test "a screen that falls silent just after a trial doesn't cost that trial" {
  tab = start_session()
  run_trial(tab, 2s)
  Line.is_cut = true
  wait(4s)
  expect headline(tab) == "Open the baby's screen"
  expect verdict(tab) == "Trial 1 had 2.0 s of looking."
}

test "a fussy baby still gets a break if that trial is then lost to the screen's silence" {
  tab = end_trial_in_silence()
  tab.press("f")
  expect headline(tab) == "Time for a break"
  wait(1s)
  Line.is_cut = false
  wait(600ms)
  expect verdict(tab) == "Trial 2 is excluded. Baby's screen was closed or hidden."
  expect headline(tab) == "Time for a break"
}

test "a fussy trial that's lost to the screen's silence uses up a break, which is listed as its own" {
  tab = start_session()
  tab.press("enter")
  look(tab, 2s)
  Line.is_cut = true
  wait(2100ms)
  tab.press("f")
  wait(1s)
  Line.is_cut = false
  wait(600ms)
  expect verdict(tab) == "Trial 1 is excluded. Baby's screen was closed or hidden."

  for _ in 0..2 {
    expect headline(tab) == "Time for a break"
    for key in ["enter", "enter", "f"] { tab.press(key) }
  }

  expect headline(tab) == "Time to stop"
  tab.press("enter")
  expect text_of(tab, ".about").ends_with("Stopped with no breaks left")
  expect tab.texts(css("tbody small")) == ["Then a break. Called for fussiness."; 2]
}
