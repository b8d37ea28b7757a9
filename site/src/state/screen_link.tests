import test_tabs { wait }
import ../fake_line { FakeLine }
import ../observing { headline, look, run_trial, start_session, verdict }

with test_tabs, Line = FakeLine {}

test "a screen that falls silent stops the trial, and no other starts until it's heard again" {
  tab = start_session()
  tab.press("enter")
  tab.key_down("space")
  wait(4s)
  Line.is_cut = true
  wait(2400ms)
  expect headline(tab) == "Trial 1 · Habituation"
  wait(700ms)
  expect verdict(tab) == "Trial 1 is excluded. Baby's screen was closed or hidden."
  tab.press("enter")
  expect headline(tab) == "Open the baby's screen"

  Line.is_cut = false
  wait(600ms)
  expect headline(tab) == "Ready for trial 2"
}
