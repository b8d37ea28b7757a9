// Real trials in which the baby's screen stops hearing from the observer, and so may go blank.
import test_tabs { css, wait }
import ./fake_line { FakeLine }
import ../observing { headline, run_trial, start_both, verdict }
import ../state/line { Line }

with test_tabs, Line = FakeLine {}

const blank = "Baby's screen went blank during the trial"

// Times are in half seconds. The screen can only go blank 400 ms into one, and the trial ends 200
// ms into one, so looking at the screen as each begins tells which came first.
test "a trial counts exactly if its picture is up throughout, however late the observer hears" {
  set_time_limit(5m)
  deaf_for = each(4, 7, 14)
  (looking, is_heard_late) = (each(2, 3, 7), each(false, true))
  (tab, screen) = start_both()
  tab.key_down("space")
  tab.press("enter")
  end = looking + 4
  var was_up = true
  for time in 0..17 {
    Line.is_screen_deaf = 1 <= time <= deaf_for
    Line.is_observer_behind = is_heard_late and end - 2 <= time <= end
    wait(200ms)
    if time == looking { tab.key_up("space") }
    wait(300ms)
    if time < end and screen.count(css(".picture")) == 0 { was_up = false }
  }

  tab.press("u")
  expect verdict(tab)
    == if was_up {
      "Trial 1 had {F64(5 * looking + 2) / 10.0} s of looking."
    } else {
      "Trial 1 is excluded. {blank}."
    }

  expect headline(tab) == "Ready for trial 2" and tab.is_enabled("Start trial 2")
}

test "a trial that's run again, since its first try was never saved, is timed from its own picture" {
  set_time_limit(120s)
  (tab, _) = start_both()
  tab.set_storage_full(true)
  run_trial(tab, 2s)
  tab.set_storage_full(false)
  tab.reload()
  tab.click("Continue P01")
  tab.key_down("space")
  wait(1s)
  tab.press("enter")
  wait(3s)
  tab.key_up("space")
  wait(2100ms)
  expect verdict(tab) == "Trial 1 had 3.0 s of looking."
}
