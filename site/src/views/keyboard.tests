import test_tabs { BrowserTab, wait }
import ../observing { start_practice, verdict }

with test_tabs

// The notice that a save has failed is outside the observer's view, and has a button.
fn start_trial_with_notice() -> BrowserTab {
  tab = start_practice()
  tab.set_storage_full(true)
  tab.press("enter")
  wait(100ms)
  tab
}

test "a look ends when Space is let go, even after a notice has taken the focus" {
  tab = start_trial_with_notice()
  tab.key_down("space")
  wait(2s)
  tab.focus("Dismiss")
  tab.key_up("space")
  wait(20s)
  expect verdict(tab) == "Trial 1 had 2.0 s of looking."
}
