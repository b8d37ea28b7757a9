// The observer's keys, when something tries to take the focus during a trial.
import test_tabs { BrowserTab, wait }
import ../observing { look, start_practice, text_of, verdict }

with test_tabs

// The notice that a save has failed is outside the observer's view, and has a button.
fn start_trial_with_notice() -> BrowserTab {
  tab = start_practice()
  tab.set_storage_full(true)
  tab.press("enter")
  wait(100ms)
  tab
}

test "a look ends when Space is let go, even after a notice has taken the focus" {
  tab = start_trial_with_notice()
  tab.key_down("space")
  wait(2s)
  tab.focus("Dismiss")
  tab.key_up("space")
  wait(20s)
  expect verdict(tab) == "Trial 1 had 2.0 s of looking."
}

// Seven presses of Tab go past every control that a trial has, and on to the notice.
test "wherever Tab takes the focus in a trial, Space is timed and an exclusion is heard" {
  set_time_limit(120s)
  tab = start_trial_with_notice()
  for presses in 1..=7 {
    tab.key_down("space")
    for _ in 0..presses { tab.press("tab") }
    wait(200ms)
    tab.key_up("space")
    wait(300ms)
    look(tab, 450ms)
    expect text_of(tab, ".looked dd") == "0.6 s"
    tab.press("d")
    expect verdict(tab) == "Trial {presses} is excluded. Distraction in the room."

    // A break that the observer takes keeps these exclusions from ending the session.
    for key in ["b", "enter", "enter"] { tab.press(key) }
  }
}
