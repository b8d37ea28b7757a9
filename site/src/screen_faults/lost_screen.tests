// Real trials in which the baby's screen is closed or hidden.
import test_tabs { css, wait }
import ../observing { end_session, headline, look, start_both, verdict }

with test_tabs

test "hiding or closing the baby's screen excludes the trial" {
  (tab, screen) = start_both()
  tab.press("enter")
  look(tab, 2s)
  if each(true, false) { screen.hide() } else { screen.close() }
  wait(100ms)
  expect verdict(tab) == "Trial 1 is excluded. Baby's screen was closed or hidden."
  expect headline(tab) == "Open the baby's screen"
}

test "the page's own faults neither add to the exclusions in a row nor reset them" {
  set_time_limit(120s)
  (tab, screen) = start_both()
  for number in 1..=6 {
    tab.press("enter")
    screen.hide()
    wait(100ms)
    screen.show()
    wait(100ms)
    expect verdict(tab) == "Trial {number} is excluded. Baby's screen was closed or hidden."
    expect headline(tab) == "Ready for trial {number + 1}"
  }

  tab.press("enter")
  wait(8100ms)
  tab.press("enter")
  tab.hide()
  tab.show()
  expect verdict(tab) == "Trial 8 is excluded. Observer's window lost the keyboard."
  expect headline(tab) == "Ready for trial 9"
  tab.press("enter")
  wait(8100ms)
  expect headline(tab) == "Time for a break"
  tab.press("enter")
  end_session(tab)
  expect tab.texts(css("tbody small")) == ["Then a break. Called for excluded trials."]
  expect tab.has_text(css("tbody tr:nth-child(9)"), "Then a break.")
}
