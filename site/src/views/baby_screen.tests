import test_tabs { BrowserTab, css, open_blank_tab, open_tab, role, wait }
import ../observing { end_session, headline, look, open_screen, run_trial, start_both, verdict }

with test_tabs

fn shown(screen: BrowserTab) -> Text {
  if screen.count(css("[role=img]")) == 0 { "nothing" } else { screen.name_of(css("[role=img]")) }
}

test "no trial starts until the baby's screen is open" {
  tab = open_tab("/")
  tab.click("Start session")
  tab.press("enter")
  expect headline(tab) == "Open the baby's screen"
  _ = open_screen(tab)
  expect headline(tab) == "Ready for trial 1"
}

test "the baby's screen follows the session, and goes blank without an observer" {
  (tab, screen) = start_both()
  expect shown(screen) == "Attention getter"
  for (key, expected) in [("b", "nothing"), ("enter", "Attention getter"), ("enter", "Bullseye")] {
    tab.press(key)
    wait(20ms)
    expect shown(screen) == expected
  }

  tab.close()
  wait(4s)
  expect shown(screen) == "nothing"
}

test "two sessions at once each have their own screen" {
  (first, first_screen) = start_both()
  (second, second_screen) = start_both()
  first.press("enter")
  second.press("b")
  wait(1s)
  expect shown(first_screen) == "Bullseye" and shown(second_screen) == "nothing"
}

test "a window that inherits the observer's storage doesn't blank the baby's screen" {
  (tab, screen) = start_both()
  popup = open_blank_tab()
  for key in tab.stored_keys(:tab) { popup.store(:tab, key, tab.stored(:tab, key)) }
  tab.press("enter")
  popup.visit("/")
  for _ in 0..10 {
    wait(100ms)
    expect shown(screen) == "Bullseye"
  }
}

// Gives the first test picture, and all that the observer saw during and after each test trial.
// Each session has a browser of its own, so that they can all have the same code.
fn watch_tests(browser: Str) -> (Text, List<Text>) {
  (tab, screen) = start_both(browser: browser)
  for looking in [3s, 3s, 3s, 1s, 1s, 1s] { run_trial(tab, looking) }
  var pictures = List<Text>(), seen = List<Text>()
  for _ in 0..4 {
    tab.press("enter")
    look(tab, 2s)
    pictures.push(shown(screen))
    seen.push("{tab.title()} {tab.screen()}")
    wait(2100ms)
    seen.push("{tab.count(css(".novel"))} {tab.screen()}")
  }

  expect pictures[0] != pictures[1] and pictures[..2] == pictures[2..]
  tab.close()
  screen.close()
  (pictures[0], seen)
}

test "the observer sees exactly the same, whichever test picture comes first" {
  set_time_limit(5m)
  (first_picture, first_view) = watch_tests("first")
  for attempt in 0..12 {
    (picture, seen) = watch_tests("{attempt}")
    expect seen == first_view
    if picture != first_picture { return }
  }

  panic("the order of the test pictures never changed")
}

test "a forgotten copy of the baby's screen in a background tab doesn't cost a trial" {
  tab = open_tab("/")
  tab.click("Start session")
  open_screen(tab).hide()
  wait(150ms)
  _ = open_screen(tab)
  run_trial(tab, 2s)
  expect verdict(tab) == "Trial 1 had 2.0 s of looking."
}

type Fate = left_open | hidden | reloaded | closed

// The observer can see a second window, and the baby can't.
test "whatever becomes of a second window, only the baby's screen shows a picture or decides a trial" {
  set_time_limit(120s)
  tab = open_tab("/")
  tab.click("Start session")
  screen = open_screen(tab)
  tab.press("enter")
  tab.key_down("space")
  spare = open_tab(screen.address())
  wait(600ms)
  expect shown(spare) == "nothing"

  fate = each(Fate.all)
  match fate {
    :left_open => {}
    :hidden => spare.hide()
    :reloaded => spare.reload()
    :closed => spare.close()
  }

  wait(600ms)
  expect headline(tab) == "Trial 1 · Habituation" and shown(screen) == "Bullseye"
  if fate is :hidden { spare.show() }
  if fate is not :closed { expect shown(spare) == "nothing" }

  screen.close()
  wait(1s)
  expect verdict(tab) == "Trial 1 is excluded. Baby's screen was closed or hidden."
  expect headline(tab) == "Open the baby's screen"
}

test "a baby's screen that's reloaded is taken back, and a second window says that it's spare" {
  (tab, screen) = start_both()
  screen.reload()
  spare = open_tab(screen.address())
  wait(100ms)
  tab.press("enter")
  wait(100ms)
  expect shown(screen) == "Bullseye"
  expect spare.has_text(css("main"), "Another window is already the baby's screen")
}

test "a baby who's waiting at the screen doesn't see the pictures of a practice" {
  (tab, screen) = start_both()
  end_session(tab)
  tab.click(role(:link, "Run"))
  tab.click("Practice with Ada")
  tab.press("enter")
  wait(1s)
  expect headline(tab) == "Trial 1 · Habituation" and shown(screen) == "nothing"
}
