import test_tabs { becomes_true, css, open_tab, role, wait }
import ../observing {
  end_session, headline, look, open_screen, run_trial, start_practice, start_session, text_of,
  verdict,
}

with test_tabs

test "a reload keeps the session and its screen, and excludes the trial that it cut short" {
  tab = start_session()
  run_trial(tab, 3s)
  tab.press("enter")
  look(tab, 2s)
  wait(100ms)
  tab.reload()
  wait(1s)
  tab.click("Continue P01")
  expect verdict(tab) == "Trial 2 is excluded. Page was closed during the trial."
  expect headline(tab) == "Ready for trial 3" and text_of(tab, ".bar") == "3.0 | 2.0"
}

test "a reload between trials keeps the last one" {
  tab = if each(true, false) { start_session() } else { start_practice() }
  run_trial(tab, 3s)
  tab.reload()
  tab.click(css(".unfinished button"))
  expect verdict(tab) == "Trial 1 had 3.0 s of looking."
}

test "a session that's taken over during a trial loses that trial, and its first tab can't add to it" {
  first = open_tab("/")
  first.click("Start session")
  screen = open_screen(first)
  second = open_tab("/?view=sessions")
  first.press("enter")
  look(first, 2s)
  first.key_down("space")
  wait(100ms)
  expect screen.count(css(".picture")) == 1
  second.click("Continue P01")
  expect becomes_true(2s, () => screen.count(css(".picture")) == 0)
  end_session(second)
  first.key_up("space")
  run_trial(first, 2s)
  second.reload()
  [row] = second.texts(css("tbody tr:has(.looks)")) else panic("one trial was run")
  expect row.ends_with("Cut short Excluded: Page was closed during the trial")
}

test "a session stays sealed in a second tab, and only one tab at a time can run it" {
  first = start_practice()
  run_trial(first, 2s)
  second = open_tab("/?view=sessions")
  expect second.is_visible("No session has ended yet. Try a practice, under Run.")
  second.click("Continue Ada (practice)")
  expect becomes_true(2s, () => first.is_visible("That session has moved to another tab."))
  expect headline(first) == "" and headline(second) == "Ready for trial 2"
}

// A save that has failed is made along with that tab's next one, however much later that is.
test "a save that comes late doesn't undo what another tab has done with the session" {
  set_time_limit(120s)
  first = start_practice()
  second = open_tab("/?view=sessions")
  first.set_storage_full(true)
  run_trial(first, 2s)
  first.set_storage_full(false)
  second.click("Continue Ada (practice)")
  run_trial(second, 3s)
  end_session(second)
  second.click(role(:link, "Sessions"))
  is_deleted = each(false, true)
  if is_deleted {
    second.click("Delete Ada (practice)")
    second.click("Delete it")
  }

  expect becomes_true(2s, () => headline(first) == "")
  first.click("Practice with Milo")
  wait(1s)
  second.reload()
  expect second.count(css(".unfinished")) == 1 and second.is_visible("Continue Milo (practice)")
  expect second.count(css("tbody a")) == if is_deleted { 0 } else { 1 }
  if not is_deleted {
    second.click(role(:link, "Ada (practice)"))
    expect text_of(second, ".bar") == "3.0"
  }
}

test "a session isn't continued until that can be saved, and its old record then goes" {
  first = start_practice()
  run_trial(first, 2s)
  second = open_tab("/")
  second.set_storage_full(true)
  second.click("Continue Ada (practice)")
  expect second.is_visible("That session wasn't continued, because this browser couldn't save it.")
  expect headline(first) == "Ready for trial 2" and headline(second) == ""

  second.set_storage_full(false)
  second.click("Continue Ada (practice)")
  end_session(second)
  (_, some(id)) = second.address().cut('=') else panic("the address names a session")
  expect text_of(second, ".bar") == "2.0"
  expect becomes_true(2s, () => second.stored_file("visits/{id}") is none)
}

test "practice is listed but not downloaded, and deleting asks first" {
  tab = start_session()
  run_trial(tab, 2s)
  end_session(tab)
  tab.click(role(:link, "Run"))
  tab.click("Practice with Ada")
  run_trial(tab, 2s)
  end_session(tab)
  tab.click(role(:link, "Sessions"))
  expect text_of(tab, "tbody a") == "Ada (practice) | P01"

  tab.click("Download all but practice")
  lines = tab.downloads()[0].text().lines()
  expect lines.size == 2 and lines[1].contains("P01")

  tab.click("Delete P01")
  tab.click("Cancel")
  tab.click("Delete Ada (practice)")
  tab.click("Delete it")
  tab.reload()
  expect text_of(tab, "tbody a") == "P01"
}

test "a damaged session doesn't go missing in silence" {
  tab = open_tab("/?view=sessions")
  tab.store_file("visits/damaged", "[1, 2".bytes)
  tab.reload()
  expect tab.is_visible("1 saved session couldn't be read.")
}

const first_layout: [u8] = embed "first_layout.json"

test "a session that the first version saved still reads the same" {
  tab = open_tab("/?session=old")
  tab.store_file("visits/old", first_layout)
  tab.reload()
  expect tab.texts(css("tbody tr:has(.looks)")) == [
    "1 Habituation Bullseye 8.000 10.000 Looked away Baseline",
    "2 Habituation Bullseye 1.500 1.500 Cut short Excluded: Baby's screen was closed or hidden",
    "3 Habituation Bullseye 2.000 4.000 Looked away Compared",
    "4 Test 1 Checkers (new) 5.000 7.000 Looked away Test",
  ]
}

test "a session that the first version saved during a trial can be continued" {
  running = `{"running":[{"test":1},{"looks":[{"start":0,"end":1200}],"elapsed":1200}]}`
  tab = open_tab("/")
  tab.store_file("visits/old", first_layout.replace(`{"ended":"ended_early"}`, running))
  tab.reload()
  tab.click("Continue P07")
  expect verdict(tab) == "Trial 5 is excluded. Page was closed during the trial."
  expect text_of(tab, ".bar") == "8.0 | 1.5 | 2.0 | 5.0 | 1.2"
}
