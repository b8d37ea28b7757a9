// Real trials for which the baby's screen lacks a picture's file.
import test_tabs { BrowserTab, becomes_true, css, open_tab, role, wait }
import ../observing {
  add_picture, headline, look, one_pixel, open_screen, run_trial, text_of, verdict,
}
import ../rules/study { Role }

with test_tabs

fn lose_duck(tab: BrowserTab, is_damaged: Bool) {
  tab.store_file("picture/duck.gif", if is_damaged { "GIF".bytes } else { none })
}

fn start_with_duck(used_as: Role) -> BrowserTab {
  tab = open_tab("/?view=study")
  add_picture(tab, "duck.gif", one_pixel, used_as: used_as)
  expect becomes_true(5s, () => tab.has_text(css(".chosen"), "duck.gif"))
  tab.click(role(:link, "Run"))
  tab.click("Start session")
  tab
}

// A missing new picture holds up even the first trial. If it only held up the trials that show it,
// the observer would learn which those were.
test "no trial starts while either picture's file is missing or damaged" {
  set_time_limit(120s)
  tab = start_with_duck(each(Role.familiar, Role.novel))
  lose_duck(tab, each(true, false))
  _ = open_screen(tab)
  run_trial(tab, 2s)
  expect headline(tab) == "Waiting for a picture" and tab.has_text(css(".advice"), "duck.gif")
  expect tab.count(css(".bar")) == 0
}

test "losing either picture's file excludes the trial, and adding it again lets the session go on" {
  set_time_limit(120s)
  (used_as, is_damaged) = each((Role.familiar, false), (Role.novel, true))
  tab = start_with_duck(used_as)
  screen = open_screen(tab)
  expect becomes_true(2s, () => headline(tab) == "Ready for trial 1")
  tab.press("enter")
  look(tab, 2s)
  wait(1800ms)
  lose_duck(screen, is_damaged)
  wait(1s)
  tab.press("u")
  expect verdict(tab) == "Trial 1 is excluded. A picture's file was missing."
  expect headline(tab) == "Waiting for a picture"

  add_picture(open_tab("/?view=study"), "duck.gif", one_pixel, used_as: used_as)
  expect becomes_true(5s, () => headline(tab) == "Ready for trial 2")
  tab.press("enter")
  look(tab, 2s)
  expect screen.name_of(css(".picture"))
    == if used_as is :familiar { "duck.gif" } else { "Bullseye" }
  wait(2100ms)
  expect text_of(tab, ".stage") == "Habituation: 1 counted, of 14 at most"
}

test "a change to some other picture's file doesn't disturb a trial" {
  tab = start_with_duck(:familiar)
  screen = open_screen(tab)
  expect becomes_true(2s, () => headline(tab) == "Ready for trial 1")
  tab.press("enter")
  screen.store_file("picture/spare.gif", "GIF".bytes)
  look(tab, 2s)
  wait(2100ms)
  expect verdict(tab) == "Trial 1 had 2.0 s of looking."
}
