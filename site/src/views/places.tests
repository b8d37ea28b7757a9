// Real sessions that start while a sample is open.
import test_tabs { BrowserTab, becomes_true, css, open_tab, role, wait }
import ../observing {
  end_session, headline, look, open_screen, run_trial, start_session, text_of, verdict,
}
import ../sampling { open_sample, open_with, start_in_sample }
import ../rules/criteria { Criteria }
import ../rules/playing { habituating, session_with, visit_in }
import ../rules/sample { Sample }
import ../rules/study { Condition, Study }

with test_tabs

const full = "Every place in the sample is taken, so no real session can start."

// Runs a trial, and gives the picture that the baby's screen showed.
fn watch_trial(tab: BrowserTab, screen: BrowserTab, looking: Duration) -> Text {
  tab.press("enter")
  look(tab, looking)
  shown = screen.name_of(css(".picture"))
  wait(2100ms)
  shown
}

test "a sample leaves an older session and a practice as they were" {
  set_time_limit(120s)
  tab = open_tab("/")
  tab.click("Start session")
  _ = open_screen(tab)
  run_trial(tab, 2s)
  end_session(tab)
  open_sample(tab, 8)
  tab.click(role(:link, "Run"))
  expect text_of(tab, ".kept") == "0 of 8 babies kept"

  tab.click("Practice with Ada")
  run_trial(tab, 2s)
  end_session(tab)
  for code in ["Ada (practice)", "P01"] {
    tab.click(role(:link, "Sessions"))
    tab.click(role(:link, code))
    expect text_of(tab, ".trials tbody td:nth-child(3)") == "Bullseye"
  }

  tab.click(role(:link, "Run"))
  expect text_of(tab, ".kept") == "0 of 8 babies kept"
}

test "a session that's left unfinished keeps its criteria, and stays out of a later sample" {
  set_time_limit(120s)
  tab = start_session()
  run_trial(tab, 3s)
  tab.reload()
  tab.click(role(:link, "Study"))
  tab.type("Target", "65")
  open_sample(tab, 4)
  tab.click(role(:link, "Sample 1"))
  expect tab.is_enabled("Close the sample")

  tab.click("Continue P01")
  end_session(tab)
  expect tab.count(css(".membership")) == 0
  expect text_of(tab, ".trials tbody td:nth-child(3)") == "Bullseye"
  expect tab.has_text(css("main"), "falls to 50% of the first 3.")
  tab.click(role(:link, "Run"))
  expect text_of(tab, ".kept") == "0 of 4 babies kept"
  expect tab.has_text(css(".criteria"), "falls to 65% of the first 3.")
}

test "four full runs show each condition once, and then no session starts" {
  set_time_limit(10m)
  swaps_pictures = each(true, false)
  tab = open_tab("/")
  open_sample(tab, 4, swaps_pictures: swaps_pictures)
  start_in_sample(tab)
  screen = open_screen(tab)
  var seen = List<Text>()
  for kept in 1..=4 {
    if kept > 1 { start_in_sample(tab) }
    shown = (habituating + [1000; 4]).map(time => watch_trial(tab, screen, Duration.from_ms(time)))
    expect shown[..6].all(it => it == shown[0])
      and shown[6] != shown[7]
      and shown[6..8] == shown[8..]
    seen.push("{shown[0]}, then {shown[6]}")
    expect tab.has_text(css(".advice"), "stays sealed")
    tab.click("Finish and see results")
    tab.click(role(:link, "Run"))
    expect text_of(tab, ".kept") == "{kept} of 4 babies kept"
  }

  expect seen.sorted().join(". ")
    == if swaps_pictures {
      "Bullseye, then Bullseye. Bullseye, then Checkers. Checkers, then Bullseye. Checkers, then Checkers"
    } else {
      "Bullseye, then Bullseye. Bullseye, then Bullseye. Bullseye, then Checkers. Bullseye, then Checkers"
    }

  tab.press_in("Participant code", "enter")
  expect tab.is_disabled("Start session") and text_of(tab, ".full") == full
  expect tab.is_enabled("Practice with Ada")
  tab.click(role(:link, "Study"))
  expect tab.has_text(css(".fixed"), "Sample 1 is open")
}

fn saved_condition(tab: BrowserTab) -> Text {
  (_, some(id)) = tab.address().cut('=') else panic("the address names a session")
  expect becomes_true(2s, () => tab.stored_file("visits/{id}") is not none)
  saved = tab.stored_file("visits/{id}")?.text() else ""
  "{saved.contains(`"is_swapped":true`)} {saved.contains(`"is_novel_first":true`)}"
}

// A session that's ended at once frees its place, so each of these is the sample's first baby.
test "the first baby can get any condition" {
  set_time_limit(5m)
  tab = open_with(Sample(1, Study {}, 4, true), [], "/")
  var seen = Set<Text>()
  for _ in 0..40 {
    start_in_sample(tab)
    end_session(tab)
    _ = seen.add(saved_condition(tab))
    if seen.size == 4 { return }
  }

  panic("the only conditions were {seen.size}")
}

test "an unfinished session holds its place in every tab, and goes on with the same picture" {
  set_time_limit(5m)
  var last = visit_in(1, "P04", :swapped_novel_first, none)
  last.session = session_with(Criteria {}, habituating)
  kept = List.filled_by(3, i => visit_in(1, "P0{i + 1}", Condition.all[i], :completed))
  tab = open_with(Sample(1, Study {}, 4, true), kept + [last], "/")
  tab.click("Continue P04")
  screen = open_screen(tab)
  tab.press("enter")
  look(tab, 1s)
  expect screen.name_of(css(".picture")) == "Bullseye"
  tab.reload()
  wait(1s)
  for either in [tab, open_tab("/")] {
    expect either.is_disabled("Start session") and text_of(either, ".full") == full
    expect text_of(either, ".kept") == "3 of 4 babies kept"
  }

  tab.click("Continue P04")
  expect verdict(tab) == "Trial 7 is excluded. Page was closed during the trial."
  expect becomes_true(2s, () => headline(tab) == "Ready for trial 8")
  expect watch_trial(tab, screen, 1s) == "Bullseye" and watch_trial(tab, screen, 1s) == "Checkers"
}

// A tab that has been asleep hears of both at once, and would otherwise save the session again.
test "a session that's ended and deleted in another tab can't take its place back" {
  tab = open_with(Sample(1, Study {}, 4, true), [visit_in(1, "P01", :novel_first, none)], "/")
  tab.click("Continue P01")
  wait(1s)
  tab.store_file("visits/P01", none)
  tab.store_file("deleted_codes/P01", `"P01"`.bytes)
  expect becomes_true(2s, () => tab.is_visible("That session has moved to another tab."))
  expect tab.count(css(".console, .unfinished")) == 0
}
