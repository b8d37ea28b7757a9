import test_tabs { css, open_tab, role }
import ../observing {
  end_session, headline, open_screen, run_trial, run_whole_session, start_session, store_visit,
  text_of, verdict,
}
import ../rules/study { Study }
import ../rules/visit { Visit }

with test_tabs

fn marked(picture: Str) -> Text {
  if picture == "Checkers" { "Checkers (new)" } else { picture }
}

test "the results have every trial, with the picture that the baby was really shown" {
  set_time_limit(120s)
  (tab, first, second) = run_whole_session()
  tab.reload()
  expect tab.texts(css("tbody tr:has(.looks)")) == [
    "1 Habituation Bullseye 5.000 8.000 Looked away Baseline",
    "2 Habituation Bullseye 9.000 11.000 Looked away Excluded: Baby was fussy Then a break. Called for fussiness.",
    "3 Habituation Bullseye 4.000 6.000 Looked away Baseline",
    "4 Habituation Bullseye 3.000 5.000 Looked away Baseline",
    "5 Habituation Bullseye 2.000 4.000 Looked away Compared",
    "6 Habituation Bullseye 2.000 4.000 Looked away Compared",
    "7 Habituation Bullseye 1.500 3.500 Looked away Compared",
    "8 Test 1 {marked(first)} 7.000 9.000 Looked away Test",
    "9 Test 2 {marked(second)} 0.500 2.500 Looked away Excluded: Looked for less than 1.0 s",
    "10 Test 2 {marked(second)} 3.000 5.000 Looked away Test",
    "11 Test 3 {marked(first)} 5.000 7.000 Looked away Test",
    "12 Test 4 {marked(second)} 1.000 3.000 Looked away Test",
  ]

  (favorite, figures, novel_bars) = if first == "Checkers" {
    ("new", "2.00 s | 6.00 s | 75% | 2 of 12", "7.0 | 5.0")
  } else {
    ("familiar", "6.00 s | 2.00 s | 25% | 2 of 12", "3.0 | 1.0")
  }

  expect text_of(tab, ".finding")
    == "Habituated after 6 counted trials, and looked longer at the {favorite} picture."
  expect text_of(tab, ".figures dd") == figures
  expect tab.name_of(css(".with-picture:nth-child(1) .picture")) == "Bullseye"
  expect tab.name_of(css(".with-picture:nth-child(2) .picture")) == "Checkers"
  expect tab.count(css("tbody tr:nth-child(1) .look")) == 2
  expect tab.attribute(css("tbody tr:nth-child(3) .look"), "width") == "4000"
  expect tab.attribute(css("tbody tr:nth-child(3) .look-strip"), "viewBox") == "0 0 11000 1"
  expect text_of(tab, ".bar.novel") == novel_bars
  expect text_of(tab, ".about").ends_with("Completed")

  tab.click("Download CSV")
  [file] = tab.downloads() else panic("one file was offered")
  expect file.name == "P01 trials.csv" and file.text().lines().size == 13
  expect file.text().lines()[2].contains(",excluded,Baby was fussy,Called for fussiness,")

  tab.visit("/?view=sessions")
  expect text_of(tab, "tbody tr")
    .ends_with(if first == "Checkers" { "Completed 6 75%" } else { "Completed 6 25%" })
}

test "equal test means favor neither picture" {
  set_time_limit(120s)
  tab = start_session()
  for looking in [4s, 4s, 4s, 2s, 2s, 2s, 3s, 2s, 1s, 2s] { run_trial(tab, looking) }
  tab.click("Finish and see results")
  expect text_of(tab, ".finding")
    == "Habituated after 6 counted trials, and looked equally at both pictures."
  expect text_of(tab, ".figures dd") == "2.00 s | 2.00 s | 50% | 0 of 10"
}

test "a session that's ended partway through a pair takes its share from the means" {
  set_time_limit(120s)
  (is_novel_first, figures) =
    each((true, "2.00 s | 5.00 s | 71% | 0 of 9"), (false, "5.00 s | 2.00 s | 29% | 0 of 9"))
  tab = open_tab("/")
  store_visit(tab, Visit("id", "P01", Moment.epoch(), Study {}, is_novel_first))
  tab.reload()
  tab.click("Continue P01")
  _ = open_screen(tab)
  for looking in [4s, 4s, 4s, 2s, 2s, 2s, 6s, 2s, 4s] { run_trial(tab, looking) }
  end_session(tab)
  expect text_of(tab, ".about").ends_with("Ended early") and text_of(tab, ".figures dd") == figures
}

test "two breaks after one trial are both listed, and its exclusion can't be undone after them" {
  set_time_limit(120s)
  tab = start_session()
  run_trial(tab, 3s)
  for key in ["f", "enter", "b", "enter", "u"] { tab.press(key) }
  expect verdict(tab) == "Trial 1 is excluded. Baby was fussy."
  expect headline(tab) == "Ready for trial 2"

  end_session(tab)
  causes = "Called for fussiness; Taken by the observer"
  expect text_of(tab, "tbody small") == "Then a break. {causes}."
  tab.click("Download CSV")
  [names, cells] = tab.downloads()[0].text().lines().map(line => line.split(',').list())
    else panic("one trial was run")
  expect cells[names.find("break_after") else panic("that's a column")].replace(`"`, "") == causes
}

test "only full blocks are compared with the longest baseline, and the study stops at its limit" {
  set_time_limit(120s)
  tab = open_tab("/?view=study")
  for (label, text) in [
    ("Window", "2"), ("Baseline", "longest"), ("Compare", "blocks"),
    ("Most habituation trials", "6"), ("At that limit", "stop"),
  ] {
    tab.type(label, text)
  }

  tab.click(role(:link, "Run"))
  rule = "when looking in a block of 2 trials falls to 50% of the longest 2."
  expect tab.has_text(css(".criteria"), "The test begins {rule}")
  tab.click("Start session")
  _ = open_screen(tab)
  for looking in [4s, 8s, 8s, 6s, 3s] { run_trial(tab, looking) }
  goal = "The baseline (trials 2, 3) is 8.00 s, so the target is 4.00 s."
  expect text_of(tab, ".standing")
    == "{goal} Recent looking (trials 4, 5) is 4.50 s, which is above it."

  run_trial(tab, 2s)
  expect text_of(tab, ".standing") == "{goal} There's no full window to compare with it."
  expect text_of(tab, ".advice")
    == "Looking didn't fall enough in the trials allowed, so this study skips the test."
  tab.click("Finish and see results")
  expect text_of(tab, ".about").ends_with("Stopped at the trial limit")
}

test "a session that's ended before any trial has an empty report" {
  tab = start_session()
  end_session(tab)
  expect text_of(tab, ".finding")
    == "Didn't habituate, and has too few test trials to compare the pictures."
  expect text_of(tab, ".figures dd") == "– | – | – | 0 of 0"
  expect tab.is_visible("No trials were run.") and text_of(tab, ".about").ends_with("Ended early")
  tab.click("Download CSV")
  expect tab.downloads()[0].text().lines().size == 1
}

test "a link to a session that isn't here says so" {
  expect open_tab("/?session=other").is_visible("This browser has no such session.")
}
