import test_tabs { BrowserTab, css, open_tab, wait }
import ../observing { end_session, run_trial, start_session, store_visit, text_of }
import ../rules/criteria { Criteria }
import ../rules/playing
import ../rules/study { Study }
import ../rules/visit { Visit }

with test_tabs

fn bar_names(tab: BrowserTab) -> List<Text> {
  List.filled_by(tab.count(css(".bar")), i => tab.name_of(css(".place:nth-child({i + 1})")))
}

test "the chart and its sentence step over excluded trials" {
  set_time_limit(120s)
  tab = start_session()
  for looking in [8s, 10s] { run_trial(tab, looking) }
  tab.press("d")
  expect text_of(tab, ".standing") == "The baseline is 2 trials short."
  expect tab.count(css(".target")) == 0

  for looking in [6s, 4s, 5s, 4s] { run_trial(tab, looking) }
  goal = "The baseline (trials 1, 3, 4) is 6.00 s, so the target is 3.00 s."
  expect text_of(tab, ".standing") == "{goal} There's no full window to compare with it."

  run_trial(tab, 3s)
  expect text_of(tab, ".standing")
    == "{goal} Recent looking (trials 5, 6, 7) is 4.00 s, which is above it."
  expect text_of(tab, ".stage") == "Habituation: 6 counted, of 14 at most"

  run_trial(tab, 2s)
  expect text_of(tab, ".standing")
    == "{goal} Recent looking (trials 6, 7, 8) is 3.00 s, which meets it."

  run_trial(tab, 7s)
  expect text_of(tab, ".stage") == "Test: 1 of 4 done"
  expect bar_names(tab) == [
    "Trial 1, Baseline, 8.0 s", "Trial 2, Excluded, 10.0 s", "Trial 3, Baseline, 6.0 s",
    "Trial 4, Baseline, 4.0 s", "Trial 5, Counted, 5.0 s", "Trial 6, Compared, 4.0 s",
    "Trial 7, Compared, 3.0 s", "Trial 8, Compared, 2.0 s", "Trial 9, Test, 7.0 s",
  ]
  expect tab.attribute(css(".bar.part-tested"), "style") == "height: 70%;"
  expect tab.attribute(css(".target"), "style") == "bottom: 30%;"
}

test "a target that's below the least looking says so, during the session and in its results" {
  set_time_limit(120s)
  too_low = " That's below the least looking, so no counted trial can meet it."
  (looking, goal) = each(
    (1500ms, "is 1.50 s, so the target is 0.75 s.{too_low}"),
    (2s, "is 2.00 s, so the target is 1.00 s."),
  )
  expected = "The baseline (trials 1, 2, 3) {goal} There's no full window to compare with it."
  tab = start_session()
  for _ in 0..3 { run_trial(tab, looking) }
  expect text_of(tab, ".standing") == expected and text_of(tab, ".guide h2") == "Ready for trial 4"
  end_session(tab)
  expect text_of(tab, ".standing") == expected
}

test "an excluded trial with no looking is crossed out, during the session and in its results" {
  set_time_limit(120s)
  tab = start_session()
  run_trial(tab, 500ms)
  run_trial(tab, 2s)
  expect not tab.has_text(css("figcaption"), "Excluded, at 0.0 s")
  tab.press("enter")
  wait(8200ms)
  for has_ended in [false, true] {
    if has_ended { end_session(tab) }
    expect text_of(tab, ".bar") == "0.5 | 2.0 | ×"
      and bar_names(tab)[2] == "Trial 3, Excluded, 0.0 s"
    expect tab.has_text(css("figcaption"), "Excluded, at 0.0 s")
  }
}

fn expect_clear_numbers(tab: BrowserTab) {
  (line, frame) = (tab.bounding_box(css(".target")), tab.bounding_box(css(".scroller")))
  (numbers, bars) = (tab.bounding_boxes(css(".value")), tab.bounding_boxes(css(".bar")))
  expect numbers.size == 14
  for i, number in numbers {
    expect not number.overlaps(line) and number.y >= frame.y

    // It's above its bar, and never far from it.
    expect 0.0 <= bars[i].y - (number.y + number.height) <= 2.0 * number.height
  }
}

test "the target's line never touches a bar's number, whatever their heights" {
  set_time_limit(120s)
  percent = each(50, 99)
  study = Study { criteria: Criteria { window: 1, percent, test_pairs: 6 } }
  var visit = Visit("id", "P1", Moment.epoch(), study, true)
  playing.run_trial(edit visit.session, 8000)
  for step in 0..13 {
    playing.run_trial(edit visit.session, 80 * percent - 200 * step)
  }

  tab = open_tab("/")
  store_visit(tab, visit)
  tab.reload()
  tab.click("Continue P1")
  expect_clear_numbers(tab)
  tab.resize(390, 500)
  expect_clear_numbers(tab)
  tab.press("enter")
  expect tab.is_visible("Download CSV")
  expect_clear_numbers(tab)
}
