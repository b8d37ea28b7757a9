import test_tabs { BrowserTab, css, open_tab, role }
import ./observing { end_session, run_trial, start_practice }
import ./sampling { close_sample, exclude_baby, open_with, show_sample }
import ./rules/playing { completed_visit, habituating }
import ./rules/sample { Sample }
import ./rules/study { Condition, Study }

with test_tabs

test "every screen fits a phone, and opens at its top" {
  tab = start_practice()
  tab.resize(360, 640)
  run_trial(tab, 2s)
  expect not tab.overflows_horizontally(css("html"))
  end_session(tab)
  for section in ["Study", "Run", "Sessions", "Study"] {
    expect not tab.overflows_horizontally(css("html"))
    expect tab.bounding_box(css("h1")).y > 0.0
    tab.scroll_by(css("h1"), 0.0, 500.0)
    tab.click(role(:link, section))
  }
}

fn open_largest_sample() -> BrowserTab {
  visits = List.filled_by(96, i => {
    completed_visit(
      "P{(i + 1).zero_pad(2)}",
      Condition.all[i % 4],
      habituating,
      novel: 1000 + 50 * i,
    )
  })

  open_with(Sample(1, Study { name: "Faces".repeat(20) }, 96, true), visits, "/?sample=1")
}

test "the largest sample fits a phone, open or closed, even with a long name and reason" {
  set_time_limit(5m)
  tab = open_largest_sample()
  tab.resize(360, 640)
  exclude_baby(tab, "P01", "Asleep".repeat(20))
  expect not tab.overflows_horizontally(css("html"))
  _ = close_sample(tab)
  expect tab.count(css(".plot .dot")) == 95 and not tab.overflows_horizontally(css("html"))
  tab.click(role(:link, "Sessions"))
  expect not tab.overflows_horizontally(css("html"))
}

test "nothing that's done at random makes the page panic" {
  set_time_limit(120s)
  start_practice().run_random_steps(60)
  open_tab("/?view=study").run_random_steps(60)
}

test "nor does anything that's done at random to a sample" {
  set_time_limit(120s)
  visit = completed_visit("P01", :swapped_novel_first, habituating)
  show_sample([visit]).run_random_steps(60)
}
