import test_tabs { css, open_tab, role }
import ./observing { end_session, run_trial, start_practice }

with test_tabs

test "every screen fits a phone, and opens at its top" {
  tab = start_practice()
  tab.resize(360, 640)
  run_trial(tab, 2s)
  expect not tab.overflows_horizontally(css("html"))
  end_session(tab)
  for place in ["Study", "Run", "Sessions", "Study"] {
    expect not tab.overflows_horizontally(css("html"))
    expect tab.bounding_box(css("h1")).y > 0.0
    tab.scroll_by(css("h1"), 0.0, 500.0)
    tab.click(role(:link, place))
  }
}

test "nothing that's done at random makes the page panic" {
  set_time_limit(120s)
  start_practice().run_random_steps(60)
  open_tab("/?view=study").run_random_steps(60)
}
