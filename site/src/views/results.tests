import test_tabs { css, open_tab }
import ../observing { end_session, run_whole_session, start_session, text_of }

with test_tabs

fn marked(picture: Str) -> Text {
  if picture == "Checkers" { "Checkers (new)" } else { picture }
}

test "the results have every trial, with the picture that the baby was really shown" {
  set_time_limit(120s)
  (tab, first, second) = run_whole_session()
  tab.reload()
  expect tab.texts(css("tbody tr:has(.looks)")) == [
    "1 Habituation Bullseye 5.000 8.000 Looked away Baseline",
    "2 Habituation Bullseye 9.000 11.000 Looked away Excluded: Baby was fussy Then a break. Called for fussiness.",
    "3 Habituation Bullseye 4.000 6.000 Looked away Baseline",
    "4 Habituation Bullseye 3.000 5.000 Looked away Baseline",
    "5 Habituation Bullseye 2.000 4.000 Looked away Compared",
    "6 Habituation Bullseye 2.000 4.000 Looked away Compared",
    "7 Habituation Bullseye 1.500 3.500 Looked away Compared",
    "8 Test 1 {marked(first)} 7.000 9.000 Looked away Test",
    "9 Test 2 {marked(second)} 0.500 2.500 Looked away Excluded: Looked for less than 1.0 s",
    "10 Test 2 {marked(second)} 3.000 5.000 Looked away Test",
    "11 Test 3 {marked(first)} 5.000 7.000 Looked away Test",
    "12 Test 4 {marked(second)} 1.000 3.000 Looked away Test",
  ]

  (favorite, figures, novel_bars) = if first == "Checkers" {
    ("new", "2.00 s | 6.00 s | 75% | 2 of 12", "7.0 | 5.0")
  } else {
    ("familiar", "6.00 s | 2.00 s | 25% | 2 of 12", "3.0 | 1.0")
  }

  expect text_of(tab, ".finding")
    == "Habituated after 6 counted trials, and looked longer at the {favorite} picture."
  expect text_of(tab, ".figures dd") == figures
  expect tab.name_of(css(".with-picture:nth-child(1) .picture")) == "Bullseye"
  expect tab.name_of(css(".with-picture:nth-child(2) .picture")) == "Checkers"
  expect tab.count(css("tbody tr:nth-child(1) .look")) == 2
  expect tab.attribute(css("tbody tr:nth-child(3) .look"), "width") == "4000"
  expect tab.attribute(css("tbody tr:nth-child(3) .look-strip"), "viewBox") == "0 0 11000 1"
  expect text_of(tab, ".bar.novel") == novel_bars
  expect text_of(tab, ".about").ends_with("Completed")

  tab.click("Download CSV")
  [file] = tab.downloads() else panic("one file was offered")
  expect file.name == "P01 trials.csv" and file.text().lines().size == 13
  expect file.text().lines()[2].contains(",excluded,Baby was fussy,Called for fussiness,")

  tab.visit("/?view=sessions")
  expect text_of(tab, "tbody tr")
    .ends_with(if first == "Checkers" { "Completed 6 75%" } else { "Completed 6 25%" })
}

test "a session that's ended before any trial has an empty report" {
  tab = start_session()
  end_session(tab)
  expect text_of(tab, ".finding")
    == "Didn't habituate, and has too few test trials to compare the pictures."
  expect text_of(tab, ".figures dd") == "– | – | – | 0 of 0"
  expect tab.is_visible("No trials were run.") and text_of(tab, ".about").ends_with("Ended early")
  tab.click("Download CSV")
  expect tab.downloads()[0].text().lines().size == 1
}

test "a link to a session that isn't here says so" {
  expect open_tab("/?session=other").is_visible("This browser has no such session.")
}
