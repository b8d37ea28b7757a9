import test_tabs { BrowserTab, becomes_true, css, role }
import ../observing { delete_session, text_of }
import ../sampling { close_sample, exclude_baby, show_sample }
import ../rules/playing { completed_visit, four_kept, visit_in }

with test_tabs

fn figures(tab: BrowserTab) -> List<Text> {
  ["All kept babies", "Those who habituated"].map(it => text_of(tab, "[aria-label=\"{it}\"] dd"))
}

fn tallies(tab: BrowserTab, title: Str) -> List<Text> {
  tab.texts(css("[aria-label=\"{title}\"] li"))
}

// How far up the chart the middle of each of these is drawn, as a whole percentage.
fn heights(tab: BrowserTab, selector: Str) -> Text {
  plot = tab.bounding_box(css(".plot"))
  tab.bounding_boxes(css(".plot {selector}"))
    .map(box => (100.0 - 100.0 * (box.y + box.height / 2.0 - plot.y) / plot.height).to_fixed(0))
    .join(" ")
}

test "a closed sample gives its result, and works it out again if a baby is deleted" {
  set_time_limit(120s)
  never_bored =
    completed_visit("P04", :swapped_familiar_first, [4000; 14], novel: 2200, familiar: 1800)
  tab = show_sample(four_kept()[..3] + [never_bored])
  expect tab.count(css(".result, .list")) == 0
  _ = close_sample(tab)
  expect text_of(tab, ".finding") == "3 of 4 kept babies looked longer at the new picture."
  expect figures(tab) == ["60.0% | 10.8 | 42.8% to 77.2%", "61.7% | 12.6 | 30.4% to 92.9%"]
  expect heights(tab, ".dot") == "75 60 50 55"
  expect heights(tab, ".mean") == "60" and heights(tab, ".half") == "50"

  delete_session(tab, "P01")
  tab.click(role(:link, "Sample 1"))
  expect becomes_true(2s, () => text_of(tab, ".about").ends_with("3 of 4 babies kept · 1 deleted"))
  expect figures(tab) == ["55.0% | 5.0 | 42.6% to 67.4%", "55.0% | 7.1 | -8.5% to 118.5%"]
  expect tallies(tab, "Kept, by condition") == [
    "Bullseye familiar, familiar first 1", "Bullseye familiar, new first 0",
    "Checkers familiar, familiar first 1", "Checkers familiar, new first 1",
  ]

  tab.click("Download babies")
  expect tab.downloads()[0].text().lines()[1..].map(line => Text(line.split(',').list()[1]))
    == ["P02", "P03", "P04"]
}

test "excluded babies are counted by reason, and one kept baby has a mean but no spread" {
  set_time_limit(120s)
  tab = show_sample(
    [
      visit_in(1, "P01", :novel_first, :completed),
      visit_in(1, "P02", :familiar_first, :completed),
      visit_in(1, "P03", :familiar_first, :completed),
      visit_in(1, "P04", :novel_first, :ended_early),
    ],
    swaps_pictures: false,
  )
  exclude_baby(tab, "P02", "Born early")
  exclude_baby(tab, "P03", " born early ")
  expect close_sample(tab).contains("3 places are still free.")
  expect text_of(tab, ".finding") == "1 of 1 kept baby looked longer at the new picture."
  expect figures(tab) == ["75.0% | – | –", "75.0% | – | –"] and heights(tab, ".dot") == "75"
  expect tallies(tab, "Excluded, by reason") == ["Born early 2", "Ended early 1"]
  expect tallies(tab, "Kept, by condition")
    == ["Bullseye familiar, familiar first 0", "Bullseye familiar, new first 1"]
}

test "a sample that's closed with no babies has no figures" {
  tab = show_sample([])
  expect close_sample(tab).contains("4 places are still free.")
  expect figures(tab) == ["– | – | –", "– | – | –"] and tab.is_visible("None.")
}
