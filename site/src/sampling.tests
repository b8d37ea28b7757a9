// What an experimenter does with a sample, for the page tests.
import json
import test_tabs { BrowserTab, becomes_true, css, open_tab, role }
import ./observing { store_visit, text_of }
import ./rules/sample { Sample }
import ./rules/study { Study }
import ./rules/visit { Visit }

pub fn open_sample(tab: BrowserTab, size: Int, swaps_pictures: Bool = true) {
  tab.click(role(:link, "Study"))
  tab.type("Babies", "{size}")
  if not swaps_pictures { tab.click("Swap the pictures for half of them") }
  tab.click("Open a sample")
  expect becomes_true(5s, () => tab.is_disabled("Target"))
}

// Opens a browser in which this sample and these visits have been saved.
pub fn open_with(
  sample: Sample,
  visits: [Visit],
  address: Str,
  browser: Str = "tab",
) -> BrowserTab {
  tab = open_tab(address, browser: browser)
  tab.store_file("samples/{sample.number}", json.encode(sample))
  for visit in visits { store_visit(tab, visit) }
  tab.reload()
  tab
}

// Shows the page of a saved sample that has 4 places and these visits.
pub fn show_sample(
  visits: [Visit],
  swaps_pictures: Bool = true,
  is_closed: Bool = false,
) -> BrowserTab {
  var sample = Sample(1, Study {}, 4, swaps_pictures)
  if is_closed { sample.close(visits) }
  open_with(sample, visits, "/?sample=1")
}

// A session of a sample waits for its tab's turn before it starts.
pub fn start_in_sample(tab: BrowserTab) {
  tab.click(role(:link, "Run"))
  tab.click("Start session")
  expect becomes_true(5s, () => tab.count(css(".console")) == 1)
}

pub fn exclude_baby(tab: BrowserTab, code: Str, reason: Str) {
  tab.click("Exclude {code}")
  tab.type("Reason", reason)
  tab.click("Exclude them")
  expect becomes_true(5s, () => tab.count(css("dialog")) == 0)
}

// Closes the sample whose page is showing, and gives the question that was asked.
pub fn close_sample(tab: BrowserTab) -> Text {
  tab.click("Close the sample")
  question = text_of(tab, "dialog")
  tab.click("Close it")
  expect becomes_true(5s, () => tab.has_text(css(".about"), "Closed"))
  question
}

pub fn statuses(tab: BrowserTab) -> Text { text_of(tab, "tbody td:nth-child(3) span") }

pub fn kept_figures(tab: BrowserTab) -> Text { text_of(tab, `[aria-label="All kept babies"] dd`) }

// Gives the CSV of the trials, and then that of the babies.
pub fn download_both(tab: BrowserTab) -> List<Text> {
  tab.click("Download trials")
  tab.click("Download babies")
  files = tab.downloads()
  files[files.size - 2..].map(file => file.text())
}
