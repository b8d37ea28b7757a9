// Taking back an exclusion, on a sample's page.
import test_tabs { BrowserTab, becomes_true, css, open_tab, role, wait }
import ../observing { close_sample, end_session, exclude_baby, open_with, start_in_sample, text_of }
import ../rules/playing { completed_visit, habituating, visit_in }
import ../rules/sample { Sample }
import ../rules/study { Study }
import ../rules/visit { Visit }

with test_tabs

// Their shares are 75%, 60%, 50% and 55%.
fn four_kept() -> List<Visit> {
  [
    completed_visit("P01", :familiar_first, habituating, novel: 6000, familiar: 2000),
    completed_visit("P02", :novel_first, habituating, novel: 3000, familiar: 2000),
    completed_visit("P03", :swapped_novel_first, habituating, novel: 2000, familiar: 2000),
    completed_visit("P04", :swapped_familiar_first, habituating, novel: 2200, familiar: 1800),
  ]
}

fn open_page(visits: [Visit]) -> BrowserTab {
  open_with(Sample(1, Study {}, 4, true), visits, "/?sample=1")
}

fn statuses(tab: BrowserTab) -> Text { text_of(tab, "tbody td:nth-child(3) span") }

fn figures(tab: BrowserTab) -> Text { text_of(tab, `[aria-label="All kept babies"] dd`) }

fn reasons(tab: BrowserTab) -> Text { text_of(tab, `[aria-label="Excluded, by reason"] li`) }

fn progress(tab: BrowserTab) -> Text {
  tab.click(role(:link, "Run"))
  shown = text_of(tab, ".kept")
  tab.click(css(".kept"))
  shown
}

fn download_both(tab: BrowserTab) -> List<Text> {
  tab.click("Download trials")
  tab.click("Download babies")
  files = tab.downloads()
  files[files.size - 2..].map(file => file.text())
}

fn put_back(tab: BrowserTab, code: Str) {
  tab.click("Put back {code}")
  tab.click("Put them back")
  expect becomes_true(5s, () => tab.is_visible("Exclude {code}"))
}

test "a baby who is put back counts as if never excluded" {
  set_time_limit(5m)
  tab = open_page(four_kept())
  (files, session) = (download_both(tab), tab.stored_file("visits/P02")?.text())
  exclude_baby(tab, "P02", "Born early")
  expect progress(tab) == "3 of 4 babies kept" and download_both(tab) != files

  tab.click("Put back P02")
  expect tab.has_text(css("dialog"), "P02") and tab.has_text(css("dialog"), "Born early")
  tab.click("Cancel")
  tab.reload()
  expect statuses(tab) == "Kept | Excluded: Born early | Kept | Kept"

  put_back(tab, "P02")
  for _ in 0..2 {
    expect progress(tab) == "4 of 4 babies kept" and download_both(tab) == files
    expect statuses(tab) == "Kept | Kept | Kept | Kept" and tab.count(css(".put-back")) == 0
    tab.reload()
  }

  expect session is not none and tab.stored_file("visits/P02")?.text() == session
  _ = close_sample(tab)
  expect reasons(tab) == "" and tab.count(css(".final")) == 0
  expect figures(tab) == "60.0% | 10.8 | 42.8% to 77.2%"
}

test "putting back one baby leaves another excluded, and closing makes that final" {
  set_time_limit(5m)
  tab = open_page(four_kept())
  exclude_baby(tab, "P01", "Parent pointed")
  exclude_baby(tab, "P02", "Born early")
  put_back(tab, "P02")
  expect tab.is_visible("Put back P01") and tab.count(css(".final")) == 0
  _ = close_sample(tab)
  expect text_of(tab, ".about").ends_with("3 of 4 babies kept")
  expect reasons(tab) == "Parent pointed 1" and figures(tab) == "55.0% | 5.0 | 42.6% to 67.4%"
  expect not tab.is_visible("Put back P01")
  expect text_of(tab, ".final") == "The sample is closed, so its exclusions can't be taken back."
}

test "a baby who is excluded again has only the new reason" {
  set_time_limit(5m)
  tab = open_page(four_kept())
  exclude_baby(tab, "P03", "Born erly")
  put_back(tab, "P03")
  exclude_baby(tab, "P03", "Born early")
  expect statuses(tab) == "Kept | Kept | Excluded: Born early | Kept"
  babies = download_both(tab)[1]
  expect babies.contains(",completed,false,Born early,") and not babies.contains("erly")
  tab.click(role(:link, "P03"))
  expect text_of(tab, ".membership") == "Sample 1 · Excluded: Born early"
}

test "a session's own outcome can't be taken back, though a reason in the same words can" {
  set_time_limit(120s)
  tab = open_page([four_kept()[0], visit_in(1, "P02", :novel_first, :ended_early)])
  expect tab.count(css(".put-back")) == 0
  expect text_of(tab, ".final") == "An exclusion by the session's own outcome can't be taken back."
  tab.click("Exclude P01")
  expect text_of(tab, "dialog h2") == "Exclude P01?" and not tab.has_text(css("dialog"), "for good")
  tab.click("Cancel")
  exclude_baby(tab, "P01", "Ended early")
  expect tab.is_visible("Put back P01") and not tab.is_visible("Put back P02")
}
