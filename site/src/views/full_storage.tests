// Changes to a sample that the browser can't save.
import test_tabs { BrowserTab, becomes_true, css, open_tab, role, wait }
import ../observing { delete_session, end_session, text_of }
import ../sampling {
  close_sample, download_both, exclude_baby, kept_figures, open_sample, show_sample,
  start_in_sample, statuses,
}
import ../rules/playing { four_kept }

with test_tabs

const because = "because this browser couldn't save that."

fn is_sealed(tab: BrowserTab) -> Bool {
  tab.has_text(css(".about"), "Open")
    and tab.count(css("td", text: "Sealed")) == 6
    and not ["%", "Bullseye", "Checkers"].any(told => tab.has_text(css("body"), told))
}

test "a sample stays open and sealed until its closing is saved" {
  set_time_limit(5m)
  tab = show_sample(four_kept()[..2])
  sealed_files = download_both(tab)
  tab.set_storage_full(true)
  tab.click("Close the sample")
  always(
    () => is_sealed(tab),
    () => {
      tab.click("Close it")
      expect becomes_true(2s, () => tab.is_visible("The sample wasn't closed, {because}"))
    },
  )

  other = open_tab("/?sample=1")
  expect is_sealed(other) and download_both(tab) == sealed_files
  tab.set_storage_full(false)
  wait(5s)
  expect is_sealed(tab) and is_sealed(other)

  _ = close_sample(tab)
  for _ in 0..2 {
    expect kept_figures(tab).starts_with("67.5% | ")
    tab.reload()
  }
}

fn has_only_p01(tab: BrowserTab) -> Bool {
  tab.has_text(css(".about"), "1 of 4 babies kept")
    and statuses(tab) == "Kept | Excluded: Born early"
}

test "a baby is neither put back nor excluded until that's saved" {
  set_time_limit(5m)
  tab = show_sample(four_kept()[..2])
  exclude_baby(tab, "P02", "Born early")
  tab.set_storage_full(true)
  always(
    () => has_only_p01(tab),
    () => {
      tab.click("Put back P02")
      tab.click("Put them back")
      expect becomes_true(2s, () => tab.is_visible("P02 wasn't put back, {because}"))
      exclude_baby(tab, "P01", "Parent pointed")
      expect tab.is_visible("P01 wasn't excluded, {because}")
    },
  )

  tab.reload()
  expect has_only_p01(tab)
}

type Change = exclude | put_back | delete | close

fn make(tab: BrowserTab, change: Change) {
  match change {
    :exclude => exclude_baby(tab, "P01", "Parent pointed")
    :put_back => for target in ["Put back P02", "Put them back"] { tab.click(target) }
    :delete => delete_session(tab, "P01")
    :close => for target in ["Close the sample", "Close it"] { tab.click(target) }
  }

  wait(1s)
}

fn sample_page(tab: BrowserTab) -> Text {
  for link in ["Sessions", "Sample 1"] { tab.click(role(:link, link)) }
  text_of(tab, "main")
}

test "a change that can't be saved shows nowhere, and isn't slipped in later" {
  set_time_limit(5m)
  tab = show_sample(four_kept()[..2])
  exclude_baby(tab, "P02", "Born early")
  before = sample_page(tab)
  tab.set_storage_full(true)
  make(tab, each(Change.all))
  tab.set_storage_full(false)
  other = open_tab("/")
  expect sample_page(tab) == before and sample_page(other) == before

  _ = close_sample(other)
  closed = sample_page(other)
  expect becomes_true(2s, () => tab.has_text(css(".about"), "Closed"))
  open_sample(tab, 8)
  tab.reload()
  expect sample_page(tab) == closed
}

test "a sample's session isn't deleted while storage is full, but a practice is" {
  set_time_limit(120s)
  tab = show_sample(four_kept()[..1])
  tab.click(role(:link, "Run"))
  tab.click("Practice with Ada")
  end_session(tab)
  tab.set_storage_full(true)
  delete_session(tab, "P01")
  expect becomes_true(2s, () => tab.is_visible("P01 wasn't deleted, {because}"))
  expect text_of(tab, "tbody a") == "Ada (practice) | P01"

  delete_session(tab, "Ada (practice)")
  expect becomes_true(2s, () => text_of(tab, "tbody a") == "P01")
  tab.reload()
  expect text_of(tab, "tbody a") == "P01"
  expect text_of(tab, ".samples li") == "Sample 1 My first study Open · 1 of 4 babies kept"
}

test "a sample that can't be saved isn't opened" {
  tab = open_tab("/?view=study")
  tab.set_storage_full(true)
  tab.click("Open a sample")
  expect becomes_true(2s, () => tab.is_visible("The sample wasn't opened, {because}"))
  expect tab.is_enabled("Target")
}

test "a session that couldn't be saved is saved before its sample is closed" {
  set_time_limit(5m)
  tab = show_sample(four_kept()[..2])
  start_in_sample(tab)
  tab.set_storage_full(true)
  end_session(tab)
  tab.set_storage_full(false)
  tab.click(role(:link, "Sample 1"))
  _ = close_sample(tab)
  other = open_tab("/")
  expect sample_page(other) == sample_page(tab) and other.count(css(".unfinished")) == 0
}
