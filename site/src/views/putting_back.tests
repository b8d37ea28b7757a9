// Taking back an exclusion, on a sample's page.
import test_tabs { BrowserTab, becomes_true, css, open_tab, role }
import ../observing { delete_session, end_session, text_of }
import ../sampling {
  close_sample, download_both, exclude_baby, kept_figures, open_with, show_sample, start_in_sample,
  statuses,
}
import ../rules/playing { four_kept, visit_in }
import ../rules/sample { Sample }
import ../rules/study { Condition, Study }

with test_tabs

fn reasons(tab: BrowserTab) -> Text { text_of(tab, `[aria-label="Excluded, by reason"] li`) }

fn progress(tab: BrowserTab) -> Text {
  tab.click(role(:link, "Run"))
  shown = text_of(tab, ".kept")
  tab.click(css(".kept"))
  shown
}

// What Sessions says of each baby, in the order of their codes.
fn outcomes(tab: BrowserTab) -> Text {
  tab.click(role(:link, "Sessions"))
  tab.click(css("th button", text: "Participant"))
  shown = text_of(tab, "tbody td:nth-child(4)")
  tab.click(role(:link, "Sample 1"))
  shown
}

fn put_back(tab: BrowserTab, code: Str) {
  tab.click("Put back {code}")
  tab.click("Put them back")
  expect becomes_true(5s, () => tab.is_visible("Exclude {code}"))
}

test "a baby who is put back counts as if never excluded" {
  set_time_limit(5m)
  tab = show_sample(four_kept())
  (files, session) = (download_both(tab), tab.stored_file("visits/P02")?.text())
  exclude_baby(tab, "P02", "Born early")
  expect progress(tab) == "3 of 4 babies kept"
  expect outcomes(tab) == "Completed | Completed, excluded | Completed | Completed"
  [trials, babies] = download_both(tab) else panic("there are two files")
  expect trials == files[0] and babies.contains(",completed,false,Born early,")

  tab.click("Put back P02")
  expect tab.has_text(css("dialog"), "P02") and tab.has_text(css("dialog"), "Born early")
  tab.click("Cancel")
  tab.reload()
  expect statuses(tab) == "Kept | Excluded: Born early | Kept | Kept"

  put_back(tab, "P02")
  for _ in 0..2 {
    expect progress(tab) == "4 of 4 babies kept" and download_both(tab) == files
    expect statuses(tab) == "Kept | Kept | Kept | Kept" and tab.count(css(".put-back")) == 0
    expect outcomes(tab) == "Completed | Completed | Completed | Completed"
    tab.reload()
  }

  expect session is not none and tab.stored_file("visits/P02")?.text() == session
  _ = close_sample(tab)
  expect reasons(tab) == "" and tab.count(css(".final")) == 0
  expect kept_figures(tab) == "60.0% | 10.8 | 42.8% to 77.2%"
}

test "putting back one baby leaves another excluded, and closing makes that final" {
  set_time_limit(5m)
  tab = show_sample(four_kept())
  exclude_baby(tab, "P01", "Parent pointed")
  exclude_baby(tab, "P02", "Born early")
  put_back(tab, "P02")
  expect tab.is_visible("Put back P01") and tab.count(css(".final")) == 0
  _ = close_sample(tab)
  expect text_of(tab, ".about").ends_with("3 of 4 babies kept")
  expect reasons(tab) == "Parent pointed 1" and kept_figures(tab) == "55.0% | 5.0 | 42.6% to 67.4%"
  expect not tab.is_visible("Put back P01")
  expect text_of(tab, ".final") == "The sample is closed, so its exclusions can't be taken back."
  expect outcomes(tab) == "Completed, excluded | Completed | Completed | Completed"
}

test "a baby who is excluded again has only the new reason" {
  set_time_limit(5m)
  tab = show_sample(four_kept())
  exclude_baby(tab, "P03", "Born erly")
  put_back(tab, "P03")
  exclude_baby(tab, "P03", "Born early")
  expect statuses(tab) == "Kept | Kept | Excluded: Born early | Kept"
  babies = download_both(tab)[1]
  expect babies.contains(",completed,false,Born early,") and not babies.contains("erly")
  tab.click(role(:link, "P03"))
  expect text_of(tab, ".membership") == "Sample 1 · Excluded: Born early"
}

test "a session's own outcome can't be taken back, though a reason in the same words can" {
  set_time_limit(120s)
  tab = show_sample([four_kept()[0], visit_in(1, "P02", :novel_first, :ended_early)])
  expect tab.count(css(".put-back")) == 0 and outcomes(tab) == "Completed | Ended early"
  expect text_of(tab, ".final") == "An exclusion by the session's own outcome can't be taken back."
  tab.click("Exclude P01")
  expect text_of(tab, "dialog h2") == "Exclude P01?" and not tab.has_text(css("dialog"), "for good")
  tab.click("Cancel")
  exclude_baby(tab, "P01", "Ended early")
  expect tab.is_visible("Put back P01") and not tab.is_visible("Put back P02")
}

// Says yes to the question that's waiting.
fn expect_refusal(tab: BrowserTab, code: Str, why: Str) {
  tab.click("Put them back")
  expect becomes_true(5s, () => tab.is_visible("{code} can't be put back. {why}"))
}

test "a question that's left waiting says why, if another tab has changed things meanwhile" {
  set_time_limit(5m)
  tab = show_sample(four_kept())
  exclude_baby(tab, "P04", "Born early")
  tab.click("Put back P04")
  other = open_tab("/?sample=1")
  match each("close", "delete", "put back", "exclude again") {
    "close" => {
      _ = close_sample(other)
      expect_refusal(tab, "P04", "The sample has been closed.")
      expect statuses(tab) == "Kept | Kept | Kept | Excluded: Born early"
    }
    "delete" => {
      delete_session(other, "P04")
      expect becomes_true(5s, () => not other.is_visible("Delete P04"))
      expect_refusal(tab, "P04", "Their session has been deleted.")
      expect text_of(tab, ".about").ends_with("3 of 4 babies kept · 1 deleted")
    }
    "put back" => {
      put_back(other, "P04")
      expect_refusal(tab, "P04", "They're no longer excluded.")
      expect statuses(tab) == "Kept | Kept | Kept | Kept"
    }
    else => {
      put_back(other, "P04")
      exclude_baby(other, "P04", "Parent pointed")
      expect_refusal(tab, "P04", "They're now excluded for a different reason.")
      expect statuses(tab) == "Kept | Kept | Kept | Excluded: Parent pointed"
    }
  }
}

const place_taken = "Another baby has taken their place, and one more would unbalance the sample."

test "a session that takes the place keeps the baby out, until it frees the place again" {
  set_time_limit(5m)
  tab = show_sample(four_kept())
  exclude_baby(tab, "P02", "Born early")
  tab.click("Put back P02")
  other = open_tab("/")
  start_in_sample(other)
  expect_refusal(tab, "P02", place_taken)
  expect statuses(tab) == "Kept | Excluded: Born early | Kept | Kept"

  end_session(other)
  expect becomes_true(5s, () => statuses(tab).ends_with("Ended early"))
  put_back(tab, "P02")
  expect becomes_true(5s, () => text_of(other, ".membership").ends_with("Ended early"))
  other.click(role(:link, "Run"))
  expect becomes_true(5s, () => other.is_disabled("Start session"))
}

// As the version before "Put back" saved it. The study is left to its defaults.
const two_excluded = `{"number":1,"study":{},"size":4,"swaps_pictures":true,"is_closed":false,"deleted_count":0,"typed_reasons":{"P01":"Born early","P02":"Parent pointed"}}`

// P03 has replaced P01, and the other three places are free.
test "an older exclusion is taken back if its own condition has room, and no condition is told" {
  set_time_limit(5m)
  seen = List.filled_by(4, i => {
    (taken, free) = (Condition.all[i], Condition.all[(i + 1) % 4])
    visits = [("P01", taken), ("P02", free), ("P03", taken)].map(
      ((code, condition)) => visit_in(1, code, condition, :completed)
    )
    tab = open_with(Sample(1, Study {}, 4, true), visits, "/?sample=1", browser: taken.name)
    tab.store_file("samples/1", two_excluded.bytes)
    tab.reload()
    put_back(tab, "P02")
    saved = tab.stored_file("samples/1")?.text()
    tab.click("Put back P01")
    expect_refusal(tab, "P01", place_taken)
    expect statuses(tab) == "Excluded: Born early | Kept | Kept"
    expect saved is not none and tab.stored_file("samples/1")?.text() == saved
    tab.screen()
  })

  for other in seen { expect other == seen[0] }
}

test "until a yes, nothing shows whether a later baby shares an excluded one's condition" {
  set_time_limit(5m)
  seen = [Condition.novel_first, Condition.familiar_first].map(later => {
    visits = [visit_in(1, "P01", :novel_first, :completed), visit_in(1, "P02", later, :completed)]
    var sample = Sample(1, Study {}, 4, true)
    expect sample.exclude(visits[0], "Born early")
    tab = open_with(sample, visits, "/?sample=1", browser: later.name)
    page = tab.screen()
    tab.click("Put back P01")
    [page, tab.screen()]
  })

  expect seen[0] == seen[1]
}

test "a reason that's one long word fits its question on a phone" {
  set_time_limit(120s)
  tab = show_sample(four_kept())
  exclude_baby(tab, "P01", "x".repeat(150))
  tab.resize(390, 800)
  tab.click("Put back P01")
  expect not tab.overflows_horizontally(css("dialog"))
}
