import test_tabs { BrowserTab, becomes_true, css, open_tab, role }
import ../observing { delete_session, end_session, open_screen, run_trial, text_of }
import ../sampling {
  close_sample, exclude_baby, open_sample, show_sample, start_in_sample, statuses,
}
import ../rules/playing { visit_in }
import ../rules/study { Condition, Study }
import ../rules/visit { Visit }

with test_tabs

// Each has a different condition, and looks for 6, 2, 6 and 2 s in the test.
fn kept_babies(count: Size) -> List<Visit> {
  List.filled_by(count, i => visit_in(1, "P0{i + 1}", Condition.all[i], :completed))
}

fn cells(tab: BrowserTab, number: Int) -> Text { text_of(tab, "tbody td:nth-child({number})") }

test "an excluded baby needs a reason, and is replaced in the same condition" {
  set_time_limit(5m)
  tab = show_sample(kept_babies(4))
  tab.click("Exclude P02")
  tab.type("Reason", " \u{a0}")
  tab.click("Exclude them")
  expect text_of(tab, "dialog [role=alert]") == "Enter a reason."
  tab.type("Reason", "Second thoughts")
  tab.click("Cancel")
  expect text_of(tab, ".about") == "My first study · Open · 4 of 4 babies kept"

  exclude_baby(tab, "P02", "Born early")
  tab.click(role(:link, "Run"))
  expect text_of(tab, ".kept") == "3 of 4 babies kept"
  start_in_sample(tab)
  end_session(tab)
  expect text_of(tab, ".membership") == "Sample 1 · Excluded: Ended early"
  start_in_sample(tab)
  _ = open_screen(tab)
  for looking in [4s, 4s, 4s, 2s, 2s, 2s, 3s, 2s, 3s, 2s] { run_trial(tab, looking) }
  tab.click("Finish and see results")
  tab.click(role(:link, "Sample 1"))
  expect cells(tab, 1) == "P01 | P02 | P03 | P04 | P05 | P06"
  expect statuses(tab) == "Kept | Excluded: Born early | Kept | Kept | Excluded: Ended early | Kept"
  expect tab.count(css("td", text: "Sealed")) == 18 and not tab.is_visible("Exclude P02")

  expect close_sample(tab).contains("0 places are still free.")
  expect cells(tab, 5) == "Bullseye | Bullseye | Checkers | Checkers | Bullseye | Bullseye"
  expect cells(tab, 6) == "Familiar | New | Familiar | New | New | New"
  expect cells(tab, 7) == "25.0% | 75.0% | 25.0% | 75.0% | – | 60.0%"
  expect tab.texts(css(".list li")).map(line => Text(line.cut_last(' ').1 else "")) == ["1"; 6]
  expect text_of(tab, ".list li").ends_with("Born early 1 | Ended early 1")

  tab.click("Download babies")
  tab.click("Download trials")
  [babies, trials] = tab.downloads() else panic("two files were offered")
  expect babies.name == "Sample 1 babies.csv" and babies.text().lines().size == 7
  expect trials.name == "Sample 1 trials.csv" and trials.text().lines().size == 51
  expect babies.text().contains("P05") and not trials.text().contains("P05")
}

test "a sample can't be closed while one of its sessions is unfinished" {
  set_time_limit(120s)
  tab = show_sample(kept_babies(3) + [visit_in(1, "P04", :swapped_novel_first, none)])
  expect tab.is_disabled("Close the sample")
  expect text_of(tab, ".closing [role=status]")
    == "It can't be closed while a session is unfinished: P04."
  tab.click("Continue P04")
  end_session(tab)
  tab.click(role(:link, "Sample 1"))
  expect close_sample(tab).contains("1 place is still free.")
}

test "a question that's left waiting can't close past another tab's session, or exclude after its close" {
  set_time_limit(120s)
  (tab, other) = (show_sample(kept_babies(1)), open_tab("/"))
  tab.click("Close the sample")
  start_in_sample(other)
  tab.click("Close it")
  expect becomes_true(2s, () => tab.is_disabled("Close the sample"))

  end_session(other)
  tab.click("Exclude P01")
  other.click(role(:link, "Sample 1"))
  _ = close_sample(other)
  tab.type("Reason", "Born early")
  tab.click("Exclude them")
  expect becomes_true(2s, () => tab.is_visible("That baby can no longer be excluded."))
  expect cells(tab, 3) == "Kept | Excluded: Ended early"
}

test "closing unseals the sessions and frees the study, and the next session is in no sample" {
  set_time_limit(5m)
  tab = show_sample([visit_in(1, "P01", :swapped_novel_first, :completed)])
  tab.click(role(:link, "P01"))
  expect text_of(tab, ".finding") == "Habituated after 6 counted trials."
  expect cells(tab, 5).ends_with("6.000 | 2.000 | 6.000 | 2.000")
  expect tab.texts(css("tbody td:nth-child(3)")) == ["Sealed"; 10]
  tab.click(role(:link, "Sample 1"))
  tab.click("Close the sample")
  tab.click("Cancel")
  expect tab.is_visible("Exclude P01")
  expect close_sample(tab).contains("3 places are still free.")
  expect not tab.is_visible("Exclude P01") and not tab.is_visible("Close the sample")
  tab.click(role(:link, "P01"))
  expect text_of(tab, ".figures dd") == "2.00 s | 6.00 s | 75% | 0 of 10"
  expect tab.name_of(css(".with-picture:nth-child(1) .picture")) == "Checkers"

  tab.click(role(:link, "Study"))
  tab.click("Familiar: Star")
  tab.click(role(:link, "Run"))
  expect tab.count(css(".kept")) == 0
  tab.click("Start session")
  _ = open_screen(tab)
  run_trial(tab, 2s)
  end_session(tab)
  expect cells(tab, 3) == "Star" and tab.count(css(".membership")) == 0

  open_sample(tab, 8)
  tab.click(role(:link, "Sessions"))
  expect tab.texts(css(".samples li")) == [
    "Sample 2 My first study Open · 0 of 8 babies kept",
    "Sample 1 My first study Closed · 1 of 4 babies kept",
  ]
  expect cells(tab, 6) == "– | 75%"
}

test "deleting a baby from a full sample frees the place, and leaves only a count" {
  set_time_limit(120s)
  tab = show_sample(kept_babies(4))
  if each(true, false) { exclude_baby(tab, "P03", "Born early") }
  delete_session(tab, "P03")
  expect becomes_true(2s, () => tab.has_text(css(".samples"), "3 of 4 babies kept · 1 deleted"))
  saved = tab.stored_file("samples/1")?.text() else panic("the sample is saved")
  expect not saved.contains("P03") and not saved.contains("Born early")

  start_in_sample(tab)
  expect open_tab("/").is_disabled("Start session")
}

test "a link to a sample that isn't here says so" {
  expect open_tab("/?sample=7").is_visible("This browser has no such sample.")
}
