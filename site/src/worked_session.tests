// Follows README.md's worked session, and compares the page with what README.md says of it.
import test_tabs { BrowserTab, css, wait }
import ./observing { headline, start_both, text_of, verdict }

with test_tabs

const readme: [u8] = embed "../../README.md"

fn is_in_readme(words: Str) -> Bool { readme.utf8_lossy().words().list().join(" ").contains(words) }

fn is_quoted(words: Str) -> Bool { is_in_readme("\"{words}\"") }

fn run_trials(tab: BrowserTab, times: [Duration]) {
  for looking in times {
    tab.key_down("space")
    tab.press("enter")
    wait(looking)
    tab.key_up("space")
    wait(2100ms)
  }
}

// The trial table's rows, as README.md writes them. The fourth column is the drawing of the looks.
fn table_of(tab: BrowserTab) -> List<Text> {
  List.filled_by(tab.count(css("tbody tr:has(.looks)")), i => {
    "| {text_of(tab, "tbody tr:nth-child({i + 1}) td:not(:nth-child(4))")} |"
  })
}

fn trade_pictures(row: Str) -> Text {
  if not row.contains("| Test |") { return row }
  if row.contains("Bullseye") { return row.replace("Bullseye", "Checkers (new)") }
  row.replace("Checkers (new)", "Bullseye")
}

// Says whether the new picture came first.
fn follow_readme(browser: Str) -> Bool {
  (tab, screen) = start_both(browser: browser)
  expect is_quoted(headline(tab))
  run_trials(tab, [8s, 6s, 4s])
  (goal, _) = text_of(tab, ".standing").cut_text(" There's no full window")
  expect is_quoted(goal)
  run_trials(tab, [5s])
  tab.press("d")
  expect is_quoted(verdict(tab))
  run_trials(tab, [3s, 2s, 2s])
  expect is_quoted(text_of(tab, ".standing").replace("{goal} ", "")) and is_quoted(headline(tab))
  run_trials(tab, [6s, 2s, 6s, 2s])
  tab.click("Finish and see results")

  rows = table_of(tab)
  is_novel_first = rows[7].contains("Checkers")
  written = readme.utf8_lossy().lines().filter(line => line.contains("| Looked away |"))
  expect rows == written.map(row => if is_novel_first { Text(row) } else { trade_pictures(row) })
  figures = tab.texts(css(".figures dd"))
  expect is_in_readme("{figures[0]}, {figures[1]} and {figures[2]}.")
  expect figures[2] == if is_novel_first { "75%" } else { "25%" }
  expect is_quoted(text_of(tab, ".finding"))
  tab.close()
  screen.close()
  is_novel_first
}

test "README.md's worked session runs as shown, whichever test picture comes first" {
  set_time_limit(5m)
  first = follow_readme("first")
  for attempt in 0..12 {
    if follow_readme("{attempt}") != first { return }
  }

  panic("the order of the test pictures never changed")
}
