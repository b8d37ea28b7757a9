// Samples that can't be read, or whose browser has sessions that can't.
import json
import test_tabs { BrowserTab, becomes_true, css, role }
import ../observing { delete_session, text_of }
import ../sampling { kept_figures, show_sample, start_in_sample }
import ../rules/playing { four_kept }
import ../rules/sample { Sample }
import ../rules/study { Study }

with test_tabs

fn damage(tab: BrowserTab, code: Str, spoil: fn(Str) -> Text) {
  saved = tab.stored_file("visits/{code}")?.text() else panic("that session is saved")
  tab.store_file("visits/{code}", spoil(saved).bytes)
}

fn cut_short(saved: Str) -> Text { saved.first_bytes(200) }

fn notice(tab: BrowserTab) -> Text { text_of(tab, "main .alert") }

const one_missing = "1 saved session can't be read, and may be missing from Sample 1."

test "a closed sample says that a session may be missing, above its result" {
  set_time_limit(120s)
  tab = show_sample(four_kept(), is_closed: true)
  expect notice(tab) == ""
  damage(tab, "P01", cut_short)
  tab.reload()
  expect notice(tab) == one_missing
  expect tab.bounding_box(css(".alert")).y < tab.bounding_box(css(".finding")).y
  expect text_of(tab, ".about").ends_with("3 of 4 babies kept")
  expect kept_figures(tab).starts_with("55.0% | ")
  tab.click(role(:link, "Run"))
  expect notice(tab) == ""
}

test "an open sample says so too, as does Run, and the place is free" {
  set_time_limit(120s)
  tab = show_sample(four_kept())
  tab.click(role(:link, "Run"))
  expect notice(tab) == ""
  damage(tab, "P01", cut_short)
  tab.reload()
  expect notice(tab) == one_missing
  tab.click(css(".kept"))
  expect notice(tab) == one_missing and tab.is_enabled("Close the sample")
  start_in_sample(tab)
}

// The others are empty, from a newer page, and against a session's own rules.
fn spoil(saved: Str, way: Int) -> Text {
  match way {
    0 => cut_short(saved)
    1 => ""
    2 => saved.replace(`"looked_away"`, `"fell_asleep"`)
    else => saved.replace(`"number":2`, `"number":9`)
  }
}

test "wherever a sample's babies are counted, the page says how many sessions can't be read" {
  set_time_limit(5m)
  count = each(1, 4)
  tab = show_sample(four_kept(), is_closed: true)
  tab.store_file("samples/2", json.encode(Sample(2, Study {}, 4, true)))
  for i in 0..count { damage(tab, "P0{i + 1}", saved => spoil(saved, i)) }
  for address in ["sample=1", "sample=2", "view=run", "view=sessions"] {
    tab.visit("/?{address}")
    expect tab.has_text(css("main"), "babies kept")
    expect notice(tab).starts_with(count.with_noun("saved session", "saved sessions"))
  }
}

test "a closed sample that can't be read seals its sessions again, and they can still be deleted" {
  set_time_limit(120s)
  tab = show_sample(four_kept()[..1], is_closed: true)
  tab.click(role(:link, "Sessions"))
  expect text_of(tab, "tbody td:nth-child(6)") == "75%"
  tab.store_file("samples/1", "[1, 2".bytes)
  tab.reload()
  expect notice(tab) == "1 saved sample couldn't be read, and stays sealed."
  expect text_of(tab, "tbody td:nth-child(6)") == "Sealed"
  tab.click(role(:link, "P01"))
  expect text_of(tab, ".figures dd") == "Sealed | Sealed | Sealed | 0 of 10"

  delete_session(tab, "P01")
  nothing_left = "No session has ended yet. Try a practice, under Run."
  expect becomes_true(2s, () => tab.is_visible(nothing_left))
  tab.reload()
  expect tab.is_visible(nothing_left)
}
