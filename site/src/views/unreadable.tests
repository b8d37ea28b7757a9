// Samples in a browser that has sessions which can't be read.
import json
import test_tabs { BrowserTab, css, role }
import ../observing { open_with, start_in_sample, text_of }
import ../rules/playing { completed_visit, habituating }
import ../rules/sample { Sample }
import ../rules/study { Study }

with test_tabs

// Their shares are 75%, 60%, 50% and 55%.
fn open_page(is_closed: Bool) -> BrowserTab {
  visits = [
    completed_visit("P01", :familiar_first, habituating, novel: 6000, familiar: 2000),
    completed_visit("P02", :novel_first, habituating, novel: 3000, familiar: 2000),
    completed_visit("P03", :swapped_novel_first, habituating, novel: 2000, familiar: 2000),
    completed_visit("P04", :swapped_familiar_first, habituating, novel: 2200, familiar: 1800),
  ]

  var sample = Sample(1, Study {}, 4, true)
  if is_closed { sample.close(visits) }
  open_with(sample, visits, "/?sample=1")
}

fn damage(tab: BrowserTab, code: Str, spoil: fn(Str) -> Text) {
  saved = tab.stored_file("visits/{code}")?.text() else panic("that session is saved")
  tab.store_file("visits/{code}", spoil(saved).bytes)
}

fn cut_short(saved: Str) -> Text { saved.first_bytes(200) }

fn notice(tab: BrowserTab) -> Text { text_of(tab, "main .alert") }

const one_missing = "1 saved session can't be read, and may be missing from Sample 1."

test "a closed sample says that a session may be missing, above its result" {
  set_time_limit(120s)
  tab = open_page(true)
  expect notice(tab) == ""
  damage(tab, "P01", cut_short)
  tab.reload()
  expect notice(tab) == one_missing
  expect tab.bounding_box(css(".alert")).y < tab.bounding_box(css(".finding")).y
  expect text_of(tab, ".about").ends_with("3 of 4 babies kept")
  expect text_of(tab, `[aria-label="All kept babies"] dd`).starts_with("55.0% | ")
  tab.click(role(:link, "Run"))
  expect notice(tab) == ""
}

test "an open sample says so too, as does Run, and the place is free" {
  set_time_limit(120s)
  tab = open_page(false)
  tab.click(role(:link, "Run"))
  expect notice(tab) == ""
  damage(tab, "P01", cut_short)
  tab.reload()
  expect notice(tab) == one_missing
  tab.click(css(".kept"))
  expect notice(tab) == one_missing and tab.is_enabled("Close the sample")
  start_in_sample(tab)
}

// The others are empty, from a newer page, and against a session's own rules.
fn spoil(saved: Str, way: Int) -> Text {
  match way {
    0 => cut_short(saved)
    1 => ""
    2 => saved.replace(`"looked_away"`, `"fell_asleep"`)
    else => saved.replace(`"number":2`, `"number":9`)
  }
}

test "wherever a sample's babies are counted, the page says how many sessions can't be read" {
  set_time_limit(5m)
  count = each(1, 4)
  tab = open_page(true)
  tab.store_file("samples/2", json.encode(Sample(2, Study {}, 4, true)))
  for i in 0..count { damage(tab, "P0{i + 1}", saved => spoil(saved, i)) }
  for address in ["sample=1", "sample=2", "view=run", "view=sessions"] {
    tab.visit("/?{address}")
    expect tab.has_text(css("main"), "babies kept")
    expect notice(tab).starts_with(count.with_noun("saved session", "saved sessions"))
  }
}
