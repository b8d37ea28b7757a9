import random
import test_tabs { BrowserTab, becomes_true, css, open_tab, role, wait }
import ../observing { delete_session, end_session, text_of }

with test_tabs

test "a session without a code gets the next unused one" {
  tab = open_tab("/")
  for (typed, expected) in [("", "P01"), (" P02 ", "P02"), ("  ", "P03")] {
    tab.type("Participant code", typed)
    tab.click("Start session")
    expect text_of(tab, "h1") == expected
    end_session(tab)
    tab.click(role(:link, "Run"))
  }
}

test "a study that has the same picture twice can't be started" {
  tab = open_tab("/?view=study")
  tab.click("New: Bullseye")
  tab.click(role(:link, "Run"))
  expect tab.has_text(css(".problem"), "The new picture has to differ")
  expect tab.is_disabled("Start session") and tab.is_disabled("Practice with Ada")
}

test "the summary and the rehearsal follow the criteria" {
  tab = open_tab("/?view=study")
  for (label, text) in [("Window", "2"), ("Target", "65"), ("Test pairs", "3")] {
    tab.type(label, text)
  }

  tab.click(role(:link, "Run"))
  expect tab.has_text(css(".criteria"), "A trial ends after 2.0 s away, or at 20.0 s.")
  expect tab.has_text(css(".criteria"), "the last 2 trials falls to 65% of the first 2.")
  expect tab.count(css(".bar.part-baseline")) == 2 and tab.count(css(".bar.novel")) == 3
  tab.click("Another baby")
  expect tab.is_visible("How your study might go with Milo")
}

test "a saved study that can't be read isn't swapped for the default in silence" {
  tab = open_tab("/")
  expect tab.count(css(".unreadable")) == 0
  tab.store(:unsent, "study", `{"criteria": {"percent": 150}}`)
  tab.reload()
  expect text_of(tab, ".unreadable")
    == "Your saved study couldn't be read, so this is the default one. Check it under Study."
}

fn run_session(tab: BrowserTab, typed: Str) -> Text {
  tab.click(role(:link, "Run"))
  tab.type("Participant code", typed)
  tab.click("Start session")
  code = text_of(tab, "h1")
  end_session(tab)
  code
}

fn suggested_code(tab: BrowserTab) -> Text? {
  tab.click(role(:link, "Run"))
  tab.attribute("Participant code", "placeholder")
}

// Types a code and presses Enter, and says whether that started a session.
fn try_code(tab: BrowserTab, typed: Str) -> Bool {
  tab.click(role(:link, "Run"))
  tab.type("Participant code", typed)
  tab.press("enter")
  tab.count(css(".console")) == 1
}

test "a code that's in use is refused, until its session is deleted or the study is renamed" {
  set_time_limit(120s)
  tab = open_tab("/")
  expect run_session(tab, "") == "P01" and run_session(tab, "") == "P02"
  expect not try_code(tab, " p01 ")
  expect text_of(tab, "form [role=alert]") == "That code is already in use in this study."

  delete_session(tab, "P02")
  expect run_session(tab, "P02") == "P02"
  tab.click(role(:link, "Study"))
  tab.type("Study name", "My second study")
  expect run_session(tab, "P01") == "P01"
}

test "a deleted session's code isn't suggested again, even after a reload" {
  set_time_limit(120s)
  tab = open_tab("/")
  expect run_session(tab, "") == "P01" and run_session(tab, "") == "P02"
  delete_session(tab, "P02")
  expect suggested_code(tab) == "P03"
  tab.reload()
  expect suggested_code(tab) == "P03"
}

data ModelSession { study: Int, number: Int, has_ended: Bool }

// Ways to type the first codes, with the number that each stands for.
const spellings: [(Str, Int)] = [("P01", 1), (" p01", 1), ("p02 ", 2), ("\u{a0}P02", 2), ("p03", 3)]

test "whatever is run, left, renamed or deleted, no two babies of a study share a code" {
  set_time_limit(5m)
  var dice = random.new(each(0..4))
  tab = open_tab("/")
  var saved = List<ModelSession>(), ever_used = Set<Int>(), study = 0
  for _ in 0..14 {
    var fresh = 1
    while ever_used.has(fresh) { fresh += 1 }
    expect suggested_code(tab) == "P{fresh.zero_pad(2)}"

    match dice.below(6) {
      0 => {
        study = 1 - study
        tab.click(role(:link, "Study"))
        tab.type("Study name", ["My first study", "Another"][study])
      }
      1 => if saved.find_last_where(it => it.has_ended) is some(newest) {
        tab.click(role(:link, "Sessions"))
        tab.click(css("tbody tr:first-child button"))
        tab.click("Delete it")
        _ = saved.remove(newest)
      }
      else => {
        (typed, number) = spellings.get(dice.below(6)) else ("", fresh)
        is_free = not saved.any(it => it.study == study and it.number == number)
        expect try_code(tab, typed) == is_free
        if not is_free { continue }

        has_ended = dice.chance(0.7)
        if has_ended { end_session(tab) }
        saved.push(ModelSession { study, number, has_ended })
        _ = ever_used.add(number)
        wait(1s)
        tab.reload()
      }
    }
  }
}

test "a code that another tab takes is refused at once, and practice takes none" {
  (tab, other) = (open_tab("/"), open_tab("/"))
  tab.type("Participant code", "p01")
  expect tab.is_enabled("Start session")
  other.click("Start session")
  expect becomes_true(1s, () => tab.is_disabled("Start session"))

  end_session(other)
  other.click(role(:link, "Run"))
  other.click("Practice with Ada")
  expect try_code(tab, "Ada (practice)")
}
