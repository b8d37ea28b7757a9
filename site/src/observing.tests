// What an observer does at the page, for the page tests.
import codec
import json
import test_tabs { BrowserTab, css, open_tab, role, wait }
import ./rules/entries { Entry }
import ./rules/study { Role }
import ./rules/visit { Visit }

// Starts a real session, and gives the observer's window and the baby's screen.
pub fn start_both(browser: Str = "tab") -> (BrowserTab, BrowserTab) {
  tab = open_tab("/", browser: browser)
  tab.click("Start session")
  (tab, open_screen(tab, browser: browser))
}

pub fn start_session() -> BrowserTab { start_both().0 }

pub fn open_screen(observer: BrowserTab, browser: Str = "tab") -> BrowserTab {
  address = observer.attribute("Open it", "href") else panic("a link has an address")
  screen = open_tab("/{address}", browser: browser)
  wait(100ms)
  screen
}

pub fn start_practice() -> BrowserTab {
  tab = open_tab("/")
  tab.click("Practice with Ada")
  tab
}

pub fn look(tab: BrowserTab, time: Duration) {
  tab.key_down("space")
  wait(time)
  tab.key_up("space")
}

// Runs a trial that has one look, and waits for the look away to end it.
pub fn run_trial(tab: BrowserTab, looking: Duration) {
  tab.press("enter")
  look(tab, looking)
  wait(2100ms)
}

pub fn text_of(tab: BrowserTab, selector: Str) -> Text { tab.texts(css(selector)).join(" | ") }

pub fn headline(tab: BrowserTab) -> Text { text_of(tab, ".guide h2") }

pub fn verdict(tab: BrowserTab) -> Text { text_of(tab, ".verdict p") }

// Runs a whole session, with an excluded trial in each stage, a break and a glance away. The first
// test picture gets 7 s and 5 s, and the other gets 3 s and 1 s. Gives the tab, and the test
// pictures in the order that the baby's screen showed them.
pub fn run_whole_session() -> (BrowserTab, Text, Text) {
  (tab, screen) = start_both()
  tab.press("enter")
  look(tab, 3s)
  wait(1s)
  look(tab, 2s)
  wait(2100ms)
  run_trial(tab, 9s)
  tab.press("f")
  tab.press("enter")
  for looking in [4s, 3s, 2s, 2s, 1500ms] { run_trial(tab, looking) }

  var shown = List<Text>()
  for looking in [7s, 500ms, 3s, 5s, 1s] {
    tab.press("enter")
    look(tab, looking)
    shown.push(screen.name_of(css(".picture")))
    wait(2100ms)
  }

  tab.click("Finish and see results")
  (tab, shown[0], shown[1])
}

pub fn end_session(tab: BrowserTab) {
  tab.click("End session")
  tab.click("End it")
}

pub fn delete_session(tab: BrowserTab, code: Str) {
  tab.click(role(:link, "Sessions"))
  tab.click("Delete {code}")
  tab.click("Delete it")
}

// Saves a visit, as the tab that started it would have.
pub fn store_visit(tab: BrowserTab, visit: Visit) {
  tab.store_file("visits/{visit.id}", json.encode(Entry { visit, saved_by: "" }))
}

pub const one_pixel = "R0lGODlhAQABAIAAAAAAAP///yH5BAEAAAAALAAAAAABAAEAAAIBRAA7"

pub fn add_picture(tab: BrowserTab, name: Str, base64: Str, used_as: Role = :familiar) {
  tab.add_file(name, "image/gif", codec.from_base64(base64) else panic("that's base64"))
  tab.type(css(".picker:nth-child({Int(used_as) + 1}) input[type=file]"), name)
}
