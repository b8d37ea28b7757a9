// What an observer does at the page, for the page tests.
import test_tabs { BrowserTab, css, open_tab, wait }

pub fn start_session() -> BrowserTab {
  tab = open_tab("/")
  tab.click("Start session")
  _ = open_screen(tab)
  tab
}

pub fn open_screen(observer: BrowserTab) -> BrowserTab {
  address = observer.attribute("Open it", "href") else panic("a link has an address")
  screen = open_tab("/{address}")
  wait(100ms)
  screen
}

pub fn start_practice() -> BrowserTab {
  tab = open_tab("/")
  tab.click("Practice with Ada")
  tab
}

pub fn look(tab: BrowserTab, time: Duration) {
  tab.key_down("space")
  wait(time)
  tab.key_up("space")
}

// Runs a trial that has one look, and waits for the look away to end it.
pub fn run_trial(tab: BrowserTab, looking: Duration) {
  tab.press("enter")
  look(tab, looking)
  wait(2100ms)
}

pub fn text_of(tab: BrowserTab, selector: Str) -> Text { tab.texts(css(selector)).join(" | ") }

pub fn headline(tab: BrowserTab) -> Text { text_of(tab, ".guide h2") }

pub fn verdict(tab: BrowserTab) -> Text { text_of(tab, ".verdict p") }
