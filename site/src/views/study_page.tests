import codec
import test_tabs { BrowserTab, becomes_true, css, open_tab, role, wait }
import ../observing { end_session, headline, look, open_screen, verdict }

with test_tabs

const entries: [(Str, Str)] = [
  ("Study name", "Stars"),
  ("Look away", "1.5"),
  ("Longest trial", "30.5"),
  ("Wait for a first look", "6.5"),
  ("Least looking", "0.7"),
  ("Target", "65"),
  ("Window", "4"),
  ("Baseline", "longest"),
  ("Compare", "blocks"),
  ("Exclusions in a row", "5"),
  ("Most breaks", "0"),
  ("Most habituation trials", "9"),
  ("At that limit", "stop"),
  ("Test pairs", "3"),
]

test "every criterion is kept through a reload" {
  tab = open_tab("/?view=study")
  for (label, text) in entries { tab.type(label, text) }
  tab.press("tab")
  tab.reload()
  for (label, text) in entries { expect tab.value(label) == text }
}

test "an entry that's out of range, or isn't a number, isn't saved" {
  tab = open_tab("/?view=study")
  for (label, text) in [
    ("Look away", "0"), ("Target", "100"), ("Window", "few"), ("Most breaks", ""),
  ] {
    before = tab.value(label)
    tab.type(label, text)
    tab.press("tab")
    expect tab.value(label) == before
  }
}

test "criteria that no baby could meet are pointed out" {
  tab = open_tab("/?view=study")
  tab.type("Most habituation trials", "5")
  tab.press("tab")
  expect tab.has_text(css(".problem"), "Two separate windows of 3 need 6 trials")
}

test "a session follows the study, even its last entry before leaving" {
  tab = open_tab("/?view=study")
  tab.click("Familiar: Star")
  for (label, text) in [("Window", "1"), ("Target", "80"), ("Look away", "0.5")] {
    tab.type(label, text)
  }

  tab.click(role(:link, "Run"))
  tab.click("Start session")
  screen = open_screen(tab)
  for looking in [2s, 1600ms] {
    tab.press("enter")
    look(tab, looking)
    expect screen.name_of(css(".picture")) == "Star"
    wait(600ms)
  }

  expect tab.has_text(css(".standing"), "is 2.00 s, so the target is 1.60 s.")
  expect verdict(tab) == "Trial 2 had 1.6 s of looking."
    and headline(tab) == "Time for the test pictures"
}

const one_pixel = "R0lGODlhAQABAIAAAAAAAP///yH5BAEAAAAALAAAAAABAAEAAAIBRAA7"

fn add_picture(tab: BrowserTab, name: Str, base64: Str) {
  tab.add_file(name, "image/gif", codec.from_base64(base64) else panic("that's base64"))
  tab.type(css(".picker:first-child input[type=file]"), name)
}

test "the experimenter's own picture reaches the baby's screen, and is kept with the session" {
  // The baby's screen is still open from an earlier session.
  tab = open_tab("/")
  tab.click("Start session")
  screen = open_screen(tab)
  end_session(tab)

  tab.click(role(:link, "Study"))
  for name in ["spare.gif", "duck.gif"] {
    add_picture(tab, name, one_pixel)
    expect becomes_true(5s, () => tab.has_text(css(".chosen"), name))
  }

  tab.click(role(:link, "Run"))
  tab.click("Start session")
  tab.press("enter")
  expect becomes_true(1s, () => screen.name_of(css("img.picture")) == "duck.gif")
  tab.press("m")
  end_session(tab)

  tab.click(role(:link, "Study"))
  tab.click("Familiar: Star")
  tab.click("Remove 1 unused picture")
  expect becomes_true(5s, () => not tab.is_visible("New: spare.gif"))
  expect tab.is_visible("New: duck.gif")
}

test "a file that isn't a picture is refused" {
  tab = open_tab("/?view=study")
  add_picture(tab, "notes.gif", "aGVsbG8h")
  expect becomes_true(5s, () => tab.is_visible("notes.gif isn't a PNG, JPEG, GIF or WebP picture."))
  expect tab.texts(css(".chosen")) == ["Bullseye", "Checkers"]
}
