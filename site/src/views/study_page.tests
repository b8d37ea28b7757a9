import test_tabs { BrowserTab, becomes_true, css, open_blank_tab, open_tab, role, wait }
import ../observing { add_picture, end_session, headline, look, one_pixel, open_screen, verdict }
import ../rules/study { Role }

with test_tabs

const entries: [(Str, Str)] = [
  ("Study name", "Stars"),
  ("Look away", "1.5"),
  ("Longest trial", "30.5"),
  ("Wait for a first look", "6.5"),
  ("Least looking", "0.7"),
  ("Target", "65"),
  ("Window", "4"),
  ("Baseline", "longest"),
  ("Compare", "blocks"),
  ("Exclusions in a row", "5"),
  ("Most breaks", "0"),
  ("Most habituation trials", "9"),
  ("At that limit", "stop"),
  ("Test pairs", "3"),
]

test "every criterion is kept through a reload" {
  tab = open_tab("/?view=study")
  for (label, text) in entries { tab.type(label, text) }
  tab.press("tab")
  tab.reload()
  for (label, text) in entries { expect tab.value(label) == text }
}

test "an entry that's out of range, or isn't a number, isn't saved" {
  tab = open_tab("/?view=study")
  for (label, text) in [
    ("Look away", "0"), ("Target", "100"), ("Window", "few"), ("Most breaks", ""),
  ] {
    before = tab.value(label)
    tab.type(label, text)
    tab.press("tab")
    expect tab.value(label) == before
  }
}

// Each setting, the entries just outside its range and at its ends, and what a refusal says.
const ranges: [(Str, [Str; 4], Str)] = [
  ("Look away", ["0", "0.1", "300.0", "300.1"], "Enter 0.1 to 300 seconds."),
  ("Longest trial", ["0", "0.1", "300.0", "300.1"], "Enter 0.1 to 300 seconds."),
  ("Wait for a first look", ["0", "0.1", "300.0", "300.1"], "Enter 0.1 to 300 seconds."),
  ("Least looking", ["0", "0.1", "300.0", "300.1"], "Enter 0.1 to 300 seconds."),
  ("Target", ["0", "1", "99", "100"], "Enter 1 to 99 percent."),
  ("Window", ["0", "1", "6", "7"], "Enter 1 to 6 trials."),
  ("Exclusions in a row", ["0", "1", "9", "10"], "Enter 1 to 9 trials."),
  ("Most breaks", ["-1", "0", "9", "10"], "Enter 0 to 9 breaks."),
  ("Most habituation trials", ["1", "2", "40", "41"], "Enter 2 to 40 trials."),
  ("Test pairs", ["0", "1", "6", "7"], "Enter 1 to 6 pairs."),
]

test "a number that's refused is told its range, and both ends of that are taken" {
  set_time_limit(120s)
  tab = open_tab("/?view=study")
  for (label, [below, least, most, above], message) in ranges {
    for (taken, refused) in [(least, below), (most, above)] {
      for text in [taken, refused] {
        tab.type(label, text)
        tab.press("tab")
      }

      expect notices_beside(tab, label) == ["Left as it was. {message}"]
        and tab.value(label) == taken
    }
  }

  // Each notice stays until its own field gets a good entry, which may be the one that it has.
  for i, (label, [_, least, most, _], _) in ranges {
    expect tab.count(css(".setting [role=alert]")) == ranges.size - i
    enter(tab, label, if i % 2 == 0 { least } else { most })
    expect notices_beside(tab, label).is_empty()
  }
}

test "an entry that can't be read is told what to enter" {
  tab = open_tab("/?view=study")
  for (label, text, message) in [
    ("Look away", "1.25", "Enter a number, with at most one decimal place."),
    ("Window", "few", "Enter a whole number."),
    ("Target", "", "Enter a whole number."),
  ] {
    tab.type(label, text)
    tab.press("tab")
    expect notices_beside(tab, label) == ["Left as it was. {message}"]
  }
}

test "an entry shows in another tab's field" {
  (tab, other) = (open_tab("/?view=study"), open_tab("/?view=study"))
  tab.type("Target", "65")
  tab.press("tab")
  expect becomes_true(2s, () => other.value("Target") == "65")
}

test "seconds can be typed with the decimal mark of the experimenter's language" {
  tab = open_blank_tab()
  tab.set_language("fr")
  tab.visit("/?view=study")
  tab.type("Look away", "1,5")
  tab.click(role(:link, "Run"))
  expect tab.has_text(css(".criteria"), "after 1.5 s away")
}

test "criteria that no baby could meet are pointed out" {
  tab = open_tab("/?view=study")
  tab.type("Most habituation trials", "5")
  tab.press("tab")
  expect tab.has_text(css(".problem"), "Two separate windows of 3 need 6 trials")
}

test "a session follows the study, even its last entry before leaving" {
  tab = open_tab("/?view=study")
  tab.click("Familiar: Star")
  for (label, text) in [("Window", "1"), ("Target", "80"), ("Look away", "0.5")] {
    tab.type(label, text)
  }

  tab.click(role(:link, "Run"))
  tab.click("Start session")
  screen = open_screen(tab)
  for looking in [2s, 1600ms] {
    tab.press("enter")
    look(tab, looking)
    expect screen.name_of(css(".picture")) == "Star"
    wait(600ms)
  }

  expect tab.has_text(css(".standing"), "is 2.00 s, so the target is 1.60 s.")
  expect verdict(tab) == "Trial 2 had 1.6 s of looking."
    and headline(tab) == "Time for the test pictures"
}

test "the experimenter's own picture reaches the baby's screen, and is kept with the session" {
  // The baby's screen is still open from an earlier session.
  tab = open_tab("/")
  tab.click("Start session")
  screen = open_screen(tab)
  end_session(tab)

  tab.click(role(:link, "Study"))
  for name in ["spare.gif", "duck.gif"] {
    add_picture(tab, name, one_pixel)
    expect becomes_true(5s, () => tab.has_text(css(".chosen"), name))
  }

  tab.click(role(:link, "Run"))
  tab.click("Start session")
  tab.press("enter")
  expect becomes_true(1s, () => screen.name_of(css("img.picture")) == "duck.gif")
  tab.press("m")
  end_session(tab)

  tab.click(role(:link, "Study"))
  tab.click("Familiar: Star")
  tab.click("Remove 1 unused picture")
  expect becomes_true(5s, () => not tab.is_visible("New: spare.gif"))
  expect tab.is_visible("New: duck.gif")
}

test "a file that isn't a picture is refused" {
  tab = open_tab("/?view=study")
  add_picture(tab, "notes.gif", "aGVsbG8h")
  expect becomes_true(5s, () => tab.is_visible("notes.gif isn't a PNG, JPEG, GIF or WebP picture."))
  expect tab.texts(css(".chosen")) == ["Bullseye", "Checkers"]
}

test "a refused file's notice is beside its own picker, until that's given a picture" {
  set_time_limit(120s)
  tab = open_tab("/?view=study")
  for used_as in [Role.familiar, :familiar, :novel] {
    add_picture(tab, "notes.gif", "aGVsbG8h", used_as: used_as)
  }

  expect becomes_true(5s, () => tab.count(css(".picker [role=alert]")) == 2)
  if each(true, false) {
    tab.click("Familiar: Star")
  } else {
    add_picture(tab, "duck.gif", one_pixel)
  }

  expect becomes_true(5s, () => tab.count(css(".picker:first-child [role=alert]")) == 0)
  expect tab.texts(css(".picker [role=alert]"))
    == ["notes.gif isn't a PNG, JPEG, GIF or WebP picture."]
}

test "a picture isn't replaced by another of the same name" {
  tab = open_tab("/?view=study")
  for _ in 0..2 { add_picture(tab, "duck.gif", one_pixel) }
  expect becomes_true(5s, () => tab.is_visible("You already have a picture called duck.gif."))
}

test "an entry isn't lost by going back while it's still in its field" {
  tab = open_tab("/")
  tab.click(role(:link, "Study"))
  tab.type("Target", "65")
  tab.back()
  expect tab.has_text(css(".criteria"), "falls to 65%")
}

type Exit = back | reload | close

test "however the page is left, each setting keeps its last entry, unless that's refused" {
  set_time_limit(5m)
  exit = each(Exit.all)
  var tab = open_tab("/")
  tab.click(role(:link, "Study"))
  for (label, text) in entries + [("Target", "100")] {
    tab.type(label, text)
    match exit {
      :back => {
        tab.back()
        tab.forward()
      }
      :reload => tab.reload()
      :close => {
        tab.close()
        tab = open_tab("/?view=study")
      }
    }
  }

  for (label, text) in entries { expect tab.value(label) == text }
}

test "a target that only an excluded trial could meet is pointed out" {
  tab = open_tab("/?view=study")
  for (label, text) in [("Longest trial", "5"), ("Least looking", "3")] { tab.type(label, text) }
  tab.press("tab")
  expect tab.texts(css(".problem"))
    == ["Looking would have to fall to 50% of 5.0 s or less, but a trial needs 3.0 s to count."]
}

test "nothing that can't be read is taken to have no use for a picture" {
  set_time_limit(120s)
  tab = open_tab("/?view=study")
  add_picture(tab, "duck.gif", one_pixel)
  expect becomes_true(5s, () => tab.has_text(css(".chosen"), "duck.gif"))
  tab.click("Familiar: Star")
  expect tab.is_visible("Remove 1 unused picture")

  unreadable = each("[1, 2", `{"criteria": {"baseline": "newer"}}`)
  if each(true, false) {
    tab.store(:unsent, "study", unreadable)
  } else {
    tab.store_file("visits/damaged", unreadable.bytes)
  }

  tab.reload()
  expect becomes_true(5s, () => tab.is_visible("New: duck.gif"))
  expect not tab.is_visible("Remove 1 unused picture")
}

fn enter(tab: BrowserTab, label: Str, text: Str) {
  tab.type(label, text)
  tab.press("tab")
}

fn notices_beside(tab: BrowserTab, label: Str) -> List<Text> {
  tab.texts(css(".setting:has([aria-label=\"{label}\"]) [role=alert]"))
}

test "notices of bad entries don't pile up, or follow into a session" {
  tab = open_tab("/?view=study")
  for _ in 0..3 { enter(tab, "Window", "7") }
  add_picture(tab, "notes.gif", "aGVsbG8h")
  expect becomes_true(5s, () => tab.screen().contains("notes.gif isn't"))
  expect tab.screen().split_text("Enter 1 to 6 trials.").list().size == 2
  wait(10m)
  expect notices_beside(tab, "Window") == ["Left as it was. Enter 1 to 6 trials."]

  tab.type("Target", "100")
  tab.click(role(:link, "Run"))
  tab.click("Practice with Ada")
  for words in ["Enter 1 to", "notes.gif"] { expect not tab.screen().contains(words) }
}

test "however Study is scrolled, a banner about it hides no control" {
  set_time_limit(120s)
  tab = open_tab("/?view=study")
  tab.resize(each(1280, 390), 600)
  if each(true, false) {
    enter(tab, "Most habituation trials", "5")
  } else {
    tab.click("New: Bullseye")
  }

  tab.scroll_by(css("h1"), 0.0, -5000.0)
  for _ in 0..16 {
    banner = tab.bounding_box(css(".problem"))
    expect not tab.bounding_boxes(css("main :is(input, select, button)"))
      .any(box => box.overlaps(banner))
    tab.scroll_by(css(".shell > header"), 0.0, 100.0)
  }

  expect tab.bounding_box(css("h1")).y < 0.0
}
