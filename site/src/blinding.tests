// Plays the same scene under both orders of the test pictures, and compares what the observer sees.
import test_tabs { BrowserTab, css, open_tab, wait }
import ./screen_faults/fake_line { FakeLine }
import ./observing {
  end_session, headline, look, open_screen, run_trial, store_visit, text_of, verdict,
}
import ./sampling { open_with }
import ./rules/criteria { Criteria }
import ./rules/playing
import ./rules/practice { Practice }
import ./rules/sample { Sample }
import ./rules/study { Condition, Pictures, Study }
import ./rules/visit { Visit }
import ./state/line { Line }

with test_tabs

// A test can only ask for an attribute by name. So the names come from the views' own source, and
// one that's added later is compared too.
const views = embed "views/"
const app: [u8] = embed "app.stet"

fn attribute_names() -> List<Text> {
  var names: List<Text> = ["class", "style"]
  sources =
    views.filter(((name, _)) => name.ends_with(".stet")).map(((_, source)) => source.utf8_lossy())
  for word in "{app.utf8_lossy()} {sources.join(" ")}".words() {
    (name, some(_)) = word.cut('=') else continue
    is_name = not name.is_empty()
      and name[0] != '-'
      and name.bytes.all(c => c is 'a'..='z' | 'A'..='Z' | '-')
    if is_name and not names.has(name) { names.push(name) }
  }

  names
}

// Lists the attributes of the element at `path`, and of everything inside it.
fn attributes(tab: BrowserTab, path: Str, names: [Text]) -> List<Text> {
  present = names.filter(name => tab.count(css("{path}[{name}], {path} [{name}]")) > 0)
  var found =
    present.filter_map(name => tab.attribute(css(path), name).map(value => "{path} {name}={value}"))
  var child = 1
  while not present.is_empty() and tab.count(css("{path} > :nth-child(n+{child})")) > 0 {
    found.append(attributes(tab, "{path} > :nth-child({child})", present))
    child += 1
  }

  found
}

// The page's address, title, words, attributes and layout.
fn sight(tab: BrowserTab) -> List<Text> {
  boxes = tab.bounding_boxes(css("main *")).map(box => "{box.x} {box.y} {box.width} {box.height}")
  attributes(tab, "html", attribute_names()) + [tab.title(), tab.screen(), boxes.join(", ")]
}

// Opens a browser that has a saved visit, whose trials so far had these looking times. A made-up
// baby prefers whichever picture comes first, and so does the same under both orders.
fn open_saved(is_novel_first: Bool, times: [Size], is_practice: Bool = false) -> BrowserTab {
  practice = Practice {
    baby: :ada,
    seed: 1,
    favorite: if is_novel_first { :novel } else { :familiar },
  }

  study = Study { criteria: Criteria { window: 1, test_pairs: 1 } }
  var visit = Visit(
    "id",
    "P1",
    Moment.epoch(),
    study,
    is_novel_first,
    practice: if is_practice { practice } else { none },
  )
  for looking in times {
    visit.go_on()
    playing.run_trial(edit visit.session, looking)
  }

  tab = open_tab("/?session=id", browser: "{is_novel_first}")
  store_visit(tab, visit)
  tab.reload()
  tab
}

fn expect_alike(scene: fn(Bool) -> List<Text>) {
  (one, other) = (scene(true), scene(false))
  for i in 0..min(one.size, other.size) { expect one[i] == other[i] }
  expect one.size == other.size
}

fn expect_picture(screen: BrowserTab, is_novel: Bool) {
  expect screen.name_of(css(".picture")) == if is_novel { "Checkers" } else { "Bullseye" }
}

test "the order makes no difference before the test pictures" {
  set_time_limit(5m)
  expect_alike(is_novel_first => {
    tab = open_saved(is_novel_first, [8000])
    tab.click("Continue P1")
    _ = open_screen(tab, browser: "{is_novel_first}")
    tab.press("enter")
    look(tab, 1s)
    seen = sight(tab)

    // The comparison reaches the page's deepest parts.
    for ending in [" class=look", " style=height: 100%;", " aria-pressed=false"] {
      expect seen.any(line => line.ends_with(ending))
    }

    wait(2100ms)
    expect headline(tab) == "Time for the test pictures"
    seen + sight(tab)
  })
}

test "the order makes no difference during a test trial, or after one" {
  set_time_limit(5m)
  expect_alike(is_novel_first => {
    tab = open_saved(is_novel_first, [8000, 2000])
    tab.click("Continue P1")
    screen = open_screen(tab, browser: "{is_novel_first}")
    var seen = List<Text>()
    for is_novel in [is_novel_first, not is_novel_first] {
      tab.press("enter")
      look(tab, 1s)
      expect_picture(screen, is_novel)
      seen += sight(tab)
      wait(2100ms)
      seen += sight(tab)
    }

    expect headline(tab) == "All trials are done"
    seen
  })
}

// This compares just the words, since a whole sight takes minutes over the fake line.
test "the order makes no difference while a test picture is awaited, or if it never comes"
    with Line = FakeLine {} {
  set_time_limit(5m)
  expect_alike(is_novel_first => {
    Line.is_screen_deaf = false
    tab = open_saved(is_novel_first, [8000, 2000])
    tab.click("Continue P1")
    _ = open_screen(tab, browser: "{is_novel_first}")
    Line.is_screen_deaf = true
    tab.press("enter")
    look(tab, 1s)
    expect headline(tab) == "Trial 3 is starting…"
    waiting = tab.screen()
    wait(2100ms)
    expect verdict(tab) == "Trial 3 is excluded. Baby's screen didn't show the picture in time."
    [waiting, tab.screen()]
  })
}

test "the order makes no difference if a test picture goes off, and the download says why"
    with Line = FakeLine {} {
  set_time_limit(5m)
  reason = "Baby's screen went blank during the trial"
  expect_alike(is_novel_first => {
    Line.is_screen_deaf = false
    tab = open_saved(is_novel_first, [8000, 2000])
    tab.click("Continue P1")
    screen = open_screen(tab, browser: "{is_novel_first}")
    tab.press("enter")
    look(tab, 1s)
    expect_picture(screen, is_novel_first)
    Line.is_screen_deaf = true
    look(tab, 4s)
    expect verdict(tab) == "Trial 3 is excluded. {reason}."
    seen = tab.screen()
    end_session(tab)
    tab.click("Download CSV")
    expect tab.downloads()[0].text().lines()[3].contains(",excluded,{reason},")
    [seen]
  })
}

test "the order makes no difference to an excluded test trial, its break or its second try" {
  set_time_limit(5m)
  expect_alike(is_novel_first => {
    tab = open_saved(is_novel_first, [8000, 2000])
    tab.click("Continue P1")
    screen = open_screen(tab, browser: "{is_novel_first}")
    run_trial(tab, 1s)
    tab.press("f")
    expect headline(tab) == "Time for a break"
    seen = sight(tab)
    for _ in 0..2 { tab.press("enter") }
    look(tab, 1s)
    expect_picture(screen, is_novel_first)
    seen + sight(tab)
  })
}

test "the order makes no difference after a reload, or when asked whether to end" {
  set_time_limit(5m)
  expect_alike(is_novel_first => {
    tab = open_saved(is_novel_first, [8000, 2000, 3000])
    tab.click("Continue P1")
    _ = open_screen(tab, browser: "{is_novel_first}")
    tab.press("enter")
    look(tab, 1s)
    wait(100ms)
    tab.reload()
    wait(1s)
    expect tab.is_visible("This session hasn't ended, so its results are still sealed.")
    var seen = sight(tab)
    tab.click("Continue P1")
    expect verdict(tab) == "Trial 4 is excluded. Page was closed during the trial."
    seen += sight(tab)
    tab.press("e")
    expect tab.is_visible("End this session?")
    seen + sight(tab)
  })
}

test "the order makes no difference in practice, beyond what the baby does" {
  set_time_limit(5m)
  expect_alike(is_novel_first => {
    tab = open_saved(is_novel_first, [8000, 2000], is_practice: true)
    tab.click("Continue P1")
    tab.press("enter")
    look(tab, 1s)
    seen = sight(tab)
    wait(2100ms)
    expect tab.has_text(css(".coaching"), "your key matched")
    seen + sight(tab)
  })
}

// Opens a browser whose open sample has a kept baby, and one who was ended during the test.
fn open_sample_in(condition: Condition, address: Str) -> BrowserTab {
  study = Study { criteria: Criteria { window: 1, test_pairs: 1 } }
  visits = [("P01", [8000, 2000, 6000, 2000]), ("P02", [8000, 2000, 3000, 0])].map(
    ((code, times)) => {
      var visit = Visit.in_sample(code, code, Moment.epoch(), study, 1, condition)
      for looking in times { playing.run_trial(edit visit.session, Size(looking)) }
      visit.session.end()
      visit
    }
  )

  open_with(Sample(1, study, 8, true), visits, address, browser: condition.name)
}

// A data table gives its parts random ids, which differ each time that it's drawn.
fn without_uuids(line: Str) -> Text {
  for at in 0..line.size - 35 {
    if [8, 13, 18, 23].all(dash => line[at + dash] == '-') and line[at + 14] == '4' {
      return line[..at] + without_uuids(line[at + 36..])
    }
  }

  line
}

// A page's attributes, words and downloads.
fn sight_of_tables(tab: BrowserTab) -> List<Text> {
  named = attributes(tab, "main", attribute_names()).map(line => without_uuids(line))
  named + [tab.title(), tab.screen()] + tab.downloads().map(file => "{file.name} {file.text()}")
}

fn expect_alike_in_each_condition(address: Str, scene: fn(BrowserTab)) {
  seen = Condition.all.map(condition => {
    tab = open_sample_in(condition, address)
    scene(tab)
    sight_of_tables(tab)
  })

  for other in seen[1..] {
    for i in 0..min(seen[0].size, other.size) { expect seen[0][i] == other[i] }
    expect seen[0].size == other.size
  }
}

test "while a sample is open, a session's results and download are the same in each condition" {
  set_time_limit(5m)
  expect_alike_in_each_condition("/?session={each("P01", "P02")}", tab => {
    expect text_of(tab, ".finding") == "Habituated after 2 counted trials."
    expect text_of(tab, ".figures dd").starts_with("Sealed | Sealed | Sealed | ")
    tab.click("Download CSV")
    expect tab.downloads()[0].text().contains(",3,Test 1,,,")
  })
}

test "while a sample is open, Sessions and its download are the same in each condition" {
  set_time_limit(5m)
  expect_alike_in_each_condition("/?view=sessions", tab => {
    tab.click(css("th button", text: "Share for new"))
    expect tab.count(css("td", text: "Sealed")) == 2
    tab.click("Download all but practice")
  })
}

test "while a sample is open, its page and downloads are the same in each condition" {
  set_time_limit(5m)
  expect_alike_in_each_condition("/?sample=1", tab => {
    tab.click(css("th button", text: "Familiar picture"))
    expect tab.count(css("td", text: "Sealed")) == 6
    tab.click("Download trials")
    tab.click("Download babies")
    expect tab.downloads().map(file => file.text().lines().size) == [9, 3]
  })
}

// Naming the familiar picture's file first would give the swap away.
test "the observer is told the same in each condition, during a trial or when files are missing" {
  set_time_limit(5m)
  (pictures, told) = each(
    (Pictures {}, "Trial 1 · Habituation"),
    (Pictures { familiar: :own("b.gif"), novel: :own("a.gif") }, "Waiting for a picture"),
  )
  study = Study { pictures }
  seen = Condition.all.map(condition => {
    visit = Visit.in_sample("id", "P01", Moment.epoch(), study, 1, condition)
    tab = open_with(Sample(1, study, 4, true), [visit], "/", browser: condition.name)
    tab.click("Continue P01")
    _ = open_screen(tab, browser: condition.name)
    tab.press("enter")
    look(tab, 1s)
    expect headline(tab) == told
    tab.screen()
  })

  for other in seen { expect other == seen[0] }
}
