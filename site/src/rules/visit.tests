import ./criteria { Criteria }

// Gives the picture that each trial shows, when the baby looks for these times.
fn show(edit visit: Visit, times: [Size]) -> List<Text> {
  var shown = List<Text>()
  for looking in times {
    expect visit.cue() == :attention_getter
    visit.session.go_on()
    if visit.cue() is :picture(picture) { shown.push(picture.label()) }
    visit.session.start_clocks()
    visit.session.pass(looking, true)
    visit.session.pass(300_000, false)
  }

  shown
}

fn short_visit(is_novel_first: Bool) -> Visit {
  Visit("id", "P1", Clock.now(), Study { criteria: Criteria { window: 1 } }, is_novel_first)
}

test "the tests alternate, and the order is only told at the end" {
  var visit = short_visit(true)
  expect show(edit visit, [8000, 2000]) == ["Bullseye", "Bullseye"]
  expect show(edit visit, [3000; 4]) == ["Checkers", "Bullseye", "Checkers", "Bullseye"]
  expect visit.cue() == :blank and visit.unblind() is none
  visit.session.go_on()
  expect visit.unblind() == some([:familiar, :familiar, :novel, :familiar, :novel, :familiar])
}

test "a condition sets the familiar picture, and the one that the test begins with" {
  (condition, expected) = each(
    (Condition.familiar_first, ["Bullseye", "Bullseye", "Bullseye", "Checkers"]),
    (Condition.novel_first, ["Bullseye", "Bullseye", "Checkers", "Bullseye"]),
    (Condition.swapped_familiar_first, ["Checkers", "Checkers", "Checkers", "Bullseye"]),
    (Condition.swapped_novel_first, ["Checkers", "Checkers", "Bullseye", "Checkers"]),
  )
  study = Study { criteria: Criteria { window: 1 } }
  var visit = Visit.in_sample("id", "P1", Clock.now(), study, 1, condition)
  expect show(edit visit, [8000, 2000, 3000, 3000]) == expected.map(name => Text(name))
    and visit.pictures == study.pictures
}

test "a test trial that's run again shows the same picture" {
  var visit = short_visit(false)
  _ = show(edit visit, [8000, 2000])
  expect show(edit visit, [3000, 0, 3000, 3000]) == ["Bullseye", "Checkers", "Checkers", "Bullseye"]
}

test "whatever a made-up baby does, it could have been either order" (baby: Baby, seed: u16) {
  var visits = [(true, Role.novel), (false, Role.familiar)].map(((is_novel_first, favorite)) => {
    Visit { ..short_visit(is_novel_first), practice: Practice { baby, seed, favorite } }
  })

  for edit visit in visits {
    for looking in [8000, 2000, 3000, 3000, 3000, 3000] {
      visit.go_on()
      visit.session.pass(looking, true)
      visit.session.pass(300_000, false)
    }
  }

  expect visits[0].session.tests_kept() == 4
  expect visits[0].practice?.scripts == visits[1].practice?.scripts
}

expect List.filled_by(100, seed => Practice(:ada, seed)).count(it => it.favorite is :familiar) == 25
