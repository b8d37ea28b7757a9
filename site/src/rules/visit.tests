import ./criteria { Criteria }

// Gives the picture that each trial shows, when the baby looks for these times.
fn show(edit visit: Visit, times: [Size]) -> List<Text> {
  var shown = List<Text>()
  for looking in times {
    expect visit.cue() == :attention_getter
    visit.session.go_on()
    if visit.cue() is :picture(picture) { shown.push(picture.label()) }
    visit.session.pass(looking, true)
    visit.session.pass(300_000, false)
  }

  shown
}

fn short_visit(is_novel_first: Bool) -> Visit {
  Visit("id", "P1", Clock.now(), Study { criteria: Criteria { window: 1 } }, is_novel_first)
}

test "the tests alternate, and the order is only told at the end" {
  var visit = short_visit(true)
  expect show(edit visit, [8000, 2000]) == ["Bullseye", "Bullseye"]
  expect show(edit visit, [3000; 4]) == ["Checkers", "Bullseye", "Checkers", "Bullseye"]
  expect visit.cue() == :blank and visit.unblind() is none
  visit.session.go_on()
  expect visit.unblind() == some([:familiar, :familiar, :novel, :familiar, :novel, :familiar])
}

test "a test trial that's run again shows the same picture" {
  var visit = short_visit(false)
  _ = show(edit visit, [8000, 2000])
  expect show(edit visit, [3000, 0, 3000, 3000]) == ["Bullseye", "Checkers", "Checkers", "Bullseye"]
}
