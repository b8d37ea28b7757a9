import ./playing { visit_in }
import ./session { Outcome }

fn sample_of(size: SampleSize, swaps_pictures: Bool = true) -> Sample {
  Sample(1, Study {}, size, swaps_pictures)
}

expect [4, 8, 96].all(size => SampleSize.of(size) is not none)
expect [-4, 0, 2, 6, 95, 100].all(size => SampleSize.of(size) is none)
expect read_reason(" Born early\u{a0}") == "Born early"
expect ["", "  ", "\u{a0}\u{3000}\t"].all(typed => read_reason(typed) is none)

test "the places are split evenly, and with no swapping the study's own picture is familiar" {
  expect Condition.all.map(it => sample_of(8).free_places([]).count(place => place == it))
    == [2, 2, 2, 2]
  unswapped = sample_of(8, swaps_pictures: false).free_places([])
  expect unswapped.size == 8 and unswapped.count(it => it.is_novel_first) == 4
  expect not unswapped.any(it => it.is_swapped)
}

test "a completed baby is kept, and any other outcome is the reason for excluding one" {
  (outcome, reason) = each<(Outcome?, Text?)>(
    (none, none),
    (:completed, none),
    (:ended_early, "Ended early"),
    (:never_habituated, "Stopped at the trial limit"),
    (:out_of_breaks, "Stopped with no breaks left"),
  )
  (sample, visit) = (sample_of(4), visit_in(1, "P01", :novel_first, outcome))
  expect visit.session.outcome() == outcome and sample.exclusion_of(visit) == reason
  expect sample.keeps(visit) == (outcome == :completed)
  expect sample.free_places([visit]).has(:novel_first) == (reason is not none)
}

test "another sample's session takes no place, can't be excluded and doesn't hold up closing" {
  var sample = sample_of(4)
  others = [visit_in(2, "P01", :novel_first, :completed), visit_in(2, "P02", :novel_first, none)]
  expect sample.free_places(others).size == 4 and not sample.exclude(others[0], "Born early")
  sample.close(others)
  expect sample.is_closed
}

test "a baby is put back unless their own condition is full, even of unfinished sessions" {
  (first, second) = (each(Condition.all), each(Condition.all))
  (size, outcome) = (each<SampleSize>(4, 8), each<Outcome?>(none, :completed, :ended_early))
  visits = [visit_in(1, "P01", first, :completed), visit_in(1, "P02", second, outcome)]
  var sample = sample_of(size)
  expect sample.exclude(visits[0], "Born early")
  excluded = copy sample
  if size == 4 and first == second and outcome != :ended_early {
    expect sample.put_back("P01", "Born early", visits) == :place_taken and sample == excluded
  } else {
    expect sample.put_back("P01", "Born early", visits) is none and sample == sample_of(size)
  }
}

test "only a typed exclusion is taken back, and each refusal has its own cause" {
  visits = [
    visit_in(1, "P01", :novel_first, :completed),
    visit_in(1, "P02", :familiar_first, :ended_early),
  ]
  var sample = sample_of(4)
  expect sample.put_back("P01", "Ended early", visits) == :not_excluded
  expect sample.exclude(visits[0], "Ended early")
  expect visits.map(visit => sample.is_excluded_by_hand(visit)) == [true, false]
  expect sample.put_back("P02", "Ended early", visits) == :not_excluded
  expect sample.put_back("P01", "Born early", visits) == :other_reason
  expect sample.put_back("P03", "Ended early", visits) == :deleted
  sample.close(visits)
  expect sample.put_back("P01", "Ended early", visits) == :closed
}

type Event =
  | start(draw: u8)
  | end(which: u8, Outcome)
  | exclude(which: u8)
  | put_back(which: u8)
  | delete(which: u8)
  | close

data ModelBaby {
  code: Text,
  condition: Condition,
  outcome: Outcome? = none,
  is_excluded: Bool = false,
}

test "whatever happens, the places match a plain list of babies" (
  events: List<Event>,
  swaps_pictures: Bool,
) {
  // Random events seldom get as far as a typed exclusion, so they also go on from two of those.
  two_excluded: List<Event> = [
    :start(0), :start(0), :end(0, :completed), :end(1, :completed), :exclude(0), :exclude(1),
  ]
  opening: List<Event> = if each(true, false) { two_excluded } else { [] }
  var sample = sample_of(4, swaps_pictures: swaps_pictures)
  var babies = List<ModelBaby>(), deleted = 0, is_closed = false
  for i, event in opening + events {
    visits = babies.map(baby => visit_in(1, baby.code, baby.condition, baby.outcome))
    held = babies.filter(baby => not baby.is_excluded).map(baby => baby.condition)
    free = sample.free_places(visits)
    expect free.size == (if is_closed { 0 } else { 4 - held.size })
    expect visits.map(visit => sample.is_held_by(visit)) == babies.map(baby => not baby.is_excluded)
    for condition in held {
      expect held.count(it => it == condition) <= (if swaps_pictures { 1 } else { 2 })
      expect swaps_pictures or not condition.is_swapped
    }

    match event {
      :start(draw) => if not free.is_empty() {
        babies.push(ModelBaby { code: "P{i}", condition: free[draw % free.size] })
      }
      :close => {
        sample.close(visits)
        is_closed = babies.all(baby => baby.outcome is not none)
      }
      _ if babies.is_empty() => {}
      :end(which, outcome) => {
        edit baby = babies[which % visits.size]
        if baby.outcome is none {
          (baby.outcome, baby.is_excluded) = (outcome, outcome != :completed)
        }
      }
      :exclude(which) => {
        edit baby = babies[which % visits.size]
        can = not is_closed and baby.outcome is not none and not baby.is_excluded
        expect sample.exclude(visits[which % visits.size], "Born early") == can
        if can { baby.is_excluded = true }
      }
      :put_back(which) => {
        edit baby = babies[which % visits.size]
        has_room = held.count(it => it == baby.condition) < (if swaps_pictures { 1 } else { 2 })
        can = not is_closed and baby.outcome == :completed and baby.is_excluded and has_room
        expect (sample.put_back(baby.code, "Born early", visits) is none) == can
        if can { baby.is_excluded = false }
      }
      :delete(which) => {
        sample.forget(babies.remove(which % visits.size).code)
        deleted += 1
      }
    }

    expect sample.is_closed == is_closed and sample.deleted_count == deleted
  }
}
