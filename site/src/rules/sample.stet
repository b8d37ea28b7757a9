// A sample is a set number of places for babies, split evenly among its conditions. Who holds them
// is worked out from the visits each time, so the two can never disagree.
import json { Json }
import unicode
import ./study { Condition, Study }
import ./visit { Visit, are_alike }

pub type SampleSize = Int where 4 <= it <= 96 and it % 4 == 0

// Why a baby is excluded.
pub type Reason = Text where not it.is_blank()

pub fn read_reason(typed: Str) -> Reason? { Reason.of(Text(unicode.trim(typed))) }

// Why a baby can't be put back. None of these names a condition, or another baby.
pub table Refusal | why: Str {
  unreadable      | "The sample can no longer be read."
  deleted         | "Their session has been deleted."
  closed          | "The sample has been closed."
  not_excluded    | "They're no longer excluded."
  other_reason    | "They're now excluded for a different reason."
  place_taken     | "Another baby has taken their place, and one more would unbalance the sample."
}

pub type Sample {
  pub readonly number: Int,
  pub readonly study: Study,
  pub readonly size: SampleSize,
  pub readonly swaps_pictures: Bool,
  pub readonly is_closed: Bool = false,
  pub readonly deleted_count: Size = 0,
  // The reasons that the experimenter typed, by their visits' ids.
  typed_reasons: Map<Text, Reason> = Map(),
}
  claim every method {
    @number == old @number
      and @study == old @study
      and @size == old @size
      and @swaps_pictures == old @swaps_pictures
      and (if old @is_closed { @is_closed })
  }
  // Once it's closed, only deleting a session changes it, so nobody is excluded or put back.
  claim every method {
    if old @is_closed and @deleted_count == old @deleted_count { identical(self, old self) }
  }

pub Sample is Json { is_saved = true }

pub fn Sample.new(number: Int, study: Study, size: SampleSize, swaps_pictures: Bool) -> Sample {
  Sample { number, study, size, swaps_pictures }
}

pub fn Sample.places_in(self, condition: Condition) -> Int {
  claim (result > 0) == (@swaps_pictures or not condition.is_swapped)
  claim if result > 0 {
    result * (if @swaps_pictures { 4 } else { 2 }) == @size
  }

  if @swaps_pictures { @size / 4 } else if condition.is_swapped { 0 } else { @size / 2 }
}

pub fn Sample.has(self, visit: Visit) -> Bool { visit.sample == @number }

// Why one of this sample's babies is excluded, if they are.
pub fn Sample.exclusion_of(self, visit: Visit) -> Text? {
  claim if result is some(reason) { not reason.is_blank() }
  claim match visit.session.outcome() {
    none => result is none
    some(:completed) => (result is none) == not @typed_reasons.has(visit.id)
    some(outcome) => result == outcome.label
  }

  outcome = try visit.session.outcome()
  if outcome is not :completed { return outcome.label }
  Text(try @typed_reasons.get(visit.id))
}

// Whether the experimenter excluded this baby, and not the session's own outcome.
pub fn Sample.is_excluded_by_hand(self, visit: Visit) -> Bool {
  @has(visit) and visit.session.outcome() == :completed and @typed_reasons.has(visit.id)
}

// A session holds its place from when it starts, until its baby is excluded.
pub fn Sample.is_held_by(self, visit: Visit) -> Bool {
  @has(visit) and @exclusion_of(visit) is none
}

pub fn Sample.keeps(self, visit: Visit) -> Bool {
  @is_held_by(visit) and visit.session.outcome() is not none
}

spec fn Sample.held_in(self, condition: Condition, visits: [Visit]) -> Int {
  visits.count(visit => @is_held_by(visit) and visit.condition() == condition)
}

// The condition of each place that a new session could take.
pub fn Sample.free_places(self, visits: [Visit]) -> List<Condition> {
  claim every condition: Condition {
    result.count(place => place == condition)
      == (if @is_closed { 0 } else { max(0, @places_in(condition) - @held_in(condition, visits)) })
  }

  if @is_closed { return [] }
  var free = List<Condition>()
  for condition in Condition.all {
    held = visits.count(visit => @is_held_by(visit) and visit.condition() == condition)
    free.grow_by(max(0, @places_in(condition) - held), condition)
  }

  free
}

// Excludes a kept baby. Says whether it could.
pub fn Sample.exclude(edit self, visit: Visit, reason: Reason) -> Bool {
  claim result == (not old @is_closed and old @keeps(visit))
  claim if result { @exclusion_of(visit) == Text(reason) } else { identical(self, old self) }
  claim every other: Visit {
    if @is_held_by(other) { old @is_held_by(other) }
  }

  claim every other: Visit {
    if other.id != visit.id { @exclusion_of(other) == old @exclusion_of(other) }
  }

  if @is_closed or not @keeps(visit) { return false }
  @typed_reasons[visit.id] = reason
  true
}

// Takes back the exclusion that was typed with this reason, or else says why it can't.
// The visits mustn't be masked, since the baby needs a free place in their own condition.
pub fn Sample.put_back(edit self, id: Str, reason: Str, visits: [Visit]) -> Refusal? {
  claim (result is none)
    == (visits.first_where(it => it.id == id) is some(baby)
      and not old @is_closed
      and baby.sample == @number
      and baby.session.outcome() == :completed
      and old @exclusion_of(baby) == reason
      and old @held_in(baby.condition(), visits) < @places_in(baby.condition()))

  claim if result is none { not @typed_reasons.has(id) } else { identical(self, old self) }
  claim every other: Visit {
    if other.id != id { @exclusion_of(other) == old @exclusion_of(other) }
  }

  // It never overfills a condition.
  claim if have_own_ids(visits) and old @fits(visits) { @fits(visits) }

  visit = visits.first_where(it => it.id == id) else return :deleted
  if @is_closed { return :closed }
  if not @is_excluded_by_hand(visit) { return :not_excluded }
  if @exclusion_of(visit) != reason { return :other_reason }
  if not @free_places(visits).has(visit.condition()) { return :place_taken }
  _ = @typed_reasons.swap_remove(id)
  none
}

// All that stays of a session that's being deleted is a count.
pub fn Sample.forget(edit self, id: Str) {
  claim @deleted_count == old @deleted_count + 1 and not @typed_reasons.has(id)
  claim every other: Visit {
    if other.id != id { @exclusion_of(other) == old @exclusion_of(other) }
  }

  _ = @typed_reasons.swap_remove(id)
  @deleted_count += 1
}

// Closes the sample for good, unless one of its sessions is unfinished.
pub fn Sample.close(edit self, visits: [Visit]) {
  spec have_all_ended = every visit in visits {
    if visit.sample == (old @number) { visit.session.phase is :ended(_) }
  }

  claim identical(self, Sample { ..old self, is_closed: old @is_closed or have_all_ended })

  if not visits.any(visit => @has(visit) and visit.session.outcome() is none) { @is_closed = true }
}

spec fn Sample.fits(self, visits: [Visit]) -> Bool {
  every condition: Condition { @held_in(condition, visits) <= @places_in(condition) }
}

spec fn have_own_ids(visits: [Visit]) -> Bool {
  every i, one in visits {
    every j, other in visits { i == j or one.id != other.id }
  }
}

// A session that starts in a free place never overfills its condition.
pub proof fn starting_never_overfills(sample: Sample, visits: [Visit], new: Visit) {
  require sample.fits(visits) and sample.free_places(visits).has(new.condition())
  claim sample.fits(visits + [new])
}

// Nor does anything that leaves each place with its holder or frees it, as excluding does.
pub proof fn freeing_never_overfills(before: Sample, after: Sample, visits: [Visit]) {
  require before.fits(visits) and after.size == before.size
  require after.swaps_pictures == before.swaps_pictures
  require every visit in visits {
    if after.is_held_by(visit) { before.is_held_by(visit) }
  }

  claim after.fits(visits)
}

// Nor does deleting a session, or whatever happens in one that's unfinished.
pub proof fn sessions_never_overfill(
  sample: Sample,
  earlier: [Visit],
  visit: Visit,
  later: [Visit],
  changed: Visit,
) {
  require sample.fits(earlier + [visit] + later)
  require changed.sample == visit.sample and changed.condition() == visit.condition()
  claim sample.fits(earlier + later)
  claim if visit.session.outcome() is none { sample.fits(earlier + [changed] + later) }
}

// With all of its places held, every condition has exactly its share of the babies.
pub proof fn full_sample_is_balanced(sample: Sample, visits: [Visit]) {
  require sample.fits(visits) and visits.count(visit => sample.is_held_by(visit)) == sample.size
  claim every condition: Condition {
    sample.held_in(condition, visits) == sample.places_in(condition)
  }

  each_holder_has_one_condition(sample, visits)
}

proof fn each_holder_has_one_condition(sample: Sample, visits: [Visit]) {
  claim visits.count(visit => sample.is_held_by(visit))
    == sample.held_in(:familiar_first, visits)
      + sample.held_in(:novel_first, visits)
      + sample.held_in(:swapped_familiar_first, visits)
      + sample.held_in(:swapped_novel_first, visits)

  if visits.size > 0 {
    each_holder_has_one_condition(sample, visits[..visits.size - 1])
  }
}

// An exclusion can be taken straight back, and the sample is then just as it was before it.
// Nothing calls this, and it's here to be proved.
pub fn putting_back_undoes_excluding(
  before: Sample,
  visits: [Visit],
  at: Size,
  reason: Reason,
) -> Bool {
  proved require at < visits.size and have_own_ids(visits) and before.fits(visits)
  claim result

  visit = visits[at]
  var sample = copy before
  if not sample.exclude(visit, reason) { return true }
  proof count_differs_at(
    visits,
    at,
    it => before.is_held_by(it) and it.condition() == visit.condition(),
    it => sample.is_held_by(it) and it.condition() == visit.condition(),
  )
  prove sample.held_in(visit.condition(), visits) < sample.places_in(visit.condition())
  prove identical(visits.first_where(it => it.id == visit.id), some(visit))
  sample.put_back(visit.id, reason, visits) is none and sample == before
}

// The answer can depend on which babies share a condition, but never on which condition that is.
// Nothing calls this either.
pub fn answer_tells_no_condition(
  sample: Sample,
  id: Str,
  reason: Str,
  visits: [Visit],
  others: [Visit],
) -> Bool {
  proved require visits.size == others.size and every i, visit in visits {
    are_alike(visit, others[i])
      and (sample.places_in(visit.condition()) > 0) == (sample.places_in(others[i].condition()) > 0)
      and every j, another in visits {
        (visit.condition() == another.condition())
          == (others[i].condition() == others[j].condition())
      }
  }

  claim result

  var one = copy sample, other = copy sample
  one.put_back(id, reason, visits) == other.put_back(id, reason, others) and one == other
}
