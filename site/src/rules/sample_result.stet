// What a closed sample found.
import unicode { name_key }
import ./report { Report }
import ./roster { Roster }
import ./sample { Sample }
import ./statistics { Estimate, estimate }
import ./study { Condition }

pub data Tally { label: Text, count: Int }

// One baby's share of the looking for the new picture, unrounded.
pub data Share { code: Text, percent: F64 }

// All of this is worked out from the kept babies alone.
pub data SampleResult {
  by_condition: List<Tally>,
  longer_at_new: Int,
  shares: List<Share>,
  overall: Estimate,
  habituated: Estimate,
}

pub fn result_of(roster: Roster) -> SampleResult? {
  claim (result is none) == not roster.sample.is_closed

  // It's worked out from the babies who aren't excluded, and no others.
  spec kept = roster.members.filter(member => member.exclusion is none).map(member => member.report)
  claim if result is some(found) { identical(found, result_for(roster.sample, kept)) }

  if roster.sample.is_closed { result_for(roster.sample, roster.kept()) } else { none }
}

fn result_for(sample: Sample, kept: [Report]) -> SampleResult {
  SampleResult {
    by_condition: Condition.all.filter(it => sample.places_in(it) > 0).map(condition => Tally {
      label: condition.label(sample.study.pictures),
      count: kept.count(report => report.condition == condition),
    }),
    longer_at_new: kept.count(report => report.favorite() == :novel),
    shares: kept.map(report => Share { code: report.visit.participant, percent: share_of(report) }),
    overall: estimate(kept.map(share_of)),
    habituated: estimate(kept.filter(it => it.trials_to_habituate() is not none).map(share_of)),
  }
}

fn share_of(kept: Report) -> F64 {
  kept.novelty_preference() else panic("a completed session has kept tests of both pictures")
}

// Reasons that differ only in their capitals are counted together, as the first was written.
pub fn by_reason(roster: Roster) -> List<Tally> {
  var tallies = Map<Text, Tally>()
  for reason in roster.members.filter_map(member => member.exclusion) {
    tallies.get_or_insert(name_key(reason), Tally { label: reason, count: 0 }).count += 1
  }

  tallies.values()
}
