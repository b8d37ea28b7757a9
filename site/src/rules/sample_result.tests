import ./playing { completed_visit, habituating }
import ./report { report_on }
import ./roster { roster_of }
import ./study { Study }

// In floats, equal looking can come to a share that's just over 50%.
test "a baby looked longer at the new picture by a millisecond, but never by rounding" {
  var sample = Sample(1, Study {}, 4, true)
  sample.close([])
  for familiar in 1200..1400 {
    reports = [familiar - 1, familiar, familiar + 1]
      .map(
        novel => completed_visit("P", :novel_first, habituating, novel: novel, familiar: familiar)
      )
      .filter_map(visit => report_on(visit, samples: [sample]))
    expect result_of(roster_of(sample, reports, []))?.longer_at_new == 1
  }
}
