import ./playing { visit_in }
import ./study { Study }

fn closed(number: Int) -> Sample {
  var sample = Sample(number, Study {}, 4, true)
  sample.close([])
  sample
}

test "a report is sealed unless its own sample is known to be closed" {
  samples = each<List<Sample>>([], [Sample(2, Study {}, 4, true)], [closed(1), closed(3)])
  reports = Condition.all.map(it => report_on(visit_in(2, "P01", it, :completed), samples: samples))
  report = reports[0] else panic("the session has ended")
  expect reports.all(other => other == report)
  expect report.is_sealed() and report.roles().is_empty() and report.novelty_preference() is none
  expect report.rows.size == 10 and report.rows.all(row => row.picture is none)
}

test "once its sample is closed, a report follows the baby's own condition" {
  (condition, familiar, first_test, share) = each(
    (Condition.familiar_first, "Bullseye", "Bullseye", 25.0),
    (Condition.novel_first, "Bullseye", "Checkers", 75.0),
    (Condition.swapped_familiar_first, "Checkers", "Checkers", 25.0),
    (Condition.swapped_novel_first, "Checkers", "Bullseye", 75.0),
  )
  report = report_on(visit_in(1, "P01", condition, :completed), samples: [closed(1)])
    else panic("the session has ended")
  expect report.picture(:familiar)?.label() == familiar and report.rows[0].picture == familiar
  expect report.rows[6].picture == first_test and report.novelty_preference() == share
}
