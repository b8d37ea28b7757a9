// What a finished visit found. There's no report until then, since it names each trial's picture.
import fields
import ./habituation { counted, has_habituated }
import ./progress { Part, mean_seconds, parts }
import ./study { Role }
import ./visit { Visit }
import ./wording { ending_label, kind_label }

pub type ExactSeconds = Decimal(3)

// One line of the trial table.
pub data Row {
  trial: Int,
  stage: Text,
  role: Role,
  picture: Text,
  looking: ExactSeconds,
  length: ExactSeconds,
  ending: Text,
  part: Part,
  reason: Text,
  break_after: Text,
}

pub Row is fields.Fields

pub data Report { visit: Visit, rows: List<Row> }

pub fn report_on(visit: Visit) -> Report? {
  claim (result is none) == (visit.session.phase is not :ended(_))

  // Each trial has a row, with its own picture and looking, and a reason just if it's excluded.
  claim if result is some(report) {
    report.rows.size == visit.session.trials.size and every i, row in report.rows {
      trial = visit.session.trials[i]
      row.trial == i + 1
        and visit.unblind()?.get(i) == row.role
        and row.looking.units == trial.gaze.looking_time()
        and (row.part is :excluded) == (trial.exclusion is not none)
        and row.reason.is_empty() == (trial.exclusion is none)
    }
  }

  roles = try visit.unblind()
  used_as = parts(visit.session)
  Report { visit, rows: List.filled_by(roles.size, i => row_for(visit, i, roles[i], used_as[i])) }
}

fn row_for(visit: Visit, index: Size, role: Role, part: Part) -> Row {
  session = visit.session
  trial = session.trials[index]
  breaks = session.breaks.filter(taken => taken.after_trial == trial.number)
  Row {
    trial: trial.number,
    stage: kind_label(trial.kind),
    role,
    picture: visit.pictures.under(visit.condition()).with_role(role).label(),
    looking: ExactSeconds.units(trial.gaze.looking_time()),
    length: ExactSeconds.units(trial.gaze.elapsed),
    ending: ending_label(trial.ending),
    part,
    reason: trial.exclusion?.reason(session.criteria) else "",
    break_after: breaks.map(taken => taken.cause.label).join("; "),
  }
}

// How many counted trials it took to meet the criterion, if it was met.
pub fn Report.trials_to_habituate(self) -> Int? {
  session = @visit.session
  if has_habituated(session.trials, session.criteria) { counted(session.trials).size } else { none }
}

// The mean looking at one picture, over the test trials that were kept.
pub fn Report.test_mean(self, role: Role) -> F64? {
  tests = @rows.filter(row => row.part is :tested and row.role == role)
  mean_seconds(tests.map(row => @visit.session.trials[row.trial - 1]))
}

// The new picture's share of the looking, as a percentage. It's taken from the means, so an
// unfinished pair doesn't tilt it.
pub fn Report.novelty_preference(self) -> F64? {
  (novel, familiar) = (try @test_mean(:novel), try @test_mean(:familiar))
  100.0 * novel / (novel + familiar)
}

pub fn Report.finding(self) -> Text {
  habituation = if @trials_to_habituate() is some(count) {
    "Habituated after {count} counted trials"
  } else {
    "Didn't habituate"
  }

  (some(novel), some(familiar)) = (@test_mean(:novel), @test_mean(:familiar))
    else return "{habituation}, and has too few test trials to compare the pictures."

  if novel == familiar { return "{habituation}, and looked equally at both pictures." }
  favorite = if novel > familiar { "new" } else { "familiar" }
  "{habituation}, and looked longer at the {favorite} picture."
}
