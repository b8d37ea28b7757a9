// What a finished visit found. There's no report until then, since it names each trial's picture.
// While the visit's sample is open, its report is sealed, and names none.
import fields
import ./habituation { counted, has_habituated }
import ./progress { Part, mean_seconds, parts }
import ./sample { Sample }
import ./study { Condition, Picture, Role }
import ./visit { Visit, are_alike }
import ./wording { ending_label, kind_label }

pub type ExactSeconds = Decimal(3)

// One line of the trial table. A sealed one has no role and no picture.
pub data Row {
  trial: Int,
  stage: Text,
  role: Role?,
  picture: Text?,
  looking: ExactSeconds,
  length: ExactSeconds,
  ending: Text,
  part: Part,
  reason: Text,
  break_after: Text,
}

pub Row is fields.Fields

// A sealed report has no condition, and its visit is masked.
pub data Report { visit: Visit, condition: Condition?, rows: List<Row> }

// A visit whose sample isn't among `samples` stays sealed, since that may be open.
pub fn report_on(visit: Visit, samples: [Sample] = []) -> Report? {
  claim (result is none) == (visit.session.phase is not :ended(_))

  spec is_told = visit.sample is none
    or any sample in samples { visit.sample == sample.number and sample.is_closed }
  claim if result is some(report) {
    if is_told { report.condition == visit.condition() } else { report.condition is none }
  }

  // Each trial has a row, with its own picture and looking, and a reason just if it's excluded.
  claim if result is some(report) {
    report.rows.size == visit.session.trials.size and every i, row in report.rows {
      trial = visit.session.trials[i]
      row.trial == i + 1
        and row.role == (if is_told { visit.unblind()?.get(i) } else { none })
        and row.looking.units == trial.gaze.looking_time()
        and (row.part is :excluded) == (trial.exclusion is not none)
        and row.reason.is_empty() == (trial.exclusion is none)
    }
  }

  roles = try visit.unblind()
  if visit.sample is not none
      and not samples.any(sample => sample.has(visit) and sample.is_closed) {
    return sealed_report(visit.masked())
  }

  used_as = parts(visit.session)
  rows = List.filled_by(roles.size, i => row_for(visit, i, roles[i], used_as[i]))
  Report { visit, condition: visit.condition(), rows }
}

fn sealed_report(masked: Visit) -> Report {
  used_as = parts(masked.session)
  rows = List.filled_by(used_as.size, i => row_for(masked, i, none, used_as[i]))
  Report { visit: masked, condition: none, rows }
}

// Until its sample is closed, all that's reported of a visit is the same under any condition.
pub proof fn sealed_report_tells_nothing(one: Visit, other: Visit, samples: [Sample]) {
  require are_alike(one, other) and one.sample is not none
  require every sample in samples {
    if one.sample == sample.number { not sample.is_closed }
  }

  claim identical(report_on(one, samples: samples), report_on(other, samples: samples))
}

fn row_for(visit: Visit, index: Size, role: Role?, part: Part) -> Row {
  session = visit.session
  trial = session.trials[index]
  breaks = session.breaks.filter(taken => taken.after_trial == trial.number)
  Row {
    trial: trial.number,
    stage: kind_label(trial.kind),
    role,
    picture: role.map(it => visit.pictures.under(visit.condition()).with_role(it).label()),
    looking: ExactSeconds.units(trial.gaze.looking_time()),
    length: ExactSeconds.units(trial.gaze.elapsed),
    ending: ending_label(trial.ending),
    part,
    reason: trial.exclusion?.reason(session.criteria) else "",
    break_after: breaks.map(taken => taken.cause.label).join("; "),
  }
}

pub fn Report.is_sealed(self) -> Bool { @condition is none }

pub fn Report.picture(self, role: Role) -> Picture? {
  @visit.pictures.under(try @condition).with_role(role)
}

// Each trial's role, or none of them if the report is sealed.
pub fn Report.roles(self) -> List<Role> { @rows.filter_map(row => row.role) }

// How many counted trials it took to meet the criterion, if it was met.
pub fn Report.trials_to_habituate(self) -> Int? {
  session = @visit.session
  if has_habituated(session.trials, session.criteria) { counted(session.trials).size } else { none }
}

// The mean looking at one picture, over the test trials that were kept.
pub fn Report.test_mean(self, role: Role) -> F64? {
  tests = @rows.filter(row => row.part is :tested and row.role == role)
  mean_seconds(tests.map(row => @visit.session.trials[row.trial - 1]))
}

// The new picture's share of the looking, as a percentage. It's taken from the means, so an
// unfinished pair doesn't tilt it.
pub fn Report.novelty_preference(self) -> F64? {
  (novel, familiar) = (try @test_mean(:novel), try @test_mean(:familiar))
  100.0 * novel / (novel + familiar)
}

// The picture that had the greater test mean, if either did.
pub fn Report.favorite(self) -> Role? {
  (novel, familiar) = (try @test_mean(:novel), try @test_mean(:familiar))
  if novel == familiar { none } else if novel > familiar { :novel } else { :familiar }
}

pub fn Report.finding(self) -> Text {
  habituation = if @trials_to_habituate() is some(count) {
    "Habituated after {count} counted trials"
  } else {
    "Didn't habituate"
  }

  if @is_sealed() { return "{habituation}." }
  if @novelty_preference() is none {
    return "{habituation}, and has too few test trials to compare the pictures."
  }

  favorite = @favorite() else return "{habituation}, and looked equally at both pictures."
  "{habituation}, and looked longer at the {favorite.label.lower_ascii()} picture."
}
