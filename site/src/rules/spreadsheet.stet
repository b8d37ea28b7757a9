// The trial table and a sample's babies as CSV. Every line repeats its session's details, so that
// files can be stacked. A cell that's sealed is empty.
import csv
import fields
import ./criteria { Criteria }
import ./gaze { Look }
import ./report { ExactSeconds, Report, Row }
import ./roster { Member, Roster }

const visit_columns: List<Text> = [
  "study", "participant", "started", "practice", "outcome", "habituated",
]

const trial_columns: List<Text> = [
  "trial", "stage", "picture", "role", "looking_s", "length_s", "looks_s", "ended_by", "used_as",
  "exclusion_reason", "break_after",
]

const baby_columns: List<Text> = [
  "study", "participant", "started", "outcome", "kept", "reason", "habituated",
  "trials_to_habituate", "familiar_picture", "first_test", "familiar_mean_s", "new_mean_s",
  "new_share_percent",
]

// Without this mark, Excel misreads accents.
const byte_order_mark = "\u{feff}"

pub fn to_csv(reports: [Report]) -> Text {
  var out = csv.Writer.for_people(',')
  criteria_columns = fields.values(Criteria {}).map(field => "criteria_{field.name}")
  out.write_row(visit_columns + trial_columns + criteria_columns)
  for report in reports {
    criteria_cells = fields.values(report.visit.session.criteria).map(field => field.text)
    for row in report.rows {
      out.write_row(visit_cells(report) + trial_cells(report, row) + copy criteria_cells)
    }
  }

  "{byte_order_mark}{out.take_text()}"
}

pub fn babies_to_csv(roster: Roster) -> Text {
  var out = csv.Writer.for_people(',')
  out.write_row(baby_columns)
  for member in roster.members { out.write_row(baby_cells(member)) }
  "{byte_order_mark}{out.take_text()}"
}

fn baby_cells(member: Member) -> List<Text> {
  (report, visit) = (member.report, member.report.visit)
  [
    visit.study_name,
    visit.participant,
    "{visit.started}",
    visit.session.outcome()?.name else "",
    "{member.exclusion is none}",
    member.exclusion else "",
    "{report.trials_to_habituate() is not none}",
    report.trials_to_habituate().map(count => "{count}") else "",
    report.picture(:familiar)?.label() else "",
    report.condition?.first_test().label.lower_ascii() else "",
    decimal(report.test_mean(:familiar)),
    decimal(report.test_mean(:novel)),
    decimal(report.novelty_preference()),
  ]
}

fn decimal(figure: F64?) -> Text { figure?.to_fixed(4) else "" }

fn visit_cells(report: Report) -> List<Text> {
  visit = report.visit
  [
    visit.study_name,
    visit.participant,
    "{visit.started}",
    "{visit.baby() is not none}",
    visit.session.outcome()?.name else "",
    "{report.trials_to_habituate() is not none}",
  ]
}

fn trial_cells(report: Report, row: Row) -> List<Text> {
  looks = report.visit.session.trials[row.trial - 1].gaze.looks
  [
    "{row.trial}",
    row.stage,
    row.picture else "",
    row.role?.name else "",
    "{row.looking}",
    "{row.length}",
    looks.map(span_of).join("; "),
    row.ending,
    row.part.name,
    row.reason,
    row.break_after,
  ]
}

fn span_of(look: Look) -> Text {
  "{ExactSeconds.units(look.start)} to {ExactSeconds.units(look.end)}"
}
