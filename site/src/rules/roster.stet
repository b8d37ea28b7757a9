// What may be told of a sample. It holds only reports, so it's sealed for as long as they are.
import ./report { Report }
import ./sample { Sample }

// A baby whose session has ended. One who has no exclusion is kept.
pub data Member { report: Report, exclusion: Text? }

pub fn member_of(sample: Sample, report: Report) -> Member {
  Member { report, exclusion: sample.exclusion_of(report.visit) }
}

pub fn Member.status(self) -> Text { @exclusion.map(reason => "Excluded: {reason}") else "Kept" }

// The members are in the order that they started. `unfinished` has the other sessions' codes.
pub data Roster { sample: Sample, members: List<Member>, unfinished: List<Text> }

pub fn roster_of(sample: Sample, reports: [Report], unfinished: [Text]) -> Roster {
  // It has the sample's own babies, each excluded just if the sample says so.
  claim every member in result.members {
    visit = member.report.visit
    visit.sample == sample.number and member.exclusion == sample.exclusion_of(visit)
  }

  claim result.members.size == reports.count(report => report.visit.sample == sample.number)

  members = reports
    .filter(report => sample.has(report.visit))
    .sorted_by(report => (report.visit.started, report.visit.participant[..]))
    .map(report => member_of(sample, report))
  Roster { sample, members, unfinished }
}

pub fn Roster.kept(self) -> List<Report> {
  @members.filter(member => member.exclusion is none).map(member => member.report)
}

pub fn Roster.free_count(self) -> Int { @sample.size - @kept().size - @unfinished.size }

pub fn Roster.progress(self) -> Text { "{@kept().size} of {@sample.size} babies kept" }

pub fn Roster.summary(self) -> Text {
  state = if @sample.is_closed { "Closed" } else { "Open" }
  deleted = if @sample.deleted_count == 0 { "" } else { " · {@sample.deleted_count} deleted" }
  "{state} · {@progress()}{deleted}"
}
