// What the views may know of the saved visits. Whoever holds a Visit can work out its order, by
// encoding it or by ending a copy, so a view only gets one in a report. That has ended, and is
// masked if its sample is open.
import ../rules/codes { Enrollment, first_unused }
import ../rules/report { Report, report_on }
import ../rules/study { Picture }
import ./samples
import ./visit_store

pub data UnfinishedVisit { key id: Text, participant: Text, started: Moment, sample: Int? }

pub live reports = visit_store.visits.filter_map(visit => report_on(visit, samples: samples.all))

pub live unfinished = visit_store.visits
  .filter(visit => visit.session.outcome() is none)
  .map(visit => UnfinishedVisit {
    id: visit.id,
    participant: visit.participant,
    started: visit.started,
    sample: visit.sample,
  })

pub live unreadable_count = visit_store.unreadable_count
pub live is_loading = visit_store.is_loading or samples.is_loading

pub live enrollments = visit_store.visits
  .filter(visit => visit.baby() is none)
  .map(visit => Enrollment { study_name: visit.study_name, code: visit.participant })

pub live unused_code = first_unused(@enrollments.map(it => it.code) + visit_store.deleted_codes)

pub fn report(id: Str) -> Report? { report_on(try visit_store.find(id), samples: samples.all) }

pub fn has_shown(picture: Picture) -> Bool {
  visit_store.visits.any(visit => visit.pictures.has(picture))
}
