// Every visit that this browser has saved, whether or not it has ended. Whoever holds a Visit can
// work out its order, by encoding it or by ending a copy, so a view only gets one in a report. That
// has ended, and is masked if its sample is open.
import json { Json }
import page
import storage
import ../rules/codes { Enrollment, first_unused }
import ../rules/report { Report, report_on }
import ../rules/sample { Sample }
import ../rules/study { Picture }
import ../rules/visit { Visit }
import ./samples

// A visit belongs to the page that saved it last, so that two tabs never run the same one.
data Entry { visit: Visit, saved_by: Text }

Entry is Json

pub data Sealed { key id: Text, participant: Text, started: Moment, sample: Int? }

var this_page = page.uuid()

live entries = storage.records<Entry>("visits")

// A deleted session's CSV file may still be somewhere, so its code is kept, under the session's id.
live deleted_codes = storage.records<Text>("deleted_codes")

live visits = @entries.all.values().map(entry => entry.visit)

pub live reports = @visits.filter_map(visit => report_on(visit, samples: samples.all))

pub live unfinished = @visits.filter(visit => visit.session.outcome() is none).map(visit => Sealed {
  id: visit.id,
  participant: visit.participant,
  started: visit.started,
  sample: visit.sample,
})

pub live unreadable_count = @entries.unreadable.size
pub live is_loading = @entries.is_loading or @deleted_codes.is_loading or samples.is_loading
pub live is_done_saving = @entries.is_saved or @entries.has_failed

pub live enrollments = @visits
  .filter(visit => visit.baby() is none)
  .map(visit => Enrollment { study_name: visit.study_name, code: visit.participant })

pub live unused_code = first_unused(@enrollments.map(it => it.code) + @deleted_codes.all.values())

// This visit may not have ended, so package.stet lets only the runner ask for it.
pub fn find(id: Str) -> Visit? { @entries.all.get(id)?.visit }

// These aren't masked either, so only the runner and the samples can ask for them.
pub fn visits_in(sample: Sample) -> List<Visit> { @visits.filter(visit => sample.has(visit)) }

pub fn report(id: Str) -> Report? { report_on(try find(id), samples: samples.all) }

pub fn has_shown(picture: Picture) -> Bool { @visits.any(visit => visit.pictures.has(picture)) }

pub fn save(visit: Visit) {
  @entries.set(visit.id, Entry { visit, saved_by: @this_page })
}

// A tab that was asleep may only hear of it once the other has deleted the session too.
pub fn is_taken_over(id: Str) -> Bool {
  entry = @entries.all.get(id) else return @deleted_codes.all.has(id)
  entry.saved_by != @this_page
}

pub fn remove(id: Str) {
  if find(id) is some(visit) and visit.baby() is none { @deleted_codes.set(id, visit.participant) }
  @entries.remove(id)
}

// Whether this tab has heard of every visit that another has started or deleted.
pub fn has_caught_up() -> Bool {
  stored = await Storage.files("visits/") else return true
  known = Set.of((@entries.all.keys() + @entries.unreadable).map(id => "visits/{id}"))
  known == Set.of(stored.map(((key, _)) => key)) or @entries.has_failed
}
