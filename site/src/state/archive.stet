// Every visit that this browser has saved, whether or not it has ended. Whoever holds a Visit can
// work out its order, by encoding it or by ending a copy, so a view only gets one in a report. That
// has ended, and is masked if its sample is open.
import browser
import json
import page
import storage
import ../rules/codes { Enrollment, first_unused }
import ../rules/entries { Entry, standing }
import ../rules/report { Report, report_on }
import ../rules/sample { Sample }
import ../rules/study { Picture }
import ../rules/visit { Visit }
import ./samples

pub data Sealed { key id: Text, participant: Text, started: Moment, sample: Int? }

// Why this tab can't run a session.
pub table Obstacle | why: Str {
  moved            | "That session has moved to another tab."
  unsaved          | "That session wasn't continued, because this browser couldn't save it."
}

var this_page = page.uuid()

// The handover by which this tab last got each session that it has continued.
var handovers = Map<Text, Size>()

live entries = storage.records<Entry>("visits")

// A deleted session's code is kept under its id, since its CSV file may still be somewhere, and a
// tab that was asleep may yet save it.
live deleted_codes = storage.records<Text>("deleted_codes")

live deleted = Set.of(@deleted_codes.all.keys())

live current = if @deleted_codes.is_loading {
  Map<Text, Entry>()
} else {
  standing(@entries.all.values(), @deleted)
}

live visits = @current.values().map(entry => entry.visit)

// The keys of the entries that can never stand for their visits again.
live leftovers = @entries.all.keys().filter(key => {
  entry = @entries.all[key]
  @deleted.has(entry.visit.id) or @current.get(entry.visit.id)?.supersedes(entry) == true
})

// The sessions that another tab has a better right to than this one.
live lost = Set.of(
  @entries.all.values()
    .filter(entry => entry.supersedes(own_entry(entry.visit)))
    .map(entry => entry.visit.id)
)

pub live reports = @visits.filter_map(visit => report_on(visit, samples: samples.all))

pub live unfinished = @visits.filter(visit => visit.session.outcome() is none).map(visit => Sealed {
  id: visit.id,
  participant: visit.participant,
  started: visit.started,
  sample: visit.sample,
})

pub live unreadable_count = @entries.unreadable.size
pub live is_loading = @entries.is_loading or @deleted_codes.is_loading or samples.is_loading
pub live is_done_saving = @entries.is_saved or @entries.has_failed

pub live enrollments = @visits
  .filter(visit => visit.baby() is none)
  .map(visit => Enrollment { study_name: visit.study_name, code: visit.participant })

pub live unused_code = first_unused(@enrollments.map(it => it.code) + @deleted_codes.all.values())

fn find(id: Str) -> Visit? { @current.get(id)?.visit }

// These aren't masked, so package.stet lets only the samples ask for them.
pub fn visits_in(sample: Sample) -> List<Visit> { @visits.filter(visit => sample.has(visit)) }

pub fn report(id: Str) -> Report? { report_on(try find(id), samples: samples.all) }

pub fn has_shown(picture: Picture) -> Bool { @visits.any(visit => visit.pictures.has(picture)) }

fn own_entry(visit: Visit) -> Entry {
  Entry { visit, saved_by: @this_page, handover: @handovers.get(visit.id) else 0 }
}

pub fn save(visit: Visit) {
  entry = own_entry(visit)

  // A tab can be frozen just as it loses the focus, and a save that's under way holds up all tabs.
  if @entries.is_saved and @entries.all.get(entry.storage_key()) == entry { return }
  @entries.set(entry.storage_key(), entry)
}

// Makes an unfinished session this tab's, and gives it as it was last saved. It's only read once
// the request is on disk, since until then its tab may go on with it. package.stet lets only the
// runner ask for it.
pub fn take_over(id: Str) -> Visit {
  known = find(id) else fail Obstacle.moved
  earlier = @entries.all.values().filter(entry => entry.visit.id == id).map(entry => entry.handover)
  handover = (earlier.max() else 0) + 1
  request = Entry { visit: known, saved_by: @this_page, handover, is_request: true }
  if not await save_now(request) { fail Obstacle.unsaved }

  on_disk = await read_entries(id)
  if standing(on_disk, @deleted).get(id) is some(latest)
      and latest.visit.session.outcome() is none
      and not on_disk.any(entry => entry.supersedes(request)) {
    @handovers[id] = handover
    return latest.visit
  }

  @entries.remove(request.storage_key())
  fail Obstacle.moved
}

// Says whether the entry is on disk. The records can't, since an old failure looks like a new one.
fn save_now(entry: Entry) -> Bool {
  key = entry.storage_key()
  if not await Storage.set_file("visits/{key}", File([json.encode(entry)], key)) { return false }
  @entries.set(key, entry)
  true
}

// Saves whatever this tab has failed to, and says whether it could.
pub fn finish_saving() -> Bool {
  if @entries.is_saved { return true }
  for key in @entries.all.keys() {
    entry = copy @entries.all.get(key) else continue
    if entry.saved_by == @this_page and not await save_now(entry) { return false }
  }

  true
}

fn read_entries(id: Str) -> List<Entry> {
  var found = List<Entry>()
  for (_, file) in await Storage.files("visits/{id}") else [] {
    if json.try_decode<Entry>(await Files.read_text(file) else "") is some(entry) {
      found.push(entry)
    }
  }

  found
}

// Whether a session that this tab has been running has been continued or deleted in another.
pub fn is_taken_over(id: Str) -> Bool { @deleted.has(id) or @lost.has(id) }

pub fn remove(id: Str) {
  visit = find(id) else return
  @deleted_codes.set(id, visit.participant)
  for key in @entries.all.keys() {
    if @entries.all[key].visit.id == id { @entries.remove(key) }
  }
}

// An entry only goes once the one that supersedes it is on disk.
task clear_leftovers {
  run while @entries.is_saved and not @leftovers.is_empty()

  for key in copy @leftovers { @entries.remove(key) }
}

// Whether this tab has heard of every visit that another has started or deleted.
pub fn has_caught_up() -> Bool {
  stored = await Storage.files("visits/") else return true
  known = Set.of((@entries.all.keys() + @entries.unreadable).map(id => "visits/{id}"))
  known == Set.of(stored.map(((key, _)) => key)) or @entries.has_failed
}
