// The samples that this browser has saved. Tabs take turns to change one, or to take a place in it.
// The page only knows a sample as it has read it from storage, so no change shows until it's saved.
import browser
import json
import storage
import widgets/toasts
import ../rules/roster { Roster, roster_of }
import ../rules/sample { Reason, Refusal, Sample, SampleSize }
import ../rules/study { Condition }
import ../rules/visit { Visit }
import ./archive
import ./handover
import ./setup
import ./visit_store

const folder = "samples/"

// Each is kept under its number. One that can't be read is none.
var saved = Map<Text, Sample?>()

pub var is_loading = true

// Whether the browser refused the latest read, so that `saved` may be out of date.
var is_unavailable = false

live other_tabs = storage.watch(folder, on.outside_change: load())

pub live all = @saved.values().filter_map(sample => sample).sorted_by(sample => sample.number)
pub live open = @all.first_where(sample => not sample.is_closed)
pub live unreadable_count = @saved.size - @all.size

pub fn find(number: Int?) -> Sample? { try @saved.get("{try number}") }

task load_at_start { load() }

action load() {
  restart if running

  stored = await Storage.files(folder)
  var found = Map<Text, Sample?>()
  for (key, file) in stored else [] {
    found[key[folder.size..]] = json.try_decode<Sample>(await Files.read_text(file) else "")
  }

  @is_unavailable = stored is none
  if not @is_unavailable { @saved = found }
  @is_loading = false
}

pub fn roster(sample: Sample) -> Roster {
  unfinished = archive.unfinished.filter(visit => visit.sample == sample.number)
  roster_of(sample, archive.reports, unfinished.map(visit => visit.participant))
}

// These have their conditions, unlike the roster's reports.
fn visits_in(sample: Sample) -> List<Visit> {
  visit_store.visits.filter(visit => sample.has(visit))
}

// Draws one of the free places, if there is one. That tells a condition, so package.stet lets only
// the runner ask.
pub fn draw_place(sample: Sample) -> Condition? {
  free = sample.free_places(visits_in(sample))
  if free.is_empty() { none } else { free[Random.below(free.size)] }
}

pub action open_new(size: SampleSize, swaps_pictures: Bool) {
  skip if running

  await attempt(() => {
    if @open is not none or setup.study.problem() is not none { return }
    numbers = @saved.keys().filter_map(key => key.to_int())
    number = (numbers.max() else 0) + 1
    await save(Sample(number, setup.study, size, swaps_pictures), "The sample wasn't opened")
  })
}

// Another tab may have excluded or deleted the baby meanwhile, or closed the sample.
pub fn exclude(id: Str, reason: Reason) {
  await attempt(() => {
    visit = archive.report(id)?.visit else fail Setback.cannot_exclude
    var sample = find(visit.sample) else fail Setback.cannot_exclude
    if not sample.exclude(visit, reason) { fail Setback.cannot_exclude }
    await save(sample, "{visit.participant} wasn't excluded")
  })
}

pub fn put_back(number: Int, id: Str, code: Str, reason: Str) {
  await attempt(() => {
    var sample = find(number) else fail Setback.cannot_put_back(code, :unreadable)
    if sample.put_back(id, reason, visits_in(sample)) is some(refusal) {
      fail Setback.cannot_put_back(code, refusal)
    }

    await save(sample, "{code} wasn't put back")
  })
}

pub fn close(number: Int) {
  await attempt(() => {
    var sample = find(number) else return
    sample.close(visits_in(sample))
    await save(sample, "The sample wasn't closed")
  })
}

// Deletes a session that has ended, and counts that in its sample if it has one.
pub fn delete_session(id: Str) {
  number = archive.report(id)?.visit.sample else return visit_store.delete(id)
  await attempt(() => {
    code = archive.report(id)?.visit.participant else return
    var sample = find(number) else return visit_store.delete(id)
    sample.forget(id)
    await save(sample, "{code} wasn't deleted")
    visit_store.delete(id)
  })
}

// Why a change to a sample was dropped.
type Setback = cannot_exclude | cannot_put_back(code: Text, Refusal) | unsaved(not_done: Text)

// Makes a change in this tab's turn, or tells the experimenter why it wasn't made.
fn attempt(make_change: fn() fails Setback) {
  await in_turn(() => await make_change() catch setback { tell(setback) })
}

fn tell(setback: Setback) {
  match setback {
    :cannot_exclude => toasts.show("That baby can no longer be excluded.", kind: :warning)
    :cannot_put_back(code, refusal) =>
      toasts.show("{code} can't be put back. {refusal.why}", kind: :warning, duration: 15s)
    :unsaved(not_done) => toasts.show(
      "{not_done}, because this browser couldn't save that.",
      kind: :error,
      duration: 15s,
    )
  }
}

// The visits go first, since the change was judged by them.
fn save(sample: Sample, not_done: Str) {
  file = File([json.encode(sample)], "sample.json")
  is_saved = not @is_unavailable
    and await handover.finish_saving()
    and await Storage.set_file("{folder}{sample.number}", file)
  if not is_saved { fail Setback.unsaved(not_done) }
}

// Makes a change with every other tab's in view, and saves it before the next tab has its turn.
// Otherwise two tabs could take the last place, or one take it as another closes the sample.
pub fn in_turn(make_change: fn()) {
  // A browser only has locks on https and on localhost.
  if not navigator.supports("locks") { return await catch_up_and_make(make_change) }
  _ = await navigator.locks.request("samples", _ => await catch_up_and_make(make_change))
}

fn catch_up_and_make(make_change: fn()) {
  while not await visit_store.has_caught_up() { await sleep(20ms) }
  await read_again()
  await make_change()
  await read_again()
  await until visit_store.is_done_saving
}

fn read_again() {
  load()
  await until not load.running
}
