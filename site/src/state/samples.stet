// The samples that this browser has saved. Tabs take turns to change one, or to take a place in it.
import browser
import json
import storage
import widgets/toasts
import ../rules/roster { Roster, roster_of }
import ../rules/sample { Reason, Refusal, Sample, SampleSize }
import ./archive
import ./setup

// Each is kept under its number.
live saved = storage.records<Sample>("samples")

pub live all = @saved.all.values().sorted_by(sample => sample.number)
pub live open = @all.first_where(sample => not sample.is_closed)
pub live is_loading = @saved.is_loading
pub live unreadable_count = @saved.unreadable.size

pub fn find(number: Int?) -> Sample? { @saved.all.get("{try number}") }

pub fn roster(sample: Sample) -> Roster {
  unfinished = archive.unfinished.filter(visit => visit.sample == sample.number)
  roster_of(sample, archive.reports, unfinished.map(visit => visit.participant))
}

pub action open_new(size: SampleSize, swaps_pictures: Bool) {
  skip if running

  await in_turn(() => {
    if @open is not none or setup.study.problem() is not none { return }
    numbers = (@saved.all.keys() + @saved.unreadable).filter_map(key => key.to_int())
    number = (numbers.max() else 0) + 1
    save(Sample(number, setup.study, size, swaps_pictures))
  })
}

pub fn exclude(id: Str, reason: Reason) {
  await in_turn(() => if not try_to_exclude(id, reason) {
    toasts.show("That baby can no longer be excluded.", kind: :warning)
  })
}

// Another tab may have excluded or deleted the baby meanwhile, or closed the sample.
fn try_to_exclude(id: Str, reason: Reason) -> Bool {
  visit = archive.report(id)?.visit else return false
  var sample = find(visit.sample) else return false
  if not sample.exclude(visit, reason) { return false }
  save(sample)
  true
}

pub fn put_back(number: Int, id: Str, code: Str, reason: Str) {
  await in_turn(() => if try_to_put_back(number, id, reason) is some(refusal) {
    toasts.show("{code} can't be put back. {refusal.why}", kind: :warning, duration: 15s)
  })
}

fn try_to_put_back(number: Int, id: Str, reason: Str) -> Refusal? {
  var sample = find(number) else return :unreadable
  refusal = sample.put_back(id, reason, archive.visits_in(sample))
  if refusal is none { save(sample) }
  refusal
}

pub fn close(number: Int) {
  await in_turn(() => {
    var sample = find(number) else return
    sample.close(archive.visits_in(sample))
    save(sample)
  })
}

// Deletes a session that has ended, and counts that in its sample if it has one.
pub fn delete_session(id: Str) {
  number = archive.report(id)?.visit.sample else return archive.remove(id)
  await in_turn(() => {
    if archive.report(id) is none { return }
    archive.remove(id)
    var sample = find(number) else return
    sample.forget(id)
    save(sample)
  })
}

fn save(sample: Sample) { @saved.set("{sample.number}", sample) }

// Makes a change with every other tab's in view, and saves it before the next tab has its turn.
// Otherwise two tabs could take the last place, or one take it as another closes the sample.
pub fn in_turn(make_change: fn()) {
  // A browser only has locks on https and on localhost.
  if not navigator.supports("locks") { return await catch_up_and_make(make_change) }
  _ = await navigator.locks.request("samples", _ => await catch_up_and_make(make_change))
}

fn catch_up_and_make(make_change: fn()) {
  while not (await has_caught_up() and await archive.has_caught_up()) { await sleep(20ms) }
  make_change()
  await until (@saved.is_saved or @saved.has_failed) and archive.is_done_saving
}

// Whether this tab has each sample as it is on disk. It hears of another tab's save a moment late.
fn has_caught_up() -> Bool {
  stored = await Storage.files("samples/") else return true
  for (key, file) in stored {
    on_disk = json.try_decode<Sample>(await Files.read_text(file) else "")
    if on_disk != @saved.all.get(key["samples/".size..]) { return @saved.has_failed }
  }

  true
}
