// The folder that visits are saved in. Nothing here is masked, so package.stet keeps the views out.
import browser
import json
import storage
import ../rules/entries { Entry, current_entries }
import ../rules/visit { Visit }

const folder = "visits"

// This tab's copy of the folder. A change shows here at once, and other tabs' come a moment late.
live records = storage.records<Entry>(folder)

// A deleted session's code is kept under its id, since its CSV file may still be somewhere, and a
// tab that was asleep may yet save it.
live codes = storage.records<Text>("deleted_codes")

live deleted = Set.of(@codes.all.keys())

live current = if @codes.is_loading { Map<Text, Entry>() } else { current_among(entries()) }

// The keys of the entries that can never stand for their visits again.
live leftovers = @records.all.keys().filter(key => {
  entry = @records.all[key]
  @deleted.has(entry.visit.id) or @current.get(entry.visit.id)?.supersedes(entry) == true
})

pub live visits = @current.values().map(entry => entry.visit)
pub live deleted_codes = @codes.all.values()
pub live unreadable_count = @records.unreadable.size
pub live is_loading = @records.is_loading or @codes.is_loading
pub live is_done_saving = @records.is_saved or @records.has_failed

pub fn entries() -> List<Entry> { @records.all.values() }

pub fn current_among(found: [Entry]) -> Map<Text, Entry> { current_entries(found, @deleted) }

pub fn find(id: Str) -> Visit? { @current.get(id)?.visit }

pub fn is_deleted(id: Str) -> Bool { @deleted.has(id) }

pub fn save(entry: Entry) {
  // A tab can be frozen just as it loses the focus, and a save that's under way holds up all tabs.
  if @records.is_saved and @records.all.get(entry.storage_key()) == entry { return }
  @records.set(entry.storage_key(), entry)
}

pub fn withdraw(request: Entry) { @records.remove(request.storage_key()) }

pub fn delete(id: Str) {
  visit = find(id) else return
  @codes.set(id, visit.participant)
  for key in @records.all.keys() {
    if @records.all[key].visit.id == id { @records.remove(key) }
  }
}

// An entry only goes once the one that supersedes it is on disk.
task clear_leftovers {
  run while @records.is_saved and not @leftovers.is_empty()

  for key in copy @leftovers { @records.remove(key) }
}

// The records can't say what's on disk just now, or tell an old failure from a new one. So the rest
// of this file goes to their files, which are at this path.
fn path_of(key: Str) -> Text { "{folder}/{key}" }

// Says whether the entry is on disk.
pub fn save_to_disk(entry: Entry) -> Bool {
  key = entry.storage_key()
  if not await Storage.set_file(path_of(key), File([json.encode(entry)], key)) { return false }
  @records.set(key, entry)
  true
}

// If any save is outcurrent_entries, saves each of a tab's entries again. Says whether it could.
pub fn finish_saving(saved_by: Text) -> Bool {
  if @records.is_saved { return true }
  for key in @records.all.keys() {
    entry = copy @records.all.get(key) else continue
    if entry.saved_by == saved_by and not await save_to_disk(entry) { return false }
  }

  true
}

pub fn read_from_disk(id: Str) -> List<Entry> {
  var found = List<Entry>()
  for (_, file) in await Storage.files(path_of(id)) else [] {
    if json.try_decode<Entry>(await Files.read_text(file) else "") is some(entry) {
      found.push(entry)
    }
  }

  found
}

// Whether this tab has heard of every visit that another has started or deleted.
pub fn has_caught_up() -> Bool {
  stored = await Storage.files(path_of("")) else return true
  known = Set.of((@records.all.keys() + @records.unreadable).map(key => path_of(key)))
  known == Set.of(stored.map(((path, _)) => path)) or @records.has_failed
}
