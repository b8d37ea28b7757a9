// Which tab may run a session. Each saves it under its own name, and the latest to ask for it wins.
import page
import ../rules/entries { Entry }
import ../rules/visit { Visit }
import ./visit_store

// Why this tab can't run a session.
pub table Obstacle | why: Str {
  moved            | "That session has moved to another tab."
  unsaved          | "That session wasn't continued, because this browser couldn't save it."
}

var this_tab = page.uuid()

// The handover by which this tab last got each session that it has continued.
var handovers = Map<Text, Size>()

// The sessions that another tab has a better right to than this one.
live lost = Set.of(
  visit_store.entries()
    .filter(entry => entry.supersedes(own_entry(entry.visit)))
    .map(entry => entry.visit.id)
)

fn own_entry(visit: Visit) -> Entry {
  Entry { visit, saved_by: @this_tab, handover: @handovers.get(visit.id) else 0 }
}

pub fn save(visit: Visit) { visit_store.save(own_entry(visit)) }

// Saves whatever this tab has failed to, and says whether it could.
pub fn finish_saving() -> Bool { await visit_store.finish_saving(@this_tab) }

// Makes an unfinished session this tab's, and gives it as it was last saved. It's only read once
// the request is on disk, since until then its tab may go on with it. package.stet lets only the
// runner ask for it.
pub fn take_over(id: Str) -> Visit {
  known = visit_store.find(id) else fail Obstacle.moved
  earlier = visit_store.entries().filter(entry => entry.visit.id == id).map(entry => entry.handover)
  handover = (earlier.max() else 0) + 1
  request = Entry { visit: known, saved_by: @this_tab, handover, is_request: true }
  if not await visit_store.save_to_disk(request) { fail Obstacle.unsaved }

  on_disk = await visit_store.read_from_disk(id)
  if visit_store.current_among(on_disk).get(id) is some(latest)
      and latest.visit.session.outcome() is none
      and not on_disk.any(entry => entry.supersedes(request)) {
    @handovers[id] = handover
    return latest.visit
  }

  visit_store.withdraw(request)
  fail Obstacle.moved
}

// Whether a session that this tab has been running has been continued or deleted in another.
pub fn is_taken_over(id: Str) -> Bool { visit_store.is_deleted(id) or @lost.has(id) }
