// What's saved of the visits. A tab can be frozen at any moment, so nothing that it checks before a
// save need still hold when the save is made. Each tab therefore saves under a key of its own, and
// these rules say which of a visit's entries is the visit.
import json { Json }
import ./visit { Visit }

pub data Entry {
  visit: Visit,
  saved_by: Text,
  // This goes up each time that the session is continued.
  handover: Size = 0,
  // A request only tells the other tabs to let go, and its copy of the visit may be an old one.
  is_request: Bool = false,
}

pub Entry is Json

// Every key of a visit begins with its id. Only the tab that started it has that alone.
pub fn Entry.storage_key(self) -> Text {
  if @handover == 0 { @visit.id } else { "{@visit.id}+{@handover}+{@saved_by}" }
}

// Whether this entry's tab has taken the session from the other's. Two that ask at once can have
// the same number, and their names then decide.
pub fn Entry.supersedes(self, other: Entry) -> Bool {
  claim if @visit.id == other.visit.id and @handover != other.handover {
    result == (@handover > other.handover)
  }

  @visit.id == other.visit.id
    and (@handover > other.handover or (@handover == other.handover and @saved_by > other.saved_by))
}

// The entry that stands for each visit, by its id.
pub fn current_entries(entries: [Entry], deleted: Set<Text>) -> Map<Text, Entry> {
  // A deleted session never comes back, and a tab that has lost one never has the last word.
  claim every id, entry in result {
    entry.visit.id == id
      and not deleted.has(id)
      and not entry.is_request
      and entries.has(entry)
      and every other in entries { other.is_request or not other.supersedes(entry) }
  }

  // No other session goes missing.
  claim every entry in entries {
    entry.is_request or deleted.has(entry.visit.id) or result.has(entry.visit.id)
  }

  var found = Map<Text, Entry>()
  for entry in entries {
    id = entry.visit.id
    if entry.is_request or deleted.has(id) { continue }
    if found.get(id) is some(best) and not entry.supersedes(best) { continue }
    found[id] = entry
  }

  found
}
