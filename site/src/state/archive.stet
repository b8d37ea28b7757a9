// Every visit that this browser has saved, whether or not it has ended.
import json { Json }
import storage
import ../rules/visit { Visit }

data Entry { visit: Visit }

Entry is Json

live entries = storage.records<Entry>("visits")

pub live is_loading = @entries.is_loading

pub fn find(id: Str) -> Visit? { @entries.all.get(id)?.visit }

pub fn save(visit: Visit) { @entries.set(visit.id, Entry { visit }) }
