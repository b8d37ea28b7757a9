// Every visit that this browser has saved, whether or not it has ended.
import json { Json }
import storage
import ../rules/visit { Visit }

data Entry { visit: Visit }

Entry is Json

live entries = storage.records<Entry>("visits")

pub live is_loading = @entries.is_loading

pub live unused_code =
  first_unused_code(@entries.all.values().map(entry => entry.visit.participant))

fn first_unused_code(used: [Text]) -> Text {
  var number = 1
  while used.has("P{number.zero_pad(2)}") { number += 1 }
  "P{number.zero_pad(2)}"
}

pub fn find(id: Str) -> Visit? { @entries.all.get(id)?.visit }

pub fn save(visit: Visit) { @entries.set(visit.id, Entry { visit }) }
