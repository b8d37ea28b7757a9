// The study that the next session will use. A session keeps its own copy.
import storage
import ../rules/study { Study }

live saved = storage.slot("study", Study {}, area: :unsent)

pub live study = @saved.value

pub fn change(make_change: pure fn(edit Study)) { @saved.change(make_change) }
