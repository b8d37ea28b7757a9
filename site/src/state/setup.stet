// The settings that this browser keeps. A session takes its own copy of the study.
import storage
import ../rules/study { Study }
import ./samples

live saved = storage.slot("study", Study {}, area: :unsent)
live beep = storage.slot("beep", false)

// An open sample has its own copy too, and that's the study until it's closed.
pub live is_fixed = samples.open is not none
pub live study = samples.open?.study else @saved.value
pub live is_unreadable = @saved.is_unreadable and not @is_fixed
pub live wants_beep = @beep.value

pub fn change(make_change: pure fn(edit Study)) {
  if not @is_fixed { @saved.change(make_change) }
}

pub fn toggle_beep() { @beep.set(not @beep.value) }
