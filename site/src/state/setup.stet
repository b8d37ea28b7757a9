// The settings that this browser keeps. A session takes its own copy of the study.
import storage
import ../rules/study { Study }

live saved = storage.slot("study", Study {}, area: :unsent)
live beep = storage.slot("beep", false)

pub live study = @saved.value
pub live is_unreadable = @saved.is_unreadable
pub live wants_beep = @beep.value

pub fn change(make_change: pure fn(edit Study)) { @saved.change(make_change) }

pub fn toggle_beep() { @beep.set(not @beep.value) }
