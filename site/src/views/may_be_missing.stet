// The notice that some saved sessions can't be read, wherever a sample's babies are counted.
import ../rules/sample { Sample }
import ../state/archive

// Nothing tells whose sessions they were, so any sample may lack them.
pub view MayBeMissing(sample: Sample) {
  if archive.unreadable_count > 0 {
    sessions = archive.unreadable_count.with_noun("saved session", "saved sessions")
    <p class="alert danger">
      "{sessions} can't be read, and may be missing from Sample {sample.number}."
    </p>
  }
}
