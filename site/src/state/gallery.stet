// The experimenter's own pictures, which are kept in this browser under their file names.
import browser
import storage
import widgets/toasts
import ../rules/study { Picture, Role }
import ./archive
import ./setup

const folder = "picture/"

pub var files = Map<Text, File>()

live other_tabs = storage.watch(folder, on.outside_change: load())

pub live pictures = @files.keys().map(name => Picture.own(name))

live is_every_use_known =
  not archive.is_loading and archive.unreadable_count == 0 and not setup.is_unreadable

// A picture that a saved session showed has to stay, or that session's record would be incomplete.
pub live unused = @files.keys().filter(
  name => @is_every_use_known
    and not setup.study.pictures.has(:own(name))
    and not archive.has_shown(:own(name))
)

task load_at_start { load() }

action load() {
  restart if running

  stored = await Storage.files(folder) else return
  @files = Map.of(stored, ((key, file)) => (Text(key[folder.size..]), file))
}

pub action add(file: File, role: Role) {
  queue if running

  name = Files.name(file)
  if await store(name, file) is some(problem) { return toasts.show(problem, kind: :error) }
  @files[name] = file
  setup.change(it => it.pictures.choose(role, :own(name)))
}

// Says what went wrong, if anything did.
fn store(name: Text, file: File) -> Text? {
  // Only a damaged file may be replaced, since saved sessions know their pictures by name.
  if @files.get(name) is some(held) and await is_picture(held) {
    return "You already have a picture called {name}."
  }

  if not await is_picture(file) { return "{name} isn't a PNG, JPEG, GIF or WebP picture." }
  if not await Storage.set_file("{folder}{name}", file) {
    return "This browser couldn't save {name}."
  }

  none
}

pub fn is_picture(file: File) -> Bool {
  bitmap = await window.create_image_bitmap(file) catch _ { return false }
  bitmap.close()
  true
}

pub action remove_unused() {
  skip if running

  for name in copy @unused { _ = await Storage.set_file("{folder}{name}", none) }
  load()
}
