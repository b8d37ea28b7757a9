// The experimenter's own pictures, which are kept in this browser under their file names.
import browser
import storage
import ../rules/animation { is_animated }
import ../rules/study { Picture, Role }
import ./archive
import ./setup

const folder = "picture/"

// In pixels. It's a little more than a picture's share of a 4K display.
const longest_side = 2048

pub var files = Map<Text, File>()

// Why the last file that was offered for each role was refused.
pub var refusals = Map<Role, Text>()

live other_tabs = storage.watch(folder, on.outside_change: load())

pub live pictures = @files.keys().map(name => Picture.own(name))

live is_every_use_known =
  not archive.is_loading and archive.unreadable_count == 0 and not setup.is_unreadable

// A picture that a saved session showed has to stay, or that session's record would be incomplete.
pub live unused = @files.keys().filter(name => @is_every_use_known and not is_used(name))

fn is_used(name: Text) -> Bool {
  setup.study.pictures.has(:own(name)) or archive.has_shown(:own(name))
}

task load_at_start { load() }

action load() {
  restart if running

  stored = await Storage.files(folder) else return
  @files = Map.of(stored, ((key, file)) => (Text(key[folder.size..]), file))
}

pub action add(file: File, role: Role) {
  queue if running

  name = Files.name(file)
  if await store(name, file) is some(problem) {
    @refusals[role] = problem
    return
  }

  @files[name] = file
  choose(role, :own(name))
}

pub fn choose(role: Role, picture: Picture) {
  _ = @refusals.swap_remove(role)
  setup.change(it => it.pictures.choose(role, picture))
}

// Says what went wrong, if anything did.
fn store(name: Text, file: File) -> Text? {
  if setup.is_fixed and not is_used(name) {
    return "While a sample is open, only a lost picture can be added, under its old name."
  }

  // Only a damaged file may be replaced, since saved sessions know their pictures by name.
  if @files.get(name) is some(held) and await is_picture(held) {
    return "You already have a picture called {name}."
  }

  if not await is_picture(file) { return "{name} isn't a PNG, JPEG, GIF or WebP picture." }
  if not await Storage.set_file("{folder}{name}", file) {
    return "This browser couldn't save {name}."
  }

  none
}

fn is_picture(file: File) -> Bool {
  bitmap = await window.create_image_bitmap(file) catch _ { return false }
  bitmap.close()
  true
}

// Gives a file that's quick to draw, or none if this one is damaged. A large photo would take long
// enough for the observer to notice, so it's scaled down.
pub fn prepare(file: File) -> File? {
  bitmap = await window.create_image_bitmap(file) catch _ { return none }
  is_large = max(bitmap.width, bitmap.height) > longest_side

  // A scaled copy of an animation would stand still.
  is_scaled = is_large and not is_animated(try await Files.read_bytes(file))
  prepared = if is_scaled { await scale_down(bitmap) } else { file }
  bitmap.close()
  prepared
}

fn scale_down(bitmap: ImageBitmap) -> File? {
  side = max(bitmap.width, bitmap.height)
  width = (bitmap.width * longest_side).ceil_div(side)
  height = (bitmap.height * longest_side).ceil_div(side)
  canvas = OffscreenCanvas(width, height)
  pen = try canvas.get_context("2d")
  pen.image_smoothing_quality = :high
  pen.draw_image(bitmap, 0, 0, width, height)
  scaled = await canvas.convert_to_blob() catch _ { return none }
  File([scaled], "scaled.png", type: "image/png")
}

pub action remove_unused() {
  skip if running

  for name in copy @unused { _ = await Storage.set_file("{folder}{name}", none) }
  load()
}
