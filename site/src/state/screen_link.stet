// The observer's end of the line to the baby's screen, which is another window of this browser.
// That window keeps saying that it's showing, and this one answers with what to show.
import browser
import json { Json }
import page
import ../rules/sitting { PictureFate }
import ../rules/study { Pictures }
import ../rules/visit { Cue }
import ./line { Line }
import ./runner

pub const heartbeat = 500ms

// After this much silence, each end takes the other to have gone.
pub const patience = 3s

// What the baby's screen says of itself. `files` names the added pictures that it can draw.
pub type Status = showing(files: List<Text>) | gone

// What the baby's screen is to show, and for which trial of a session with which pictures.
pub data Scene { cue: Cue = :blank, trial_id: Text = "", pictures: Pictures? = none }

// The latest picture that came up. `since` is a time of day, as each window has its own finer
// clock.
pub data Exposure { trial_id: Text, since: Moment, fate: PictureFate = :still_up }

// Any window that has the screen's address is on the line, so each message names its window.
pub data Word { window_id: Text, status: Status, exposure: Exposure? = none }
pub type Order = show(Scene) | stand_down
pub data Reply { window_id: Text, order: Order }

pub Word is Json
pub Reply is Json

// Each tab has its own line, so that a session in another tab can't reach this baby's screen.
pub var line = ""

// The window that's the baby's screen. No other can take its place until it has gone.
var screen_id = ""
var status = Status.gone

// Both pictures are needed for every trial. If a file were only missed when its turn came, that
// would tell the observer whose turn it was.
pub live lacking_files = if @status is :showing(files) and runner.pictures is some(pictures) {
  pictures.lacking(files)
} else {
  List<Text>()
}

pub live is_ready = runner.baby is not none or (@status != :gone and @lacking_files.is_empty())

// Without `noopener` the two windows would share a thread, and a stall in one would stop both.
pub fn open_screen() {
  _ = window.open("?screen={@line}", "_blank", "popup,noopener,width=900,height=600")
}

// The line outlasts a reload, but it's only in storage while the page is away. A duplicated tab
// gets a copy of that storage, and would answer the baby's screen too.
fn take_line() {
  @line = Storage.get(:tab, "line") else page.uuid()
  _ = Storage.set(:tab, "line", none)
  window.on_pagehide(_ => _ = Storage.set(:tab, "line", @line))
  window.on_pageshow(_ => _ = Storage.set(:tab, "line", none))
}

task listen {
  take_line()
  Line.open(@line)
  loop {
    :heard(message) = await Line.receive(@line, :observer) else return
    if json.try_decode<Word>(message) is some(word) { answer(word) }
  }
}

fn answer(word: Word) {
  if @status != :gone and word.window_id != @screen_id { return send(word.window_id, :stand_down) }
  :showing(files) = word.status else return disconnect()
  @screen_id = word.window_id
  stay_connected(files)
  if word.exposure is some(it) { runner.hear_of_picture(it.trial_id, it.since, it.fate) }
  send(@screen_id, :show(scene()))
}

fn scene() -> Scene {
  Scene { cue: runner.cue(), trial_id: runner.trial_id, pictures: runner.pictures }
}

fn send(window_id: Text, order: Order) {
  Line.send(@line, :screen, json.encode(Reply { window_id, order }))
}

task send_cues {
  run while not @line.is_empty()

  loop {
    sent = scene()
    send(@screen_id, :show(sent))
    await until scene() != sent
  }
}

action stay_connected(files: List<Text>) {
  restart if running

  @status = :showing(files)
  if not @is_ready { runner.lose_screen(:lost_picture) }

  // Counted in beats, a stall of this window isn't taken for the screen's silence.
  for _ in 0..patience.ms() / heartbeat.ms() { await sleep(heartbeat) }
  disconnect()
}

fn disconnect() {
  @status = :gone
  if not @is_ready { runner.lose_screen(:lost_screen) }
}
