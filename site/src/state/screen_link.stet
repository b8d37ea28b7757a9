// The observer's end of the line to the baby's screen, which is another window of this browser.
// That window keeps saying that it's showing, and this one answers with what to show.
import browser
import json { Json }
import page
import ./line { Line }
import ./runner

pub const heartbeat = 500ms

// After this much silence, each end takes the other to have gone.
pub const patience = 3s

// What the baby's screen says of itself. `files` names the added pictures that it can draw.
pub type Status = showing(files: List<Text>) | gone

pub Status is Json

// Each tab has its own line, so that practice in another tab can't reach a real baby's screen.
pub var line = ""
var status = Status.gone

// Both pictures are needed for every trial. If a file were only missed when its turn came, that
// would tell the observer whose turn it was.
pub live lacking_files = if @status is :showing(files) and runner.pictures is some(pictures) {
  pictures.lacking(files)
} else {
  List<Text>()
}

pub live is_ready = runner.baby is not none or (@status != :gone and @lacking_files.is_empty())

pub fn open_screen() {
  _ = window.open("?screen={@line}", @line, "popup,width=900,height=600")
}

// The line outlasts a reload, but it's only in storage while the page is away. A popup or a
// duplicated tab gets a copy of that storage, and would answer the baby's screen too.
fn take_line() {
  @line = Storage.get(:tab, "line") else page.uuid()
  _ = Storage.set(:tab, "line", none)
  window.on_pagehide(_ => _ = Storage.set(:tab, "line", @line))
  window.on_pageshow(_ => _ = Storage.set(:tab, "line", none))
}

task listen {
  take_line()
  Line.open(@line)
  loop {
    :heard(message) = await Line.receive(@line, :observer) else return
    reported = json.try_decode<Status>(message) else continue
    match reported {
      :gone => disconnect()
      :showing(files) => {
        stay_connected(files)
        Line.send(@line, :screen, json.encode(runner.cue()))
      }
    }
  }
}

task send_cues {
  run while not @line.is_empty()

  loop {
    sent = runner.cue()
    Line.send(@line, :screen, json.encode(sent))
    await until runner.cue() != sent
  }
}

action stay_connected(files: List<Text>) {
  restart if running

  @status = :showing(files)
  if @is_ready { runner.hear_from_screen() } else { runner.lose_screen(:lost_picture) }
  await sleep(patience)
  disconnect()
}

fn disconnect() {
  @status = :gone
  if not @is_ready { runner.lose_screen(:lost_screen) }
}
