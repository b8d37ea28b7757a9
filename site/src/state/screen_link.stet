// The observer's end of the line to the baby's screen, which is another window of this browser.
// That window keeps saying that it's showing, and this one answers with what to show.
import browser
import json
import page
import ./line { Line }
import ./runner

pub const heartbeat = 500ms

// After this much silence, each end takes the other to have gone.
pub const patience = 3s

pub const showing = "showing"
pub const gone = "gone"

// Each tab has its own line, so that practice in another tab can't reach a real baby's screen.
pub var line = ""
pub var is_connected = false

pub live is_missing = runner.baby is none and not @is_connected

pub fn open_screen() {
  _ = window.open("?screen={@line}", @line, "popup,width=900,height=600")
}

// The line outlasts a reload, but it's only in storage while the page is away. A popup or a
// duplicated tab gets a copy of that storage, and would answer the baby's screen too.
fn take_line() {
  @line = Storage.get(:tab, "line") else page.uuid()
  _ = Storage.set(:tab, "line", none)
  window.on_pagehide(_ => _ = Storage.set(:tab, "line", @line))
  window.on_pageshow(_ => _ = Storage.set(:tab, "line", none))
}

task listen {
  take_line()
  Line.open(@line)
  loop {
    :heard(message) = await Line.receive(@line, :observer) else return
    if message == gone { disconnect() }
    if message == showing {
      stay_connected()
      Line.send(@line, :screen, json.encode(runner.cue()))
    }
  }
}

task send_cues {
  run while not @line.is_empty()

  loop {
    sent = runner.cue()
    Line.send(@line, :screen, json.encode(sent))
    await until runner.cue() != sent
  }
}

action stay_connected() {
  restart if running

  @is_connected = true
  runner.hear_from_screen()
  await sleep(patience)
  disconnect()
}

fn disconnect() {
  @is_connected = false
  if @is_missing { runner.lose_screen() }
}
