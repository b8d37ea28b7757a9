// The window that faces the baby. It shows what the observer's window tells it to.
import browser
import json
import ../rules/visit { Cue }
import ../state/gallery
import ../state/line { Line }
import ../state/screen_link { Status, heartbeat, patience }
import ./picture { PictureView }

pub view BabyScreen(line: Text) {
  var cue = Cue.blank
  var is_in_use = false

  // The added pictures that this window has opened. A stored file can go, or be damaged.
  var drawable = List<Text>()

  task check_files {
    restart on gallery.files

    @drawable.retain(name => gallery.files.has(name))
    report()
    var found = List<Text>()
    for name, file in copy gallery.files {
      if await gallery.is_picture(file) { found.push(name) }
    }

    @drawable = found
    report()
  }

  fn send(status: Status) { Line.send(line, :observer, json.encode(status)) }

  fn report() {
    send(if Window.is_visible() { :showing(@drawable) } else { :gone })
  }

  action show(next: Cue) {
    restart if running

    // The observer waits for a word after each trial, and needn't wait for the next heartbeat.
    if next != @cue { report() }
    @cue = next
    if next is :picture(_) { @is_in_use = true }
    await sleep(patience)
    @cue = :blank
  }

  task follow_observer {
    Line.open(line)
    loop {
      :heard(message) = await Line.receive(line, :screen) else return
      if json.try_decode<Cue>(message) is some(next) { show(next) }
    }
  }

  task keep_reporting {
    window.on_pagehide(_ => send(:gone))
    document.on_visibilitychange(_ => report())
    loop {
      report()
      await sleep(heartbeat)
    }
  }

  action fill_display() {
    skip if running

    @is_in_use = true
    await document.document_element.request_fullscreen()
  }

  <main class="baby-screen dark" class.in-use={@is_in_use} on.dblclick={fill_display()}>
    <title>"Baby's screen"</title>
    match @cue {
      :blank => {}
      :attention_getter => <div
        class="attention-getter"
        role="img"
        aria-label="Attention getter"
      ></div>
      :picture(picture) => <div class="stimulus"><PictureView picture={picture}/></div>
    }
    if not @is_in_use {
      <aside class="card row">
        <p>
          "Put this window where only the baby can see it. Then click on the observer's window."
        </p>
        <button class="primary" on.click={fill_display()}>"Fill this display"</button>
      </aside>
    }
  </main>
}
