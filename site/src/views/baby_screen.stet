// The window that faces the baby. It shows what the observer's window tells it to.
import browser
import json
import page
import ../rules/sitting { PictureFate }
import ../rules/study { Picture, Role }
import ../state/gallery
import ../state/line { Line }
import ../state/screen_link { Exposure, Reply, Scene, Status, Word, heartbeat, patience }
import ./picture { PictureFrom }

pub view BabyScreen(line: Text) {
  // A spare window leaves the line for good, or it would take over when the real screen failed.
  var is_spare = false

  <title>"Baby's screen"</title>
  if @is_spare {
    <main class="baby-screen dark">
      <p>"Another window is already the baby's screen, so you can close this one."</p>
    </main>
  } else {
    <Display line={line} on.stand_down={@is_spare = true}/>
  }
}

view Display(line: Text, on.stand_down) {
  var window_id = page.uuid()
  var scene = Scene {}
  var exposure: Exposure? = none
  var exposure_start = Clock.monotonic()
  var is_in_use = false

  // Its trial is lost by then, so a picture that has gone off isn't shown again.
  live has_gone_off =
    @exposure is some(it) and it.trial_id == @scene.trial_id and it.fate is :went_off(_)

  // The added pictures that this window has prepared. A stored file can go, or be damaged.
  var drawable = Map<Text, File>()

  task check_files {
    restart on gallery.files

    @drawable.retain((name, _) => gallery.files.has(name))
    report()
    var found = Map<Text, File>()
    for name, file in copy gallery.files {
      if await gallery.prepare(file) is some(prepared) { found[name] = prepared }
    }

    @drawable = found
    report()
  }

  fn send(status: Status) {
    Line.send(line, :observer, json.encode(Word {
      window_id: @window_id,
      status,
      exposure: @exposure,
    }))
  }

  fn report() {
    send(if Window.is_visible() { :showing(@drawable.keys()) } else { :gone })
  }

  action show(next: Scene) {
    restart if running

    if next != @scene { change_scene(next, :taken_down) }
    if next.cue is :picture(_) { @is_in_use = true }
    await sleep(patience)
    change_scene(Scene {}, :went_off((Clock.monotonic() - @exposure_start).ms()))
  }

  // The observer waits to hear what became of each picture, and needn't wait for the next
  // heartbeat.
  fn change_scene(next: Scene, fate: PictureFate) {
    if edit @exposure is some(it) and it.fate is :still_up { it.fate = fate }
    @scene = next
    report()
  }

  fn note_onset(trial_id: Text) {
    @exposure = Exposure { trial_id, since: Clock.now() }
    @exposure_start = Clock.monotonic()
    report()
  }

  task follow_observer {
    Line.open(line)
    loop {
      :heard(message) = await Line.receive(line, :screen) else return
      reply = json.try_decode<Reply>(message) else continue
      if reply.window_id != @window_id { continue }
      match reply.order {
        :show(next) => show(next)
        :stand_down => break
      }
    }

    await on.stand_down()
  }

  task keep_reporting {
    window.on_pagehide(_ => send(:gone))
    document.on_visibilitychange(_ => report())
    loop {
      report()
      await sleep(heartbeat)
    }
  }

  action fill_display() {
    skip if running

    @is_in_use = true
    await document.document_element.request_fullscreen()
  }

  <main class="baby-screen dark" class.in-use={@is_in_use} on.dblclick={fill_display()}>
    match @scene.cue {
      :blank => {}
      :picture(_) if @has_gone_off => {}
      :attention_getter => <div
        class="attention-getter"
        role="img"
        aria-label="Attention getter"
      ></div>
      :picture(picture) => <Stimulus
        key={@scene.trial_id}
        scene={@scene}
        files={@drawable}
        picture={picture}
        on.up={note_onset(value)}
      />
    }
    if not @is_in_use {
      <aside class="card row">
        <p>
          "Put this window where only the baby can see it. Then click on the observer's window."
        </p>
        <button class="primary" on.click={fill_display()}>"Fill this display"</button>
      </aside>
    }
  </main>
}

// Draws a trial's picture, and says when it's up. If that never comes, the trial is soon excluded.
// Both of the session's pictures are decoded first, so that the wait is the same for either.
view Stimulus(scene: Scene, files: Map<Text, File>, picture: Picture, on.up: Text) {
  var is_decoded = false

  fn put_up(stimulus: HTMLElement) {
    for element in stimulus.query_selector_all("img") {
      if element.as<HTMLImageElement>() is some(image) {
        await image.decode() catch _ { return }
      }
    }

    @is_decoded = true
    await next_draw()

    // The first frame draws the picture, so it's only up once the second begins.
    for _ in 0..2 { _ = await Window.next_frame() }
    await on.up(scene.trial_id)
  }

  <div class="stimulus" hidden={not @is_decoded} on.mount={await put_up(element)}>
    for role in Role.all {
      either = scene.pictures?.with_role(role) else continue
      if either == picture {
        <PictureFrom files={files} picture={picture}/>
      } else if either is :own(name) and files.get(name) is some(file) {
        <img hidden file={file} alt=""/>
      }
    }
  </div>
}
