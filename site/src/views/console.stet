// The observer's view. It's drawn from a Session, which doesn't know what's on the baby's screen.
import browser
import icons { Icon }
import widgets/shortcuts
import ../rules/keyboard { key_meant }
import ../rules/progress { describe_standing, stage }
import ../rules/session { Session }
import ../state/keys
import ../state/runner
import ./baby_face { BabyFace }
import ./beeper { Beeper }
import ./chart { Chart }
import ./commands { CommandButton }
import ./guide { Guide }

pub view ObserverConsole(session: Session) {
  var listener = shortcuts.Listener()

  // While this holds, nothing else may take the keyboard. Even the browser's own menu would keep a
  // key's release from the page.
  live needs_keys = runner.is_running or keys.is_looking

  fn press(event: KeyEvent) {
    if event.key == " " {
      event.prevent_default()
      return keys.set_held(:key, true, event.time_stamp)
    }

    is_for_a_button = event.key == "Enter" and not event.target_is_self
    if event.repeat or is_for_a_button { return }
    meant = KeyEvent { ..event, key: key_meant(event.key, event.code) }
    if @listener.press(meant, commands.available(session)) is some(chosen) { commands.run(chosen) }
  }

  fn release(event: KeyEvent) {
    if event.key != " " { return }
    event.prevent_default()
    keys.set_held(:key, false, event.time_stamp)
  }

  // Toasts and notices are outside this view, so it wouldn't hear a key that went to one of them.
  fn keep_focus(console: HTMLElement) {
    window.on_focusin(_ => {
      is_outside = not console.contains(document.active_element)
      if is_outside and @needs_keys { console.focus() }
    })
  }

  <main
    id="console"
    class="console dark"
    tabindex="-1"
    autofocus
    on.mount={keep_focus(element)}
    on.contextmenu={if @needs_keys { event.prevent_default() }}
    on.keydown={press(event)}
    on.keyup={release(event)}
  >
    <header class="row">
      <h1>{runner.participant}</h1>
      <p class="stage muted">{stage(session)}</p>
      <Beeper is_running={session.is_running()}/>
      <CommandButton class="ghost" command={commands.end} session={session}/>
    </header>
    <div class="watching">
      if runner.baby is some(baby) and runner.pose is some(pose) {
        <div class="camera"><BabyFace baby={baby} pose={pose}/></div>
      }
      <LookPad/>
    </div>
    <Guide session={session}/>
    <section class="progress card" aria-label="Progress">
      <p class="standing">{describe_standing(session)}</p>
      <Chart session={session}/>
    </section>
  </main>
}

view LookPad() {
  fn hold(event: PointerEvent, is_held: Bool) {
    keys.set_held(:pointer(event.id, event.touch), is_held, event.time_stamp)
  }

  <button
    type="button"
    class="look-pad plain"
    aria-label="Baby is looking"
    aria-pressed={keys.is_looking}
    tabindex="-1"
    on.pointerdown={if event.button == 0 { hold(event, true) }}
    on.pointermove={}
    on.pointerup={hold(event, false)}
    on.pointercancel={hold(event, false)}
    on.mousedown.prevent={}
    on.contextmenu.prevent={}
  >
    <Icon name={if keys.is_looking { icons.eye } else { icons.eye_closed }}/>
    <strong>
      if keys.is_looking { "Looking" } else { "Not looking" }
    </strong>
    <span>"Hold " <kbd>"Space"</kbd> " or this pad while the baby looks"</span>
  </button>
}
