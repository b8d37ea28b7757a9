// An observer's eyes are on the baby, so a beep can tell them that the trial has ended. It's off at
// first, since without headphones the baby would hear it too.
import browser
import icons { Icon }
import storage

var audio: AudioContext? = none

pub view Beeper(is_running: Bool) {
  live wanted = storage.slot("beep", false)

  task beep_after_each_trial {
    run while @wanted.value

    loop {
      await until is_running
      await until not is_running
      beep()
    }
  }

  fn toggle() {
    @wanted.set(not @wanted.value)
    if @wanted.value { beep() }
    Window.focus("console")
  }

  <button
    class="ghost end"
    aria-label="Beep after trials"
    aria-pressed={@wanted.value}
    on.click={toggle()}
  >
    <Icon name={if @wanted.value { icons.volume_2 } else { icons.volume_x }}/>
    <span class="wide-only">"Beep after trials"</span>
  </button>
}

fn beep() {
  if @audio is none and window.supports("AudioContext") { @audio = AudioContext() }
  context = @audio else return
  (start, end) = (context.current_time, context.current_time + 0.25)
  tone = OscillatorNode(context, frequency: 660.0)
  volume = GainNode(context)
  volume.gain.set_value_at_time(0.15, start)
  volume.gain.exponential_ramp_to_value_at_time(0.001, end)
  tone.connect(volume)
  volume.connect(context.destination)
  tone.start(start)
  tone.stop(end)
}
