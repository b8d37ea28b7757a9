// An observer's eyes are on the baby, so a beep can tell them that the trial has ended. It's off at
// first, since without headphones the baby would hear it too.
import browser
import icons { Icon }
import ../state/setup

var audio: AudioContext? = none

pub view Beeper(is_running: Bool) {
  task beep_after_each_trial {
    run while setup.wants_beep

    loop {
      await until is_running
      await until not is_running
      beep()
    }
  }

  fn toggle() {
    setup.toggle_beep()
    if setup.wants_beep { beep() }
    Window.focus("console")
  }

  <button
    class="ghost end"
    aria-label="Beep after trials"
    aria-pressed={setup.wants_beep}
    on.click={toggle()}
  >
    <Icon name={if setup.wants_beep { icons.volume_2 } else { icons.volume_x }}/>
    <span class="wide-only">"Beep after trials"</span>
  </button>
}

fn beep() {
  if @audio is none and window.supports("AudioContext") { @audio = AudioContext() }
  context = @audio else return
  (start, end) = (context.current_time, context.current_time + 0.25)
  tone = OscillatorNode(context, frequency: 660.0)
  volume = GainNode(context)
  volume.gain.set_value_at_time(0.15, start)
  volume.gain.exponential_ramp_to_value_at_time(0.001, end)
  tone.connect(volume)
  volume.connect(context.destination)
  tone.start(start)
  tone.stop(end)
}
