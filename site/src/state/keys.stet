// What the observer is holding down to say that the baby is looking.
import ./runner

// The baby is looking for as long as any of these is held.
pub type Hold = key | pointer(id: Int, is_finger: Bool)

var holds: List<Hold> = []

pub live is_looking = not @holds.is_empty()
pub live is_finger_on_pad = @holds.any(hold => hold is :pointer(_, true))

// `time_stamp` is the event's. On a busy page, that can be well before it's handled.
pub fn set_held(hold: Hold, is_held: Bool, time_stamp: F64) {
  if @holds.has(hold) == is_held { return }
  runner.end_stretch(time_stamp)
  @holds.retain(other => other != hold)
  if is_held { @holds.push(hold) }
}

pub fn let_go() { @holds = [] }

task watch_keyboard {
  run while runner.is_under_way

  loop {
    await Window.wait_for(["blur"])
    runner.lose_keyboard()
  }
}
