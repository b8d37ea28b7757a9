// What the observer can do just now. The keys and the buttons both come from here.
import widgets/dialog
import widgets/shortcuts { Command, KeyCaps }
import ../rules/session { Session }
import ../rules/trial { ObserverMishap }
import ../state/keys
import ../state/runner
import ../state/screen_link
import ./prompts { prompt_for }

pub type Action = go_on | exclude(ObserverMishap) | restore | rest | end

pub const exclusions: List<Command<Action>> = [
  Command { id: :exclude(:fussy), label: "Fussy", keys: "f" },
  Command { id: :exclude(:caregiver), label: "Caregiver", keys: "c" },
  Command { id: :exclude(:distraction), label: "Distraction", keys: "d" },
  Command { id: :exclude(:miscoded), label: "My mistake", keys: "m" },
]

pub const restore = Command { id: Action.restore, label: "Undo", keys: "u" }
pub const rest = Command { id: Action.rest, label: "Take a break", keys: "b" }
pub const end = Command { id: Action.end, label: "End session", keys: "e" }

pub fn go_on(session: Session) -> Command<Action> {
  Command { id: :go_on, label: prompt_for(session).button, keys: "enter" }
}

pub fn available(session: Session) -> List<Command<Action>> {
  (exclusions + [go_on(session), restore, rest, end]).filter(it => is_possible(it.id, session))
}

pub fn is_possible(chosen: Action, session: Session) -> Bool {
  is_settled = not session.is_running() and not runner.is_in_doubt
  match chosen {
    :go_on => is_settled and not waits_for_screen(session)
    :end => is_settled
    :exclude(_) => session.is_running() or session.open_trial() is not none
    :restore => session.open_trial()?.exclusion is some(:mishap(_))
    :rest => is_settled and session.can_rest()
  }
}

pub fn waits_for_screen(session: Session) -> Bool {
  session.step() is :trial(_) and not screen_link.is_ready
}

pub fn run(chosen: Action) {
  match chosen {
    :go_on => runner.go_on()
    :exclude(mishap) => runner.exclude(mishap)
    :restore => runner.restore()
    :rest => runner.rest()
    :end => return ask_to_end()
  }

  // With the focus left on a button, the next Enter would press that button again.
  if runner.session is not none { Window.focus("console") }
}

action ask_to_end() {
  skip if running

  runner.lose_keyboard()
  detail = "The trials so far are kept, but no more can be added."
  if await dialog.confirm(
    "End this session?",
    detail: detail,
    accept: "End it",
    decline: "Keep going",
  ) {
    runner.end()
  } else {
    Window.focus("console")
  }
}

// The second half of a double click is ignored, since the button may have a new job by then.
// A browser sends no click for a tap while another finger is down, as one may be on the pad.
pub view CommandButton(command: Command<Action>, session: Session, ...button) {
  live is_enabled = is_possible(command.id, session)

  <button
    type="button"
    aria-label={command.label}
    disabled={not @is_enabled}
    on.click={if event.click_count <= 1 { run(command.id) } else { Window.focus("console") }}
    on.pointerup={if event.touch and keys.is_finger_on_pad and @is_enabled { run(command.id) }}
    ...
  >
    {command.label}
    <KeyCaps keys={command.keys}/>
  </button>
}
