// The part of the observer's view that says what's happening, and what to do next.
import ../rules/criteria { milliseconds }
import ../rules/session { Session }
import ../rules/trial { Kind, Trial }
import ../rules/wording { kind_label, percentage, stopwatch }
import ../state/runner
import ../state/screen_link
import ./commands { CommandButton }
import ./look_strip { LookStrip }
import ./prompts { prompt_for }

pub view Guide(session: Session) {
  <section class="guide card" class.resting={session.step() is :rest(_)} aria-label="Guide">
    if session.kind_under_way() is some(kind) {
      <RunningTrial session={session} kind={kind}/>
    } else if commands.waits_for_screen(session) {
      if screen_link.lacking_files.is_empty() { <OpenScreen/> } else { <MissingPicture/> }
    } else {
      <NextStep session={session}/>
    }
    if not session.is_running() and runner.baby is some(baby) { <Coaching name={baby.called}/> }
    <Exclusions session={session}/>
  </section>
}

view RunningTrial(session: Session, kind: Kind) {
  live gaze = session.gaze_so_far()
  live longest = milliseconds(session.criteria.longest_trial)
  live allowed = @gaze.allowed_away(session.criteria)

  <div class="stack">
    <h2 aria-live="polite">
      "Trial {session.trials.size + 1} "
      if session.phase is :starting(_, _) { "is starting…" } else { "· {kind_label(kind)}" }
    </h2>
    <dl class="clocks">
      <div class="looked"><dt>"Looking"</dt><dd>{stopwatch(@gaze.looking_time())}</dd></div>
      <div class="away">
        <dt>"Away"</dt>
        <dd>{stopwatch(@gaze.time_away())} <small>" of {stopwatch(@allowed)}"</small></dd>
      </div>
      <div>
        <dt>"Trial"</dt>
        <dd>{stopwatch(@gaze.elapsed)} <small>" of {stopwatch(@longest)}"</small></dd>
      </div>
    </dl>
    <LookStrip looks={@gaze.looks} elapsed={@gaze.elapsed} span={@longest}/>
  </div>
}

view OpenScreen() {
  <div class="stack">
    <hgroup role="status">
      <h2>"Open the baby's screen"</h2>
      <p class="advice">
        "The pictures appear in a second window. Put it on a display that you can't see."
      </p>
    </hgroup>
    <div class="row">
      <a
        class="button primary"
        href="?screen={screen_link.line}"
        target="_blank"
        on.click.prevent={screen_link.open_screen()}
      >
        "Open it"
      </a>
    </div>
  </div>
}

view MissingPicture() {
  <hgroup role="status">
    <h2>"Waiting for a picture"</h2>
    <p class="advice">
      "The baby's screen hasn't opened {screen_link.lacking_files.join(" or ")}. "
      "A large picture takes a few seconds. "
      "If this stays, add it again under Study, in another tab."
    </p>
  </hgroup>
}

view NextStep(session: Session) {
  live prompt = prompt_for(session)

  <div class="stack">
    <hgroup role="status"><h2>{@prompt.title}</h2><p class="advice">{@prompt.advice}</p></hgroup>
    <div class="row">
      <CommandButton class="primary" command={commands.go_on(session)} session={session}/>
      if session.can_rest() {
        <CommandButton class="ghost" command={commands.rest} session={session}/>
      }
    </div>
  </div>
}

view Coaching(name: Str) {
  <p class="coaching">
    if runner.last_trial_agreement() is some(share) {
      "In the last trial, your key matched {name}'s eyes {percentage(share)} of the time."
    } else {
      "You're behind the screen, so hold the key whenever {name} looks straight at you. "
      "If {name} cries, press Fussy."
    }
  </p>
}

view Exclusions(session: Session) {
  <div class="exclusions">
    <div class="row verdict">
      if not session.is_running() and session.trials.last() is some(trial) {
        <Verdict trial={trial} session={session}/>
      } else {
        <p class="muted">"If something spoils a trial, exclude it."</p>
      }
    </div>
    <div class="row" role="group" aria-label="Exclude the trial">
      for command in commands.exclusions key command.label {
        <CommandButton class="small" command={command} session={session}/>
      }
    </div>
  </div>
}

view Verdict(trial: Trial, session: Session) {
  if trial.exclusion is some(exclusion) {
    <p class="warning">"Trial {trial.number} is excluded. {exclusion.reason(session.criteria)}."</p>
    if commands.is_possible(:restore, session) {
      <CommandButton class="small ghost" command={commands.restore} session={session}/>
    }
  } else {
    <p>"Trial {trial.number} had {stopwatch(trial.gaze.looking_time())} of looking."</p>
    if session.open_trial() is not none { <span class="muted">"You can still exclude it."</span> }
  }
}
