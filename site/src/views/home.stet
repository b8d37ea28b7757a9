// The first screen, where a practice or a real session is started.
import icons { Icon }
import unicode
import ../rules/codes { Enrollment }
import ../rules/practice { Baby, Practice }
import ../rules/rehearsal { rehearse }
import ../rules/wording { criteria_summary }
import ../state/archive
import ../state/runner
import ../state/samples
import ../state/setup
import ./baby_face { BabyFace }
import ./chart { Chart }
import ./may_be_missing { MayBeMissing }

live problem = setup.study.problem()

pub view Home() {
  <hgroup class="welcome">
    <h1>"Show a picture until the baby is bored. " <em>"Then show a new one."</em></h1>
    <p>
      "You hold a key while the baby looks. This page ends each trial, calls the breaks and knows "
      "when to switch, without letting you see which test picture is up."
    </p>
  </hgroup>
  if @problem is some(problem) {
    <p class="alert danger problem">
      <span>"{problem} " <a href="?view=study">"Change the study"</a></span>
    </p>
  }
  if samples.open is some(sample) { <MayBeMissing sample={sample}/> }
  <div class="card-grid">
    <Practicing/>
    <RealSession/>
  </div>
  if @problem is none { <Rehearsal/> }
}

view Practicing() {
  <div class="card stack">
    <h2>"Practice on a made-up baby"</h2>
    <div class="babies">
      for baby in Baby.all {
        <button
          class="plain"
          aria-label="Practice with {baby.called}"
          disabled={@problem is not none}
          on.click={runner.start("{baby.called} (practice)", setup.study, baby: baby)}
        >
          <span class="portrait">
            <BabyFace baby={baby} pose={if baby is :milo { :left } else { :looking }}/>
          </span>
          <strong>{baby.called}</strong>
          <small class="muted">{baby.nature}</small>
        </button>
      }
    </div>
  </div>
}

view RealSession() {
  var typed = ""
  live trimmed = Text(unicode.trim(@typed))
  live code = if @trimmed.is_empty() { archive.unused_code } else { @trimmed }
  live is_in_use =
    codes.is_in_use(Enrollment { study_name: setup.study.name, code: @code }, archive.enrollments)

  live roster = samples.open.map(sample => samples.roster(sample))
  live is_full = @roster is some(roster) and roster.free_count() <= 0

  // Until the saved sessions have been read, every code looks unused.
  live can_start = @problem is none and not archive.is_loading and not @is_in_use and not @is_full

  fn start() {
    if @can_start { runner.start(@code, setup.study) }
  }

  <form
    class="card"
    on.submit={if @roster is none { start() } else { await samples.in_turn(() => start()) }}
  >
    <div class="row">
      <h2>"Run a real session"</h2>
      if @roster is some(roster) and not archive.is_loading {
        <a class="kept end" href="?sample={roster.sample.number}">{roster.progress()}</a>
      }
    </div>
    <p class="criteria">
      "{criteria_summary(setup.study.criteria)} "
      <a href="?view=study">
        if setup.is_fixed { "See the criteria" } else { "Change the criteria" }
      </a>
    </p>
    <p class="muted">
      "You'll need a second display that faces the baby. Everything stays in this browser."
    </p>
    <div class="starting">
      <label>
        "Participant code"
        <input value={edit @typed} placeholder={archive.unused_code} aria-invalid={@is_in_use}/>
      </label>
      <button class="primary" disabled={not @can_start}>"Start session"</button>
      if @is_full {
        <small class="full warning" role="status">
          "Every place in the sample is taken, so no real session can start."
        </small>
      } else if @is_in_use {
        <small class="danger" role="alert">"That code is already in use in this study."</small>
      }
    </div>
  </form>
}

view Rehearsal() {
  var seed = 0
  var opened_at = Clock.now()
  live baby = Baby.all[@seed % Baby.all.size]
  live report = rehearse(setup.study, Practice(@baby, @seed), @opened_at)

  <div class="card">
    <div class="row">
      <hgroup>
        <h2>"How your study might go with {@baby.called}"</h2>
        <p class="rehearsed">{@report.finding()}</p>
      </hgroup>
      <button class="ghost end" on.click={@seed += 1}>
        <Icon name={icons.dices}/>"Another baby"
      </button>
    </div>
    <Chart session={@report.visit.session} roles={@report.roles()}/>
  </div>
}
