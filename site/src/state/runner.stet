// The visit that's under way. This feeds it the clock and the observer's key, and shares only the
// parts of it that the observer may see.
import browser
import page
import router
import widgets/toasts
import ./archive
import ./samples
import ../rules/practice { Baby, Practice }
import ../rules/session { Session }
import ../rules/study { Study }
import ../rules/trial { ObserverMishap, PageMishap }
import ../rules/visit { Cue, Visit }

// This only sets how soon the screens follow. A look's times come from its press and its release.
const tick = 40ms

// The ways of saying that the baby is looking. It is for as long as any of them is held.
pub type Hold = key | pointer(id: Int, is_finger: Bool)

// A time through which the key didn't move. It begins where the one before it ends.
data Stretch { end: F64, is_looking: Bool }

// What has become of a trial's picture. It's only taken down once that trial has ended.
pub type PictureFate = still_up | taken_down | went_off(up_for: Size)

var visit: Visit? = none

// This is new each time that a visit is taken up, since a trial that wasn't saved is run again.
var sitting = ""
var holds: List<Hold> = []
var since_last_trial = 0s
var caught_up_to = now()

// What the key has done while a trial is starting. Word that the picture is up can come late, and
// the trial is then owed the end of this.
var waited_through: List<Stretch> = []

// A baby turns away from a screen that has died or gone blank, and that can end the trial before
// it's noticed. So a trial that has ended is in doubt until the screen says what became of its
// picture. Meanwhile the session can't go on and isn't saved, so a reload finds that trial cut
// short.
pub var is_in_doubt = false

// This is of the trial that's under way or in doubt.
var picture_fate = PictureFate.still_up

pub live session = @visit?.session
pub live participant = @visit?.participant else ""
pub live pictures = @visit?.pictures
pub live is_in_sample = @visit?.sample is not none
pub live is_running = @session?.is_running() == true
live is_starting = @session?.phase is some(:starting(_, _))
pub live baby = @visit?.baby()
pub live pose = @visit?.pose(@since_last_trial)
pub live is_finger_on_pad = @holds.any(hold => hold is :pointer(_, true))
pub live is_looking = not @holds.is_empty()

// Tells the trial that's under way, or is next, from every other.
pub live trial_id = @session.map(it => "{@sitting}/{it.trials.size + 1}") else ""
live last_trial_id = @session.map(it => "{@sitting}/{it.trials.size}") else ""

// This names the picture, so package.stet lets only the line to the baby's screen call it.
pub fn cue() -> Cue { @visit?.cue() else :blank }

pub fn last_trial_agreement() -> F64? {
  current = try @visit
  current.agreement([try current.session.trials.last()])
}

// While a sample is open, a real session has to be started in this tab's turn.
pub fn start(name: Str, study: Study, baby: Baby? = none) {
  if baby is none and samples.open is some(sample) {
    free = sample.free_places(archive.visits_in(sample))
    if free.is_empty() { return }
    place = free[Random.below(free.size)]
    return take_up(
      Visit.in_sample(page.uuid(), name, Clock.now(), sample.study, sample.number, place)
    )
  }

  practice = baby.map(chosen => Practice(chosen, Random.below(1 << 30)))
  take_up(Visit(page.uuid(), name, Clock.now(), study, Random.below(2) == 0, practice: practice))
}

pub action resume(id: Text) {
  skip if running

  saved = await archive.take_over(id) catch obstacle {
    toasts.show(obstacle.why, kind: :warning)
    return
  }

  if @visit is none { take_up(saved) }
}

fn take_up(take saved: Visit) {
  saved.session.stop_trial(:interrupted)
  @visit = saved
  @sitting = page.uuid()
  @is_in_doubt = false
  @holds = []
  @caught_up_to = now()
  save()
}

// `time_stamp` is the event's. On a busy page, that can be well before it's handled.
pub fn set_held(hold: Hold, is_held: Bool, time_stamp: F64) {
  if @holds.has(hold) == is_held { return }
  catch_up(time_stamp)
  if @is_running { save() }
  @holds.retain(other => other != hold)
  if is_held { @holds.push(hold) }
}

// A key that's let go in another window is never reported, so the trial can't be trusted.
pub fn lose_keyboard() {
  change(it => it.session.stop_trial(:lost_focus))
  @holds = []
}

pub fn hear_of_picture(trial_id: Str, up_since: Moment, fate: PictureFate) {
  if trial_id != (if @is_in_doubt { @last_trial_id } else { @trial_id }) { return }
  @picture_fate = fate
  if @is_starting { start_clocks(up_since) }
  settle_trial()
}

// Starts a trial's clocks from when its picture came up, however long ago that was.
fn start_clocks(up_since: Moment) {
  onset = now() - F64((Clock.now() - up_since).ms())
  catch_up(onset)
  if not @is_starting { return }

  if edit @visit is some(visit) { visit.session.start_clocks() }
  @caught_up_to = onset
  for stretch in copy @waited_through { pass_time(stretch) }
}

// Once its picture is off, a trial that has ended is kept or lost. So is one that runs past that
// time.
fn settle_trial() {
  if @picture_fate is :still_up or not (@is_running or @is_in_doubt) { return }
  if @picture_fate is :went_off(up_for) and edit @visit is some(visit) {
    visit.session.hear_of_blank(up_for)
  }

  if @is_running { return }
  @is_in_doubt = false
  save()
}

// Excludes the trial that the baby may not have seen, if there is one.
pub fn lose_screen(fault: PageMishap) {
  if not @is_running and not @is_in_doubt { return }
  change(it => if it.session.is_running() {
    it.session.stop_trial(fault)
  } else {
    it.session.lose_open_trial(fault)
  })

  @is_in_doubt = false
  save()
}

// A press that's made during a trial mustn't start the next, even if that trial is just ending.
pub fn go_on() {
  if @is_running { return }
  @waited_through = []
  @picture_fate = :still_up
  change(it => it.go_on())
}

// Excludes the running trial, or else the one that has just ended.
pub fn exclude(mishap: ObserverMishap) {
  change(it => if it.session.is_running() {
    it.session.stop_trial(mishap)
  } else {
    it.session.review(mishap)
  })
}

pub fn restore() { change(it => it.session.review(none)) }

pub fn rest() { change(it => it.session.rest()) }

pub fn end() { change(it => it.session.end()) }

fn change(make_change: fn(edit Visit)) {
  catch_up(now())
  if edit @visit is some(visit) { make_change(edit visit) }
  save()
  if @visit is some(visit) and visit.session.outcome() is not none {
    router.push("?session={visit.id}")
    @visit = none
  }
}

fn save() {
  if @visit is some(visit) and not @is_in_doubt { archive.save(visit) }
}

// In milliseconds, on the clock that events are stamped by.
fn now() -> F64 { window.performance.now() }

// Gives the session the time up to `moment`, with the key as it has been all that while.
fn catch_up(moment: F64) {
  stretch = Stretch { end: moment, is_looking: @is_looking }
  if @is_starting { @waited_through.push(stretch) }
  pass_time(stretch)
}

// A key can be stamped just before the last tick, and then there's no time to give.
fn pass_time(stretch: Stretch) {
  passed = max(0.0, stretch.end - @caught_up_to).floor().to_int() else panic("a time is finite")
  time = Duration.from_ms(passed)
  (was_starting, was_running) = (@is_starting, @is_running)
  @caught_up_to += F64(passed)
  @since_last_trial = if was_running { 0s } else { @since_last_trial + time }
  if edit @visit is some(visit) { visit.session.pass(passed, stretch.is_looking) }
  if was_running and not @is_running {
    @is_in_doubt = @baby is none and not was_starting
    save()
  }

  settle_trial()
}

task keep_time {
  run while @visit is not none

  loop {
    // If this wakes late, keys may be waiting that say what the baby did meanwhile.
    due = now() + F64(tick.ms())
    await sleep(tick)
    catch_up(due)
  }
}

task give_way {
  run while archive.is_taken_over(@visit?.id else "")

  toasts.show(archive.Obstacle.moved.why, kind: :warning)
  @visit = none
}

task watch_keyboard {
  run while @visit is not none

  loop {
    await Window.wait_for(["blur"])
    lose_keyboard()
  }
}
