// The visit that's under way. This feeds it the clock and the observer's key, and shares only the
// parts of it that the observer may see.
import page
import router
import widgets/toasts
import ./clock
import ./handover
import ./keys
import ./samples
import ../rules/practice { Baby, Practice }
import ../rules/sitting { PictureFate, Sitting, Stretch }
import ../rules/study { Study }
import ../rules/trial { ObserverMishap, PageMishap }
import ../rules/visit { Cue, Visit }

var sitting: Sitting? = none
var since_last_trial = 0s

pub live is_under_way = @sitting is not none
pub live session = @sitting?.visit.session
pub live participant = @sitting?.visit.participant else ""
pub live pictures = @sitting?.visit.pictures
pub live is_in_sample = @sitting?.visit.sample is not none
pub live is_running = @session?.is_running() == true
pub live is_in_doubt = @sitting?.is_in_doubt() == true
live is_trial_final = @sitting?.is_trial_final() else true
pub live trial_id = @sitting?.trial_id() else ""
pub live baby = @sitting?.visit.baby()
pub live pose = @sitting?.visit.pose(@since_last_trial)

// This names the picture, so package.stet lets only the line to the baby's screen call it.
pub fn cue() -> Cue { @sitting?.visit.cue() else :blank }

pub fn last_trial_agreement() -> F64? {
  visit = try @sitting?.visit
  visit.agreement([try visit.session.trials.last()])
}

// While a sample is open, a real session has to be started in this tab's turn.
pub fn start(name: Str, study: Study, baby: Baby? = none) {
  if baby is none and samples.open is some(sample) {
    place = samples.draw_place(sample) else return
    return take_up(
      Visit.in_sample(page.uuid(), name, Clock.now(), sample.study, sample.number, place)
    )
  }

  practice = baby.map(chosen => Practice(chosen, Random.below(1 << 30)))
  take_up(Visit(page.uuid(), name, Clock.now(), study, Random.below(2) == 0, practice: practice))
}

pub action resume(id: Text) {
  skip if running

  saved = await handover.take_over(id) catch obstacle {
    toasts.show(obstacle.why, kind: :warning)
    return
  }

  if @sitting is none { take_up(saved) }
}

fn take_up(take visit: Visit) {
  @sitting = Sitting(visit, page.uuid(), clock.now())
  keys.let_go()
  save()
}

// The key is about to move, as of this time.
pub fn end_stretch(time_stamp: F64) {
  catch_up(time_stamp)
  if @is_running { save() }
}

pub fn lose_keyboard() {
  change(it => it.lose_keyboard())
  keys.let_go()
}

pub fn hear_of_picture(trial_id: Str, up_since: Moment, fate: PictureFate) {
  until_up = Stretch { end: clock.reading_at(up_since), is_looking: keys.is_looking }
  follow_trial(it => it.hear_of_picture(trial_id, until_up, fate))
}

// A trial that isn't final yet is lost, even if catching up would have ended it.
pub fn lose_screen(fault: PageMishap) {
  if not @is_trial_final { change(it => it.lose_screen(fault)) }
}

// A press that's made during a trial mustn't start the next, even if that trial is just ending.
pub fn go_on() {
  if @is_trial_final { change(it => it.go_on()) }
}

pub fn exclude(mishap: ObserverMishap) { change(it => it.exclude(mishap)) }

pub fn restore() { change(it => it.restore()) }

pub fn rest() { change(it => it.rest()) }

pub fn end() { change(it => it.end()) }

// Makes a change as of now, and saves it.
fn change(make_change: fn(edit Sitting)) {
  catch_up(clock.now())
  if edit @sitting is some(sitting) { make_change(edit sitting) }
  save()
  if @sitting?.visit is some(visit) and visit.session.outcome() is not none {
    router.push("?session={visit.id}")
    @sitting = none
  }
}

// Time and word of the picture keep coming, so they're only saved when they make a trial final.
fn follow_trial(make_change: fn(edit Sitting)) {
  was_final = @is_trial_final
  if edit @sitting is some(sitting) { make_change(edit sitting) }
  if @is_trial_final and not was_final { save() }
}

// Nothing is saved while a trial is in doubt, so a reload finds that trial cut short.
fn save() {
  if @sitting is some(sitting) and not sitting.is_in_doubt() { handover.save(sitting.visit) }
}

// Gives the session the time up to `moment`, with the key as it has been all that while.
fn catch_up(moment: F64) {
  (stretch, was_running) = (Stretch { end: moment, is_looking: keys.is_looking }, @is_running)
  var passed = 0s
  follow_trial(it => passed = Duration.from_ms(it.pass(stretch)))
  @since_last_trial = if was_running { 0s } else { @since_last_trial + passed }
}

task keep_time {
  run while @is_under_way

  loop { catch_up(await clock.next_tick()) }
}

task give_way {
  run while handover.is_taken_over(@sitting?.visit.id else "")

  toasts.show(handover.Obstacle.moved.why, kind: :warning)
  @sitting = none
}
