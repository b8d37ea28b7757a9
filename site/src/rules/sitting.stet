// A visit as one tab runs it, from when it's started or continued there. This follows each trial's
// picture, and says when the trial is final. Times are the page's clock's, in milliseconds.
import ./trial { ObserverMishap, PageMishap }
import ./visit { Visit }

// A time through which the key didn't move. It begins where the one before it ends.
pub data Stretch { end: F64, is_looking: Bool }

// What the baby's screen says of a trial's picture. It's only taken down once that trial has ended.
pub type PictureFate = still_up | taken_down | went_off(up_for: Size)

// How far the latest trial has got. It only moves down this list, and may skip ahead.
type Status =
  // Word that the picture is up can come late, and the trial is then owed the end of these.
  | awaiting_picture(waited_through: List<Stretch>)
  // The picture can be known to have gone off at a time that the trial's clock hasn't reached.
  | timed(PictureFate)
  // A baby turns away from a screen that has died or gone blank, and that can end the trial before
  // it's noticed. So a trial that has ended waits to hear what became of its picture.
  | in_doubt
  // Only the observer can change it now. A sitting begins here too.
  | final

pub type Sitting { pub readonly visit: Visit, id: Text, caught_up_to: F64, status: Status = :final }
  claim match @status {
    :awaiting_picture(_) => @visit.session.phase is :starting(_, _)
    :timed(_) => @visit.session.phase is :running(_, _)
    :in_doubt => @visit.session.phase is :between and @visit.baby() is none
    :final => not @visit.session.is_running()
  }

// A trial that was under way when the visit was last saved is lost. No two sittings may share an
// id, since a trial that was never saved is run again under the same number.
pub fn Sitting.new(take visit: Visit, id: Str, now: F64) -> Sitting {
  visit.session.stop_trial(:interrupted)
  Sitting { visit, id, caught_up_to: now }
}

pub fn Sitting.is_in_doubt(self) -> Bool { @status is :in_doubt }

pub fn Sitting.is_trial_final(self) -> Bool { @status is :final }

// Tells the latest trial from every other.
pub fn Sitting.trial_id(self) -> Text {
  session = @visit.session
  "{@id}/{session.trials.size + (if session.is_running() { 1 } else { 0 })}"
}

pub fn Sitting.go_on(edit self) {
  if @status is not :final { return }
  @visit.go_on()
  @status = match @visit.session.phase {
    :starting(_, _) => :awaiting_picture([])
    :running(_, _) => :timed(:still_up)
    else => :final
  }
}

pub fn Sitting.rest(edit self) {
  if @status is :final { @visit.session.rest() }
}

pub fn Sitting.end(edit self) {
  if @status is :final { @visit.session.end() }
}

// Gives the session the whole milliseconds up to the stretch's end, and says how many those were.
// A key can be stamped just before the last tick, and then there are none.
pub fn Sitting.pass(edit self, stretch: Stretch) -> Size {
  time = max(0.0, stretch.end - @caught_up_to).floor().to_int() else panic("a time is finite")
  @caught_up_to += F64(time)
  @visit.session.pass(time, stretch.is_looking)
  if edit @status is :awaiting_picture(waited_through) {
    waited_through.push(stretch)
    if not @visit.session.is_running() { @status = :final }
  } else if @status is :timed(fate) {
    @status = apply_fate(edit @visit, fate)
  }

  time
}

// The baby's screen says when a trial's picture came up, and what has become of it. `until_up` ends
// at that moment, however long ago it was.
pub fn Sitting.hear_of_picture(edit self, trial_id: Str, until_up: Stretch, fate: PictureFate) {
  if trial_id != @trial_id() { return }
  if @status is :awaiting_picture(_) { @start_clocks(until_up, fate) }
  if @status is :timed(_) | :in_doubt { @status = apply_fate(edit @visit, fate) }
}

fn Sitting.start_clocks(edit self, until_up: Stretch, fate: PictureFate) {
  _ = @pass(until_up)
  :awaiting_picture(waited_through) = copy @status else return
  @visit.session.start_clocks()
  @status = :timed(fate)
  @caught_up_to = until_up.end
  for stretch in waited_through { _ = @pass(stretch) }
}

// Excludes a timed trial if it has outlasted its picture, and gives its status. A made-up baby has
// no screen to hear from.
fn apply_fate(edit visit: Visit, fate: PictureFate) -> Status {
  if fate is :went_off(up_for) { visit.session.hear_of_blank(up_for) }
  if visit.session.is_running() { return :timed(fate) }
  if fate is :still_up and visit.baby() is none { :in_doubt } else { :final }
}

// Excludes the running trial, or else the one that has just ended.
pub fn Sitting.exclude(edit self, mishap: ObserverMishap) {
  if not @visit.session.is_running() { return @visit.session.review(mishap) }
  @visit.session.stop_trial(mishap)
  @status = :final
}

pub fn Sitting.restore(edit self) { @visit.session.review(none) }

// A key that's let go in another window is never reported, so a running trial can't be trusted.
pub fn Sitting.lose_keyboard(edit self) {
  if not @visit.session.is_running() { return }
  @visit.session.stop_trial(:lost_focus)
  @status = :final
}

// Excludes the latest trial, which the baby may not have seen.
pub fn Sitting.lose_screen(edit self, fault: PageMishap) {
  if @visit.session.is_running() {
    @visit.session.stop_trial(fault)
  } else {
    @visit.session.lose_open_trial(fault)
  }

  @status = :final
}
