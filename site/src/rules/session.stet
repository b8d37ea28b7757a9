// One baby's session, from the first trial to the last. This is all that the observer's view is
// given, so it has nothing in it about which picture any trial shows.
import json { Json }
import ./criteria { Criteria, milliseconds }
import ./gaze { Ending, Gaze }
import ./habituation { is_at_limit, is_time_to_switch, windows }
import ./trial { Exclusion, Kind, Mishap, ObserverMishap, PageMishap, Trial, judge }

pub table BreakCause | label: Str {
  asked              | "Taken by the observer"
  fussy              | "Called for fussiness"
  exclusions         | "Called for excluded trials"
}

pub data Break { after_trial: Size, cause: BreakCause }

pub table Outcome  | label: Str {
  completed        | "Completed"
  never_habituated | "Stopped at the trial limit"
  out_of_breaks    | "Stopped with no breaks left"
  ended_early      | "Ended early"
}

// How many milliseconds the baby's screen has to put a trial's picture up.
const picture_deadline = 3000

pub type Step = trial(Kind) | rest(BreakCause) | finish(Outcome)

// A trial is `starting` until its picture is up, and has no clocks until then.
pub type Phase =
  | between
  | starting(Kind, waited: Size)
  | running(Kind, Gaze)
  | resting
  | ended(Outcome)

pub type Session {
  pub readonly criteria: Criteria,
  pub readonly trials: List<Trial> = [],
  pub readonly breaks: List<Break> = [],
  pub readonly phase: Phase = :between,
  // The number of the latest trial that was marked fussy, and then lost to a fault of the screen.
  lost_while_fussy: Size = 0,
}
  claim if @lost_while_fussy > 0 {
    @trials.get(@lost_while_fussy - 1) is some(lost) and lost.is_spoiled()
  }
  claim every i in 0..@trials.size { @trials[i].number == i + 1 }
  // A trial is a test exactly when the trials before it call for the switch.
  claim every i in 0..@trials.size {
    (@trials[i].kind is :test(_)) == is_time_to_switch(@trials[..i], @criteria)
  }
  claim if @phase is :starting(kind, _) | :running(kind, _) {
    (kind is :test(_)) == is_time_to_switch(@trials, @criteria)
  }
  // A trial that was cut short, or had too little looking, is never kept.
  claim every trial in @trials {
    if trial.exclusion is none {
      trial.ending != :stopped
        and trial.gaze.looking_time() >= milliseconds(@criteria.least_looking)
    }
  }
  // The pictures are told once a session has ended, so nothing can change it after that.
  claim every method {
    if old @phase is :ended(_) { identical(self, old self) }
  }
  claim every method {
    @criteria == old @criteria and keeps_record(old @trials, @trials)
  }
  // Nobody can bring back a trial whose picture the baby may not have seen.
  claim every method {
    if old @trials.last() is some(last)
        and last.exclusion is some(:mishap(:lost_screen | :lost_picture | :blank_screen)) {
      @trials[..old @trials.size] == old @trials
    }
  }
  // A trial's kind picks its picture, so it's recorded as the kind that it began as.
  claim every method {
    if old @kind_under_way() is some(kind) {
      if @kind_under_way() is some(still) {
        still == kind
      } else {
        @trials.get(old @trials.size)?.kind == kind
      }
    }
  }
  // No time before the picture is up ever counts. Every trial waits for it, and whether that ends
  // in the picture or an exclusion, the trial has no looking and no time away.
  claim every method {
    if old @phase is not :running(_, _) {
      (if @phase is :running(_, gaze) { old @phase is :starting(_, _) and gaze == Gaze() })
        and every trial in @trials[old @trials.size..] {
          trial.gaze == Gaze() and trial.is_spoiled()
        }
    }
  }

// No trial is lost, and all that can change is whether the last one is excluded.
spec fn keeps_record(before: [Trial], after: [Trial]) -> Bool {
  before.size <= after.size and every i in 0..before.size {
    after[i] == Trial { ..before[i], exclusion: after[i].exclusion }
      and (i == before.size - 1 or after[i].exclusion == before[i].exclusion)
  }
}

pub Session is Json

pub fn Session.new(criteria: Criteria) -> Session { Session { criteria } }

pub fn Session.kind_under_way(self) -> Kind? {
  if @phase is :starting(kind, _) | :running(kind, _) { kind } else { none }
}

// Whether a trial is under way, even if it's still waiting for its picture.
pub fn Session.is_running(self) -> Bool { @kind_under_way() is not none }

pub fn Session.gaze_so_far(self) -> Gaze {
  if @phase is :running(_, gaze) { gaze } else { Gaze() }
}

pub fn Session.outcome(self) -> Outcome? {
  if @phase is :ended(outcome) { outcome } else { none }
}

pub fn Session.tests_kept(self) -> Size {
  @trials.count(trial => trial.kind is :test(_) and trial.is_kept())
}

// What the observer should do now. It's worked out afresh each time, so excluding the last trial
// also takes back whatever that trial had led to.
pub fn Session.step(self) -> Step {
  claim if result is :trial(kind) {
    if kind is :test(slot) {
      slot == @tests_kept() and slot < 2 * @criteria.test_pairs
    } else {
      not is_at_limit(@trials, @criteria)
    }
  }

  // A fussy baby is never given another trial without a break.
  claim if result is :trial(_) and @trials.last()?.exclusion is some(:mishap(:fussy)) {
    any taken in @breaks { taken.after_trial >= @trials.size }
  }

  if @phase is :ended(outcome) { return :finish(outcome) }
  if @phase is :resting { return :rest(:asked) }
  if @tests_kept() >= 2 * @criteria.test_pairs { return :finish(:completed) }

  is_testing = is_time_to_switch(@trials, @criteria)
  if not is_testing and is_at_limit(@trials, @criteria) { return :finish(:never_habituated) }
  if @cause_for_break() is some(cause) {
    return if @breaks_left() > 0 { :rest(cause) } else { :finish(:out_of_breaks) }
  }

  :trial(if is_testing { :test(@tests_kept()) } else { :habituation })
}

spec fn Session.calls_for_break(self) -> Bool { @step() is :rest(_) | :finish(:out_of_breaks) }

// Breaks that the observer chooses to take aren't limited.
pub fn Session.breaks_left(self) -> Int {
  @criteria.most_breaks - @breaks.count(taken => taken.cause != :asked)
}

fn Session.cause_for_break(self) -> BreakCause? {
  last_break = @breaks.last()?.after_trial else 0
  last = try @trials.last()
  if last.number <= last_break { return none }
  if last.exclusion is some(:mishap(:fussy)) or last.number == @lost_while_fussy { return :fussy }
  if last.is_fault_of_page() { return none }

  last_kept = @trials.last_where(trial => trial.is_kept())?.number else 0
  excluded_in_a_row =
    @trials[max(last_kept, last_break)..].count(trial => not trial.is_fault_of_page())
  if excluded_in_a_row >= @criteria.exclusions_for_break { :exclusions } else { none }
}

// Takes the step that's due, which starts a trial, ends a break or finishes the session.
pub fn Session.go_on(edit self) {
  claim @trials == old @trials
  claim @is_running() == (old @is_running() or old @step() is :trial(_))
  claim if not old @is_running() and old @step() is :trial(kind) { @phase == :starting(kind, 0) }

  if @is_running() { return }
  match @step() {
    :trial(kind) => @phase = :starting(kind, 0)
    :rest(cause) => {
      @breaks.push(Break { after_trial: @trials.size, cause })
      @phase = :between
    }
    :finish(outcome) => @phase = :ended(outcome)
  }
}

// This is called for the moment at which the trial's picture is up.
pub fn Session.start_clocks(edit self) {
  claim if old @phase is :starting(kind, _) {
    @phase == :running(kind, Gaze()) and @trials == old @trials
  } else {
    identical(self, old self)
  }

  if @phase is :starting(kind, _) { @phase = :running(kind, Gaze()) }
}

pub fn Session.pass(edit self, time: Size, is_looking: Bool) {
  claim if not old @is_running() { identical(self, old self) }

  // A trial waits 3 s for its picture, and is then the screen's fault, which costs no break.
  claim if old @phase is :starting(_, waited) {
    if waited + time < 3000 {
      @phase is :starting(_, so_far) and so_far == waited + time and @trials == old @trials
    } else {
      not @is_running()
        and @trials.last()?.exclusion == :mishap(:late_picture)
        and not @calls_for_break()
    }
  }

  // The trial's record gains just the time that was spent looking, whether or not it ends now.
  claim if old @phase is :running(_, before) {
    @trials.size == old @trials.size + (if @is_running() { 0 } else { 1 })
      and @latest_gaze() is some(after)
      and after.looking_time() - before.looking_time()
        == (if is_looking { after.elapsed - before.elapsed } else { 0 })
  }

  // It's given all the time that has passed, unless it ends sooner.
  claim if old @phase is :running(_, before) and @latest_gaze() is some(after) {
    if @is_running() {
      after.elapsed == before.elapsed + time
    } else {
      after.elapsed <= before.elapsed + time
    }
  }

  // A trial that runs its course with enough looking is kept.
  claim every trial in @trials[old @trials.size..] {
    trial.is_kept() == (trial.gaze.looking_time() >= milliseconds(@criteria.least_looking))
  }

  if @phase is :starting(kind, waited) {
    if waited + time >= picture_deadline { return @stop_trial(:late_picture) }
    @phase = :starting(kind, waited + time)
    return
  }

  :running(kind, so_far) = @phase else return
  var gaze = so_far
  ending = gaze.pass(time, is_looking, @criteria) else {
    @phase = :running(kind, gaze)
    return
  }

  exclusion = judge(gaze, @criteria)
  @trials.push(Trial { number: @trials.size + 1, kind, gaze, ending, exclusion })
  @phase = :between
}

spec fn Session.latest_gaze(self) -> Gaze? {
  if @phase is :running(_, gaze) { gaze } else { @trials.last()?.gaze }
}

// Cuts the running trial short, and excludes it.
pub fn Session.stop_trial(edit self, mishap: Mishap) {
  claim not @is_running()
  claim if old @is_running() {
    @trials.size == old @trials.size + 1 and @trials.last()?.exclusion == :mishap(mishap)
  } else {
    identical(self, old self)
  }

  // The page's own faults never cost a baby a break.
  claim if mishap is :lost_screen | :lost_picture | :late_picture | :blank_screen
      or mishap is :lost_focus | :interrupted {
    @breaks == old @breaks and (if old @is_running() { not @calls_for_break() })
  }

  kind = @kind_under_way() else return
  gaze = @gaze_so_far()
  exclusion = Exclusion.mishap(mishap)
  @trials.push(Trial { number: @trials.size + 1, kind, gaze, ending: :stopped, exclusion })
  @phase = :between
}

// The last trial, for as long as the observer may still change their mind about it.
pub fn Session.open_trial(self) -> Trial? {
  // A kept trial can always be excluded, until the session moves on.
  claim if @phase is :between and @trials.last() is some(latest) and latest.exclusion is none {
    result == latest or @breaks.any(taken => taken.after_trial == @trials.size)
  }

  if @phase is not :between { return none }
  last = try @trials.last()
  if last.is_spoiled() or @breaks.last()?.after_trial == last.number { none } else { last }
}

// The observer excludes the open trial or, given none, takes that back.
pub fn Session.review(edit self, mishap: ObserverMishap?) {
  claim if old @open_trial() is none {
    identical(self, old self)
  } else if mishap is some(given) {
    @trials.last()?.exclusion == :mishap(given)
  }

  last = @open_trial() else return
  exclusion: Exclusion? = if mishap is some(given) {
    :mishap(given)
  } else {
    judge(last.gaze, @criteria)
  }

  @trials[@trials.size - 1] = Trial { ..last, exclusion }
}

// The page excludes the open trial for good, for a fault that it only heard of after that ended.
pub fn Session.lose_open_trial(edit self, fault: PageMishap) {
  claim if old @open_trial() is none {
    identical(self, old self)
  } else {
    @trials.last()?.exclusion == :mishap(fault)
  }

  // A fault of the screen doesn't calm a baby, so a fussy one's break stands, and for that cause.
  // It never costs any other baby a break.
  claim if old @open_trial() is some(open) {
    @breaks == old @breaks
      and (if open.exclusion is some(:mishap(:fussy)) {
        @step() == old @step()
      } else {
        not @calls_for_break()
      })
  }

  last = @open_trial() else return
  if last.exclusion is some(:mishap(:fussy)) { @lost_while_fussy = last.number }
  @trials[@trials.size - 1] = Trial { ..last, exclusion: :mishap(fault) }
}

// The latest trial's picture went off once it had been up for this long. Word of that can come
// before the trial's clock has got there, or after the trial has ended.
pub fn Session.hear_of_blank(edit self, up_for: Size) {
  // A trial that outlasted its picture is excluded for good, and no other is touched.
  spec is_open = old @phase is :running(_, _) or old @open_trial() is not none
  claim if is_open and old @latest_gaze() is some(gaze) and gaze.elapsed > up_for {
    not @is_running()
      and @trials.last() is some(last)
      and last.exclusion == :mishap(:blank_screen)
      and @open_trial() is none
  } else {
    identical(self, old self)
  }

  if @gaze_so_far().elapsed > up_for {
    @stop_trial(:blank_screen)
  } else if @open_trial() is some(open) and open.gaze.elapsed > up_for {
    @lose_open_trial(:blank_screen)
  }
}

pub fn Session.can_rest(self) -> Bool { @phase is :between and @step() is :trial(_) }

pub fn Session.rest(edit self) {
  if @can_rest() { @phase = :resting }
}

// A running trial has to end or be stopped first, so that it has a row in the table.
pub fn Session.end(edit self) {
  if @is_running() { return }
  @phase = :ended(if @step() is :finish(outcome) { outcome } else { :ended_early })
}

pub proof fn windows_never_overlap(session: Session) {
  spec found = windows(session.trials, session.criteria)
  claim every early in found.baseline {
    every late in found.recent { early.number < late.number }
  }
}
