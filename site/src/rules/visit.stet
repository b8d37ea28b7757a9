// A visit is a session together with what the observer mustn't know, which is its condition: the
// order of the test pictures, and whether the two are swapped. package.stet says who may ask
// for it, or for anything that would tell it.
import json { Json }
import ./practice { Baby, Pose, Practice, Script }
import ./session { Session }
import ./study { Condition, Picture, Pictures, Role, Study }
import ./trial { Kind, Trial }

pub type Visit {
  pub readonly id: Text,
  pub readonly participant: Text,
  pub readonly started: Moment,
  pub readonly study_name: Text,
  // These are as the study has them, even if they're swapped for this baby.
  pub readonly pictures: Pictures,
  // The number of the sample that it belongs to.
  pub readonly sample: Int? = none,
  pub session: Session,
  practice: Practice? = none,
  is_novel_first: Bool,
  is_swapped: Bool = false,
}
  claim every method {
    @is_novel_first == old @is_novel_first
      and @is_swapped == old @is_swapped
      and @pictures == old @pictures
      and @sample == old @sample
  }

pub Visit is Json

pub fn Visit.new(
  id: Str,
  participant: Str,
  started: Moment,
  study: Study,
  is_novel_first: Bool,
  practice: Practice? = none,
) -> Visit {
  Visit {
    id,
    participant,
    started,
    study_name: study.name,
    pictures: study.pictures,
    session: Session(study.criteria),
    practice,
    is_novel_first,
  }
}

pub fn Visit.in_sample(
  id: Str,
  participant: Str,
  started: Moment,
  study: Study,
  sample: Int,
  condition: Condition,
) -> Visit {
  claim result.sample == sample and result.condition() == condition

  visit = Visit(id, participant, started, study, condition.is_novel_first)
  Visit { ..visit, sample, is_swapped: condition.is_swapped }
}

// This is the secret, so package.stet says who may ask.
pub fn Visit.condition(self) -> Condition {
  claim result.is_swapped == @is_swapped and result.is_novel_first == @is_novel_first

  match (@is_swapped, @is_novel_first) {
    (false, false) => :familiar_first
    (false, true) => :novel_first
    (true, false) => :swapped_familiar_first
    (true, true) => :swapped_novel_first
  }
}

// A copy that has nothing left of its condition, since every such copy is given the same one.
pub fn Visit.masked(self) -> Visit { @given(:familiar_first) }

fn Visit.given(self, condition: Condition) -> Visit {
  Visit { ..self, is_novel_first: condition.is_novel_first, is_swapped: condition.is_swapped }
}

// Whether these are the same in all but their conditions.
pub spec fn are_alike(one: Visit, other: Visit) -> Bool {
  identical(other, one.given(other.condition()))
}

// The test trials alternate between the two pictures.
fn Visit.role_in(self, kind: Kind) -> Role {
  :test(slot) = kind else return :familiar
  if (slot % 2 == 0) == @is_novel_first { :novel } else { :familiar }
}

// Takes the session's next step. If that's a trial, a made-up baby decides what to do in it.
pub fn Visit.go_on(edit self) {
  // A real trial waits for its picture. Practice has none to wait for.
  claim if not old @session.is_running() and @session.is_running() {
    (@session.phase is :starting(_, _)) == (@practice is none)
  }

  if @session.is_running() { return }
  @session.go_on()
  kind = @session.kind_under_way() else return
  showings = @session.trials.count(trial => @is_favorite(trial.kind) == @is_favorite(kind))
  if edit @practice is some(practice) {
    practice.plan_trial(showings, @session.criteria)
    @session.start_clocks()
  }
}

fn Visit.is_favorite(self, kind: Kind) -> Bool {
  kind is :test(_) and @practice?.favorite == @role_in(kind)
}

pub fn Visit.baby(self) -> Baby? { @practice?.baby }

pub fn Visit.script_for(self, trial: Trial) -> Script? { @practice?.scripts.get(trial.number - 1) }

// For what percentage of these trials' time the observer's key matched a made-up baby's eyes.
pub fn Visit.agreement(self, trials: [Trial]) -> F64? {
  var agreed = 0
  for trial in trials { agreed += (try @script_for(trial)).time_agreed(trial.gaze) }
  length = trials.sum(trial => trial.gaze.elapsed)
  if length == 0 { none } else { 100.0 * F64(agreed) / F64(length) }
}

// What a made-up baby is doing. Between trials, they take a while to calm down and turn back.
pub fn Visit.pose(self, since_last_trial: Duration) -> Pose {
  script = @practice?.scripts.last() else return :looking
  if @session.phase is :running(_, gaze) { return script.pose_at(gaze.elapsed) }

  last_pose = script.pose_at(@session.trials.last()?.gaze.elapsed else 0)
  settling_time = if last_pose is :crying { 4s } else { 800ms }
  if since_last_trial < settling_time { last_pose } else { :looking }
}

// What belongs on the baby's screen.
pub type Cue = blank | attention_getter | picture(Picture)

pub Cue is Json

pub fn Visit.cue(self) -> Cue {
  // No picture is ever up at a time when the order could be told.
  claim if result is :picture(_) { @unblind() is none }

  // A real baby may be at the screen, so nothing is put on it for a made-up one.
  claim if @practice is not none { result is :blank }

  // A picture is cued just while a real trial is under way, and it's the one that `unblind` will
  // name.
  claim if @practice is none and @session.phase is :starting(kind, _) | :running(kind, _) {
    is_second = (@role_in(kind) is :novel) != @is_swapped
    result == :picture(if is_second { @pictures.novel } else { @pictures.familiar })
  } else {
    result is not :picture(_)
  }

  if @practice is not none { return :blank }
  if @session.kind_under_way() is some(kind) {
    return :picture(@pictures.under(@condition()).with_role(@role_in(kind)))
  }

  if @session.step() is :trial(_) { :attention_getter } else { :blank }
}

// Which picture each trial showed. Nobody is told until the session has ended.
pub fn Visit.unblind(self) -> List<Role>? {
  claim (result is none) == (@session.phase is not :ended(_))
  claim if result is some(roles) { roles == @session.trials.map(trial => @role_in(trial.kind)) }

  _ = try @session.outcome()
  @session.trials.map(trial => @role_in(trial.kind))
}

// The baby never sees the new picture before the test, and then the two take turns.
pub proof fn pictures_take_turns(visit: Visit, slot: Size, next: Size) {
  require next == slot + 1
  claim visit.role_in(:habituation) is :familiar
  claim visit.role_in(:test(slot)) != visit.role_in(:test(next))
}

// The condition never seeps into the session, which is what the observer's view is drawn from.
// Nothing calls this, and it's here to be proved.
pub fn condition_leaves_no_trace(take visit: Visit, condition: Condition) -> Bool fails nothing {
  claim result

  var other = visit.given(condition)

  visit.go_on()
  other.go_on()
  visit.session == other.session
}

// Any test trial shows the other picture if the order is reversed, so its place gives nothing away.
pub proof fn either_picture_is_possible(visit: Visit, reversed: Visit, slot: Size) {
  require visit.is_novel_first != reversed.is_novel_first
  claim visit.role_in(:test(slot)) != reversed.role_in(:test(slot))
}

// A screen that lacks neither picture has the file for whatever it's told to show.
pub proof fn cued_picture_can_be_drawn(visit: Visit, files: [Text]) {
  require visit.pictures.lacking(files).is_empty()
  claim if visit.cue() is :picture(:own(name)) { files.has(name) }
}
