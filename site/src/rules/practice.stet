// A made-up baby, whose looking falls off with each showing of a picture.
import json { Json }
import random { Rng }
import ./criteria { Criteria, milliseconds }
import ./study { Role }
import ./gaze { Gaze, Look, Milliseconds }

// `first_look` and `steady_look` are in milliseconds. `fading` is the share of a baby's interest
// that's left after each showing, and `fussiness` is the chance of crying in a trial.
pub table Baby | called: Str | nature: Str | first_look: F64 | steady_look: Int | fading: F64
    | fussiness: F64 {
  ada  | "Ada"  | "Calm, and soon bored" | 10_000.0 | 5000 | 0.65 | 0.0
  milo | "Milo" | "Fidgets, and may cry" | 9000.0   | 2000 | 0.7  | 0.2
  noor | "Noor" | "Stares and stares"    | 18_000.0 | 9000 | 0.85 | 0.03
}

const bored_look = 1500.0

// What the baby will really do in one trial.
pub data Script { looks: List<Look>, cries_at: Int? = none }

// `favorite` is the picture that wins the baby back in the test. There's a script for each trial
// that has been started.
pub data Practice { baby: Baby, seed: Int, favorite: Role = :novel, scripts: List<Script> = [] }

pub Practice is Json

// Some real babies prefer the familiar picture, and one in four of these does. Otherwise a long
// look would tell the observer which picture was showing.
pub fn Practice.new(baby: Baby, seed: Int) -> Practice {
  Practice { baby, seed, favorite: if seed % 4 == 3 { :familiar } else { :novel } }
}

// `showings` is how many trials have worn down the baby's interest in the coming picture.
pub fn Practice.plan_trial(edit self, showings: Int, criteria: Criteria) {
  var dice = random.stream(@seed, @scripts.size)
  interest = bored_look + (@baby.first_look - bored_look) * @baby.fading.pow(F64(showings))
  will_cry = not @scripts.is_empty() and dice.chance(@baby.fussiness)
  share = if will_cry { 0.5 } else { 0.85 + 0.3 * dice.float() }
  looks = split_into_looks((interest * share).to_int_clamped(1, 60_000), @baby, criteria, edit dice)
  @scripts.push(Script { cries_at: if will_cry { looks.last()?.end } else { none }, looks })
}

// The glances between these looks are too brief to end the trial.
fn split_into_looks(looking: Int, baby: Baby, criteria: Criteria, edit dice: Rng) -> List<Look> {
  longest_glance = min(1400, milliseconds(criteria.look_away) * 6 / 10)
  var looks = List<Look>(), start = 0, left = looking
  while left > 0 {
    wanted = dice.between(baby.steady_look / 2, baby.steady_look)
    length = if left - wanted < 700 { left } else { wanted }
    looks.push(Look { start, end: start + length })
    start += length + dice.between(longest_glance / 2, longest_glance)
    left -= length
  }

  looks
}

pub table Pose | description: Str {
  looking      | "looking at the screen"
  left         | "looking to the left"
  right        | "looking to the right"
  down         | "looking down"
  crying       | "crying"
}

pub fn Script.pose_at(self, time: Milliseconds) -> Pose {
  if @cries_at is some(moment) and time >= moment { return :crying }
  if @looks.any(look => look.start <= time < look.end) { return :looking }

  // The moment of turning away picks the direction, so it holds for the whole glance.
  turned_at = @looks.last_where(look => look.end <= time)?.end else 0
  [Pose.left, Pose.right, Pose.down][turned_at % 3]
}

// The looks that the baby had time for, in a trial that ended at `end`.
pub fn Script.looks_until(self, end: Milliseconds) -> List<Look> {
  @looks.filter(look => look.start < end).map(look => Look { ..look, end: min(look.end, end) })
}

// For how many milliseconds of a trial the observer's key matched what the baby was doing.
pub fn Script.time_agreed(self, coded: Gaze) -> Int {
  real = @time_looking(0, coded.elapsed)
  caught = coded.looks.sum(look => @time_looking(look.start, look.end))
  coded.elapsed - (real - caught) - (coded.looking_time() - caught)
}

fn Script.time_looking(self, from: Int, to: Int) -> Int {
  @looks.sum(look => max(0, min(look.end, to) - max(look.start, from)))
}
