import ./criteria { AtLimit, Baseline, Stride }
import ./playing { run_trial, session_with }

const short = Criteria { window: 1, most_trials: 3, test_pairs: 1, most_breaks: 1 }

test "a session goes from habituation to the tests, and then waits to be finished" {
  var session = session_with(short, [8000, 4000])
  expect session.step() == :trial(:test(0))
  run_trial(edit session, 9000)
  expect session.step() == :trial(:test(1))
  run_trial(edit session, 2000)
  expect session.step() == :finish(:completed) and session.outcome() is none
  session.go_on()
  expect session.outcome() == :completed
}

test "an excluded test trial is run again" {
  expect session_with(short, [8000, 4000, 9000, 999]).step() == :trial(:test(1))
}

test "excluding the trial that called for the switch takes the switch back" {
  var session = session_with(short, [8000, 4000])
  session.review(:caregiver)
  expect session.step() == :trial(:habituation)
  session.review(none)
  expect session.step() == :trial(:test(0))
}

test "a trial that was stopped or too short can't be restored" {
  var session = session_with(short, [500])
  session.review(none)
  session.go_on()
  session.start_clocks()
  session.pass(5000, true)
  session.stop_trial(:distraction)
  session.review(none)
  expect session.trials.map(it => it.exclusion) == [:too_little_looking, :mishap(:distraction)]
}

test "a picture has just under 3 s to come, and the wait is no part of the trial" {
  var session = Session(short)
  for waited in [2999, 3000] {
    session.go_on()
    session.pass(waited - 1000, true)
    session.pass(1000, false)
    session.start_clocks()
    session.pass(1500, true)
    session.pass(300_000, false)
  }

  session.review(none)
  expect session.trials.map(it => (it.gaze.looking_time(), it.gaze.elapsed))
    == [(1500, 3500), (0, 0)]
  expect session.trials.map(it => it.exclusion) == [none, :mishap(:late_picture)]
}

test "a trial is kept if its picture lasted to its very end" {
  var session = session_with(short, [4000])
  session.hear_of_blank(6000)
  expect session.trials[0].is_kept()
  session.hear_of_blank(5999)
  session.review(none)
  expect session.trials[0].exclusion == :mishap(:blank_screen)
}

test "exclusions in a row call a break, and end the session once the breaks are used up" {
  var session = session_with(short, [0, 8000, 0])
  expect session.step() == :trial(:habituation)
  run_trial(edit session, 500)
  expect session.step() == :rest(:exclusions)
  session.go_on()
  run_trial(edit session, 0)
  expect session.step() == :trial(:habituation)
  run_trial(edit session, 0)
  expect session.step() == :finish(:out_of_breaks)
}

test "one fussy trial calls a break, and the observer's own breaks are free" {
  var session = session_with(short, [8000])
  session.rest()
  expect session.step() == :rest(:asked)
  session.go_on()
  run_trial(edit session, 8000)
  session.review(:fussy)
  expect session.step() == :rest(:fussy)
}

test "a baby who never loses interest goes on or stops, as the study says" {
  expect session_with(short, [8000; 3]).step() == :trial(:test(0))
  strict = Criteria { ..short, at_limit: :stop }
  expect session_with(strict, [8000; 3]).step() == :finish(:never_habituated)
  expect session_with(strict, [8000, 8000, 4000]).step() == :trial(:test(0))
}

type Move =
  | go_on
  | start_clocks
  | pass(u16, Bool)
  | stop(Mishap)
  | review(ObserverMishap?)
  | lose(PageMishap)
  | rest
  | end

test "any session reads back as it was saved, and an ended one never changes" (moves: List<Move>) {
  var session = Session(short)
  for move in moves {
    before = copy session
    match move {
      :go_on => session.go_on()
      :start_clocks => session.start_clocks()
      :pass(time, is_looking) => session.pass(time, is_looking)
      :stop(mishap) => session.stop_trial(mishap)
      :review(mishap) => session.review(mishap)
      :lose(fault) => session.lose_open_trial(fault)
      :rest => session.rest()
      :end => session.end()
    }

    if before.outcome() is not none { expect session == before }
  }

  expect json.try_decode<Session>(json.encode(session)) == session
}

// The model has only the whole seconds of the trials that count.
fn model_switches(times: [Int], criteria: Criteria) -> Bool {
  size = criteria.window
  if times.size >= criteria.most_trials { return true }
  if times.size < size { return false }
  sums = List.filled_by(times.size - size + 1, i => times[i..i + size].sum())
  base = if criteria.baseline is :first { 0 } else { sums.find(sums.max() else 0) else 0 }
  distance = sums.size - 1 - base
  if distance < size or (criteria.stride is :blocks and distance % size != 0) { return false }
  sums[sums.size - 1] * 4 <= sums[base] * 3
}

type SmallWindow = Int where 1 <= it <= 3
type WholeSeconds = Int where 0 <= it <= 15

test "the switch comes when a plain model says" (
  times: List<WholeSeconds>,
  window: SmallWindow,
  baseline: Baseline,
  stride: Stride,
) {
  criteria = Criteria { window, baseline, stride, percent: 75, most_trials: 10, most_breaks: 9 }
  var session = Session(criteria), kept = List<Int>()
  for seconds in times {
    run_trial(edit session, seconds * 1000)
    if session.step() is :rest(_) { session.go_on() }
    if seconds > 0 { kept.push(seconds) }
    expect (session.step() == :trial(:test(0))) == model_switches(kept, criteria)
    if session.step() != :trial(:habituation) { return }
  }
}

type Fault = screen | picture | late_picture | blank | keyboard | closed_page

type Event =
  | kept
  | no_look
  | caregiver
  | fussy
  | fault(Fault)
  | no_look_then_silence
  | fussy_then_silence
  | no_look_then_blank
  | fussy_then_blank

fn play(edit session: Session, event: Event) {
  match event {
    :kept | :caregiver | :fussy | :fussy_then_silence | :fussy_then_blank =>
      run_trial(edit session, 8000)
    :no_look | :no_look_then_silence | :no_look_then_blank => run_trial(edit session, 0)
    :fault(fault) => {
      session.go_on()
      match fault {
        :screen => session.stop_trial(:lost_screen)
        :picture => session.stop_trial(:lost_picture)
        :late_picture => session.pass(3000, false)
        :blank => {
          session.start_clocks()
          session.pass(4000, true)
          session.hear_of_blank(3000)
        }
        :keyboard => session.stop_trial(:lost_focus)
        :closed_page => session.stop_trial(:interrupted)
      }
    }
  }

  if event is :caregiver { session.review(:caregiver) }
  if event is :fussy | :fussy_then_silence | :fussy_then_blank { session.review(:fussy) }
  if event is :no_look_then_silence | :fussy_then_silence { session.lose_open_trial(:lost_screen) }
  if event is :no_look_then_blank | :fussy_then_blank { session.hear_of_blank(3000) }
}

test "breaks come when a plain model says, which ignores the page's faults" (
  events: List<Event>,
  exclusions_for_break: SmallWindow,
) {
  var session = Session(Criteria { exclusions_for_break, most_trials: 40, most_breaks: 3 })
  var in_a_row = 0, breaks = 0
  for event in events[..min(events.size, 39)] {
    play(edit session, event)
    if event is :kept { in_a_row = 0 }
    if event is :no_look | :caregiver { in_a_row += 1 }
    is_fussy = event is :fussy | :fussy_then_silence | :fussy_then_blank
    if not is_fussy and in_a_row < exclusions_for_break {
      expect session.step() == :trial(:habituation)
    } else if breaks == 3 {
      expect session.step() == :finish(:out_of_breaks)
      return
    } else {
      expect session.step() == :rest(if is_fussy { :fussy } else { :exclusions })
      session.go_on()
      in_a_row = 0
      breaks += 1
    }
  }
}
