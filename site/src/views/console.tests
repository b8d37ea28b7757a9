import test_tabs { css, wait }
import ../observing {
  end_session, headline, look, run_trial, start_practice, start_session, text_of, verdict,
}

with test_tabs

test "a glance away isn't counted, and a longer look away ends the trial" {
  tab = start_session()
  tab.press("enter")
  look(tab, 3s)
  wait(1500ms)
  look(tab, 2s)
  wait(1050ms)
  expect text_of(tab, ".clocks dd") == "5.0 s | 1.0 s of 2.0 s | 7.5 s of 20.0 s"
  expect tab.attribute(css(".look-strip .look:last-child"), "x") == "4500"
  expect tab.attribute(css(".look-strip .look:last-child"), "width") == "2000"
  wait(1s)
  expect headline(tab) == "Ready for trial 2"
  expect verdict(tab) == "Trial 1 had 5.0 s of looking."
}

test "a glance that's briefer than the clock's tick isn't counted either" {
  tab = start_practice()
  tab.press("enter")
  for _ in 0..4 {
    look(tab, 303ms)
    wait(7ms)
  }

  wait(2100ms)
  end_session(tab)
  expect text_of(tab, "tbody tr:has(.looks)")
    == "1 Habituation Bullseye 1.212 3.233 Looked away Counted"
}

test "a key that's already down counts from the start of the trial, and repeats change nothing" {
  tab = start_session()
  tab.key_down("space")
  wait(3s)
  tab.key_down("enter")
  wait(2s)
  tab.key_repeat("space")
  tab.key_up("space")
  wait(3s)
  tab.key_repeat("enter")
  expect headline(tab) == "Ready for trial 2" and verdict(tab) == "Trial 1 had 2.0 s of looking."
}

test "the switch comes when looking has halved, and excluding that trial takes it back" {
  set_time_limit(120s)
  tab = start_session()
  for looking in [5s, 4s, 3s, 2s, 2s] { run_trial(tab, looking) }
  expect headline(tab) == "Ready for trial 6"
  run_trial(tab, 1900ms)
  expect headline(tab) == "Time for the test pictures"
  tab.click("Caregiver")
  expect headline(tab) == "Ready for trial 7"
  expect verdict(tab) == "Trial 6 is excluded. Caregiver interfered."
  tab.press("u")
  tab.press("enter")
  expect headline(tab) == "Trial 7 · Test 1"
}

test "two excluded trials call a break, and a double click only ends that break" {
  tab = start_session()
  run_trial(tab, 500ms)
  expect verdict(tab) == "Trial 1 is excluded. Looked for less than 1.0 s."
  tab.press("enter")
  wait(8100ms)
  expect verdict(tab) == "Trial 2 is excluded. Never looked."
  expect headline(tab) == "Time for a break"
  tab.double_click(css(".guide .primary"))
  expect headline(tab) == "Ready for trial 3"
}

test "the keys keep their jobs after a button has been clicked" {
  tab = start_session()
  run_trial(tab, 2s)
  tab.click("Distraction")
  run_trial(tab, 3s)
  expect verdict(tab) == "Trial 2 had 3.0 s of looking."
}

test "a fussy trial stops at once, and can't be brought back" {
  tab = start_session()
  tab.press("enter")
  look(tab, 2s)
  tab.press("f")
  tab.press("u")
  expect headline(tab) == "Time for a break"
    and verdict(tab) == "Trial 1 is excluded. Baby was fussy."
}

test "a finger can hold the pad, and a touch that's interrupted lets go" {
  tab = start_session()
  tab.click("Start trial 1")
  tab.finger_down("Baby is looking", 20.0, 20.0)
  wait(2s)
  tab.cancel_touch()
  wait(3s)
  expect verdict(tab) == "Trial 1 had 2.0 s of looking."
}

test "ending asks first, and a key that's let go meanwhile doesn't stick" {
  tab = start_session()
  tab.key_down("space")
  expect text_of(tab, ".look-pad strong") == "Looking"
  tab.click("End session")
  tab.click("Keep going")
  expect text_of(tab, ".look-pad strong") == "Not looking"
  tab.press("enter")
  expect headline(tab) == "Trial 1 · Habituation" and tab.is_disabled("End session")
}

test "an observer who follows the made-up baby's eyes reaches the test pictures" {
  set_time_limit(120s)
  tab = start_practice()
  for _ in 0..6 {
    wait(1s)
    tab.press("enter")
    var is_held = false
    while headline(tab).starts_with("Trial") {
      is_looking = tab.name_of(css(".baby")) == "Ada is looking at the screen"
      if is_looking and not is_held { tab.key_down("space") }
      if is_held and not is_looking { tab.key_up("space") }
      is_held = is_looking
      wait(250ms)
    }
  }

  expect headline(tab) == "Time for the test pictures"
}

test "practice is scored trial by trial, and over the whole session" {
  tab = start_practice()

  // Ada's first look always outlasts these trials, so the key is right only while it's down.
  for (missed, held, score) in [(500ms, 1500ms, "75%"), (400ms, 100ms, "20%")] {
    tab.press("enter")
    wait(missed)
    look(tab, held)
    tab.press("m")
    expect tab.has_text(css(".coaching"), "Ada's eyes {score} of the time")
  }

  end_session(tab)
  expect text_of(tab, ".figures dd").ends_with("2 of 2 | 64%")
  expect tab.count(css(".look-strip.real")) == 2
}

test "the beep is remembered, and leaves the keys working" {
  tab = start_practice()
  tab.click("Beep after trials")
  run_trial(tab, 2s)
  expect verdict(tab) == "Trial 1 had 2.0 s of looking."
  tab.reload()
  tab.click("Continue Ada (practice)")
  expect tab.attribute("Beep after trials", "aria-pressed") == "true"
}

test "the keys still work after a click in the margin" {
  tab = start_practice()
  tab.resize(1800, 800)
  tab.point_at(css("html"), 5.0, 5.0)
  tab.pointer_down()
  tab.pointer_up()
  run_trial(tab, 2960ms)
  expect verdict(tab) == "Trial 1 had 2.9 s of looking." and text_of(tab, ".bar") == "2.9"
}

test "a second finger can start the trial while the first holds the pad" {
  tab = start_practice()
  tab.finger_down("Baby is looking", 20.0, 20.0)
  tab.finger_down("Start trial 1", 10.0, 10.0, finger: 2)
  tab.finger_up(finger: 2)
  wait(2s)
  tab.finger_up()
  wait(3s)
  expect verdict(tab) == "Trial 1 had 2.0 s of looking."
}

test "leaving the observer's window excludes the trial, and lets go of the key" {
  tab = start_practice()
  tab.press("enter")
  tab.key_down("space")
  wait(2s)
  tab.hide()
  tab.show()
  expect verdict(tab) == "Trial 1 is excluded. Observer's window lost the keyboard."
  expect text_of(tab, ".look-pad strong") == "Not looking"
}

type Holder = nothing | space | mouse | finger

test "a tap does one thing, whatever is saying that the baby looks" {
  set_time_limit(120s)
  tab = start_practice()
  tab.press("b")
  match each(Holder.all) {
    :nothing => {}
    :space => tab.key_down("space")
    :mouse => {
      tab.point_at("Baby is looking", 20.0, 20.0)
      tab.pointer_down()
    }
    :finger => tab.finger_down("Baby is looking", 20.0, 20.0)
  }

  tab.finger_down("End the break", 10.0, 10.0, finger: 2)
  tab.finger_up(finger: 2)
  expect headline(tab) == "Ready for trial 1"
}
