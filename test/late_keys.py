#!/usr/bin/env python3
"""Presses keys while the page is busy. A page test's clock stands still then, so its keys are never late."""
import itertools
import json
import random
import sys

sys.dont_write_bytecode = True
from chromium import launch
from observing import end_and_read_looking, start_with_popup

# Starts a trial, and then keeps the page busy while the observer presses and lets go at these
# times. The first press is handled at once. The others are stamped as they're made and handled
# afterward, as real ones would be. Gives the stamps.
PLAY_WHILE_BUSY = """async (times, is_pointer, is_timer_first) => {
  const target = document.querySelector(is_pointer ? ".look-pad" : "#console");
  const make = is_down => is_pointer
    ? new PointerEvent(is_down ? "pointerdown" : "pointerup", { pointerId: 1, bubbles: true })
    : new KeyboardEvent(is_down ? "keydown" : "keyup", { key: " ", bubbles: true });
  const yield_to_timers = () => new Promise(resume => setTimeout(resume));

  document.querySelector(".guide .primary").click();
  await yield_to_timers();
  const start = performance.now();
  const events = times.map((time, i) => {
    while (performance.now() < start + time);
    const event = make(i % 2 == 0);
    if (i == 0) target.dispatchEvent(event);
    return event;
  });

  while (performance.now() < events.at(-1).timeStamp + 300);
  if (is_timer_first) await yield_to_timers();
  for (const event of events.slice(1)) target.dispatchEvent(event);
  return events.map(event => event.timeStamp);
}"""


def check_late_keys(browser, times, is_pointer=False, is_timer_first=False, is_real=False):
    """The trial's looking is the time that the key was really down, up to the first long look away."""
    with browser.open() as observer:
        if is_real:
            start_with_popup(observer)
        else:
            observer.click("Ada")
        observer.find(".guide h2", "Ready for trial 1")
        stamps = observer.run(f"({PLAY_WHILE_BUSY})(...{json.dumps([times, is_pointer, is_timer_first])})")
        recorded = end_and_read_looking(observer)

    looks = list(zip(stamps[::2], stamps[1::2]))
    count = next((i for i in range(1, len(looks)) if looks[i][0] - looks[i - 1][1] >= 2000), len(looks))
    expected = sum(end - start for start, end in looks[:count])

    # Each end of a look is rounded to a millisecond.
    assert abs(recorded - expected) <= count + 0.5, f"{times}: {recorded:.0f} ms of looking, not {expected:.0f}"


def main():
    with launch() as browser:
        check_late_keys(browser, [100, 700, 1200, 1800])

        # A look away that's long enough ends the trial, even if the next press is waiting too.
        check_late_keys(browser, [100, 400, 2600, 2900], is_timer_first=True)

        # The picture comes up while the page is busy, so these keys are heard before it is.
        check_late_keys(browser, [900, 1200, 1500, 1700], is_real=True)

        dice = random.Random(1)
        for is_pointer, is_timer_first in itertools.product([False, True], repeat=2):
            times = itertools.accumulate(dice.randint(100, 400) for _ in range(dice.choice([2, 4, 6])))
            check_late_keys(browser, list(times), is_pointer, is_timer_first)


if __name__ == "__main__":
    main()
