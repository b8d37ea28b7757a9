#!/usr/bin/env python3
"""Stalls the observer's window or the baby's screen during a trial, which a page test can't do."""
import sys

sys.dont_write_bytecode = True
from chromium import launch
from observing import NOTE_HEADINGS, end_and_read_looking, start_with_popup

BLANK = "Baby's screen went blank during the trial"

# Starts a trial with Space held. The window stalls, and Space is let go, at these times after the
# picture is up. A release during the stall is handled afterward, as a real one would be.
PLAY = """async (stall_start, stall_end, release_at) => {
  const target = document.querySelector("#console");
  const make = type => new KeyboardEvent(type, { key: " ", bubbles: true });
  const sleep = time => new Promise(resume => setTimeout(resume, time));

  target.dispatchEvent(make("keydown"));
  document.querySelector(".guide .primary").click();
  while (!document.querySelector(".guide h2").textContent.includes("·")) await sleep(1);
  const start = performance.now();
  const elapsed = () => performance.now() - start;
  let release;
  if (release_at < stall_start) {
    await sleep(release_at);
    target.dispatchEvent(make("keyup"));
  }

  await sleep(stall_start - elapsed());
  while (elapsed() < stall_end) if (elapsed() >= release_at) release ??= make("keyup");
  if (!release) await sleep(release_at - elapsed());
  target.dispatchEvent(release ?? make("keyup"));
  return (release?.timeStamp ?? performance.now()) - start;
}"""


def play(observer, number, stall, release_at):
    """Gives what the observer is told once the trial is settled, and when Space was really let go."""
    observer.find("button:enabled", f"Start trial {number}")
    released = observer.run(f"({PLAY})({stall[0]}, {stall[1]}, {release_at})")
    observer.find("button:enabled", "End session")
    return observer.text(".verdict p"), released


def check_picture_goes_off(browser):
    with browser.open() as observer:
        start_with_popup(observer)
        for number in [1, 2]:
            verdict, _ = play(observer, number, stall=(1000, 7000), release_at=8000)
            assert verdict == f"Trial {number} is excluded. {BLANK}.", verdict
            observer.call("Input.dispatchKeyEvent", type="keyDown", key="u")
            assert observer.text(".verdict p") == verdict, "U brought it back"

        observer.find(".guide h2", "Ready for trial 3")
        assert observer.text(".stage") == "Habituation: 0 counted, of 14 at most"
        end_and_read_looking(observer)
        rows = observer.texts(".trials tbody tr:has(.looks)")
        assert [row.split("Excluded: ")[-1] for row in rows] == [BLANK, BLANK], rows


def check_picture_stays_up(browser):
    with browser.open() as observer:
        start_with_popup(observer)
        verdict, released = play(observer, 1, stall=(1000, 3000), release_at=4000)
        assert verdict.startswith("Trial 1 had"), verdict

        # The picture is up a moment before the observer's view says so, and a busy machine adds to that.
        looking = end_and_read_looking(observer)
        assert released - 5 <= looking <= released + 300, f"{looking} ms of looking, with Space held for {released}"


def check_ending_in_a_stall(browser):
    """The picture goes off 2.5 to 3 s into a stall, and that only matters if the trial ends later."""
    with browser.open() as observer:
        start_with_popup(observer)
        verdict, _ = play(observer, 1, stall=(2000, 6000), release_at=1200)
        assert verdict.startswith("Trial 1 had"), verdict
        verdict, _ = play(observer, 2, stall=(200, 6000), release_at=2500)
        assert verdict == f"Trial 2 is excluded. {BLANK}.", verdict


# Freezes the baby's screen between getting a picture and drawing it. Notes when that ends, and the
# frames that follow.
FREEZE_AT_PICTURE = """time => new MutationObserver((_, observer) => {
  if (!document.querySelector(".picture")) return;
  observer.disconnect();
  const end = Date.now() + time;
  while (Date.now() < end);
  window.frames_at = [];
  const note_frame = () => frames_at.push(Date.now()) < 6 && requestAnimationFrame(note_frame);
  requestAnimationFrame(note_frame);
}).observe(document, { subtree: true, childList: true })"""

# Starts a trial with Space held for this long, and gives when it was let go.
START_AND_HOLD = """async time => {
  const send = type => {
    document.querySelector("#console").dispatchEvent(new KeyboardEvent(type, { key: " ", bubbles: true }));
    return Date.now();
  };

  send("keydown");
  document.querySelector(".guide .primary").click();
  await new Promise(resume => setTimeout(resume, time));
  return send("keyup");
}"""


def check_frozen_screen(browser):
    """A held key counts from when a frozen popup draws its picture, and from no earlier."""
    with browser.open() as observer:
        screen = start_with_popup(observer)
        observer.find(".guide h2", "Ready for trial 1")
        screen.run(f"({FREEZE_AT_PICTURE})(2000)")
        let_go = observer.run(f"({START_AND_HOLD})(5000)")
        observer.find(".verdict", "of looking")
        frames = screen.run("frames_at")
        onset = let_go - end_and_read_looking(observer)
        assert frames[0] <= onset <= frames[-1], f"the clocks began at {onset}, and the frames at {frames}"


def check_stalled_screen(browser):
    """The observer is told that a trial is lost while the popup is still frozen."""
    with browser.open() as observer:
        screen = start_with_popup(observer)
        observer.find(".guide h2", "Ready for trial 1")
        observer.run(NOTE_HEADINGS)
        screen.run(f"({FREEZE_AT_PICTURE})(5000)")
        observer.run(f"({START_AND_HOLD})(5500)")
        observer.find(".verdict", "Trial 1 is excluded. Baby's screen")
        starting, excluded, *_ = observer.run("headings.filter((it, i) => i > 0 || it.text.includes('starting'))")
        waited = excluded["at"] - starting["at"]
        assert starting["text"] == "Trial 1 is starting…", starting

        # A page test has the exact time. This leaves a busy machine a second to draw it.
        assert waited < 4000, f"the observer was told after {waited} ms"
        assert end_and_read_looking(observer) == 0


def main():
    with launch() as browser:
        check_picture_goes_off(browser)
        check_picture_stays_up(browser)
        check_ending_in_a_stall(browser)
        check_frozen_screen(browser)
        check_stalled_screen(browser)


if __name__ == "__main__":
    main()
