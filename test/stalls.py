#!/usr/bin/env python3
"""Stalls the observer's window during a trial, which a page test can't do."""
import os
import sys

sys.dont_write_bytecode = True
from real_browser import end_and_read_looking, launch, serve, start_with_popup
from tabs_at_once import texts

BLANK = "Baby's screen went blank during the trial"

# Starts a trial with Space held. The window stalls, and Space is let go, at these times after the
# picture is up. A release during the stall is handled afterward, as a real one would be.
PLAY = """async (stall_start, stall_end, release_at) => {
  const target = document.querySelector("#console");
  const make = type => new KeyboardEvent(type, { key: " ", bubbles: true });
  const sleep = time => new Promise(resume => setTimeout(resume, time));

  target.dispatchEvent(make("keydown"));
  document.querySelector(".guide .primary").click();
  while (!document.querySelector(".guide h2").textContent.includes("·")) await sleep(1);
  const start = performance.now();
  const elapsed = () => performance.now() - start;
  let release;
  if (release_at < stall_start) {
    await sleep(release_at);
    target.dispatchEvent(make("keyup"));
  }

  await sleep(stall_start - elapsed());
  while (elapsed() < stall_end) if (elapsed() >= release_at) release ??= make("keyup");
  if (!release) await sleep(release_at - elapsed());
  target.dispatchEvent(release ?? make("keyup"));
  return (release?.timeStamp ?? performance.now()) - start;
}"""


def play(observer, number, stall, release_at):
    """Gives what the observer is told once the trial is settled, and when Space was really let go."""
    observer.find("button:enabled", f"Start trial {number}")
    released = observer.run(f"({PLAY})({stall[0]}, {stall[1]}, {release_at})")
    observer.find("button:enabled", "End session")
    return observer.text(".verdict p"), released


def check_picture_goes_off(browser, site):
    observer = browser.open(site)
    start_with_popup(browser, observer)
    for number in [1, 2]:
        verdict, _ = play(observer, number, stall=(1000, 7000), release_at=8000)
        assert verdict == f"Trial {number} is excluded. {BLANK}.", verdict
        observer.call("Input.dispatchKeyEvent", type="keyDown", key="u")
        assert observer.text(".verdict p") == verdict, "U brought it back"

    observer.find(".guide h2", "Ready for trial 3")
    assert observer.text(".stage") == "Habituation: 0 counted, of 14 at most"
    end_and_read_looking(observer)
    rows = texts(observer, ".trials tbody tr:has(.looks)")
    assert [row.split("Excluded: ")[-1] for row in rows] == [BLANK, BLANK], rows
    browser.call("Target.disposeBrowserContext", browserContextId=observer.context)


def check_picture_stays_up(browser, site):
    observer = browser.open(site)
    start_with_popup(browser, observer)
    verdict, released = play(observer, 1, stall=(1000, 3000), release_at=4000)
    assert verdict.startswith("Trial 1 had"), verdict

    # The picture is up a moment before the observer's view says so, and a busy machine adds to that.
    looking = end_and_read_looking(observer)
    assert released - 5 <= looking <= released + 300, f"{looking} ms of looking, with Space held for {released}"
    browser.call("Target.disposeBrowserContext", browserContextId=observer.context)


def check_ending_in_a_stall(browser, site):
    """The picture goes off 2.5 to 3 s into a stall, and that only matters if the trial ends later."""
    observer = browser.open(site)
    start_with_popup(browser, observer)
    verdict, _ = play(observer, 1, stall=(2000, 6000), release_at=1200)
    assert verdict.startswith("Trial 1 had"), verdict
    verdict, _ = play(observer, 2, stall=(200, 6000), release_at=2500)
    assert verdict == f"Trial 2 is excluded. {BLANK}.", verdict
    browser.call("Target.disposeBrowserContext", browserContextId=observer.context)


def main():
    with serve(os.environ["SITE"]) as site, launch() as browser:
        check_picture_goes_off(browser, site)
        check_picture_stays_up(browser, site)
        check_ending_in_a_stall(browser, site)


if __name__ == "__main__":
    main()
