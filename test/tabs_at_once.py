#!/usr/bin/env python3
"""Presses buttons in several windows at the same moment, which a page test can't do."""
import sys

sys.dont_write_bytecode = True
from chromium import launch, wait_for
from observing import end_session, open_sample_of_four, press_at_once, shorten_study, start_with_popup


def check_more_starts_than_places(browser):
    """Three windows open one sample. Then six start a session, and four get a place and a code each."""
    with browser.open("?view=study") as desk:
        open_sample_of_four(desk, *[desk.open_beside("?view=study") for _ in range(2)])
        observers = [desk.open_beside() for _ in range(6)]
        for observer in observers:
            observer.find(".kept")
        press_at_once(*[(observer, "Start session") for observer in observers])
        for observer in observers:
            observer.find(".console, .full")
        running = [observer for observer in observers if observer.texts(".console")]
        codes = sorted(code for observer in running for code in observer.texts("h1"))
        assert codes == ["P01", "P02", "P03", "P04"], f"the sessions that started were {codes}"

        for observer in running:
            end_session(observer)
        desk.click("Sample 1")
        desk.click("Close the sample")
        desk.click("Close it")
        desk.find(".about", "Closed")
        conditions = set(zip(desk.texts("tbody td:nth-child(5)"), desk.texts("tbody td:nth-child(6)")))
        assert len(conditions) == 4, f"the conditions were {conditions}"
        desk.click("Sessions")
        desk.find(".samples")
        assert desk.texts(".samples a") == ["Sample 1"]


def check_start_against_close(browser, is_start_first):
    """Either the session is in the sample, which stays open, or it's closed without that session."""
    with browser.open("?view=study") as desk:
        open_sample_of_four(desk)
        observer = desk.open_beside()
        observer.find(".kept")
        desk.click("Sample 1")
        desk.click("Close the sample")
        presses = [(observer, "Start session"), (desk, "Close it")]
        press_at_once(*(presses if is_start_first else reversed(presses)))
        end_session(observer)
        observer.find(".finding")
        is_in_sample = bool(observer.texts(".membership"))
        [about] = desk.texts(".about")
        assert is_in_sample == ("Open" in about), f"in the sample: {is_in_sample}, which says {about}"


def check_start_against_putting_back(browser, is_start_first):
    """The last place goes to a new session or to the baby who had it, and never to both."""
    with browser.open("?view=study") as desk:
        shorten_study(desk)
        open_sample_of_four(desk)
        desk.click("Run")
        start_with_popup(desk)
        desk.find("button:enabled", "Start trial 1")
        desk.call("Input.dispatchKeyEvent", type="keyDown", key=" ")
        for words in [*[f"Start trial {number}" for number in range(1, 5)], "Finish", "Sample 1"]:
            desk.click(words)

        *others, observer = [desk.open_beside() for _ in range(4)]
        for other in others:
            other.find(".kept")
            other.click("Start session")
            other.find(".console")
        desk.click("Exclude")
        desk.type("Reason", "Born early")
        desk.click("Exclude them")
        desk.click("Put back")
        observer.find(".kept", "0 of 4")
        presses = [(observer, "Start session"), (desk, "Put them back")]
        press_at_once(*(presses if is_start_first else reversed(presses)))
        observer.find(".console, .full")
        if observer.texts(".console"):
            desk.find("body", "P01 can't be put back. Another baby has taken their place")
            desk.find(".about", "0 of 4")
        else:
            desk.find(".about", "1 of 4")


def check_continuing_at_once(browser):
    """Four windows continue one session, and it ends up in just one of them, with its trial."""
    with browser.open() as first:
        for words in ["Ada", "Start trial 1", "Caregiver"]:
            first.click(words)
        others = [first.open_beside() for _ in range(4)]
        press_at_once(*[(other, "Continue here") for other in others])

        def told():
            return [it for it in [first, *others] if "has moved to another tab" in it.run("document.body.innerText")]

        wait_for(lambda: len(told()) == 4, "all but one to let go")
        [holder] = set(others) - set(told())
        holder.find(".verdict", "Trial 1 is excluded. Caregiver interfered.")


def check_without_locks(browser):
    """A sample can be run from a plain http address too, where a browser has no locks."""
    with browser.open("?view=study") as desk:
        desk.find(".sample-form")
        desk.run("delete Navigator.prototype.locks")
        desk.click("Open a sample")
        desk.find(".fixed")
        for words in ["Run", "Start session", "End session", "End it"]:
            desk.click(words)
        desk.find(".membership", "Sample 1")


def main():
    with launch() as browser:
        check_more_starts_than_places(browser)
        for is_start_first in [True, False]:
            check_start_against_close(browser, is_start_first)
            check_start_against_putting_back(browser, is_start_first)
        check_continuing_at_once(browser)
        check_without_locks(browser)


if __name__ == "__main__":
    main()
