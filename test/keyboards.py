#!/usr/bin/env python3
"""Presses keys on other keyboards. A page test can't give a key's place apart from what it types."""
import os
import sys

sys.dont_write_bytecode = True
from real_browser import launch, serve


def press(observer, typed, place):
    for kind in ["keyDown", "keyUp"]:
        observer.call("Input.dispatchKeyEvent", type=kind, key=typed, code=f"Key{place.upper()}")


def check_key(browser, site, typed, place, expected, is_in_trial=True):
    observer = browser.open(site)
    observer.click("Ada")
    if is_in_trial:
        observer.click("Start trial 1")
    press(observer, typed, place)
    guide = observer.text(".guide")
    assert expected in guide, f"after {typed} in {place}'s place, the guide says {guide}"
    browser.call("Target.disposeBrowserContext", browserContextId=observer.context)


def main():
    with serve(os.environ["SITE"]) as site, launch() as browser:
        for typed in "аАφ":
            check_key(browser, site, typed, "F", "Trial 1 is excluded. Baby was fussy.")
        check_key(browser, site, "в", "D", "Trial 1 is excluded. Distraction in the room.")
        check_key(browser, site, "и", "B", "Time for a break", is_in_trial=False)

        # These two are a Dvorak keyboard's.
        check_key(browser, site, "f", "Y", "Trial 1 is excluded. Baby was fussy.")
        check_key(browser, site, "u", "F", "Trial 1 · Habituation")


if __name__ == "__main__":
    main()
