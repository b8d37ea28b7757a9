#!/usr/bin/env python3
"""Opens the baby's screen as a real popup, which a page test can't do."""
import sys

sys.dont_write_bytecode = True
from chromium import launch
from observing import start_with_popup


def check_popup(browser):
    """The popup is a window, can fill its display, shows the picture, and excludes the trial if it's closed."""
    with browser.open() as observer:
        screen = start_with_popup(observer)
        windows = {browser.call("Browser.getWindowForTarget", targetId=it.target)["windowId"] for it in [observer, screen]}
        assert len(windows) == 2, "the baby's screen opened as a tab of the observer's window"
        screen.click("Fill this display")
        screen.find(":fullscreen .attention-getter")
        observer.click("Start trial 1")
        screen.find(".picture[aria-label=Bullseye]")
        screen.call("Page.close")
        observer.find(".verdict", "Trial 1 is excluded. Baby's screen was closed or hidden.")


def main():
    with launch() as browser:
        check_popup(browser)


if __name__ == "__main__":
    main()
