#!/usr/bin/env python3
"""Right-clicks in the observer's view, which a page test can't do."""
import sys

sys.dont_write_bytecode = True
from chromium import launch


def check_no_menu(browser):
    """The browser's menu would take the release of Space, so it's held back during a trial."""
    with browser.open() as observer:
        observer.click("Ada")
        right_click = "new MouseEvent('contextmenu', { bubbles: true, cancelable: true })"
        opens_menu = f"{observer.find('.console h1')}.dispatchEvent({right_click})"
        assert observer.run(opens_menu), "there's no menu between trials"
        observer.click("Start trial 1")
        assert not observer.run(opens_menu), "there's a menu during a trial"


def main():
    with launch() as browser:
        check_no_menu(browser)


if __name__ == "__main__":
    main()
