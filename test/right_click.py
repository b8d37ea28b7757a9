#!/usr/bin/env python3
"""Right-clicks in the observer's view, which a page test can't do."""
import os
import sys

sys.dont_write_bytecode = True
from chromium import launch, serve


def check_no_menu(browser, site):
    """The browser's menu would take the release of Space, so it's held back during a trial."""
    observer = browser.open(site)
    observer.click("Ada")
    right_click = "new MouseEvent('contextmenu', { bubbles: true, cancelable: true })"
    opens_menu = f"{observer.find('.console h1')}.dispatchEvent({right_click})"
    assert observer.run(opens_menu), "there's no menu between trials"
    observer.click("Start trial 1")
    assert not observer.run(opens_menu), "there's a menu during a trial"
    observer.call("Page.close")


def main():
    with serve(os.environ["SITE"]) as site, launch() as browser:
        check_no_menu(browser, site)


if __name__ == "__main__":
    main()
