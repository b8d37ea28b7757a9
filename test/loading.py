#!/usr/bin/env python3
"""Watches the page before its saved sessions have loaded, which a page test can't do."""
import os
import sys

sys.dont_write_bytecode = True
from chromium import ENTER, launch, serve, wait_for
from observing import end_session

NOTE_CODES_ON_OFFER = """
window.offered = new Set();
new MutationObserver(() => {
  const field = document.querySelector("form:has(button:enabled) input");
  if (field) offered.add(field.placeholder);
}).observe(document, { subtree: true, childList: true, attributes: true });
"""

TYPE_AT_ONCE = f"""
new MutationObserver((_, observer) => {{
  const field = document.querySelector("form input");
  if (!field) return;
  observer.disconnect();
  ({ENTER})(field, "P01");
}}).observe(document, {{ subtree: true, childList: true }});
"""


def check_codes_while_loading(browser, site):
    """No session can be started under a code that's been used, at any moment after a reload."""
    observer = browser.open(site)
    observer.click("Start session")
    end_session(observer)

    # Once a second window can list the session, it has been saved.
    other = browser.open(f"{site}?view=sessions", beside=observer)
    other.find("tbody a", "P01")
    other.call("Page.enable")
    other.call("Page.addScriptToEvaluateOnNewDocument", source=NOTE_CODES_ON_OFFER)
    other.call("Page.navigate", url=site)
    other.find("form:has(button:enabled) [placeholder=P02]")
    offered = other.run("[...offered]")
    assert offered == ["P02"], f"the codes on offer were {offered}"

    other.call("Page.addScriptToEvaluateOnNewDocument", source=TYPE_AT_ONCE)
    other.call("Page.navigate", url=f"{site}?view=run")
    wait_for(lambda: other.run("location.search && document.querySelector('[placeholder=P02]')?.value"), "the code")
    assert other.run("offered.size") == 0, "a session could be started under a typed P01"


def main():
    with serve(os.environ["SITE"]) as site, launch() as browser:
        check_codes_while_loading(browser, site)


if __name__ == "__main__":
    main()
