#!/usr/bin/env python3
"""Watches the page before its saved sessions have loaded, which a page test can't do."""
import sys

sys.dont_write_bytecode = True
from chromium import ENTER, launch, wait_for
from observing import end_session

NOTE_CODES_ON_OFFER = """
window.offered = new Set();
new MutationObserver(() => {
  const field = document.querySelector("form:has(button:enabled) input");
  if (field) offered.add(field.placeholder);
}).observe(document, { subtree: true, childList: true, attributes: true });
"""

TYPE_AT_ONCE = f"""
new MutationObserver((_, observer) => {{
  const field = document.querySelector("form input");
  if (!field) return;
  observer.disconnect();
  ({ENTER})(field, "P01");
}}).observe(document, {{ subtree: true, childList: true }});
"""


def check_codes_while_loading(browser):
    """No session can be started under a code that's been used, at any moment after a reload."""
    with browser.open() as observer:
        observer.click("Start session")
        end_session(observer)

        # Once a second window can list the session, it has been saved.
        other = observer.open_beside("?view=sessions")
        other.find("tbody a", "P01")
        other.run_before_each_page(NOTE_CODES_ON_OFFER)
        other.visit()
        other.find("form:has(button:enabled) [placeholder=P02]")
        offered = other.run("[...offered]")
        assert offered == ["P02"], f"the codes on offer were {offered}"

        other.run_before_each_page(TYPE_AT_ONCE)
        other.visit("?view=run")
        wait_for(lambda: other.run("document.querySelector('[placeholder=P02]')?.value"), "the code")
        assert other.run("offered.size") == 0, "a session could be started under a typed P01"


def main():
    with launch() as browser:
        check_codes_while_loading(browser)


if __name__ == "__main__":
    main()
