#!/usr/bin/env python3
"""Freezes a tab while another goes on with its session, which a page test can't do."""
import itertools
import sys

sys.dont_write_bytecode = True
from chromium import launch
from observing import open_popup, open_sample_of_four, shorten_study

BLUR = "window.dispatchEvent(new Event('blur'))"


# A transaction waits for those before it, and a save may lead to another.
WAIT_FOR_STORAGE = """(async () => {
  await navigator.locks.request("samples", () => {});
  for (let round = 0; round < 3; round++) {
    await new Promise(resume => setTimeout(resume, 100));
    for (const { name } of await indexedDB.databases()) {
      const base = await new Promise(resume => indexedDB.open(name).onsuccess = it => resume(it.target.result));
      await new Promise(resume => base.transaction([...base.objectStoreNames], "readwrite").oncomplete = resume);
      base.close();
    }
  }
})()"""


def ignore_real_blurs(tab, query=""):
    """Freezing blurs a tab, and one that's frozen in the save that follows holds up all storage.

    So this tab goes to the address, and there only hears the blurs that a test sends it.
    """
    tab.find(".welcome")
    tab.run_before_each_page("addEventListener('blur', event => event.isTrusted && event.stopImmediatePropagation())")
    tab.visit(query)


def freeze(tab, on_waking):
    """The tab will run this code as it wakes, before it has heard anything from the others."""
    tab.run(f"document.addEventListener('resume', async () => {{ window.has_slept = true; {on_waking} }})")
    tab.run(WAIT_FOR_STORAGE)
    tab.call("Emulation.setFocusEmulationEnabled", enabled=False)
    tab.call("Page.setWebLifecycleState", state="frozen")


def wake(tab):
    tab.call("Page.setWebLifecycleState", state="active")
    tab.call("Emulation.setFocusEmulationEnabled", enabled=True)
    assert tab.run("window.has_slept"), "the tab was never frozen"
    tab.run(WAIT_FOR_STORAGE)


def lose_p01(first, trial_count):
    """Starts P01 in this tab, and freezes it. Gives another that has continued P01, and run this many trials."""
    ignore_real_blurs(first, "?view=study")
    shorten_study(first)
    open_sample_of_four(first)
    first.click("Run")
    first.click("Start session")
    second = first.open_beside()
    second.find(".unfinished")
    freeze(first, BLUR)
    second.click("Continue here")
    open_popup(second)
    second.find("button:enabled", "Start trial 1")
    second.call("Input.dispatchKeyEvent", type="keyDown", key=" ")
    for number in range(1, trial_count + 1):
        second.click(f"Start trial {number}")
    second.find("button:enabled", "End session")
    return second


def check_completed(browser):
    with browser.open() as first:
        second = lose_p01(first, 4)
        for words in ["Finish", "Sample 1", "Close the sample", "Close it"]:
            second.click(words)
        second.find(".about", "Closed")
        wake(first)
        first.find("body", "That session has moved to another tab.")
        for tab in [first, second]:
            tab.visit("?sample=1")
            about = tab.text(".about")
            assert about.endswith("Closed · 1 of 4 babies kept"), about
            tab.click("P01")
            tab.find(".about", "Completed")
            assert len(tab.texts(".trials tbody tr:has(.looks)")) == 4
            tab.click("Run")
            tab.find(".welcome")
            assert not tab.texts(".unfinished")


def check_under_way(browser):
    with browser.open() as first:
        second = lose_p01(first, 2)
        wake(first)
        first.find("body", "That session has moved to another tab.")
        assert second.texts(".console h1") == ["P01"], "the second tab lost the session"
        second.visit()
        second.click("Continue here")
        second.find(".console")
        assert second.texts(".bar") == ["0.5", "0.5"], second.texts(".bar")


def check_deleted(browser):
    with browser.open() as first:
        second = lose_p01(first, 2)
        for words in ["End session", "End it", "Sessions"]:
            second.click(words)
        second.run(second.find("tbody button") + ".click()")
        second.click("Delete it")
        second.find(".samples", "1 deleted")
        wake(first)
        first.find("body", "That session has moved to another tab.")
        for tab in [first, second]:
            tab.visit("?view=sessions")
            tab.find(".samples", "0 of 4 babies kept · 1 deleted")
            assert not tab.texts(".unfinished, tbody a"), "P01 is back"


def check_frozen_as_it_blurs(browser):
    """Between trials a blur has nothing to save, so the frozen tab holds nobody up."""
    with browser.open() as first:
        first.click("Ada")
        second = first.open_beside()
        second.find(".unfinished")
        freeze(first, BLUR)
        second.click("Continue here")
        second.find(".console")


def press(*keys):
    event = "new KeyboardEvent('keydown', { key, bubbles: true })"
    return f"for (const key of {list(keys)}) {{ document.querySelector('#console')?.dispatchEvent({event}); await 0 }}"


def click(selector):
    return f"document.querySelector('{selector}').click()"


# What a tab has clicked before it's frozen, and what it does as it wakes. The last one has only
# been offered the session.
SLEEPERS = [
    (["Ada"], press("Enter", "f")),
    (["Ada", "Start trial 1"], BLUR),
    (["Ada", "End session"], click("dialog button:last-child")),
    ([], click(".unfinished button")),
]


def check_nothing_is_undone(browser, clicks, on_waking, fate):
    """Whatever a tab does as it wakes, the session is as the other tab left it."""
    with browser.open() as sleeper:
        ignore_real_blurs(sleeper)
        other = sleeper.open_beside()
        for words in clicks:
            sleeper.click(words)
        if not clicks:
            other.click("Ada")
            sleeper.find(".unfinished")
        freeze(sleeper, on_waking)

        if clicks:
            other.click("Continue here")
        for words in ["Start trial", "Caregiver"]:
            other.click(words)
        if fate != "left":
            for words in ["End session", "End it", "Sessions"]:
                other.click(words)
        if fate == "deleted":
            other.run(other.find("tbody button") + ".click()")
            other.click("Delete it")
        other.run(WAIT_FOR_STORAGE)
        wake(sleeper)

        case = f"after {clicks}, in a session that was {fate}"
        if clicks and fate == "left":
            assert other.texts(".console") and not sleeper.texts(".console"), f"the wrong tab has it {case}"
        other.visit("?view=run")
        other.find("button:enabled", "Start session")
        assert len(other.texts(".unfinished")) == (fate == "left"), f"it's unfinished {case}"
        if fate == "left":
            for words in ["Continue here", "End session", "End it"]:
                other.click(words)
        other.click("Sessions")
        other.find("h1", "Sessions")
        assert len(other.texts("tbody a")) == (fate != "deleted"), f"{other.texts('tbody a')} are listed {case}"
        if fate != "deleted":
            other.click("Ada")
            other.find(".trials")
            reasons = [row.split("Excluded: ")[-1] for row in other.texts(".trials tbody tr:has(.looks)")]
            cut_short = ["Page was closed during the trial"] * ("Start trial 1" in clicks)
            assert reasons == [*cut_short, "Caregiver interfered"], f"the trials are {reasons} {case}"


def main():
    with launch() as browser:
        check_completed(browser)
        check_under_way(browser)
        check_deleted(browser)
        check_frozen_as_it_blurs(browser)
        for sleeper, fate in itertools.product(SLEEPERS, ["left", "ended", "deleted"]):
            check_nothing_is_undone(browser, *sleeper, fate)


if __name__ == "__main__":
    main()
