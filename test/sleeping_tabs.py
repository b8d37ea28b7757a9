#!/usr/bin/env python3
"""Freezes a tab while another goes on with its session, which a page test can't do."""
import itertools
import os
import sys

sys.dont_write_bytecode = True
from chromium import launch, serve, wait_for
from observing import open_popup, open_sample_of_four, shorten_study

BLUR = "window.dispatchEvent(new Event('blur'))"


# A transaction waits for those before it, and a save may lead to another.
WAIT_FOR_STORAGE = """(async () => {
  await navigator.locks.request("samples", () => {});
  for (let round = 0; round < 3; round++) {
    await new Promise(resume => setTimeout(resume, 100));
    for (const { name } of await indexedDB.databases()) {
      const base = await new Promise(resume => indexedDB.open(name).onsuccess = it => resume(it.target.result));
      await new Promise(resume => base.transaction([...base.objectStoreNames], "readwrite").oncomplete = resume);
      base.close();
    }
  }
})()"""


def open_sleeper(browser, address, beside=None):
    """Freezing blurs a tab, and one that's frozen in the save that follows holds up all storage.

    So this tab only hears the blurs that a test sends it.
    """
    tab = browser.open("about:blank", beside)
    tab.call("Page.enable")
    ignore_blur = "addEventListener('blur', event => event.isTrusted && event.stopImmediatePropagation())"
    tab.call("Page.addScriptToEvaluateOnNewDocument", source=ignore_blur)
    visit(tab, address)
    return tab


def freeze(tab, on_waking):
    """The tab will run this code as it wakes, before it has heard anything from the others."""
    tab.run(f"document.addEventListener('resume', async () => {{ window.has_slept = true; {on_waking} }})")
    tab.run(WAIT_FOR_STORAGE)
    tab.call("Emulation.setFocusEmulationEnabled", enabled=False)
    tab.call("Page.setWebLifecycleState", state="frozen")


def wake(tab):
    tab.call("Page.setWebLifecycleState", state="active")
    tab.call("Emulation.setFocusEmulationEnabled", enabled=True)
    assert tab.run("window.has_slept"), "the tab was never frozen"
    tab.run(WAIT_FOR_STORAGE)


def visit(tab, address):
    tab.run("window.is_old = true")
    tab.call("Page.navigate", url=address)
    wait_for(lambda: tab.run("!window.is_old"), address)


def lose_p01(browser, site, trial_count):
    """P01 is started in a tab that's then frozen. Another continues it, and runs this many trials."""
    first = open_sleeper(browser, f"{site}?view=study")
    shorten_study(first)
    open_sample_of_four(first)
    first.click("Run")
    first.click("Start session")
    second = browser.open(site, beside=first)
    second.find(".unfinished")
    freeze(first, BLUR)
    second.click("Continue here")
    open_popup(browser, second)
    second.find("button:enabled", "Start trial 1")
    second.call("Input.dispatchKeyEvent", type="keyDown", key=" ")
    for number in range(1, trial_count + 1):
        second.click(f"Start trial {number}")
    second.find("button:enabled", "End session")
    return first, second


def check_completed(browser, site):
    first, second = lose_p01(browser, site, 4)
    for words in ["Finish", "Sample 1", "Close the sample", "Close it"]:
        second.click(words)
    second.find(".about", "Closed")
    wake(first)
    first.find("body", "That session has moved to another tab.")
    for tab in [first, second]:
        visit(tab, f"{site}?sample=1")
        about = tab.text(".about")
        assert about.endswith("Closed · 1 of 4 babies kept"), about
        tab.click("P01")
        tab.find(".about", "Completed")
        assert len(tab.texts(".trials tbody tr:has(.looks)")) == 4
        tab.click("Run")
        tab.find(".welcome")
        assert not tab.texts(".unfinished")
    browser.call("Target.disposeBrowserContext", browserContextId=first.context)


def check_under_way(browser, site):
    first, second = lose_p01(browser, site, 2)
    wake(first)
    first.find("body", "That session has moved to another tab.")
    assert second.texts(".console h1") == ["P01"], "the second tab lost the session"
    visit(second, site)
    second.click("Continue here")
    second.find(".console")
    assert second.texts(".bar") == ["0.5", "0.5"], second.texts(".bar")
    browser.call("Target.disposeBrowserContext", browserContextId=first.context)


def check_deleted(browser, site):
    first, second = lose_p01(browser, site, 2)
    for words in ["End session", "End it", "Sessions"]:
        second.click(words)
    second.run(second.find("tbody button") + ".click()")
    second.click("Delete it")
    second.find(".samples", "1 deleted")
    wake(first)
    first.find("body", "That session has moved to another tab.")
    for tab in [first, second]:
        visit(tab, f"{site}?view=sessions")
        tab.find(".samples", "0 of 4 babies kept · 1 deleted")
        assert not tab.texts(".unfinished, tbody a"), "P01 is back"
    browser.call("Target.disposeBrowserContext", browserContextId=first.context)


def check_frozen_as_it_blurs(browser, site):
    """Between trials a blur has nothing to save, so the frozen tab holds nobody up."""
    first = browser.open(site)
    first.click("Ada")
    second = browser.open(site, beside=first)
    second.find(".unfinished")
    freeze(first, BLUR)
    second.click("Continue here")
    second.find(".console")
    browser.call("Target.disposeBrowserContext", browserContextId=first.context)


def press(*keys):
    event = "new KeyboardEvent('keydown', { key, bubbles: true })"
    return f"for (const key of {list(keys)}) {{ document.querySelector('#console')?.dispatchEvent({event}); await 0 }}"


def click(selector):
    return f"document.querySelector('{selector}').click()"


# What a tab has clicked before it's frozen, and what it does as it wakes. The last one has only
# been offered the session.
SLEEPERS = [
    (["Ada"], press("Enter", "f")),
    (["Ada", "Start trial 1"], BLUR),
    (["Ada", "End session"], click("dialog button:last-child")),
    ([], click(".unfinished button")),
]


def check_nothing_is_undone(browser, site, clicks, on_waking, fate):
    """Whatever a tab does as it wakes, the session is as the other tab left it."""
    sleeper = open_sleeper(browser, site)
    other = browser.open(site, beside=sleeper)
    for words in clicks:
        sleeper.click(words)
    if not clicks:
        other.click("Ada")
        sleeper.find(".unfinished")
    freeze(sleeper, on_waking)

    if clicks:
        other.click("Continue here")
    for words in ["Start trial", "Caregiver"]:
        other.click(words)
    if fate != "left":
        for words in ["End session", "End it", "Sessions"]:
            other.click(words)
    if fate == "deleted":
        other.run(other.find("tbody button") + ".click()")
        other.click("Delete it")
    other.run(WAIT_FOR_STORAGE)
    wake(sleeper)

    case = f"after {clicks}, in a session that was {fate}"
    if clicks and fate == "left":
        assert other.texts(".console") and not sleeper.texts(".console"), f"the wrong tab has it {case}"
    visit(other, f"{site}?view=run")
    other.find("button:enabled", "Start session")
    assert len(other.texts(".unfinished")) == (fate == "left"), f"it's unfinished {case}"
    if fate == "left":
        for words in ["Continue here", "End session", "End it"]:
            other.click(words)
    other.click("Sessions")
    other.find("h1", "Sessions")
    assert len(other.texts("tbody a")) == (fate != "deleted"), f"{other.texts('tbody a')} are listed {case}"
    if fate != "deleted":
        other.click("Ada")
        other.find(".trials")
        reasons = [row.split("Excluded: ")[-1] for row in other.texts(".trials tbody tr:has(.looks)")]
        cut_short = ["Page was closed during the trial"] * ("Start trial 1" in clicks)
        assert reasons == [*cut_short, "Caregiver interfered"], f"the trials are {reasons} {case}"
    browser.call("Target.disposeBrowserContext", browserContextId=sleeper.context)


def main():
    with serve(os.environ["SITE"]) as site, launch() as browser:
        check_completed(browser, site)
        check_under_way(browser, site)
        check_deleted(browser, site)
        check_frozen_as_it_blurs(browser, site)
        for sleeper, fate in itertools.product(SLEEPERS, ["left", "ended", "deleted"]):
            check_nothing_is_undone(browser, site, *sleeper, fate)


if __name__ == "__main__":
    main()
