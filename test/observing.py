"""What an experimenter or an observer does at the page, for the scripts in this folder."""
import time

from chromium import Window, wait_for

# Notes each heading that the observer is shown, and when. Two windows can compare a time of day.
NOTE_HEADINGS = """
window.headings = [];
new MutationObserver(() => {
  const text = document.querySelector(".guide h2")?.textContent;
  if (text != headings.at(-1)?.text) headings.push({ text, at: Date.now() });
}).observe(document, { subtree: true, childList: true, characterData: true });
"""


def start_with_popup(observer):
    observer.click("Start session")
    return open_popup(observer)


def open_popup(observer):
    observer.click("Open it")

    def popups():
        targets = observer.browser.call("Target.getTargets")["targetInfos"]
        return [it for it in targets if it.get("openerId") == observer.target and "?screen=" in it["url"]]

    [popup] = wait_for(popups, "the popup")
    return Window(observer.browser, popup["targetId"], observer.context)


def end_session(observer):
    observer.click("End session")
    observer.click("End it")


def end_and_read_looking(observer):
    end_session(observer)
    return 1000 * float(observer.text(".trials tbody td:nth-child(5)"))


def shorten_study(desk, test_pairs=1):
    """A baby who never looks away then has two trials of half a second, and test trials as short."""
    for label, text in [
        ("Least looking", "0.1"), ("Longest trial", "0.5"), ("Window", "1"),
        ("Most habituation trials", "2"), ("Test pairs", str(test_pairs)),
    ]:
        desk.type(label, text)


def press_at_once(*presses):
    buttons = [(window, window.find("button:enabled", words)) for window, words in presses]
    moment = 1000 * time.time() + 500
    for window, button in buttons:
        window.run(f"window.pressed = new Promise(resume => setTimeout(resume, {moment} - Date.now()))"
                   f".then((button => () => button.click())({button})), 0")
    for window, _ in buttons:
        window.run("pressed")
    first, _ = buttons[0]
    wait_for(lambda: first.run("navigator.locks.query().then(it => !it.held.length && !it.pending.length)"), "the turns")


def open_sample_of_four(*windows):
    for window in windows:
        window.type("Babies", "4")
    press_at_once(*[(window, "Open a sample") for window in windows])
    for window in windows:
        window.find(".fixed", "Sample 1 is open")
