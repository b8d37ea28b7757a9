#!/usr/bin/env python3
"""Drives the built site in Chromium, on the real clock, for what a page test can't do.

A page test doesn't open a popup, read a style, or see the page before its saved sessions have
loaded. The other scripts here use this one's browser.
"""
import contextlib
import functools
import http.server
import itertools
import json
import os
import shutil
import signal
import socket
import subprocess
import tempfile
import threading
import time


class Browser:
    """Chromium, spoken to by its DevTools protocol."""

    def __init__(self, connection):
        self.connection, self.unread, self.last_id = connection, b"", 0

    def call(self, method, session=None, **params):
        self.last_id += 1
        request = {"id": self.last_id, "method": method, "params": params}
        if session:
            request["sessionId"] = session
        self.connection.sendall(json.dumps(request).encode() + b"\0")
        while True:
            while b"\0" not in self.unread:
                received = self.connection.recv(65536)
                assert received, "Chromium has gone"
                self.unread += received
            text, self.unread = self.unread.split(b"\0", 1)
            reply = json.loads(text)
            if reply.get("id") == self.last_id:
                assert "result" in reply, reply
                return reply["result"]

    def open(self, address, beside=None):
        """Opens a window that has storage of its own, or shares that of the one it's beside."""
        context = beside.context if beside else self.call("Target.createBrowserContext")["browserContextId"]
        target = self.call("Target.createTarget", url=address, browserContextId=context)
        return Window(self, target["targetId"], context)


class Window:
    def __init__(self, browser, target, context):
        self.browser, self.target, self.context = browser, target, context
        self.session = browser.call("Target.attachToTarget", targetId=target, flatten=True)["sessionId"]
        self.call("Emulation.setFocusEmulationEnabled", enabled=True)

    def call(self, method, **params):
        return self.browser.call(method, self.session, **params)

    def run(self, code):
        reply = self.call(
            "Runtime.evaluate", expression=code, awaitPromise=True, returnByValue=True, userGesture=True
        )
        assert "exceptionDetails" not in reply, reply
        return reply["result"].get("value")

    def find(self, selector, words=""):
        """Waits for an element that has these words, and gives the code that finds it."""
        matches = f"[...document.querySelectorAll({json.dumps(selector)})]"
        code = f"{matches}.find(it => it.textContent.includes({json.dumps(words)}))"
        wait_for(lambda: self.run(f"!!{code}"), f"{selector} {words}")
        return code

    def text(self, selector):
        return self.run(f"{self.find(selector)}.textContent")

    def click(self, words):
        self.run(f"{self.find('a, button:enabled', words)}.click()")


def wait_for(answer, description):
    deadline = time.monotonic() + 30
    while not (found := answer()):
        assert time.monotonic() < deadline, f"gave up waiting for {description}"
        time.sleep(0.05)
    return found


def check_no_menu(browser, site):
    """The browser's menu would take the release of Space, so it's held back during a trial."""
    observer = browser.open(site)
    observer.click("Ada")
    right_click = "new MouseEvent('contextmenu', { bubbles: true, cancelable: true })"
    opens_menu = f"{observer.find('.console h1')}.dispatchEvent({right_click})"
    assert observer.run(opens_menu), "there's no menu between trials"
    observer.click("Start trial 1")
    assert not observer.run(opens_menu), "there's a menu during a trial"
    observer.call("Page.close")


def start_with_popup(browser, observer):
    observer.click("Start session")
    return open_popup(browser, observer)


def open_popup(browser, observer):
    observer.click("Open it")

    def popups():
        targets = browser.call("Target.getTargets")["targetInfos"]
        return [it for it in targets if it.get("openerId") == observer.target and "?screen=" in it["url"]]

    [popup] = wait_for(popups, "the popup")
    return Window(browser, popup["targetId"], observer.context)


def check_popup(browser, site):
    """The popup is a window, can fill its display, shows the picture, and excludes the trial if it's closed."""
    observer = browser.open(site)
    screen = start_with_popup(browser, observer)
    windows = {browser.call("Browser.getWindowForTarget", targetId=it.target)["windowId"] for it in [observer, screen]}
    assert len(windows) == 2, "the baby's screen opened as a tab of the observer's window"
    screen.click("Fill this display")
    screen.find(":fullscreen .attention-getter")
    observer.click("Start trial 1")
    screen.find(".picture[aria-label=Bullseye]")
    screen.call("Page.close")
    observer.find(".verdict", "Trial 1 is excluded. Baby's screen was closed or hidden.")
    observer.call("Page.close")


# Notes each heading that the observer is shown, and when. Two windows can compare a time of day.
NOTE_HEADINGS = """
window.headings = [];
new MutationObserver(() => {
  const text = document.querySelector(".guide h2")?.textContent;
  if (text != headings.at(-1)?.text) headings.push({ text, at: Date.now() });
}).observe(document, { subtree: true, childList: true, characterData: true });
"""

# Freezes the baby's screen between getting a picture and drawing it. Notes when that ends, and the
# frames that follow.
FREEZE_AT_PICTURE = """time => new MutationObserver((_, observer) => {
  if (!document.querySelector(".picture")) return;
  observer.disconnect();
  const end = Date.now() + time;
  while (Date.now() < end);
  window.frames_at = [];
  const note_frame = () => frames_at.push(Date.now()) < 6 && requestAnimationFrame(note_frame);
  requestAnimationFrame(note_frame);
}).observe(document, { subtree: true, childList: true })"""

# Starts a trial with Space held for this long, and gives when it was let go.
START_AND_HOLD = """async time => {
  const send = type => {
    document.querySelector("#console").dispatchEvent(new KeyboardEvent(type, { key: " ", bubbles: true }));
    return Date.now();
  };

  send("keydown");
  document.querySelector(".guide .primary").click();
  await new Promise(resume => setTimeout(resume, time));
  return send("keyup");
}"""


def end_and_read_looking(observer):
    observer.click("End session")
    observer.click("End it")
    return 1000 * float(observer.run(f"{observer.find('.trials tbody td:nth-child(5)')}.textContent"))


def check_frozen_screen(browser, site):
    """A held key counts from when a frozen popup draws its picture, and from no earlier."""
    observer = browser.open(site)
    screen = start_with_popup(browser, observer)
    observer.find(".guide h2", "Ready for trial 1")
    screen.run(f"({FREEZE_AT_PICTURE})(2000)")
    let_go = observer.run(f"({START_AND_HOLD})(5000)")
    observer.find(".verdict", "of looking")
    frames = screen.run("frames_at")
    onset = let_go - end_and_read_looking(observer)
    assert frames[0] <= onset <= frames[-1], f"the clocks began at {onset}, and the frames at {frames}"
    screen.call("Page.close")
    observer.call("Page.close")


def check_stalled_screen(browser, site):
    """The observer is told that a trial is lost while the popup is still frozen."""
    observer = browser.open(site)
    screen = start_with_popup(browser, observer)
    observer.find(".guide h2", "Ready for trial 1")
    observer.run(NOTE_HEADINGS)
    screen.run(f"({FREEZE_AT_PICTURE})(5000)")
    observer.run(f"({START_AND_HOLD})(5500)")
    observer.find(".verdict", "Trial 1 is excluded. Baby's screen")
    starting, excluded, *_ = observer.run("headings.filter((it, i) => i > 0 || it.text.includes('starting'))")
    waited = excluded["at"] - starting["at"]
    assert starting["text"] == "Trial 1 is starting…", starting

    # A page test has the exact time. This leaves a busy machine a second to draw it.
    assert waited < 4000, f"the observer was told after {waited} ms"
    assert end_and_read_looking(observer) == 0
    screen.call("Page.close")
    observer.call("Page.close")


ADD_PICTURE = """(field, file) => {
  const chosen = new DataTransfer();
  chosen.items.add(file);
  field.files = chosen.files;
  field.dispatchEvent(new Event("change", { bubbles: true }));
}"""


def add_picture(observer, role, make_file):
    field = observer.find(".picker", f"{role} picture") + ".querySelector('input[type=file]')"
    name = observer.run(f"({make_file})().then(file => (({ADD_PICTURE})({field}, file), file.name))")
    observer.find(".chosen", name)


# Its grain makes it as slow to decode as a camera's.
MAKE_PHOTO = """async () => {
  const grain = new ImageData(500, 500);
  grain.data.forEach((_, i) => grain.data[i] = i % 4 == 3 ? 255 : 64 + Math.random() * 128);
  const canvas = new OffscreenCanvas(6000, 4000);
  const pen = canvas.getContext("2d");
  pen.fillStyle = pen.createPattern(await createImageBitmap(grain), "repeat");
  pen.fillRect(0, 0, 6000, 4000);
  return new File([await canvas.convertToBlob({ type: "image/jpeg" })], "photo.jpg", { type: "image/jpeg" });
}"""

ENTER = """(field, text) => {
  field.value = text;
  for (const type of ["input", "change"]) field.dispatchEvent(new Event(type, { bubbles: true }));
}"""

# Notes when the browser says that it has put each photo on the display.
NOTE_PAINTS = """
window.paints = [];
new MutationObserver(() => {
  for (const image of document.images) image.elementTiming = "photo";
}).observe(document, { subtree: true, childList: true });
new PerformanceObserver(list => {
  for (const entry of list.getEntries()) paints.push(performance.timeOrigin + entry.renderTime);
}).observe({ type: "element" });
"""


def check_large_photo(browser, site):
    """A 24-megapixel photo is up when its clocks start, after the same wait as a drawing."""
    observer = browser.open(f"{site}?view=study")
    add_picture(observer, "New", MAKE_PHOTO)
    for label, text in [
        ("Least looking", "0.1"), ("Longest trial", "0.5"), ("Window", "1"),
        ("Most habituation trials", "2"), ("Test pairs", "5"),
    ]:
        observer.run(f"({ENTER})({observer.find(f'input[aria-label={json.dumps(label)}]')}, '{text}')")

    observer.click("Run")
    screen = start_with_popup(browser, observer)
    observer.find("button:enabled", "Start trial 1")
    screen.run(NOTE_PAINTS)
    observer.run(NOTE_HEADINGS)
    observer.call("Input.dispatchKeyEvent", type="keyDown", key=" ")
    for number in range(1, 13):
        observer.click(f"Start trial {number}")
    observer.click("Finish")
    observer.find(".trials")
    pictures = observer.run("[...document.querySelectorAll('.trials tbody td:nth-child(3)')].map(it => it.textContent)")
    headings = observer.run("headings")
    waits, photo_starts = {}, []
    for starting, running in itertools.pairwise(headings):
        if "· Test" in running.get("text", ""):
            picture = pictures[int(running["text"].split()[1]) - 1]
            waits.setdefault(picture, []).append(running["at"] - starting["at"])
            if picture != "Bullseye":
                photo_starts.append(running["at"])

    # A busy machine only ever adds to these times, so each is judged by its best trial.
    lags = [paint - start for paint, start in zip(screen.run("paints"), photo_starts, strict=True)]
    assert len(lags) == 5 and min(lags) < 50, f"the photo came {lags} ms after its clocks started"
    assert abs(min(waits["Bullseye"]) - min(waits["photo.jpg (new)"])) < 50, f"the waits were {waits}"
    screen.call("Page.close")
    observer.call("Page.close")


# A GIF of 3000 by 2000 pixels, each of whose frames draws just one of them.
MAKE_GIF = """async frame_count => {
  const start = [...new TextEncoder().encode("GIF89a"), 184, 11, 208, 7, 128, 0, 0, 0, 0, 0, 255, 255, 255];
  const frame = [33, 249, 4, 0, 10, 0, 0, 0, 44, 0, 0, 0, 0, 1, 0, 1, 0, 0, 2, 2, 68, 1, 0];
  const bytes = [...start, ...Array(frame_count).fill(frame).flat(), 59];
  return new File([new Uint8Array(bytes)], "large.gif", { type: "image/gif" });
}"""


def check_scaling(browser, site, frame_count, expected_size):
    """A large picture keeps its shape as it's scaled down, and an animation is left as it is."""
    observer = browser.open(f"{site}?view=study")
    add_picture(observer, "Familiar", f"() => ({MAKE_GIF})({frame_count})")
    observer.click("Run")
    screen = start_with_popup(browser, observer)
    observer.click("Start trial 1")
    image = screen.find(".stimulus:not([hidden]) img.picture")
    size = screen.run(f"[{image}.naturalWidth, {image}.naturalHeight]")
    assert size == expected_size, f"with {frame_count} frames, the baby is shown {size} pixels"
    screen.call("Page.close")
    observer.call("Page.close")


MAKE_CLEAR_PICTURE = """async () => {
  const canvas = new OffscreenCanvas(8, 8);
  canvas.getContext("2d").fillRect(2, 2, 4, 4);
  return new File([await canvas.convertToBlob()], "ink.png", { type: "image/png" });
}"""

COLOR_BEHIND = """element => {
  const color = () => getComputedStyle(element).backgroundColor;
  while (color() == "rgba(0, 0, 0, 0)") element = element.parentElement;
  return color();
}"""


def check_clear_picture(browser, site):
    """Wherever a picture with clear parts is drawn, it has the backdrop that the baby sees."""
    def backdrop(window):
        return window.run(f"({COLOR_BEHIND})({window.find('img.picture')})")

    observer = browser.open(f"{site}?view=study")
    add_picture(observer, "Familiar", MAKE_CLEAR_PICTURE)
    in_study = backdrop(observer)
    observer.click("Run")
    screen = start_with_popup(browser, observer)
    observer.click("Start trial 1")
    for_baby = backdrop(screen)
    observer.click("My mistake")
    observer.click("End session")
    observer.click("End it")
    in_results = backdrop(observer)
    assert in_study == for_baby == in_results, f"the baby sees {for_baby}, not {in_study} and {in_results}"


NOTE_CODES_ON_OFFER = """
window.offered = new Set();
new MutationObserver(() => {
  const field = document.querySelector("form:has(button:enabled) input");
  if (field) offered.add(field.placeholder);
}).observe(document, { subtree: true, childList: true, attributes: true });
"""


TYPE_AT_ONCE = f"""
new MutationObserver((_, observer) => {{
  const field = document.querySelector("form input");
  if (!field) return;
  observer.disconnect();
  ({ENTER})(field, "P01");
}}).observe(document, {{ subtree: true, childList: true }});
"""


def check_codes_while_loading(browser, site):
    """No session can be started under a code that's been used, at any moment after a reload."""
    observer = browser.open(site)
    observer.click("Start session")
    observer.click("End session")
    observer.click("End it")

    # Once a second window can list the session, it has been saved.
    other = browser.open(f"{site}?view=sessions", beside=observer)
    other.find("tbody a", "P01")
    other.call("Page.enable")
    other.call("Page.addScriptToEvaluateOnNewDocument", source=NOTE_CODES_ON_OFFER)
    other.call("Page.navigate", url=site)
    other.find("form:has(button:enabled) [placeholder=P02]")
    offered = other.run("[...offered]")
    assert offered == ["P02"], f"the codes on offer were {offered}"

    other.call("Page.addScriptToEvaluateOnNewDocument", source=TYPE_AT_ONCE)
    other.call("Page.navigate", url=f"{site}?view=run")
    wait_for(lambda: other.run("location.search && document.querySelector('[placeholder=P02]')?.value"), "the code")
    assert other.run("offered.size") == 0, "a session could be started under a typed P01"


@contextlib.contextmanager
def serve(folder):
    class Handler(http.server.SimpleHTTPRequestHandler):
        def log_message(self, *_):
            pass

    with http.server.ThreadingHTTPServer(("127.0.0.1", 0), functools.partial(Handler, directory=folder)) as server:
        threading.Thread(target=server.serve_forever, daemon=True).start()
        yield f"http://127.0.0.1:{server.server_port}/"
        server.shutdown()


@contextlib.contextmanager
def launch():
    program = os.environ.get("CHROME_PATH") or os.environ.get("CHROME") or shutil.which("chromium")
    assert program, "Chromium has to be on the PATH, or named by CHROME_PATH"
    ours, theirs = socket.socketpair()
    ours.settimeout(60)
    with tempfile.TemporaryDirectory(ignore_cleanup_errors=True) as profile:
        # Chromium's sandbox can't start in a container, and only this site is opened.
        flags = ["--headless", "--no-sandbox", "--remote-debugging-pipe", f"--user-data-dir={profile}"]

        # Chromium reads the protocol from descriptor 3, and writes it to 4.
        process = subprocess.Popen(
            ["sh", "-c", 'exec "$@" 3<&0 4<&0 </dev/null >/dev/null 2>&1', "sh", program, *flags],
            stdin=theirs,
            start_new_session=True,
        )
        theirs.close()
        try:
            yield Browser(ours)
        finally:
            os.killpg(process.pid, signal.SIGKILL)
            process.wait()


def main():
    with serve(os.environ["SITE"]) as site, launch() as browser:
        check_no_menu(browser, site)
        check_popup(browser, site)
        check_frozen_screen(browser, site)
        check_stalled_screen(browser, site)
        check_large_photo(browser, site)
        check_scaling(browser, site, 1, [2048, 1366])
        check_scaling(browser, site, 2, [3000, 2000])
        check_clear_picture(browser, site)
        check_codes_while_loading(browser, site)


if __name__ == "__main__":
    main()
