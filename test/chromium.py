"""Drives the built site in Chromium, on the real clock, for the scripts in this folder."""
import contextlib
import functools
import http.server
import json
import os
import shutil
import signal
import socket
import subprocess
import tempfile
import threading
import time

ENTER = """(field, text) => {
  field.value = text;
  for (const type of ["input", "change"]) field.dispatchEvent(new Event(type, { bubbles: true }));
}"""


class Browser:
    """Chromium, spoken to by its DevTools protocol."""

    def __init__(self, connection, site):
        self.connection, self.site, self.unread, self.last_id = connection, site, b"", 0

    def call(self, method, session=None, **params):
        self.last_id += 1
        request = {"id": self.last_id, "method": method, "params": params}
        if session:
            request["sessionId"] = session
        self.connection.sendall(json.dumps(request).encode() + b"\0")
        while True:
            while b"\0" not in self.unread:
                received = self.connection.recv(65536)
                assert received, "Chromium has gone"
                self.unread += received
            text, self.unread = self.unread.split(b"\0", 1)
            reply = json.loads(text)
            if reply.get("id") == self.last_id:
                assert "result" in reply, reply
                return reply["result"]

    @contextlib.contextmanager
    def open(self, query=""):
        """Opens the site with nothing saved. Afterwards, closes that window and all that share its storage."""
        context = self.call("Target.createBrowserContext")["browserContextId"]
        try:
            yield self.open_in(context, query)
        finally:
            self.call("Target.disposeBrowserContext", browserContextId=context)

    def open_in(self, context, query):
        target = self.call("Target.createTarget", url=self.site + query, browserContextId=context)
        return Window(self, target["targetId"], context)


class Window:
    def __init__(self, browser, target, context):
        self.browser, self.target, self.context = browser, target, context
        self.session = browser.call("Target.attachToTarget", targetId=target, flatten=True)["sessionId"]
        self.call("Emulation.setFocusEmulationEnabled", enabled=True)

    def open_beside(self, query=""):
        """Opens another window, which shares this one's storage."""
        return self.browser.open_in(self.context, query)

    def visit(self, query=""):
        self.run("window.is_old = true")
        self.call("Page.navigate", url=self.browser.site + query)
        wait_for(lambda: self.run("!window.is_old"), f"the page at /{query}")

    def run_before_each_page(self, code):
        self.call("Page.enable")
        self.call("Page.addScriptToEvaluateOnNewDocument", source=code)

    def call(self, method, **params):
        return self.browser.call(method, self.session, **params)

    def run(self, code):
        reply = self.call(
            "Runtime.evaluate", expression=code, awaitPromise=True, returnByValue=True, userGesture=True
        )
        assert "exceptionDetails" not in reply, reply
        return reply["result"].get("value")

    def find(self, selector, words=""):
        """Waits for an element that has these words, and gives the code that finds it."""
        matches = f"[...document.querySelectorAll({json.dumps(selector)})]"
        code = f"{matches}.find(it => it.textContent.includes({json.dumps(words)}))"
        wait_for(lambda: self.run(f"!!{code}"), f"{selector} {words}")
        return code

    def text(self, selector):
        return self.run(f"{self.find(selector)}.textContent")

    def texts(self, selector):
        """Gives the words of each element that's there now, and doesn't wait for one."""
        return self.run(f"[...document.querySelectorAll({json.dumps(selector)})].map(it => it.textContent)")

    def click(self, words):
        self.run(f"{self.find('a, button:enabled', words)}.click()")

    def type(self, label, text):
        field = self.find(f"input[aria-label={json.dumps(label)}]")
        self.run(f"({ENTER})({field}, {json.dumps(text)})")


def wait_for(answer, description):
    deadline = time.monotonic() + 30
    while not (found := answer()):
        assert time.monotonic() < deadline, f"gave up waiting for {description}"
        time.sleep(0.05)
    return found


@contextlib.contextmanager
def serve(folder):
    class Handler(http.server.SimpleHTTPRequestHandler):
        def log_message(self, *_):
            pass

    with http.server.ThreadingHTTPServer(("127.0.0.1", 0), functools.partial(Handler, directory=folder)) as server:
        threading.Thread(target=server.serve_forever, daemon=True).start()
        yield f"http://127.0.0.1:{server.server_port}/"
        server.shutdown()


@contextlib.contextmanager
def launch():
    """Serves the built site, and gives a browser to open it in."""
    program = os.environ.get("CHROME_PATH") or os.environ.get("CHROME") or shutil.which("chromium")
    assert program, "Chromium has to be on the PATH, or named by CHROME_PATH"
    ours, theirs = socket.socketpair()
    ours.settimeout(60)
    with serve(os.environ["SITE"]) as site, tempfile.TemporaryDirectory(ignore_cleanup_errors=True) as profile:
        # Chromium's sandbox can't start in a container, and only this site is opened.
        flags = ["--headless", "--no-sandbox", "--remote-debugging-pipe", f"--user-data-dir={profile}"]

        # Chromium reads the protocol from descriptor 3, and writes it to 4.
        process = subprocess.Popen(
            ["sh", "-c", 'exec "$@" 3<&0 4<&0 </dev/null >/dev/null 2>&1', "sh", program, *flags],
            stdin=theirs,
            start_new_session=True,
        )
        theirs.close()
        try:
            yield Browser(ours, site)
        finally:
            os.killpg(process.pid, signal.SIGKILL)
            process.wait()
