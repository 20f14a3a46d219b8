"""Drives the built page in Chromium, for the devices and faults that a page test can't stage."""
import contextlib
import functools
import http.server
import json
import os
import select
import shutil
import signal
import subprocess
import tempfile
import threading
import time

PATIENCE = 60


class QuietHandler(http.server.SimpleHTTPRequestHandler):
    def log_message(self, *_):
        pass


class Tab:
    """One tab, which is spoken to in the DevTools protocol, over a pair of pipes."""

    def __init__(self, commands, replies):
        self.commands, self.replies = commands, replies
        self.unread, self.last_id, self.session = b"", 0, None
        target = self.call_browser("Target.createTarget", url="about:blank")["targetId"]
        self.session = self.call_browser("Target.attachToTarget", targetId=target, flatten=True)["sessionId"]
        self.call("Emulation.setFocusEmulationEnabled", enabled=True)

    def call_browser(self, method, **params):
        return self.send({"method": method, "params": params})

    def call(self, method, **params):
        return self.send({"method": method, "params": params, "sessionId": self.session})

    def send(self, message):
        self.last_id += 1
        os.write(self.commands, json.dumps({**message, "id": self.last_id}).encode() + b"\0")
        while True:
            while b"\0" not in self.unread:
                assert select.select([self.replies], [], [], PATIENCE)[0], f"no reply to {message}"
                more = os.read(self.replies, 1 << 20)
                assert more, "Chromium has gone"
                self.unread += more
            text, self.unread = self.unread.split(b"\0", 1)
            reply = json.loads(text)
            if reply.get("id") == self.last_id:
                assert "error" not in reply, (message, reply)
                return reply["result"]

    def evaluate(self, script):
        reply = self.call("Runtime.evaluate", expression=script, returnByValue=True, awaitPromise=True)
        assert "exceptionDetails" not in reply, (script, reply)
        return reply["result"].get("value")

    def wait_until(self, condition):
        deadline = time.monotonic() + PATIENCE
        while not condition():
            assert time.monotonic() < deadline, f"gave up waiting, at: {self.texts('main')}"
            time.sleep(0.02)

    def wait_for_frames(self, count=3):
        for _ in range(count):
            self.evaluate("new Promise(requestAnimationFrame)")

    def resize(self, width, height):
        self.call("Emulation.setDeviceMetricsOverride", width=width, height=height, deviceScaleFactor=1, mobile=False)

    def texts(self, selector):
        return self.evaluate(f"[...document.querySelectorAll({json.dumps(selector)})].map(it => it.textContent)")

    def boxes(self, selector):
        """The left, top, right and bottom of each match."""
        return self.evaluate(
            f"[...document.querySelectorAll({json.dumps(selector)})]"
            ".map(it => it.getBoundingClientRect()).map(it => [it.left, it.top, it.right, it.bottom])"
        )

    def click(self, selector):
        """Clicks whatever is on top at the middle of the one match."""
        [(left, top, right, bottom)] = self.boxes(selector)
        for step in ["mousePressed", "mouseReleased"]:
            self.call("Input.dispatchMouseEvent", type=step, x=(left + right) / 2, y=(top + bottom) / 2, button="left", clickCount=1)

    def key(self, step, place, letter):
        self.call("Input.dispatchKeyEvent", type=step, code=place, key=letter)

    def press(self, place, letter):
        self.key("keyDown", place, letter)
        self.key("keyUp", place, letter)

    def tally(self):
        return self.texts(".tally dd")

    def is_paused(self):
        return self.texts("dialog h1") == ["Paused"]

    def take_the_rope(self):
        self.click(".actions .primary")
        self.wait_until(self.tally)

    def fit_first_pane(self):
        # The page's clock is the real one, so the key comes up from inside, where it can't be late.
        self.evaluate("""(async () => {
          const key = step => document.querySelector("main")
            .dispatchEvent(new KeyboardEvent(step, { code: "ArrowDown", bubbles: true }))
          key("keydown")
          while (!document.querySelector(".advice").textContent.startsWith("Hold still")) {
            await new Promise(requestAnimationFrame)
          }
          key("keyup")
        })()""")
        self.wait_until(lambda: self.texts(".in-hand .pane") == ["2"] or self.texts("h1") == ["Every pane is home"])

    def saved_job(self):
        return json.loads(self.evaluate("localStorage.panes") or "{}").get("unfinished")


@contextlib.contextmanager
def open_game(width, height, flags=(), saved_job=None):
    """A fresh browser, at the title of chapel no. 1."""
    program = os.environ.get("CHROME") or os.environ.get("CHROME_PATH") or shutil.which("chromium")
    assert program, "Chromium wasn't found"
    handler = functools.partial(QuietHandler, directory=os.environ["SITE"])
    with http.server.ThreadingHTTPServer(("127.0.0.1", 0), handler) as server, \
            tempfile.TemporaryDirectory(ignore_cleanup_errors=True) as profile:
        threading.Thread(target=server.serve_forever, daemon=True).start()
        browser = subprocess.Popen(
            ["sh", "-c", 'exec "$@" 3<&0 4>&1 </dev/null >/dev/null', "sh", program, "--headless", "--no-sandbox",
             "--remote-debugging-pipe", "--disable-background-networking", f"--user-data-dir={profile}", *flags],
            stdin=subprocess.PIPE, stdout=subprocess.PIPE, stderr=subprocess.DEVNULL, start_new_session=True,
        )
        try:
            tab = Tab(browser.stdin.fileno(), browser.stdout.fileno())
            tab.resize(width, height)
            if saved_job:
                save = json.dumps({"unfinished": saved_job})
                tab.call("Page.enable")
                tab.call("Page.addScriptToEvaluateOnNewDocument", source=f"localStorage.panes ??= {json.dumps(save)}")
            tab.call("Page.navigate", url=f"http://127.0.0.1:{server.server_port}/?church=chapel&window=1")
            tab.wait_until(lambda: tab.texts(".actions .primary"))
            yield tab
        finally:
            os.killpg(browser.pid, signal.SIGKILL)
            browser.wait()
            server.shutdown()
