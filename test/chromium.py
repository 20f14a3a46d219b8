"""Starts Chromium, and speaks its DevTools protocol. The game's own steps are in game.py."""
import contextlib
import json
import os
import select
import shutil
import signal
import subprocess
import tempfile
import time

# The seconds to wait for anything, which is enough for a slow machine.
PATIENCE = 60

FLAGS = [
    "--headless",
    # Chromium's sandbox won't start for root, which is who runs the tests in a container. The only
    # page that's opened is our own.
    "--no-sandbox",
    # With pipes, there's no port to choose, and no need for a WebSocket library.
    "--remote-debugging-pipe",
    # Nothing should leave this machine, not even a check for updates.
    "--disable-background-networking",
]

# Chromium reads commands from descriptor 3 and writes replies to 4, but Popen can only connect 0 to 2.
# So a shell moves its input and output to those, and gives Chromium /dev/null in their place.
WITH_PIPES_MOVED = ["sh", "-c", 'exec "$@" 3<&0 4>&1 </dev/null >/dev/null', "sh"]


class Tab:
    """One tab, which is spoken to in the DevTools protocol, over a pair of pipes."""

    def __init__(self, commands, replies):
        self.commands, self.replies = commands, replies
        self.unread, self.last_id, self.session = b"", 0, None
        target = self.call_browser("Target.createTarget", url="about:blank")["targetId"]
        self.session = self.call_browser("Target.attachToTarget", targetId=target, flatten=True)["sessionId"]

        # Without this, a headless tab doesn't count as having the focus.
        self.call("Emulation.setFocusEmulationEnabled", enabled=True)

    def call_browser(self, method, **params):
        return self.send({"method": method, "params": params})

    def call(self, method, **params):
        return self.send({"method": method, "params": params, "sessionId": self.session})

    def send(self, message):
        """Each message is JSON that ends in a zero byte. Events that come before the reply are dropped."""
        self.last_id += 1
        os.write(self.commands, json.dumps({**message, "id": self.last_id}).encode() + b"\0")
        while True:
            while b"\0" not in self.unread:
                assert select.select([self.replies], [], [], PATIENCE)[0], f"no reply to {message}"
                more = os.read(self.replies, 1 << 20)
                assert more, "Chromium has gone"
                self.unread += more
            text, self.unread = self.unread.split(b"\0", 1)
            reply = json.loads(text)
            if reply.get("id") == self.last_id:
                assert "error" not in reply, (message, reply)
                return reply["result"]

    def evaluate(self, script):
        reply = self.call("Runtime.evaluate", expression=script, returnByValue=True, awaitPromise=True)
        assert "exceptionDetails" not in reply, (script, reply)
        return reply["result"].get("value")

    def wait_until(self, condition):
        deadline = time.monotonic() + PATIENCE
        while not condition():
            assert time.monotonic() < deadline, f"gave up waiting, at: {self.texts('body')}"
            time.sleep(0.02)

    def wait_for_frames(self, count=3):
        for _ in range(count):
            self.evaluate("new Promise(requestAnimationFrame)")

    def resize(self, width, height):
        self.call("Emulation.setDeviceMetricsOverride", width=width, height=height, deviceScaleFactor=1, mobile=False)

    def visit(self, address):
        self.call("Page.navigate", url=address)

    def run_before_each_page(self, script):
        self.call("Page.enable")
        self.call("Page.addScriptToEvaluateOnNewDocument", source=script)

    def texts(self, selector):
        return self.evaluate(f"[...document.querySelectorAll({json.dumps(selector)})].map(it => it.textContent)")

    def boxes(self, selector):
        """The left, top, right and bottom of each match."""
        return self.evaluate(
            f"[...document.querySelectorAll({json.dumps(selector)})]"
            ".map(it => it.getBoundingClientRect()).map(it => [it.left, it.top, it.right, it.bottom])"
        )

    def click(self, selector):
        """Clicks whatever is on top at the middle of the one match."""
        [(left, top, right, bottom)] = self.boxes(selector)
        for step in ["mousePressed", "mouseReleased"]:
            self.call("Input.dispatchMouseEvent", type=step, x=(left + right) / 2, y=(top + bottom) / 2, button="left", clickCount=1)

    def key(self, step, place, letter):
        self.call("Input.dispatchKeyEvent", type=step, code=place, key=letter)

    def press(self, place, letter):
        self.key("keyDown", place, letter)
        self.key("keyUp", place, letter)


@contextlib.contextmanager
def open_tab(flags=()):
    """A blank tab in a fresh browser, which has a profile of its own."""
    program = os.environ.get("CHROME") or os.environ.get("CHROME_PATH") or shutil.which("chromium")
    assert program, "Chromium wasn't found"
    with tempfile.TemporaryDirectory(ignore_cleanup_errors=True) as profile:
        # It gets a process group of its own, so that its helpers can be ended with it.
        browser = subprocess.Popen(
            [*WITH_PIPES_MOVED, program, *FLAGS, f"--user-data-dir={profile}", *flags],
            stdin=subprocess.PIPE, stdout=subprocess.PIPE, stderr=subprocess.DEVNULL, start_new_session=True,
        )
        with browser:
            try:
                yield Tab(browser.stdin.fileno(), browser.stdout.fileno())
            finally:
                os.killpg(browser.pid, signal.SIGKILL)
