"""Plays the built page in Chromium, for the devices and faults that a page test can't stage."""
import contextlib
import functools
import http.server
import json
import os
import threading

from chromium import open_tab

# This keeps the title's pilot still.
LESS_MOTION = "--force-prefers-reduced-motion"

PAUSE, SOUND = "[aria-label='Pause and help']", "[aria-label=Sound]"


class Game:
    """The player's steps, and what the page shows, in one tab."""

    def __init__(self, tab):
        self.tab = tab

    def tally(self):
        return self.tab.texts(".tally dd")

    def is_paused(self):
        return self.tab.texts("dialog h1") == ["Paused"]

    def saved_job(self):
        return json.loads(self.tab.evaluate("localStorage.panes") or "{}").get("unfinished")

    def take_the_rope(self):
        """Presses the title's main button, which carries on if a job is saved."""
        self.tab.click(".actions .primary")
        self.tab.wait_until(self.tally)

    def pause(self):
        self.tab.press("KeyP", "p")

    def carry_on(self):
        self.tab.press("KeyP", "p")
        self.tab.wait_until(lambda: not self.is_paused())

    def fit_first_pane(self):
        # The page's clock is the real one, so the key comes up from inside, where it can't be late.
        self.tab.evaluate("""(async () => {
          const key = step => document.querySelector("main")
            .dispatchEvent(new KeyboardEvent(step, { code: "ArrowDown", bubbles: true }))
          key("keydown")
          while (!document.querySelector(".advice").textContent.startsWith("Hold still")) {
            await new Promise(requestAnimationFrame)
          }
          key("keyup")
        })()""")
        self.tab.wait_until(
            lambda: self.tab.texts(".in-hand .pane") == ["2"] or self.tab.texts("h1") == ["Every pane is home"]
        )


class QuietHandler(http.server.SimpleHTTPRequestHandler):
    def log_message(self, *_):
        pass


@contextlib.contextmanager
def serve_site():
    """Serves the folder that `stet test --scripts` has built, and gives its address."""
    handler = functools.partial(QuietHandler, directory=os.environ["SITE"])
    with http.server.ThreadingHTTPServer(("127.0.0.1", 0), handler) as server:
        threading.Thread(target=server.serve_forever, daemon=True).start()
        try:
            yield f"http://127.0.0.1:{server.server_port}"
        finally:
            server.shutdown()


@contextlib.contextmanager
def open_game(width, height, flags=(), saved_job=None):
    """A fresh browser, at the title of chapel no. 1."""
    with serve_site() as site, open_tab(flags) as tab:
        tab.resize(width, height)
        if saved_job:
            save = json.dumps({"unfinished": saved_job})
            tab.run_before_each_page(f"localStorage.panes ??= {json.dumps(save)}")
        tab.visit(f"{site}/?church=chapel&window=1")
        tab.wait_until(lambda: tab.texts(".actions .primary"))
        yield Game(tab)
