#!/usr/bin/env python3
"""Restarts the browser's GPU process, as a driver's reset would, and checks what comes back."""
import unittest

from game import LESS_MOTION, open_game

FLAGS = [
    # A canvas is lost in a reset only if the GPU holds it.
    "--enable-gpu", "--ignore-gpu-blocklist", "--enable-gpu-rasterization",
    # SwiftShader is a GPU in software, so no graphics card is needed.
    "--use-gl=angle", "--use-angle=swiftshader", "--enable-unsafe-swiftshader",
    # Otherwise Chromium gives up on the GPU after a few resets.
    "--disable-gpu-process-crash-limit",
    LESS_MOTION,
]

# These change from frame to frame while she works, as the opening glows.
MOVING = ["layer-worker", "layer-shadow"]

ONE_PANE_LEFT = {
    "church": "chapel",
    "seed": 1,
    "workshop": {"list": [0], "in_hand": None, "fitted": [False] + [True] * 12},
    "tally": {"ticks": 7200, "kicks": 20, "cracks": 2},
}


def pictures(tab):
    """The name of each canvas that's in view, with a small copy of how it looks over black."""
    return tab.evaluate("""[...document.querySelectorAll("canvas")].filter(it => it.clientWidth).map(canvas => {
      const pen = new OffscreenCanvas(96, 96).getContext("2d")
      pen.fillRect(0, 0, 96, 96)
      pen.drawImage(canvas, 0, 0, 96, 96)
      const colors = pen.getImageData(0, 0, 96, 96).data.filter((_, index) => index % 4 < 3)
      return [canvas.className || canvas.parentElement.id, [...colors]]
    })""")


def reset_graphics(tab):
    tab.evaluate("""
      window.lost = new Set(document.querySelectorAll("canvas"))
      addEventListener("contextrestored", event => lost.delete(event.target), { capture: true })
    """)
    tab.call_browser("Browser.crashGpuProcess")
    tab.wait_until(lambda: tab.evaluate("[...lost].every(it => !it.clientWidth)"))


def are_alike(old, new):
    # The GPU smooths fine edges a little differently, by what it has drawn before.
    return sum(abs(a - b) for a, b in zip(old, new)) <= 0.01 * sum(old)


def expect_pictures_back(tab, screen, moving=()):
    tab.wait_for_frames()
    before = pictures(tab)
    reset_graphics(tab)

    # This counts frames, and not a second, so that a slow machine gives the same answer.
    tab.wait_for_frames()
    after = pictures(tab)
    assert [name for name, _ in before] == [name for name, _ in after]
    wrong = [
        name for (name, old), (_, new) in zip(before, after)
        if (any(old) != any(new) if name in moving else not are_alike(old, new))
    ]
    assert not wrong, f"{screen}: these didn't come back: {wrong}"


class GraphicsReset(unittest.TestCase):
    def test_the_pictures_come_back_and_the_job_is_untouched(self):
        with open_game(1280, 800, FLAGS) as game:
            expect_pictures_back(game.tab, "on the title")

            game.take_the_rope()
            game.fit_first_pane()
            saved = game.saved_job()
            expect_pictures_back(game.tab, "while she works", moving=MOVING)
            assert game.tally()[:2] == ["1 of 13", "0"] and not game.is_paused()
            assert game.saved_job() == saved

            game.pause()
            tally, saved = game.tally(), game.saved_job()
            expect_pictures_back(game.tab, "during a pause")
            assert game.is_paused() and game.tally() == tally
            assert game.saved_job() == saved and saved["recording"]

    def test_every_canvas_comes_back_on_a_phone_where_one_picture_is_hidden(self):
        with open_game(390, 700, FLAGS, saved_job=ONE_PANE_LEFT) as game:
            tab = game.tab
            expect_pictures_back(tab, "on a phone's title")
            game.take_the_rope()
            game.pause()
            expect_pictures_back(tab, "during a phone's pause")
            game.carry_on()
            game.fit_first_pane()
            expect_pictures_back(tab, "at the finish")

            tab.click(".actions .primary")
            tab.wait_until(lambda: tab.texts(".logbook-line button"))
            tab.click(".logbook-line button")
            tab.wait_until(lambda: any(name == "entry-chapel-1" and any(pixels) for name, pixels in pictures(tab)))
            expect_pictures_back(tab, "in the logbook")


if __name__ == "__main__":
    unittest.main()
