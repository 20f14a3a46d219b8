#!/usr/bin/env python3
"""Checks where the controls are on a device that has a mouse, a touch screen or both."""
import json
import unittest
from itertools import combinations

from game import PAUSE, SOUND, open_game

# These are Chromium's bits for a kind of pointer, and for whether it can hover.
COARSE, FINE = 2, 4
NO_HOVER, HOVER = 1, 2
MOUSE, TOUCH = (FINE, HOVER), (COARSE, NO_HOVER)

TOOLS, PAD = [PAUSE, SOUND], [".stick", ".kick"]

# The last pixel before each edge in the style sheets' media queries, where a rem is 16 pixels. The
# widths are 24, 30, 55, 64 and 80 rem, and the heights 22, 28, 34 and 46. A new edge belongs here.
WIDTH_EDGES = [384, 480, 880, 1024, 1279]
HEIGHT_EDGES = [352, 448, 544, 736]

WIDTHS = [320, 390, 520, 640, 740, 1400] + [edge + step for edge in WIDTH_EDGES for step in [0, 1]]
HEIGHTS = [300, 330, 375, 400, 480, 639] + [edge + step for edge in HEIGHT_EDGES for step in [0, 1]]

# The game fits a screen that's under 640 wide only if it's at least 520 high.
SIZES = [
    (width, height)
    for width in WIDTHS
    for height in (HEIGHTS if width >= 640 else [520, 545, 700, 1000])
]


def device(main, other=(0, 0)):
    """The flags that give Chromium a main pointer, and perhaps another."""
    return [
        f"--blink-settings=primaryPointerType={main[0]},availablePointerTypes={main[0] | other[0]},"
        f"primaryHoverType={main[1]},availableHoverTypes={main[1] | other[1]}"
    ]


def overlap(a, b):
    return min(a[2], b[2]) > max(a[0], b[0]) and min(a[3], b[3]) > max(a[1], b[1])


def faults(tab, width, height, controls):
    """Every opening is in the outside picture, so the controls have to be clear of that too."""
    tab.resize(width, height)
    boxes = {name: tab.boxes(name)[0] for name in controls + [".outside"]}
    found = [f"{a} is on {b}" for a, b in combinations(boxes, 2) if overlap(boxes[a], boxes[b])]
    for name, (left, top, right, bottom) in boxes.items():
        if not (0 <= left < right <= width and 0 <= top < bottom <= height):
            found.append(f"{name} isn't all on the screen")
    for name in controls:
        left, top, right, bottom = boxes[name]
        on_top = f"document.elementFromPoint({(left + right) / 2}, {(top + bottom) / 2})"
        if not tab.evaluate(f"!!{on_top}?.closest({json.dumps(name)})"):
            found.append(f"{name} is covered")
    return [f"{width} by {height}: {fault}" for fault in found]


def expect_clear_at_every_size(flags, controls):
    with open_game(640, 300, flags) as game:
        game.take_the_rope()
        found = [fault for size in SIZES for fault in faults(game.tab, *size, controls)]
        assert not found, found


class MouseAndTouch(unittest.TestCase):
    def test_a_click_on_pause_never_kicks_on_a_short_screen_that_has_touch(self):
        with open_game(640, 300, device(MOUSE, TOUCH)) as game:
            game.take_the_rope()
            game.fit_first_pane()
            for size in [(640, 300), (640, 320), (667, 320), (740, 300), (844, 300)]:
                found = faults(game.tab, *size, TOOLS + PAD)
                assert not found, found
                game.tab.wait_for_frames()
                game.tab.click(PAUSE)
                assert game.is_paused() and game.saved_job()["tally"]["kicks"] == 0, size
                game.carry_on()

    def test_the_controls_are_clear_with_a_mouse(self):
        expect_clear_at_every_size(device(MOUSE), TOOLS)

    def test_the_controls_are_clear_with_touch(self):
        expect_clear_at_every_size(device(TOUCH), TOOLS + PAD)

    def test_the_controls_are_clear_with_a_mouse_and_then_touch(self):
        expect_clear_at_every_size(device(MOUSE, TOUCH), TOOLS + PAD)

    def test_the_controls_are_clear_with_touch_and_then_a_mouse(self):
        expect_clear_at_every_size(device(TOUCH, MOUSE), TOOLS + PAD)


if __name__ == "__main__":
    unittest.main()
