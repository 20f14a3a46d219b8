#!/usr/bin/env python3
"""Checks where the controls are on a device that has a mouse, a touch screen or both."""
import json
from itertools import combinations

from chromium import open_game

MOUSE = "primaryPointerType=4,availablePointerTypes=4,primaryHoverType=2,availableHoverTypes=2"
TOUCH = "primaryPointerType=2,availablePointerTypes=2,primaryHoverType=1,availableHoverTypes=1"
BOTH = "primaryPointerType=4,availablePointerTypes=6,primaryHoverType=2,availableHoverTypes=3"
BOTH_WITH_TOUCH_FIRST = "primaryPointerType=2,availablePointerTypes=6,primaryHoverType=1,availableHoverTypes=3"
PAUSE, SOUND = "[aria-label='Pause and help']", "[aria-label=Sound]"


def overlap(a, b):
    return min(a[2], b[2]) > max(a[0], b[0]) and min(a[3], b[3]) > max(a[1], b[1])


def faults(tab, width, height, controls):
    """Every opening is in the outside picture, so the controls have to be clear of that too."""
    tab.resize(width, height)
    boxes = {name: tab.boxes(name)[0] for name in controls + [".outside"]}
    found = [f"{a} is on {b}" for a, b in combinations(boxes, 2) if overlap(boxes[a], boxes[b])]
    for name, (left, top, right, bottom) in boxes.items():
        if not (0 <= left < right <= width and 0 <= top < bottom <= height):
            found.append(f"{name} isn't all on the screen")
    for name in controls:
        left, top, right, bottom = boxes[name]
        on_top = f"document.elementFromPoint({(left + right) / 2}, {(top + bottom) / 2})"
        if not tab.evaluate(f"!!{on_top}?.closest({json.dumps(name)})"):
            found.append(f"{name} is covered")
    return [f"{width} by {height}: {fault}" for fault in found]


with open_game(640, 300, [f"--blink-settings={BOTH}"]) as tab:
    tab.take_the_rope()
    tab.fit_first_pane()
    for size in [(640, 300), (640, 320), (667, 320), (740, 300), (844, 300)]:
        found = faults(tab, *size, [".stick", ".kick", PAUSE, SOUND])
        assert not found, found
        tab.wait_for_frames()
        tab.click(PAUSE)
        assert tab.is_paused() and tab.saved_job()["tally"]["kicks"] == 0, size
        tab.press("KeyP", "p")
        tab.wait_until(lambda: not tab.is_paused())

# The smallest screens, and both sides of each edge in the style sheets.
SIZES = [
    (width, height)
    for width in [640, 740, 880, 881, 1025, 1400]
    for height in [300, 330, 352, 353, 375, 400, 448, 449, 480, 544, 545, 639]
] + [(width, height) for width in [320, 390, 481, 520] for height in [520, 545, 700, 1000]]

for device in [MOUSE, TOUCH, BOTH, BOTH_WITH_TOUCH_FIRST]:
    with open_game(640, 300, [f"--blink-settings={device}"]) as tab:
        tab.take_the_rope()
        controls = [PAUSE, SOUND] + ([] if device == MOUSE else [".stick", ".kick"])
        found = [fault for size in SIZES for fault in faults(tab, *size, controls)]
        assert not found, (device, found)
