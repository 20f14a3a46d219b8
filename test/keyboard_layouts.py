#!/usr/bin/env python3
"""Presses keys as other layouts send them, where a key's place and its letter differ."""
from string import ascii_letters

from chromium import open_game

with open_game(640, 400) as tab:
    tab.take_the_rope()
    tab.fit_first_pane()
    tab.press("KeyP", "p")
    tally, saved = tab.tally(), tab.saved_job()

    # On Colemak, the key in S's place types R.
    tab.press("KeyS", "r")
    assert tab.is_paused() and tab.tally() == tally and tally[0] == "1 of 13", tab.tally()
    assert saved and tab.saved_job() == saved

    tab.click("dialog .primary")
    tab.wait_until(lambda: not tab.is_paused())
    tab.key("keyDown", "KeyS", "r")
    tab.wait_for_frames(20)
    tab.press("KeyP", "p")
    tab.key("keyUp", "KeyS", "r")
    assert tab.saved_job()["place"]["y"] > saved["place"]["y"], "it didn't pay out rope"

    tab.press("KeyR", "r")
    assert not tab.is_paused() and tab.tally()[0] == "0 of 13" and not tab.saved_job()

MOVING_PLACES = ["KeyW", "KeyA", "KeyS", "KeyD", "ArrowUp", "ArrowLeft", "ArrowDown", "ArrowRight", "Space"]
RUSSIAN = [("KeyP", "з"), ("KeyR", "к"), ("KeyM", "ь")]


def state(tab):
    """What a shortcut can change. Starting again ends the pause, so that shows too."""
    return tab.evaluate("""[
      document.querySelector("main").className,
      document.querySelector("[aria-label=Sound]").ariaPressed,
    ]""")


def expect_no_shortcut(tab, screen):
    before = state(tab)
    for place, letter in [(place, letter) for place in MOVING_PLACES for letter in ascii_letters] + RUSSIAN:
        tab.press(place, letter)
        assert state(tab) == before, f"{screen}: {place} is a shortcut when it types {letter}"


# Whatever letter a key that moves her types, it's no shortcut on any screen.
with open_game(640, 400, ["--force-prefers-reduced-motion"]) as tab:
    expect_no_shortcut(tab, "on the title")
    tab.take_the_rope()
    expect_no_shortcut(tab, "while she works")

    # The other keys go by their letters. These are Dvorak's P and R, and AZERTY's M.
    tab.press("KeyR", "p")
    assert tab.is_paused()
    expect_no_shortcut(tab, "during a pause")
    tab.press("KeyO", "r")
    assert not tab.is_paused()
    tab.press("Semicolon", "m")
    assert state(tab)[1] == "false"
