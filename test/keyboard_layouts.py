#!/usr/bin/env python3
"""Presses keys as other layouts send them, where a key's place and its letter differ."""
import unittest
from string import ascii_letters

from game import LESS_MOTION, SOUND, open_game

# Each key is its place, and then the letter that it types.
COLEMAK_R = ("KeyS", "r")
DVORAK_P, DVORAK_R = ("KeyR", "p"), ("KeyO", "r")
AZERTY_M = ("Semicolon", "m")
RUSSIAN = [("KeyP", "з"), ("KeyR", "к"), ("KeyM", "ь")]

MOVING_PLACES = ["KeyW", "KeyA", "KeyS", "KeyD", "ArrowUp", "ArrowLeft", "ArrowDown", "ArrowRight", "Space"]


def state(tab):
    """What a shortcut can change. Starting again ends the pause, so that shows too."""
    return tab.evaluate(f"""({{
      phase: document.querySelector("main").className,
      sound: document.querySelector("{SOUND}").ariaPressed,
    }})""")


def expect_no_shortcut(tab, screen):
    before = state(tab)
    for place, letter in [(place, letter) for place in MOVING_PLACES for letter in ascii_letters] + RUSSIAN:
        tab.press(place, letter)
        assert state(tab) == before, f"{screen}: {place} is a shortcut when it types {letter}"


class KeyboardLayouts(unittest.TestCase):
    def test_colemaks_r_pays_out_rope_and_never_starts_again(self):
        with open_game(640, 400) as game:
            game.take_the_rope()
            game.fit_first_pane()
            game.pause()
            tally, saved = game.tally(), game.saved_job()

            game.tab.press(*COLEMAK_R)
            assert game.is_paused() and game.tally() == tally and tally[0] == "1 of 13", game.tally()
            assert saved and game.saved_job() == saved

            game.tab.click("dialog .primary")
            game.tab.wait_until(lambda: not game.is_paused())
            game.tab.key("keyDown", *COLEMAK_R)
            game.tab.wait_for_frames(20)
            game.pause()
            game.tab.key("keyUp", *COLEMAK_R)
            assert game.saved_job()["place"]["y"] > saved["place"]["y"], "it didn't pay out rope"

            game.tab.press("KeyR", "r")
            assert not game.is_paused() and game.tally()[0] == "0 of 13" and not game.saved_job()

    def test_shortcuts_go_by_their_latin_letters_except_on_keys_that_move_her(self):
        with open_game(640, 400, [LESS_MOTION]) as game:
            expect_no_shortcut(game.tab, "on the title")
            game.take_the_rope()
            expect_no_shortcut(game.tab, "while she works")
            game.tab.press(*DVORAK_P)
            assert game.is_paused()
            expect_no_shortcut(game.tab, "during a pause")
            game.tab.press(*DVORAK_R)
            assert not game.is_paused()
            game.tab.press(*AZERTY_M)
            assert state(game.tab)["sound"] == "false"


if __name__ == "__main__":
    unittest.main()
