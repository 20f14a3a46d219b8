#!/usr/bin/env python3
"""Presses keys as other layouts send them, where a key's place and its letter differ."""
from chromium import open_game

with open_game(640, 400) as tab:
    tab.take_the_rope()
    tab.fit_first_pane()
    tab.press("KeyP", "p")
    tally, saved = tab.tally(), tab.saved_job()

    # On Colemak, the key in S's place types R.
    tab.press("KeyS", "r")
    assert tab.is_paused() and tab.tally() == tally and tally[0] == "1 of 13", tab.tally()
    assert saved and tab.saved_job() == saved

    tab.click("dialog .primary")
    tab.wait_until(lambda: not tab.is_paused())
    tab.key("keyDown", "KeyS", "r")
    tab.wait_for_frames(20)
    tab.press("KeyP", "p")
    tab.key("keyUp", "KeyS", "r")
    assert tab.saved_job()["place"]["y"] > saved["place"]["y"], "it didn't pay out rope"

    tab.press("KeyR", "r")
    assert not tab.is_paused() and tab.tally()[0] == "0 of 13" and not tab.saved_job()
