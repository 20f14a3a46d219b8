import test_tabs { BrowserTab, open_tab, role, wait }
import ./helpers {
  advice, carry_on, carry_on_from, expect_new_job, fit_pane_below, hold, in_hand, is_sound_on,
  kick_and_land, open_title, start_game, tally, wheel,
}
import ./sample_saves { save_of }

with test_tabs

test "each arrow key, and each of W, A, S and D, moves her its own way" {
  (keys, way) = each(
    ("left", "1 m right and 3 m down"),
    ("a", "1 m right and 3 m down"),
    ("right", "2 m left and 3 m down"),
    ("d", "2 m left and 3 m down"),
    ("down", "1 m left and 2 m down"),
    ("s", "1 m left and 2 m down"),
    ("down up up", "1 m left and 3 m down"),
    ("s w w", "1 m left and 3 m down"),
  )

  set_time_limit(2m)
  tab = start_game()
  kick_and_land(tab)
  for key in keys.split(' ') { hold(tab, [key], 400ms) }
  wait(300ms)
  expect advice(tab) == "Opening 1 is {way}."
}

test "opposite keys cancel, and of two keys for one way, the one that's still held counts" {
  set_time_limit(2m)
  tab = start_game()
  kick_and_land(tab)
  expect advice(tab) == "Opening 1 is 1 m left and 3 m down."
  for opposites in [["left", "right"], ["up", "down"]] {
    hold(tab, opposites, 1s)
    expect advice(tab) == "Opening 1 is 1 m left and 3 m down."
  }

  tab.key_down("down")
  tab.key_down("s")
  tab.key_up("down")
  wait(400ms)
  tab.key_up("s")
  expect advice(tab) == "Opening 1 is 1 m left and 2 m down."
}

test "a tap of Space that's over before the next frame is still a kick" {
  tab = start_game()
  tab.press("space")
  wait(200ms)
  expect advice(tab) == "She'll come down at the ring. Steer it onto stone."
}

test "a key that repeats lets go with one release, and one that's pressed with Ctrl does nothing" {
  set_time_limit(2m)
  tab = start_game()
  kick_and_land(tab)
  hold(tab, ["ctrl", "down"], 600ms)
  expect advice(tab) == "Opening 1 is 1 m left and 3 m down."
  tab.key_down("down")
  wait(400ms)
  tab.key_repeat("down")
  tab.key_up("down")
  wait(1s)
  expect advice(tab) == "Opening 1 is 1 m left and 2 m down."
}

test "P carries on from a pause, but asks first if another tab's job is in the way" {
  set_time_limit(2m)
  tab = carry_on(save_of([0, 1, 5]))
  tab.press("p")
  tab.press_in("Show the rival", "p")
  wait(1s)
  expect not tab.is_visible(role(:dialog)) and tally(tab)[2] == "1:01"
  tab.press("p")
  tab.store(:local, "panes", save_of([0, 5]))
  for _ in 0..2 {
    tab.press("p")
    expect tab.is_visible("Replace it") and tab.stored(:local, "panes") == save_of([0, 5])
  }
}

fn m_toggles_sound(tab: BrowserTab) -> Bool {
  was_on = is_sound_on(tab)
  tab.press("m")
  is_sound_on(tab) != was_on
}

test "M works on every screen, but not while a number is being typed" {
  set_time_limit(2m)
  tab = carry_on(save_of([0]))
  expect m_toggles_sound(tab)
  tab.press("p")
  expect tab.is_visible("Paused") and m_toggles_sound(tab)
  tab.click("Leave the rope")
  expect m_toggles_sound(tab)
  tab.focus("Window no.")
  expect not m_toggles_sound(tab)
  for (button, way_out) in [("Logbook", "Close"), ("Start this one", "Cancel")] {
    tab.click(button)
    expect m_toggles_sound(tab)
    tab.click(way_out)
  }

  tab.click("Carry on Chapel, 12 of 13 fitted")
  fit_pane_below(tab)
  wait(2s)
  expect tab.is_visible("Every pane is home") and m_toggles_sound(tab)
}

test "R does nothing while she works, on the title or at the finish" {
  set_time_limit(2m)
  tab = start_game()
  fit_pane_below(tab)
  tab.press("r")
  expect tally(tab) == ["1 of 13", "0", "0:02"]
  wait(1s)
  expect tally(tab) == ["1 of 13", "0", "0:03"]
  tab.press("p")
  tab.click("Leave the rope")
  tab.press("r")
  expect tab.is_visible("Carry on Chapel, 1 of 13 fitted")
  carry_on_from(tab, save_of([0]))
  fit_pane_below(tab)
  wait(2s)
  tab.press("r")
  expect tab.is_visible("Every pane is home")
}

test "R does nothing at the question about another tab's job, and works once that's declined" {
  set_time_limit(2m)
  tab = carry_on(save_of([0, 1, 5]))
  tab.press("p")
  tab.store(:local, "panes", save_of([0, 5]))
  tab.click("Carry on")
  tab.press("r")
  expect tab.is_visible("Replace it") and tally(tab)[0] == "10 of 13"
  tab.click("Cancel")
  tab.press("r")
  expect_new_job(tab)
}

test "R with Ctrl or Cmd doesn't start again, and nor does one that was held from before the pause" {
  set_time_limit(2m)
  tab = carry_on(save_of([0, 1, 5]))
  tab.key_down("r")
  tab.click("Pause and help")
  tab.key_repeat("r")
  tab.key_up("r")
  for keys in ["ctrl+r", "meta+r"] { tab.press(keys) }
  expect tab.is_visible("Paused") and tally(tab)[0] == "10 of 13"
}

test "a long press of Escape leaves the game paused" {
  tab = start_game()
  tab.key_down("escape")
  tab.key_repeat("escape")
  tab.key_up("escape")
  expect tab.is_visible("Leave the rope")
}

test "a long press of M leaves the sound off" {
  tab = start_game()
  tab.key_down("m")
  tab.key_repeat("m")
  tab.key_up("m")
  expect tab.attribute("Sound", "aria-pressed") == "false"
}

test "a kick that's still held as the game pauses doesn't press Carry on" {
  tab = start_game()
  tab.key_down("space")
  tab.click("Pause and help")
  tab.key_repeat("space")
  tab.key_up("space")
  expect tab.is_visible("Leave the rope")
}

test "a key does no more when it's held than when it's pressed once" {
  set_time_limit(2m)
  (is_paused, focused, key) = each(
    (false, "Sound", "p"),
    (true, "Carry on", "escape"),
    (true, "Carry on", "p"),
    (true, "Carry on", "m"),
  )

  tab = carry_on(save_of([0, 5]), frame_rate: 1)
  if is_paused { tab.click("Pause and help") }
  tab.focus(focused)
  tab.key_down(key)
  after_one_press = tab.screen()
  for _ in 0..3 {
    tab.key_repeat(key)
    expect tab.screen() == after_one_press
  }
}

test "a long press of Space on a button still presses it" {
  tab = open_tab(wheel)
  tab.key_down("space")
  tab.key_repeat("space")
  tab.key_up("space")
  expect in_hand(tab) == "1"
}

test "the sound stays off after a reload, and Space then kicks and doesn't press its button" {
  tab = start_game()
  tab.click("Sound")
  tab.press("space")
  wait(200ms)
  expect advice(tab) == "She'll come down at the ring. Steer it onto stone."
  tab.reload()
  tab.click("Take the rope")
  expect tab.attribute("Sound", "aria-pressed") == "false"
  tab.press("m")
  expect tab.attribute("Sound", "aria-pressed") == "true"
}

test "Space, which kicks, presses neither Sound nor Pause, but Enter presses each once" {
  set_time_limit(2m)
  tab = open_title(frame_rate: 5)
  tab.press_in("Sound", "space")
  expect tab.attribute("Sound", "aria-pressed") == "true"
  tab.click("Take the rope")
  for button in ["Sound", "Pause and help"] { tab.press_in(button, "space") }
  expect tab.attribute("Sound", "aria-pressed") == "true" and not tab.is_visible("Paused")
  tab.press_in("Sound", "enter")
  expect tab.attribute("Sound", "aria-pressed") == "false"
  tab.press_in("Pause and help", "enter")
  expect tab.is_visible("Paused")
}

test "Space, which kicks, doesn't press Start again even when that has the focus, but Enter does" {
  set_time_limit(2m)
  tab = carry_on(save_of([0, 1, 5]))
  tab.press("p")
  for keys in ["space", "shift+space"] { tab.press_in("Start again", keys) }
  expect tab.is_visible("Paused") and tally(tab)[0] == "10 of 13"
  tab.press("enter")
  expect_new_job(tab)
}
