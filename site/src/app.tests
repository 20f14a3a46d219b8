import test_tabs { BrowserTab, becomes_true, css, open_tab, role, wait }
import ./helpers {
  advice, carry_on, crack_notice, fit_pane_below, hold, in_hand, is_sound_on, open_title,
  start_game, tally, wheel, workshop_list,
}
import ./sample_saves { save_of }

with test_tabs

test "a game starts with the first pane in hand and the rest on the list" {
  tab = open_tab("/")
  tab.click("Abbey 25 panes")
  tab.click("Take the rope")
  expect tally(tab) == ["0 of 25", "0", "0:00"] and in_hand(tab) == "1"
  expect workshop_list(tab) == List.filled_by(24, i => "{i + 2}").join(" ")
}

test "the address names the window, and one that makes no sense is ignored" {
  tab = open_tab("/?church=cathedral&window=77")
  expect tab.value("Window no.") == "77"
  expect tab.texts(css(".churches [aria-pressed=true]")) == ["Cathedral 37 panes"]
  tab.click("Abbey 25 panes")
  expect tab.address() == "/?church=abbey&window=77"
  tab.click("Another")
  expect tab.value("Window no.") != "77"
  tab.visit("/?church=barn&window=-5")
  expect tab.texts(css(".churches [aria-pressed=true]")) == ["Chapel 13 panes"]
}

test "nothing that the pilot does behind the title counts for the player" {
  tab = open_title(frame_rate: 10)
  wait(4s)
  tab.press("space")
  expect tally(tab) == ["0 of 13", "0", "0:00"]
  wait(500ms)
  expect advice(tab) == "Kick off and pay out rope, to bound down to opening 1."
}

test "the first pane doesn't go in by itself" {
  set_time_limit(2m)
  (church, seed) = each(("chapel", 30), ("abbey", 8), ("cathedral", 47))
  tab = start_game("/?church={church}&window={seed}", frame_rate: 10)
  wait(5s)
  expect tally(tab)[0].starts_with("0 of ") and in_hand(tab) == "1"
  expect advice(tab) == "Kick off and pay out rope, to bound down to opening 1."
}

test "she fits a pane by standing still beside its opening, and is handed the next" {
  tab = start_game()
  fit_pane_below(tab)
  expect tally(tab)[..2] == ["1 of 13", "0"] and in_hand(tab) == "2"
  expect workshop_list(tab) == "3 4 5 6 7 8 9 10 11 12 13"
}

test "a tap of Space that's over before the next frame is still a kick" {
  tab = start_game()
  tab.press("space")
  wait(200ms)
  expect advice(tab) == "She'll come down at the ring. Steer it onto stone."
}

test "pausing stops the clock, and lets go of the keys" {
  tab = start_game()
  tab.press("space")
  wait(2s)
  tab.key_down("s")
  tab.press(each("p", "escape"))
  expect tab.is_visible(role(:dialog))
  wait(5s)
  expect tally(tab)[2] == "0:02"
  tab.click("Carry on")
  wait(1s)
  expect tally(tab)[2] == "0:03" and advice(tab) == "Opening 1 is 1 m left and 3 m down."
}

test "each arrow key, and each of W, A, S and D, moves her its own way" {
  (keys, way) = each(
    ("left", "1 m right and 3 m down"),
    ("a", "1 m right and 3 m down"),
    ("right", "2 m left and 3 m down"),
    ("d", "2 m left and 3 m down"),
    ("down", "1 m left and 2 m down"),
    ("s", "1 m left and 2 m down"),
    ("down up up", "1 m left and 3 m down"),
    ("s w w", "1 m left and 3 m down"),
  )

  set_time_limit(2m)
  tab = start_game()
  tab.press("space")
  wait(1s)
  for key in keys.split(' ') { hold(tab, [key], 400ms) }
  wait(300ms)
  expect advice(tab) == "Opening 1 is {way}."
}

test "a key that repeats lets go with one release, and one that's pressed with Ctrl does nothing" {
  set_time_limit(2m)
  tab = start_game()
  tab.press("space")
  wait(1s)
  hold(tab, ["ctrl", "down"], 600ms)
  expect advice(tab) == "Opening 1 is 1 m left and 3 m down."
  tab.key_down("down")
  wait(400ms)
  tab.key_repeat("down")
  tab.key_up("down")
  wait(1s)
  expect advice(tab) == "Opening 1 is 1 m left and 2 m down."
}

test "a long gap between frames counts as a tenth of a second" {
  set_time_limit(2m)
  tab = start_game()
  tab.set_frame_rate(1)
  wait(15s)
  expect tally(tab)[2] == "0:01"
}

test "the sound stays off after a reload, and Space then kicks and doesn't press its button" {
  tab = start_game()
  tab.click("Sound")
  tab.press("space")
  wait(200ms)
  expect advice(tab) == "She'll come down at the ring. Steer it onto stone."
  tab.reload()
  tab.click("Take the rope")
  expect tab.attribute("Sound", "aria-pressed") == "false"
  tab.press("m")
  expect tab.attribute("Sound", "aria-pressed") == "true"
}

test "landing on a fitted pane sends it to the end of the list, and the page says so" {
  tab = carry_on(save_of([4, 7]))
  hold(tab, ["down", "space"], 1s)
  expect becomes_true(3s, () => tally(tab)[1] == "3")
  expect tally(tab)[0] == "10 of 13" and in_hand(tab) == "5" and workshop_list(tab) == "8 1"
  expect tab.is_visible(crack_notice)
  expect advice(tab) == "No footing here. Haul in or pay out to reach stone."
  tab.reload()
  tab.click("Carry on Chapel, 10 of 13 fitted")
  expect in_hand(tab) == "5" and workshop_list(tab) == "8 1"
}

test "random clicks and keys never break the page" {
  set_time_limit(2m)
  tab = open_title(frame_rate: 5)
  tab.run_random_steps(30)
}

test "going to another tab pauses the game, and Escape carries on" {
  tab = start_game()
  tab.hide()
  wait(3s)
  tab.show()
  expect tab.is_visible(role(:dialog))
  tab.press("escape")
  wait(1s)
  expect not tab.is_visible(role(:dialog)) and tally(tab)[2] == "0:01"
}

test "time slows down just before a crack" {
  tab = carry_on(save_of([4, 7]))

  // At full speed, this kick would come down after about 1.55 seconds.
  hold(tab, ["down", "space"], 1s)
  wait(850ms)
  expect tally(tab)[1] == "2"
  wait(500ms)
  expect tally(tab)[1] == "3"
}

test "the window that a visitor first sees is in the address, for a friend to open" {
  tab = open_tab("/")
  friend = open_tab(tab.address(), browser: "friend's")
  expect friend.value("Window no.") == tab.value("Window no.")
  expect tab.address().starts_with("/?church=chapel&window=")
}

fn expect_window_in_address(tab: BrowserTab) {
  church = tab.texts(css(".churches [aria-pressed=true]"))[0].cut(' ').0.lower_ascii()
  seed = tab.value("Window no.")
  expect tab.address() == "/?church={church}&window={seed}"
}

test "however a window comes to be on the title screen, the address names it" {
  set_time_limit(2m)
  tab = open_tab(each("/?church=abbey", "/?window=77", "/?church=barn&window=-5", wheel))
  expect_window_in_address(tab)
  for button in ["Another", "Cathedral 37 panes"] {
    tab.click(button)
    expect_window_in_address(tab)
  }
}

const refusal = "Type a whole number from 1 to 999999."

test "a typed number chooses its window, and anything else is refused" {
  set_time_limit(2m)
  tab = open_title(frame_rate: 5)
  for text in ["4242", "0", "1000000", "4.5", "rose", "", "-7", "99999999999999999999", "4242"] {
    tab.type("Window no.", text)
    tab.press("enter")
    expect tab.is_visible(refusal) == (text != "4242")
    expect tab.value("Window no.") == "4242" and tab.address() == "/?church=chapel&window=4242"
    expect tab.is_visible("Take the rope")
  }
}

test "typing replaces the number, on coming to its field and after a refusal" {
  set_time_limit(2m)
  tab = open_title(frame_rate: 5)
  tab.click("Window no.")
  for key in ["0", "enter", "4", "2", "enter"] { tab.press(key) }
  expect tab.address() == "/?church=chapel&window=42"
}

// A phone's number pad may have no Enter.
test "a typed number is also taken on leaving the field, and a refusal goes with its window" {
  set_time_limit(2m)
  tab = open_title(frame_rate: 5)
  tab.type("Window no.", "0")
  tab.press("tab")
  expect tab.is_visible(refusal)
  tab.click("Abbey 25 panes")
  expect not tab.is_visible(refusal)
  tab.type("Window no.", " 999999 ")
  tab.tap("Take the rope")
  expect tab.address() == "/?church=abbey&window=999999" and tally(tab)[0] == "0 of 25"
}

test "a long press of Escape leaves the game paused" {
  tab = start_game()
  tab.key_down("escape")
  tab.key_repeat("escape")
  tab.key_up("escape")
  expect tab.is_visible("Leave the rope")
}

test "a long press of M leaves the sound off" {
  tab = start_game()
  tab.key_down("m")
  tab.key_repeat("m")
  tab.key_up("m")
  expect tab.attribute("Sound", "aria-pressed") == "false"
}

test "a kick that's still held as the game pauses doesn't press Carry on" {
  tab = start_game()
  tab.key_down("space")
  tab.click("Pause and help")
  tab.key_repeat("space")
  tab.key_up("space")
  expect tab.is_visible("Leave the rope")
}

test "a key does no more when it's held than when it's pressed once" {
  set_time_limit(2m)
  (is_paused, focused, key) = each(
    (false, "Sound", "p"),
    (true, "Carry on", "escape"),
    (true, "Carry on", "p"),
    (true, "Carry on", "m"),
  )

  tab = carry_on(save_of([0, 5]), frame_rate: 1)
  if is_paused { tab.click("Pause and help") }
  tab.focus(focused)
  tab.key_down(key)
  after_one_press = tab.screen()
  for _ in 0..3 {
    tab.key_repeat(key)
    expect tab.screen() == after_one_press
  }
}

test "a long press of Space on a button still presses it" {
  tab = open_tab(wheel)
  tab.key_down("space")
  tab.key_repeat("space")
  tab.key_up("space")
  expect in_hand(tab) == "1"
}

test "P carries on from a pause, but asks first if another tab's job is in the way" {
  set_time_limit(2m)
  tab = carry_on(save_of([0, 1, 5]))
  tab.press("p")
  tab.press_in("Show the rival", "p")
  wait(1s)
  expect not tab.is_visible(role(:dialog)) and tally(tab)[2] == "1:01"
  tab.press("p")
  tab.store(:local, "panes", save_of([0, 5]))
  for _ in 0..2 {
    tab.press("p")
    expect tab.is_visible("Replace it") and tab.stored(:local, "panes") == save_of([0, 5])
  }
}

fn m_toggles_sound(tab: BrowserTab) -> Bool {
  was_on = is_sound_on(tab)
  tab.press("m")
  is_sound_on(tab) != was_on
}

test "M works on every screen, but not while a number is being typed" {
  set_time_limit(2m)
  tab = carry_on(save_of([0]))
  expect m_toggles_sound(tab)
  tab.press("p")
  expect tab.is_visible("Paused") and m_toggles_sound(tab)
  tab.click("Leave the rope")
  expect m_toggles_sound(tab)
  tab.focus("Window no.")
  expect not m_toggles_sound(tab)
  for (button, way_out) in [("Logbook", "Close"), ("Start this one", "Cancel")] {
    tab.click(button)
    expect m_toggles_sound(tab)
    tab.click(way_out)
  }

  tab.click("Carry on Chapel, 12 of 13 fitted")
  fit_pane_below(tab)
  wait(2s)
  expect tab.is_visible("Every pane is home") and m_toggles_sound(tab)
}

test "Space, which kicks, presses neither Sound nor Pause, but Enter presses each once" {
  set_time_limit(2m)
  tab = open_title(frame_rate: 5)
  tab.press_in("Sound", "space")
  expect tab.attribute("Sound", "aria-pressed") == "true"
  tab.click("Take the rope")
  for button in ["Sound", "Pause and help"] { tab.press_in(button, "space") }
  expect tab.attribute("Sound", "aria-pressed") == "true" and not tab.is_visible("Paused")
  tab.press_in("Sound", "enter")
  expect tab.attribute("Sound", "aria-pressed") == "false"
  tab.press_in("Pause and help", "enter")
  expect tab.is_visible("Paused")
}
