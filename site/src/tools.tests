import test_tabs { BrowserTab, css, wait }
import ./helpers { advice, fit_pane_below, is_sound_on, start_game, tally }
import ./sample_saves { saved_job }
import ./screens { phone }

with test_tabs

const pause_button = "Pause and help"

fn tap_with_spare_finger(tab: BrowserTab, button: Str) {
  tab.finger_down(button, 22.0, 22.0, finger: 2)
  wait(50ms)
  tab.finger_up(finger: 2)
}

test "a spare finger pauses while the stick or Kick is held, and lifting the thumb does nothing" {
  set_time_limit(2m)
  (held, x, y) = each((".stick", 60.0, 110.0), (".kick", 48.0, 48.0))
  tab = start_game(screen: phone(667, 375))
  fit_pane_below(tab)
  tab.finger_down(css(held), x, y)
  wait(100ms)
  tap_with_spare_finger(tab, pause_button)
  expect tab.is_visible("Paused")
  (clock, kicks) = (tally(tab)[2], saved_job(tab).tally.kicks)
  tab.finger_up()
  wait(2s)
  expect tab.is_visible("Paused") and tally(tab)[2] == clock

  // She comes to rest, and stays there.
  tab.tap("Carry on")
  wait(3s)
  tab.press("p")
  expect saved_job(tab).place?.reel == 0.0 and saved_job(tab).tally.kicks == kicks
}

test "a spare finger switches the sound once, and the stick still moves her" {
  set_time_limit(2m)
  tab = start_game(screen: phone(667, 375))
  tab.tap("Kick")
  wait(1s)
  tab.finger_down(css(".stick"), 60.0, 60.0)
  tap_with_spare_finger(tab, "Sound")
  expect not is_sound_on(tab) and advice(tab) == "Opening 1 is 1 m left and 3 m down."
  tab.finger_move(css(".stick"), 60.0, 110.0)
  wait(400ms)
  tab.finger_up()
  wait(1s)
  expect not is_sound_on(tab) and advice(tab) == "Opening 1 is 1 m left and 2 m down."
  tab.tap("Sound")
  expect is_sound_on(tab)
  tab.click("Sound")
  expect not is_sound_on(tab)
  tab.press_in("Sound", "enter")
  expect is_sound_on(tab)
}

// A capital is the tapping finger and a small letter the other, each going down and then up.
const overlaps = ["oTTo", "oToT", "ToTo", "TooT"]

fn tap_beside(tab: BrowserTab, button: Str, other: Str, order: Str) {
  for index, step in order.bytes {
    (target, finger) = if step == 'T' { (button, 2) } else { (other, 1) }
    if order.find(step) == index {
      tab.finger_down(target, 22.0, 22.0, finger: finger)
    } else {
      tab.finger_up(finger: finger)
    }

    wait(50ms)
  }

  wait(600ms)
}

test "a tap counts once, wherever another finger is and whenever that comes and goes" {
  set_time_limit(4m)
  other = css(each(".stick", ".kick", ".outside", ".progress"))
  tab = start_game(screen: phone(667, 375), frame_rate: 5)
  for order in overlaps {
    was_on = is_sound_on(tab)
    tap_beside(tab, "Sound", other, order)
    expect is_sound_on(tab) != was_on and not tab.is_visible("Paused")
    tap_beside(tab, pause_button, other, order)
    expect is_sound_on(tab) != was_on and tab.is_visible("Paused")
    tab.press("p")
  }
}

test "however the game is paused, a finger that was already down presses nothing as it lifts" {
  set_time_limit(4m)
  (width, height) = each((667, 375), (320, 520))
  tab = start_game(screen: phone(width, height), frame_rate: 5)
  for held in [css(".stick"), "Kick", "Sound"] {
    for way in ["finger", "key", "mouse"] {
      tab.finger_down(held, 22.0, 22.0)
      match way {
        "finger" => tap_with_spare_finger(tab, pause_button)
        "key" => tab.press("p")
        else => tab.click(pause_button)
      }

      tab.finger_up()
      wait(600ms)
      expect (held, way, tab.is_visible("Paused"), is_sound_on(tab)) == (held, way, true, true)
      tab.press("p")
    }
  }
}

test "a spare finger that slides off a button, or is interrupted, presses nothing" {
  set_time_limit(2m)
  tab = start_game(screen: phone(667, 375))
  tab.finger_down(css(".stick"), 60.0, 60.0)
  tab.finger_down("Sound", 22.0, 22.0, finger: 2)
  tab.finger_move("Sound", 70.0, 22.0, finger: 2)
  tab.finger_up(finger: 2)
  tab.finger_down(pause_button, 22.0, 22.0, finger: 2)
  tab.cancel_touch()
  expect is_sound_on(tab) and not tab.is_visible("Paused")
}
