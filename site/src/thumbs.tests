import test_tabs { css, wait }
import ./helpers { advice, hold, start_game, tally }
import ./screens { phone }

with test_tabs

test "two thumbs at once bound her down to the first opening" {
  tab = start_game(screen: phone(390, 800))
  tab.finger_down(css(".stick"), 66.0, 105.0)
  tab.finger_down("Kick", 48.0, 48.0, finger: 2)
  wait(1250ms)
  tab.finger_up(finger: 2)
  tab.finger_up()
  wait(2s)
  expect tally(tab)[0] == "1 of 13"
}

test "an interrupted touch lets go of the stick" {
  tab = start_game(screen: phone(390, 800))
  tab.tap("Kick")
  wait(1s)
  tab.finger_down(css(".stick"), 60.0, 60.0)
  tab.finger_move(css(".stick"), 60.0, 110.0)
  wait(300ms)
  tab.cancel_touch()
  wait(2s)
  expect advice(tab) == "Opening 1 is 1 m left and 2 m down."
}

test "when two fingers are on the stick, only the later one moves it or lets it go" {
  set_time_limit(2m)
  tab = start_game(screen: phone(390, 800))
  tab.tap("Kick")
  wait(1s)
  tab.finger_down(css(".stick"), 66.0, 40.0)
  tab.finger_down(css(".stick"), 66.0, 110.0, finger: 2)
  tab.finger_move(css(".stick"), 15.0, 66.0)
  tab.finger_up()
  wait(300ms)
  tab.finger_up(finger: 2)
  wait(500ms)
  expect advice(tab) == "Opening 1 is 1 m left and 2 m down."
}

test "pushing the stick to the left runs her to the left" {
  tab = start_game(screen: phone(390, 800))
  tab.tap("Kick")
  wait(1s)
  tab.finger_down(css(".stick"), 15.0, 66.0)
  wait(400ms)
  tab.finger_up()
  wait(300ms)
  expect advice(tab) == "Opening 1 is 1 m right and 3 m down."
}

test "a finger that rests on the stick overrules the keys until it lifts" {
  set_time_limit(2m)
  tab = start_game(screen: phone(390, 800))
  tab.tap("Kick")
  wait(1s)
  tab.finger_down(css(".stick"), 60.0, 70.0)
  hold(tab, ["down"], 1s)
  expect advice(tab) == "Opening 1 is 1 m left and 3 m down."
  tab.finger_up()
  hold(tab, ["down"], 400ms)
  expect advice(tab) == "Opening 1 is 1 m left and 2 m down."
}
