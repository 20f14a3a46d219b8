import test_tabs { BrowserTab, becomes_true, css, role, wait }
import ./helpers {
  advice, carry_on, hold, open_title, read_logbook, start_game, tally, walk_down_to_opening,
}
import ./rules/helpers as rule_helpers { clean_run }
import ./sample_saves { save_of }
import ./screens { Screen }

with test_tabs

fn keys_for(controls: Controls) -> List<Text> {
  var keys = List<Text>()
  if controls.run != 0 {
    keys.push(if controls.run < 0 { "left" } else { "right" })
  }

  if controls.pay_out != 0 {
    keys.push(if controls.pay_out < 0 { "up" } else { "down" })
  }

  if controls.kick { keys.push("space") }
  keys
}

// Leaves a pause by this button, and holds these controls for a tick each. Frames are 8 ms apart,
// so each has one tick at most, and this works out which ones do. `model` follows the page's job.
pub fn press_exactly(tab: BrowserTab, button: Str, edit model: Job, presses: [Controls]) {
  tab.set_frame_rate(125)
  wait(200ms)
  tab.click(button)
  var held = List<Text>(), owed = 0.0, frames = 0
  for controls in presses {
    keys = keys_for(controls)
    if keys != held {
      wait(8ms * replace(edit frames, 0))
      for key in held.filter(it => not keys.has(it)) { tab.key_up(key) }
      for key in keys.filter(it => not held.has(it)) { tab.key_down(key) }
      held = keys
      expect tab.texts(css(".open-seal")) == ["Gold by 0:40"]
    }

    is_slowed = Forecast.of(model) is some(coming)
      and coming.outcome == :cracking
      and coming.path.size < ticks_of_warning
    while owed < tick {
      owed += 0.008 * (if is_slowed { slow_motion } else { 1.0 })
      frames += 1
    }

    owed -= tick
    _ = model.step(controls)
  }

  wait(8ms * frames)
  for key in held { tab.key_up(key) }
}

test "the clean run, played by the keys and reloaded in mid-air, earns gold and is recorded whole" {
  set_time_limit(4m)
  presses = clean_run(Wall(:chapel, 1)).recording else panic("it was recorded")
  var model = Job(Wall(:chapel, 1))
  tab = open_title(screen: Screen { width: 320, height: 520 }, is_still: true)
  tab.click("Take the rope")
  tab.press("p")
  press_exactly(tab, "Carry on", edit model, presses[..720])
  expect model.climber.stance is :flying(_) and tally(tab)[2] == "0:06"
  tab.reload()
  tab.click("Carry on Chapel, {model.workshop.fitted_count()} of 13 fitted")
  press_exactly(tab, "Carry on", edit model, presses[720..])
  tab.set_frame_rate(10)
  wait(3s)
  expect tab.texts(css(".award h2, .result"))
    == ["Gold seal", "Chapel window no. 1 took 0:27, with 10 kicks and not one crack."]
  tab.click("Next window")
  expect read_logbook(tab) == ["Chapel no. 1 Gold, 0:27 Rival 0:27"]
}

test "pausing stops the clock, and lets go of the keys" {
  tab = start_game()
  tab.press("space")
  wait(2s)
  tab.key_down("s")
  tab.press(each("p", "escape"))
  expect tab.is_visible(role(:dialog))
  wait(5s)
  expect tally(tab)[2] == "0:02"
  tab.click("Carry on")
  wait(1s)
  expect tally(tab)[2] == "0:03" and advice(tab) == "Opening 1 is 1 m left and 3 m down."
}

test "going to another tab pauses the game, and Escape carries on" {
  tab = start_game()
  tab.hide()
  wait(3s)
  tab.show()
  expect tab.is_visible(role(:dialog))
  tab.press("escape")
  wait(1s)
  expect not tab.is_visible(role(:dialog)) and tally(tab)[2] == "0:01"
}

test "a long gap between frames counts as a tenth of a second" {
  set_time_limit(2m)
  tab = start_game()
  tab.set_frame_rate(1)
  wait(15s)
  expect tally(tab)[2] == "0:01"
}

test "time slows down just before a crack" {
  tab = carry_on(save_of([4, 7]))

  // At full speed, this kick would come down after about 1.55 seconds.
  hold(tab, ["down", "space"], 1s)
  wait(850ms)
  expect tally(tab)[1] == "2"
  wait(500ms)
  expect tally(tab)[1] == "3"
}

test "a pause after the last pane holds back the finish, and adds nothing to its time" {
  set_time_limit(2m)
  tab = carry_on(save_of([0]))
  expect tab.is_visible("No more panes are waiting.")
  walk_down_to_opening(tab)
  expect becomes_true(2s, () => tally(tab)[0] == "13 of 13")
  tab.press("p")
  wait(5s)
  expect tab.is_visible("Paused") and tab.count(css(".result")) == 0
  tab.click("Carry on")
  wait(1s)
  expect tab.count(css(".result")) == 0
  wait(1500ms)
  expect tab.texts(css(".result")) == ["Chapel window no. 1 took 1:01, with 20 kicks and 2 cracks."]
}
