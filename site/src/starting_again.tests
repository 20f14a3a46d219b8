import test_tabs { BrowserTab, TestColor, becomes_true, css, role, wait }
import ./helpers {
  carry_on, carry_on_from, crack_first_pane, crack_notice, expect_new_job, fit_pane_below,
  open_title, quiet_title, read_logbook, start_game, tally, walk_down_to_opening,
}
import ./race { carry_on_in_air, is_at_spot, tab_with_rival, wait_for_clock }
import ./rules/climber { ticks_per_second }
import ./rules/helpers as rule_helpers { clean_run }
import ./rules/job { Job }
import ./rules/recording
import ./rules/wall { Wall }
import ./sample_saves { save_near_end, save_of, saved_job }
import ./screens { Screen, phone }
import ./session { press_exactly }

with test_tabs

fn start_again(tab: BrowserTab) {
  tab.press("p")
  tab.click("Start again")
}

test "starting again after a crack gives a new job, which is running" {
  set_time_limit(2m)
  tab = start_game()
  crack_first_pane(tab)
  tab.press("p")
  expect tab.is_focused("Carry on")
  if each(true, false) { tab.press("r") } else { tab.click("Start again") }
  expect_new_job(tab)
  wait(1200ms)
  expect tally(tab)[2] == "0:01"
}

// The color of the worker's layer, on a grid across the rose below her.
fn colors_below_her(tab: BrowserTab) -> List<TestColor> {
  List.filled_by(100, i => {
    tab.color_at(css(".layer-worker"), F64(380 + 15 * (i % 10)), F64(420 + 15 * (i / 10)))
  })
}

test "no shard or notice of a crack is left over, but the next crack has its notice" {
  set_time_limit(2m)
  tab = start_game()
  at_first = colors_below_her(tab)
  crack_first_pane(tab)
  wait(400ms)
  expect colors_below_her(tab) != at_first and tab.is_visible(crack_notice)
  start_again(tab)
  expect tab.count(css(".toast")) == 0
  wait(100ms)
  expect colors_below_her(tab) == at_first
  crack_first_pane(tab)
  wait(2s)
  expect tab.texts(css(".toast")) == ["{crack_notice} ×"]
}

test "on a phone, the notice of a crack outlasts a pause, but not starting again" {
  set_time_limit(2m)
  tab = start_game(screen: phone(320, 520))
  crack_first_pane(tab)
  tab.tap("Pause and help")
  expect tab.is_visible(crack_notice)
  tab.tap("Start again")
  expect_new_job(tab)
}

test "Start again takes a tap only from a finger that's alone" {
  set_time_limit(2m)
  tab = start_game(screen: phone(667, 375))
  fit_pane_below(tab)
  tab.tap("Pause and help")
  wait(1s)
  tab.finger_down(css("h1", text: "Paused"), 10.0, 10.0)
  tab.finger_down("Start again", 22.0, 22.0, finger: 2)
  tab.finger_up(finger: 2)
  tab.finger_up()
  wait(1s)
  expect tab.is_visible("Paused") and tally(tab)[0] == "1 of 13"
  tab.tap("Start again")
  expect_new_job(tab)
}

test "starting again keeps the job's own size and seed" {
  set_time_limit(2m)
  tab = start_game("/?church=abbey&window=77")
  start_again(tab)
  expect tally(tab)[0] == "0 of 25" and tab.address() == "/?church=abbey&window=77"
}

test "starting again wipes the saved job at that moment" {
  set_time_limit(2m)
  tab = start_game()
  crack_first_pane(tab)
  start_again(tab)
  expect tab.stored(:local, "panes") == `{"bests":[]}`
  tab.reload()
  expect tab.texts(css(".actions button")) == ["Take the rope"]
}

test "a job that was started again is saved once a pane goes in, without the old one's crack" {
  set_time_limit(2m)
  tab = start_game()
  crack_first_pane(tab)
  start_again(tab)
  fit_pane_below(tab)
  tab.reload()
  tab.click("Carry on Chapel, 1 of 13 fitted")
  expect tally(tab)[..2] == ["1 of 13", "0"]
}

test "starting again wipes a job that the player agreed to replace, and keeps the best times" {
  set_time_limit(2m)
  tab = quiet_title()
  tab.store(:local, "panes", save_of([0, 5], bests: `{"church":"chapel","ticks":9000}`))
  tab.click("Abbey 25 panes")
  tab.click("Start this one")
  tab.click("Start")
  start_again(tab)
  tab.reload()
  expect tab.texts(css(".actions button")) == ["Take the rope"]
  expect tab.is_visible("Chapel 13 panes Best 1:15")
}

test "starting again leaves another tab's job, heard of or not, and the new job asks about it" {
  set_time_limit(2m)
  tab = carry_on(save_of([0, 1, 5]))
  tab.press("p")
  tab.store(:local, "panes", save_of([0, 5]), is_heard: each(true, false))
  tab.click("Start again")
  expect_new_job(tab)
  fit_pane_below(tab)
  tab.click("Carry on")
  expect tab.is_visible("Replace it")
  tab.reload()
  expect tab.is_visible("Carry on Chapel, 11 of 13 fitted")
}

test "a wipe that finds the storage full doesn't leave the old job looking like another tab's" {
  set_time_limit(2m)
  tab = carry_on(save_of([0, 1, 5]))
  tab.press("p")
  tab.set_storage_full(true)
  tab.click("Start again")
  expect_new_job(tab)
  tab.set_storage_full(false)
  fit_pane_below(tab)
  expect not tab.is_visible(role(:dialog))
  tab.reload()
  expect tab.is_visible("Carry on Chapel, 1 of 13 fitted")
}

test "a finish still counts if the player starts again before it's shown" {
  set_time_limit(2m)
  tab = quiet_title()
  carry_on_from(tab, save_of([0], ticks: 20 * ticks_per_second))
  walk_down_to_opening(tab)
  expect becomes_true(2s, () => tally(tab)[0] == "13 of 13")
  start_again(tab)
  expect_new_job(tab)

  // The old job's finish would have appeared by now.
  wait(3s)
  tab.press("p")
  tab.click("Leave the rope")
  expect read_logbook(tab) == ["Chapel no. 1 Silver, 0:21"]
  expect tab.is_visible("Chapel 13 panes Best 0:21")
}

test "after a crack, or a save with no recording, starting again gives the same run as a new job" {
  set_time_limit(4m)
  tab = open_title(screen: Screen { width: 320, height: 520 }, is_still: true)
  if each(true, false) {
    tab.click("Take the rope")
    crack_first_pane(tab)
  } else {
    carry_on_from(tab, save_of([0], ticks: 20 * ticks_per_second))
  }

  tab.press("p")
  presses = clean_run(Wall(:chapel, 1)).recording else panic("it was recorded")
  var model = Job(Wall(:chapel, 1))
  press_exactly(tab, "Start again", edit model, presses[..720])
  tab.press("p")
  expect saved_job(tab).recording == recording.write(presses[..720])
  press_exactly(tab, "Carry on", edit model, presses[720..])
  tab.set_frame_rate(10)
  wait(3s)
  expect tab.texts(css(".award h2, .result"))
    == ["Gold seal", "Chapel window no. 1 took 0:27, with 10 kicks and not one crack."]
  tab.click("Next window")
  expect read_logbook(tab) == ["Chapel no. 1 Gold, 0:27 Rival 0:27"]
}

test "the rival starts again too, even after she has gone, and the logbook stays as it was" {
  set_time_limit(4m)
  tab = quiet_title()
  carry_on_from(tab, save_near_end(:chapel, 1))
  wait(3s)
  tab.click("This one again")
  wait(29s)
  wait_for_clock(tab, "0:30")
  tab.press("p")
  tab.click("Start again")
  wait_for_clock(tab, "0:10")
  expect is_at_spot(tab)
  tab.reload()
  expect read_logbook(tab) == ["Chapel no. 1 Gold, 0:27 Rival 0:27"]
  expect tab.is_visible("Chapel 13 panes Best 0:27")
}

test "a hidden rival starts again out of sight" {
  set_time_limit(2m)
  tab = tab_with_rival()
  carry_on_in_air(tab, 720)
  tab.click("Show the rival")
  tab.press("r")
  wait_for_clock(tab, "0:10")
  expect not is_at_spot(tab)
  tab.press("p")
  tab.click("Show the rival")
  wait(200ms)
  expect is_at_spot(tab)
}

test "a run that the player starts again from just after its last pane is the new job's rival" {
  set_time_limit(2m)
  tab = quiet_title()
  carry_on_from(tab, save_near_end(:chapel, 1))
  wait(500ms)
  expect tally(tab)[0] == "13 of 13"
  tab.press("p")
  tab.press("r")
  wait_for_clock(tab, "0:10")
  expect is_at_spot(tab)
}
