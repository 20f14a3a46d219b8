import test_tabs { BrowserTab, TestColor, becomes_true, css, role, wait }
import ./helpers {
  advice, carry_on, carry_on_from, crack_first_pane, crack_notice, fit_pane_below, in_hand,
  open_title, quiet_title, read_logbook, start_game, tally, walk_down_to_opening, workshop_list,
}
import ./rules/climber { ticks_per_second }
import ./sample_saves { save_of }
import ./screens { Screen, phone }

with test_tabs

fn start_again(tab: BrowserTab) {
  tab.press("p")
  tab.click("Start again")
}

fn expect_new_job(tab: BrowserTab) {
  expect not tab.is_visible(role(:dialog)) and tally(tab) == ["0 of 13", "0", "0:00"]
  expect tab.texts(css(".open-seal")) == ["Gold by 0:40"]
  expect in_hand(tab) == "1" and workshop_list(tab) == "2 3 4 5 6 7 8 9 10 11 12 13"
  expect advice(tab) == "Kick off and pay out rope, to bound down to opening 1."
  expect tab.count(css(".toast")) == 0
}

test "starting again after a crack gives a new job, which is running" {
  set_time_limit(2m)
  tab = start_game()
  crack_first_pane(tab)
  tab.press("p")
  expect tab.is_focused("Carry on")
  if each(true, false) { tab.press("r") } else { tab.click("Start again") }
  expect_new_job(tab)
  wait(1200ms)
  expect tally(tab)[2] == "0:01"
}

// The color of the worker's layer, on a grid across the rose below her.
fn colors_below_her(tab: BrowserTab) -> List<TestColor> {
  List.filled_by(100, i => {
    tab.color_at(css(".layer-worker"), F64(380 + 15 * (i % 10)), F64(420 + 15 * (i / 10)))
  })
}

test "no shard or notice of a crack is left over, but the next crack has its notice" {
  set_time_limit(2m)
  tab = start_game()
  at_first = colors_below_her(tab)
  crack_first_pane(tab)
  wait(400ms)
  expect colors_below_her(tab) != at_first and tab.is_visible(crack_notice)
  start_again(tab)
  expect tab.count(css(".toast")) == 0
  wait(100ms)
  expect colors_below_her(tab) == at_first
  crack_first_pane(tab)
  wait(2s)
  expect tab.texts(css(".toast")) == ["{crack_notice} ×"]
}

test "on a phone, the notice of a crack outlasts a pause, but not starting again" {
  set_time_limit(2m)
  tab = start_game(screen: phone(320, 520))
  crack_first_pane(tab)
  tab.tap("Pause and help")
  expect tab.is_visible(crack_notice)
  tab.tap("Start again")
  expect_new_job(tab)
}

test "starting again keeps the job's own size and seed" {
  set_time_limit(2m)
  tab = start_game("/?church=abbey&window=77")
  start_again(tab)
  expect tally(tab)[0] == "0 of 25" and tab.address() == "/?church=abbey&window=77"
}

test "starting again wipes the saved job at that moment" {
  set_time_limit(2m)
  tab = start_game()
  crack_first_pane(tab)
  start_again(tab)
  expect tab.stored(:local, "panes") == `{"bests":[]}`
  tab.reload()
  expect tab.texts(css(".actions button")) == ["Take the rope"]
}

test "a job that was started again is saved once a pane goes in, without the old one's crack" {
  set_time_limit(2m)
  tab = start_game()
  crack_first_pane(tab)
  start_again(tab)
  fit_pane_below(tab)
  tab.reload()
  tab.click("Carry on Chapel, 1 of 13 fitted")
  expect tally(tab)[..2] == ["1 of 13", "0"]
}

test "starting again wipes a job that the player agreed to replace, and keeps the best times" {
  set_time_limit(2m)
  tab = quiet_title()
  tab.store(:local, "panes", save_of([0, 5], bests: `{"church":"chapel","ticks":9000}`))
  tab.click("Abbey 25 panes")
  tab.click("Start this one")
  tab.click("Start")
  start_again(tab)
  tab.reload()
  expect tab.texts(css(".actions button")) == ["Take the rope"]
  expect tab.is_visible("Chapel 13 panes Best 1:15")
}

test "starting again leaves another tab's job, heard of or not, and the new job asks about it" {
  set_time_limit(2m)
  tab = carry_on(save_of([0, 1, 5]))
  tab.press("p")
  tab.store(:local, "panes", save_of([0, 5]), is_heard: each(true, false))
  tab.click("Start again")
  expect_new_job(tab)
  fit_pane_below(tab)
  tab.click("Carry on")
  expect tab.is_visible("Replace it")
  tab.reload()
  expect tab.is_visible("Carry on Chapel, 11 of 13 fitted")
}

test "a wipe that finds the storage full doesn't leave the old job looking like another tab's" {
  set_time_limit(2m)
  tab = carry_on(save_of([0, 1, 5]))
  tab.press("p")
  tab.set_storage_full(true)
  tab.click("Start again")
  expect_new_job(tab)
  tab.set_storage_full(false)
  fit_pane_below(tab)
  expect not tab.is_visible(role(:dialog))
  tab.reload()
  expect tab.is_visible("Carry on Chapel, 1 of 13 fitted")
}

test "a finish still counts if the player starts again before it's shown" {
  set_time_limit(2m)
  tab = quiet_title()
  carry_on_from(tab, save_of([0], ticks: 20 * ticks_per_second))
  walk_down_to_opening(tab)
  expect becomes_true(2s, () => tally(tab)[0] == "13 of 13")
  start_again(tab)
  expect_new_job(tab)

  // The old job's finish would have appeared by now.
  wait(3s)
  tab.press("p")
  tab.click("Leave the rope")
  expect read_logbook(tab) == ["Chapel no. 1 Silver, 0:21"]
  expect tab.is_visible("Chapel 13 panes Best 0:21")
}

test "R does nothing while she works, on the title or at the finish" {
  set_time_limit(2m)
  tab = start_game()
  fit_pane_below(tab)
  tab.press("r")
  expect tally(tab) == ["1 of 13", "0", "0:02"]
  wait(1s)
  expect tally(tab) == ["1 of 13", "0", "0:03"]
  tab.press("p")
  tab.click("Leave the rope")
  tab.press("r")
  expect tab.is_visible("Carry on Chapel, 1 of 13 fitted")
  carry_on_from(tab, save_of([0]))
  fit_pane_below(tab)
  wait(2s)
  tab.press("r")
  expect tab.is_visible("Every pane is home")
}

test "R does nothing at the question about another tab's job, and works once that's declined" {
  set_time_limit(2m)
  tab = carry_on(save_of([0, 1, 5]))
  tab.press("p")
  tab.store(:local, "panes", save_of([0, 5]))
  tab.click("Carry on")
  tab.press("r")
  expect tab.is_visible("Replace it") and tally(tab)[0] == "10 of 13"
  tab.click("Cancel")
  tab.press("r")
  expect_new_job(tab)
}

test "R with Ctrl or Cmd doesn't start again, and nor does one that was held from before the pause" {
  set_time_limit(2m)
  tab = carry_on(save_of([0, 1, 5]))
  tab.key_down("r")
  tab.click("Pause and help")
  tab.key_repeat("r")
  tab.key_up("r")
  for keys in ["ctrl+r", "meta+r"] { tab.press(keys) }
  expect tab.is_visible("Paused") and tally(tab)[0] == "10 of 13"
}

test "on the smallest touch screens, the pause screen needs no scrolling, and a tap starts again" {
  set_time_limit(2m)
  (width, height) = each((320, 520), (640, 300))
  tab = start_game(screen: phone(width, height))
  fit_pane_below(tab)
  tab.tap("Pause and help")
  wait(300ms)
  frame = tab.bounding_box(role(:dialog))
  expect 0.0 <= frame.x <= F64(width) - frame.width and 0.0 <= frame.y <= F64(height) - frame.height
  for control in ["Carry on", "Start again", "Leave the rope", "Show the rival"] {
    box = tab.bounding_box(control)
    expect 0.0 <= box.x - frame.x <= frame.width - box.width
    expect 0.0 <= box.y - frame.y <= frame.height - box.height
  }

  tab.tap("Start again")
  expect_new_job(tab)
}

const carry_on_with_one = "Carry on Chapel, 1 of 13 fitted"

// The title of a phone, with a job that will come back paused.
fn reloaded_in_mid_air(width: Int, height: Int) -> BrowserTab {
  tab = start_game(screen: phone(width, height))
  fit_pane_below(tab)
  tab.tap("Kick")
  wait(200ms)
  tab.tap("Pause and help")
  tab.reload()
  tab
}

// Taps a point of the screen, which has to be somewhere on the target.
fn tap_at(tab: BrowserTab, target: Str, x: F64, y: F64) {
  box = tab.bounding_box(target)
  tab.finger_down(target, x - box.x, y - box.y)
  tab.finger_up()
}

test "a second tap on the left end of the title's Carry on keeps the job, however late it comes" {
  set_time_limit(4m)
  (width, height, delay) =
    each((667, 375, 600ms), (667, 375, 5s), (640, 300, 600ms), (640, 360, 600ms), (720, 360, 600ms))

  tab = reloaded_in_mid_air(width, height)
  button = tab.bounding_box(carry_on_with_one)
  (x, y) = (button.x + 4.0, button.y + button.height / 2.0)
  tap_at(tab, carry_on_with_one, x, y)
  wait(delay)
  expect tab.is_visible("Paused") and tally(tab) == ["1 of 13", "0", "0:03"]
  tap_at(tab, role(:dialog), x, y)
  expect tally(tab) == ["1 of 13", "0", "0:03"]
  tab.reload()
  expect tab.is_visible(carry_on_with_one)
}

test "a job that has come back paused can still be started again" {
  set_time_limit(2m)
  tab = reloaded_in_mid_air(667, 375)
  tab.tap(carry_on_with_one)
  wait(1s)
  tab.tap("Start again")
  expect_new_job(tab)
  tab.reload()
  expect tab.texts(css(".actions button")) == ["Take the rope"]
}

test "Space, which kicks, doesn't press Start again even when that has the focus, but Enter does" {
  set_time_limit(2m)
  tab = carry_on(save_of([0, 1, 5]))
  tab.press("p")
  for keys in ["space", "shift+space"] { tab.press_in("Start again", keys) }
  expect tab.is_visible("Paused") and tally(tab)[0] == "10 of 13"
  tab.press("enter")
  expect_new_job(tab)
}

fn is_menu_in_view(tab: BrowserTab, width: Int, height: Int) -> Bool {
  tab.bounding_boxes(css(".menu :is(h1, p, button, input)")).all(box => {
    0.0 <= box.x <= F64(width) - box.width and 0.0 <= box.y <= F64(height) - box.height
  })
}

test "on the smallest screens, all of each menu is in view" {
  set_time_limit(2m)
  (width, height) = each((320, 520), (640, 300))
  tab = open_title(screen: Screen { width, height, has_touch: each(false, true) }, frame_rate: 10)
  expect is_menu_in_view(tab, width, height)
  tab.store(:local, "panes", save_of([0], bests: `{"church":"chapel","ticks":9000}`))
  tab.type("Window no.", "0")
  tab.press("enter")
  expect is_menu_in_view(tab, width, height)
  tab.click("Carry on Chapel, 12 of 13 fitted")
  tab.click("Pause and help")
  wait(300ms)
  expect is_menu_in_view(tab, width, height - 16)
  tab.click("Carry on")
  fit_pane_below(tab)
  wait(2s)
  expect tab.is_visible("Silver seal") and is_menu_in_view(tab, width, height)
}
