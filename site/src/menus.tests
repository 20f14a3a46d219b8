import test_tabs { BrowserTab, css, wait }
import ./helpers {
  carry_on, carry_on_from, expect_new_job, fit_pane_below, open_title, start_game, tally,
}
import ./sample_saves { save_of }
import ./screens { Screen }

with test_tabs

test "R does nothing while she works, on the title or at the finish" {
  set_time_limit(2m)
  tab = start_game()
  fit_pane_below(tab)
  tab.press("r")
  expect tally(tab) == ["1 of 13", "0", "0:02"]
  wait(1s)
  expect tally(tab) == ["1 of 13", "0", "0:03"]
  tab.press("p")
  tab.click("Leave the rope")
  tab.press("r")
  expect tab.is_visible("Carry on Chapel, 1 of 13 fitted")
  carry_on_from(tab, save_of([0]))
  fit_pane_below(tab)
  wait(2s)
  tab.press("r")
  expect tab.is_visible("Every pane is home")
}

test "R does nothing at the question about another tab's job, and works once that's declined" {
  set_time_limit(2m)
  tab = carry_on(save_of([0, 1, 5]))
  tab.press("p")
  tab.store(:local, "panes", save_of([0, 5]))
  tab.click("Carry on")
  tab.press("r")
  expect tab.is_visible("Replace it") and tally(tab)[0] == "10 of 13"
  tab.click("Cancel")
  tab.press("r")
  expect_new_job(tab)
}

test "R with Ctrl or Cmd doesn't start again, and nor does one that was held from before the pause" {
  set_time_limit(2m)
  tab = carry_on(save_of([0, 1, 5]))
  tab.key_down("r")
  tab.click("Pause and help")
  tab.key_repeat("r")
  tab.key_up("r")
  for keys in ["ctrl+r", "meta+r"] { tab.press(keys) }
  expect tab.is_visible("Paused") and tally(tab)[0] == "10 of 13"
}

test "Space, which kicks, doesn't press Start again even when that has the focus, but Enter does" {
  set_time_limit(2m)
  tab = carry_on(save_of([0, 1, 5]))
  tab.press("p")
  for keys in ["space", "shift+space"] { tab.press_in("Start again", keys) }
  expect tab.is_visible("Paused") and tally(tab)[0] == "10 of 13"
  tab.press("enter")
  expect_new_job(tab)
}

fn is_menu_in_view(tab: BrowserTab, width: Int, height: Int) -> Bool {
  tab.bounding_boxes(css(".menu :is(h1, p, button, input)")).all(box => {
    0.0 <= box.x <= F64(width) - box.width and 0.0 <= box.y <= F64(height) - box.height
  })
}

test "on the smallest screens, all of each menu is in view" {
  set_time_limit(2m)
  (width, height) = each((320, 520), (640, 300))
  tab = open_title(screen: Screen { width, height, has_touch: each(false, true) }, frame_rate: 10)
  expect is_menu_in_view(tab, width, height)
  tab.store(:local, "panes", save_of([0], bests: `{"church":"chapel","ticks":9000}`))
  tab.type("Window no.", "0")
  tab.press("enter")
  expect is_menu_in_view(tab, width, height)
  tab.click("Carry on Chapel, 12 of 13 fitted")
  tab.click("Pause and help")
  wait(300ms)
  expect is_menu_in_view(tab, width, height - 16)
  tab.click("Carry on")
  fit_pane_below(tab)
  wait(2s)
  expect tab.is_visible("Silver seal") and is_menu_in_view(tab, width, height)
}
