import test_tabs { BrowserTab, becomes_true, css, open_blank_tab, open_tab, wait }
import ./helpers {
  carry_on, finish_clean_run, fit_pane_below, quiet_tab, save_near_end, tally, wheel,
}

with test_tabs

fn standing(tab: BrowserTab) -> Text { tab.texts(css(".standing p")).join("") }

test "the title shows its window's best seal and time, which a worse run leaves alone" {
  set_time_limit(2m)
  tab = quiet_tab()
  expect standing(tab) == "Not in your logbook yet"
  for (idle, best) in [(44, "Bronze, 1:11"), (13, "Gold, 0:40"), (14, "Gold, 0:40")] {
    finish_clean_run(tab, :chapel, 1, idle: idle)
    expect standing(tab) == "Your best: {best}"
  }

  tab.reload()
  expect standing(tab) == "Your best: Gold, 0:40"
  tab.click("Abbey 25 panes")
  expect standing(tab) == "Not in your logbook yet"
}

test "an older release's best time makes no entry" {
  tab = carry_on([4, 7], bests: `{"church":"chapel","ticks":3000}`)
  tab.press("p")
  tab.click("Leave the rope")
  expect tab.is_visible("Chapel 13 panes Best 0:25") and standing(tab) == "Not in your logbook yet"
}

test "the pilot earns nothing by finishing the title's window" {
  set_time_limit(2m)
  tab = open_tab(wheel)
  tab.set_frame_rate(10)

  // The middle goes in last, after 14.6 s.
  wait(15500ms)
  expect tab.color_at(css(".layer-glass"), 429.0, 490.0).a > 0
  wait(3s)
  expect standing(tab) == "Not in your logbook yet" and tab.is_visible("Chapel 13 panes")
}

test "a finish that finds the storage full is shown, and is saved with the next" {
  set_time_limit(2m)
  tab = quiet_tab()
  tab.store(:local, "panes", save_near_end(:chapel, 1))
  tab.set_storage_full(true)
  tab.click("Carry on Chapel, 12 of 13 fitted")
  expect becomes_true(4s, () => tab.is_visible("Gold seal"))
  expect tab.is_visible("Your changes couldn't be saved on this device.")
  tab.set_storage_full(false)
  tab.click("This one again")
  fit_pane_below(tab)
  tab.press("p")
  tab.click("Leave the rope")
  expect standing(tab) == "Your best: Gold, 0:27"
  finish_clean_run(tab, :chapel, 2)
  tab.visit(wheel)
  expect standing(tab) == "Your best: Gold, 0:27"
}
