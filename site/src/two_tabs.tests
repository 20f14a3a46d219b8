// No tab loses another's job.
import test_tabs { BrowserTab, css, open_tab, role, wait }
import ./carrying_on { Exit, leave }
import ./helpers { carry_on, fit_pane_below, open_title, start_game, tally }
import ./sample_saves { save_of }

with test_tabs

test "finishing in one tab leaves alone a job that another has saved since" {
  tab = carry_on(save_of([0]))
  other = open_tab("/")
  other.store(:local, "panes", save_of([0, 5], seed: 2))
  other.close()
  fit_pane_below(tab)
  wait(2s)
  tab.click("Next window")
  expect tab.is_visible("Carry on Chapel, 11 of 13 fitted")
}

// Pauses a job with 10 panes in, and then fits the 11th in another tab.
fn overtaken_tab() -> BrowserTab {
  tab = carry_on(save_of([0, 1, 5]))
  tab.press("p")
  other = open_title("/")
  other.click("Carry on Chapel, 10 of 13 fitted")
  fit_pane_below(other)
  other.press("p")
  other.close()
  tab
}

test "going back to an old tab doesn't undo the panes that were fitted in another" {
  set_time_limit(2m)
  tab = overtaken_tab()
  tab.click("Carry on")
  wait(100ms)
  tab.hide()
  tab.show()
  tab.reload()
  expect tab.is_visible("Carry on Chapel, 11 of 13 fitted")
}

test "an old tab asks before it carries on, and does as it's told" {
  set_time_limit(2m)
  tab = overtaken_tab()
  if each(false, true) { tab.press("escape") } else { tab.click("Carry on") }
  expect tab.is_visible(
    "It will take the place of the job that another tab has saved (Chapel, 11 of 13 fitted). "
      + "To keep that one, cancel and leave the rope."
  )

  tab.click("Cancel")
  expect tab.is_visible("Leave the rope")
  tab.click("Carry on")
  tab.click("Replace it")
  expect not tab.is_visible(role(:dialog))
  tab.reload()
  expect tab.is_visible("Carry on Chapel, 10 of 13 fitted")
}

test "reloading a paused tab leaves alone the job that another has saved since" {
  set_time_limit(2m)
  tab = overtaken_tab()
  tab.reload()
  expect tab.is_visible("Carry on Chapel, 11 of 13 fitted")
}

test "reloading a paused tab doesn't bring back a job that was given up in another" {
  set_time_limit(2m)
  tab = carry_on(save_of([0, 1, 5]))
  tab.press("p")
  other = open_title()
  other.click("Start this one")
  other.click("Start")
  other.press("p")
  other.click("Start again")
  other.close()
  expect tally(tab)[0] == "10 of 13"
  tab.reload()
  expect tab.texts(css(".actions button")) == ["Take the rope"]
}

test "Escape declines the question about another tab's job, however often it's asked" {
  tab = carry_on(save_of([0, 1, 5]))
  tab.press("p")
  tab.store(:local, "panes", save_of([0, 5]))
  for _ in 0..4 {
    tab.press("escape")
    expect tab.is_visible("Replace it")
    tab.press("escape")
    expect tab.is_visible("Leave the rope") and not tab.is_visible("Replace it")
  }
}

test "if two tabs play at once, the one that saves second stops to ask" {
  set_time_limit(2m)
  first = start_game()
  second = start_game()
  fit_pane_below(first)
  first.close()
  before = second.stored(:local, "panes")
  fit_pane_below(second)
  expect second.is_visible("Leave the rope") and second.stored(:local, "panes") == before
  second.click("Carry on")
  second.click("Replace it")
  expect second.stored(:local, "panes") != before
}

test "however a game is left, another tab's job stays, even one that it hasn't heard of" {
  set_time_limit(2m)
  tab = carry_on(save_of([0, 1, 5]))
  tab.store(:local, "panes", save_of([0, 5]), is_heard: each(true, false))
  expect leave(tab, each(Exit.all)).stored(:local, "panes") == save_of([0, 5])
}

test "a save that finds the storage full isn't taken for another tab's" {
  set_time_limit(2m)
  tab = carry_on(save_of([0, 1, 5]))
  tab.set_storage_full(true)
  tab.press("p")
  tab.click("Carry on")
  fit_pane_below(tab)
  expect tally(tab)[0] == "11 of 13" and not tab.is_visible("Leave the rope")
  tab.set_storage_full(false)
  tab.press("p")
  tab.reload()
  expect tab.is_visible("Carry on Chapel, 11 of 13 fitted")
}
