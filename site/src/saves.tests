import test_tabs { css, open_blank_tab, open_tab, wait }
import ./helpers { carry_on, fit_pane_below, in_hand, save_of, start_game, tally, workshop_list }

with test_tabs

test "a job goes on after a reload, with no pane lost" {
  tab = start_game()
  fit_pane_below(tab)
  tab.reload()
  tab.click("Abbey 25 panes")
  tab.click("Carry on Chapel, 1 of 13 fitted")
  expect tally(tab)[..2] == ["1 of 13", "0"] and in_hand(tab) == "2"
  expect workshop_list(tab) == "3 4 5 6 7 8 9 10 11 12 13"
  expect tab.address() == "/?church=chapel&window=1"
}

test "starting another window asks first, and leaving it untouched keeps the old one" {
  tab = carry_on([0, 5])
  tab.click("Pause and help")
  tab.click("Leave the rope")
  tab.click("Start this one")
  tab.click("Cancel")
  tab.click("Start this one")
  tab.click("Start")
  expect tally(tab) == ["0 of 13", "0", "0:00"]
  tab.click("Pause and help")
  tab.click("Leave the rope")
  expect tab.is_visible("Carry on Chapel, 11 of 13 fitted")
}

test "a save that has lost a pane, doubled one or is for another size of window isn't used" {
  sound = save_of([0, 5])
  (from, to) =
    each(("[0,5]", "[0]"), ("[0,5]", "[0,5,5]"), ("[0,5]", "[0,5,13]"), ("chapel", "abbey"))
  tab = open_blank_tab()
  tab.store(:local, "panes", sound.replace(from, to))
  tab.visit("/")
  expect tab.is_visible("Take the rope")
}

test "the last pane ends the game, and sets a best time only if it's quicker" {
  (best, verdict, shown) = each(
    (9000, "That's your quickest chapel yet.", "1:01"),
    (6000, "Your quickest chapel took 0:50.", "0:50"),
  )

  tab = carry_on([0], bests: "\{\"church\":\"chapel\",\"ticks\":{best}}")
  fit_pane_below(tab)
  wait(2s)
  expect tab.is_focused(css("h1", text: "Every pane is home"))
  expect tab.texts(css(".result")) == ["Chapel window no. 1 took 1:01, with 20 kicks and 2 cracks."]
  expect tab.texts(css(".best")) == [verdict]
  tab.click("Next window")
  expect tab.is_visible("Chapel 13 panes Best {shown}") and tab.is_visible("Take the rope")
  expect tab.is_visible("Abbey 25 panes")
}

test "finishing in one tab leaves alone a job that another has saved since" {
  tab = carry_on([0])
  other = open_tab("/")
  other.store(:local, "panes", save_of([0, 5]).replace(`"seed":1`, `"seed":2`))
  other.close()
  fit_pane_below(tab)
  wait(2s)
  tab.click("Next window")
  expect tab.is_visible("Carry on Chapel, 11 of 13 fitted")
}
