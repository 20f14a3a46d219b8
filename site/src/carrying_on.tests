// When the page saves a job, and how it goes on from there.
import test_tabs { BrowserTab, becomes_true, open_tab, wait }
import ./helpers {
  advice, carry_on, crack_first_pane, fit_pane_below, hold, in_hand, open_title, start_game, tally,
  wheel, workshop_list,
}
import ./sample_saves { save_of }

with test_tabs

test "a job goes on after a reload, with no pane lost" {
  tab = start_game()
  fit_pane_below(tab)

  // The pane was saved as it went in.
  expect tab.stored(:local, "panes") is not none
  tab.reload()
  tab.click("Abbey 25 panes")
  tab.click("Carry on Chapel, 1 of 13 fitted")
  expect tally(tab)[..2] == ["1 of 13", "0"] and in_hand(tab) == "2"
  expect workshop_list(tab) == "3 4 5 6 7 8 9 10 11 12 13"
  expect tab.address() == "/?church=chapel&window=1"
}

test "pausing saves the time so far, however the game is paused" {
  set_time_limit(2m)
  way = each("key", "button", "another tab")
  tab = carry_on(save_of([4, 7]))
  wait(3s)
  match way {
    "key" => tab.press("p")
    "button" => tab.click("Pause and help")
    else => {
      tab.hide()
      tab.show()
    }
  }

  tab.reload()
  tab.click("Carry on Chapel, 11 of 13 fitted")
  expect tally(tab) == ["11 of 13", "2", "1:03"]
    and in_hand(tab) == "5"
    and workshop_list(tab) == "8"
}

test "a crack is saved, even before anything has been fitted" {
  set_time_limit(2m)
  tab = start_game()
  crack_first_pane(tab)

  // The first tab stays open, since leaving it would save too.
  other = open_tab("/")
  other.click("Carry on Chapel, 0 of 13 fitted")
  expect tally(other)[..2] == ["0 of 13", "1"] and in_hand(other) == "Nothing"
  expect workshop_list(other) == "2 3 4 5 6 7 8 9 10 11 12 13 1" and other.is_visible("Paused")
}

test "a job is saved with its own size and seed" {
  set_time_limit(2m)

  // In this window, opening 1 is a step from where she starts.
  tab = start_game("/?church=abbey&window=999018", frame_rate: 10)
  hold(tab, ["down"], 200ms)
  expect becomes_true(2s, () => in_hand(tab) == "2")
  tab.visit(wheel)
  tab.click("Carry on Abbey, 1 of 25 fitted")
  expect tab.address() == "/?church=abbey&window=999018"
}

test "the pilot behind the title saves nothing" {
  set_time_limit(2m)
  tab = open_title(frame_rate: 10)

  // It fits a pane in this time, as stage.tests shows.
  wait(5s)
  tab.hide()
  tab.show()
  expect tab.stored(:local, "panes") is none and tab.is_visible("Take the rope")
}

test "starting another window asks first, and leaving it untouched keeps the old one" {
  tab = carry_on(save_of([0, 5]))
  tab.click("Pause and help")
  tab.click("Leave the rope")
  tab.click("Start this one")
  tab.click("Cancel")
  tab.click("Start this one")
  tab.click("Start")
  expect tally(tab) == ["0 of 13", "0", "0:00"]
  tab.click("Pause and help")
  tab.click("Leave the rope")
  expect tab.is_visible("Carry on Chapel, 11 of 13 fitted")
}

test "a new window takes the old job's place once a pane is in, with no more questions" {
  set_time_limit(2m)
  tab = carry_on(save_of([0, 5]))
  tab.reload()
  tab.click("Start this one")
  tab.click("Start")
  fit_pane_below(tab)
  tab.press("p")
  tab.click("Carry on")
  expect tally(tab)[0] == "1 of 13" and not tab.is_visible("Replace it")
  tab.reload()
  expect tab.is_visible("Carry on Chapel, 1 of 13 fitted")
}

test "leaving the rope over a red ring doesn't escape the crack" {
  set_time_limit(2m)
  tab = carry_on(save_of([4, 7]))
  hold(tab, ["down", "space"], 1s)
  wait(400ms)
  tab.press("p")
  tab.click("Leave the rope")
  tab.click("Carry on Chapel, 11 of 13 fitted")
  wait(1s)
  expect tab.is_visible("Paused") and tally(tab) == ["11 of 13", "2", "1:01"]
  tab.click("Carry on")
  wait(2s)
  expect tally(tab)[..2] == ["10 of 13", "3"] and workshop_list(tab) == "8 1"
}

// Fits the first pane, stands there until the clock reads 0:21, and reloads.
pub fn reloaded_tab() -> BrowserTab {
  tab = start_game()
  fit_pane_below(tab)
  tab.set_frame_rate(10)
  wait(17s)
  expect becomes_true(3s, () => tally(tab)[2] == "0:21")
  tab.reload()
  tab
}

test "a reload keeps her place and the time" {
  set_time_limit(2m)
  tab = reloaded_tab()
  tab.click("Carry on Chapel, 1 of 13 fitted")
  expect not tab.is_visible("Paused") and tally(tab) == ["1 of 13", "0", "0:21"]
  expect advice(tab) == "Opening 2 is 4 m right and 1 m up."
}

test "leaving and carrying on plays out just as pausing does, in the air or hanging" {
  set_time_limit(2m)
  until_pause = each(400ms, 1500ms)
  var saves = List<Text?>()
  for leaves in [false, true] {
    tab = carry_on(save_of([4, 7]))
    hold(tab, ["down", "space"], 1s)
    wait(until_pause)
    tab.press("p")
    if leaves {
      tab.reload()
      tab.click("Carry on Chapel, {if until_pause < 1s { 11 } else { 10 }} of 13 fitted")
    }

    tab.click("Carry on")
    hold(tab, ["right"], 1s)
    tab.press("p")
    saves.push(tab.stored(:local, "panes"))
    tab.close()
  }

  expect saves[0] == saves[1]
}

pub type Exit = reload | close | visit

pub fn leave(tab: BrowserTab, exit: Exit) -> BrowserTab {
  match exit {
    :reload => tab.reload()
    :visit => tab.visit("/?church=abbey&window=2")
    :close => {
      tab.close()
      return open_tab("/")
    }
  }

  tab
}

test "however the page is left, it saves just what a pause would have" {
  set_time_limit(2m)
  exit = each(Exit.all)
  var saves = List<Text?>()
  for pauses_first in [true, false] {
    tab = carry_on(save_of([4, 7]))
    hold(tab, ["down", "space"], 500ms)
    if pauses_first { tab.press("p") }
    next = leave(tab, exit)
    saves.push(next.stored(:local, "panes"))
    next.close()
  }

  expect saves[0] != save_of([4, 7]) and saves[1] == saves[0]
}

test "leaving doesn't save a job in which nothing has happened to a pane" {
  set_time_limit(2m)
  tab = start_game()
  hold(tab, ["space"], 300ms)
  expect leave(tab, each(Exit.all)).stored(:local, "panes") is none
}
