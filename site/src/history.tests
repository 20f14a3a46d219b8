import json
import test_tabs { BrowserTab, becomes_true, css, wait }
import ./helpers {
  carry_on, carry_on_from, finish_clean_run, fit_pane_below, open_title, outside, quiet_title,
  read_logbook, walk_down_to_opening, wheel,
}
import ./rules/climber { ticks_per_second }
import ./rules/helpers as rule_helpers { clean_run }
import ./rules/rose { Church }
import ./sample_saves { save_near_end, save_of }

with test_tabs

fn logbook_line(tab: BrowserTab) -> Text { tab.texts(css(".logbook-line p")).join("") }

test "the title shows its window's best seal and time, which a worse run leaves alone" {
  set_time_limit(2m)
  tab = quiet_title()
  expect logbook_line(tab) == "Not in your logbook yet"
  for (idle, best) in [(44, "Bronze, 1:11"), (13, "Gold, 0:40"), (14, "Gold, 0:40")] {
    finish_clean_run(tab, :chapel, 1, idle: idle)
    expect logbook_line(tab) == "Your best: {best}"
  }

  tab.reload()
  expect logbook_line(tab) == "Your best: Gold, 0:40"
  tab.click("Abbey 25 panes")
  expect logbook_line(tab) == "Not in your logbook yet"
}

test "a best time that was saved without a finish makes no entry" {
  set_time_limit(2m)
  tab = carry_on(save_of([4, 7], bests: `{"church":"chapel","ticks":3000}`))
  tab.press("p")
  tab.click("Leave the rope")
  expect tab.is_visible("Chapel 13 panes Best 0:25")
    and logbook_line(tab) == "Not in your logbook yet"
}

test "the pilot earns nothing by finishing the title's window" {
  set_time_limit(2m)
  tab = open_title(frame_rate: 10)

  // The middle goes in last, after 14.6 s.
  wait(15500ms)
  expect outside(tab, "glass", 0.0, 0.49).a > 0
  wait(3s)
  expect logbook_line(tab) == "Not in your logbook yet" and tab.is_visible("Chapel 13 panes")
}

test "a finish that finds the storage full is shown, and is saved with the next" {
  set_time_limit(2m)
  tab = quiet_title()
  tab.store(:local, "panes", save_near_end(:chapel, 1))
  tab.set_storage_full(true)
  tab.click("Carry on Chapel, 12 of 13 fitted")
  expect becomes_true(4s, () => tab.is_visible("Gold seal"))
  expect tab.is_visible("Your changes couldn't be saved on this device.")
  tab.set_storage_full(false)
  tab.click("This one again")
  fit_pane_below(tab)
  tab.press("p")
  tab.click("Leave the rope")
  expect logbook_line(tab) == "Your best: Gold, 0:27"
  finish_clean_run(tab, :chapel, 2)
  tab.visit(wheel)
  expect logbook_line(tab) == "Your best: Gold, 0:27"
}

test "a finish that finds the storage full is lost on a reload, and its job is offered again" {
  set_time_limit(2m)
  tab = quiet_title()
  finish_clean_run(tab, :chapel, 1, idle: 20)
  expect read_logbook(tab) == ["Chapel no. 1 Silver, 0:47 Rival 0:47"]
  tab.store(:local, "panes", save_near_end(:chapel, 1))
  tab.set_storage_full(true)
  tab.click("Carry on Chapel, 12 of 13 fitted")
  expect becomes_true(4s, () => tab.is_visible("Gold seal"))
  tab.click("Next window")
  expect read_logbook(tab) == ["Chapel no. 1 Gold, 0:27 Rival 0:27"]
  tab.set_storage_full(false)
  wait(5s)
  tab.reload()
  expect read_logbook(tab) == ["Chapel no. 1 Silver, 0:47 Rival 0:47"]
  expect tab.is_visible("Carry on Chapel, 12 of 13 fitted")
}

test "a run from a save with no recording counts for seal and time, and the earlier rival stays" {
  set_time_limit(2m)
  tab = quiet_title()
  finish_clean_run(tab, :chapel, 1)
  carry_on_from(tab, save_of([0], ticks: 20 * ticks_per_second))
  walk_down_to_opening(tab)
  expect becomes_true(4s, () => tab.is_visible("Silver seal"))
  expect tab.has_text(css(".result"), "took 0:21")
  tab.click("Next window")
  expect read_logbook(tab) == ["Chapel no. 1 Gold, 0:21 Rival 0:27"]
}

test "a run of over ten minutes counts, but leaves no rival" {
  set_time_limit(2m)
  tab = quiet_title()
  finish_clean_run(tab, :chapel, 1, idle: 573)
  expect read_logbook(tab) == ["Chapel no. 1 Bronze, 10:00"]
  finish_clean_run(tab, :chapel, 1, idle: 572)
  expect read_logbook(tab) == ["Chapel no. 1 Bronze, 9:59 Rival 9:59"]
}

test "the 21st window takes the first one's rival, and a slower run brings it a new one" {
  set_time_limit(4m)
  tab = quiet_title()
  for seed in 1..=21 { finish_clean_run(tab, :chapel, seed) }
  tab.resize(320, 1700)
  before = read_logbook(tab)
  expect before.size == 21 and before[20] == "Chapel no. 1 Gold, 0:27"
  for position, entry in before[..20] {
    expect entry.starts_with("Chapel no. {21 - position} ") and entry.contains("Rival")
  }

  finish_clean_run(tab, :chapel, 1, idle: 5)
  tab.reload()
  second = before[19].cut_text(" Rival").0
  expect read_logbook(tab) == ["Chapel no. 1 Gold, 0:27 Rival 0:32"] + before[..19] + [second]
}

test "two tabs both list what each has finished" {
  set_time_limit(2m)
  (first, second) = (quiet_title(), quiet_title())
  finish_clean_run(first, :chapel, 1)
  finish_clean_run(second, :abbey, 1)
  for tab in [first, second] {
    expect read_logbook(tab)
      == ["Abbey no. 1 Gold, 0:57 Rival 0:57", "Chapel no. 1 Gold, 0:27 Rival 0:27"]
  }
}

test "tabs that finish at the same moment lose nothing, even in the same window" {
  set_time_limit(2m)
  tabs = [quiet_title(), quiet_title(), quiet_title()]
  saves = [
    save_near_end(:chapel, 1),
    save_near_end(:chapel, 1, idle: 44),
    save_near_end(:chapel, 2),
  ]

  // No time passes until they're all under way.
  for index, tab in tabs { carry_on_from(tab, saves[index]) }

  wait(3s)
  for tab in tabs {
    expect tab.is_visible("Every pane is home")
    tab.reload()
    expect read_logbook(tab).sorted()
      == ["Chapel no. 1 Gold, 0:27 Rival 0:27", "Chapel no. 2 Gold, 0:27 Rival 0:27"]
  }
}

// Stores the clean run of window no. 1 under its size's name, and returns its recording.
fn plant(tab: BrowserTab, church: Church, order: Int, idle: Int = 0) -> Text {
  played = clean_run(Wall(church, 1), idle: 120 * idle)
  text = recording.write(played.recording else panic("it was recorded"))
  finish = Finish { church, seed: 1, seal: :gold, ticks: played.job.tally.ticks, order }
  tab.store_file("finishes/{church.name}", json.encode(finish).bytes)
  tab.store_file("recordings/{church.name}", json.encode(text).bytes)
  text
}

test "a damaged recording is dropped alone, and a slower run takes its place" {
  set_time_limit(2m)
  tab = quiet_title()
  text = plant(tab, :chapel, 1)
  _ = plant(tab, :abbey, 2)
  damaged = each("\"{text.first_bytes(40)}", "7", json.encode(text.replace("e", "f")))
  tab.store_file("recordings/chapel", damaged.bytes)
  tab.reload()
  expect read_logbook(tab) == ["Abbey no. 1 Gold, 0:57 Rival 0:57", "Chapel no. 1 Gold, 0:27"]
  finish_clean_run(tab, :chapel, 1, idle: 5)
  expect read_logbook(tab)[0] == "Chapel no. 1 Gold, 0:27 Rival 0:32"
}

test "a recording that reads well but doesn't finish its window gives way to a slower run" {
  set_time_limit(2m)
  tab = quiet_title()
  _ = plant(tab, :chapel, 1)
  tab.store_file("recordings/chapel", json.encode(plant(tab, :abbey, 2)).bytes)
  finish_clean_run(tab, :chapel, 1, idle: 5)
  expect read_logbook(tab)[0] == "Chapel no. 1 Gold, 0:27 Rival 0:32"
}

test "a damaged entry is dropped alone" {
  set_time_limit(2m)
  tab = quiet_title()
  _ = plant(tab, :chapel, 1)
  _ = plant(tab, :abbey, 2)
  intact = tab.stored_file("finishes/abbey")?.text() else panic("it was planted")
  tab.store_file(
    "finishes/abbey",
    each(intact.first_bytes(20), intact.replace("gold", "tin")).bytes,
  )
  tab.reload()
  expect read_logbook(tab) == ["Chapel no. 1 Gold, 0:27 Rival 0:27"]
}

test "a new finish is first even if the clock has been put back, and only rivals stay stored" {
  set_time_limit(2m)
  tab = quiet_title()
  _ = plant(tab, :chapel, 1, idle: 5)
  _ = plant(tab, :abbey, 2.pow(50))
  finish_clean_run(tab, :chapel, 1)
  expect read_logbook(tab)
    == ["Chapel no. 1 Gold, 0:27 Rival 0:27", "Abbey no. 1 Gold, 0:57 Rival 0:57"]
  expect tab.stored_file("recordings/chapel") is none
    and tab.stored_file("recordings/abbey") is not none
}
