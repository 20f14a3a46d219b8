import test_tabs { becomes_true, open_tab, role, wait }
import ./helpers {
  advice, carry_on, crack_notice, fit_pane_below, hold, in_hand, open_title, start_game, tally,
  workshop_list,
}
import ./rules/wall { Wall }
import ./sample_saves { save_of }
import ./screens { rose_on }

with test_tabs

test "a game starts with the first pane in hand and the rest on the list" {
  tab = open_tab("/")
  tab.click("Abbey 25 panes")
  tab.click("Take the rope")
  expect tally(tab) == ["0 of 25", "0", "0:00"] and in_hand(tab) == "1"
  expect workshop_list(tab) == List.filled_by(24, i => "{i + 2}").join(" ")
}

test "the first pane doesn't go in by itself" {
  set_time_limit(2m)
  (church, seed) = each(("chapel", 30), ("abbey", 8), ("cathedral", 47))
  tab = start_game("/?church={church}&window={seed}", frame_rate: 10)
  wait(5s)
  expect tally(tab)[0].starts_with("0 of ") and in_hand(tab) == "1"
  expect advice(tab) == "Kick off and pay out rope, to bound down to opening 1."
}

test "she fits a pane by standing still beside its opening, and is handed the next" {
  tab = start_game()
  fit_pane_below(tab)
  expect tally(tab)[..2] == ["1 of 13", "0"] and in_hand(tab) == "2"
  expect workshop_list(tab) == "3 4 5 6 7 8 9 10 11 12 13"
}

// README.md begins with these steps.
test "a new player fits the first pane, pauses, and carries on by a click on the rose" {
  set_time_limit(2m)
  tab = start_game()
  expect advice(tab) == "Kick off and pay out rope, to bound down to opening 1."
  tab.key_down("down")
  expect becomes_true(6s, () => advice(tab) == "Hold still, and she'll fit it.")
  tab.key_up("down")
  wait(2s)
  expect tally(tab) == ["1 of 13", "0", "0:03"] and in_hand(tab) == "2"
  tab.press("p")
  wait(1s)
  (box, rose) = (tab.bounding_box(role(:dialog)), rose_on(tab, Wall(:chapel, 1)).middle)
  expect rose.x < box.x
  tab.point_at(role(:dialog), rose.x - box.x, rose.y - box.y)
  tab.pointer_down()
  tab.pointer_up()
  expect not tab.is_visible(role(:dialog)) and tally(tab)[2] == "0:03"
  wait(1s)
  expect tally(tab) == ["1 of 13", "0", "0:04"]
}

test "landing on a fitted pane sends it to the end of the list, and the page says so" {
  tab = carry_on(save_of([4, 7]))
  hold(tab, ["down", "space"], 1s)
  expect becomes_true(3s, () => tally(tab)[1] == "3")
  expect tally(tab)[0] == "10 of 13" and in_hand(tab) == "5" and workshop_list(tab) == "8 1"
  expect tab.is_visible(crack_notice)
  expect advice(tab) == "No footing here. Haul in or pay out to reach stone."
  tab.reload()
  tab.click("Carry on Chapel, 10 of 13 fitted")
  expect in_hand(tab) == "5" and workshop_list(tab) == "8 1"
}

test "random clicks and keys never break the page" {
  set_time_limit(2m)
  tab = open_title(frame_rate: 5)
  tab.run_random_steps(30)
}
