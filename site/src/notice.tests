import test_tabs { BrowserTab, becomes_true, css, role, wait }
import ./helpers { carry_on, crack_first_pane, crack_notice, hold, start_game }
import ./rules/wall { Wall }
import ./sample_saves { save_of }
import ./screens { Screen, are_apart, desktop, openings_under }

with test_tabs

// The notice of a crack has slid into its place.
fn tab_with_notice(screen: Screen) -> BrowserTab {
  tab = start_game(screen: screen)
  crack_first_pane(tab)
  wait(300ms)
  tab
}

test "the notice of a crack goes by itself, even if the pointer was left where it appears" {
  set_time_limit(2m)
  tab = tab_with_notice(desktop)
  expect tab.count(css(".toast")) == 1
  wait(4s)
  expect tab.count(css(".toast")) == 0
}

test "at 1280 by 800, the notice of a crack and the pause box are clear of both windows" {
  set_time_limit(2m)
  tab = tab_with_notice(Screen { ..desktop, has_touch: each(false, true) })

  // The inside window ends 2.4 radii down a picture that's 4.6 high.
  window_foot = tab.bounding_box(css(".inside")).height * 2.4 / 4.6
  expect tab.bounding_box(css(".toast")).y > window_foot
  expect are_apart(tab, ".toast", ".outside, .tally, .open-seal, .pane, .kick, .tools")
  tab.press("p")
  wait(300ms)
  expect tab.bounding_box(role(:dialog)).y > window_foot
  expect are_apart(tab, "dialog", ".outside, .toast")
}

test "on an upright phone, the notice of a crack hides no opening" {
  set_time_limit(2m)
  tab = carry_on(save_of([4, 7]), Screen { width: 340, height: 600 })
  hold(tab, ["down", "space"], 1s)
  expect becomes_true(3s, () => tab.is_visible(crack_notice))
  wait(500ms)
  expect openings_under(tab, Wall(:chapel, 1), ".toast") == []
}

test "on an upright phone, the notice of a crack leaves the pane in hand and the seal in view" {
  set_time_limit(2m)
  (width, height) = each((340, 600), (320, 520))
  tab = tab_with_notice(Screen { width, height, has_touch: each(false, true) })
  expect are_apart(tab, ".toast", ".in-hand, .open-seal, .tally, .advice, .kick")
}

test "at 340 by 600 without touch, the notice of a failed save is clear of the panel and a crack's" {
  set_time_limit(2m)
  tab = tab_with_notice(Screen { width: 340, height: 600 })
  tab.set_storage_full(true)
  tab.press("p")
  tab.press("p")
  expect are_apart(tab, ".failed-save", ".progress, .toast")
}
