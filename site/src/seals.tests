import test_tabs { BrowserTab, becomes_true, css, open_tab, wait }
import ./helpers { carry_on, leap_too_hard, start_game, tally, walk_down_to_opening, wheel }
import ./rules/climber { ticks_per_second }
import ./sample_saves { save_of }

with test_tabs

fn open_seal(tab: BrowserTab) -> Text { tab.texts(css(".open-seal")).join("") }

test "the title gives the chosen size's times" {
  set_time_limit(2m)
  tab = open_tab(wheel)
  for (size, times) in [
    ("Abbey 25 panes", "Gold by 1:20, no crack; Silver by 2:20"),
    ("Cathedral 37 panes", "Gold by 2:10, no crack; Silver by 3:40"),
    ("Chapel 13 panes", "Gold by 0:40, no crack; Silver by 1:10"),
  ] {
    tab.click(size)
    expect tab.texts(css(".targets span")).join("; ") == times
  }
}

test "the panel's seal changes just as the clock turns past its time" {
  set_time_limit(2m)
  (seconds, late, before, after) =
    each((40, "0:41", "Gold by 0:40", "Silver by 1:10"), (70, "1:11", "Silver by 1:10", "Bronze"))
  tab = carry_on(save_of([0], ticks: seconds * ticks_per_second, cracks: 0))
  for _ in 0..25 {
    expect open_seal(tab) == if tally(tab)[2] == late { after } else { before }
    wait(50ms)
  }

  expect open_seal(tab) == after
}

test "a crack closes gold at that moment" {
  set_time_limit(2m)
  tab = start_game()
  leap_too_hard(tab)
  expect becomes_true(3s, () => {
    is_cracked = tally(tab)[1] == "1"
    expect open_seal(tab) == if is_cracked { "Silver by 1:10" } else { "Gold by 0:40" }
    is_cracked
  })
}

test "the finish presents the seal, and says what the next one up takes" {
  set_time_limit(2m)
  (seconds, cracks, seal, next) = each(
    (39, 0, "Gold seal", "There's none finer."),
    (20, 2, "Silver seal", "For gold, finish by 0:40 with no crack."),
    (70, 0, "Bronze seal", "For silver, finish by 1:10."),
  )

  tab = carry_on(save_of([0], ticks: seconds * ticks_per_second, cracks: cracks))
  walk_down_to_opening(tab)
  expect becomes_true(4s, () => tab.is_visible("Every pane is home"))
  expect tab.texts(css(".award h2, .award p")) == [seal, next]
}
