import test_tabs { css, open_tab, wait }

with test_tabs

test "the wall is pale stone, and its openings are dark" {
  tab = open_tab("/")
  wait(100ms)
  expect tab.color_at(css(".layer-stone"), 640.0, 440.0).r < 60
  expect tab.color_at(css(".layer-stone"), 640.0, 110.0).r > 140
}
