import test_tabs { BrowserTab, css, open_tab, wait }

with test_tabs

test "the wall is pale stone, and its openings are dark" {
  tab = open_tab("/")
  wait(100ms)
  expect tab.color_at(css(".layer-stone"), 429.0, 440.0).r < 60
  expect tab.color_at(css(".layer-stone"), 429.0, 110.0).r > 140
}

// How far down this column of pixels her white helmet is.
fn helmet_height(tab: BrowserTab, x: F64) -> Int {
  for y in 0..400 by 5 {
    if tab.color_at(css(".layer-worker"), x, F64(y)).b == 255 { return y }
  }

  panic("she isn't there")
}

test "she goes down the wall while the down arrow is held" {
  tab = open_tab("/")
  wait(100ms)
  before = helmet_height(tab, 242.0)
  tab.key_down("down")
  wait(500ms)

  // That's 1.3 meters, at about 50 pixels each.
  expect 55 <= helmet_height(tab, 242.0) - before <= 75
}

test "seen from inside, an empty window lays plain light on the floor" {
  tab = open_tab("/")
  wait(100ms)
  patch = tab.color_at(css(".layer-floor"), 211.0, 402.0)
  expect patch.a > 100 and (patch.r - patch.b).abs() < 50
}

test "the panel starts with the first pane in hand and the rest on the list" {
  tab = open_tab("/")
  expect tab.texts(css(".tally div")) == ["Fitted 0 of 25", "Cracked 0", "Time 0:00"]
  expect tab.texts(css(".in-hand .pane")) == ["1"]
  expect tab.texts(css("li.pane")) == List.filled_by(24, i => "{i + 2}")
}
