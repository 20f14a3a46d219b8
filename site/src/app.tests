import test_tabs { BrowserTab, css, open_tab, wait }

with test_tabs

test "the wall is pale stone, and its openings are dark" {
  tab = open_tab("/")
  wait(100ms)
  expect tab.color_at(css(".layer-stone"), 390.0, 440.0).r < 60
  expect tab.color_at(css(".layer-stone"), 390.0, 110.0).r > 140
}

// How far down this column of pixels her white helmet is.
fn helmet_height(tab: BrowserTab, x: F64) -> Int {
  for y in 0..400 by 5 {
    if tab.color_at(css(".layer-worker"), x, F64(y)).b == 255 { return y }
  }

  panic("she isn't there")
}

test "she goes down the wall while the down arrow is held" {
  tab = open_tab("/")
  wait(100ms)
  before = helmet_height(tab, 203.0)
  tab.key_down("down")
  wait(500ms)

  // That's 1.3 meters, at about 50 pixels each.
  expect 55 <= helmet_height(tab, 203.0) - before <= 75
}

test "seen from inside, an empty window lays plain light on the floor" {
  tab = open_tab("/")
  wait(100ms)
  patch = tab.color_at(css(".layer-floor"), 250.0, 577.0)
  expect patch.a > 100 and patch.r - patch.b < 50
}
