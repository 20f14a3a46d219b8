import test_tabs { BrowserTab, css, wait }
import ./helpers {
  advice, carry_on, cathedral, hold, in_hand, start_game, tally, walk_down_to_opening,
}
import ./sample_saves { save_of }
import ./screens { Screen, are_apart }

with test_tabs

// Reads the advice at every frame until something happens, and returns each new sentence.
fn advice_until(tab: BrowserTab, has_happened: fn() -> Bool) -> List<Text> {
  var sentences = List<Text>()
  for _ in 0..60 {
    if has_happened() { return sentences }
    sentence = advice(tab)
    if sentences.last() != sentence { sentences.push(sentence) }
    wait(50ms)
  }

  panic("it didn't happen in three seconds")
}

test "from the last pane until the ending, the advice says that the window is whole" {
  set_time_limit(2m)
  tab = carry_on(save_of([0]))
  walk_down_to_opening(tab)
  expect advice_until(tab, () => tally(tab)[0] == "13 of 13") == ["Hold still, and she'll fit it."]
  expect advice_until(tab, () => tab.is_visible("Every pane is home"))
    == ["That was the last pane. The window is whole."]
}

test "while she stands and waits for a pane, the advice says that it's being lowered" {
  set_time_limit(2m)
  tab = start_game()
  walk_down_to_opening(tab)
  _ = advice_until(tab, () => tally(tab)[0] == "1 of 13")
  expect advice_until(tab, () => in_hand(tab) == "2") == ["The crew is lowering the next pane."]

  // She's at about (-2.6, -2.5), and the opening is at (1.79, -3.10).
  expect advice(tab) == "Opening 2 is 4 m right and 1 m up."
}

test "if she kicks off with empty hands, the advice says that the pane waits for her to land" {
  set_time_limit(2m)
  tab = start_game()
  walk_down_to_opening(tab)
  _ = advice_until(tab, () => tally(tab)[0] == "1 of 13")
  tab.press("space")
  wait(50ms)
  expect advice_until(tab, () => in_hand(tab) == "2")
    == ["The next pane comes down once she's on her feet."]
}

test "the first lesson shows at the start, and stays only while opening 1 is below her" {
  (descent, expected) = each(
    (500ms, "Kick off and pay out rope, to bound down to opening 1."),
    (6s, "Opening 1 is 2 m right and 7 m up."),
  )

  set_time_limit(2m)
  tab = start_game()
  expect advice(tab) == "Kick off and pay out rope, to bound down to opening 1."
  hold(tab, ["left"], 1s)
  hold(tab, ["down"], descent)
  wait(1s)
  expect advice(tab) == expected
}

// The numbers of the panes whose middles aren't scrolled out of the list.
fn panes_in_view(tab: BrowserTab) -> List<Int> {
  list = tab.bounding_box(css("ol"))
  var numbers = List<Int>()
  for index, box in tab.bounding_boxes(css("li.pane")) {
    (x, y) = (box.x + box.width / 2.0 - list.x, box.y + box.height / 2.0 - list.y)
    if 0.0 < x < list.width and 0.0 < y < list.height { numbers.push(index + 2) }
  }

  numbers
}

test "in a narrow window, Page Down brings the end of the workshop list into view" {
  tab = start_game(cathedral, Screen { width: 600, height: 800 }, frame_rate: 5)
  expect not panes_in_view(tab).has(37)
  tab.press("tab")
  tab.press("pagedown")
  wait(400ms)
  expect panes_in_view(tab).has(37)
}

test "in any shape of window, the keyboard can show each pane on the list, and come back" {
  set_time_limit(2m)
  (width, height) = each((340, 600), (740, 340), (900, 600))
  tab = start_game(cathedral, Screen { width, height }, frame_rate: 5)
  at_first = panes_in_view(tab)
  var seen = Set.of(at_first)
  tab.press("tab")
  for key in ["pagedown", "pageup"] {
    for _ in 0..5 {
      tab.press(key)
      wait(400ms)
      for number in panes_in_view(tab) { seen.add(number) }
    }
  }

  expect at_first.size < 36 and seen.size == 36 and panes_in_view(tab) == at_first
}

test "a long tally doesn't move the rose" {
  set_time_limit(2m)
  pictures = [2, 1000].map(cracks => {
    tab = carry_on(save_of([4, 7], cracks: cracks), Screen { width: 320, height: 520 })
    expect not tab.overflows_horizontally(css(".progress"))
    picture = tab.bounding_box(css(".layer-stone"))
    tab.close()
    picture
  })

  expect pictures[0] == pictures[1]
}

// Each height is what the picture would have if the panel showed no seal.
test "the seal takes no room from the rose, and nothing on a phone runs into anything else" {
  set_time_limit(2m)
  (width, height, has_touch, picture) =
    each((320, 520, false, 183), (320, 520, true, 234), (640, 300, true, 260))

  tab = carry_on(save_of([4, 7]), Screen { width, height, has_touch })
  expect tab.bounding_box(css(".outside")).height.round() == F64(picture)
  expect are_apart(tab, ".open-seal", ".tally, .pane")
    and are_apart(tab, ".tools", ".kick, .progress")
}
