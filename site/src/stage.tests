import test_tabs { BrowserTab, TestColor, css, wait }
import ./helpers { carry_on, fit_pane_below, hold, open_title, outside, start_game }
import ./sample_saves { save_of }

with test_tabs

fn inside(tab: BrowserTab, layer: Str, x: F64, y: F64) -> TestColor {
  // This one runs from 1.4 radii above the middle of the window to 3.2 below it.
  box = tab.bounding_box(css(".inside"))
  scale = box.height / 4.6
  tab.color_at(css(".layer-{layer}"), box.width / 2.0 + x * scale, (y + 1.4) * scale)
}

fn is_colorful(color: TestColor) -> Bool {
  color.a > 100 and max(color.r, max(color.g, color.b)) - min(color.r, min(color.g, color.b)) > 70
}

test "the wall is pale stone, and its openings are dark" {
  tab = start_game()
  expect outside(tab, "stone", 0.0, 3.0).r < 60
  expect outside(tab, "stone", 0.78, 2.9).r > 140
}

test "a fitted pane colors its own opening, its mirror image inside, and its patch of floor" {
  tab = start_game()
  expect outside(tab, "glass", -2.26, -1.05).a == 0
  expect not is_colorful(inside(tab, "floor", 0.773, 2.237))
  fit_pane_below(tab)
  expect is_colorful(outside(tab, "glass", -2.26, -1.05))
  expect outside(tab, "glass", 2.26, -1.05).a == 0
  expect is_colorful(inside(tab, "light", 0.514, -0.239))
  expect not is_colorful(inside(tab, "light", -0.514, -0.239))

  // That light travels 0.335 of the way to the eye, so it appears 1.504 times as far out.
  expect is_colorful(inside(tab, "floor", 0.773, 2.237))
  expect not is_colorful(inside(tab, "floor", -0.773, 2.237))
}

test "she and her shadow move together" {
  tab = start_game()
  expect outside(tab, "worker", -2.59, -5.8).a == 255
  expect inside(tab, "shadow", 0.9, 2.3).a == 0
  hold(tab, ["down", "space"], 1250ms)
  wait(1s)
  expect outside(tab, "worker", -2.68, -1.55) == TestColor { r: 255, g: 106, b: 43, a: 255 }
  expect inside(tab, "shadow", 0.59, -0.35).a > 200 and inside(tab, "shadow", 0.9, 2.3).a > 200
  expect inside(tab, "shadow", -0.9, 2.3).a == 0
}

// The ring is 0.3 meters in radius, and is drawn where she'll come down.
test "the ring is green over stone, and red over a fitted pane" {
  (held, y, color) = each(
    (1250ms, -0.67, TestColor { r: 52, g: 244, b: 116, a: 255 }),
    (1000ms, -1.52, TestColor { r: 255, g: 51, b: 51, a: 255 }),
  )

  tab = carry_on(save_of([4, 7]))
  hold(tab, ["down", "space"], held)
  wait(400ms)
  expect outside(tab, "worker", -2.59 - 0.3, y) == color
}

test "the ring is white over an empty opening" {
  set_time_limit(2m)
  tab = start_game()
  hold(tab, ["down", "space"], 1s)
  wait(400ms)

  // This ring is dashed, and its first dash runs clockwise from the right.
  expect outside(tab, "worker", -2.59 + 0.3, -1.52 + 0.04)
    == TestColor { r: 245, g: 245, b: 245, a: 255 }
}

test "a cracked pane's color goes from the window and from the floor" {
  tab = carry_on(save_of([4, 7]))
  expect is_colorful(inside(tab, "floor", 0.773, 2.237))
  hold(tab, ["down", "space"], 1s)
  wait(2s)
  expect outside(tab, "glass", -2.26, -1.05).a == 0
  expect not is_colorful(inside(tab, "floor", 0.773, 2.237))
}

test "the pilot plays behind the title, unless the device asks for less motion" {
  wants_stillness = each(false, true)
  tab = open_title(is_still: wants_stillness, frame_rate: 10)
  wait(5s)

  // The title begins with six panes in, and the seventh goes at five o'clock.
  expect (outside(tab, "glass", 1.25, 2.17).a == 0) == wants_stillness
}

test "empty openings show their numbers, and the one for the pane in hand has a gold badge" {
  tab = carry_on(save_of([4, 0]))

  // The stem of a 1 runs through the middle of opening 1, where a 0 would be hollow.
  expect outside(tab, "glass", -3.1, -1.79).a == 255
  expect outside(tab, "worker", -3.85, 0.0) == TestColor { r: 255, g: 224, b: 133, a: 255 }
  expect outside(tab, "worker", -3.37, -1.79).a < 100
}
