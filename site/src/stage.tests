import random
import test_tabs { BoundingBox, BrowserTab, TestColor, becomes_true, css, role, wait }
import ./helpers {
  Screen, advice, carry_on, cathedral, crack_first_pane, desktop, fit_pane_below, hold, open_title,
  outside, phone, start_game,
}
import ./rules/pilot { half_done }
import ./rules/rose { Church }
import ./rules/run { Run }
import ./rules/vector { Vector }
import ./rules/wall { Wall }
import ./sample_saves { save_of, save_of_run }

with test_tabs

fn inside(tab: BrowserTab, layer: Str, x: F64, y: F64) -> TestColor {
  // This one runs from 1.4 radii above the middle of the window to 3.2 below it.
  box = tab.bounding_box(css(".inside"))
  scale = box.height / 4.6
  tab.color_at(css(".layer-{layer}"), box.width / 2.0 + x * scale, (y + 1.4) * scale)
}

fn is_colorful(color: TestColor) -> Bool {
  color.a > 100 and max(color.r, max(color.g, color.b)) - min(color.r, min(color.g, color.b)) > 70
}

test "the wall is pale stone, and its openings are dark" {
  tab = start_game()
  expect outside(tab, "stone", 0.0, 3.0).r < 60
  expect outside(tab, "stone", 0.78, 2.9).r > 140
}

test "a fitted pane colors its own opening, its mirror image inside, and its patch of floor" {
  tab = start_game()
  expect outside(tab, "glass", -2.26, -1.05).a == 0
  expect not is_colorful(inside(tab, "floor", 0.773, 2.237))
  fit_pane_below(tab)
  expect is_colorful(outside(tab, "glass", -2.26, -1.05))
  expect outside(tab, "glass", 2.26, -1.05).a == 0
  expect is_colorful(inside(tab, "light", 0.514, -0.239))
  expect not is_colorful(inside(tab, "light", -0.514, -0.239))

  // That light travels 0.335 of the way to the eye, so it appears 1.504 times as far out.
  expect is_colorful(inside(tab, "floor", 0.773, 2.237))
  expect not is_colorful(inside(tab, "floor", -0.773, 2.237))
}

test "she and her shadow move together" {
  tab = start_game()
  expect outside(tab, "worker", -2.59, -5.8).a == 255
  expect inside(tab, "shadow", 0.9, 2.3).a == 0
  hold(tab, ["down", "space"], 1250ms)
  wait(1s)
  expect outside(tab, "worker", -2.68, -1.55) == TestColor { r: 255, g: 106, b: 43, a: 255 }
  expect inside(tab, "shadow", 0.59, -0.35).a > 200 and inside(tab, "shadow", 0.9, 2.3).a > 200
  expect inside(tab, "shadow", -0.9, 2.3).a == 0
}

// The ring is 0.3 meters in radius, and is drawn where she'll come down.
test "the ring is green over stone, and red over a fitted pane" {
  (held, y, color) = each(
    (1250ms, -0.67, TestColor { r: 52, g: 244, b: 116, a: 255 }),
    (1000ms, -1.52, TestColor { r: 255, g: 51, b: 51, a: 255 }),
  )

  tab = carry_on(save_of([4, 7]))
  hold(tab, ["down", "space"], held)
  wait(400ms)
  expect outside(tab, "worker", -2.59 - 0.3, y) == color
}

test "the ring is white over an empty opening" {
  set_time_limit(2m)
  tab = start_game()
  hold(tab, ["down", "space"], 1s)
  wait(400ms)

  // This ring is dashed, and its first dash runs clockwise from the right.
  expect outside(tab, "worker", -2.59 + 0.3, -1.52 + 0.04)
    == TestColor { r: 245, g: 245, b: 245, a: 255 }
}

test "a cracked pane's color goes from the window and from the floor" {
  tab = carry_on(save_of([4, 7]))
  expect is_colorful(inside(tab, "floor", 0.773, 2.237))
  hold(tab, ["down", "space"], 1s)
  wait(2s)
  expect outside(tab, "glass", -2.26, -1.05).a == 0
  expect not is_colorful(inside(tab, "floor", 0.773, 2.237))
}

test "the pilot plays behind the title, unless the device asks for less motion" {
  wants_stillness = each(false, true)
  tab = open_title(is_still: wants_stillness, frame_rate: 10)
  wait(5s)

  // The title begins with six panes in, and the seventh goes at five o'clock.
  expect (outside(tab, "glass", 1.25, 2.17).a == 0) == wants_stillness
}

test "empty openings show their numbers, and the one for the pane in hand has a gold badge" {
  tab = carry_on(save_of([4, 0]))

  // The stem of a 1 runs through the middle of opening 1, where a 0 would be hollow.
  expect outside(tab, "glass", -3.1, -1.79).a == 255
  expect outside(tab, "worker", -3.85, 0.0) == TestColor { r: 255, g: 224, b: 133, a: 255 }
  expect outside(tab, "worker", -3.37, -1.79).a < 100
}

// The middle of the rose on the screen, and the pixels to a meter.
data Fit { middle: Vector, scale: F64 }

fn fit_in(picture: BoundingBox, wall: Wall) -> Fit {
  frame = facade.subject(wall).grown_to(picture.width, picture.height)
  scale = picture.width / frame.width()
  Fit {
    middle: Vector { x: picture.x - frame.left * scale, y: picture.y - frame.top * scale },
    scale,
  }
}

fn rose_on(tab: BrowserTab, wall: Wall) -> Fit {
  fit_in(tab.bounding_box(css(".layer-stone")), wall)
}

// The numbers of the openings that have a corner under any of these elements.
fn openings_under(tab: BrowserTab, wall: Wall, selector: Str) -> List<Int> {
  (rose, boxes) = (rose_on(tab, wall), tab.bounding_boxes(css(selector)))
  var numbers = List<Int>()
  for index, opening in wall.rose.openings {
    is_covered = opening.outline.any(corner => {
      at = rose.middle + corner * rose.scale
      boxes.any(box => 0.0 <= at.x - box.x <= box.width and 0.0 <= at.y - box.y <= box.height)
    })

    if is_covered { numbers.push(index + 1) }
  }

  numbers
}

test "on a phone on its side, no opening is under the stick, Kick, the advice or a button" {
  set_time_limit(2m)
  (width, height) = each((667, 320), (740, 340))
  tab = start_game(cathedral, phone(width, height), frame_rate: 10)
  expect openings_under(tab, Wall(:cathedral, 3), ".stick, .kick, .advice, .tools button") == []
}

test "on an upright phone, the lesson hides no opening, and the rose stays put as the advice changes" {
  set_time_limit(2m)
  (tab, wall) = (start_game(cathedral, phone(340, 600), frame_rate: 10), Wall(:cathedral, 3))
  expect advice(tab) == "Kick off and pay out rope, to bound down to opening 1."
  expect openings_under(tab, wall, ".advice") == []
  at_first = rose_on(tab, wall)

  // These tests work out where the rose is, so this checks that it's painted there.
  for (point, is_dark) in [(wall.rose.openings[1].center, true), (Vector { y: 6.6 }, false)] {
    at = at_first.middle + point * at_first.scale
    expect (tab.color_at(css(".layer-stone"), at.x, at.y).r < 60) == is_dark
  }

  tab.tap("Kick")
  for _ in 0..10 {
    wait(100ms)
    expect rose_on(tab, wall) == at_first
  }

  expect advice(tab).starts_with("Opening 1 is ")
}

test "on an upright phone, the notice of a crack hides no opening" {
  set_time_limit(2m)
  tab = carry_on(save_of([4, 7]), Screen { width: 340, height: 600 })
  hold(tab, ["down", "space"], 1s)
  expect becomes_true(3s, () => tab.is_visible("Pane 1 cracked, and is back on the workshop list."))
  wait(500ms)
  expect openings_under(tab, Wall(:chapel, 1), ".toast") == []
}

// The smallest screens, both sides of each edge in the style sheets, and some at random.
fn screen_sizes() -> List<(Int, Int)> {
  var sizes = [
    (320, 520), (320, 700), (320, 1400), (520, 520), (640, 640), (1100, 1100), (640, 300),
    (640, 400), (640, 544), (640, 545), (640, 639), (880, 879), (1024, 545), (1025, 545),
    (1025, 1024), (2400, 300), (2400, 545),
  ].list()
  var rng = random.new(1)
  for _ in 0..8 {
    (width, height) = (320 + rng.below(500), 300 + rng.below(500))
    sizes.push((width, max(width, 520) + rng.below(500)))
    sizes.push((max(height + 1, 640) + rng.below(500), height))
  }

  sizes
}

// The picture when it made room for nothing. The rose has to keep three quarters of its width in
// it.
fn full_picture(width: F64, height: F64, has_touch: Bool) -> BoundingBox {
  if width > height {
    return BoundingBox { x: 0.0, y: 0.0, width: width - (0.33 * width).clamp(320.0, 576.0), height }
  }

  panel = if has_touch { 94.0 } else if width <= 520.0 { 144.0 } else { 119.0 }
  BoundingBox { x: 0.0, y: 0.0, width, height: 0.73 * height - panel }
}

const overlays =
  ".stick, .kick, .advice, .tools button, .progress, .toast, [role=tooltip], [role=status]"

// Every opening is inside the rose's circle, so this holds for any tracery. Returns the picture.
fn expect_clear_rose(
  tab: BrowserTab,
  size: (Int, Int),
  has_touch: Bool,
  walls: [Wall],
) -> BoundingBox {
  tab.resize(size.0, size.1)
  (width, height) = (F64(size.0), F64(size.1))
  (picture, boxes) = (tab.bounding_box(css(".layer-stone")), tab.bounding_boxes(css(overlays)))
  for box in boxes + [picture] {
    expect -0.5 <= box.x <= width + 0.5 - box.width and -0.5 <= box.y <= height + 0.5 - box.height
  }

  for wall in walls {
    rose = fit_in(picture, wall)
    expect rose.scale >= 0.75 * fit_in(full_picture(width, height, has_touch), wall).scale
    for box in boxes {
      nearest = Vector {
        x: rose.middle.x.clamp(box.x, box.x + box.width),
        y: rose.middle.y.clamp(box.y, box.y + box.height),
      }

      expect nearest.distance_to(rose.middle) >= wall.rose.radius * rose.scale
    }
  }

  if has_touch {
    sides = tab.bounding_boxes(css(".stick, .kick")).map(box => (box.width, box.height))
    expect sides == [(120.0, 120.0), (96.0, 96.0)]
  }

  picture
}

test "on any screen, the rose is large, in full view and still, whatever is being said" {
  set_time_limit(2m)
  has_touch = each(true, false)
  walls = Church.all.flat_map(church => [1, 2, 3].map(seed => Wall(church, seed)).list())
  tab = start_game(screen: Screen { ..desktop, has_touch })
  pictures = screen_sizes().map(size => expect_clear_rose(tab, size, has_touch, walls))

  // The pane in her hands cracks, and there's also a notice that this couldn't be saved.
  tab.resize(640, 400)
  tab.set_storage_full(true)
  crack_first_pane(tab)
  wait(500ms)
  expect tab.is_visible("Pane 1 cracked, and is back on the workshop list.")
  expect tab.is_visible("Your changes couldn't be saved on this device.")
  expect screen_sizes().map(size => expect_clear_rose(tab, size, has_touch, walls)) == pictures
}

test "the buttons' tips hide no opening" {
  set_time_limit(2m)
  size = each((320, 520), (640, 300))
  tab = start_game(screen: Screen { width: size.0, height: size.1 })
  for button in ["Sound", "Pause and help"] {
    tab.hover(button)
    wait(500ms)
    expect tab.has_text(css("[role=tooltip]"), button)
    _ = expect_clear_rose(tab, size, false, [Wall(:chapel, 1), Wall(:cathedral, 3)])
  }
}

test "a long tally doesn't move the rose" {
  set_time_limit(2m)
  pictures = [2, 1000].map(cracks => {
    tab = carry_on(save_of([4, 7], cracks: cracks), Screen { width: 320, height: 520 })
    expect not tab.overflows_horizontally(css(".progress"))
    picture = tab.bounding_box(css(".layer-stone"))
    tab.close()
    picture
  })

  expect pictures[0] == pictures[1]
}

// The notice of a crack has slid into its place.
fn tab_with_notice(screen: Screen) -> BrowserTab {
  tab = start_game(screen: screen)
  crack_first_pane(tab)
  wait(300ms)
  tab
}

fn are_apart(tab: BrowserTab, these: Str, those: Str) -> Bool {
  others = tab.bounding_boxes(css(those))
  tab.bounding_boxes(css(these)).all(box => not others.any(other => box.overlaps(other)))
}

test "at 1280 by 800, the notice of a crack and the pause box are clear of both windows" {
  set_time_limit(2m)
  tab = tab_with_notice(Screen { ..desktop, has_touch: each(false, true) })

  // The inside window ends 2.4 radii down a picture that's 4.6 high.
  window_foot = tab.bounding_box(css(".inside")).height * 2.4 / 4.6
  expect tab.bounding_box(css(".toast")).y > window_foot
  expect are_apart(tab, ".toast", ".outside, .tally, .open-seal, .pane, .kick, .tools")
  tab.press("p")
  wait(300ms)
  expect tab.bounding_box(role(:dialog)).y > window_foot
  expect are_apart(tab, "dialog", ".outside, .toast")
}

test "the notice of a crack goes by itself, even if the pointer was left where it appears" {
  set_time_limit(2m)
  tab = tab_with_notice(desktop)
  expect tab.count(css(".toast")) == 1
  wait(4s)
  expect tab.count(css(".toast")) == 0
}

test "on an upright phone, the notice of a crack leaves the pane in hand and the seal in view" {
  set_time_limit(2m)
  (width, height) = each((340, 600), (320, 520))
  tab = tab_with_notice(Screen { width, height, has_touch: each(false, true) })
  expect are_apart(tab, ".toast", ".in-hand, .open-seal, .tally, .advice, .kick")
}

test "so does the notice of a failed save, at 340 by 600 without touch" {
  set_time_limit(2m)
  tab = tab_with_notice(Screen { width: 340, height: 600 })
  tab.set_storage_full(true)
  tab.press("p")
  tab.press("p")
  expect are_apart(tab, ".notices", ".progress, .toast")
}

// These are the heights of the picture before there were seals.
test "the seal takes no room from the rose, and nothing on a phone runs into anything else" {
  set_time_limit(2m)
  (width, height, has_touch, picture) =
    each((320, 520, false, 183), (320, 520, true, 234), (640, 300, true, 260))

  tab = carry_on(save_of([4, 7]), Screen { width, height, has_touch })
  expect tab.bounding_box(css(".outside")).height.round() == F64(picture)
  expect are_apart(tab, ".open-seal", ".tally, .pane")
    and are_apart(tab, ".tools", ".kick, .progress")
}

test "on the smallest screens, all of each menu is in view" {
  set_time_limit(2m)
  (width, height) = each((320, 520), (640, 300))
  tab = open_title(screen: Screen { width, height, has_touch: each(false, true) }, frame_rate: 10)
  expect is_menu_in_view(tab, width, height)
  tab.store(:local, "panes", save_of([0], bests: `{"church":"chapel","ticks":9000}`))
  tab.type("Window no.", "0")
  tab.press("enter")
  expect is_menu_in_view(tab, width, height)
  tab.click("Carry on Chapel, 12 of 13 fitted")
  tab.click("Pause and help")
  wait(300ms)
  expect is_menu_in_view(tab, width, height - 16)
  tab.click("Carry on")
  fit_pane_below(tab)
  wait(2s)
  expect tab.is_visible("Silver seal") and is_menu_in_view(tab, width, height)
}

test "on any screen, the pause box shows its buttons and its switch without scrolling" {
  set_time_limit(4m)
  tab = start_game(screen: Screen { ..desktop, has_touch: each(false, true) })
  tab.press("p")
  wait(300ms)
  var cut_off = List<(Int, Int)>()
  for (width, height) in screen_sizes() + [(640, 353), (738, 737), (1280, 545)] {
    tab.resize(width, height)
    frame = tab.bounding_box(role(:dialog))
    is_whole = tab.bounding_boxes(css("dialog .menu :is(button, input)"))
      .all(box => { 0.0 <= box.y - frame.y <= frame.height - box.height })

    if not is_whole { cut_off.push((width, height)) }
  }

  expect cut_off == []
}

fn is_menu_in_view(tab: BrowserTab, width: Int, height: Int) -> Bool {
  tab.bounding_boxes(css(".menu :is(h1, p, button, input)")).all(box => {
    0.0 <= box.x <= F64(width) - box.width and 0.0 <= box.y <= F64(height) - box.height
  })
}

// Chromium gives a tap to a button that's up to this many pixels from the middle of the finger.
const finger_reach = 16.0

fn is_within_reach(a: BoundingBox, b: BoundingBox) -> Bool {
  across = max(a.x - b.x - b.width, b.x - a.x - a.width)
  down = max(a.y - b.y - b.height, b.y - a.y - a.height)
  max(across, down) <= finger_reach
}

// The panel grows with the screen's width, and each menu's buttons wrap at a width of their own.
fn menu_sizes() -> List<(Int, Int)> {
  screen_sizes()
    + [(640, 360), (667, 375), (720, 360), (481, 520)]
    + List.filled_by(7, step => (1040 + 10 * step, 545))
}

test "on any screen, a finger that has pressed Carry on can't reach a button that gives up a job" {
  set_time_limit(5m)
  screen = Screen { ..desktop, has_touch: each(false, true) }
  tab = open_title(screen: screen, is_still: true, frame_rate: 1)

  // These give the title its narrowest Carry on, and its widest and lowest.
  large_job = Run.unrecorded(half_done(Wall(:cathedral, 1)))
  saved_jobs = [
    save_of(List.filled_by(12, pane => pane + 1)),
    save_of_run(large_job, bests: `{"church":"chapel","ticks":9000}`),
  ]

  on_title = menu_sizes().map(size => {
    tab.resize(size.0, size.1)
    saved_jobs.map(save => {
      tab.store(:local, "panes", save)
      tab.bounding_box(css(".actions .primary"))
    })
  })

  // With another tab's job in the way, the pause box's Carry on brings up a question.
  tab.click(css(".actions .primary"))
  tab.press("p")
  tab.store(:local, "panes", save_of([0, 5]))
  var within_reach = List<Text>()
  for index, (width, height) in menu_sizes() {
    tab.resize(width, height)
    (on_pause, start_again) = (tab.bounding_box("Carry on"), tab.bounding_box("Start again"))
    if on_title[index].any(box => is_within_reach(box, start_again)) {
      within_reach.push("Start again at {width} by {height}")
    }

    tab.press("p")
    if is_within_reach(on_pause, tab.bounding_box("Replace it")) {
      within_reach.push("Replace it at {width} by {height}")
    }

    tab.press("escape")
  }

  expect within_reach == []
}
