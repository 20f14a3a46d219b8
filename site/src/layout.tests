// The page's layout, in style.css, keeps the rose in view while she works.
import test_tabs { BoundingBox, BrowserTab, css, wait }
import ./helpers { advice, cathedral, crack_first_pane, crack_notice, start_game }
import ./rules/rose { Church }
import ./rules/vector { Vector }
import ./rules/wall { Wall }
import ./screens { Screen, desktop, fit_in, openings_under, phone, rose_on, screen_sizes }

with test_tabs

test "everything fits on a small phone, whichever way it's held" {
  (width, height) = each((340, 600), (740, 340))
  tab = start_game(screen: phone(width, height))
  expect not tab.overflows_horizontally(css("html"))
  for part in [".outside", ".inside", ".progress", ".stick", ".kick"] {
    box = tab.bounding_box(css(part))
    expect box.height > 60.0 and box.y + box.height <= F64(height) + 0.5
  }
}

test "on a phone on its side, no opening is under the stick, Kick, the advice or a button" {
  set_time_limit(2m)
  (width, height) = each((667, 320), (740, 340))
  tab = start_game(cathedral, phone(width, height), frame_rate: 10)
  expect openings_under(tab, Wall(:cathedral, 3), ".stick, .kick, .advice, .tools button") == []
}

test "on an upright phone, the lesson hides no opening, and the rose stays put as the advice changes" {
  set_time_limit(2m)
  (tab, wall) = (start_game(cathedral, phone(340, 600), frame_rate: 10), Wall(:cathedral, 3))
  expect advice(tab) == "Kick off and pay out rope, to bound down to opening 1."
  expect openings_under(tab, wall, ".advice") == []
  at_first = rose_on(tab, wall)

  // These tests work out where the rose is, so this checks that it's painted there.
  for (point, is_dark) in [(wall.rose.openings[1].center, true), (Vector { y: 6.6 }, false)] {
    at = at_first.middle + point * at_first.scale
    expect (tab.color_at(css(".layer-stone"), at.x, at.y).r < 60) == is_dark
  }

  tab.tap("Kick")
  for _ in 0..10 {
    wait(100ms)
    expect rose_on(tab, wall) == at_first
  }

  expect advice(tab).starts_with("Opening 1 is ")
}

// The picture if it made room for nothing. The rose has to keep three quarters of its width in it.
fn full_picture(width: F64, height: F64, has_touch: Bool) -> BoundingBox {
  if width > height {
    return BoundingBox { x: 0.0, y: 0.0, width: width - (0.33 * width).clamp(320.0, 576.0), height }
  }

  panel = if has_touch { 94.0 } else if width <= 520.0 { 144.0 } else { 119.0 }
  BoundingBox { x: 0.0, y: 0.0, width, height: 0.73 * height - panel }
}

const overlays =
  ".stick, .kick, .advice, .tools button, .progress, .toast, [role=tooltip], [role=status]"

// Every opening is inside the rose's circle, so this holds for any tracery. Returns the picture.
fn expect_clear_rose(
  tab: BrowserTab,
  size: (Int, Int),
  has_touch: Bool,
  walls: [Wall],
) -> BoundingBox {
  tab.resize(size.0, size.1)
  (width, height) = (F64(size.0), F64(size.1))
  (picture, boxes) = (tab.bounding_box(css(".layer-stone")), tab.bounding_boxes(css(overlays)))
  for box in boxes + [picture] {
    expect -0.5 <= box.x <= width + 0.5 - box.width and -0.5 <= box.y <= height + 0.5 - box.height
  }

  for wall in walls {
    rose = fit_in(picture, wall)
    expect rose.scale >= 0.75 * fit_in(full_picture(width, height, has_touch), wall).scale
    for box in boxes {
      nearest = Vector {
        x: rose.middle.x.clamp(box.x, box.x + box.width),
        y: rose.middle.y.clamp(box.y, box.y + box.height),
      }

      expect nearest.distance_to(rose.middle) >= wall.rose.radius * rose.scale
    }
  }

  if has_touch {
    sides = tab.bounding_boxes(css(".stick, .kick")).map(box => (box.width, box.height))
    expect sides == [(120.0, 120.0), (96.0, 96.0)]
  }

  picture
}

test "on any screen, the rose is large, in full view and still, whatever is being said" {
  set_time_limit(4m)
  has_touch = each(true, false)
  walls = Church.all.flat_map(church => [1, 2, 3].map(seed => Wall(church, seed)).list())
  tab = start_game(screen: Screen { ..desktop, has_touch })
  pictures = screen_sizes().map(size => expect_clear_rose(tab, size, has_touch, walls))

  // The pane in her hands cracks, and there's also a notice that this couldn't be saved.
  tab.resize(640, 400)
  tab.set_storage_full(true)
  crack_first_pane(tab)
  wait(500ms)
  expect tab.is_visible(crack_notice)
  expect tab.is_visible("Your changes couldn't be saved on this device.")
  expect screen_sizes().map(size => expect_clear_rose(tab, size, has_touch, walls)) == pictures
}

test "the buttons' tips hide no opening" {
  set_time_limit(2m)
  size = each((320, 520), (640, 300))
  tab = start_game(screen: Screen { width: size.0, height: size.1 })
  for button in ["Sound", "Pause and help"] {
    tab.hover(button)
    wait(500ms)
    expect tab.has_text(css("[role=tooltip]"), button)
    _ = expect_clear_rose(tab, size, false, [Wall(:chapel, 1), Wall(:cathedral, 3)])
  }
}
