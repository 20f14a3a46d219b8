// The screens that the layout is tried on, and ways to measure what's on them.
import random
import test_tabs { BoundingBox, BrowserTab, css }
import ./art/facade
import ./rules/vector { Vector }
import ./rules/wall { Wall }

pub data Screen { width: Int, height: Int, has_touch: Bool = false }

pub const desktop = Screen { width: 1280, height: 800 }

pub fn phone(width: Int, height: Int) -> Screen { Screen { width, height, has_touch: true } }

// The smallest screens, both sides of each edge in the style sheets, and some at random.
pub fn screen_sizes() -> List<(Int, Int)> {
  var sizes = [
    (320, 520), (320, 700), (320, 1400), (520, 520), (640, 640), (1100, 1100), (640, 300),
    (640, 400), (640, 544), (640, 545), (640, 639), (880, 879), (1024, 545), (1025, 545),
    (1025, 1024), (2400, 300), (2400, 545),
  ].list()
  var rng = random.new(1)
  for _ in 0..8 {
    (width, height) = (320 + rng.below(500), 300 + rng.below(500))
    sizes.push((width, max(width, 520) + rng.below(500)))
    sizes.push((max(height + 1, 640) + rng.below(500), height))
  }

  sizes
}

pub fn are_apart(tab: BrowserTab, these: Str, those: Str) -> Bool {
  others = tab.bounding_boxes(css(those))
  tab.bounding_boxes(css(these)).all(box => not others.any(other => box.overlaps(other)))
}

// The middle of the rose on the screen, and the pixels to a meter.
pub data Fit { middle: Vector, scale: F64 }

pub fn fit_in(picture: BoundingBox, wall: Wall) -> Fit {
  frame = facade.subject(wall).grown_to(picture.width, picture.height)
  scale = picture.width / frame.width()
  Fit {
    middle: Vector { x: picture.x - frame.left * scale, y: picture.y - frame.top * scale },
    scale,
  }
}

pub fn rose_on(tab: BrowserTab, wall: Wall) -> Fit {
  fit_in(tab.bounding_box(css(".layer-stone")), wall)
}

// The numbers of the openings that have a corner under any of these elements.
pub fn openings_under(tab: BrowserTab, wall: Wall, selector: Str) -> List<Int> {
  (rose, boxes) = (rose_on(tab, wall), tab.bounding_boxes(css(selector)))
  var numbers = List<Int>()
  for index, opening in wall.rose.openings {
    is_covered = opening.outline.any(corner => {
      at = rose.middle + corner * rose.scale
      boxes.any(box => 0.0 <= at.x - box.x <= box.width and 0.0 <= at.y - box.y <= box.height)
    })

    if is_covered { numbers.push(index + 1) }
  }

  numbers
}
