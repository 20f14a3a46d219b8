// The screens that the layout is tried on, and ways to measure what's on them.
import random
import test_tabs { BoundingBox, BrowserTab, css }
import ./art/facade
import ./rules/vector { Vector }
import ./rules/wall { Wall }

pub data Screen { width: Int, height: Int, has_touch: Bool = false }

pub const desktop = Screen { width: 1280, height: 800 }

pub fn phone(width: Int, height: Int) -> Screen { Screen { width, height, has_touch: true } }

// The last pixel before each edge in the style sheets' media queries, where a rem is 16 pixels. The
// widths are 24, 30, 55, 64 and 80 rem, and the heights 22, 28, 34 and 46. A new edge belongs here.
const width_edges = [384, 480, 880, 1024, 1279]
const height_edges = [352, 448, 544, 736]

// The smallest, longest and squarest screens, both sides of each edge, and some at random.
pub fn screen_sizes() -> List<(Int, Int)> {
  var sizes = [
    (320, 520), (320, 700), (320, 1400), (640, 300), (640, 400), (2400, 300), (2400, 545),
    (520, 520), (640, 640), (1100, 1100), (640, 639), (880, 879), (1025, 1024),
  ].list()

  // Some width edges count only above 34 rem, and the height edges mostly on a sideways screen.
  for edge in width_edges { sizes.extend([(edge, 545), (edge + 1, 545)]) }
  for edge in height_edges {
    width = max(640, edge + 2)
    sizes.extend([(width, edge), (width, edge + 1)])
  }

  var rng = random.new(1)
  for _ in 0..8 {
    (width, height) = (320 + rng.below(500), 300 + rng.below(500))
    sizes.push((width, max(width, 520) + rng.below(500)))
    sizes.push((max(height + 1, 640) + rng.below(500), height))
  }

  sizes
}

pub fn are_apart(tab: BrowserTab, these: Str, those: Str) -> Bool {
  others = tab.bounding_boxes(css(those))
  tab.bounding_boxes(css(these)).all(box => not others.any(other => box.overlaps(other)))
}

// The middle of the rose on the screen, and the pixels to a meter.
pub data Fit { middle: Vector, scale: F64 }

pub fn fit_in(picture: BoundingBox, wall: Wall) -> Fit {
  frame = facade.subject(wall).grown_to(picture.width, picture.height)
  scale = picture.width / frame.width()
  Fit {
    middle: Vector { x: picture.x - frame.left * scale, y: picture.y - frame.top * scale },
    scale,
  }
}

pub fn rose_on(tab: BrowserTab, wall: Wall) -> Fit {
  fit_in(tab.bounding_box(css(".layer-stone")), wall)
}

// The numbers of the openings that have a corner under any of these elements.
pub fn openings_under(tab: BrowserTab, wall: Wall, selector: Str) -> List<Int> {
  (rose, boxes) = (rose_on(tab, wall), tab.bounding_boxes(css(selector)))
  var numbers = List<Int>()
  for index, opening in wall.rose.openings {
    is_covered = opening.outline.any(corner => {
      at = rose.middle + corner * rose.scale
      boxes.any(box => 0.0 <= at.x - box.x <= box.width and 0.0 <= at.y - box.y <= box.height)
    })

    if is_covered { numbers.push(index + 1) }
  }

  numbers
}
