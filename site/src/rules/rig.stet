// Places the rope's anchors. This works in whole centimeters, so that its geometry can be proved.
import json { Json }
import ./opening { Opening }
import ./vector { Vector }

const rope_length = 3500
const shortest_drop = 100

// The anchors are at least this far above the window, which leaves her room to work at its top.
const headroom = 260

type Coordinate = Int where -900 <= it <= 900

pub data Spot { x: Coordinate, y: Coordinate }

pub fn Spot.of(point: Vector) -> Spot { Spot { x: centimeters(point.x), y: centimeters(point.y) } }

fn centimeters(meters: F64) -> Coordinate {
  (meters * 100.0).round().to_int(-900, 900) else panic("that's off the wall")
}

pub data Anchor { x: Coordinate, y: Int where -2100 <= it <= 900 }
pub Anchor is Json

pub fn Anchor.position(self) -> Vector { Vector { x: F64(@x), y: F64(@y) } / 100.0 }

// The rope swings three across for every four down, which is about 37° to either side.
pub const swing_slope = 0.75

// Whether a spot lies within the swing of a rope from this anchor.
pub fn Anchor.reaches(self, spot: Spot) -> Bool {
  // The other claims rest on this, so it's given in figures: a wedge of 37° to either side, which
  // begins 1 m below the anchor. The rope is long enough for all of it.
  claim result == (spot.y - @y >= 100 and 4 * (spot.x - @x).abs() <= 3 * (spot.y - @y))

  (across, drop) = ((spot.x - @x).abs(), spot.y - @y)
  drop >= shortest_drop
    and 4 * across <= 3 * drop
    and across * across + drop * drop <= rope_length * rope_length
}

pub data Rig {
  // They're in a level row along the cornice.
  anchors: List<Anchor>,
  // For each opening, the anchor that's used to reach it.
  serving: List<Anchor>,
}

pub fn Rig.new(openings: [Opening]) -> Rig {
  claim result.serving.size == openings.size
  claim every anchor in result.serving { result.anchors.has(anchor) }

  // The whole outline of every opening lies within the swing of its anchor's rope.
  claim every index, opening in openings {
    every corner in opening.outline { result.serving[index].reaches(Spot.of(corner)) }
  }

  extents = openings.map(opening => Extent.of(opening.outline))
  anchors = place_anchors(extents)
  Rig { anchors, serving: extents.map(extent => nearest_covering(anchors, extent)) }
}

// The highest openings have the least choice of anchors, so they go first. Most of the others can
// then share theirs.
fn place_anchors(extents: [Extent]) -> List<Anchor> {
  claim every extent in extents { result.any(anchor => anchor.covers(extent)) }

  height = extents.map(extent => extent.anchor_height()).min() else 0
  var anchors = List<Anchor>()
  for extent in extents.sorted_by(extent => extent.top) {
    if not anchors.any(anchor => anchor.covers(extent)) {
      anchors.push(Anchor { x: extent.middle(), y: height })
    }
  }

  anchors
}

fn nearest_covering(anchors: [Anchor], extent: Extent) -> Anchor {
  proved require anchors.any(anchor => anchor.covers(extent))
  claim anchors.has(result) and result.covers(extent)

  covering = anchors.filter(anchor => anchor.covers(extent))
  covering.min_by(anchor => (anchor.x - extent.middle()).abs()) else panic("one was placed for it")
}

// The box around an opening.
data Extent { left: Coordinate, right: Coordinate, top: Coordinate, bottom: Coordinate }
  where left <= right and top <= bottom

fn Extent.of(outline: [Vector]) -> Extent {
  claim every corner in outline { result.has(Spot.of(corner)) }

  xs = outline.map(corner => Spot.of(corner).x)
  ys = outline.map(corner => Spot.of(corner).y)
  Extent {
    left: xs.min() else 0,
    right: xs.max() else 0,
    top: ys.min() else 0,
    bottom: ys.max() else 0,
  }
}

fn Extent.has(self, spot: Spot) -> Bool { @left <= spot.x <= @right and @top <= spot.y <= @bottom }
fn Extent.middle(self) -> Coordinate { (@left + @right) / 2 }

// An anchor above the middle has to be this high, for its swing to take in the top corners.
fn Extent.anchor_height(self) -> Int {
  half_width = max((@right - @middle()).abs(), (@left - @middle()).abs())
  @top - max(headroom, (4 * half_width).ceil_div(3))
}

fn Anchor.covers(self, extent: Extent) -> Bool {
  claim if result {
    every spot: Spot {
      if extent.has(spot) { @reaches(spot) }
    }
  }

  @reaches(Spot { x: extent.left, y: extent.top })
    and @reaches(Spot { x: extent.right, y: extent.top })
    and @reaches(Spot { x: extent.left, y: extent.bottom })
    and @reaches(Spot { x: extent.right, y: extent.bottom })
}
