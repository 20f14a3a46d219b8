// Cuts a round wall into openings, a ring at a time from the middle outward. Each opening is grown
// into the room that the earlier rings have left, so any plan leaves a bar of stone between them.
import math { pi, tau }
import ./opening { Opening }
import ./vector { Vector, toward }

// The width of the stone between two openings.
pub const bar = 0.46

const corners_per_opening = 72

// The top of a petal.
pub type Arch = pointed | round | ogee | cusped

// A foil is a circle whose edge is cut into lobes, or a plain one if it has none. A spandrel takes
// whatever room there is.
pub type Shape = petal(Arch) | foil(lobes: Int) | spandrel

// `reach` is how far the ring's openings may get from the middle of the window.
pub data Ring { shape: Shape, reach: F64 }

// The first ring is a single opening in the middle, and each of the others has one on every spoke.
pub fn cut(rings: [Ring], spokes: Int) -> List<Opening> {
  step = tau / F64(spokes)
  var openings = List<Opening>(), taken = List<Opening>()
  for index, ring in rings {
    // Each ring is turned by half a step, so that it nests in the one before.
    room = Room {
      earlier: taken,
      spoke: -pi / 2.0 + (if index % 2 == 0 and index > 0 { step / 2.0 } else { 0.0 }),
      half_angle: if index == 0 { none } else { some(step / 2.0) },
      reach: ring.reach,
    }

    center = if index == 0 { Vector {} } else { room.widest_place() }
    first = room.grow(ring.shape, center, index)

    // A foil takes up its whole circle, since its lobes needn't line up with the spokes.
    space = room.grow(if ring.shape is :foil(_) { :foil(0) } else { ring.shape }, center, index)
    for turn in 0..(if index == 0 { 1 } else { spokes }) {
      openings.push(first.rotated(step * F64(turn)))
      taken.push(space.rotated(step * F64(turn)))
    }
  }

  openings
}

// The space that one opening may take. It's a wedge around a spoke, except in the middle.
type Room { earlier: [Opening], spoke: F64, half_angle: F64?, reach: F64 }

// The radius of the largest circle around this point that stays in the room.
fn Room.clearance(self, point: Vector) -> F64 {
  var clearance = @reach - point.length()
  if @half_angle is some(half_angle) {
    local = point.rotated(-@spoke)
    to_side = local.x * half_angle.sin() - local.y.abs() * half_angle.cos()
    clearance = min(clearance, to_side - bar / 2.0)
  }

  for other in @earlier {
    if other.center.distance_to(point) - other.radius - bar < clearance {
      clearance = min(clearance, other.distance_to(point) - bar)
    }
  }

  clearance
}

fn Room.widest_place(self) -> Vector {
  places = List.filled_by(100, i => toward(@spoke) * (@reach * F64(i) / 100.0))
  places.max_by(place => @clearance(place).ordered_bits()) else panic("there are 100 places")
}

fn Room.grow(self, shape: Shape, center: Vector, ring: Int) -> Opening {
  radius = @clearance(center)
  var extents = List.filled_by(corners_per_opening, corner => {
    direction = toward(@spoke + turn_to(corner))
    match shape {
      :foil(lobes) => radius * foil_extent(lobes, turn_to(corner))
      :petal(arch) => extent_within(center, direction, point => @is_in_petal(arch, point))
      :spandrel => extent_within(center, direction, point => @clearance(point) >= 0.0)
    }
  })

  blunt(edit extents)
  outline = List.filled_by(corners_per_opening, corner => {
    center + toward(@spoke + turn_to(corner)) * extents[corner]
  })

  Opening(center, outline, ring)
}

fn turn_to(corner: Int) -> F64 { tau * F64(corner) / F64(corners_per_opening) }

// Shortens the corners that stick out far past their neighbors, since the long edge to such a
// corner could cut into a curved bar.
fn blunt(edit extents: [F64]) {
  count = extents.size
  for _ in 0..8 {
    for corner in 0..count {
      shorter = min(extents[(corner + 1) % count], extents[(corner + count - 1) % count])
      extents[corner] = min(extents[corner], shorter + 0.22)
    }
  }
}

// How far a foil of radius 1 extends, at this angle from the middle of a lobe.
fn foil_extent(lobes: Int, turn: F64) -> F64 {
  if lobes == 0 { return 1.0 }
  half_angle = pi / F64(lobes)
  off_lobe = (turn + half_angle).floor_mod(2.0 * half_angle) - half_angle

  // Each lobe is a circle that touches the rim, and overlaps its neighbors a little.
  lobe_radius = 1.24 * half_angle.sin() / (1.0 + half_angle.sin())
  (along, across) = ((1.0 - lobe_radius) * off_lobe.cos(), (1.0 - lobe_radius) * off_lobe.sin())
  along + (lobe_radius * lobe_radius - across * across).sqrt()
}

// Walks out from the center, in ever shorter strides, until the next would leave the shape.
fn extent_within(center: Vector, direction: Vector, is_inside: fn(Vector) -> Bool) -> F64 {
  var extent = 0.0
  for stride in [0.1, 0.02, 0.004] {
    while is_inside(center + direction * (extent + stride)) { extent += stride }
  }

  extent
}

fn Room.is_in_petal(self, arch: Arch, point: Vector) -> Bool {
  slope = (@half_angle else pi / 4.0).tan()
  local = point.rotated(-@spoke)
  side = local.x * slope - bar / 2.0

  // The arch begins at `spring`, where the wedge is a little less wide than the arch is high.
  spring = (@reach + bar) / (1.0 + 2.0 * slope)
  share = ((local.x - spring) / (@reach - spring)).clamp(0.0, 1.0)
  local.y.abs() <= side * arch_width(arch, share) + 1e-6 and @clearance(point) >= 0.0
}

// The share of the wedge's width that an arch takes, at a share of its height.
fn arch_width(arch: Arch, height: F64) -> F64 {
  match arch {
    :pointed => 1.0 - height.pow(2.2)
    :round => bulge(height, 0.0, 1.0) * (1.0 - 0.2 * height * height)
    :ogee => (1.0 + (pi * height.pow(1.5)).cos()) * 0.4 + 0.2 * (1.0 - height.pow(3.0))
    :cusped => max(bulge(height, 0.0, 0.7), 0.42 * bulge(height, 0.66, 0.34))
  }
}

// The height of a half ellipse, which is 1 at its middle and 0 from its radius outward.
fn bulge(at: F64, middle: F64, radius: F64) -> F64 {
  max(1.0 - ((at - middle) / radius).powi(2), 0.0).sqrt()
}
