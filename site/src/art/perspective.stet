// The view from a gallery inside the church, in units of the window's radius.
import ../rules/vector { Vector }
import ./drawing { Frame }

pub const subject = Frame { left: -1.62, top: -1.4, right: 1.62, bottom: 3.2 }
pub const floor = 1.32
pub const half_width = 1.5

const eye_level = -0.5

// The sun is low, so light from high in the window travels far along the floor.
const depth_per_height = 0.215

// Where a point appears. `depth` runs from 0 at the window's wall to 1 at the eye.
pub fn seen(point: Vector, depth: F64) -> Vector {
  Vector { x: point.x, y: point.y - eye_level } / (1.0 - depth) + Vector { y: eye_level }
}

// Where a point of the outer wall appears from inside, which swaps left and right.
pub fn on_window(point: Vector, radius: F64) -> Vector {
  Vector { x: -point.x, y: point.y } / radius
}

// Where the sunbeam through a point of the outer wall meets the floor.
pub fn on_floor(point: Vector, radius: F64) -> Vector {
  entry = on_window(point, radius)
  seen(Vector { x: entry.x, y: floor }, (floor - entry.y) * depth_per_height)
}
