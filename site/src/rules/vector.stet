// A place on the wall, in meters from the middle of the window, with y pointing down.
pub data Vector { x: F64 = 0.0, y: F64 = 0.0 }
pub Vector is vector

// The vector of length one at this angle, which runs clockwise from the right.
pub fn toward(angle: F64) -> Vector { Vector { x: angle.cos(), y: angle.sin() } }

pub fn Vector.dot(self, other: Vector) -> F64 { @x * other.x + @y * other.y }
pub fn Vector.length(self) -> F64 { @dot(self).sqrt() }
pub fn Vector.angle(self) -> F64 { @y.atan2(@x) }
pub fn Vector.distance_to(self, other: Vector) -> F64 { (other - self).length() }

// The point that's this share of the way to another.
pub fn Vector.mixed(self, other: Vector, share: F64) -> Vector { self + (other - self) * share }

pub fn Vector.rotated(self, angle: F64) -> Vector {
  turn = toward(angle)
  Vector { x: @x * turn.x - @y * turn.y, y: @x * turn.y + @y * turn.x }
}
