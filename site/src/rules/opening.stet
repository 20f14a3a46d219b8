// One hole in the stonework, and how far a point is from it.
import ./vector { Vector }

pub type Opening {
  // The whole outline can be seen from here.
  pub readonly center: Vector,
  pub readonly outline: List<Vector>,
  // How far the outline gets from the center.
  pub readonly radius: F64,
  // The opening in the middle of the window is in ring 0.
  pub readonly ring: Int,
}

pub fn Opening.new(center: Vector, take outline: List<Vector>, ring: Int) -> Opening {
  var radius = 0.0
  for corner in outline { radius = max(radius, center.distance_to(corner)) }
  Opening { center, outline, radius, ring }
}

// The same opening, turned about the middle of the window.
pub fn Opening.rotated(self, angle: F64) -> Opening {
  Opening(@center.rotated(angle), @outline.map(corner => corner.rotated(angle)), @ring)
}

// How far the point is from the opening's edge. It's negative inside the opening.
pub fn Opening.distance_to(self, point: Vector) -> F64 {
  var nearest = F64.infinity(), is_inside = false
  var from = @outline.last() else return nearest
  for to in @outline {
    nearest = min(nearest, distance_to_edge(point, from, to))
    if passes_right_of(point, from, to) { is_inside = not is_inside }
    from = to
  }

  if is_inside { -nearest } else { nearest }
}

// Whether the point is outside the opening by this margin. Most points are far enough off that
// there's no need to go round the outline.
pub fn Opening.is_clear_of(self, point: Vector, margin: F64) -> Bool {
  @center.distance_to(point) >= @radius + margin or @distance_to(point) >= margin
}

fn distance_to_edge(point: Vector, from: Vector, to: Vector) -> F64 {
  edge = to - from
  if edge.dot(edge) == 0.0 { return point.distance_to(from) }
  share = (point - from).dot(edge) / edge.dot(edge)
  point.distance_to(from.mixed(to, share.clamp(0.0, 1.0)))
}

// A point is inside an outline if an odd number of its edges pass to the right of it.
fn passes_right_of(point: Vector, from: Vector, to: Vector) -> Bool {
  if (from.y > point.y) == (to.y > point.y) { return false }
  from.mixed(to, (point.y - from.y) / (to.y - from.y)).x > point.x
}
