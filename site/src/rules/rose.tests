import math { pi }
import ./helpers { pinned_seeds }

test "a seed always gives the same window, and another seed gives another" {
  expect Rose(:abbey, 7) == Rose(:abbey, 7)
  expect Rose(:abbey, 7) != Rose(:abbey, 8)
}

test "the windows that wall.tests pins have every plan of rings, and every shape" {
  church = each(Church.all)
  var plans = Set<List<Int>>(), shapes = Set<Shape>()
  for seed in pinned_seeds() {
    var rng = random.new(seed)
    rings = plan(church, edit rng)
    for ring in rings { shapes.add(ring.shape) }

    // A plan is told from the others by the kinds of its rings, and whether its petals are long.
    plans.add(rings.map(ring => match ring.shape {
      :petal(_) => if ring.reach > 0.8 * church.radius { 0 } else { 1 }
      :foil(_) => 2
      :spandrel => 3
    }))
  }

  // There are four petals, four foils and the spandrel. A chapel has no foil with three lobes.
  expect plans.size == 3 and shapes.size == (if church == :chapel { 8 } else { 9 })
}

test "every opening is in the window, is a fair size, and has a bar of stone around it" {
  church = each(Church.all)
  rose = Rose(church, each(1..=40))
  expect rose.openings.size == church.panes
  for index, opening in rose.openings {
    expect opening.distance_to(opening.center) < -0.25
    expect not rose.is_stone(opening.center) and rose.nearest_opening(opening.center) == index
    for corner in opening.outline {
      expect corner.length() <= church.radius
      expect rose.openings.count(other => not other.is_clear_of(corner, 0.4)) == 1
    }
  }
}

// A slow model of `Opening.distance_to`, which shares nothing with it. It measures to a point at
// every half centimeter of the outline, and is inside if the outline winds round it.
fn plain_distance(outline: [Vector], point: Vector) -> F64 {
  var nearest = F64.infinity(), winding = 0.0
  for index, corner in outline {
    (from, to) = (corner - point, outline[(index + 1) % outline.size] - point)
    winding += (from.x * to.y - from.y * to.x).atan2(from.x * to.x + from.y * to.y)
    parts = 1 + ((to.x - from.x).hypot(to.y - from.y) / 0.005).to_int_clamped()
    for part in 0..parts {
      place = from + (to - from) * (F64(part) / F64(parts))
      nearest = min(nearest, place.x.hypot(place.y))
    }
  }

  if winding.abs() > pi { -nearest } else { nearest }
}

// The proofs take these three answers on trust. The points are near edges, where they could be
// wrong.
test "stone, distances and the nearest opening agree with a plain model" (
  church: Church,
  seed: Seed,
) {
  set_time_limit(2m)
  rose = Rose(church, seed)
  var rng = random.new(seed)
  for _ in 0..25 {
    outline = rose.openings[rng.below(church.panes)].outline
    offset = Vector { x: rng.normal(), y: rng.normal() } * 0.15
    point = outline[rng.below(outline.size)] + offset
    distances = rose.openings.map(opening => plain_distance(opening.outline, point))
    for index, opening in rose.openings {
      expect opening.distance_to(point).is_near(distances[index], 0.0025)
    }

    // The model can be a quarter of a centimeter out.
    nearest = distances[rose.nearest_opening(point)]
    expect distances.all(distance => nearest <= distance + 0.0025)
    if not nearest.is_near(0.07, 0.0025) { expect rose.is_stone(point) == (nearest > 0.07) }
  }
}
