import random
import ./helpers { fingerprint, pinned_seeds }
import ./opening { Opening }

// Its one opening is a square, whose sides are 1 m from the middle.
fn square_window() -> Wall {
  corners = [(-1.0, -1.0), (1.0, -1.0), (1.0, 1.0), (-1.0, 1.0)]
  openings: List<Opening> = [Opening(Vector {}, corners.map(((x, y)) => Vector { x, y }), 0)]
  Wall {
    church: :chapel,
    seed: 1,
    rig: Rig(openings),
    rose: Rose { radius: 2.0, spokes: 1, openings },
  }
}

fn any_side() -> Vector { toward(tau * F64(each(0..4)) / 4.0) }

test "a boot needs 0.07 m of stone around it, and stays where it lands if it has that" {
  (wall, side) = (square_window(), any_side())
  expect not wall.rose.is_stone(side * 1.069) and wall.rose.is_stone(side * 1.071)
  expect wall.foothold(side * 1.071) == side * 1.071
}

test "she stretches a foot up to 0.28 m to find stone, and no farther than she needs to" {
  (wall, side) = (square_window(), any_side())

  // A boot has room from 1.07 m out.
  expect wall.foothold(side * 0.789) is none
  from = each(0.791, 0.861, 0.931, 1.001)
  place = wall.foothold(side * from) else panic("there's stone within reach")
  expect place.distance_to(side * 1.071) < 1e-9
}

test "in a real window, a foothold is within 0.28 m, and on the wall" (church: Church, seed: Seed) {
  set_time_limit(2m)
  wall = Wall(church, seed)
  var rng = random.new(seed)
  for _ in 0..100 {
    point = toward(tau * rng.float()) * (church.radius * rng.float())
    place = wall.foothold(point) else continue
    expect place.distance_to(point) <= 0.28 + 1e-9 and wall.confine(place) == place
  }
}

// Every opening in the order of its number, with the anchor that serves it.
fn measurements(wall: Wall) -> List<F64> {
  var numbers = List<F64>()
  for index, opening in wall.rose.openings {
    for point in opening.outline + [opening.center, wall.rig.serving[index].position()] {
      numbers.extend([point.x, point.y])
    }
  }

  numbers
}

fn design_of(church: Church) -> u32 {
  fingerprint(pinned_seeds().flat_map(seed => measurements(Wall(church, seed))))
}

// A link and a save hold only a size and a seed. If one of these changes, so do the windows behind
// people's links and saved jobs. Give a new design new seeds, and leave these numbers alone.
test design_of {
  :chapel    => 934_187_735
  :abbey     => 305_502_918
  :cathedral => 3_348_772_450
}
